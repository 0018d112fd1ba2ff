// The text of a journal, and what it says about each controller. Nothing here does any I/O.
import time
import ./plan
import ./ramp { Celsius, show }

pub const heading = "TIME SUBSTATION FROM TO"

// An attempt at a write. `from` is the reading that it's based on.
pub data Entry { id: Text, from: Celsius, to: Celsius }

// What a journal says of one controller.
pub data Record { original: Celsius, last: Entry }

// The controllers that a journal names, by id.
pub type History = Map<Text, Record>

// The heading is line 1.
pub data BadLine { number: Int }

// The entry's line, without its line ending.
pub fn Entry.line(self, at: Moment) -> Text {
  "{time.Timestamp.of(at).format_fixed(0)} {@id} {show(@from)} {show(@to)}"
}

// Whether the file has yet to be given its first line.
pub fn is_unstarted(contents: [u8]) -> Bool { contents.is_empty() or contents == heading.bytes }

// Where the finished lines end. Anything after that was cut short.
pub fn finished_size(contents: [u8]) -> Size { contents.find_last('\n').map(at => at + 1) else 0 }

pub fn parse(contents: [u8]) -> History { summarize(entries(contents)) }

fn summarize(all: [Entry]) -> History {
  claim describes(result, all)

  var history = History()
  for done, entry in all {
    invariant describes(history, all[..done])

    history.get_or_insert(entry.id, Record { original: entry.from, last: entry }).last = entry
  }

  history
}

// Each controller's original is from its first entry, so later ones never change it.
spec fn describes(history: History, all: [Entry]) -> Bool {
  every id: Text {
    own = all.filter(entry => entry.id == id)
    if history.get(id) is some(record) {
      own.size > 0 and record.original == own[0].from and record.last == own[own.size - 1]
    } else {
      own.size == 0
    }
  }
}

fn entries(contents: [u8]) -> List<Entry> {
  var found = List<Entry>()
  if is_unstarted(contents) { return found }

  lines = contents.split('\n').list()
  if lines[0] != heading.bytes { fail BadLine { number: 1 } }

  // What follows the last line ending is either nothing, or a line that was cut short.
  for at in 1..lines.size - 1 {
    found.push(parse_line(lines[at]) else fail BadLine { number: at + 1 })
  }

  found
}

// Accepts only the spelling that `Entry.line` writes.
fn parse_line(line: [u8]) -> Entry? {
  text = try line.utf8()
  [at, id, from, to] = text.split(' ').list() else return none
  entry = Entry { id: try plan.Id.of(id), from: try parse_celsius(from), to: try parse_celsius(to) }
  if entry.line(try time.parse(at)) == text { entry } else { none }
}

fn parse_celsius(number: Str) -> Celsius? { Celsius.of(try ramp.Degrees.read(number)) }
