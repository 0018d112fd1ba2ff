// Writes and reads the journal that a test's runs keep.
import server/scenarios { read_file, write_file }

pub const journaled = "--journal spring.journal plan.json"
pub const undo_it = "--undo spring.journal plan.json"
pub const heading = "TIME SUBSTATION FROM TO\n"

// Writes a journal whose lines end with these, as in "A 76 74".
pub fn write_journal(entries: [Text]) {
  lines = entries.map(entry => "2027-02-27T04:00:01Z {entry}\n")
  write_file("spring.journal", heading + lines.join(""))
}

pub fn journal_text() -> Text { read_file("spring.journal") else panic("there's no journal") }

// How a controller's finished lines end, as in "76 74".
pub fn lines_of(id: Str) -> List<Text> {
  journal_text().cut_last('\n').0.lines().filter_map(line => line.cut_text("Z {id} ").1)
}
