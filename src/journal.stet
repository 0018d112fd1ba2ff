// The journal's file, which a run holds open and its gateways' tasks take turns to add to.
import io
import semaphore { Semaphore }
import ./handover { AlreadyRunning }
import ./history { Entry, History }

pub shared port Journal = Keeper {
  is_kept,
  has_failed,
  handle_permit,
  borrow,
  give_back,
  record_failure,
}

pub type Keeper {
  is_kept: Bool,
  has_failed: Bool = false,
  writer: Writer?,  // none while it's borrowed, and once it has failed
  turns: Semaphore,
}

// `end` is where the finished lines end.
type Writer { log: io.Appender, end: Size }

type Damaged { file: Text, line: Int }

Damaged is Shown {
  fn text(self) -> LogLine {
    "{@file}: line {@line} doesn't fit the form {history.heading}"
  }
}

// For a run that has no journal.
pub fn Keeper.without_file() -> Keeper {
  Keeper { is_kept: false, writer: none, turns: Semaphore.new(1) }
}

// Gives a missing or empty file its heading. That's done by replacing the file, since one that was
// left with part of a heading would be refused from then on.
pub fn start(path: Path) {
  if io.stat(path) is some(found)
      and (found.kind is not :file or found.size > history.heading.size) {
    return
  }

  io.update(path, had => {
    contents = had else []
    if history.is_unstarted(contents) { concat([history.heading, "\n"]) } else { copy contents }
  })
}

// Reads a journal without changing it, and keeps other runs from it until the keeper is dropped.
pub fn open(path: Path) -> (Keeper, History) {
  // Opening it would create it.
  if io.stat(path) is none { fail io.error(path, :missing) }

  log = io.open_appender(path, wait: 0s) catch io.Error { reason: :busy, .. } {
    fail AlreadyRunning {}
  }

  contents = log.file.read_all()
  found = history.parse(contents) catch e { fail Damaged { file: path.display(), line: e.number } }
  writer = Writer { log, end: history.finished_size(contents) }
  (Keeper { is_kept: true, writer, turns: Semaphore.new(1) }, found)
}

// Saves the entry's line, in a run that has a journal. Returns false if the run ends first, or if
// this line or an earlier one couldn't be saved.
pub fn add(entry: Entry) -> Bool {
  claim if result {
    any Writer.add(_, line) returned _ {
      any Clock.now() returned now { line == entry.line(now) }
    }
  }

  semaphore.with_permit_from(
    request => Journal.handle_permit(request),
    () => {
      var writer = Journal.borrow() else return false
      writer.add(entry.line(Clock.now())) catch e {
        Log.line("stopping, since a line couldn't be saved in the journal: {e}")
        Journal.record_failure()
        return false
      }

      Journal.give_back(writer)
      true
    },
  ) catch _ {
    false
  }
}

fn Writer.add(edit self, line: Str) {
  // The line and its ending follow the finished lines, and all of it is on the disk.
  claim every found: List<u8> {
    if succeeds
        and (old self).log.contents(found).size == old @log.size
        and old @end <= old @log.size {
      @log.contents(found) == (old self).log.contents(found)[..old @end] + line.bytes + ['\n']
    }
  }

  claim if succeeds { @log.synced_size == @log.size and @end == @log.size }

  // Finished lines are never cut off.
  claim before io.Appender.cut_to(_, size) { size == old @end }

  if @log.size > @end { @log.cut_to(@end) }

  // A power cut can keep the end of a write and lose its beginning. So a line only gets its ending
  // once the rest is safe, and until then it counts as cut short, whatever is in it.
  @log.add(line)
  @log.sync()
  @log.add("\n")
  @log.sync()
  @end = @log.size
}

fn Keeper.is_kept(self) -> Bool { @is_kept }

fn Keeper.has_failed(self) -> Bool { @has_failed }

fn Keeper.handle_permit(edit self, request: semaphore.Request) -> semaphore.Response {
  @turns.handle(request)
}

fn Keeper.borrow(edit self) -> Writer? { @writer.take() }

fn Keeper.give_back(edit self, take writer: Writer) { @writer = writer }

fn Keeper.record_failure(edit self) { @has_failed = true }
