// The rules, in terms of the calls that have been made to one gateway and to the clock. Nothing
// here depends on what the program remembers about them. The numbers are those in NOTES.md.
//
// The block of an `after` sees only the later calls, so `was_read` there means "was read again".
import ./elapsed
import ./gateway { Failure, Gateway }
import ./history { Entry }
import ./journal { Journal }
import ./ramp { Celsius }

pub spec fn may_have_arrived(answer: Gateway.write) -> Bool {
  answer is not :failed(Failure { kind: :undelivered, .. })
}

// The ten minutes, and five more for a write that got no clear answer and so may land late.
pub spec fn rest_after(answer: Gateway.write) -> Duration {
  if answer is :accepted | :failed(Failure { kind: :refused, .. }) { 10m } else { 15m }
}

// Rule 1. The controller's latest reading is within 2 K of this setpoint.
pub spec fn is_near_latest_reading(id: Str, setpoint: Celsius) -> Bool {
  was_read(id)
    and after Gateway.read(asked) returned :setpoint(value) {
      asked != id or was_read(id) or -2 <= setpoint - value <= 2
    }
}

// Rule 7. The controller's latest reading is this setpoint.
pub spec fn is_latest_reading(id: Str, setpoint: Celsius) -> Bool {
  was_read(id)
    and after Gateway.read(asked) returned :setpoint(value) {
      asked != id or was_read(id) or value == setpoint
    }
}

pub spec fn was_read(id: Str) -> Bool {
  any Gateway.read(asked) returned :setpoint(_) { asked == id }
}

// Rule 2. The controller has had its rest since the answer to each write to it.
pub spec fn is_rested(id: Str) -> Bool {
  after Gateway.write(written, _) returned answer {
    written != id or not may_have_arrived(answer) or elapsed.has_passed(rest_after(answer))
  }
}

// Rule 5. At least this long has passed since the answer to each request.
pub spec fn is_spaced_by(gap: Duration) -> Bool {
  (after Gateway.read(_) returned _ { elapsed.has_passed(gap) })
    and after Gateway.write(_, _) returned _ { elapsed.has_passed(gap) }
}

// Rule 6. The controller has been read since each write to it.
pub spec fn is_read_back(id: Str) -> Bool {
  after Gateway.write(written, _) returned answer {
    written != id or not may_have_arrived(answer) or was_read(id)
  }
}

// Rule 9. Since each reading of the controller, it has either been read at another setpoint or had
// at most this many writes.
pub spec fn has_moved_within(id: Str, writes: Int) -> Bool {
  after Gateway.read(asked) returned :setpoint(value) {
    asked != id or has_moved_from(id, value) or count_writes(id) <= writes
  }
}

pub spec fn has_moved_from(id: Str, setpoint: Celsius) -> Bool {
  any Gateway.read(asked) returned :setpoint(value) { asked == id and value != setpoint }
}

pub spec fn count_writes(id: Str) -> Int {
  Gateway.write.calls.count(call => {
    call.args.id == id and call.result is some(answer) and may_have_arrived(answer)
  })
}

// Rule 10. The gateway has had the whole wait that it asked for in each answer.
pub spec fn has_obeyed_retry_after() -> Bool {
  (after Gateway.read(_) returned :failed(failure) { elapsed.has_passed(failure.retry_after) })
    and after Gateway.write(_, _) returned :failed(failure) {
      elapsed.has_passed(failure.retry_after)
    }
}

// Rule 11. If the run has a journal, a line for this write has been saved.
pub spec fn is_journaled(id: Str, setpoint: Celsius) -> Bool {
  Journal.is_kept returned false
    or any journal.add(entry) returned true { entry.id == id and entry.to == setpoint }
}

// Rule 13. The controller's first reading was its target, or lay within its last line.
pub spec fn was_explained(id: Str, target: Celsius, last: Entry) -> Bool {
  first_reading(id) is some(setpoint) and explains(last, target, setpoint)
}

pub spec fn explains(last: Entry, target: Celsius, setpoint: Celsius) -> Bool {
  setpoint == target or last.from <= setpoint <= last.to or last.to <= setpoint <= last.from
}

pub spec fn first_reading(id: Str) -> Celsius? {
  first = Gateway.read.calls
    .filter(call => call.args.id == id and call.result is some(:setpoint(_)))
    .first()
  if first is some(call) and call.result is some(:setpoint(value)) { value } else { none }
}
