// Waiting on the monotonic clock. A proof knows nothing of how long a sleep lasts, so the rules
// about time all rest on readings of that clock.
import tasks

// Returns false if the task is canceled, or reaches its deadline, first.
pub fn sleep_until(until: MonotonicTime) -> Bool {
  claim if result { has_reached(until) }

  loop {
    if tasks.sleep(until - Clock.monotonic()) is not :woke { return false }
    if Clock.monotonic() >= until { return true }
  }
}

pub spec fn has_reached(time: MonotonicTime) -> Bool {
  any Clock.monotonic() returned now { now >= time }
}

// Whether two readings of the clock are at least this far apart.
pub spec fn has_passed(period: Duration) -> Bool {
  any Clock.monotonic() returned start { has_reached(start + period) }
}
