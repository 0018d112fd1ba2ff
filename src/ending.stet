// What the schedule's end does to a run. It goes by the wall clock, and is enforced in two ways.
// `wait_for` stops the requests and waits that are under way. Its timer stands still while the
// machine is asleep, so each turn also asks `has_come` before it sends anything.
import clock
import web
import ./gateway { Failure }

pub fn has_come(end: Moment) -> Bool { Clock.now() >= end }

// The run is canceled when this returns.
//
// With `forever`, it only looks at the clock once the time that was left has passed, and sleeps
// again if the clock has been set back. That's all that rule 15 needs. The cost is that a run which
// wakes after its end can linger, as README.md says. A shorter `check_every` would end it sooner,
// but the owner chose to leave that as it is.
pub fn wait_for(end: Moment) { _ = clock.sleep_until(end, check_every: forever) }

// A request that the end cuts off has run out of time, though its gateway only saw a cancel.
pub fn explain(failure: Failure, end: Moment) -> Failure {
  if not (failure.was_canceled and has_come(end)) { return failure }
  Failure { ..failure, reason: web.SendResult.timed_out.describe() }
}
