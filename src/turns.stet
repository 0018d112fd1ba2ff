// Which of a gateway's controllers gets its next turn.
//
// rate_limit can put retries first too, but it lets a first attempt in after every eight of them.
import ./controller { Controller }
import ./elapsed { Instant }

// The most urgent comes first.
type Urgency = retried_write | read_for_retry | step_under_way | routine_read

fn urgency(controller: Controller, now: Instant) -> Urgency {
  if controller.next_request(now) is :write(_) {
    return if controller.is_retrying() { :retried_write } else { :step_under_way }
  }

  if controller.is_unresponsive() { return :routine_read }
  if controller.is_retrying() { return :read_for_retry }
  if controller.awaits_read_back { :step_under_way } else { :routine_read }
}

fn is_waiting(controller: Controller, now: Instant) -> Bool {
  controller.stop is none and controller.due <= now.monotonic
}

pub spec fn is_ready_to_retry(controller: Controller, now: Instant) -> Bool {
  controller.stop is none
    and controller.due <= now.monotonic
    and controller.is_retrying()
    and controller.next_request(now) is :write(_)
}

// Returns the position of the most urgent controller that's waiting. Of those that are equally
// urgent, it's the one that has waited longest.
pub fn pick(controllers: [Controller], now: Instant) -> Size? {
  // A retry that's ready never waits for anything but another retry.
  claim if controllers.any(each => is_ready_to_retry(each, now)) {
    result is some(at) and at < controllers.size and is_ready_to_retry(controllers[at], now)
  }

  // No turn is wasted, and none goes to a controller that was stopped.
  claim (result is none)
    == controllers.all(each => each.stop is not none or each.due > now.monotonic)
  claim if result is some(at) { at < controllers.size and controllers[at].stop is none }

  var best: Size? = none
  for at, controller in controllers {
    invariant if best is some(found) { found < at and is_waiting(controllers[found], now) }

    // Once a retry is the best so far, only another retry can take its place.
    invariant if controllers[..at].any(each => is_ready_to_retry(each, now)) {
      best is some(found) and found < at and is_ready_to_retry(controllers[found], now)
    }

    if not is_waiting(controller, now) { continue }
    if best is some(other) and not goes_before(controller, controllers[other], now) { continue }
    best = at
  }

  best
}

fn goes_before(a: Controller, b: Controller, now: Instant) -> Bool {
  (Int(urgency(a, now)), a.due) < (Int(urgency(b, now)), b.due)
}

// Returns when a controller will next be waiting, or none if they've all been stopped.
pub fn next_due(controllers: [Controller]) -> MonotonicTime? {
  controllers.filter_map(each => if each.stop is none { each.due } else { none }).min()
}
