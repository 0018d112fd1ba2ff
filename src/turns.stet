// Which of a gateway's controllers gets its next turn.
//
// rate_limit can put retries first too, but it lets a first attempt in after every eight of them.
import ./controller { Controller }
import ./elapsed { Instant }

// The most urgent comes first.
type Urgency = retried_write | read_for_retry | step_under_way | routine_read

fn urgency(controller: Controller, now: Instant) -> Urgency {
  if controller.next_request(now) is :write(_) {
    return if controller.is_retrying() { :retried_write } else { :step_under_way }
  }

  if controller.is_unresponsive() { return :routine_read }
  if controller.is_retrying() { return :read_for_retry }
  if controller.awaits_read_back { :step_under_way } else { :routine_read }
}

fn is_waiting(controller: Controller, now: Instant) -> Bool {
  controller.stop is none and controller.due <= now.monotonic
}

// Rule 4's exception. Without it, a gateway whose waits outlast the back-off would give every turn
// to the same retries.
spec fn must_give_way(controller: Controller, controllers: [Controller], now: Instant) -> Bool {
  controller.undelivered_writes >= 4 and any other in controllers {
    other.stop is none
      and other.due <= now.monotonic
      and other.in_line_since < controller.in_line_since
  }
}

spec fn is_ready_to_retry(controller: Controller, controllers: [Controller], now: Instant) -> Bool {
  controller.stop is none
    and controller.due <= now.monotonic
    and controller.is_retrying()
    and controller.next_request(now) is :write(_)
    and not must_give_way(controller, controllers, now)
}

// Rule 4. If any retried write is ready, the turn goes to one, and never to one that must give way.
pub spec fn may_go_next(chosen: Controller, controllers: [Controller], now: Instant) -> Bool {
  (is_ready_to_retry(chosen, controllers, now)
      or not controllers.any(each => is_ready_to_retry(each, controllers, now)))
    and not must_give_way(chosen, controllers, now)
}

// Returns the position of the most urgent controller that's waiting and needn't give way. Of those
// that are equally urgent, it's the one whose request has been due the longest.
pub fn pick(controllers: [Controller], now: Instant) -> Size? {
  // A retry that's ready never waits for anything but another retry.
  claim if controllers.any(each => is_ready_to_retry(each, controllers, now)) {
    result is some(at)
      and at < controllers.size
      and is_ready_to_retry(controllers[at], controllers, now)
  }

  claim if result is some(at) {
    at < controllers.size and not must_give_way(controllers[at], controllers, now)
  }

  // No turn is wasted, and none goes to a controller that was stopped.
  claim (result is none)
    == controllers.all(each => each.stop is not none or each.due > now.monotonic)
  claim if result is some(at) { at < controllers.size and controllers[at].stop is none }

  // Finding the front of the line takes another pass, so that waits until somebody may have to give
  // way.
  var front: Size? = none
  var most_urgent: Size? = none  // so far
  for at, controller in controllers {
    invariant front is none or front == front_of_line(controllers, now)
    invariant if most_urgent is some(found) {
      found < at
        and is_waiting(controllers[found], now)
        and not must_give_way(controllers[found], controllers, now)
    }

    invariant if front_of_line(controllers, now) is some(found) and found < at {
      most_urgent is not none
    }

    // Once a retry is the most urgent so far, only another retry can take its place.
    invariant if controllers[..at].any(each => is_ready_to_retry(each, controllers, now)) {
      most_urgent is some(found)
        and found < at
        and is_ready_to_retry(controllers[found], controllers, now)
    }

    if not is_waiting(controller, now) { continue }
    if controller.keeps_going_undelivered() {
      if front is none { front = front_of_line(controllers, now) }
      first_in_line = controllers[front else panic("this one is waiting")]
      if first_in_line.in_line_since < controller.in_line_since { continue }
    }

    if most_urgent is some(other) and not goes_before(controller, controllers[other], now) {
      continue
    }

    most_urgent = at
  }

  most_urgent
}

// Returns the position of the waiting controller that has been in line the longest.
fn front_of_line(controllers: [Controller], now: Instant) -> Size? {
  claim (result is none) == controllers.all(each => not is_waiting(each, now))
  claim if result is some(at) {
    at < controllers.size and is_waiting(controllers[at], now) and every each in controllers {
      if is_waiting(each, now) { controllers[at].in_line_since <= each.in_line_since }
    }
  }

  at = try controllers.find_min_by(each => (not is_waiting(each, now), each.in_line_since))
  if is_waiting(controllers[at], now) { at } else { none }
}

fn goes_before(a: Controller, b: Controller, now: Instant) -> Bool {
  (Int(urgency(a, now)), a.due) < (Int(urgency(b, now)), b.due)
}

// Returns when a controller will next be waiting, or none if they've all been stopped.
pub fn next_due(controllers: [Controller]) -> MonotonicTime? {
  controllers.filter_map(each => if each.stop is none { each.due } else { none }).min()
}
