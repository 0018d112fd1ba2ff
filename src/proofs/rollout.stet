// The terms that link the plan, what's remembered of each controller, and the calls that were made.
part of rollout

// ## The plan

// Each controller has the id and the rounded goal of the substation in the same position.
spec fn stand_for(controllers: [Controller], substations: [plan.Substation]) -> Bool {
  controllers.size == substations.size and every at, substation in substations {
    controllers[at].id == substation.id and controllers[at].goal == substation.goal.value.rounded()
  }
}

spec fn Region.is_for(self, listed: plan.Gateway) -> Bool {
  stand_for(@controllers, listed.substations)
    and @limit.n == listed.max_requests
    and @limit.per == listed.window_seconds
    and @gateway.window == listed.window_seconds
    and listed.site() returns site
    and @gateway.site == site
}

spec fn are_new(controllers: [Controller]) -> Bool {
  have_own_ids(controllers) and every each in controllers { each.confirmed is none }
}

spec fn is_allowed(controllers: [Controller], id: Str, setpoint: Celsius) -> Bool {
  any each in controllers { each.id == id and each.goal.allows(setpoint) }
}

proof fn all_stand_for(results: [List<Controller>], gateways: [plan.Gateway]) {
  require results.size == gateways.size
  require every at, controllers in results { stand_for(controllers, gateways[at].substations) }
  claim stand_for(
    results.flat_map(controllers => controllers),
    gateways.flat_map(each => each.substations),
  )
}

proof fn comes_from_a_part(results: [List<Controller>]) {
  claim every each in results.flat_map(controllers => controllers) {
    any controllers in results { controllers.has(each) }
  }
}

spec fn have_own_ids(controllers: [Controller]) -> Bool {
  every later in 0..controllers.size {
    every earlier in 0..later { controllers[earlier].id != controllers[later].id }
  }
}

spec fn are_same_substations(later: [Controller], earlier: [Controller]) -> Bool {
  later.size == earlier.size and every at, each in later {
    each.id == earlier[at].id
      and each.goal == earlier[at].goal
      and each.last_entry == earlier[at].last_entry
  }
}

// It's for the same substation, and is still stopped if it was.
spec fn keeps_identity(later: Controller, earlier: Controller) -> Bool {
  later.id == earlier.id
    and later.goal == earlier.goal
    and later.last_entry == earlier.last_entry
    and (earlier.stop is none or later.stop is not none)
}

// ## The calls

spec fn is_left_alone(id: Str) -> Bool {
  not rules.was_read(id)
    and rules.count_writes(id) == 0
    and every Gateway.write(written, _) returned _ { written != id }
}

spec fn has_latest_reading(controller: Controller) -> Bool {
  if controller.confirmed is some(reading) {
    rules.is_latest_reading(controller.id, reading.setpoint)
  }
}

spec fn is_ahead_of_clock(time: MonotonicTime, gap: Duration) -> Bool {
  any Clock.monotonic() returned now { time >= now + gap }
}

// Each write's rest is over already, or will be by the time that the controller is writable.
spec fn holds_back_writes(controller: Controller) -> Bool {
  after Gateway.write(id, _) returned answer {
    id != controller.id
      or not rules.may_have_arrived(answer)
      or elapsed.has_passed(rules.rest_after(answer))
      or is_ahead_of_clock(controller.writable_at, rules.rest_after(answer))
  }
}

// One turn's write is added to the count, which only falls if a reading shows movement.
spec fn counts_writes(later: Controller, earlier: Controller) -> Bool {
  if later.stop is none {
    earlier.stop is none
      and if earlier.confirmed is some(reading) {
        rules.has_moved_from(later.id, reading.setpoint)
          or later.writes_since_movement
            >= earlier.writes_since_movement + rules.count_writes(later.id)
      }
  }
}

// The count covers every write since the setpoint was last seen to move.
spec fn has_counted_writes(controller: Controller) -> Bool {
  controller.stop is not none
    or after Gateway.read(id) returned :setpoint(value) {
      id != controller.id
        or rules.has_moved_from(id, value)
        or (controller.confirmed?.setpoint == value
          and rules.count_writes(id) <= controller.writes_since_movement)
    }
}

// In an undo, a controller is stopped unless the journal explains its first reading, if it has one.
spec fn is_explained_or_stopped(controller: Controller) -> Bool {
  if controller.last_entry is some(last) and controller.stop is none {
    if controller.confirmed is none {
      rules.first_reading(controller.id) is none
    } else {
      rules.was_explained(controller.id, controller.goal.target, last)
    }
  }
}

// How one turn's calls may change that.
spec fn checks_first_reading(later: Controller, earlier: Controller) -> Bool {
  (earlier.stop is none or later.stop is not none)
    and if earlier.confirmed is none {
      is_explained_or_stopped(later)
    } else {
      later.confirmed is not none
    }
}

// Whether the controller can't be written to as things stand, however much time passes.
spec fn is_barred(controller: Controller) -> Bool {
  controller.awaits_read_back or controller.stop is not none
}

spec fn agree_with_calls(controllers: [Controller]) -> Bool {
  have_own_ids(controllers) and every each in controllers {
    has_latest_reading(each)
      and holds_back_writes(each)
      and has_counted_writes(each)
      and (is_barred(each) or rules.is_read_back(each.id))
  }
}

spec fn may_be_sent(controller: Controller, setpoint: Celsius) -> Bool {
  controller.confirmed is some(reading)
    and -2 <= setpoint - reading.setpoint <= 2
    and controller.goal.allows(setpoint)
    and elapsed.has_reached(controller.writable_at)
    and not is_barred(controller)
    and controller.writes_since_movement < 3
}

// How one turn's calls may change a controller.
spec fn follows_from(later: Controller, earlier: Controller) -> Bool {
  (if rules.was_read(later.id) {
    has_latest_reading(later)
  } else {
    later.confirmed == earlier.confirmed
  })
    and holds_back_writes(later)
    and (later.writable_at == earlier.writable_at or elapsed.has_reached(earlier.writable_at))
    and (is_barred(later) or rules.is_read_back(later.id))
    and (is_barred(later) or not is_barred(earlier) or rules.was_read(later.id))
}

spec fn holds_back_requests(free_at: MonotonicTime, gap: Duration) -> Bool {
  (after Gateway.read(_) returned _ { is_ahead_of_clock(free_at, gap) })
    and after Gateway.write(_, _) returned _ { is_ahead_of_clock(free_at, gap) }
}

// Each wait that the gateway asked for is over already, or will be by `free_at`.
spec fn holds_back_as_asked(free_at: MonotonicTime) -> Bool {
  (after Gateway.read(_) returned :failed(failure) { is_over_by(free_at, failure.retry_after) })
    and after Gateway.write(_, _) returned :failed(failure) {
      is_over_by(free_at, failure.retry_after)
    }
}

spec fn is_over_by(time: MonotonicTime, period: Duration) -> Bool {
  elapsed.has_passed(period) or is_ahead_of_clock(time, period)
}

// All that `drive` carries from one turn to the next. `first` is the controllers as it got them.
spec fn holds_between_turns(
  controllers: [Controller],
  first: [Controller],
  free_at: MonotonicTime,
  gap: Duration,
) -> Bool {
  agree_with_calls(controllers)
    and are_same_substations(controllers, first)
    and holds_back_requests(free_at, gap)
    and holds_back_as_asked(free_at)
    and every each in controllers { is_explained_or_stopped(each) }
}

// ## One turn

// The turn is unused, and `now` was read after it came, so a sleep during the wait is noticed.
spec fn has_turn_come(now: Instant) -> Bool {
  Clock.monotonic() returned now.monotonic
    and rate_limit.wait_for_turn returned _
    and serve never called
    and after rate_limit.wait_for_turn returned _ { elapsed.now() returned now }
}

// The schedule hadn't ended once the turn had come. That was judged again after any line was saved,
// however long that took, and `now` was read again too.
spec fn is_before_end(now: Instant, end: Moment) -> Bool {
  (after rate_limit.wait_for_turn returned _ { has_shown_before(end) })
    and after journal.add returned _ { elapsed.now() returned now and has_shown_before(end) }
}

spec fn has_shown_before(end: Moment) -> Bool {
  any Clock.now() returned wall { wall < end }
}

// With a journal, a write has a line of its own, with the reading that it's based on.
spec fn has_own_line(chosen: Controller, now: Instant) -> Bool {
  if chosen.next_request(now) is :write(setpoint) {
    Journal.is_kept returned false or any journal.add(entry) returned true {
      entry.id == chosen.id and chosen.confirmed?.setpoint == entry.from and entry.to == setpoint
    }
  }
}

spec fn is_only_request_after(free_at: MonotonicTime) -> Bool {
  Gateway.read never called and Gateway.write never called and elapsed.has_reached(free_at)
}

// The new time allows for the gap and for any wait that was asked, and only replaces one that has
// passed.
spec fn delays_next_request(later: MonotonicTime, earlier: MonotonicTime, gap: Duration) -> Bool {
  holds_back_requests(later, gap)
    and holds_back_as_asked(later)
    and (later == earlier or (is_ahead_of_clock(later, gap) and elapsed.has_reached(earlier)))
}

spec fn may_be_written(controllers: [Controller], id: Str, setpoint: Celsius) -> Bool {
  any each in controllers { each.id == id and may_be_sent(each, setpoint) }
}

// Calls name a controller by its id, so they can only be matched to one whose id is its own.
spec fn records_turn(later: [Controller], earlier: [Controller]) -> Bool {
  are_same_substations(later, earlier)
    and if have_own_ids(earlier) {
      every at, each in later {
        follows_from(each, earlier[at])
          and counts_writes(each, earlier[at])
          and has_counted_writes(each)
          and checks_first_reading(each, earlier[at])
      }
    }
}
