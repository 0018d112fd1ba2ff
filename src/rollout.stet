// Runs the ramps. Each gateway has one task, which sends it one request at a time.
import rate_limit { WindowLimit }
import system
import tasks
import ./controller { Controller, Pace, Reading }
import ./elapsed { Instant }
import ./ending
import ./gateway { Failure, Gateway, HttpGateway }
import ./history { Entry, History }
import ./journal { Journal }
import ./plan { Plan }
import ./ramp { Celsius }
import ./report
import ./retry_after { RetryAfter }
import ./rules
import ./turns

part requests, proofs/rollout

shared port Limiter = rate_limit.Limiter

// Counts the gateways that still have something to write.
shared port Ramping = Countdown { count_down }

type Countdown { left: Size }

fn Countdown.count_down(edit self) -> Size {
  @left -= 1
  @left
}

// A gateway, and the controllers behind it.
type Region {
  gateway: HttpGateway,
  limit: WindowLimit,
  retry_after: RetryAfter,
  controllers: List<Controller>,
}

fn Region.new(
  planned: plan.Gateway,
  retry_after: RetryAfter,
  schedule: plan.Schedule,
  undone: History,
  now: MonotonicTime,
) -> Region {
  claim if succeeds {
    result.is_for(planned) and every each in result.controllers {
      each.confirmed is none and each.last_entry == undone.get(each.id)?.last
    }
  }

  window = planned.window_seconds
  limit = WindowLimit { n: planned.max_requests, per: window }

  // Even at the slowest gateway, a reading has to stay fresh until the next turn.
  max_reading_age = 1m + spacing(limit) * 2
  pace = Pace { step: schedule.step_kelvin, interval: schedule.interval(), max_reading_age }
  Region {
    gateway: HttpGateway { site: planned.site(), window },
    limit,
    retry_after,
    controllers: planned.substations.map(each => {
      Controller(each.id, each.goal.value.rounded(), pace, now, undone.get(each.id)?.last)
    }),
  }
}

// Runs until every controller has settled, the wall clock reaches `end`, the journal fails or the
// task is canceled. `retry_afters` and the result are in the plan's order. `undone` is empty unless
// this is an undo.
pub fn run(
  planned: Plan,
  undone: History,
  retry_afters: [RetryAfter],
  end: Moment,
) -> List<Controller> {
  require retry_afters.size == planned.gateways.size
  proved require plan.are_distinct(planned.substations())

  // Each gateway has one task, with the address, the limit and the substations from the plan.
  claim if succeeds { Region.run.calls.size == planned.gateways.size }
  claim before Region.run(region) {
    any listed in planned.gateways { region.is_for(listed) }
  }

  // In an undo, each controller is held to its own last line.
  claim before Region.run(region) {
    every each in region.controllers { each.last_entry == undone.get(each.id)?.last }
  }

  // Rules 3 and 14.
  claim before Gateway.write(id, setpoint) {
    any listed in planned.gateways { listed.allows(id, setpoint) }
  }

  // Each turn is held to this end.
  claim before take_turn(_, _, _, _, until) { until == end }

  // Every substation is accounted for, under its own id and rounded goal, as its gateway's task
  // left it.
  claim if succeeds { stand_for(result, planned.substations()) }
  claim if succeeds {
    every each in result {
      any Region.run(_) returned left { left.has(each) }
    }
  }

  prove every at in 0..planned.gateways.size {
    plan.are_distinct(planned.gateways[at].substations)
  } by {
    plan.distinct_behind_each(planned.gateways, at)
  }

  now = Clock.monotonic()
  regions = List.filled_by(
    retry_afters.size,
    at => Region(planned.gateways[at], retry_afters[at], planned.schedule, undone, now),
  )
  prove every at, region in regions {
    region.is_for(planned.gateways[at]) and are_new(region.controllers)
  }

  results = with Ramping = Countdown { left: regions.size } {
    tasks.cancel_when(
      () => tasks.map(regions, region => region.run(end)),
      () => ending.wait_for(end),
    )
  }

  // Each controller in the result comes from one gateway's list, which its task returned.
  proof comes_from_a_part(results)
  prove every controllers in results {
    any Region.run(_) returned left { left == controllers }
  }

  proof all_stand_for(results, planned.gateways)
  results.flat_map(controllers => controllers)
}

// Returns the controllers as the run leaves them.
fn Region.run(self, end: Moment) -> List<Controller> {
  proved require are_new(@controllers)

  claim before HttpGateway.read(to, _) { to == @gateway }
  claim before HttpGateway.write(to, _, _) { to == @gateway }
  claim before Gateway.write(id, setpoint) { is_allowed(@controllers, id, setpoint) }
  claim before drive(_, _, limit) { limit == @limit and drive never called }
  claim any drive(left, _, _) returned _ { left == result }
  claim are_same_substations(result, @controllers)

  var controllers = copy @controllers, retry_after = copy @retry_after
  with Gateway = copy @gateway { drive(edit controllers, edit retry_after, @limit, end) }
  retry_after.save()
  controllers
}

// Makes all of one gateway's requests for a run, so its claims are about the whole run.
fn drive(
  edit controllers: [Controller],
  edit retry_after: RetryAfter,
  limit: WindowLimit,
  end: Moment,
) {
  proved require are_new(controllers)

  // Rules 1, 2, 3, 6, 9 and 14.
  claim before Gateway.write(id, setpoint) { rules.is_near_latest_reading(id, setpoint) }
  claim before Gateway.write(id, _) { rules.is_rested(id) }
  claim before Gateway.write(id, setpoint) { is_allowed(old controllers, id, setpoint) }
  claim before Gateway.write(id, _) { rules.is_read_back(id) }
  claim before Gateway.write(id, _) { rules.has_moved_within(id, 2) }

  // Rule 5, given `spacing_keeps_the_limit`.
  claim before Gateway.read(_) { rules.is_spaced_by(spacing(limit)) }
  claim before Gateway.write(_, _) { rules.is_spaced_by(spacing(limit)) }

  // Rule 10. It's kept for the wait that an earlier run left, and for each since.
  claim before Gateway.read(_) {
    RetryAfter.sit_out returned true and rules.has_obeyed_retry_after()
  }

  claim before Gateway.write(_, _) {
    RetryAfter.sit_out returned true and rules.has_obeyed_retry_after()
  }

  // Rule 11.
  claim before Gateway.write(id, setpoint) { rules.is_journaled(id, setpoint) }

  // Rule 13.
  claim before Gateway.write(id, _) {
    any each in old controllers {
      each.id == id
        and if each.last_entry is some(last) { rules.was_explained(id, each.goal.target, last) }
    }
  }

  // The report and the next run can rely on what's remembered at the end.
  claim are_same_substations(controllers, old controllers)
  claim every each in controllers { has_latest_reading(each) and holds_back_writes(each) }

  // A gateway with no controllers has nothing to wait for, and mustn't keep the run going.
  if not controllers.is_empty() and not retry_after.sit_out() {
    for edit each in controllers { each.record_gateway_wait() }
    return
  }

  var free_at = Clock.monotonic()
  with Limiter = rate_limit.Limiter.new(limit) {
    while not controllers.all(each => each.is_settled()) {
      invariant holds_between_turns(controllers, old controllers, free_at, spacing(limit))

      // Without this step, the proof of rule 1 needs the longer search.
      prove every each in controllers { each.confirmed is none or rules.was_read(each.id) }

      if not take_turn(edit controllers, edit free_at, edit retry_after, limit, end) { break }
    }

    // The last gateway to finish ends the run, and so does one whose line couldn't be saved. Until
    // then, the others watch for drift.
    if Ramping.count_down() == 0 or Journal.has_failed() { return tasks.cancel_siblings() }
    while take_turn(edit controllers, edit free_at, edit retry_after, limit, end) {
      invariant holds_between_turns(controllers, old controllers, free_at, spacing(limit))
    }
  }
}

// Waits for the gateway's next turn, and makes one request. Returns false if there'll be no more.
// `free_at` is when the spacing and any Retry-After of this run allow a request.
fn take_turn(
  edit controllers: [Controller],
  edit free_at: MonotonicTime,
  edit retry_after: RetryAfter,
  limit: WindowLimit,
  end: Moment,
) -> Bool {
  require limit.n >= 1

  // The one request is made when its turn has come, and before the schedule's end.
  claim before serve(_, now) { has_turn_come(now) and is_before_end(now, end) }

  // Rule 4.
  claim before serve(chosen, now) { turns.may_go_next(chosen, old controllers, now) }

  // Rule 11.
  claim before serve(chosen, now) { has_own_line(chosen, now) }
  claim before Gateway.write(id, setpoint) { rules.is_journaled(id, setpoint) }

  // Rules 5 and 10. The request keeps its distance from the last and the next, and a wait that the
  // gateway asks for is noted for later runs.
  claim before Gateway.read(_) { is_only_request_after(old free_at) }
  claim before Gateway.write(_, _) { is_only_request_after(old free_at) }
  claim delays_next_request(free_at, old free_at, spacing(limit))
  claim after serve(_, _) returned some(failure) {
    failure.retry_after <= 0s or RetryAfter.begin(period: failure.retry_after) called
  }

  // The request is for one of these controllers. A write is allowed by what's remembered of it, and
  // that keeps up with the calls.
  claim before Gateway.read(id) { (old controllers).any(each => each.id == id) }
  claim before Gateway.write(id, setpoint) { may_be_written(old controllers, id, setpoint) }
  claim records_turn(controllers, old controllers)

  due = turns.next_due(controllers) else return false
  if not elapsed.sleep_until(max(due, free_at)) { return false }
  rate_limit.wait_for_turn(Limiter) catch _ { return false }

  // The choice comes after the wait, so that a retry which fell due meanwhile still goes first.
  (at, now) = choose(controllers, end) else return false
  edit chosen = controllers[at]
  earlier_progress = report.progress(chosen)
  failure = serve(edit chosen, now, end)

  // The proof is steadier with the chosen controller and the others taken apart.
  prove follows_from(chosen, (old controllers)[at])
  prove if have_own_ids(old controllers) {
    every other, each in old controllers { other == at or is_left_alone(each.id) }
  }

  // The pause counts from the answer, so that delays in the network can't bunch requests together.
  asked = failure?.retry_after else 0s
  free_at = Clock.monotonic() + max(spacing(limit), asked)
  if asked > 0s { retry_after.begin(asked) }

  progress = report.progress(chosen)
  if progress != earlier_progress { Log.line("{Clock.now()} {system.unquoted_line(progress)}") }
  true
}

// Returns the position of the controller that gets this turn, and the time at which it was chosen.
// If it's to be sent a write, the journal has that. Returns none if the run is over.
fn choose(controllers: [Controller], end: Moment) -> (Size, Instant)? {
  var saved: Entry? = none
  loop {
    invariant if saved is some(kept) {
      any journal.add(added) returned true { added == kept }
    }

    if ending.has_come(end) { return none }

    now = elapsed.now()
    at = turns.pick(controllers, now) else panic("a controller was due before the wait")
    entry = controllers[at].next_entry(now) else return (at, now)
    if saved == entry or not Journal.is_kept() { return (at, now) }

    // Saving can take any time, so the choice is made again afterward. By then the reading may be
    // old, or a retry due.
    if not journal.add(entry) or tasks.is_canceled() { return none }
    saved = entry
  }
}

// The gap that spreads a gateway's allowance evenly over its window, since it refuses bursts.
fn spacing(limit: WindowLimit) -> Duration { 1us * limit.per.micros().ceil_div(limit.n) }

// If requests arrive that far apart, any more than the limit allows take at least a whole window.
pub proof fn spacing_keeps_the_limit(limit: WindowLimit, arrivals: [MonotonicTime]) {
  require limit.n >= 1 and arrivals.size > limit.n
  require every at in 1..arrivals.size { arrivals[at] - arrivals[at - 1] >= spacing(limit) }
  claim arrivals[arrivals.size - 1] - arrivals[0] >= limit.per

  prove every at in 0..arrivals.size {
    (arrivals[at] - arrivals[0]).micros() >= at * spacing(limit).micros()
  }
}
