// What is known about one controller, and what to ask of it next. A step is a read, a write and a
// read-back. Nothing here does any I/O: the caller passes in the answers and the time.
import ./elapsed { Instant }
import ./gateway { Failure }
import ./history { Entry }
import ./ramp { Celsius }

// A write that got no clear answer is taken to reach its controller within this time, or never.
// TCP alone can deliver one a couple of minutes late.
pub const late_write_allowance = 5m

// A request that fails is tried again at once, this many times in a row.
const quick_retries = 3

// A controller is given up on once this many writes in a row have had no effect.
const max_futile_writes = 3

// A write is only based on a reading that is at most `max_reading_age` old.
pub data Pace { step: ramp.Step, interval: Duration, max_reading_age: Duration }
  where interval >= ramp.min_interval

// Its age counts from the request, since the machine may have slept before it saw the answer.
pub data Reading { setpoint: Celsius, asked_at: Instant }

pub type Request = read | write(Celsius)

// Why a controller gets no more requests.
pub type Stop = refused(reason: Text) | drifted(from: Celsius) | out_of_range(ramp.OutOfRange)

pub type Controller {
  pub readonly id: Text,
  pub readonly goal: ramp.Goal,
  pub readonly pace: Pace,
  pub readonly last_entry: Entry?,            // in the journal that's being undone
  pub readonly confirmed: Reading? = none,    // the latest reading
  pub readonly unconfirmed: Celsius? = none,  // a write that no reading has shown yet
  pub readonly awaits_read_back: Bool = false,
  pub readonly writable_at: MonotonicTime,
  pub readonly due: MonotonicTime,            // when it next wants a turn
  pub readonly in_line_since: MonotonicTime,  // when it fell due for this step
  pub readonly stop: Stop? = none,
  pub readonly last_failure: Text? = none,       // cleared once it's been put right
  pub readonly writes_since_movement: Size = 0,  // that may have reached it
  pub readonly undelivered_writes: Size = 0,     // in a row
  failed_reads: Size = 0,                        // in a row
}

pub fn Controller.new(
  id: Str,
  goal: ramp.Goal,
  pace: Pace,
  now: MonotonicTime,
  last_entry: Entry? = none,
) -> Controller {
  claim not result.is_retrying()

  Controller { id, goal, pace, last_entry, writable_at: now, due: now, in_line_since: now }
}

pub spec fn Controller.was_read_at_target(self) -> Bool {
  @confirmed is some(reading) and reading.setpoint == @goal.target
}

pub fn Controller.is_on_target(self) -> Bool {
  claim result == (@was_read_at_target() and @stop is none and @unconfirmed is none)

  @stop is none and @confirmed?.setpoint == @goal.target and @unconfirmed is none
}

// Whether there's nothing more to write.
pub fn Controller.is_settled(self) -> Bool { @stop is not none or @is_on_target() }

pub inline fn Controller.next_request(self, now: Instant) -> Request {
  reading = @confirmed else return :read
  is_fresh = now.longest_since(reading.asked_at) <= @pace.max_reading_age
  if not is_fresh or @awaits_read_back or now.monotonic < @writable_at { return :read }

  // The next reading either shows movement or stops it.
  if @writes_since_movement >= max_futile_writes { return :read }

  :write(@goal.next_setpoint(reading.setpoint, @pace.step) else return :read)
}

// The journal's entry for the next request, if that's a write.
pub fn Controller.next_entry(self, now: Instant) -> Entry? {
  :write(setpoint) = @next_request(now) else return none
  reading = @confirmed else panic("a write follows a reading")
  Entry { id: @id, from: reading.setpoint, to: setpoint }
}

// Whether the last write failed: it wasn't delivered, or its read-back didn't show it.
pub fn Controller.is_retrying(self) -> Bool {
  @undelivered_writes > 0 or (@unconfirmed is not none and not @awaits_read_back)
}

// Whether so many reads in a row have failed that it's now only tried once in a while.
pub fn Controller.is_unresponsive(self) -> Bool { @failed_reads > quick_retries }

// Whether its write has used up its quick retries. If so, it lets those ahead of it in line go
// first, even once its back-off is over.
pub fn Controller.keeps_going_undelivered(self) -> Bool { @undelivered_writes > quick_retries }

// A read-back is too soon to tell, since a write may take effect at any time until the next is due.
fn Controller.has_had_last_chance(self, now: MonotonicTime) -> Bool {
  @writes_since_movement >= max_futile_writes and now >= @writable_at
}

// Returns the setpoint that was expected, if no write explains this reading. In an undo, the first
// reading has to be explained by an earlier run's last write, unless it's the target.
fn Controller.drifted_from(self, setpoint: Celsius) -> Celsius? {
  if @confirmed is some(last) {
    if is_between(setpoint, last.setpoint, @unconfirmed) { return none }
    return @unconfirmed else last.setpoint
  }

  entry = try @last_entry
  if setpoint == @goal.target or is_between(setpoint, entry.from, entry.to) {
    none
  } else {
    entry.to
  }
}

// Whether a reading can be explained by the last one, and by a write that may be partway done.
fn is_between(setpoint: Celsius, last: Celsius, written: Celsius?) -> Bool {
  end = written else last
  min(last, end) <= setpoint <= max(last, end)
}

// ## Recording answers
// Each takes the time at which the answer came, which is never before the request arrived.

pub fn Controller.record_reading(
  edit self,
  setpoint: Celsius,
  asked_at: Instant,
  now: MonotonicTime,
) {
  // A write is retried until a reading shows it.
  claim @is_retrying()
    == if old @unconfirmed is some(sent) { setpoint != sent } else { (old self).is_retrying() }

  if @confirmed?.setpoint != setpoint { @writes_since_movement = 0 }

  if @drifted_from(setpoint) is some(expected) {
    @stop = :drifted(expected)
  } else if @goal.why_out_of_range(setpoint, @pace.step) is some(reason) {
    @stop = :out_of_range(reason)
  } else if @unconfirmed is some(sent) and @has_had_last_chance(now) {
    @stop = :refused("{@writes_since_movement} writes of {ramp.show(sent)} had no effect")
  }

  @confirmed = Reading { setpoint, asked_at }
  if @unconfirmed == setpoint { (@unconfirmed, @undelivered_writes) = (none, 0) }
  was_read_back = replace(edit @awaits_read_back, false)
  @failed_reads = 0
  if not @is_retrying() { @last_failure = none }

  if setpoint == @goal.target {
    @rejoin_line(now + @pace.interval)  // It's still read at each interval, to notice drift.
  } else if was_read_back or now < @writable_at {
    @rejoin_line(max(now, @writable_at))  // It has been served until its next step.
  } else {
    @keep_place(now)  // Its write comes next.
  }
}

pub fn Controller.record_failed_read(edit self, failure: Failure, now: MonotonicTime) {
  claim @is_retrying() == (old self).is_retrying()

  @last_failure = failure.reason
  @failed_reads += 1
  @schedule_retry(@failed_reads, now)
  if failure.kind is :refused { @stop = :refused("{failure.reason} on a read") }
}

pub fn Controller.record_write(edit self, setpoint: Celsius, now: MonotonicTime) {
  claim @unconfirmed == setpoint and not @is_retrying()

  @last_failure = none
  @unconfirmed = setpoint
  @awaits_read_back = true
  @undelivered_writes = 0
  @writes_since_movement += 1
  @writable_at = now + @pace.interval
  @keep_place(now)
}

pub fn Controller.record_failed_write(
  edit self,
  setpoint: Celsius,
  failure: Failure,
  now: MonotonicTime,
) {
  claim if failure.kind is :in_doubt { @unconfirmed == setpoint }

  // A write that wasn't delivered is still the next request. The first three times, it's due at
  // once.
  claim if failure.kind is :undelivered {
    @is_retrying()
      and @stop == old @stop
      and (@due == now or old @undelivered_writes >= 3)
      and every later: Instant { @next_request(later) == (old self).next_request(later) }
  }

  match failure.kind {
    :undelivered => {
      @undelivered_writes += 1
      @schedule_retry(@undelivered_writes, now)
    }
    :in_doubt => {
      @record_write(setpoint, now)
      @writable_at += late_write_allowance
    }
    :refused => {
      @stop = :refused("{failure.reason} on writing {ramp.show(setpoint)}")
      @writable_at = now + @pace.interval  // This run won't write to it again, but the next may.
    }
  }

  @last_failure = failure.reason
}

// The run has ended during a wait that its gateway asked of an earlier run.
pub fn Controller.record_gateway_wait(edit self) { @last_failure = "gateway asked to wait" }

// ## Its place in line
// A controller joins its gateway's line when it falls due. It keeps that place through its read,
// its write, its read-back and any quick retries. Rule 4 uses the places to say who must give way.

// It has been served or is backing off, so it leaves the line, and joins the back at `due`.
fn Controller.rejoin_line(edit self, due: MonotonicTime) { (@due, @in_line_since) = (due, due) }

// It wants another turn at once, as part of the same step.
fn Controller.keep_place(edit self, now: MonotonicTime) { @due = now }

// Backs off after the quick retries, so that one which keeps failing can't use up the turns.
fn Controller.schedule_retry(edit self, failures: Size, now: MonotonicTime) {
  if failures <= quick_retries { return @keep_place(now) }

  back_off = if failures <= 2 * quick_retries { 1m } else { 10m }
  @rejoin_line(now + back_off)
}
