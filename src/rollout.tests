// These tests drive one gateway through its port, with any mix of failures.
import clock { FakeClock }
import io
import sim
import system { FakeDisk }
import unix { FakeProcess, Process }
import ./helpers { failure, new_controller, usual_pace }

// What the gateway does with one request.
type Mood = normal | throttle | fail_before | fail_after | ignore_write | slow

shared type FakeGateway {
  setpoints: Map<Text, Celsius>,
  moods: Deque<Mood> = Deque(),
  written_at: Map<Text, MonotonicTime> = Map(),
  futile_writes: Map<Text, Int> = Map(),  // in a row
  read_at: Map<Text, Duration> = Map(),   // in real time
  oldest_basis: Duration = 0s,            // the age of the oldest reading that a write has followed
}

// This counts the machine's sleep, and ignores what's done to its wall clock.
fn real_time() -> Duration { 1us * (Process.read_clock(:since_boot) / 1000) }

FakeGateway is Gateway {
  fn read(edit self, id: Str) -> Gateway.read {
    asked_at = real_time()
    match @moods.pop_front() else :normal {
      :throttle => return :failed(failure(:undelivered))
      :fail_before | :fail_after => return :failed(failure(:in_doubt))
      :slow => Sim.delay(9000)
      :normal | :ignore_write => {}
    }

    @read_at[id] = asked_at
    :setpoint(@setpoints.get(id) else panic("unknown controller"))
  }

  fn write(edit self, id: Str, setpoint: Celsius) -> Gateway.write {
    read_at = @read_at.get(id) else panic("a write came before any reading")
    @oldest_basis = max(@oldest_basis, real_time() - read_at)

    mood = @moods.pop_front() else :normal
    if mood is :throttle { return :failed(failure(:undelivered)) }
    if mood is :slow { Sim.delay(9000) }

    now = Clock.monotonic()
    expect @setpoints.get(id) is some(current) and (setpoint - current).abs() <= 2
    expect 55 <= setpoint <= 85
    if @written_at.get(id) is some(last) { expect now - last >= 10m }
    @written_at[id] = now

    if mood is :fail_before | :ignore_write {
      @futile_writes.increment(id)
    } else {
      (@setpoints[id], @futile_writes[id]) = (setpoint, 0)
    }

    if mood is :fail_before | :fail_after { :failed(failure(:in_doubt)) } else { :accepted }
  }
}

with Clock = FakeClock.new(), Process = FakeProcess.new()
with Fs, Disk, FileInfo, FileControl = FakeDisk.new()
with Journal = journal.Keeper.without_file()
with Gateway = FakeGateway { setpoints: Map.of_pairs([("a", 70.5), ("b", 61), ("c", 86)]) }

fn drive_to_target(moods: [Mood]) -> List<Controller> {
  for mood in moods { Gateway.moods.push_back(mood) }
  drive_all(Gateway.setpoints.keys(), WindowLimit { n: 3, per: 1s }, 1m)
}

fn drive_all(ids: [Text], limit: WindowLimit, max_reading_age: Duration) -> List<Controller> {
  pace = Pace { ..usual_pace, max_reading_age }
  var controllers = ids.map(id => new_controller(id, Clock.monotonic(), pace))
  var retry_after = RetryAfter(".", plan.Gateway {
    url: "http://north",
    max_requests: 1,
    substations: [],
  }) catch e {
    panic("{e}")
  }

  with Ramping = Countdown { left: 1 } {
    drive(edit controllers, edit retry_after, limit, Clock.now() + forever)
  }

  controllers
}

// Each is on target, unless its last three writes had no effect.
fn check_outcome(controllers: [Controller]) {
  for each in controllers {
    if Gateway.futile_writes.get(each.id) == 3 {
      expect each.stop is some(:refused(_))
    } else {
      expect each.is_on_target() and Gateway.setpoints.get(each.id) == 65
    }
  }
}

// The positions, among all calls, of the writes to a controller that may have reached it.
fn delivered_writes(id: Str) -> List<Int> {
  Gateway.write.calls
    .filter(call => call.args.id == id and call.result != :failed(failure(:undelivered)))
    .map(call => call.start_index)
}

fn is_read_back(id: Str) -> Bool {
  written = delivered_writes(id).last() else -1
  Gateway.read.calls.any(call => {
    call.args.id == id and call.start_index > written and call.result is some(:setpoint(_))
  })
}

test "each controller takes full steps to its target" {
  expect drive_to_target([]).all(each => each.is_on_target())
  writes = Gateway.write.calls.map(call => "{call.args.id}={ramp.show(call.args.setpoint)}")
  expect writes.join(" ")
    == "a=68.5 b=63 c=84 a=66.5 b=65 c=82 a=65 c=80 c=78 c=76 c=74 c=72 c=70 c=68 c=66 c=65"
}

test "whatever fails, each write is read back before the next, and a ramp that can finish does" (
  moods: List<Mood>,
) {
  check_outcome(drive_to_target(moods))
  expect before Gateway.write(id, _) { is_read_back(id) }
}

test "lost, late and slow calls break no rule" {
  simulate(() => { _ = tasks.within(25m, () => drive_to_target([])) })
  expect before Gateway.write(id, _) { is_read_back(id) }
}

test "a write that arrives after its caller gave up is still ten minutes from the next" {
  simulate(replay: "late_request(Gateway.write, 1, 90s)", () => { _ = drive_to_target([]) })
}

// Something that happens to the machine's clocks.
table ClockEvent     | asleep: Duration | wall_change: Duration {
  nap                | 61s              | 61s
  long_sleep         | 2h               | 2h
  sleep_and_set_back | 2h               | 0s
  set_back           | 0s               | -3h
  set_forward        | 0s               | 3h
}

fn is_writing() -> Bool {
  Gateway.write.calls.last() is some(call) and call.end_index is none
}

type Tenths = Int where 0 <= it <= 100

test "whatever happens to the clocks, a write follows a reading from the last minute" (
  moods: List<Mood>,
  events: List<(Tenths, ClockEvent)>,
) {
  (controllers, _) = tasks.all(
    () => drive_to_target(moods),
    () => for (tenths, event) in events {
      _ = tasks.sleep(100ms * tenths)

      // A write that's already on its way can't be called back.
      while event.asleep > 0s and is_writing() { _ = tasks.sleep(100ms) }
      Process.time_asleep += event.asleep
      Clock.ms += event.wall_change.ms()
    },
  )

  check_outcome(controllers)
  expect Gateway.oldest_basis <= 1m
}

test "a retry that falls due while another write's line is being saved takes the turn" {
  journal.start("journal")
  (keeper, _) = journal.open("journal")

  now = elapsed.now()
  var controllers = ["first", "retry"].map(id => new_controller(id, now.monotonic))
  for edit each in controllers { each.record_reading(70, now, now.monotonic) }
  controllers[1].record_failed_write(68, failure(:undelivered), now.monotonic + 1ms)

  chosen = with Journal = keeper { choose(controllers, now.wall + 1h) }
  expect chosen is some((1, _))
  expect io.read_text("journal").lines()[1..].filter_map(line => line.cut(' ').1)
    == ["first 70 68", "retry 70 68"]
}

// ## Giving up

// What becomes of one write. One that creeps moves the setpoint by 0.01 K, and a late one lands
// after four minutes.
type Fate = ignored | lost | throttled | taken | creeps | late | late_and_in_doubt

// A gateway with one controller, which takes every write once its fates have run out.
shared type FatedGateway {
  fates: List<Fate>,
  setpoint: Celsius = 72,
  pending: (Celsius, MonotonicTime)? = none,
  sent: List<Celsius> = [],
}

FatedGateway is Gateway {
  fn read(edit self, _id: Str) -> Gateway.read {
    if @pending is some((setpoint, lands_at)) and lands_at <= Clock.monotonic() {
      (@setpoint, @pending) = (setpoint, none)
    }

    :setpoint(@setpoint)
  }

  fn write(edit self, _id: Str, setpoint: Celsius) -> Gateway.write {
    fate = @fates.get(@sent.size) else :taken
    @sent.push(setpoint)
    match fate {
      :throttled => return :failed(failure(:undelivered))
      :ignored | :lost => {}
      :taken => @setpoint = setpoint
      :creeps => @setpoint -= 0.01
      :late | :late_and_in_doubt => @pending = (setpoint, Clock.monotonic() + 4m)
    }

    if fate is :lost | :late_and_in_doubt { :failed(failure(:in_doubt)) } else { :accepted }
  }
}

// The writes that such a controller should be sent, and where they leave it.
fn expected_writes(fates: [Fate]) -> (List<Celsius>, Celsius) {
  var sent = List<Celsius>(), setpoint: Celsius = 72, without_effect = 0
  while setpoint != 65 and without_effect < 3 {
    next: Celsius = max(setpoint - 2, 65)
    match fates.get(sent.size) else :taken {
      :throttled => {}
      :ignored | :lost => without_effect += 1
      :creeps => (setpoint, without_effect) = (setpoint - 0.01, 0)
      :taken | :late | :late_and_in_doubt => (setpoint, without_effect) = (next, 0)
    }

    sent.push(next)
  }

  (sent, setpoint)
}

// At the slower gateway, a read-back is still fresh when the next write falls due.
test "a controller is given up on just when three writes in a row have had no effect" (
  fates: List<Fate>,
) {
  turn = each(1s, 5m)
  var fake = FatedGateway { fates }
  controllers = with Gateway = edit fake {
    drive_all(["a"], WindowLimit { n: 1, per: turn }, 1m + turn * 2)
  }

  (sent, setpoint) = expected_writes(fates)
  expect fake.sent == sent and controllers[0].confirmed?.setpoint == setpoint
  if setpoint == 65 {
    expect controllers[0].is_on_target()
  } else {
    expect controllers[0].stop
      == :refused("3 writes of {ramp.show(sent[sent.size - 1])} had no effect")
  }
}

// ## Sharing a gateway with throttled controllers

// How many attempts at each of a controller's writes go undelivered.
table Throttling | attempts: Int {
  not_at_all     | 0
  three_times    | 3
  four_times     | 4
  eight_times    | 8
  always         | 1_000_000
}

// What a gateway can work out about one of its controllers.
data Seen {
  throttling: Throttling,
  due: MonotonicTime,  // stays as it is until the controller has been served, or backs off
  setpoint: Celsius = 69,
  written_at: MonotonicTime? = none,  // until it's read back
  undelivered: Int = 0,               // in a row
  failed_reads: Int = 0,              // in a row
}

fn Seen.back_off(edit self, failures: Int) {
  if failures >= 4 {
    @due = Clock.monotonic() + if failures < 7 { 1m } else { 10m }
  }
}

// Asks for the same wait after each failure, and checks whose turn it is at each request.
shared type ThrottlingGateway {
  controllers: Map<Text, Seen>,
  retry_after: Duration,
  reads_fail: List<Bool>,
}

fn ThrottlingGateway.check_turn(self, id: Str) {
  asked = @controllers[id]
  earliest = @controllers.values().min_by(each => each.due) else panic("it has controllers")

  // The throttled ones don't shut the others out,
  if asked.undelivered >= 4 { expect asked.due == earliest.due }

  // and aren't shut out by first attempts that fell due after them.
  if earliest.undelivered >= 4 and earliest.failed_reads < 4 { expect asked.undelivered > 0 }

  // Each waits for its back-off, and the first three retries go ahead of first attempts.
  expect Clock.monotonic() >= asked.due
  if @controllers.any((_, each) => 1 <= each.undelivered <= 3 and each.failed_reads < 4) {
    expect asked.undelivered > 0
  }
}

ThrottlingGateway is Gateway {
  fn read(edit self, id: Str) -> Gateway.read {
    @check_turn(id)
    edit seen = @controllers[id]
    if @reads_fail.pop() == true {
      seen.failed_reads += 1
      seen.back_off(seen.failed_reads)
      return :failed(failure(:in_doubt, @retry_after))
    }

    now = Clock.monotonic()
    seen.failed_reads = 0
    if seen.written_at.take() is some(written_at) { seen.due = max(now, written_at + 10m) }
    if seen.setpoint == 65 { seen.due = now + 10m }
    :setpoint(seen.setpoint)
  }

  fn write(edit self, id: Str, setpoint: Celsius) -> Gateway.write {
    @check_turn(id)
    edit seen = @controllers[id]
    if seen.undelivered < seen.throttling.attempts {
      seen.undelivered += 1
      seen.back_off(seen.undelivered)
      return :failed(failure(:undelivered, @retry_after))
    }

    (seen.setpoint, seen.undelivered, seen.written_at) = (setpoint, 0, Clock.monotonic())
    :accepted
  }
}

test "whatever is throttled and for how long, every controller that can finish does, in its turn" (
  throttlings: [Throttling; 4],
  reads_fail: [Bool; 24],
) {
  (turn, retry_after) = each((1s, 1s), (1s, 1m), (1s, 10m), (1s, 15m), (4m, 4m))
  ids: List<Text> = ["a", "b", "c", "d"]
  var fake = ThrottlingGateway { controllers: Map(), retry_after, reads_fail: copy reads_fail[..] }
  due = Clock.monotonic()
  for at, id in ids {
    fake.controllers[id] = Seen { throttling: throttlings[at], due }
  }

  controllers = with Gateway = edit fake {
    tasks.limit_waits(36h, () => drive_all(ids, WindowLimit { n: 1, per: turn }, 1m + turn * 2))
  }

  for at, throttling in throttlings {
    expect controllers[at].is_on_target() == (throttling is not :always)
  }
}
