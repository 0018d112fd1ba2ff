// Gateways that throttle or ask to wait. The fakes check at every request that they've had their
// wait.
import codec
import sha256
import unix
import server/scenarios {
  HostProcess, Peers, checkpoint, main_host, move_clock, peer_address, run_command, set_disk_fault,
  start_command, wait, wait_for, write_file,
}
import /src/harness/gateways { Network, give_retry_after, install, request_times, sent_to }
import /src/harness/machine { run_note, sleep_machine, state_folder, stop, time_next_run }
import /src/harness/plans {
  Listing, gateway, one_hour, schedule, two_gateways, two_hours, write_plan,
}
import /src/main { with_tool }

with scenarios, Peers = Network {}, unix.Process = unix.FakeProcess.new()

test "a Retry-After is obeyed in full, up to a day" {
  (asked, minutes) = each((7200s, 180), (86_400s, 1500), (172_800s, 1500))
  with_tool(() => {
    install("N1", 65)
    give_retry_after("north", asked, 429)
    write_plan(schedule(minutes), two_gateways(north: ["N1"]))
    since = checkpoint()
    expect start_command("plan.json").wait_for_exit(25h) == 0
    expect request_times(since, "north") is [first, second]
      and 0s <= second - first - min(asked, 24h) < 3s
  })
}

test "a controller whose writes always get a long Retry-After doesn't starve another" {
  with_tool(() => {
    install("A", 76, :throttles_writes(600s), target: 70)
    install("B", 76, target: 70)
    write_plan(two_hours, [gateway("north", ["A", "B"], max_requests: 3)])
    since = checkpoint()
    run = run_command("plan.json")
    expect run.stdout == """
      SUBSTATION  STATUS   SETPOINT  TARGET  DETAIL
      A           lagging  76        70      status 429

      1 on target, 1 lagging, 0 refused, 0 drifted, 0 out of range

      """
    expect run.exit_code == 1 and sent_to(since, "B") == "74 72 70"

    requests = since.outgoing_calls("")
      .map(call => call.text.cut_text("/setpoint").0.replace("/controllers/", ""))
    expect requests[..13].join(", ")
      == "GET A, PUT A, ".repeat(4) + "GET B, PUT B, GET B, GET A, PUT A"
  })
}

test "ten controllers whose writes always get a plain 429 don't starve five others" {
  ids = List.filled_by(15, i => "N{i.zero_pad(2)}")
  with_tool(() => {
    for at, id in ids {
      install(id, 76, if at < 10 { :throttles_writes(none) } else { :obeys }, target: 70)
    }

    write_plan(two_hours, [
      gateway("north", ids.map(id => Str(id)), max_requests: 180, window_seconds: 60),
    ])
    expect run_command("plan.json").stdout.lines().last()
      == "5 on target, 10 lagging, 0 refused, 0 drifted, 0 out of range"
  })
}

test "a Retry-After holds in later runs, for that gateway alone" {
  with_tool(() => {
    for id in ["N1", "S1"] { install(id, 65) }
    north = gateway("north", ["N1"])
    south = gateway("south", ["S1"])
    since = checkpoint()

    give_retry_after("north", 1800s)
    write_plan(one_hour, [north])
    killed = start_command("plan.json")
    wait(30s)
    stop(killed, :kill)

    write_plan(one_hour, [south])
    expect run_command("plan.json").exit_code == 0

    write_plan(schedule(5), [north, south])
    began = Clock.now()
    short = run_command("plan.json")
    expect short.exit_code == 1 and 5m <= Clock.now() - began < 5m + 15s
    expect short.stdout == """
      SUBSTATION  STATUS   SETPOINT  TARGET  DETAIL
      N1          lagging  unknown   65      gateway asked to wait

      1 on target, 1 lagging, 0 refused, 0 drifted, 0 out of range

      """
    expect short.stderr.contains("{peer_address("north")} asked to wait until 2027-03-01T09:30:00.")
    expect request_times(since, "north").size == 1

    write_plan(one_hour, [north.at("{peer_address("north")}/"), south])
    last_run = checkpoint()
    process = start_command("plan.json")
    wait(15s)
    expect request_times(last_run, "south").size == 1
    expect process.wait_for_exit(1h) == 0
    expect request_times(since, "north") is [first, second] and 1800s <= second - first < 1803s
  })
}

// Starts a run of N1 alone, whose gateway asks for half an hour.
fn start_told_to_wait() -> HostProcess {
  install("N1", 65)
  give_retry_after("north", 1800s)
  write_plan(one_hour, [gateway("north", ["N1"])])
  start_command("plan.json")
}

test "a signal that comes while a wait is being saved doesn't lose it" {
  with_tool(() => {
    set_disk_fault(:slow(300ms))
    process = start_told_to_wait()
    wait_for(10s, () => Peers.retry_after_ends.has("north"))
    wait(100ms)
    stop(process, time_allowed: 5s)
    expect time_next_run() > 29m
  })
}

test "a wait that couldn't be saved at once is saved when the run ends" {
  with_tool(() => {
    install("N1", 66)
    write_plan(one_hour, [gateway("north", ["N1"])])
    process = start_command("plan.json")
    wait(200ms)
    set_disk_fault(:full)
    give_retry_after("north", 1800s)
    wait(1m)
    expect process.stderr().contains("the next run won't know how long the gateway")
    set_disk_fault(:ok)
    stop(process)
    expect time_next_run() > 28m
  })
}

test "setting the clock during a run doesn't change the wait that it leaves, and sleep shortens it" {
  (change, asleep) = each((-24h, 0m), (24h, 0m), (0h, 20m))
  with_tool(() => {
    process = start_told_to_wait()
    wait(1m)
    move_clock(change)
    sleep_machine(asleep)
    stop(process)

    // The fake goes by the monotonic clock, which missed the sleep.
    Peers.retry_after_ends["north"] -= asleep
    expect 29m <= time_next_run() + asleep < 29m + 3s
  })
}

test "setting the clock back never makes a run wait longer than was asked, or wait again" {
  with_tool(() => {
    process = start_told_to_wait()
    wait(1m)
    stop(process, :kill)
    move_clock(-24h)
    expect 30m <= time_next_run() < 30m + 3s
    move_clock(-24h)
    expect time_next_run() < 15m + 3s
  })
}

test "a gateway's wait is only given as the reason while it lasts" {
  with_tool(() => {
    process = start_told_to_wait()
    wait(1m)
    stop(process)

    interrupted = start_command("plan.json")
    wait(1m)
    stop(interrupted)
    expect interrupted.stdout().contains("unknown   65      gateway asked to wait\n")

    // The wait ends in time for just one of these to be read.
    install("N2", 65)
    write_plan(schedule(30), [gateway("north", ["N1", "N2"], max_requests: 1, window_seconds: 600)])
    expect run_command("plan.json").stdout.contains("N2          lagging  unknown   65\n")
  })
}

test "a waiting gateway that has no substations doesn't keep the run going" {
  with_tool(() => {
    process = start_told_to_wait()
    wait(1m)
    stop(process)
    install("S1", 65)
    write_plan(one_hour, two_gateways(south: ["S1"]))
    expect time_next_run() < 15s
  })
}

fn north_note() -> Text {
  address = peer_address("north").trim_prefix("http://")
  "{state_folder}/retry-after-{codec.hex(sha256.sha256("{address}/?"))}"
}

test "a gateway's note is read in the form that earlier releases saved" {
  with_tool(() => {
    install("N1", 65)
    write_plan(one_hour, two_gateways(north: ["N1"]))
    write_file(north_note(), `{"until":"2027-03-01T09:20:00.000Z","longest":1800}`)
    expect 20m - 1s < time_next_run() < 20m + 1s
  })
}

test "a gateway whose note can't be understood is left alone for a day, once" {
  with_tool(() => {
    process = start_told_to_wait()
    wait(1m)
    stop(process)
    write_file(north_note(), "")

    write_plan(schedule(720), two_gateways(north: ["N1"]))
    expect start_command("plan.json").wait_for_exit(13h) == 1
    write_plan(schedule(2000), two_gateways(north: ["N1"]))
    expect 11h + 59m < time_next_run() < 12h
  })
}

test "a note that was left before gateways had their own is still honored" {
  (left, period) =
    each((`{"until":"2027-03-01T09:07:00.000Z","longest":900}`, 7m), (`{"longest":3610}`, 3610s))
  with_tool(() => {
    install("N1", 65)
    write_plan(one_hour, two_gateways(north: ["N1"]))
    write_file(run_note, left)
    expect period - 1s < time_next_run() < period + 1s
  })
}

table Ask   | period: Duration | status: Int {
  brief     | 5s               | 429
  half_hour | 1800s            | 503
  refusal   | 7200s            | 403
  two_days  | 172_800s         | 429
}

type Listed = north | south | both | both_respelled
type Ending = interrupted | terminated | killed | power_cut

// One run, in which each gateway may answer its first request with a Retry-After.
data Attempt {
  listed: Listed,
  north: Ask?,
  south: Ask?,
  is_long: Bool,
  ending: Ending,
  then_sets_back: Bool,
}

fn write_plan_listing(listed: Listed) {
  (north, south) = (gateway("north", ["N1"]), gateway("south", ["S1"]))
  listings: List<Listing> = match listed {
    :north => [north]
    :south => [south]
    :both => [north, south]
    :both_respelled => [south, north.at("{peer_address("north")}/")]
  }

  write_plan(schedule(3000), listings)
}

fn make_attempt(attempt: Attempt) {
  write_plan_listing(attempt.listed)
  if attempt.north is some(ask) { give_retry_after("north", ask.period, ask.status) }
  if attempt.south is some(ask) { give_retry_after("south", ask.period, ask.status) }
  process = start_command("plan.json")
  wait(if attempt.is_long { 17m } else { 20s }, jumps: 10)

  // A kill at the very moment of an answer is allowed to lose it.
  Peers.next_retry_after.clear()
  wait(1s)
  match attempt.ending {
    :interrupted => stop(process, :int)
    :terminated => stop(process, :term)
    :killed => stop(process, :kill)
    :power_cut => {
      main_host().power_loss()
      expect process.wait_for_exit(1s) is not none
      main_host().start()
    }
  }

  if attempt.then_sets_back { move_clock(-100h) }
}

test "a wait that's passed on by one run after another loses nothing" {
  passing = Attempt {
    listed: :north,
    north: none,
    south: none,
    is_long: false,
    ending: :terminated,
    then_sets_back: false,
  }

  with_tool(() => {
    for id in ["N1", "S1"] { install(id, 65) }
    make_attempt(Attempt { ..passing, north: :two_days })
    for _ in 0..2 { make_attempt(passing) }
    expect time_next_run() > 23h + 58m
  })
}

test "whatever runs come between, a gateway gets the wait that it asked for, and no more" (
  attempts: [Attempt; 3],
) {
  with_tool(() => {
    for id in ["N1", "S1"] { install(id, 65) }
    for attempt in attempts { make_attempt(attempt) }

    // After the clock has been set back, there's no telling how much of a wait has passed.
    asks = attempts.flat_map(each => [each.north, each.south].filter_map(ask => ask?.period))
    left = if attempts.any(each => each.then_sets_back) {
      min(asks.max() else 0s, 24h)
    } else {
      Peers.retry_after_ends.values().map(until => until - Clock.monotonic()).max() else 0s
    }

    write_plan_listing(:both)
    expect start_command("plan.json").wait_for_exit(max(left, 15m) + 5s) == 0
  })
}
