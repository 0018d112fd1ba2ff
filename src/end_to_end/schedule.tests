// When a run begins and ends, whatever happens to the machine and its clock.
import unix
import server/scenarios {
  CommandResult, Peers, checkpoint, move_clock, run_command, start_command, wait, write_file,
}
import /src/harness/gateways {
  Network, give_retry_after, install, installed, methods_sent, sent_to,
}
import /src/harness/machine { run_note, set_clock_back, sleep_machine, stop }
import /src/harness/plans { gateway, one_hour, schedule, two_gateways, two_hours, write_plan }
import /src/main { with_tool }
import /src/ramp { Celsius }

with scenarios, Peers = Network {}, unix.Process = unix.FakeProcess.new()

test "nothing is written outside the schedule" {
  with_tool(() => {
    install("N1", 80)
    write_plan(schedule(25, start: "2027-03-02T06:00:00+01:00"), two_gateways(north: ["N1"]))
    process = start_command("plan.json")
    expect process.wait_for_exit(24h) == 1
    expect installed("N1").writes.map(at => "{at}".first_bytes(16).replace("2027-03-", ""))
      == ["02T05:00", "02T05:10", "02T05:20"]
  })
}

test "a schedule that began earlier still ends on time" {
  with_tool(() => {
    install("N1", 80)
    write_plan(schedule(60, start: "2027-03-01T08:15:00Z"), two_gateways(north: ["N1"]))
    expect run_command("plan.json").exit_code == 1 and installed("N1").setpoint == 76

    expect run_command("plan.json") == CommandResult {
      exit_code: 2,
      stderr: "rollout: nothing was sent: the schedule runs out at 2027-03-01T09:15:00.000Z\n",
    }
  })
}

test "a write that's under way at the schedule's end is cut off" {
  with_tool(() => {
    install("N1", 66, :hangs_on_writes)
    write_plan(schedule(1, start: "2027-03-01T08:59:05Z"), two_gateways(north: ["N1"]))
    process = start_command("plan.json")
    expect process.wait_for_exit(6s) == 1
    expect process.stdout().lines()[1]
      == "N1          lagging  66        65      sent 65, not confirmed; no response in time"
  })
}

test "the detail of a write that's cut off says whether the schedule's end or Ctrl-C did it" {
  (is_interrupted, exit_code, cause) =
    each((false, 1, "no response in time"), (true, 130, "canceled locally"))
  with_tool(() => {
    install("A", 76, :hangs_on_writes, target: 70)

    // This leaves five seconds.
    scheduled = schedule(1, start: "2027-03-01T08:59:05Z")
    write_plan(scheduled, [gateway("north", ["A"], max_requests: 3)])
    process = start_command("plan.json")
    wait(3s)
    if is_interrupted { stop(process) }

    detail = "sent 74, not confirmed; {cause}"
    expect process.wait_for_exit(3s) == exit_code
    expect process.stdout().lines()[1] == "A           lagging  76        70      {detail}"
    expect process.stderr().ends_with("Z A at 76: {detail}\n")
  })
}

test "nothing is sent by a machine that wakes from sleep after the schedule's end" {
  with_tool(() => {
    install("N1", 80)
    install("S1", 65)
    write_plan(
      schedule(60, start: "2027-03-01T09:00:00Z"),
      two_gateways(north: ["N1"], south: ["S1"]),
    )
    process = start_command("plan.json")
    wait(5m)
    sleep_machine(8h)
    since = checkpoint()
    expect process.wait_for_exit(1h) == 1
    expect installed("N1").setpoint == 78 and methods_sent(since) == ""
  })
}

test "a reading from before the machine slept is taken again" {
  on_waking: Celsius = each(80, 68)
  with_tool(() => {
    install("N1", 68, target: 66)
    write_plan(schedule(240), [gateway("north", ["N1"], max_requests: 1, window_seconds: 10)])
    process = start_command("plan.json")
    wait(5s)
    sleep_machine(2h)
    Peers.controllers["N1"].setpoint = on_waking

    since = checkpoint()
    exit_code = process.wait_for_exit(1h)
    methods = methods_sent(since)
    if on_waking == 68 {
      expect exit_code == 0 and methods == "GET PUT GET" and installed("N1").setpoint == 66
    } else {
      expect exit_code == 1 and methods == "GET"
      expect process.stdout().contains("N1          drifted  80        66      expected 68\n")
    }
  })
}

test "time spent asleep doesn't count toward the ten minutes" {
  with_tool(() => {
    install("N1", 69)
    write_plan(schedule(240), two_gateways(north: ["N1"]))
    process = start_command("plan.json")
    wait(1m)
    sleep_machine(2h)
    expect process.wait_for_exit(1h) == 0
    expect installed("N1").writes is [first, second] and second - first >= 2h + 10m
  })
}

test "Ctrl-C stops the rollout and prints the report" {
  with_tool(() => {
    install("N1", 80)
    write_plan(one_hour, two_gateways(north: ["N1"]))
    process = start_command("plan.json")
    wait(15m)
    stop(process)
    expect process.exit_code() == 130
    expect process.stdout().contains("N1          lagging  76        65\n")
  })
}

// ## A clock that's set back

test "a rerun waits for its start, though the clock is set back while it waits out the last run" {
  with_tool(() => {
    move_clock(11h + 13m)
    install("A", 76, target: 74)
    write_plan(two_hours, two_gateways(north: ["A"]))
    expect run_command("plan.json").exit_code == 0

    Peers.controllers["A"].goal.target = 70
    write_plan(schedule(120, start: "2027-03-01T20:21:00Z"), two_gateways(north: ["A"]))
    since = checkpoint()
    process = start_command("plan.json")
    wait(2m)
    set_clock_back(1h)
    wait(66m - 5s)
    expect methods_sent(since) == ""
    expect process.wait_for_exit(11m) == 0 and sent_to(since, "A") == "72 70"
  })
}

test "a run carries on with full intervals when the clock is set back to before its start" {
  with_tool(() => {
    move_clock(11h + 13m)
    install("A", 90, target: 70)
    write_plan(schedule(60, start: "2027-03-01T20:13:00Z"), two_gateways(north: ["A"]))
    since = checkpoint()
    process = start_command("plan.json")
    wait(12m)
    set_clock_back(1h)
    expect process.wait_for_exit(2h) == 0
    expect sent_to(since, "A") == "88 86 84 82 80 78 76 74 72 70"
    expect process.stderr().lines().any(line => {
      line.starts_with("2027-03-01T20:43:") and line.ends_with("A at 72: sent 70, not confirmed")
    })
  })
}

type Minute = Int where 1 <= it <= 60

// The run has too far to go to finish. Each change is the minute of the run in which the clock is
// set back, and by how many. The start and the end fall between two of those minutes.
test "however the clock is set back, a run lasts from its start to its end" (
  lead: Minute,
  follows_kill: Bool,
  is_told_to_wait: Bool,
  changes: [(Minute, Minute); 3],
) {
  with_tool(() => {
    install("A", 900, max: 900)
    if follows_kill { write_file(run_note, `{"longest":930}`) }

    if is_told_to_wait { give_retry_after("north", 24h) }
    start = Clock.now() + 1m * (lead / 3) - 30s
    write_plan(schedule(25, start: "{start}"), two_gateways(north: ["A"]))

    var shown = Clock.now(), minute = 0, has_begun = false
    since = checkpoint()
    process = start_command("plan.json")
    while shown < start + 25m {
      expect process.exit_code() is none
      for (when, change) in changes {
        if when != minute { continue }
        set_clock_back(1m * change)
        shown -= 1m * change
      }

      wait(1m)
      (shown, minute) = (shown + 1m, minute + 1)
      if shown >= start and (minute > 15 or not follows_kill) { has_begun = true }
      expect (methods_sent(since) != "") == has_begun
    }

    expect process.exit_code() == 1
  })
}
