// Runs that follow or overlap one another. The fake gateways check the ten minutes at every write.
import tasks
import unix
import server/scenarios {
  CommandResult, Peers, checkpoint, move_clock, run_command, start_command, wait, write_file,
}
import /src/harness/gateways { Network, install, installed, methods_sent }
import /src/harness/machine { run_note, stop }
import /src/harness/plans { gateway, one_hour, schedule, two_gateways, write_plan }
import /src/main { with_tool }

with scenarios, Peers = Network {}, unix.Process = unix.FakeProcess.new()

test "a run that follows an interrupted one waits out the interval" {
  (signal, longest_gap): (unix.SignalKind, Duration) = each((:int, 10m), (:kill, 16m))
  with_tool(() => {
    install("N1", 68)
    write_plan(one_hour, two_gateways(north: ["N1"]))
    first = start_command("plan.json")
    wait(1m)
    stop(first, signal)

    expect start_command("plan.json").wait_for_exit(1h) == 0
    expect installed("N1").writes is [before, after] and after - before < longest_gap + 5s
  })
}

test "the next run waits for the latest write, wherever its substation is in the plan" {
  written = each("N1", "N2", "S1")
  with_tool(() => {
    for id in ["N1", "N2", "S1"] {
      install(id, if id == written { 66 } else { 65 })
    }

    write_plan(one_hour, two_gateways(north: ["N1", "N2"], south: ["S1"]))
    expect run_command("plan.json").exit_code == 0

    Peers.controllers[written].setpoint = 66
    expect start_command("plan.json").wait_for_exit(1h) == 0
    expect installed(written).writes is [first, second] and 10m <= second - first < 10m + 5s
  })
}

test "a write that was refused holds back the next run too" {
  with_tool(() => {
    install("N1", 70, :refuses_writes)
    write_plan(one_hour, two_gateways(north: ["N1"]))
    for _ in 0..2 { expect start_command("plan.json").wait_for_exit(1h) == 1 }
    expect installed("N1").writes is [first, second] and 10m <= second - first < 10m + 5s
  })
}

test "a run that's stopped while it waits sends nothing, and leaves the wait to the next" {
  signal: unix.SignalKind = each(:int, :kill)
  with_tool(() => {
    install("N1", 66)
    write_plan(one_hour, two_gateways(north: ["N1"]))
    expect run_command("plan.json").exit_code == 0

    Peers.controllers["N1"].setpoint = 66
    since = checkpoint()
    waiting = start_command("plan.json")
    wait(1m)
    stop(waiting, signal)
    expect methods_sent(since) == ""

    expect start_command("plan.json").wait_for_exit(1h) == 0
    expect installed("N1").writes is [first, second] and 10m <= second - first < 10m + 5s
  })
}

test "a run that's stopped in the middle of a write allows for it to land late" {
  signal: unix.SignalKind = each(:int, :kill)
  with_tool(() => {
    install("N1", 66, :hangs_on_writes)
    write_plan(one_hour, two_gateways(north: ["N1"]))
    writing = start_command("plan.json")
    wait(2s)
    stop(writing, signal)

    Peers.controllers["N1"].habit = :obeys
    expect start_command("plan.json").wait_for_exit(1h) == 0
    expect installed("N1").writes is [first, second] and 15m <= second - first < 15m + 5s
  })
}

test "a run that follows a write waits for both the interval and its schedule's start" {
  (start, delay) = each(("09:30", 30m), ("09:11", 11m), ("09:05", 10m), ("08:50", 10m))
  with_tool(() => {
    install("N1", 66)
    write_plan(one_hour, two_gateways(north: ["N1"]))
    expect run_command("plan.json").exit_code == 0

    write_plan(schedule(60, start: "2027-03-01T{start}:00Z"), two_gateways(north: ["N1"]))
    since = checkpoint()
    process = start_command("plan.json")
    wait(delay - 5s)
    expect methods_sent(since) == ""
    expect process.wait_for_exit(10s) == 0
  })
}

test "a run that follows one with no writes only waits for the rate limit" {
  with_tool(() => {
    install("N1", 65)
    write_plan(one_hour, two_gateways(north: ["N1"]))
    since = checkpoint()
    for _ in 0..2 { expect run_command("plan.json").exit_code == 0 }
    expect since.outgoing_calls("GET") is [first, second] and 1000 < second.at - first.at < 12_000
  })
}

test "the next run waits for the longest window, wherever its gateway is in the plan" {
  (north_window, south_window) = each((120, 1), (1, 120))
  with_tool(() => {
    for id in ["N1", "S1"] { install(id, 65) }
    write_plan(one_hour, [
      gateway("north", ["N1"], window_seconds: north_window),
      gateway("south", ["S1"], window_seconds: south_window),
    ])
    since = checkpoint()
    for _ in 0..2 { expect start_command("plan.json").wait_for_exit(5m) == 0 }
    for id in ["N1", "S1"] {
      expect since.outgoing_calls("GET /controllers/{id}") is [first, second]
        and 130_000 <= second.at - first.at < 131_000
    }
  })
}

test "a run of another plan doesn't cut short the wait for a gateway with a long window" {
  is_killed = each(false, true)
  with_tool(() => {
    install("N1", if is_killed { 66 } else { 65 })
    install("S1", 65)
    slow_north = gateway("north", ["N1"], window_seconds: 3600)
    since = checkpoint()

    write_plan(one_hour, [slow_north])
    process = start_command("plan.json")
    wait(1s)
    if is_killed { stop(process, :kill) } else { expect process.wait_for_exit(1s) is not none }

    install("N1", 65)
    for listed in [gateway("south", ["S1"]), slow_north] {
      write_plan(one_hour, [listed])
      expect start_command("plan.json").wait_for_exit(61m) == 0
    }

    expect since.outgoing_calls("GET /controllers/N1") is [first, second]
      and second.at - first.at > 3_600_000
  })
}

test "a note that can't be understood is taken for that of a run that was killed" {
  left = each("", "running", "2027-03-01T09:05:00.000Z")
  with_tool(() => {
    install("N1", 65)
    write_plan(one_hour, two_gateways(north: ["N1"]))
    write_file(run_note, left)
    began = Clock.now()
    expect start_command("plan.json").wait_for_exit(16m) == 0 and Clock.now() - began >= 15m
  })
}

test "setting the clock back doesn't prolong the wait" {
  with_tool(() => {
    install("N1", 66)
    write_plan(one_hour, two_gateways(north: ["N1"]))
    expect run_command("plan.json").exit_code == 0
    move_clock(-24h)
    expect start_command("plan.json").wait_for_exit(16m) == 0
  })
}

test "of two runs at once, one is turned away" {
  with_tool(() => {
    install("N1", 68)
    write_plan(one_hour, two_gateways(north: ["N1"]))
    runs = simulate(only: [], () => tasks.map_index(2, _ => run_command("plan.json")))
    expect runs.count(run => run.exit_code == 0) == 1
    expect runs.has(CommandResult { exit_code: 2, stderr: "rollout: another rollout is running\n" })
  })
}

test "a state folder that isn't an absolute path counts as unset" {
  value = each("", "state", "./state", "../state", "a/b", ".", "~/state", " /state")
  with_tool(() => {
    install("N1", 70)
    write_plan(one_hour, two_gateways(north: ["N1"]))
    first = start_command("plan.json")
    wait(1m)
    since = checkpoint()
    expect run_command("'XDG_STATE_HOME={value}' plan.json")
      == CommandResult { exit_code: 2, stderr: "rollout: another rollout is running\n" }
    expect run_command("XDG_STATE_HOME=/home/.local/state 'HOME={value}' plan.json")
      == CommandResult { exit_code: 2, stderr: "rollout: another rollout is running\n" }

    homeless = run_command("'HOME={value}' plan.json")
    expect homeless.exit_code == 2 and homeless.stderr.starts_with("rollout: HOME: it isn't set")
    expect methods_sent(since) == "" and first.wait_for_exit(1h) == 0
  })
}

test "whatever fails, no rule is broken and the next run finishes the job" {
  with_tool(() => {
    install("N1", 68)
    write_plan(schedule(30), two_gateways(north: ["N1"]))
    _ = simulate(() => run_command("plan.json"))
    expect start_command("plan.json").wait_for_exit(1h) == 0
    expect installed("N1").setpoint == 65
  })
}
