// Controllers that have a resolution. The fake gateways check at every write that it's a multiple,
// within 2 K and within the limits.
import unix
import server/scenarios { Peers, checkpoint, run_command, start_command, wait }
import /src/harness/gateways { Network, install, installed, methods_sent, sent_to }
import /src/harness/journals { lines_of, undo_it, write_journal }
import /src/harness/plans { two_gateways, two_hours, write_plan }
import /src/main { with_tool }

with scenarios, Peers = Network {}, unix.Process = unix.FakeProcess.new()

fn rounding_lines(stderr: Str) -> List<Text> {
  stderr.lines().filter(line => line.contains("rounded")).map(line => Text(line))
}

test "a target is rounded for a controller that takes whole degrees, and a line says so" {
  with_tool(() => {
    install("A", 74, target: 70.5, resolution: 1)
    install("B", 67, target: 70.5, resolution: 1)
    install("C", 74, target: 70.5)
    write_plan(two_hours, two_gateways(north: ["A", "B", "C"]))
    since = checkpoint()
    run = run_command("plan.json")
    expect ["A", "B", "C"].map(id => sent_to(since, id)) == ["72 71", "69 71", "72 70.5"]
    expect rounding_lines(run.stderr)
      == ["A has its target rounded from 70.5 to 71", "B has its target rounded from 70.5 to 71"]
    expect run.stdout == "3 on target, 0 lagging, 0 refused, 0 drifted, 0 out of range\n"
    expect run.exit_code == 0
  })
}

test "targets are rounded to halves and tenths" {
  with_tool(() => {
    install("A", 72, target: 68.3, resolution: 0.5)
    install("B", 68, target: 68.2, resolution: 0.5)
    install("C", 66, target: 68.25, resolution: 0.1)
    write_plan(two_hours, two_gateways(north: ["A", "B", "C"]))
    since = checkpoint()
    run = run_command("plan.json")
    expect ["A", "B", "C"].map(id => sent_to(since, id)) == ["70 68.5", "", "68 68.3"]
    expect run.stdout == "3 on target, 0 lagging, 0 refused, 0 drifted, 0 out of range\n"
  })
}

test "a target that would round to outside its limits is rounded the other way" {
  with_tool(() => {
    install("A", 67, target: 70.5, max: 70.5, resolution: 1)
    install("B", 59, target: 55.4, min: 55.4, resolution: 1)
    write_plan(two_hours, two_gateways(north: ["A", "B"]))
    since = checkpoint()
    run = run_command("plan.json")
    expect run.exit_code == 0 and ["A", "B"].map(id => sent_to(since, id)) == ["69 70", "57 56"]
    expect rounding_lines(run.stderr)
      == ["A has its target rounded from 70.5 to 70", "B has its target rounded from 55.4 to 56"]
  })
}

test "steps are rounded for a controller that was set more finely on its panel" {
  is_refused = each(false, true)
  with_tool(() => {
    install("A", 75.6, target: 70.4, resolution: 1)
    write_plan(two_hours, two_gateways(north: ["A"]))
    since = checkpoint()
    process = start_command("plan.json")
    wait(5m)
    if not is_refused {
      expect process.wait_for_exit(1h) == 0 and sent_to(since, "A") == "74 72 70"
      return
    }

    Peers.controllers["A"].habit = :refuses_writes
    expect process.wait_for_exit(1h) == 1 and sent_to(since, "A") == "74 72"
    expect process.stdout()
      .contains("A           refused  74        70      status 403 on writing 72\n")
  })
}

test "rounding never takes a write over 2 K from its reading, or outside its limits" {
  with_tool(() => {
    install("A", 75.4, target: 70, resolution: 1)
    install("B", 66.5, target: 71, resolution: 1)
    install("C", 53.4, min: 55.3, resolution: 1)
    write_plan(two_hours, two_gateways(north: ["A", "B", "C"]))
    since = checkpoint()
    run = run_command("plan.json")
    expect ["A", "B", "C"].map(id => sent_to(since, id)) == ["74 72 70", "68 70 71", ""]
    expect run.stdout.ends_with("\n2 on target, 0 lagging, 0 refused, 0 drifted, 1 out of range\n")
    expect rounding_lines(run.stderr).is_empty()
  })
}

test "a controller that's within a step of its limits isn't said to be over a step outside" {
  with_tool(() => {
    install("A", 72.3, target: 68, max: 70.5, resolution: 1)
    install("B", 72.5, target: 68, max: 70.5, resolution: 1)
    install("C", 72.51, target: 68, max: 70.5, resolution: 1)
    install("D", 68.5, target: 75, min: 70.2, resolution: 1)
    install("E", 76, target: 70)
    write_plan(two_hours, two_gateways(north: ["A", "B", "C", "D", "E"]))
    run = run_command("plan.json")
    expect run.exit_code == 1 and ["A", "B", "C", "D"].all(id => installed(id).writes.is_empty())
    expect run.stdout == """
      SUBSTATION  STATUS        SETPOINT  TARGET  DETAIL
      A           out of range  72.3      68      over 2 K from any multiple of 1 within 55 to 70.5
      B           out of range  72.5      68      over 2 K from any multiple of 1 within 55 to 70.5
      C           out of range  72.51     68      over a step outside 55 to 70.5
      D           out of range  68.5      75      over 2 K from any multiple of 1 within 70.2 to 90

      1 on target, 0 lagging, 0 refused, 0 drifted, 4 out of range

      """
    expect run.stderr.contains(
      "A at 72.3, out of range: over 2 K from any multiple of 1 within 55 to 70.5\n"
    )
  })
}

test "a reading isn't rounded to the resolution, so a hundredth is still drift" {
  with_tool(() => {
    install("A", 74, target: 70, resolution: 1)
    install("B", 70.01, target: 70, resolution: 1)
    write_plan(two_hours, two_gateways(north: ["A", "B"]))
    since = checkpoint()
    process = start_command("plan.json")
    wait(5m)
    Peers.controllers["A"].setpoint = 72.01
    expect process.wait_for_exit(1h) == 1 and sent_to(since, "B") == "70"
    expect process.stdout().contains("A           drifted  72.01     70      expected 72\n")
  })
}

test "an undo rounds its target, and a second has nothing to write" {
  with_tool(() => {
    install("A", 72, target: 70.4, resolution: 1)
    write_journal(["A 75.6 74", "A 74 72"])
    write_plan(two_hours, two_gateways(north: ["A"]))
    since = checkpoint()
    run = run_command(undo_it)
    expect run.exit_code == 0 and sent_to(since, "A") == "74 76"
    expect rounding_lines(run.stderr) == ["A has its target rounded from 75.6 to 76"]

    second = checkpoint()
    expect run_command(undo_it).exit_code == 0 and methods_sent(second) == "GET"
  })
}

test "an undo's rounding keeps to 2 K and the limits, and its lines have the readings as they were" {
  with_tool(() => {
    install("A", 70.5, max: 75.5, resolution: 1)
    write_journal(["A 76 74", "A 74 72", "A 72 70.5"])
    write_plan(two_hours, two_gateways(north: ["A"]))
    run = run_command(undo_it)
    expect run.exit_code == 0 and lines_of("A")[3..] == ["70.5 72", "72 74", "74 75"]
    expect run.stderr.lines()[..2] == [
      "A was at 76, so its target is 75.5, the nearer of its limits",
      "A has its target rounded from 75.5 to 75",
    ]
  })
}

test "an undo only rounds a controller that's at its original if its last line explains that" {
  with_tool(() => {
    for id in ["A", "B"] { install(id, 75.6, target: 70, resolution: 1) }
    write_journal(["A 75.6 74", "B 75.6 74", "B 74 72"])
    write_plan(two_hours, two_gateways(north: ["A", "B"]))
    since = checkpoint()
    run = run_command(undo_it)
    expect run.exit_code == 1 and ["A", "B"].map(id => sent_to(since, id)) == ["76", ""]
    expect run.stdout.contains("B           drifted  75.6      76      expected 72\n")
  })
}
