// These tests run the real main through plain rollouts, against fake gateways on a simulated
// machine. end_to_end/ has the other tests of that kind, and harness/ has what they share.
import unix
import server/scenarios { Peers, checkpoint, run_command, set_peer, start_command, wait }
import ./harness/gateways { Cache, Habit, Network, install, installed, sent_to }
import ./harness/plans { gateway, one_hour, schedule, two_gateways, two_hours, write_plan }

with scenarios, Peers = Network {}, unix.Process = unix.FakeProcess.new()

// Runs a scene in which commands start the real main.
pub fn with_tool(scene: fn()) {
  scenarios.run(main, autostart: false, settings: ["HOME=/home"], scene)
}

test "controllers behind two gateways reach their targets" {
  with_tool(() => {
    install("N1", 70)
    install("N2", 65)
    install("S1", 62.5)
    write_plan(one_hour, two_gateways(north: ["N1", "N2"], south: ["S1"]))
    began = Clock.now()
    run = run_command("plan.json")
    expect run.exit_code == 0
    expect run.stdout == "3 on target, 0 lagging, 0 refused, 0 drifted, 0 out of range\n"
    expect ["N1", "N2", "S1"].map(id => installed(id).writes.size) == [3, 0, 2]
    expect 20m < Clock.now() - began < 21m

    expect run.stderr.lines().filter_map(line => line.cut_text("Z S1 ").1) == [
      "at 62.5",
      "at 62.5: sent 64.5, not confirmed",
      "at 64.5",
      "at 64.5: sent 65, not confirmed",
      "at 65, on target",
    ]
  })
}

test "each substation keeps to its own limits, and ends at its own target" {
  with_tool(() => {
    install("N1", 70, target: 64, max: 75)
    install("N2", 70, target: 73, min: 69)
    install("S1", 62, target: 60.5, min: 60.5, max: 61)
    install("S2", 62, target: 66, min: 64, max: 66)
    write_plan(one_hour, two_gateways(north: ["N1", "N2"], south: ["S1", "S2"]))
    expect run_command("plan.json").exit_code == 0
    expect ["N1", "N2", "S1", "S2"].map(id => installed(id).setpoint) == [64, 73, 60.5, 66]
  })
}

test "the report names the controllers that lag, refuse or drift" {
  with_tool(() => {
    install("good", 70)
    install("slow", 85, max: 85)
    install("stuck", 70, :ignores_writes(204))
    install("locked", 70, :refuses_writes)
    install("changed", 75)
    install("hot", 95, max: 85)
    install("gone", 70, :unknown_to_gateway)
    install("cut", 70)
    write_plan(
      one_hour,
      two_gateways(north: ["good", "slow", "stuck", "locked", "changed", "hot", "gone"], south: [
        "cut",
      ]),
    )
    set_peer("south", :status(502))

    process = start_command("plan.json")
    wait(5m)
    install("changed", 80)
    expect process.wait_for_exit(56m) == 1
    expect process.stdout() == """
      SUBSTATION  STATUS        SETPOINT  TARGET  DETAIL
      slow        lagging       73        65
      stuck       refused       70        65      3 writes of 68 had no effect
      locked      refused       70        65      status 403 on writing 68
      changed     drifted       80        65      expected 73
      hot         out of range  95        65      over a step outside 55 to 85
      gone        refused       unknown   65      status 404 on a read
      cut         lagging       unknown   65      status 502

      1 on target, 2 lagging, 3 refused, 1 drifted, 1 out of range

      """
    expect ["locked", "changed", "hot"].map(id => installed(id).writes.size) == [1, 0, 0]
  })
}

test "a write of the target doesn't count until a reading shows it" {
  (habit, detail): (Habit, Str) =
    each((:ignores_writes(204), ""), (:fails_after_writes, "; status 500"))
  with_tool(() => {
    install("N1", 66, habit)
    write_plan(schedule(5), two_gateways(north: ["N1"]))
    run = run_command("plan.json")
    expect run.exit_code == 1 and not run.stderr.contains("on target")
    expect run.stdout == """
      SUBSTATION  STATUS   SETPOINT  TARGET  DETAIL
      N1          lagging  66        65      sent 65, not confirmed{detail}

      0 on target, 1 lagging, 0 refused, 0 drifted, 0 out of range

      """
  })
}

test "a write that a gateway only queued is still ten minutes from the next" {
  with_tool(() => {
    install("N1", 69, :queues_writes(4m))
    write_plan(one_hour, two_gateways(north: ["N1"]))
    process = start_command("plan.json")
    wait(1m)
    Peers.controllers["N1"].habit = :obeys
    expect process.wait_for_exit(1h) == 0
    expect installed("N1").writes is [first, second] and second - first >= 10m
  })
}

test "controllers whose writes have no effect are given up on, and don't starve the rest" {
  status = each(200, 504)
  ids = List.filled_by(30, i => "N{i.zero_pad(2)}")
  with_tool(() => {
    for at, id in ids {
      habit: Habit = if at < 25 { :ignores_writes(status) } else { :obeys }
      install(id, 76, habit, target: 70)
    }

    write_plan(schedule(180), [
      gateway("north", ids.map(id => Str(id)), max_requests: 1, window_seconds: 10),
    ])
    since = checkpoint()
    run = run_command("plan.json")
    expect run.stdout.ends_with("\n5 on target, 0 lagging, 25 refused, 0 drifted, 0 out of range\n")
    expect run.exit_code == 1
    for id in ids[..25] {
      expect run.stdout.contains(
        "{id}         refused  76        70      3 writes of 74 had no effect\n"
      )
      expect since.outgoing_calls("PUT /controllers/{id}").map(call => call.body)
        == List.filled(3, `{"setpoint":74.00}`)
    }
  })
}

test "a controller that takes only some writes, or takes them late, isn't given up on" {
  (habit, writes): (Habit, Int) = each((:takes_every_third_write, 9), (:queues_writes(2m), 3))
  with_tool(() => {
    install("N1", 76, habit, target: 70)
    write_plan(schedule(180), [gateway("north", ["N1"], max_requests: 1, window_seconds: 10)])
    expect run_command("plan.json").exit_code == 0
    expect installed("N1").setpoint == 70 and installed("N1").writes.size == writes
  })
}

test "readings are rounded to the nearest hundredth" {
  with_tool(() => {
    install("N1", 72.3, :keeps_single_precision, target: 68.3)
    install("N2", 68.7, :reads_as("68.69999694824219"), target: 68.7)
    install("N3", 68.31, :reads_as("68.305"), target: 68.31)
    install("N4", 68.3, :reads_as("68.3049"), target: 68.3)
    expect installed("N1").reading() == "72.30000305175781"

    write_plan(one_hour, two_gateways(north: ["N1", "N2", "N3", "N4"]))
    since = checkpoint()
    run = run_command("plan.json")
    expect run.stdout == "4 on target, 0 lagging, 0 refused, 0 drifted, 0 out of range\n"
    expect run.stderr.contains("N1 at 72.3\n")
    expect since.outgoing_calls("PUT").map(call => call.body)
      == [`{"setpoint":70.30}`, `{"setpoint":68.30}`]
  })
}

test "a controller that has arrived is watched while another gateway is still ramping" {
  with_tool(() => {
    install("N1", 66)
    install("S1", 71)
    write_plan(one_hour, two_gateways(north: ["N1"], south: ["S1"]))
    process = start_command("plan.json")
    wait(5m)
    install("N1", 67)
    expect process.wait_for_exit(16m) == 1
    expect process.stdout().contains("N1          drifted  67        65      expected 65")
  })
}

test "a change on site isn't overwritten because a cache has the reading from before it" {
  (obeys_no_cache, row) = each(
    (true, "A           drifted  85        70      expected 74\n"),
    (false, "A           lagging  74        70      cached answer\n"),
  )
  with_tool(() => {
    install("A", 76, target: 70)
    write_plan(two_hours, two_gateways(north: ["A"]))
    since = checkpoint()
    process = start_command("plan.json")
    wait(5m)
    Peers.controllers["A"].setpoint = 85
    Peers.controllers["A"].cache = Cache { setpoint: 74, obeys_no_cache }
    expect process.wait_for_exit(2h) == 1 and sent_to(since, "A") == "74"
    expect process.stdout().contains(row)
  })
}

test "a gateway that's down for a while only delays its own controllers" {
  with_tool(() => {
    install("N1", 68)
    install("S1", 68)
    write_plan(one_hour, two_gateways(north: ["N1"], south: ["S1"]))
    set_peer("north", :down)
    process = start_command("plan.json")
    wait(20m)
    expect installed("N1").setpoint == 68 and installed("S1").setpoint == 65
    set_peer("north", :ok)
    expect process.wait_for_exit(20m) == 0
  })
}

test "a schedule may ask for smaller and slower steps" {
  with_tool(() => {
    install("N1", 66)
    write_plan(schedule(60, step_kelvin: 0.5, step_minutes: 25), two_gateways(north: ["N1"]))
    expect run_command("plan.json").exit_code == 0
    expect installed("N1").writes is [first, second] and 25m <= second - first < 26m
  })
}
