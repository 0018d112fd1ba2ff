// Runs that keep a journal.
import tasks
import unix
import server/scenarios {
  CommandResult, HostProcess, Peers, checkpoint, main_host, move_clock, remove_file, run_command,
  set_disk_fault, start_command, wait, wait_for, write_file,
}
import /src/harness/gateways { Network, give_retry_after, install, methods_sent, sent_to }
import /src/harness/journals { heading, journal_text, journaled, lines_of }
import /src/harness/machine { expect_refusal, sleep_machine }
import /src/harness/plans { Fields, gateway, schedule, two_gateways, two_hours, write_plan }
import /src/main { with_tool }
import /src/ramp { Celsius }

with scenarios, Peers = Network {}, unix.Process = unix.FakeProcess.new()

test "a journal that's missing or empty is started, and has a line for each write" {
  existing = each(none, "", "TIME SUBSTATION FROM TO")
  with_tool(() => {
    install("A", 76, target: 72.5)
    install("B", 68, target: 68)
    write_plan(two_hours, two_gateways(north: ["A", "B"]))
    if existing is some(text) { write_file("spring.journal", text) }
    expect run_command(journaled).exit_code == 0
    expect journal_text() == """
      TIME SUBSTATION FROM TO
      2027-03-01T09:00:00Z A 76 74
      2027-03-01T09:10:01Z A 74 72.5

      """
  })
}

test "a journal is continued, without a line that was cut short" {
  earlier = "{heading}2031-01-01T00:00:00Z A 78 76\n"
  fragment = each("", "2031-01-01T00:10:00Z A 76 7", "2031-01-01T00:10:00Z A-long-name 76 74.25")
  with_tool(() => {
    install("A", 76, target: 74)
    write_plan(two_hours, two_gateways(north: ["A"]))
    write_file("spring.journal", earlier + fragment)
    expect run_command(journaled).exit_code == 0
    expect journal_text() == "{earlier}2027-03-01T09:00:00Z A 76 74\n"
  })
}

test "each attempt at a write has a line, even if it's throttled" {
  with_tool(() => {
    install("A", 76, target: 74)
    write_plan(two_hours, two_gateways(north: ["A"]))
    process = start_command(journaled)
    wait(200ms)
    give_retry_after("north", 5s, 429)
    expect process.wait_for_exit(1m) == 0 and lines_of("A") == ["76 74", "76 74"]
  })
}

test "a journal that's damaged or can't be opened refuses the run" {
  with_tool(() => {
    install("N-001", 76, target: 68)
    write_plan(two_hours, two_gateways(north: ["N-001"]))
    write_file(
      "spring.journal",
      """
        TIME SUBSTATION FROM TO
        2027-04-12T04:00:01Z N-001 76 74
        2027-04-12T04:10:03Z N-001 74
        2027-04-12T04:20:05Z N-001 72 70
        2027-04-12T04:30:05Z N-0
        """,
    )
    expect_refusal(journaled, `"spring.journal": line 3 `)
    expect_refusal("--journal plan.json plan.json", `"plan.json": line 1 `)
    expect_refusal("--journal nowhere/spring.journal plan.json", "nowhere/spring.journal")
    expect_refusal("--journal /home plan.json", "/home")
  })
}

test "a journal whose lines end in CR LF refuses the run, ahead of a schedule that has run out" {
  with_tool(() => {
    install("N-001", 76, target: 68)
    write_plan(schedule(1, start: "2020-01-01T00:00:00Z"), [gateway("north", ["N-001"])])
    write_file("spring.journal", "TIME SUBSTATION FROM TO\r\n2027-04-12T04:00:01Z N-001 76 74\r\n")
    expect_refusal(journaled, "line 1 ")
  })
}

test "a journal whose heading can't be saved refuses the run, and isn't left behind" {
  with_tool(() => {
    install("A", 76, target: 70)
    write_plan(two_hours, two_gateways(north: ["A"]))
    main_host().edit_disk(disk => disk.max_file_size = 20)
    expect_refusal(journaled, "spring.journal")
  })
}

test "a plan that's refused doesn't start a journal" {
  with_tool(() => {
    write_plan(two_hours, two_gateways())
    expect_refusal(journaled, "the plan has no substations")
  })
}

test "of two runs that start one journal at once, one is turned away" {
  with_tool(() => {
    install("A", 76, target: 72)
    write_plan(two_hours, two_gateways(north: ["A"]))
    runs = simulate(only: [], () => tasks.map_index(2, _ => run_command(journaled)))
    expect runs.count(run => run.exit_code == 0) == 1 and lines_of("A") == ["76 74", "74 72"]
    expect runs.has(CommandResult { exit_code: 2, stderr: "rollout: another rollout is running\n" })
  })
}

test "gateways that write at the same time each get whole lines" {
  ids = ["A", "B", "C"]
  with_tool(() => {
    for id in ids { install(id, 76, target: 72) }
    write_plan(two_hours, ids.map(id => gateway(id.lower_ascii(), [id])))
    set_disk_fault(:slow(50ms))
    expect simulate(only: [], () => run_command(journaled)).exit_code == 0
    expect journal_text().lines().size == 7 and ids.all(id => lines_of(id) == ["76 74", "74 72"])
  })
}

test "a line that can't be saved stops every gateway, and its write isn't sent" {
  trouble = each("full", "unsynced", "ending unsynced", "removed", "replaced")
  with_tool(() => {
    install("A", 76, target: 70)
    install("B", 68, target: 68)
    write_plan(two_hours, two_gateways(north: ["A"], south: ["B"]))
    since = checkpoint()
    process = start_command(journaled)
    wait(5m)
    match trouble {
      "full" => main_host().edit_disk(disk => disk.free_bytes = 26)
      "unsynced" => set_disk_fault(:error)
      "ending unsynced" => set_disk_fault(:error_after(1))
      "removed" => remove_file("spring.journal")
      else => write_file("spring.journal", heading)
    }

    expect process.wait_for_exit(5m + 5s) == 3 and sent_to(since, "A") == "74"
    expect process.stderr().contains(`couldn't be saved in the journal: "spring.journal"`)
    expect process.stdout() == """
      SUBSTATION  STATUS   SETPOINT  TARGET  DETAIL
      A           lagging  74        70

      1 on target, 1 lagging, 0 refused, 0 drifted, 0 out of range

      """
  })
}

test "a line that can't be saved stops the run then, though another gateway is still ramping" {
  with_tool(() => {
    // B's 202 puts its next write five minutes after A's.
    install("A", 76, target: 70)
    install("B", 76, :queues_writes(0s), target: 70)
    write_plan(two_hours, [
      gateway("north", ["A"], max_requests: 3),
      gateway("south", ["B"], max_requests: 3),
    ])
    (since, began) = (checkpoint(), Clock.now())
    process = start_command(journaled)
    wait(5m)
    main_host().edit_disk(disk => disk.free_bytes = 0)

    expect process.wait_for_exit(2h) == 3 and 10m < Clock.now() - began < 10m + 5s
    expect sent_to(since, "A") == "74" and sent_to(since, "B") == "74"
    expect process.stdout() == """
      SUBSTATION  STATUS   SETPOINT  TARGET  DETAIL
      A           lagging  74        70
      B           lagging  74        70

      0 on target, 2 lagging, 0 refused, 0 drifted, 0 out of range

      """
  })
}

// Starts a run whose disk is slow, and returns once A's first line is being saved.
fn start_until_saving(scheduled: Fields) -> HostProcess {
  install("A", 76, target: 74)
  write_plan(scheduled, two_gateways(north: ["A"]))
  process = start_command(journaled)
  wait(200ms)
  set_disk_fault(:slow(1s))
  wait_for(1s, () => journal_text() != heading)
  process
}

test "a write isn't sent if the machine sleeps while its line is being saved" {
  on_waking: Celsius = each(80, 76)
  with_tool(() => {
    process = start_until_saving(two_hours)
    sleep_machine(1h)
    Peers.controllers["A"].setpoint = on_waking
    since = checkpoint()
    exit_code = process.wait_for_exit(1m)
    if on_waking == 76 {
      expect exit_code == 0 and methods_sent(since) == "GET PUT GET"
      expect lines_of("A") == ["76 74", "76 74"]
    } else {
      expect exit_code == 1 and methods_sent(since) == "GET" and lines_of("A") == ["76 74"]
      expect process.stdout().contains("A           drifted  80        74      expected 76\n")
    }
  })
}

test "a write isn't sent if the run ends while its line is being saved" {
  ending = each("time up", "clock set", "signal")
  with_tool(() => {
    // This leaves a second and a half.
    late = schedule(1, start: "2027-03-01T08:59:01.500Z")
    process = start_until_saving(if ending == "time up" { late } else { schedule(1) })
    since = checkpoint()
    if ending == "clock set" { move_clock(58s) }
    if ending == "signal" { process.signal(:int) }
    set_disk_fault(:slow(500ms))
    expect process.wait_for_exit(10s) == if ending == "signal" { 130 } else { 1 }
    expect methods_sent(since) == "" and lines_of("A") == ["76 74"]
    expect process.stdout().contains("A           lagging  76        74\n")
  })
}
