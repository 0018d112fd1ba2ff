// Undoing a rollout from its journal.
import unix
import server/scenarios {
  Checkpoint, Peers, checkpoint, main_host, run_command, start_command, wait, write_file,
}
import /src/harness/gateways { Network, install, installed, methods_sent, sent_to }
import /src/harness/journals { heading, journal_text, journaled, lines_of, undo_it, write_journal }
import /src/harness/machine { expect_refusal, stop }
import /src/harness/plans { schedule, two_gateways, two_hours, write_plan }
import /src/main { with_tool }
import /src/ramp { Celsius }

with scenarios, Peers = Network {}, unix.Process = unix.FakeProcess.new()

test "an undo ramps back the controllers that were written to, and a second has nothing to write" {
  with_tool(() => {
    install("A", 76, target: 70.5)
    install("B", 68, target: 68)
    install("C", 66, target: 69)
    write_plan(two_hours, two_gateways(north: ["A", "B"], south: ["C"]))
    expect run_command(journaled).exit_code == 0
    expect lines_of("A") == ["76 74", "74 72", "72 70.5"] and lines_of("C") == ["66 68", "68 69"]
    expect lines_of("B").is_empty()

    rolled_out = journal_text()
    since = checkpoint()
    run = run_command(undo_it)
    expect run.exit_code == 0 and not run.stderr.contains("leaves out")
    expect run.stdout == "2 on target, 0 lagging, 0 refused, 0 drifted, 0 out of range\n"
    expect sent_to(since, "A") == "72.5 74.5 76" and sent_to(since, "C") == "67 66"
    expect since.outgoing_calls("GET /controllers/B").is_empty()
    expect journal_text().starts_with(rolled_out) and journal_text().lines().size == 11

    undone = journal_text()
    second = checkpoint()
    again = run_command(undo_it)
    expect again.exit_code == 0 and again.stdout == run.stdout
    expect methods_sent(second) == "GET GET" and journal_text() == undone
  })
}

test "an undo leaves alone the controllers that have been changed since, or aren't in its plan" {
  with_tool(() => {
    starts: [(Str, Celsius)] = [("A", 80), ("B", 76), ("C", 69.99), ("D", 70), ("E", 70)]
    for (id, setpoint) in starts { install(id, setpoint, target: 70) }
    Peers.controllers["D"].goal.max = 75
    write_journal(
      ["76 74", "74 72", "72 70"].flat_map(step => starts.map(((id, _)) => "{id} {step}"))
    )
    write_plan(
      schedule(120, start: "2027-02-28T09:00:00Z"),
      two_gateways(north: ["A", "B"], south: ["C", "D"]),
    )

    since = checkpoint()
    process = start_command(undo_it)
    wait(2s)
    expect sent_to(since, "D") == "72" and process.wait_for_exit(21m) == 1
    expect sent_to(since, "D") == "72 74 75" and since.outgoing_calls("PUT").size == 3
    expect since.outgoing_calls("GET /controllers/E").is_empty()
    expect process.stderr().contains("the plan leaves out 1 of the journal's substations\n")
    expect process.stdout() == """
      SUBSTATION  STATUS   SETPOINT  TARGET  DETAIL
      A           drifted  80        76      expected 70
      C           drifted  69.99     76      expected 70

      2 on target, 0 lagging, 0 refused, 2 drifted, 0 out of range

      """
  })
}

test "a rollout that continues a journal ramps a controller from wherever it is" {
  with_tool(() => {
    install("A", 80, target: 78)
    write_journal(["A 76 74"])
    write_plan(two_hours, two_gateways(north: ["A"]))
    expect run_command(journaled).exit_code == 0 and lines_of("A") == ["76 74", "80 78"]
  })
}

test "an undo begins at once whatever the plan's start, and keeps to its steps and duration" {
  start = each("2027-02-28T09:00:00Z", "2027-03-02T09:00:00Z")
  with_tool(() => {
    install("A", 72, target: 60)
    write_journal(["A 76 74", "A 74 72"])
    write_plan(
      schedule(45, start: start, step_kelvin: 0.5, step_minutes: 20),
      two_gateways(north: ["A"]),
    )
    since = checkpoint()
    expect start_command(undo_it).wait_for_exit(45m + 1s) == 1
    expect sent_to(since, "A") == "72.5 73 73.5"
  })
}

test "an original that's outside the plan's limits gives way to the nearer one" {
  with_tool(() => {
    install("A", 74, max: 75)
    install("B", 62, min: 61.5)
    write_journal(["A 76 74", "B 60 62"])
    write_plan(two_hours, two_gateways(north: ["A", "B"]))
    run = run_command(undo_it)
    expect run.exit_code == 0 and ["A", "B"].map(id => installed(id).setpoint) == [75, 61.5]
    expect run.stderr.lines()[..2] == [
      "A was at 76, so its target is 75, the nearer of its limits",
      "B was at 60, so its target is 61.5, the nearer of its limits",
    ]
  })
}

test "an undo is refused if its journal is missing, damaged or covers nothing" {
  with_tool(() => {
    install("N-001", 74, target: 68)
    write_plan(two_hours, two_gateways(north: ["N-001"]))
    expect_refusal(undo_it, "spring.journal")
    expect_refusal("--undo plan.json plan.json", `"plan.json": line 1 `)

    cut_short = "2027-04-12T04:00:01Z S-007 76 74\n2027-04-12T04:00:02Z N-001 76 74"
    for text in ["", heading, heading + cut_short] {
      write_file("spring.journal", text)
      expect_refusal(undo_it, "nothing to undo")
    }

    write_journal(["N-001 76 74", "S-007 76"])
    expect_refusal(undo_it, `"spring.journal": line 3 `)
    write_journal(["N-001 76.0 74"])
    expect_refusal(undo_it, `"spring.journal": line 2 `)
  })
}

// ## Undo after a failure
// In each of these, A was at 76.

// Kills a command once A has had its nth write, and before that can be read back.
fn kill_at_write(arguments: Str, nth: Int) {
  process = start_command(arguments)
  while installed("A").writes.size < nth {
    expect process.exit_code() is none
    wait(250ms)
  }

  stop(process, :kill)
}

// Runs an undo to its end, and returns what it sent to A.
fn finish_undo() -> Text {
  since = checkpoint()
  expect start_command(undo_it).wait_for_exit(2h) == 0 and installed("A").setpoint == 76
  sent_to(since, "A")
}

type Sequel = write_landed | write_lost | rerun | undo_killed | line_cut_short

test "a rollout that's killed as a write arrives can be undone" {
  sequel = each(Sequel.all)
  with_tool(() => {
    install("A", 76, target: 70)
    write_plan(two_hours, two_gateways(north: ["A"]))
    kill_at_write(journaled, 2)
    expect lines_of("A") == ["76 74", "74 72"]

    (killed_at, finished) = (Clock.now(), journal_text())
    match sequel {
      :write_landed => expect finish_undo() == "74 76"
      :write_lost => {
        Peers.controllers["A"].setpoint = 74
        expect finish_undo() == "76"
      }
      :rerun => expect run_command(journaled).exit_code == 0 and finish_undo() == "72 74 76"
      :undo_killed => {
        kill_at_write(undo_it, 3)
        expect finish_undo() == "76"
      }
      :line_cut_short => {
        write_file("spring.journal", finished + "2027-03-01T09:20:02Z A 72 7")
        expect finish_undo() == "74 76" and journal_text().lines().size == 5
        expect lines_of("A") == ["76 74", "74 72", "72 74", "74 76"]
      }
    }

    expect 15m <= installed("A").writes[2] - killed_at < 15m + 5s
    expect journal_text().starts_with(finished)
  })
}

test "a rollout that a full disk stopped can be undone once there's room" {
  // The second line has 28 bytes before its ending.
  room = each(0, 26, 28)
  with_tool(() => {
    install("A", 76, target: 70)
    write_plan(two_hours, two_gateways(north: ["A"]))
    process = start_command(journaled)
    wait(5m)
    main_host().edit_disk(disk => disk.free_bytes = room)
    expect process.wait_for_exit(6m) == 3 and lines_of("A") == ["76 74"]

    main_host().edit_disk(disk => disk.free_bytes = 1_000_000)
    expect finish_undo() == "76" and lines_of("A") == ["76 74", "74 76"]
  })
}

// Cuts the power, and checks that the journal still has each write that A has been sent.
fn check_journal_after_power_cut(since: Checkpoint) {
  main_host().power_loss()
  main_host().start()
  for setpoint in sent_to(since, "A").words() {
    expect lines_of("A").any(line => line.ends_with(" {setpoint}"))
  }
}

test "whatever fails during a rollout, its journal has each write and can be undone" {
  with_tool(() => {
    install("A", 76, target: 72)
    write_plan(schedule(30), two_gateways(north: ["A"]))
    main_host().edit_disk(disk => disk.garbles_torn_writes = true)
    since = checkpoint()
    _ = simulate(() => run_command(journaled))
    check_journal_after_power_cut(since)

    expect run_command(journaled).exit_code == 0 and installed("A").setpoint == 72
    expect finish_undo() == "74 76"
  })
}

test "whatever fails during an undo, its journal has each write and the next undo finishes" {
  with_tool(() => {
    install("A", 72.5, target: 72.5)
    write_plan(schedule(30), two_gateways(north: ["A"]))
    write_journal(["A 76 74", "A 74 72.5"])
    finished = journal_text()
    write_file("spring.journal", finished + "2027-02-27T04:20:02Z A-long-name 72 7")
    main_host().edit_disk(disk => disk.garbles_torn_writes = true)
    since = checkpoint()
    _ = simulate(() => run_command(undo_it))
    check_journal_after_power_cut(since)

    _ = finish_undo()
    expect journal_text().starts_with(finished)
  })
}
