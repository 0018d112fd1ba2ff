// rollout [--journal FILE | --undo FILE] PLAN
import cli
import client
import clock
import io
import settings
import sockets
import web
import ./controller { Controller }
import ./elapsed
import ./gateway
import ./handover
import ./history { History }
import ./journal { Journal, Keeper }
import ./plan { Plan }
import ./report
import ./retry_after { RetryAfter }
import ./rollout
import ./undo

// Every request goes through the functions that are proved to keep the rules.
claim never uses web.Http.send except [rollout.serve]
claim never uses gateway.Gateway except [rollout.serve]
claim never uses rollout.serve except [rollout.drive]
claim never uses rollout.drive except [rollout.Region.run]
claim never uses rollout.Region.run except [rollout.run]
claim never uses rollout.run except [roll_out]

// They're given the plan as it was read from the file, or else its undo by the journal that was
// read.
claim before roll_out(planned, undone) {
  roll_out never called and any settings.read_json<Plan>(_) returned loaded {
    (loaded == planned and undone.is_empty())
      or (undo.undoes(planned, loaded, undone)
        and any journal.open(_) returned opened { identical(opened.1, undone) })
  }
}

// A run's note is only ever replaced by another, and a gateway's is only removed once it's over.
// The journal is only started and added to.
claim never uses files except [
  files.read,
  handover.take_over,
  handover.Handover.leave,
  retry_after.RetryAfter.save,
  journal.start,
  journal.open,
  journal.Writer.add,
]

// Ramps substation setpoints to the targets in a plan.
data Options {
  plan: cli.File,
  journal: cli.File?,  // add a line to this file before each write
  undo: cli.File?,     // put back the setpoints that this journal began from
} where journal is none or undo is none, "--journal and --undo can't be given together"

Options is cli.Cli {
  plan as "PLAN", journal as "--journal FILE", undo as "--undo FILE"
}

type NotStarted { reason: LogLine }

NotStarted is Shown {
  fn text(self) -> LogLine { "nothing was sent: {@reason}" }
}

fn load_plan() -> Plan {
  loaded = settings.load(() => settings.read_json<Plan>(cli.given<Options>().plan.path()))
  loaded.check()
  loaded
}

// Returns the plan to run, what it undoes and its journal. It waits for nothing but the disk.
fn prepare(options: Options) -> (Plan, History, Keeper) {
  if options.undo is some(file) {
    (keeper, journaled) = journal.open(file.path())
    return (undo.prepare(load_plan(), journaled), journaled, keeper)
  }

  path = options.journal?.path() else return (load_plan(), History(), Keeper.without_file())

  // The journal is checked first, since the limits deny reading a plan that's also named as the
  // journal. A new one is only started for a valid plan.
  if io.exists(path) { _ = journal.open(path) }
  loaded = load_plan()
  journal.start(path)
  (keeper, _) = journal.open(path)
  (loaded, History(), keeper)
}

// Waits until the schedule has started and an earlier run's writes are old enough. Returns the
// schedule's end.
fn wait_to_begin(schedule: plan.Schedule, last_run_clears_at: MonotonicTime) -> Moment {
  claim if succeeds { elapsed.has_reached(last_run_clears_at) }
  claim if succeeds and schedule.start is some(start) {
    result == start + 1m * schedule.duration_minutes
  }

  // Rule 15. The wall clock shows the start once the last run has been waited out.
  claim if succeeds and schedule.start is some(start) {
    elapsed.has_shown(start) and after elapsed.sleep_until returned _ { elapsed.has_shown(start) }
  }

  handover_wait = last_run_clears_at - Clock.monotonic()
  earliest = Clock.now() + max(handover_wait, 0s)
  end = (schedule.start else earliest) + schedule.duration()
  if end <= earliest { fail NotStarted { reason: "the schedule runs out at {end}" } }

  if handover_wait > 0s {
    Log.line("waiting until {earliest}, to keep clear of an earlier run's requests")
    if not elapsed.sleep_until(last_run_clears_at) { fail NotStarted { reason: "interrupted" } }
  }

  // The clock may have been set during that wait.
  if schedule.start is some(start) and Clock.now() < start {
    Log.line("waiting for the schedule to start at {start}")
    if clock.sleep_until(start) is not :woke { fail NotStarted { reason: "interrupted" } }
  }

  end
}

fn roll_out(planned: Plan, undone: History) -> List<Controller> {
  proved require plan.are_distinct(planned.substations())

  // The last run's note stays until it has been waited out, and nothing is sent until it has been
  // replaced.
  claim before handover.Handover.mark_running(_, marked) {
    marked == planned and any handover.take_over(_) returned held {
      wait_to_begin(_, held.last_run_clears_at) returned _
    }
  }

  claim before rollout.run(running, undoing, _, _) {
    running == planned
      and identical(undoing, undone)
      and handover.Handover.mark_running returned _
      and handover.Handover.mark_finished never called
      and rollout.run never called
  }

  // The run begins and ends when the plan's schedule does.
  claim before rollout.run(_, _, _, until) {
    any wait_to_begin(schedule, _) returned end { schedule == planned.schedule and until == end }
  }

  // The last note, and the report, are about the controllers as the run left them.
  claim before handover.Handover.mark_finished(_, marked, controllers) {
    marked == planned and any rollout.run(_, _, _, _) returned left { left == controllers }
  }

  claim if succeeds {
    any rollout.run(_, _, _, _) returned left { left == result }
  }

  held = handover.take_over(planned)
  report.log_rounded_targets(planned)

  // The whole run waits for the last run and for the schedule's start. A Retry-After holds back
  // only its own gateway, and runs down meanwhile.
  retry_afters = planned.gateways.map(each => RetryAfter.load(held.folder, each))
  end = wait_to_begin(planned.schedule, held.last_run_clears_at)
  held.mark_running(planned)

  // The rollout logs its own failures, so the HTTP client needn't.
  controllers = with Http = client.new_pool(quiet: true) {
    rollout.run(planned, undone, retry_afters, end)
  }

  as_cleanup(() => held.mark_finished(planned, controllers)) catch e {
    Log.line("the next run may wait longer than it needs to: {e}")
  }

  controllers
}

fn run_and_report(options: Options) -> u8 {
  // Rule 7 holds of the exit code, and what's printed is the report on this run.
  claim if result == 0 {
    any roll_out(_, _) returned controllers {
      every each in controllers { each.was_read_at_target() }
    }
  }

  claim before io.write_stdout(printed) {
    any roll_out(_, _) returned controllers { printed == report.summary(controllers) }
  }

  (controllers, has_journal_failed) = {
    (planned, undone, keeper) = prepare(options)
    with Journal = keeper { (roll_out(planned, undone), Journal.has_failed()) }
  } catch e {
    return io.report(2, "rollout: {e}")
  }

  as_cleanup(() => io.write_stdout(report.summary(controllers))) catch e {
    return io.report(3, "rollout: the report was lost: {e}")
  }

  if has_journal_failed { return 3 }
  if controllers.all(each => each.is_on_target()) { 0 } else { 1 }
}

fn main() -> u8 {
  options = cli.read<Options>("rollout") catch e { return cli.report(e) }
  (exit_code, received) =
    sockets.until_signal([:int, :term, :hup], 5s, () => run_and_report(options))
  if received is some(signal) { Signals.exit_with_signal(signal) }
  exit_code
}
