// rollout PLAN
import cli
import client
import clock
import io
import settings
import sockets
import ./controller { Controller }
import ./plan { Plan }
import ./report
import ./rollout

// Ramps substation setpoints to the targets in a plan.
data Options { plan: cli.File }

Options is cli.Cli { plan as "PLAN" }

type NotStarted { reason: LogLine }

NotStarted is Shown {
  fn text(self) -> LogLine { "nothing was sent: {@reason}" }
}

fn load_plan() -> Plan {
  loaded = settings.load(() => settings.read_json<Plan>(cli.given<Options>().plan.path()))
  loaded.check()
  loaded
}

// Waits for the schedule to start, and then runs it.
fn roll_out(planned: Plan) -> List<Controller> {
  now = Clock.now()
  start = planned.schedule.start else now
  end = start + planned.schedule.duration()
  if end <= now { fail NotStarted { reason: "the schedule ended at {end}" } }

  if start > now {
    Log.line("waiting for the schedule to start at {start}")
    if clock.sleep_until(start) is not :woke { fail NotStarted { reason: "interrupted" } }
  }

  // The rollout logs its own failures, so the HTTP client needn't.
  with Http = client.new_pool(quiet: true) { rollout.run(planned, end - Clock.now()) }
}

fn run_and_report() -> u8 {
  controllers = roll_out(load_plan()) catch e { return io.report(2, "rollout: {e}") }
  as_cleanup(() => io.write_stdout(report.summary(controllers))) catch e {
    return io.report(3, "rollout: the report was lost: {e}")
  }

  if controllers.all(each => each.is_on_target()) { 0 } else { 1 }
}

fn main() -> u8 {
  _ = cli.read<Options>("rollout") catch e { return cli.report(e) }
  (exit_code, received) = sockets.until_signal([:int, :term, :hup], 5s, run_and_report)
  if received is some(signal) { Signals.exit_with_signal(signal) }
  exit_code
}
