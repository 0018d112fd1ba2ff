// rollout PLAN
import cli
import client
import io
import settings
import ./controller { Controller }
import ./plan { Plan }
import ./report
import ./rollout

// Ramps substation setpoints to the targets in a plan.
data Options { plan: cli.File }

Options is cli.Cli { plan as "PLAN" }

fn load_plan() -> Plan {
  loaded = settings.load(() => settings.read_json<Plan>(cli.given<Options>().plan.path()))
  loaded.check()
  loaded
}

// The rollout reports its own failures, so the HTTP client needn't log them too.
fn roll_out() -> List<Controller> {
  planned = load_plan()
  with Http = client.new_pool(quiet: true) { rollout.run(planned, planned.schedule.duration()) }
}

fn main() -> u8 {
  _ = cli.read<Options>("rollout") catch e { return cli.report(e) }
  controllers = roll_out() catch e { return io.report(2, "rollout: {e}") }
  io.write_stdout(report.summary(controllers)) catch e {
    return io.report(3, "rollout: the report was lost: {e}")
  }

  if controllers.all(each => each.is_on_target()) { 0 } else { 1 }
}
