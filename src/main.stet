// rollout PLAN
import cli
import io
import settings
import ./plan { Plan }

// Ramps substation setpoints to the targets in a plan.
data Options { plan: cli.File }

Options is cli.Cli { plan as "PLAN" }

fn load_plan() -> Plan {
  loaded = settings.load(() => settings.read_json<Plan>(cli.given<Options>().plan.path()))
  loaded.check()
  loaded
}

fn main() -> u8 {
  _ = cli.read<Options>("rollout") catch e { return cli.report(e) }
  _ = load_plan() catch e { return io.report(2, "rollout: {e}") }
  0
}
