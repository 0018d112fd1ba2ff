// These tests run the real main on a simulated machine.
import server/scenarios { CommandResult, run_command, write_file }

with scenarios

fn with_tool(scene: fn()) { scenarios.run(main, autostart: false, scene) }

// ## Plans that are refused

const valid_plan = """
  \{"schedule": \{"duration_minutes": 60, "step_kelvin": 2, "step_minutes": 10},
   "gateways": [
    \{"url": "http://north", "max_requests": 2, "window_seconds": 1,
     "substations": [\{"id": "N1", "min": 55, "max": 85, "target": 65}]},
    \{"url": "http://south", "max_requests": 3,
     "substations": [\{"id": "S1", "min": 50, "max": 80, "target": 70}]}]}
  """

// Each case changes one piece of the valid plan.
table Mistake       | from: Str                 | to: Str               | message: Str {
  large_step        | `"step_kelvin": 2`        | `"step_kelvin": 2.01` | "must be above 0 and at most 2"
  no_step           | `"step_kelvin": 2`        | `"step_kelvin": 0`    | "must be above 0 and at most 2"
  short_interval    | `"step_minutes": 10`      | `"step_minutes": 9`   | "must be at least 10"
  misspelled        | "step_minutes"            | "step_minute"         | "step_minute"
  no_duration       | `"duration_minutes": 60,` | ""                    | "duration_minutes"
  no_requests       | `"max_requests": 2`       | `"max_requests": 0`   | "max_requests"
  no_window         | `"window_seconds": 1`     | `"window_seconds": 0` | "must be above 0"
  high_target       | `"target": 65`            | `"target": 85.01`     | "target must be between min and max"
  low_target        | `"target": 65`            | `"target": 54`        | "target must be between min and max"
  path_as_id        | "N1"                      | ".."                  | "must be a name"
  same_id           | "S1"                      | "N1"                  | "the substation N1 is listed twice"
  same_gateway      | "south"                   | "north"               | "is listed twice"
  respelled_gateway | "south"                   | "NORTH:80/"           | "is listed twice"
  not_http          | "http://south"            | "ftp://south"         | "isn't an http or https URL"
}

test "a plan with a mistake is refused" {
  mistake = each(Mistake.all)
  with_tool(() => {
    write_file("plan.json", valid_plan.replace(mistake.from, mistake.to))
    run = run_command("plan.json")
    expect run.exit_code == 2 and run.stdout == ""
    expect run.stderr.contains(mistake.message)
  })
}

test "an empty plan is refused" {
  with_tool(() => {
    write_file("plan.json", `{"schedule": {"duration_minutes": 60}, "gateways": []}`)
    expect run_command("plan.json")
      == CommandResult { exit_code: 2, stderr: "rollout: the plan has no substations\n" }
  })
}
