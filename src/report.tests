import ./controller { Pace }
import ./helpers { read_at, usual_pace }
import ./ramp { Degrees, Goal }
import ./resolution { Resolution }

type Limit = Int where 0 <= it <= 99
type StepHundredths = Int where 1 <= it <= 200

// All of these numbers count hundredths.
test "what's said of a controller that's out of range is true" (
  resolution: Resolution,
  low: Limit,
  extra: Limit,
  least_step: StepHundredths,
) {
  (unit, high) = (resolution.kelvin.units, 200 + extra)
  step = least_step.round_up(unit)
  goal = Goal { min: Degrees.units(low), max: Degrees.units(high), target: 1, resolution }
  pace = Pace { ..usual_pace, step: Degrees.units(step) }
  limits = "{show(goal.min)} to {show(goal.max)}"
  now = MonotonicTime.distant_past()

  for setpoint in low - 210..=high + 210 {
    var found = Controller("A", goal, pace, now)
    read_at(edit found, Degrees.units(setpoint), now)
    if max(low - setpoint, setpoint - high) > step {
      expect explanation(found) == "over a step outside {limits}"
    } else if max(low.round_up(unit) - setpoint, setpoint - high / unit * unit) > 200 {
      expect explanation(found)
        == "over 2 K from any multiple of {show(resolution.kelvin)} within {limits}"
    } else {
      expect explanation(found) == ""
    }
  }
}
