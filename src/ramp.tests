import ./helpers { usual_goal }

test "a setpoint moves one step toward its target, and stops there" {
  expect usual_goal.next_setpoint(70, 2) == 68
  expect usual_goal.next_setpoint(60, 0.5) == 60.5
  expect usual_goal.next_setpoint(65.25, 2) == 65
  expect usual_goal.next_setpoint(65, 2) is none
}

test "a setpoint outside its limits moves only if one step brings it inside" {
  expect usual_goal.next_setpoint(87, 2) == 85
  expect usual_goal.next_setpoint(87.01, 2) is none
  expect usual_goal.next_setpoint(53, 2) == 55
  expect usual_goal.next_setpoint(53, 1) is none
}

test "a target is rounded to the nearest multiple, with halves away from zero" {
  (resolution, target, rounded): (Resolution, Celsius, Celsius) = each(
    (:whole, 70.49, 70),
    (:whole, 70.5, 71),
    (:whole, -0.49, 0),
    (:whole, -0.5, -1),
    (:half, 68.24, 68),
    (:half, 68.25, 68.5),
    (:half, -2.75, -3),
    (:tenth, 68.25, 68.3),
    (:hundredth, 68.25, 68.25),
  )
  expect Goal { min: -10, max: 90, target, resolution }.rounded().target == rounded
}

test "a target isn't rounded to outside its limits" {
  expect Goal { min: 55, max: 70.5, target: 70.5, resolution: :whole }.rounded().target == 70
  expect Goal { min: 55.2, max: 90, target: 55.2, resolution: :half }.rounded().target == 55.5
  expect Goal { min: -273.15, max: 0, target: -273.15, resolution: :tenth }.rounded().target
    == -273.1
}

test "a step is rounded to the nearest multiple, unless that's over 2 K away" {
  (current, step, next): (Celsius, Step, Celsius) = each(
    (75.6, 2, 74),
    (75.5, 2, 74),
    (75.4, 2, 74),
    (75.4, 1, 74),
    (60.4, 2, 62),
    (60.5, 2, 62),
    (60.5, 1, 62),
    (65.01, 2, 65),
  )
  expect Goal { ..usual_goal, resolution: :whole }.next_setpoint(current, step) == next
}

test "a step isn't rounded to outside the limits, or taken from over a step outside them" {
  coarse = Goal { min: 55.3, max: 84.7, target: 65, resolution: :whole }
  expect coarse.next_setpoint(54.4, 1) == 56 and coarse.next_setpoint(85.6, 1) == 84
  expect coarse.next_setpoint(54, 2) == 56 and coarse.next_setpoint(53.99, 2) is none
  expect coarse.next_setpoint(86, 2) == 84 and coarse.next_setpoint(86.01, 2) is none
  expect coarse.next_setpoint(54.29, 1) is none
}

// Tries every hundredth that's allowed. All of these numbers count hundredths.
fn search_nearest(value: Int, unit: Int, is_allowed: fn(Int) -> Bool) -> Int? {
  var best: Int? = none
  for candidate in value - 200..=value + 200 {
    if candidate % unit != 0 or not is_allowed(candidate) { continue }
    if best is some(other)
        and ((other - value).abs(), -other.abs()) < ((candidate - value).abs(), -candidate.abs()) {
      continue
    }

    best = candidate
  }

  best
}

type Hundredths = Int where -600 <= it <= 600
type StepHundredths = Int where 1 <= it <= 200

test "targets and steps are those that a search finds" (
  resolution: Resolution,
  points: [Hundredths; 3],
  current: Hundredths,
  least_step: StepHundredths,
) {
  [low, wanted, high] = points.sorted() else panic("there are three")
  unit = resolution.kelvin.units
  step = least_step.round_up(unit)
  found = search_nearest(wanted, unit, each => low <= each <= high)
  (min, max) = (Degrees.units(low), Degrees.units(high))
  expect resolution.fits_between(min, max) == (found is not none)

  target = found else return
  rounded = Goal { min, max, target: Degrees.units(wanted), resolution }.rounded()
  expect rounded.target.units == target

  unrounded = target.clamp(current - step, current + step)
  expected = if current == target or unrounded < low or unrounded > high {
    none
  } else {
    search_nearest(unrounded, unit, each => low <= each <= high and (each - current).abs() <= 200)
  }

  expect rounded.next_setpoint(Degrees.units(current), Degrees.units(step))?.units == expected
}

test "temperatures are shown without trailing zeros" {
  expect show(70) == "70" and show(68.5) == "68.5" and show(0) == "0"
}

test "a number is rounded once, and its range is checked afterward" {
  expect round_to_celsius("68.304{"9".repeat(60_000)}") == 68.3
  expect round_to_celsius("-0.005") == -0.01 and round_to_celsius("-0.0") == 0
  expect round_to_celsius("7e1") == 70 and round_to_celsius("1e-99999999999999999999") == 0
  expect round_to_celsius("0e99999999999999999999") == 0
  expect round_to_celsius("1000.004") == 1000
  for number in ["1000.005", "-273.155", "1e99999999999999999999", "9223372036854775.807"] {
    expect round_to_celsius(number) is none
  }
}
