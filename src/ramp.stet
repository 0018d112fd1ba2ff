// How far and how often a setpoint may move.
import decimal
import ./resolution { Resolution }

// A temperature in °C. The range only keeps out nonsense: each substation has its own limits.
pub type Celsius = Degrees where -273.15 <= it <= 1000

// The largest change in one write, in K.
pub type Step = Degrees where 0 < it <= 2, "must be above 0 and at most 2"

pub type Degrees = Decimal(2)

// The least time between two writes to one controller.
pub const min_interval = 10m

// The setpoints that a substation may be sent, and the one that it should end at.
pub data Goal { min: Celsius, max: Celsius, target: Celsius, resolution: Resolution = :hundredth }
  where min <= target <= max, "target must be between min and max",
    resolution.fits_between(min, max), "no multiple of resolution is between min and max"

// Rules 3 and 14.
pub spec fn Goal.allows(self, setpoint: Celsius) -> Bool {
  @min <= setpoint <= @max and @resolution.takes(setpoint)
}

// Returns the goal with a target that the controller can take, and that's still within the limits.
pub fn Goal.rounded(self) -> Goal {
  claim result == Goal { ..self, target: result.target }
  claim @resolution.is_nearest(result.target, @target, @min, @max)

  // Rule 14.
  claim if @resolution is :hundredth { result == self }

  target = @resolution.nearest(@target, @min, @max) else panic("a goal's limits include a multiple")
  Goal { ..self, target }
}

// Returns the setpoint to write to a controller that is at `current`. Returns none if it's at its
// target, if it's over a step outside its limits, or if no multiple of the resolution within them
// is within 2 K. `why_out_of_range` tells those apart.
pub fn Goal.next_setpoint(self, current: Celsius, step: Step) -> Celsius? {
  // Otherwise a rounded step could pass the target, or go nowhere.
  require @resolution.divides(@target) and @resolution.divides(step)

  claim if result is some(next) { -2 <= next - current <= 2 and @min <= next <= @max }
  claim if result is some(next) { @resolution.takes(next) }

  // It never moves away from the target or past it. Rounding aside, only the last step is short.
  claim if result is some(next) { current < next <= @target or @target <= next < current }
  claim if result is some(next) {
    next == @target or ((next - current).abs() - step).abs() < @resolution.kelvin
  }

  claim (result is not none)
    == (current != @target
      and @min - step <= current <= @max + step
      and @resolution.fits_between(max(@min, current - 2), min(@max, current + 2)))

  // Rule 14.
  claim if @resolution is :hundredth {
    (result is not none) == (current != @target and @min - step <= current <= @max + step)
      and if result is some(next) { next == @target or (next - current).abs() == step }
  }

  if current == @target or not @is_within_a_step(current, step) { return none }
  next = @target.clamp(current - step, current + step)

  // Choosing a turn works out many steps, so this skips rounding that would change nothing.
  if @resolution is :hundredth { return next }

  // The nearest multiple of all may be over 2 K away, or outside the limits.
  try @resolution.nearest(next, max(@min, current - 2), min(@max, current + 2))
}

fn Goal.is_within_a_step(self, current: Celsius, step: Step) -> Bool {
  @min - step <= current <= @max + step
}

// Why no write would be allowed to a controller that isn't at its target.
pub type OutOfRange = over_a_step_outside | no_multiple_within_reach

// Returns none if a controller at `current` is at its target, or can take a step toward it.
pub fn Goal.why_out_of_range(self, current: Celsius, step: Step) -> OutOfRange? {
  if current == @target or @next_setpoint(current, step) is not none { return none }
  if @is_within_a_step(current, step) { :no_multiple_within_reach } else { :over_a_step_outside }
}

// Reads a number of any length, to the nearest hundredth with halves away from zero. Returns none
// if that isn't a temperature. Going through a float would round it twice.
pub fn round_to_celsius(number: Str) -> Celsius? {
  written = try decimal.split(number)
  (digits, scale) = written.significant()

  // Nothing after the thousandths can change which hundredth it is.
  dropped = max(-3 - scale, 0)
  kept = try "0{digits.first_bytes(max(digits.size - dropped, 0))}".to_int()
  thousandths =
    try decimal.from_digits(if written.is_negative { -kept } else { kept }, scale + dropped, 3)
  Celsius.of(try Degrees.from_ratio(thousandths, 1000, :half_up))
}

// Formats a temperature for people, as in "68" or "68.5".
pub fn show(temperature: Degrees) -> Text { temperature.text().without_trailing_zeros() }
