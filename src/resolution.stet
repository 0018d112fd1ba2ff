// How finely a controller can be set through its gateway.
import json
import ./ramp { Degrees }

// A controller only takes setpoints that are multiples of this.
pub table Resolution | kelvin: Degrees {
  whole              | 1
  half               | 0.5
  tenth              | 0.1
  hundredth          | 0.01
}

// A plan has to give it as a number. A Decimal would be read from a string too.
pub Resolution is StandIn {
  rejection = "must be 1, 0.5, 0.1 or 0.01"

  fn stand_in(self) -> json.Number {
    json.Number.of(@kelvin.text()) else panic("a Decimal's text is a number")
  }

  fn from_stand_in(take number: json.Number) -> Resolution? {
    kelvin = try Degrees.read(number.source)
    Resolution.all.first_where(each => each.kelvin == kelvin)
  }
}

// Rule 14, for claims.
pub spec fn Resolution.takes(self, setpoint: Degrees) -> Bool {
  match self {
    :whole => setpoint.units % 100 == 0
    :half => setpoint.units % 50 == 0
    :tenth => setpoint.units % 10 == 0
    :hundredth => true
  }
}

// No multiple from `low` to `high` is nearer to `value`, or as near and further from zero.
pub spec fn Resolution.is_nearest(
  self,
  chosen: Degrees,
  value: Degrees,
  low: Degrees,
  high: Degrees,
) -> Bool {
  @takes(chosen) and low <= chosen <= high and every other: Degrees {
    if @takes(other) and low <= other <= high {
      (chosen.units - value.units).abs() < (other.units - value.units).abs()
        or ((chosen.units - value.units).abs() == (other.units - value.units).abs()
          and chosen.units.abs() >= other.units.abs())
    }
  }
}

pub fn Resolution.divides(self, value: Degrees) -> Bool {
  claim result == @takes(value)

  self is :hundredth or value % @kelvin == 0
}

// Whether any multiple lies from `low` to `high`.
pub fn Resolution.fits_between(self, low: Degrees, high: Degrees) -> Bool {
  @round(low, :ceiling) <= high
}

// Returns the multiple from `low` to `high` that's nearest to `value`, with halves away from zero.
pub fn Resolution.nearest(self, value: Degrees, low: Degrees, high: Degrees) -> Degrees? {
  claim if result is some(chosen) { @is_nearest(chosen, value, low, high) }
  claim if result is none {
    every other: Degrees { not (@takes(other) and low <= other <= high) }
  }

  if not @fits_between(low, high) { return none }
  @round(value, :half_up).clamp(@round(low, :ceiling), @round(high, :floor))
}

fn Resolution.round(self, value: Degrees, rounding: Round) -> Degrees {
  value.div(@kelvin.units, rounding) * @kelvin.units
}
