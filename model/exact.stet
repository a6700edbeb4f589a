// Exact decimal numbers, so that no verdict depends on rounding.

import big { Integer }
import json

// A number may have this many digits on each side of its point. Without a limit, the dozen bytes of
// 1e9999999999 would take gigabytes to add to 1.
pub const max_digits = 1_000

// The number `units` / 10^`places`. It has no spare zeros after its point, so `==` compares values.
pub type Exact { pub readonly units: Integer, pub readonly places: Size }

pub Exact is Equal

pub fn power_of_ten(exponent: Size) -> Integer { Integer.from_int(10).pow(exponent) }

pub fn Exact.new(take units: Integer, places: Size) -> Exact {
  var number = Exact { units, places }
  while number.places > 0 {
    division = number.units.div_rem_floor(Integer.from_int(10)) else panic("ten isn't zero")
    if not division.remainder.is_zero() { break }
    number = Exact { units: division.quotient, places: number.places - 1 }
  }

  number
}

pub fn Exact.from_int(n: Int) -> Exact { Exact { units: Integer.from_int(n), places: 0 } }

// Returns the number and how many places it's written with, which is 2 for 12.50. Returns none if
// it goes beyond `max_digits`.
pub fn parse(number: json.Number) -> (Exact, Size)? {
  source = number.source.lower_ascii()
  (mantissa, exponent_text) = source.cut('e')
  (whole, fraction) = mantissa.cut('.')
  exponent = try (exponent_text else "0").to_int()
  shift = try exponent.checked_sub((fraction else "").size)
  if shift < -max_digits or shift > max_digits { return none }

  digits = try Integer.parse_decimal("{whole}{fraction else ""}")
  places = max(-shift, 0)
  units = digits.mul(power_of_ten(max(shift, 0)))
  if units.magnitude.decimal().size - places > max_digits { return none }
  (Exact(units, places), places)
}

// Returns the number as a count of 10^-`places`.
pub fn Exact.units_at(self, places: Size) -> Integer {
  require places >= @places

  if places == @places { @units } else { @units.mul(power_of_ten(places - @places)) }
}

pub fn Exact.add(self, other: Exact) -> Exact {
  places = max(@places, other.places)
  Exact(@units_at(places).add(other.units_at(places)), places)
}

pub fn Exact.multiply(self, other: Exact) -> Exact {
  Exact(@units.mul(other.units), @places + other.places)
}

// Returns a negative number, zero or a positive one, as this is below, at or above `other`.
pub fn Exact.compare(self, other: Exact) -> Int {
  places = max(@places, other.places)
  @units_at(places).compare(other.units_at(places))
}

pub fn Exact.digit_count(self) -> Size { max(@units.magnitude.decimal().size, @places) }

// Writes the number with at least `min_places` digits after its point.
pub fn Exact.written(self, min_places: Size = 0) -> Text {
  places = max(@places, min_places)
  digits = @units_at(places).magnitude.decimal().pad_start(places + 1, '0')
  sign = if @units.negative { "-" } else { "" }
  point = digits.size - places
  if places == 0 { "{sign}{digits}" } else { "{sign}{digits[..point]}.{digits[point..]}" }
}
