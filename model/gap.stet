// The size of the gap between two numbers, which is its sign and its power of ten.

import big { Integer }
import ./exact { Exact, power_of_ten }

// 0.09 is `positive(-2)`, since it's at least 0.01 and below 0.1, and -250 is `negative(2)`.
pub type GapSize = zero | positive(power: Int) | negative(power: Int)

// Returns the size of `left` minus `right`.
pub fn size_between(left: Exact, right: Exact) -> GapSize {
  places = max(left.places, right.places)
  units = left.units_at(places).sub(right.units_at(places))
  if units.is_zero() { return :zero }
  power = units.magnitude.decimal().size - 1 - places
  if units.negative { :negative(power) } else { :positive(power) }
}

// Returns the lowest and the highest gap of this size, as counts of 10^-`places`. There has to be
// one.
pub fn ends_of(size: GapSize, places: Size) -> (Integer, Integer) {
  :positive(power) | :negative(power) = size else return (Integer.from_int(0), Integer.from_int(0))
  (least, most) = (power_of_ten(power + places), power_of_ten(power + places + 1).sub_int(1))
  if size is :positive(_) { (least, most) } else { (most.neg(), least.neg()) }
}

pub GapSize is Shown {
  fn text(self) -> Text {
    match self {
      :zero => "zero"
      :positive(power) => "at least {written(power)} and below {written(power + 1)}"
      :negative(power) => "at most -{written(power)} and above -{written(power + 1)}"
    }
  }
}

fn written(power: Int) -> Text { Exact(power_of_ten(max(power, 0)), max(-power, 0)).written() }
