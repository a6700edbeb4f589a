import json

fn parsed(text: Str) -> (Exact, Size)? { parse(json.Number.of(text) else panic("not a number")) }

fn number(text: Str) -> Exact { (parsed(text) else panic("too long")).0 }

test "a number is the same however it's spelled" {
  expect number(each("1500.00", "1.5e3", "15E+2", "150000e-2")) == number("1500")
  expect number("-0.0") == number("0")
}

test "the places are counted as they're written" {
  expect parsed("12.50") == (number("12.5"), 2)
  expect parsed("1.5e-3") == (number("0.0015"), 4)
  expect parsed("1.5e3") == (number("1500"), 0)
}

test "arithmetic doesn't round" {
  expect number("0.1").add(number("0.2")) == number("0.3")
  expect number("1e30").add(number("0.01")).written() == "1000000000000000000000000000000.01"
  expect number("-0.25").multiply(number("0.2")).written(3) == "-0.050"
  expect number("9007199254740993").compare(number("9007199254740992.9")) > 0
}

test "a number beyond the limit is refused" {
  expect parsed(each("9e999", "1e-1000")) is not none
  expect parsed(each("1e1000", "1e-1001", "1e99999999999999999999", "1".repeat(6_000))) is none
}

test "what's written reads back" (units: Int, places: u8, min_places: u8) {
  value = Exact(Integer.from_int(units), places)
  expect number(value.written(min_places)) == value
}
