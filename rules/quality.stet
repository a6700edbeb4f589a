// What a rule can ask of one value by itself.

import ../model/dates { holds_date, holds_timestamp }
import ../model/form { form_of }
import ../model/pattern { Pattern }
import ../model/record { Value }

// `matches` and `listed` hold a position in a Catalog.
pub type Quality =
  | min_length(Size)
  | max_length(Size)
  | max_places(Size)
  | matches(Size)
  | listed(Size)
  | date
  | luhn
  | before(Text)
  | after(Text)
  | form(Text)
  | timestamp

// The patterns and the lists of values that the rules mention.
pub data Catalog { patterns: List<Pattern> = [], lists: List<Set<Value>> = [] }

pub fn Catalog.has_quality(self, value: Value, quality: Quality) -> Bool {
  match quality {
    :min_length(length) => value is :text(text) and text.char_count() >= length
    :max_length(length) => value is :text(text) and text.char_count() <= length
    :max_places(places) => value is :number(number) and number.places <= places
    :matches(index) => value is :text(text) and @patterns[index].matches(text)
    :listed(index) => @lists[index].has(value)
    :date => holds_date(value)
    :luhn => value is :text(text) and has_luhn_digit(text)
    :before(limit) => value is :text(text) and text < limit
    :after(limit) => value is :text(text) and text > limit
    :form(form) => value is :text(text) and form_of(text) == form
    :timestamp => holds_timestamp(value)
  }
}

fn has_luhn_digit(text: Str) -> Bool {
  var total = 0
  for position, byte in text.bytes.reversed() {
    digit = Int(byte.to_digit(10) else return false)
    total += if position % 2 == 0 { digit } else { digit * 2 % 10 + digit / 5 }
  }

  not text.is_empty() and total % 10 == 0
}
