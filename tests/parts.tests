// A validator names the part or the item that failed, so a substitute has to fail at the same ones.

import standin { Substitute }
import ./helpers { rules_of, substitute_for, text_at }
import ./plain { plain_verdicts }

// Returns + or - for each place that each of the checks applies to.
fn marks(made: Substitute, checks: [(Str, Str)]) -> Text {
  found = plain_verdicts(made.record, rules_of(checks))
  found.map(verdict => if verdict.passed { "+" } else { "-" }).join("")
}

test "a card with a wrong check digit keeps its 16 digits" {
  checks = [("/0", `{"all_of":[{"pattern":"\\d{16}"},"luhn"]}`)]
  for seed in 0..300 {
    made = substitute_for(`["4111111111111112"]`, checks, seed)
    expect text_at(made, "0").size == 16
    expect marks(made, [("/0", `{"pattern":"[0-9]+"}`), ("/0", `"luhn"`)]) == "+-"
  }
}

test "a number that isn't whole stays within its limits, whichever part comes first" {
  (low, high, whole) = (`{"at_least":1}`, `{"at_most":10}`, `{"max_places":0}`)
  parts = each([low, high, whole], [whole, low, high])
  for seed in 0..300 {
    made = substitute_for("[2.5]", [("/0", (`{"all_of":[` + parts.join(",") + "]}")[..])], seed)
    expect marks(made, [("/0", low), ("/0", high), ("/0", whole)]) == "++-"
  }
}

fn is_code(text: Str) -> Bool {
  (letters, rest) = text.cut('-')
  digits = rest else return false
  has_letters = letters.size == 3 and letters.bytes.all(byte => byte is 'A'..='Z')
  has_letters and digits.size == 4 and digits.bytes.all(byte => byte.is_digit())
}

test "one bad code out of three stays the only one" {
  checks = [("", `{"at":["*",{"pattern":"[A-Z]{3}-\\d{4}"}]}`)]
  for seed in 0..300 {
    made = substitute_for(`["ABC-1234", "gh-1", "DEF-5678"]`, checks, seed)
    expect ["0", "1", "2"].map(path => is_code(text_at(made, path))) == [true, false, true]
  }
}

test "a list goes down where it did, and nowhere else" {
  record = each(
    "[10, 20, 30, 25, 40]",
    `["b", "d", "f", "e", "h"]`,
    `["1990-01-10", "1990-01-20", "1990-01-30", "1990-01-25", "1990-02-09"]`,
  )

  pairs = List.filled_by(4, i => {
    `{"compare":[{"field":"` + "{i}" + `"},"at_most",{"field":"` + "{i + 1}" + `"}]}`
  })

  for seed in 0..300 {
    made = substitute_for(record, [("", `{"ascending":"*"}`)], seed)
    expect marks(made, pairs.map(pair => ("", pair[..]))) == "++-+"
  }
}
