// Draws sorted lists whose texts pass and fail different checks. Every text in them has thousands
// of possible values, so the search has no cause to give up on one.

import json
import random { Rng }
import ./helpers { given_up, pick }
import ./samples { date_on, timestamp_at }

// Texts in order, and checks that some of them may fail.
data Sorted { texts: List<Text>, checks: List<Text> }

fn pattern(source: Str) -> Text { `{"pattern":` + json.quote(source) + "}" }

fn draw_codes(count: Size, edit rng: Rng) -> Sorted {
  prefix = pick(edit rng, ["", "INV-", "https://example.org/accounts/7/invoices/"])
  (first, step) = (rng.between(100_000, 900_000), rng.between(1, 200))
  texts = List.filled_by(count, i => "{prefix}{first + step * i}")
  checks: List<Text> = [
    pattern(prefix + `\d{6}`),
    pattern(prefix + `\d+`),
    pattern(".*[0-4]"),
    `{"min_length":` + "{prefix.size + 6}}",
    `{"less_than":` + json.quote(texts[rng.below(count)]) + "}",
  ]

  Sorted { texts, checks }
}

fn draw_log(count: Size, edit rng: Rng) -> Sorted {
  (first, step) = (1_796_083_200 + rng.below(86_400), rng.between(1, 2_500_000 / count))
  texts = List.filled_by(count, i => timestamp_at(first + step * i))

  sources = [`2026-12-.*`, `.*T(09|1[0-6]):.*`, `.*-\d[05]T.*`, `[01].*`, `[\d:T-]+Z`]
  Sorted { texts, checks: sources.map(source => pattern(source)) }
}

fn draw_dates(count: Size, edit rng: Rng) -> Sorted {
  (first, step) = (rng.between(0, 20_000), rng.between(1, 40))
  texts = List.filled_by(count, i => date_on(first + step * i))
  sources = [`\d{4}-\d\d-\d\d`, `(19|20).*`, `.*-0[1-6]-.*`]
  Sorted { texts, checks: sources.map(source => pattern(source)) + [`"date"`] }
}

fn mistyped(text: Str, edit rng: Rng) -> Text {
  (start, last) = (text[..text.size - 1], text[text.size - 1..])
  pick(edit rng, [start, "{text}A", "{text} ", "{start}O", "{start}-{last}", "{text}{last}"])
}

test "no text in a sorted list is given up on, whichever checks its neighbors fail" (seed: Int) {
  var rng = random.new(seed)
  count = rng.between(3, 60)
  drawn = match rng.below(3) {
    0 => draw_codes(count, edit rng)
    1 => draw_log(count, edit rng)
    else => draw_dates(count, edit rng)
  }

  share = pick(edit rng, [0.0, 0.1, 0.5, 0.9])
  var texts =
    drawn.texts.map(text => if rng.chance(share) { mistyped(text, edit rng) } else { text })
  texts.sort()
  for _ in 0..rng.below(3) { texts.swap(rng.below(count), rng.below(count)) }

  var checks: List<(Text, Text)> = [("", `{"ascending":"*"}`)]
  for check in rng.sample(drawn.checks, rng.between(1, 3)) {
    checks.push((if rng.chance(0.8) { "/*" } else { "/{rng.below(count)}" }, check))
  }

  written = checks.map(((at, check)) => (at[..], check[..]))
  expect given_up(json.encode(texts), written, seed, are_near: rng.chance(0.5)).is_empty()
}
