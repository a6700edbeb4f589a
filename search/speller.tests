import random
import ../model/form { form_of }

fn spelling_of(patterns: [(Str, Bool)]) -> Spelling {
  Spelling { patterns: patterns.map(((source, must_match)) => (Pattern.parse(source), must_match)) }
}

// Returns the different texts among 200 draws.
fn draws(spelling: Spelling, is_plain: Bool = true) -> List<Text> {
  var speller = Speller(spelling)
  draws_from(edit speller, is_plain)
}

fn draws_in(form: Str, patterns: [(Str, Bool)]) -> List<Text> {
  var speller = Speller(spelling_of(patterns))
  speller.set_form(form)
  draws_from(edit speller, true)
}

fn draws_from(edit speller: Speller, is_plain: Bool, span: Span = Span {}) -> List<Text> {
  var rng = random.new(1), budget = Budget(10_000_000)
  texts = List.filled_by(200, _ => speller.draw(span, is_plain, edit rng, edit budget))
  Set.of(texts.filter_map(drawn => drawn?.text)).keys().sorted()
}

test "a text with no rules is a fresh word" {
  texts = draws(Spelling {})
  expect texts.size == 200
  expect texts.all(text => text.size >= 6 and text.bytes.all(b => b.is_letter() or b.is_digit()))
}

test "each draw matches the pattern, at a length that's allowed" {
  source = each(`[^@\s]+@\w+\.[a-z]{2,6}`, `.*needle.*`, `(\d{3}-)+[α-ω]+`)
  texts = draws(Spelling { ..spelling_of([(source, true)]), min_length: 9, max_length: 12 })
  expect texts.size > 150
  expect texts.all(text => Pattern.parse(source).matches(text) and 9 <= text.char_count() <= 12)
}

expect draws(spelling_of([(`[a-c]{2}`, true), ("a.|.[ab]", false)])) == ["bc", "cc"]
expect draws(spelling_of([("a+", true), ("a*", false)])).is_empty()
expect draws(Spelling { max_length: 0 }) == [""]
expect draws(spelling_of([("[a_\n]?", true)])) == ["a"]
expect draws(spelling_of([("[a_\n]?", true)]), false) == ["", "\n", "_", "a"]

test "a draw can be kept between two texts" {
  var spelling = spelling_of([("[a-c]\{1,2}", true)])
  spelling.patterns += [(Pattern.after("b"), true), (Pattern.before("ca"), true)]
  expect draws(spelling, false) == ["ba", "bb", "bc", "c"]
}

test "the patterns for before and after agree with the order of texts" (limit: Text, text: Text) {
  for other in [text, limit, limit + text, "{limit.first_bytes(1)}"] {
    expect Pattern.before(limit).matches(other) == (other < limit)
    expect Pattern.after(limit).matches(other) == (other > limit)
  }
}

test "a walk stops when the budget is spent" {
  var speller = Speller(Spelling { min_length: 1 << 56 })
  var rng = random.new(1)
  var budget = Budget(1_000)
  expect speller.draw(Span {}, true, edit rng, edit budget) fails Spent {}
}

test "a walk turns toward the end while there's still room" {
  texts = draws(spelling_of([(`.*@.{40}`, true)]))
  expect texts.size == 200 and texts.all(text => text.last_bytes(41).starts_with("@"))
}

test "each draw has the form that was set" (text: Text, is_plain: Bool) {
  var speller = Speller(Spelling {})
  speller.set_form(form_of(text))
  texts = draws_from(edit speller, is_plain)
  expect not texts.is_empty() and texts.all(drawn => form_of(drawn) == form_of(text))
}

expect draws_in("9", [("[0-6]", false)]) == ["7", "8", "9"]
expect draws_in("a-9", [("[ab].1|cc1", true)]) == ["a-1", "b-1"]
expect draws_in("A", [("[a-z]", true)]).is_empty()

test "a U is an accented letter, unless the patterns need another" {
  expect draws_in("U", []).size > 100 and draws_in("U", []).all(text => "À" <= text <= "ž")
  expect draws_in("U", [("[αβ]", true)]) == ["α", "β"]
  expect draws_in("UU", [("[^α]+", false)]).all(text => text.contains("α"))
}

test "a dead end in one form isn't one in the next" {
  var speller = Speller(spelling_of([("x[1a]", true)]))
  for (form, texts) in [("aA", 0), ("a9", 1), ("aa", 1)] {
    speller.set_form(form)
    expect draws_from(edit speller, true).size == texts
  }
}

// Every text of up to three of these letters, in order. One takes more than a byte.
fn short_texts() -> List<Text> {
  letters: List<Text> = ["", "a", "b", "é"]
  texts = letters.flat_map(x => letters.flat_map(y => letters.map(z => "{x}{y}{z}")))
  Set.of(texts).keys().sorted()
}

const short_patterns: List<Text> = [`[abé]{0,2}`, `[abé]b[aé]`, `a|béa|é[ab]?`]

test "one speller draws just the texts in each span that it's given" (seed: Int) {
  var rng = random.new(seed)
  (source, texts) = (short_patterns[rng.below(3)], short_texts())
  var speller = Speller(spelling_of([(source[..], true)]))
  for _ in 0..3 {
    span = Span { floor: texts.get(rng.below(50)), ceiling: texts.get(rng.below(50)) }
    expected = texts.filter(text => span.has(text) and Pattern.parse(source).matches(text))
    drawn = draws_from(edit speller, false, span)
    expect drawn.all(text => expected.has(text)) and 2 * drawn.size >= expected.size
  }
}

test "a draw follows its limits as far as they agree, and is plain where it can be" {
  start = "x".repeat(100)
  var speller = Speller(Spelling {})
  texts = draws_from(edit speller, true, Span { floor: "{start}1", ceiling: "{start}2" })
  expect texts.size > 150
  expect texts.all(text => Pattern.parse(`x{100}1[0-9A-Za-z]+`).matches(text))
  texts_below = draws_from(edit speller, true, Span { ceiling: "0" })
  expect texts_below.all(text => Pattern.parse(`[!-/][0-9A-Za-z]+`).matches(text))
}

fn outermost_of(spelling: Spelling, end: End, span: Span) -> Text? {
  var speller = Speller(spelling), budget = Budget(100_000)
  speller.outermost(end, span, 20, edit budget)
}

test "the outermost texts in a span are the first and the last of a sorted list" (seed: Int) {
  var rng = random.new(seed)
  (source, texts) = (short_patterns[rng.below(3)], short_texts())
  spelling = spelling_of([(source[..], true), (".a", false)])
  span = Span { floor: texts.get(rng.below(50)), ceiling: texts.get(rng.below(50)) }
  expected = texts.filter(text => {
    span.has(text) and spelling.patterns.all(((pattern, holds)) => pattern.matches(text) == holds)
  })

  expect outermost_of(spelling, :first, span) == expected.first()
  expect outermost_of(spelling, :last, span) == expected.last()
}
