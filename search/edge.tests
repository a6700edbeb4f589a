import ../model/pattern { Pattern }
import ./budget { Budget }
import ./span { End, Span }
import ./speller { Spelling }

fn outermost_digits(end: End, span: Span, limit: Edge? = none) -> Text? {
  var speller = Speller(Spelling { patterns: [(Pattern.parse(`\d+`), true)] })
  var budget = Budget(100_000)
  speller.outermost(end, span, longest_inside(limit, speller), edit budget)
}

test "an outermost text that could go on for ever stops at its length" {
  expect outermost_digits(:first, Span { floor: "5" }) == "50"
  expect outermost_digits(:last, Span { ceiling: "5" }) == "4" + "9".repeat(16)
  expect outermost_digits(:last, Span { ceiling: "5" }, Edge.at("5".repeat(28)))
    == "4" + "9".repeat(39)
}

test "an edge leaves its neighbor spare characters, but edges don't keep growing" {
  limit = Edge.at("abc")
  expect Edge.inside(limit, "abcd").next_length == 16
  expect Edge.inside(limit, "z".repeat(15)).next_length == 15
  expect Edge.at("z".repeat(1_000)).next_length == 200
}
