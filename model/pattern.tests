import random

fn matching(source: Str, texts: [Str]) -> List<Str> {
  pattern = Pattern.parse(source)
  texts.filter(text => pattern.matches(text))
}

expect matching("", ["", "a"]) == [""]
expect matching("b", ["b", "ab", "ba"]) == ["b"]
expect matching("^a$|^bc$", ["a", "bc", "abc"]) == ["a", "bc"]
expect matching("a(?:b|cd)*e?", ["a", "abcdbe", "ac", "aee"]) == ["a", "abcdbe"]
expect matching(`\d{2,3}`, ["1", "12", "123", "1234", "1a"]) == ["12", "123"]
expect matching(`x{2}y{1,}`, ["xx", "xxy", "xxyyy", "xxxy"]) == ["xxy", "xxyyy"]
expect matching(`[^@\s]+@\w+\.com`, ["é@b_1.com", "a b@c.com", "a@bxcom"]) == ["é@b_1.com"]
expect matching(`[α-ω+-].`, ["β😀", "-\n", ",a", "β"]) == ["β😀", "-\n"]
expect matching(`\D\W\S`, ["a-b", "1-b", "a_b", "a- "]) == ["a-b"]

test "nested repeats take no time" { expect matching("(a*)*b", ["a".repeat(5_000)]).is_empty() }

test "what isn't supported is refused, and never guessed at" {
  source = each("(", ")", "[a", "[]", "[z-a]", `[\d-z]`, "*", "a**", "a^", "a$b", `a{2,1}`, `a{,1}`)
  expect Pattern.parse(source) fails InvalidPattern { .. }
  expect Pattern.parse(each(`\b`, `(a)\1`, "(?=a)", `\`)) fails InvalidPattern { .. }
}

test "a pattern that would exhaust the stack or the memory is refused" {
  source = each("(".repeat(10_000), `((a{999}){999}){999}`, `(){99999999999}`)
  expect Pattern.parse(source) fails InvalidPattern { .. }
}

test "any source is parsed or refused" (source: Text, text: Text) {
  pattern = Pattern.parse(source) catch _ { return }
  _ = pattern.matches(text)
}

fn bounds_of(source: Str) -> (Text, Text?) {
  pattern = Pattern.parse(source)
  (pattern.floor(6), pattern.ceiling(6))
}

expect bounds_of(`20\d\d-.*`) == ("2000-", "2099.")
expect bounds_of(`(19|20)\d{9}`) == ("190000", "20999:")
expect bounds_of("b|bc|") == ("", "bd")
expect bounds_of("[α-ω]a") == ("", none)

test "every match is within a pattern's floor and ceiling" (seed: Int) {
  var rng = random.new(seed)
  parts = ["a", "b?", "[ab]", "[^a]", "a*", "(b|ac)", "é?", ".", "(|c)", "[c-\u{7f}]"]
  pattern = Pattern.parse(List.filled_by(rng.below(4), _ => parts[rng.below(10)]).join(""))
  (floor, ceiling) = (pattern.floor(rng.below(5)), pattern.ceiling(rng.below(5)))
  for _ in 0..300 {
    chars = List.filled_by(rng.below(5), _ => ["\u{0}", "a", "b", "c", "\u{7f}", "é"][rng.below(6)])
    text = chars.join("")
    if pattern.matches(text) { expect floor <= text and (text < (ceiling else continue)) }
  }
}
