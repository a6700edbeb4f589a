fn matching(source: Str, texts: [Str]) -> List<Str> {
  pattern = Pattern.parse(source)
  texts.filter(text => pattern.matches(text))
}

expect matching("", ["", "a"]) == [""]
expect matching("b", ["b", "ab", "ba"]) == ["b"]
expect matching("^a$|^bc$", ["a", "bc", "abc"]) == ["a", "bc"]
expect matching("a(?:b|cd)*e?", ["a", "abcdbe", "ac", "aee"]) == ["a", "abcdbe"]
expect matching(`\d{2,3}`, ["1", "12", "123", "1234", "1a"]) == ["12", "123"]
expect matching(`x{2}y{1,}`, ["xx", "xxy", "xxyyy", "xxxy"]) == ["xxy", "xxyyy"]
expect matching(`[^@\s]+@\w+\.com`, ["é@b_1.com", "a b@c.com", "a@bxcom"]) == ["é@b_1.com"]
expect matching(`[α-ω+-].`, ["β😀", "-\n", ",a", "β"]) == ["β😀", "-\n"]
expect matching(`\D\W\S`, ["a-b", "1-b", "a_b", "a- "]) == ["a-b"]

test "nested repeats take no time" { expect matching("(a*)*b", ["a".repeat(5_000)]).is_empty() }

test "what isn't supported is refused, and never guessed at" {
  source = each("(", ")", "[a", "[]", "[z-a]", `[\d-z]`, "*", "a**", "a^", "a$b", `a{2,1}`, `a{,1}`)
  expect Pattern.parse(source) fails InvalidPattern { .. }
  expect Pattern.parse(each(`\b`, `(a)\1`, "(?=a)", `\`)) fails InvalidPattern { .. }
}

test "a pattern that would exhaust the stack or the memory is refused" {
  source = each("(".repeat(10_000), `((a{999}){999}){999}`, `(){99999999999}`)
  expect Pattern.parse(source) fails InvalidPattern { .. }
}

test "any source is parsed or refused" (source: Text, text: Text) {
  pattern = Pattern.parse(source) catch _ { return }
  _ = pattern.matches(text)
}
