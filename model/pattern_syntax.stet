// Parses the regular expressions that rules are written with.

import scan { Scanner }

pub const last_code = 0x10_ffff

// The code points from `first` to `last`, including both.
pub data CodeRange { first: Int, last: Int }

pub type Syntax =
  | one_char(List<CodeRange>)
  | sequence(List<Syntax>)
  | either(List<Syntax>)
  | repeat(Syntax, Int, Int?)  // With its fewest and most repeats.

pub data InvalidPattern { reason: Text }

pub fn parse(source: Str) -> Syntax {
  var input = scan.new(source)
  syntax = parse_branches(edit input, true) catch TooDeep(_) {
    fail InvalidPattern { reason: "its groups are nested too deeply" }
  }

  if not input.is_at_end() { fail InvalidPattern { reason: "a ) has no (" } }
  syntax
}

fn parse_branches(edit input: Scanner, is_outermost: Bool) -> Syntax
    fails InvalidPattern | TooDeep {
  max_depth 200

  var branches = List<Syntax>()
  loop {
    // A pattern always matches the whole text, so anchors at its ends change nothing.
    if is_outermost { _ = input.eat("^") }
    var parts = List<Syntax>()
    while input.peek() is some(next) and next is not '|' | ')' {
      if is_outermost and input.eat("$") {
        if input.peek() is none | some('|') { break }
        fail InvalidPattern { reason: "a $ isn't at the end" }
      }

      single = parse_single(edit input)
      parts.push(
        if parse_repeats(edit input) is some((fewest, most)) {
          :repeat(single, fewest, most)
        } else {
          single
        }
      )
    }

    branches.push(:sequence(parts))
    if not input.eat("|") { return :either(branches) }
  }
}

fn parse_single(edit input: Scanner) -> Syntax fails InvalidPattern | TooDeep {
  if input.eat("(") {
    _ = input.eat("?:")
    group = parse_branches(edit input, false)
    if not input.eat(")") { fail InvalidPattern { reason: "a ( has no )" } }
    return group
  }

  if input.eat("[") { return :one_char(parse_class(edit input)) }
  if input.eat(".") { return :one_char(complement([])) }
  if input.peek() is some(next) and next is '*' | '+' | '?' | '{' | '^' | '$' {
    fail InvalidPattern { reason: "a {next} is out of place" }
  }

  :one_char(parse_char(edit input))
}

fn parse_repeats(edit input: Scanner) -> (Int, Int?)? {
  if input.eat("*") { return (0, none) }
  if input.eat("+") { return (1, none) }
  if input.eat("?") { return (0, 1) }
  if not input.eat("\{") { return none }

  fewest = parse_count(edit input)
  if input.eat(",}") { return (fewest, none) }
  most = if input.eat(",") { parse_count(edit input) } else { fewest }
  if not input.eat("}") or most < fewest { fail InvalidPattern { reason: "a count is malformed" } }
  (fewest, most)
}

fn parse_count(edit input: Scanner) -> Int {
  count = input.eat_chars_while(char => char.is_digit())
  count.to_int() else fail InvalidPattern { reason: "a count is malformed" }
}

// Reads the rest of a class such as [^a-z_].
fn parse_class(edit input: Scanner) -> List<CodeRange> {
  is_negated = input.eat("^")
  var ranges = List<CodeRange>()
  while not input.eat("]") {
    low = parse_char(edit input)
    if input.eat("-]") {
      ranges += low + only('-')
      break
    }

    if input.eat("-") {
      ranges.push(range_between(low, parse_char(edit input)))
    } else {
      ranges += low
    }
  }

  if ranges.is_empty() { fail InvalidPattern { reason: "a class is empty" } }
  if is_negated { complement(ranges) } else { ranges }
}

fn range_between(low: [CodeRange], high: [CodeRange]) -> CodeRange {
  if low is [from] and high is [to] and from.first == from.last <= to.first == to.last {
    return CodeRange { first: from.first, last: to.last }
  }

  fail InvalidPattern { reason: "a range is malformed" }
}

// Reads a character or an escape, and returns what it matches.
fn parse_char(edit input: Scanner) -> List<CodeRange> {
  char = input.next() else fail InvalidPattern { reason: "a [ has no ]" }
  if char != '\\' { return only(char) }

  escaped = input.next() else fail InvalidPattern { reason: "it ends with a backslash" }
  match escaped {
    'd' => digits
    'D' => complement(digits)
    'w' => word_chars
    'W' => complement(word_chars)
    's' => spaces
    'S' => complement(spaces)
    'n' => only('\n')
    'r' => only('\r')
    't' => only('\t')
    // Elsewhere these mean things like \b and \1, so reading one as a letter would be a guess.
    'a'..='z' | 'A'..='Z' | '0'..='9' => fail InvalidPattern { reason: "\\{escaped} is unknown" }
    else => only(escaped)
  }
}

const digits: List<CodeRange> = [span('0', '9')]
const word_chars: List<CodeRange> = [span('0', '9'), span('A', 'Z'), span('_', '_'), span('a', 'z')]
const spaces: List<CodeRange> = [span('\t', '\r'), span(' ', ' ')]

fn span(first: Char, last: Char) -> CodeRange { CodeRange { first: Int(first), last: Int(last) } }

fn only(char: Char) -> List<CodeRange> { [span(char, char)] }

fn complement(ranges: [CodeRange]) -> List<CodeRange> {
  var gaps = List<CodeRange>(), next = 0
  for range in ranges.sorted_by(each => each.first) {
    if range.first > next { gaps.push(CodeRange { first: next, last: range.first - 1 }) }
    next = max(next, range.last + 1)
  }

  if next <= last_code { gaps.push(CodeRange { first: next, last: last_code }) }
  gaps
}
