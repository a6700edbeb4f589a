// A regular expression as an automaton, so that matching never backtracks.

import ./pattern_syntax { CodeRange, InvalidPattern, Syntax, last_code }

// Counts are written out, so without a limit ((a{999}){999}){999} would fill the memory.
const max_states = 100_000

type State = accept | consume(List<CodeRange>, Size) | fork(List<Size>)

// State 0 is the one that accepts. From each state, a match takes at least its distance in
// characters.
pub type Pattern { states: List<State> = [:accept], distances: List<Size> = [0], start: Size = 0 }

// The states that some text leads to, in order and without the forks.
pub type Position = List<Size>

pub fn Pattern.parse(source: Str) -> Pattern {
  var pattern = Pattern {}
  pattern.start = pattern.compile(pattern_syntax.parse(source), 0)
  pattern
}

// Matches the texts that sort before `limit`.
pub fn Pattern.before(limit: Str) -> Pattern {
  var pattern = Pattern.with_any_ending()
  pattern.start = pattern.push(:fork([]))
  for code in limit.char_list().reversed().map(char => Int(char)) {
    same = pattern.push(:consume([CodeRange { first: code, last: code }], pattern.start))
    lower = pattern.push(:consume([CodeRange { first: 0, last: code - 1 }], any_ending))
    pattern.start = pattern.push(:fork([0, same, lower]))
  }

  pattern
}

// Matches the texts that sort after `limit`.
pub fn Pattern.after(limit: Str) -> Pattern {
  var pattern = Pattern.with_any_ending()
  for code in limit.char_list().reversed().map(char => Int(char)) {
    same = pattern.push(:consume([CodeRange { first: code, last: code }], pattern.start))
    higher = pattern.push(:consume([CodeRange { first: code + 1, last: last_code }], any_ending))
    pattern.start = pattern.push(:fork([same, higher]))
  }

  pattern
}

const any_ending = 1

// Matches any text that isn't empty. From the state `any_ending`, it matches an empty one too.
fn Pattern.with_any_ending() -> Pattern {
  var pattern = Pattern {}
  _ = pattern.push(:fork([0]))
  pattern.start = pattern.push(:consume([CodeRange { first: 0, last: last_code }], any_ending))
  pattern.states[any_ending] = :fork([0, pattern.start])
  pattern
}

// Adds states that match `syntax` and then go to `next`, and returns the first.
fn Pattern.compile(edit self, syntax: Syntax, next: Size) -> Size fails InvalidPattern {
  var first = next
  match syntax {
    :one_char(ranges) => first = @add(:consume(ranges, next))
    :sequence(parts) => for _, part in reverse parts { first = @compile(part, first) }
    :either(branches) => {
      starts = branches.map(branch => @compile(branch, next))
      first = @add(:fork(starts))
    }
    :repeat(part, fewest, most) => {
      if most is some(limit) {
        for _ in fewest..limit {
          once_more = @compile(part, first)
          first = @add(:fork([once_more, next]))
        }
      } else {
        first = @add(:fork([next]))
        once_more = @compile(part, first)
        @states[first] = :fork([once_more, next])
      }

      for _ in 0..fewest { first = @compile(part, first) }
    }
  }

  first
}

fn Pattern.add(edit self, take state: State) -> Size {
  if @states.size >= max_states {
    fail InvalidPattern { reason: "its counts make it longer than {max_states} steps" }
  }

  @push(state)
}

fn Pattern.push(edit self, take state: State) -> Size {
  @distances.push(match state {
    :accept => 0
    :consume(_, next) => @distances[next] + 1
    :fork(targets) => @distance(targets)
  })

  @states.push(state)
  @states.size - 1
}

// A match takes at least this many more characters. That holds of any number if there are no
// states.
pub fn Pattern.distance(self, states: [Size]) -> Size {
  states.map(state => @distances[state]).min() else 0
}

pub fn Pattern.size(self) -> Size { @states.size }

// Returns the code points that may advance differently from the one just below them.
pub fn Pattern.boundaries(self, position: Position) -> List<Int> {
  var codes = List<Int>()
  for state in position {
    :consume(ranges, _) = @states[state] else continue
    for range in ranges { codes += [range.first, range.last + 1] }
  }

  codes
}

pub fn Pattern.first_position(self) -> Position { @through_forks([@start]) }

pub fn Pattern.advance(self, position: Position, code: Int) -> Position {
  @through_forks(position.filter_map(state => {
    :consume(ranges, next) = @states[state] else return none
    if ranges.any(range => range.first <= code <= range.last) { next } else { none }
  }))
}

fn Pattern.through_forks(self, take pending: List<Size>) -> Position {
  var seen = Set<Size>(), position = List<Size>()
  while pending.pop() is some(state) {
    decreases (@states.size - seen.size, pending.size)

    if seen.has(state) { continue }
    seen.add(state)
    if @states[state] is :fork(targets) { pending.extend(targets) } else { position.push(state) }

    // No more states can be seen than there are.
    proof pigeonhole_in_range(seen.keys(), each => each, 0, @states.size)
  }

  position.sort()
  position
}

fn is_match(position: Position) -> Bool { position.first() == 0 }

// Returns whether the whole of `text` matches.
pub fn Pattern.matches(self, text: Str) -> Bool {
  var position = @first_position()
  for char in text.chars { position = @advance(position, Int(char)) }
  is_match(position)
}

// Advances several patterns, each with whether it has to match. Returns none if one that has to
// no longer can.
pub fn advance_all(
  patterns: [(Pattern, Bool)],
  positions: [Position],
  code: Int,
) -> List<Position>? {
  var advanced = List<Position>()
  for i, (pattern, must_match) in patterns {
    advanced.push(pattern.advance(positions[i], code))
    if must_match and advanced[i].is_empty() { return none }
  }

  advanced
}

// Returns whether a text that ends at these positions matches just the patterns that it has to.
pub fn are_met(patterns: [(Pattern, Bool)], positions: [Position]) -> Bool {
  for i, (_, must_match) in patterns {
    if is_match(positions[i]) != must_match { return false }
  }

  true
}
