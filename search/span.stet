// The texts between two others, and how to stay among them while one is spelled.

import ../model/pattern_syntax { CodeRange, last_code }

// The texts that sort after `floor` and before `ceiling`.
pub data Span { floor: Text? = none, ceiling: Text? = none }

pub type End = first | last

pub fn Span.has(self, text: Str) -> Bool {
  not (@floor is some(limit) and text <= limit) and not (@ceiling is some(limit) and text >= limit)
}

// Returns the texts that are in both spans.
pub fn Span.overlap(self, other: Span) -> Span {
  Span {
    floor: [@floor, other.floor].filter_map(limit => limit).max(),
    ceiling: [@ceiling, other.ceiling].filter_map(limit => limit).min(),
  }
}

// The start of a text in a span, with a footing from before each character and one from after the
// last, so that it can be taken back.
pub type Trail { span: read Span, pub readonly text: Text = "", footings: List<Footing> = [] }

// Where a walk has got to, and the chance that it did. While its text is the start of the floor or
// the ceiling, that limits the `codes` of the next character. The characters that have led nowhere
// are then taken out of those too.
pub data Footing {
  junction: Size,
  chance: F64,
  is_on_floor: Bool,
  is_on_ceiling: Bool,
  codes: CodeRange,
}

pub const any_code = CodeRange { first: 0, last: last_code }

// Starts at junction 0.
pub fn Trail.new(span: Span) -> Trail {
  var trail = Trail { span }
  trail.add_footing(0, 1.0, span.floor is not none, span.ceiling is not none)
  trail
}

// Returns none once the trail has turned back from its start.
pub fn Trail.here(self) -> Footing? { @footings.last() }

// In characters.
pub fn Trail.length(self) -> Size { @footings.size - 1 }

// Returns whether the text is in the span as it stands.
pub fn Trail.may_end(self) -> Bool {
  here = @footings[@length()]
  not here.is_on_floor and not (here.is_on_ceiling and @text.size == @span.ceiling?.size)
}

// `chance` is that of the whole text so far.
pub fn Trail.go_on(edit self, char: Char, junction: Size, chance: F64) {
  here = @footings[@length()]
  is_on_floor = here.is_on_floor and code_at(@span.floor, @text.size) == Int(char)
  is_on_ceiling = here.is_on_ceiling and code_at(@span.ceiling, @text.size) == Int(char)
  @text.push_char(char)
  @add_footing(junction, chance, is_on_floor, is_on_ceiling)
}

// Takes back the last character. If it followed a limit, it's ruled out there from now on.
pub fn Trail.turn_back(edit self) {
  lost = @footings.pop() else return
  _ = @text.pop()
  if lost.is_on_limit() and edit @footings.last() is some(before) {
    if lost.is_on_floor { before.codes.first += 1 } else { before.codes.last -= 1 }
  }
}

pub fn Footing.is_on_limit(self) -> Bool { @is_on_floor or @is_on_ceiling }

// Any character can follow the whole floor, and none the whole ceiling.
fn Trail.add_footing(
  edit self,
  junction: Size,
  chance: F64,
  is_on_floor: Bool,
  is_on_ceiling: Bool,
) {
  first = if is_on_floor { code_at(@span.floor, @text.size) else 0 } else { 0 }
  last = if is_on_ceiling { code_at(@span.ceiling, @text.size) else -1 } else { last_code }
  codes = CodeRange { first, last }
  @footings.push(Footing { junction, chance, is_on_floor, is_on_ceiling, codes })
}

fn code_at(limit: Str?, at: Size) -> Int? { Int((try (try limit).decode_char(at)).0) }
