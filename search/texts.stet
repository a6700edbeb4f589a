// Invents texts and flags.

import random { Rng }
import ../model/dates { date_pattern, timestamp_pattern }
import ../model/pattern { Pattern }
import ../model/record { Value }
import ../rules/quality { Catalog }
import ./budget { Budget, Spent }
import ./puzzle { Group, Need, Puzzle, Unknown, required_form }
import ./session { Draft, Session }
import ./span { End, Span }
import ./speller { Speller, Spelling }
import ./work { is_paid }

// A check digit lets one draw in ten through, so this many all but never miss.
const max_draws = 240

// A walk through a pattern favors its short branches, such as "none" in none|\d{6}. So a text is
// only taken at once if it's this unlikely. Otherwise one is picked evenly from up to
// `max_favored`.
const unlikely = 0.002
const max_favored = 40

// Between two close neighbors every text is likely, and there may be thousands of such places. So
// there, one is picked after this many favored draws, whether or not they differ.
const max_favored_between = 6

data Candidate { value: Value, is_favored: Bool }

// Where candidates come from. They still have to be tested against the needs. A list is `sorted`
// for texts that are in order.
type Source = choices(List<Value>) | sorted(List<Text>) | spelled(Speller)

// The rows of a list have the same needs, so they share a source, even if their forms or their
// spans differ.
pub data Sources { known: Map<Demand, Source> = Map() }

data Demand {
  is_flag: Bool,
  is_identifier: Bool,
  is_ordered: Bool,
  has_form: Bool,
  needs: List<Need>,
}

// Adds as many of the group's texts and flags to the draft as it can.
pub fn fill(edit session: Session, edit sources: Sources, edit draft: Draft, group: Group) {
  claim is_paid(old session.budget, session.budget)
  claim session.budget.left <= old session.budget.left

  puzzle = session.puzzle
  for index in group.unknowns {
    invariant is_paid(old session.budget, session.budget)

    unknown = puzzle.unknowns[index]
    if unknown.is_numeric() or draft.values.has(index) { continue }
    value = invent(edit session, edit sources, draft, index) else continue
    draft.set(puzzle, index, value)
  }
}

// Returns a value that's free and meets the unknown's needs, or none. A text that's in order has a
// span.
pub fn invent(
  edit session: Session,
  edit sources: Sources,
  draft: Draft,
  index: Size,
  span: Span? = none,
) -> Value? {
  claim is_paid(old session.budget, session.budget)
  claim session.budget.left <= old session.budget.left

  puzzle = session.puzzle
  unknown = puzzle.unknowns[index]
  edit source = sources.source_of(puzzle, unknown, span is not none, edit session.budget)
  is_between = span is some(limits) and limits.floor is not none and limits.ceiling is not none
  var favored = List<Value>(), draws = 0, favored_draws = 0
  while favored.size < max_favored and not (is_between and favored_draws == max_favored_between) {
    decreases session.budget.left

    session.budget.spend(1)
    Candidate { value, is_favored } = source.draw(span else Span {}, draws, edit session) else break
    draws += 1
    if not session.allows(draft, index, value) { continue }
    if not is_favored { return value }
    _ = favored.push_unique(value)
    favored_draws += 1
  }

  // Only identifiers use their values up, so any other text can be picked from the same ones,
  // unless they were for one form.
  if not unknown.is_identifier and required_form(unknown.needs) is none and not favored.is_empty() {
    source = :choices(favored)
  }

  session.rng.choice(favored)
}

// Returns the first text above `limit`, or the last below it, that an ordered unknown could have.
// If very many in a row are refused, it returns the last of those, which is still a true limit.
pub fn outermost(
  edit session: Session,
  edit sources: Sources,
  draft: Draft,
  index: Size,
  end: End,
  limit: Str?,
  length: Size,
) -> Text? {
  claim is_paid(old session.budget, session.budget)
  claim session.budget.left <= old session.budget.left

  puzzle = session.puzzle
  edit source = sources.source_of(puzzle, puzzle.unknowns[index], true, edit session.budget)

  // A source's texts suit its patterns already, and matching a long one again would be slow.
  untested = puzzle.unknowns[index].needs.filter(need => need.quality is not :matches(_))
  var reached: Text? = limit
  for _ in 0..max_draws {
    session.budget.spend(1)
    span = if end is :first { Span { floor: reached } } else { Span { ceiling: reached } }
    text = try source.outermost(end, span, length, edit session)
    value = Value.text(text)
    if session.is_free(draft, index, value) and puzzle.meets(value, untested) { return text }
    reached = text
  }

  reached
}

fn Source.outermost(edit self, end: End, span: Span, length: Size, edit session: Session) -> Text? {
  match edit self {
    :choices(_) => panic("an ordered text's list is sorted")
    :sorted(texts) => if end is :first {
      in_span(texts, span).first()
    } else {
      in_span(texts, span).last()
    }
    :spelled(speller) => speller.outermost(end, span, length, edit session.budget)
  }
}

fn Sources.source_of(
  edit self,
  puzzle: Puzzle,
  unknown: Unknown,
  is_ordered: Bool,
  edit budget: Budget,
) -> edit Source fails Spent {
  form = required_form(unknown.needs)
  demand = Demand {
    is_flag: unknown.domain is :flag,
    is_identifier: unknown.is_identifier,
    is_ordered,
    has_form: form is not none,
    needs: unknown.needs.filter(need => need.quality is not :form(_)),
  }

  edit source = @known.get_or_insert_by(demand, () => source_for(puzzle, demand, edit budget))
  if form is some(marks) and edit source is :spelled(speller) { speller.set_form(marks) }
  source
}

// `draws` counts the earlier draws for this unknown. Returns none when there are no more to try.
fn Source.draw(edit self, span: Span, draws: Size, edit session: Session) -> Candidate? {
  match edit self {
    :choices(values) => {
      if draws >= values.size { return none }
      Candidate { value: draw_choice(edit values, draws, edit session.rng), is_favored: false }
    }
    :sorted(texts) => {
      if draws >= max_draws { return none }
      Candidate { value: :text(try session.rng.choice(in_span(texts, span))), is_favored: false }
    }
    :spelled(speller) => {
      if draws >= max_draws { return none }
      drawn = try speller.draw(span, draws < max_draws / 2, edit session.rng, edit session.budget)

      // In a form with few texts, all are likely, and yet none need be favored.
      is_favored = drawn.chance > max(unlikely, 1.5 * speller.even_chance)
      Candidate { value: :text(drawn.text), is_favored }
    }
  }
}

// The first `draws` values are those that have been tried, and this one joins them.
fn draw_choice(edit values: List<Value>, draws: Size, edit rng: Rng) -> Value {
  values.swap(draws, rng.between(draws, values.size - 1))
  values[draws]
}

fn in_span(sorted: [Text], span: Span) -> [Text] {
  start = if span.floor is some(floor) { sorted.partition_point(text => text <= floor) } else { 0 }
  rest = sorted[start..]
  rest[..rest.partition_point(text => span.has(text))]
}

// A source has its own copy of a list or of patterns.
fn source_for(puzzle: Puzzle, demand: Demand, edit budget: Budget) -> Source {
  if demand.is_flag { return :choices([:flag(false), :flag(true)]) }
  if puzzle.choices(demand.needs) is some(values) {
    budget.spend(values.size)
    if not demand.is_ordered {
      return :choices(values.keys().filter(each => each is :text(_)))
    }

    var texts = List<Text>()
    for value in values {
      if value is :text(text) and puzzle.meets(value, demand.needs) { texts.push(text) }
    }

    return :sorted(texts.sorted())
  }

  spelling = spelling_for(puzzle.catalog, demand.needs)
  budget.spend(spelling.patterns.sum(((pattern, _)) => pattern.size()))
  :spelled(Speller(spelling))
}

pub fn spelling_for(catalog: Catalog, needs: [Need]) -> Spelling {
  var spelling = Spelling {}
  for Need { quality, holds } in needs {
    match quality {
      :min_length(n) if holds => spelling.min_length = max(spelling.min_length, n)
      :min_length(n) => spelling.max_length = min(spelling.max_length, n - 1)
      :max_length(n) if holds => spelling.max_length = min(spelling.max_length, n)
      :max_length(n) => spelling.min_length = max(spelling.min_length, n + 1)
      :matches(index) => spelling.patterns.push((catalog.patterns[index], holds))
      :before(limit) => spelling.patterns.push((Pattern.before(limit), holds))
      :after(limit) => spelling.patterns.push((Pattern.after(limit), holds))
      :luhn if holds => spelling.patterns.push((only_digits, true))
      :date if holds => spelling.patterns.push((date_pattern, true))
      :timestamp => spelling.patterns.push((timestamp_pattern, holds))
      :form(_) => {}  // It's set before each text is drawn.
      // Most draws meet these, so testing each is enough.
      :luhn | :date | :listed(_) | :max_places(_) => {}
    }
  }

  spelling
}

pub fn text_of(value: Value) -> Text {
  :text(text) = value else panic("only texts precede each other")
  text
}

const only_digits = Pattern.parse("[0-9]+") catch _ { panic("the pattern is valid") }
