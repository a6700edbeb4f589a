// Invents texts and flags.

import random { Rng }
import ../model/pattern { Pattern }
import ../model/record { Value }
import ../model/timestamp { timestamp_pattern }
import ../rules/quality { Catalog }
import ./budget { Budget }
import ./puzzle { Group, Need, Puzzle, required_form }
import ./session { Draft, Session }
import ./speller { Span, Speller, Spelling }
import ./work { is_paid }

// A check digit lets one draw in ten through, so this many all but never miss.
const max_draws = 240

// A walk through a pattern favors its short branches, such as "none" in none|\d{6}. So a text is
// only taken at once if it's this unlikely. Otherwise one is picked evenly from up to
// `max_favored`.
const unlikely = 0.002
const max_favored = 40

data Candidate { value: Value, is_favored: Bool }

// Where candidates come from. They still have to be tested against the needs. A list is `sorted`
// for texts that are in order.
type Source = choices(List<Value>) | sorted(List<Text>) | spelled(Speller)

// The rows of a list have the same needs, so they share a source, even if their forms or their
// spans differ.
pub data Sources { known: Map<Demand, Source> = Map() }

data Demand {
  is_flag: Bool,
  is_identifier: Bool,
  is_ordered: Bool,
  has_form: Bool,
  needs: List<Need>,
}

// Adds as many of the group's texts and flags to the draft as it can.
pub fn fill(edit session: Session, edit sources: Sources, edit draft: Draft, group: Group) {
  claim is_paid(old session.budget, session.budget)
  claim session.budget.left <= old session.budget.left

  puzzle = session.puzzle
  for index in group.unknowns {
    invariant is_paid(old session.budget, session.budget)

    unknown = puzzle.unknowns[index]
    if unknown.is_numeric() or draft.values.has(index) { continue }
    value = invent(edit session, edit sources, draft, index, unknown.needs) else continue
    draft.set(puzzle, index, value)
  }
}

// Returns a value that's free and meets `needs`, or none. A text that's in order has a span.
pub fn invent(
  edit session: Session,
  edit sources: Sources,
  draft: Draft,
  index: Size,
  needs: [Need],
  span: Span? = none,
) -> Value? {
  claim is_paid(old session.budget, session.budget)
  claim session.budget.left <= old session.budget.left

  puzzle = session.puzzle
  unknown = puzzle.unknowns[index]
  (is_flag, is_identifier) = (unknown.kind is :bool, unknown.is_identifier)
  form = required_form(needs)
  others = needs.filter(need => need.quality is not :form(_))
  demand = Demand {
    is_flag,
    is_identifier,
    is_ordered: span is not none,
    has_form: form is not none,
    needs: others,
  }

  edit source = sources.known.get_or_insert_by(demand, () => {
    source_for(puzzle, demand, edit session.budget)
  })

  if form is some(marks) and edit source is :spelled(speller) { speller.set_form(marks) }

  var favored = List<Value>(), draws = 0
  while favored.size < max_favored {
    decreases session.budget.left

    session.budget.spend(1)
    Candidate { value, is_favored } = source.draw(span else Span {}, draws, edit session) else break
    draws += 1
    if not (session.is_free(draft, index, value) and puzzle.meets(value, needs)) { continue }
    if not is_favored { return value }
    _ = favored.push_unique(value)
  }

  // Only identifiers use their values up, so any other text can be picked from the same ones,
  // unless they were for one form.
  if not is_identifier and form is none and not favored.is_empty() { source = :choices(favored) }
  session.rng.choice(favored)
}

// `draws` counts the earlier draws for this unknown. Returns none when there are no more to try.
fn Source.draw(edit self, span: Span, draws: Size, edit session: Session) -> Candidate? {
  match edit self {
    :choices(values) => {
      if draws >= values.size { return none }
      Candidate { value: draw_choice(edit values, draws, edit session.rng), is_favored: false }
    }
    :sorted(texts) => {
      if draws >= max_draws { return none }
      Candidate { value: :text(try session.rng.choice(in_span(texts, span))), is_favored: false }
    }
    :spelled(speller) => {
      if draws >= max_draws { return none }
      drawn = try speller.draw(span, draws < max_draws / 2, edit session.rng, edit session.budget)

      // In a form with few texts, all are likely, and yet none need be favored.
      is_favored = drawn.chance > max(unlikely, 1.5 * speller.even_chance)
      Candidate { value: :text(drawn.text), is_favored }
    }
  }
}

// The first `draws` values are those that have been tried, and this one joins them.
fn draw_choice(edit values: List<Value>, draws: Size, edit rng: Rng) -> Value {
  values.swap(draws, rng.between(draws, values.size - 1))
  values[draws]
}

fn in_span(sorted: [Text], span: Span) -> [Text] {
  rest = sorted[sorted.partition_point(text => not Span { floor: span.floor }.has(text))..]
  rest[..rest.partition_point(text => span.has(text))]
}

// A source has its own copy of a list or of patterns.
fn source_for(puzzle: Puzzle, demand: Demand, edit budget: Budget) -> Source {
  if demand.is_flag { return :choices([:flag(false), :flag(true)]) }
  if puzzle.choices(demand.needs) is some(values) {
    budget.spend(values.size)
    if not demand.is_ordered {
      return :choices(values.keys().filter(each => each is :text(_)))
    }

    var texts = List<Text>()
    for value in values {
      if value is :text(text) and puzzle.meets(value, demand.needs) { texts.push(text) }
    }

    return :sorted(texts.sorted())
  }

  spelling = spelling_for(puzzle.catalog, demand.needs)
  budget.spend(spelling.patterns.sum(((pattern, _)) => pattern.size()))
  :spelled(Speller(spelling))
}

fn spelling_for(catalog: Catalog, needs: [Need]) -> Spelling {
  var spelling = Spelling {}
  for Need { quality, holds } in needs {
    match quality {
      :min_length(n) if holds => spelling.min_length = max(spelling.min_length, n)
      :min_length(n) => spelling.max_length = min(spelling.max_length, n - 1)
      :max_length(n) if holds => spelling.max_length = min(spelling.max_length, n)
      :max_length(n) => spelling.min_length = max(spelling.min_length, n + 1)
      :matches(index) => spelling.patterns.push((catalog.patterns[index], holds))
      :before(limit) => spelling.patterns.push((Pattern.before(limit), holds))
      :after(limit) => spelling.patterns.push((Pattern.after(limit), holds))
      :luhn if holds => spelling.patterns.push((only_digits, true))
      :timestamp => spelling.patterns.push((timestamp_pattern, holds))
      :form(_) => {}  // It's set before each text is drawn.
      // Most draws meet these, so testing each is enough.
      :luhn | :date | :listed(_) | :max_places(_) => {}
    }
  }

  spelling
}

const only_digits = Pattern.parse("[0-9]+") catch _ { panic("the pattern is valid") }
