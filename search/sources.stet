// Where the candidates for a text or a flag come from. They still have to be tested against its
// needs.

import random { Rng }
import ../model/dates { date_pattern, timestamp_pattern }
import ../model/pattern { Pattern }
import ../model/record { Value }
import ../rules/quality { Catalog }
import ./budget { Budget, Spent }
import ./edge { Edge, longest_inside }
import ./puzzle { Need, Puzzle, Unknown, required_form }
import ./session { Session }
import ./span { End, Span }
import ./speller { Speller, Spelling }

// A check digit lets one draw in ten through, so this many all but never miss.
pub const max_draws = 240

// A walk through a pattern favors its short branches, such as "none" in none|\d{6}. A text only
// isn't favored if it's this unlikely.
const unlikely = 0.002

pub data Candidate { value: Value, is_favored: Bool }

// For a flag, or a text that's in no order.
pub type Source = choices(List<Value>) | spelled(Speller)

// For a text that's in order, and so has to be found within a span.
pub type OrderedSource = sorted(List<Text>) | spelled(Speller)

// The rows of a list have the same needs, so they share a source, even if their forms or their
// spans differ.
pub type Sources {
  unordered: Map<Demand, Source> = Map(),
  ordered: Map<Demand, OrderedSource> = Map(),
}

data Demand { is_flag: Bool, is_identifier: Bool, has_form: Bool, needs: List<Need> }

pub fn Sources.new() -> Sources { Sources {} }

pub fn Sources.unordered_for(
  edit self,
  puzzle: Puzzle,
  unknown: Unknown,
  edit budget: Budget,
) -> edit Source fails Spent {
  demand = demand_of(unknown)
  edit source = @unordered.get_or_insert_by(demand, () => Source(puzzle, demand, edit budget))
  if edit source is :spelled(speller) { apply_form(edit speller, unknown) }
  source
}

pub fn Sources.ordered_for(
  edit self,
  puzzle: Puzzle,
  unknown: Unknown,
  edit budget: Budget,
) -> edit OrderedSource fails Spent {
  demand = demand_of(unknown)
  edit source = @ordered.get_or_insert_by(demand, () => OrderedSource(puzzle, demand, edit budget))
  if edit source is :spelled(speller) { apply_form(edit speller, unknown) }
  source
}

// `favored` is all that an unknown's draws came to. Later texts with its needs are picked from
// those, and not spelled again. That won't do for identifiers, which use their values up, or for
// values that were drawn in one form.
pub fn Sources.reuse(edit self, unknown: Unknown, favored: [Value]) {
  if unknown.is_identifier or required_form(unknown.needs) is not none or favored.is_empty() {
    return
  }

  @unordered[demand_of(unknown)] = :choices(favored)
}

fn demand_of(unknown: Unknown) -> Demand {
  Demand {
    is_flag: unknown.domain is :flag,
    is_identifier: unknown.is_identifier,
    has_form: required_form(unknown.needs) is not none,
    needs: unknown.needs.filter(need => need.quality is not :form(_)),
  }
}

fn apply_form(edit speller: Speller, unknown: Unknown) {
  if required_form(unknown.needs) is some(form) { speller.set_form(form) }
}

// A source has its own copy of a list or of patterns, and pays for it.
fn Source.new(puzzle: Puzzle, demand: Demand, edit budget: Budget) -> Source {
  if demand.is_flag { return :choices([:flag(false), :flag(true)]) }
  values =
    puzzle.choices(demand.needs) else return :spelled(speller_for(puzzle, demand, edit budget))
  budget.spend(values.size)
  :choices(values.keys().filter(each => each is :text(_)))
}

// `draws` counts the earlier draws for this unknown. Returns none when there are no more to try.
pub fn Source.draw(edit self, draws: Size, edit session: Session) -> Candidate? {
  match edit self {
    :choices(values) => {
      if draws >= values.size { return none }
      Candidate { value: draw_choice(edit values, draws, edit session.rng), is_favored: false }
    }
    :spelled(speller) => spell(edit speller, Span {}, draws, edit session)
  }
}

// The first `draws` values are those that have been tried, and this one joins them.
fn draw_choice(edit values: List<Value>, draws: Size, edit rng: Rng) -> Value {
  values.swap(draws, rng.between(draws, values.size - 1))
  values[draws]
}

fn OrderedSource.new(puzzle: Puzzle, demand: Demand, edit budget: Budget) -> OrderedSource {
  values =
    puzzle.choices(demand.needs) else return :spelled(speller_for(puzzle, demand, edit budget))
  budget.spend(values.size)
  var texts = List<Text>()
  for value in values {
    if value is :text(text) and puzzle.meets(value, demand.needs) { texts.push(text) }
  }

  :sorted(texts.sorted())
}

// As `Source.draw`, but within the span.
pub fn OrderedSource.draw(edit self, span: Span, draws: Size, edit session: Session) -> Candidate? {
  match edit self {
    :sorted(texts) => {
      if draws >= max_draws { return none }
      Candidate { value: :text(try session.rng.choice(in_span(texts, span))), is_favored: false }
    }
    :spelled(speller) => spell(edit speller, span, draws, edit session)
  }
}

// Returns the first or the last text in the span, for an edge inside `limit`.
pub fn OrderedSource.outermost(
  edit self,
  end: End,
  span: Span,
  limit: read Edge?,
  edit budget: Budget,
) -> Text? {
  match edit self {
    :sorted(texts) if end is :first => in_span(texts, span).first()
    :sorted(texts) => in_span(texts, span).last()
    :spelled(speller) => speller.outermost(end, span, longest_inside(limit, speller), edit budget)
  }
}

fn in_span(sorted: [Text], span: Span) -> [Text] {
  start = if span.floor is some(floor) { sorted.partition_point(text => text <= floor) } else { 0 }
  rest = sorted[start..]
  rest[..rest.partition_point(text => span.has(text))]
}

fn spell(edit speller: Speller, span: Span, draws: Size, edit session: Session) -> Candidate? {
  if draws >= max_draws { return none }
  drawn = try speller.draw(span, draws < max_draws / 2, edit session.rng, edit session.budget)

  // In a form with few texts, all are likely, and yet none need be favored.
  is_favored = drawn.chance > max(unlikely, 1.5 * speller.even_chance)
  Candidate { value: :text(drawn.text), is_favored }
}

fn speller_for(puzzle: Puzzle, demand: Demand, edit budget: Budget) -> Speller {
  spelling = spelling_for(puzzle.catalog, demand.needs)
  budget.spend(spelling.patterns.sum(((pattern, _)) => pattern.size()))
  Speller(spelling)
}

pub fn spelling_for(catalog: Catalog, needs: [Need]) -> Spelling {
  var spelling = Spelling {}
  for Need { quality, holds } in needs {
    match quality {
      :min_length(n) if holds => spelling.min_length = max(spelling.min_length, n)
      :min_length(n) => spelling.max_length = min(spelling.max_length, n - 1)
      :max_length(n) if holds => spelling.max_length = min(spelling.max_length, n)
      :max_length(n) => spelling.min_length = max(spelling.min_length, n + 1)
      :matches(index) => spelling.patterns.push((catalog.patterns[index], holds))
      :before(limit) => spelling.patterns.push((Pattern.before(limit), holds))
      :after(limit) => spelling.patterns.push((Pattern.after(limit), holds))
      :luhn if holds => spelling.patterns.push((only_digits, true))
      :date if holds => spelling.patterns.push((date_pattern, true))
      :timestamp => spelling.patterns.push((timestamp_pattern, holds))
      :form(_) => {}  // It's set before each text is drawn.
      // Most draws meet these, so testing each is enough.
      :luhn | :date | :listed(_) | :max_places(_) => {}
    }
  }

  spelling
}

const only_digits = Pattern.parse("[0-9]+") catch _ { panic("the pattern is valid") }
