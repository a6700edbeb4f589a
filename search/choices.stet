// The values that a list or some patterns leave a number or a date, as its cell counts them.

import big { Integer }
import ../model/dates { day_count }
import ./arithmetic { units_of }
import ./budget { Budget }
import ./calendar { Calendar }
import ./network { Bounds, is_less }
import ./puzzle { Need, Puzzle, Unknown, required_list }
import ./sources { spelling_for }
import ./work { is_paid }

pub type Choices = sorted(List<Integer>) | days(Calendar)

// Returns the ranks of the choices within the bounds, from the first to just past the last.
pub fn Choices.ranks(self, bounds: Bounds) -> (Int, Int) {
  match self {
    :sorted(values) => (
      values.partition_point(value => is_less(value, bounds.low)),
      values.partition_point(value => not is_less(bounds.high, value)),
    )
    :days(calendar) => {
      (before, has_last) = calendar.locate(day_in(bounds.high))
      (calendar.locate(day_in(bounds.low)).0, before + if has_last { 1 } else { 0 })
    }
  }
}

// Returns the first and the last of them, or none if there are none.
pub fn Choices.narrowed(self, bounds: Bounds) -> Bounds? {
  (first, end) = @ranks(bounds)
  if first < end { Bounds { low: @at(first), high: @at(end - 1) } } else { none }
}

pub fn Choices.at(self, rank: Int) -> Integer {
  match self {
    :sorted(values) => values[rank]
    :days(calendar) => Integer.from_int(calendar.day(rank))
  }
}

fn day_in(units: Integer) -> Int { units.to_int() else panic("a day is within its bounds") }

// What decides an unknown's choices. `list` is a position in the catalog.
data Reading { list: Size?, patterns: List<Need>, is_date: Bool, places: Size }

// Many unknowns may have the same choices, so they share them.
pub type KnownChoices { known: Map<Reading, Frozen<Choices>?> = Map() }

pub fn KnownChoices.new() -> KnownChoices { KnownChoices {} }

// Returns none if no list or pattern rules out any of the unknown's values.
pub fn KnownChoices.of(
  edit self,
  puzzle: Puzzle,
  unknown: Unknown,
  edit budget: Budget,
) -> Frozen<Choices>? {
  claim is_paid(old budget, budget)
  claim budget.left <= old budget.left

  is_date = unknown.domain is :date
  patterns = unknown.needs.filter(need => is_date and need.quality is :matches(_))
  key = Reading { list: required_list(unknown.needs), patterns, is_date, places: unknown.places }
  if key.list is none and patterns.is_empty() { return none }
  if not @known.has(key) {
    @known[key] = if key.list is some(list) {
      Frozen.of(listed(puzzle, unknown, list, patterns))
    } else {
      calendar = Calendar(spelling_for(puzzle.catalog, patterns).patterns, edit budget)
      if calendar.count() < day_count { Frozen.of(Choices.days(calendar)) } else { none }
    }
  }

  @known[key]
}

fn listed(puzzle: Puzzle, unknown: Unknown, list: Size, patterns: [Need]) -> Choices {
  allowed = puzzle.catalog.lists[list].filter(value => puzzle.meets(value, patterns))
  var sorted = allowed.filter_map(value => units_of(unknown, value))
  sorted.sort_with((a, b) => is_less(a, b))
  :sorted(sorted)
}
