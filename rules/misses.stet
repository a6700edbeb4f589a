// What a near rule keeps of the checks that missed. Its entries are read from the same facts that
// the search is given, so the search can't know more of a miss than the list says.

import ../model/dates { day_of }
import ../model/exact { Exact }
import ../model/form { form_of }
import ../model/gap { size_between }
import ../model/record { Record, Value }
import ../model/selector { Place }
import ./facts { Amount, Fact, Reason, constant, day_at, gather, number_at }
import ./language { NearMiss }
import ./rulebook { Formula }

// One rule's misses, in the order of its verdicts. A rule that isn't near has none.
pub type Misses {
  rule: Text,
  is_near: Bool,
  found: List<Reason> = [],
  shared: List<List<Reason>> = [],
}

pub fn Misses.new(rule: Str, is_near: Bool) -> Misses { Misses { rule, is_near } }

pub fn Misses.mark(self) -> Size { @found.size }

// Forgets what was noted since `mark`, for parts whose failure doesn't fail the rule.
pub fn Misses.forget(edit self, mark: Size) { @found.truncate(mark) }

// Sets aside what was noted since `mark`, so that it can be repeated without being copied.
pub fn Misses.share(edit self, mark: Size) -> Reason? {
  if @found.size == mark { return none }
  @shared.push(@found.split_off(mark))
  :shared(@shared.size - 1)
}

pub fn Misses.repeat(edit self, shared: Reason?) {
  if shared is some(reason) { @found.push(reason) }
}

// Notes a check that failed on the value at `place`.
pub fn Misses.note_value(edit self, record: Record, place: Place) {
  if @is_near and place.found() is some(node) and record.values[node] is :text(text) {
    @found.push(:fact(:quality(node, :form(form_of(text)), true)))
  }
}

// Notes a side of a comparison that has no gap.
pub fn Misses.note_formula(edit self, record: Record, formula: Formula, here: Place) {
  if not @is_near { return }
  match formula {
    :field(path) | :days(path) => @note_value(record, path.select(record, here)[0])
    :combine(left, _, right) => {
      @note_formula(record, left, here)
      @note_formula(record, right, here)
    }
    :constant(_) | :sum(_) | :count(_) => {}
  }
}

// Notes a comparison of two numbers that failed.
pub fn Misses.note_gap(edit self, left: Amount, right: Amount, here: Place) {
  if not @is_near { return }
  size = size_between(left.value, right.value)
  @found.push(:fact(:gap(left.operand, right.operand, size, here)))
}

// Notes a comparison of two fields that failed. Either may be missing.
pub fn Misses.note_pair(edit self, record: Record, left: Size?, right: Size?, here: Place) {
  if not @is_near { return }
  if left is some(a) and right is some(b) {
    if number_at(record, a) is some(first) and number_at(record, b) is some(second) {
      return @note_gap(first, second, here)
    }

    if day_at(record, a) is some(first) and day_at(record, b) is some(second) {
      return @note_gap(first, second, here)
    }

    if [a, b].all(node => has_date_form(record.values[node])) {
      for node in [a, b] { @note_if_impossible(record, node) }
    }
  }

  for node in [left, right] { @note_value(record, Place { node: node else continue }) }
}

// Notes a value that's on the wrong side of a limit that's a text.
pub fn Misses.note_limit(edit self, record: Record, node: Size, limit: Str) {
  if not @is_near { return }
  if day_of(:text(limit)) is some(day) {
    if day_at(record, node) is some(value) {
      return @note_gap(value, constant(Exact.from_int(day)), Place { node })
    }

    if has_date_form(record.values[node]) { @note_if_impossible(record, node) }
  }

  @note_value(record, Place { node })
}

// An impossible date mustn't become a real one, or a miss with forms would become one with a gap.
fn Misses.note_if_impossible(edit self, record: Record, node: Size) {
  if day_of(record.values[node]) is none { @found.push(:fact(:quality(node, :date, false))) }
}

fn has_date_form(value: Value) -> Bool { value is :text(text) and form_of(text) == "9999-99-99" }

// Adds what the misses keep.
pub fn Misses.add_facts(self, edit facts: List<Fact>) {
  var shared = copy @shared
  gather(@found, edit shared, edit facts)
}

pub fn Misses.entries(self, record: Record) -> List<NearMiss> {
  var entries = List<NearMiss>()
  @add_entries(record, @found, edit entries)
  entries
}

// allow(may-not-terminate): A shared list only names earlier ones.
fn Misses.add_entries(self, record: Record, reasons: [Reason], edit entries: List<NearMiss>) {
  for reason in reasons {
    match reason {
      :fact(:quality(node, :form(form), _)) => {
        entries.push(NearMiss { rule: @rule, path: record.path(node), kept: :form(form) })
      }
      :fact(:gap(_, _, size, place)) => {
        entries.push(NearMiss { rule: @rule, path: place.path(record), kept: :gap(size) })
      }
      :fact(_) => {}
      :shared(index) => @add_entries(record, @shared[index], edit entries)
    }
  }
}
