// A slow and plain reading of the rules, which shares no code with the package. It knows only the
// patterns that worlds.tests draws, and no escapes in paths.

import big { Integer }
import json { Tree }
import standin { Check, GapSize, NearMiss, Relation, Rule, Term, Verdict }
import time { Date }

pub type Names = List<Text>

data Fraction { top: Integer, bottom: Integer }

pub fn plain_verdicts(record: Tree, rules: [Rule]) -> List<Verdict> {
  rules.flat_map(rule => select(record, [], rule.at).map(here => {
    Verdict { rule: rule.name, path: pointer(here), passed: passes(record, here, rule.check) }
  }))
}

pub fn pointer(names: Names) -> Text { names.map(name => "/{name}").join("") }

pub fn child_names(value: Tree?) -> List<Text> {
  match value {
    some(:list(items)) => List.filled_by(items.size, i => "{i}")
    some(:object(fields)) => fields.names
    else => []
  }
}

pub fn look_up(value: Tree, names: [Text]) -> Tree? {
  [name, ..] = names else return value
  if value is :list(items) { return look_up(try items.get(try name.to_int()), names[1..]) }
  look_up(try value.get(name), names[1..])
}

pub fn select(record: Tree, here: Names, path: Str) -> List<Names> {
  var places: List<Names> = [if path.starts_with("/") { [] } else { here }]
  for part in path.split('/').filter(each => not each.is_empty()) {
    places = places.flat_map(place => step(record, place, part))
  }

  places
}

fn step(record: Tree, place: Names, part: Str) -> List<Names> {
  if part == ".." { return [copy place[..max(place.size - 1, 0)]] }
  if part == "*" {
    return child_names(look_up(record, place)).map(name => place + [name])
  }

  [place + ["{part}"]]
}

fn single(record: Tree, here: Names, path: Str) -> Tree? {
  look_up(record, select(record, here, path)[0])
}

fn present(record: Tree, here: Names, path: Str) -> List<Tree> {
  found = select(record, here, path).filter_map(place => look_up(record, place))
  found.filter(value => value is not :null)
}

fn passes(record: Tree, here: Names, check: Check) -> Bool {
  value = look_up(record, here)
  match check {
    :present => value is not none | some(:null)
    :kind(kind) => value is some(found) and kind_name(found) == kind.name
    :min_length(limit) => length(value) is some(size) and size >= limit
    :max_length(limit) => length(value) is some(size) and size <= limit
    :max_places(places) => fraction(value) is some(f) and {
      f.top.mul_int(10.pow(places)).div_rem_floor(f.bottom)?.remainder == Integer.from_int(0)
    }
    :pattern(source) => value is some(:text(text)) and matches(source, text)
    :one_of(choices) => choices.any(choice => relates(value, :equal, choice))
    :date => day(value) is not none
    :luhn => value is some(:text(text)) and is_luhn(text)
    :less_than(limit) => relates(value, :less_than, limit)
    :at_most(limit) => relates(value, :at_most, limit)
    :at_least(limit) => relates(value, :at_least, limit)
    :greater_than(limit) => relates(value, :greater_than, limit)
    :compare(:field(a), relation, :field(b)) => {
      relates(single(record, here, a), relation, single(record, here, b))
    }
    :compare(left, relation, right) => {
      a = amount(record, here, left) else return false
      b = amount(record, here, right) else return false
      in_relation(a.top.mul(b.bottom).compare(b.top.mul(a.bottom)), relation)
    }
    :ascending(path) => {
      found = present(record, here, path)
      for i in 1..found.size {
        if not relates(found[i - 1], :at_most, found[i]) { return false }
      }

      true
    }
    :unique(path) => {
      found = present(record, here, path)
      found.all(a => found.count(b => relates(a, :equal, b)) == 1)
    }
    :refers_to(path) => present(record, here, path).any(target => relates(value, :equal, target))
    :identifier => true
    :at(path, inner) => select(record, here, path).all(place => passes(record, place, inner))
    :all_of(checks) => checks.all(inner => passes(record, here, inner))
    :any_of(checks) => checks.any(inner => passes(record, here, inner))
    :none_of(checks) => not checks.any(inner => passes(record, here, inner))
    :when(condition, then) => not passes(record, here, condition) or passes(record, here, then)
  }
}

pub table kind_name(value: Tree) -> Str {
  :null      => "null"
  :bool(_)   => "bool"
  :number(_) => "number"
  :text(_)   => "text"
  :list(_)   => "list"
  :object(_) => "object"
}

fn length(value: Tree?) -> Int? {
  match value {
    some(:text(text)) => text.char_list().size
    some(:list(_)) | some(:object(_)) => child_names(value).size
    else => none
  }
}

fn matches(source: Str, text: Str) -> Bool {
  match source {
    "[0-9]+" => not text.is_empty() and text.bytes.all(byte => byte.is_digit())
    "a.*" => text.starts_with("a")
    "[ab]" => text == "a" or text == "b"
    else => panic("an unknown pattern")
  }
}

fn is_luhn(text: Str) -> Bool {
  if not matches("[0-9]+", text) { return false }
  var total = 0
  for i, byte in text.bytes {
    digit = Int(byte - '0')
    total += if (text.size - i) % 2 == 0 { [0, 2, 4, 6, 8, 1, 3, 5, 7, 9][digit] } else { digit }
  }

  total % 10 == 0
}

pub fn relates(left: Tree?, relation: Relation, right: Tree?) -> Bool {
  match (left else return false, right else return false) {
    (:number(a), :number(b)) => in_relation(a.compare(b) else panic("a huge number"), relation)
    (:text(a), :text(b)) => in_relation(if a == b { 0 } else if a > b { 1 } else { -1 }, relation)
    (:list(_), _) | (:object(_), _) | (_, :list(_)) | (_, :object(_)) => false
    (a, b) => relation == if a == b { :equal } else { :not_equal }
  }
}

fn in_relation(order: Int, relation: Relation) -> Bool {
  if order < 0 { return relation is :less_than | :at_most | :not_equal }
  if order > 0 { return relation is :greater_than | :at_least | :not_equal }
  relation is :equal | :at_most | :at_least
}

fn day(value: Tree?) -> Int? {
  :text(text) = try value else return none
  (try Date.parse(text)).day_number()
}

fn whole(n: Int) -> Fraction {
  Fraction { top: Integer.from_int(n), bottom: Integer.from_int(1) }
}

fn fraction(value: Tree?) -> Fraction? {
  :number(number) = try value else return none
  if number.source == "1e2" { return whole(100) }
  Fraction {
    top: try Integer.parse_decimal(number.source.replace(".", "")),
    bottom: Integer.from_int(10).pow((number.source.cut('.').1 else "").size),
  }
}

fn add(a: Fraction, b: Fraction, sign: Int) -> Fraction {
  top = a.top.mul(b.bottom).add(b.top.mul(a.bottom).mul_int(sign))
  Fraction { top, bottom: a.bottom.mul(b.bottom) }
}

fn amount(record: Tree, here: Names, term: Term) -> Fraction? {
  match term {
    :field(path) => fraction(single(record, here, path))
    :number(number) => fraction(:number(number))
    :count(path) => whole(present(record, here, path).size)
    :days(path) => whole(try day(single(record, here, path)))
    :sum(path) => {
      var total = whole(0)
      for value in present(record, here, path) { total = add(total, try fraction(value), 1) }
      total
    }
    :plus(a, b) => add(try amount(record, here, a), try amount(record, here, b), 1)
    :minus(a, b) => add(try amount(record, here, a), try amount(record, here, b), -1)
    :times(a, b) => {
      (x, y) = (try amount(record, here, a), try amount(record, here, b))
      Fraction { top: x.top.mul(y.top), bottom: x.bottom.mul(y.bottom) }
    }
  }
}

// Returns the paths that the rules mention, whatever the verdicts.
pub fn paths_read(record: Tree, rules: [Rule]) -> Set<Text> {
  places = rules.flat_map(rule => read_by_check(record, [], :at(rule.at, rule.check)))
  Set.of(places.map(place => pointer(place)))
}

fn read_by_check(record: Tree, here: Names, check: Check) -> List<Names> {
  match check {
    :compare(a, _, b) => read_by_term(record, here, a) + read_by_term(record, here, b)
    :ascending(path) | :unique(path) => select(record, here, path)
    :refers_to(path) => select(record, here, path) + [here]
    :at(path, inner) => select(record, here, path).flat_map(p => read_by_check(record, p, inner))
    :all_of(checks) | :any_of(checks) | :none_of(checks) => {
      checks.flat_map(inner => read_by_check(record, here, inner))
    }
    :when(a, b) => read_by_check(record, here, a) + read_by_check(record, here, b)
    else => [here]
  }
}

fn read_by_term(record: Tree, here: Names, term: Term) -> List<Names> {
  match term {
    :number(_) => []
    :field(path) | :sum(path) | :count(path) | :days(path) => select(record, here, path)
    :plus(a, b) | :minus(a, b) | :times(a, b) => {
      read_by_term(record, here, a) + read_by_term(record, here, b)
    }
  }
}

// Returns the places of the real dates that are a field of a compare, or that an ascending reads.
pub fn plain_compared_dates(record: Tree, rules: [Rule]) -> List<Names> {
  places = rules.flat_map(rule => compared_by(record, [], :at(rule.at, rule.check)))
  places.filter(place => is_plain_date(look_up(record, place)))
}

fn compared_by(record: Tree, here: Names, check: Check) -> List<Names> {
  match check {
    :compare(a, _, b) => {
      [a, b].flat_map(term => if term is :field(path) { select(record, here, path) } else { [] })
    }
    :ascending(path) => select(record, here, path)
    :at(path, inner) => select(record, here, path).flat_map(p => compared_by(record, p, inner))
    :all_of(checks) | :any_of(checks) | :none_of(checks) => {
      checks.flat_map(inner => compared_by(record, here, inner))
    }
    :when(a, b) => compared_by(record, here, a) + compared_by(record, here, b)
    else => []
  }
}

pub fn is_plain_date(value: Tree?) -> Bool { day(value) is not none }

// What the checks make of the values that they read.
data Roles { matched: List<Names> = [], categories: List<Names> = [] }

// Returns the places of the texts, numbers and bools that README.md calls identifiers.
pub fn plain_identifiers(record: Tree, rules: [Rule]) -> List<Names> {
  var roles = Roles {}, found = Set<Names>()
  for rule in rules { roles.note_check(record, [], :at(rule.at, rule.check)) }

  for rule in rules {
    for place in read_by_check(record, [], :at(rule.at, rule.check)) {
      value = look_up(record, place) else continue
      if value is :null | :list(_) | :object(_) { continue }
      if roles.matched.has(place) or (value is :text(_) and not roles.categories.has(place)) {
        found.add(place)
      }
    }
  }

  found.keys()
}

fn Roles.note_check(edit self, record: Tree, here: Names, check: Check) {
  match check {
    :identifier | :unique(_) | :refers_to(_) => @matched += read_by_check(record, here, check)
    :date | :one_of(_) => if passes(record, here, check) { @categories.push(here) }
    :less_than(limit) | :at_most(limit) | :at_least(limit) | :greater_than(limit) => {
      if limit is :text(_) { @note_check(record, here, :date) }
    }
    :compare(:field(a), relation, :field(b)) => {
      @note_pair(record, select(record, here, a)[0], relation, select(record, here, b)[0])
    }
    :compare(a, _, b) => for term in [a, b] { @note_term(record, here, term) }
    :ascending(path) => {
      places = select(record, here, path).filter(place => passes(record, place, :present))
      for i in 1..places.size { @note_pair(record, places[i - 1], :at_most, places[i]) }
    }
    :at(path, inner) => for place in select(record, here, path) {
      @note_check(record, place, inner)
    }
    :all_of(checks) | :any_of(checks) | :none_of(checks) => {
      for inner in checks { @note_check(record, here, inner) }
    }
    :when(a, b) => for inner in [a, b] { @note_check(record, here, inner) }
    :present
      | :kind(_)
      | :min_length(_)
      | :max_length(_)
      | :max_places(_)
      | :pattern(_)
      | :luhn => {}
  }
}

fn Roles.note_pair(edit self, record: Tree, left: Names, relation: Relation, right: Names) {
  values = [look_up(record, left), look_up(record, right)]
  if relation is :equal | :not_equal {
    if values.all(value => relates(value, :equal, value)) { @matched += [left, right] }
  } else if values.all(value => day(value) is not none) {
    @categories += [left, right]
  } else if values.all(value => value is some(:text(_))) {
    @matched += [left, right]
  }
}

fn Roles.note_term(edit self, record: Tree, here: Names, term: Term) {
  match term {
    :days(path) => @note_check(record, here, :at(path, :date))
    :plus(a, b) | :minus(a, b) | :times(a, b) => {
      for part in [a, b] { @note_term(record, here, part) }
    }
    :field(_) | :number(_) | :sum(_) | :count(_) => {}
  }
}

// A check that a verdict rests on, where it was applied, and how it came out.
pub data Part { here: Names, check: Check, passed: Bool }

// Returns the parts that README.md says come out the same in a substitute.
pub fn plain_parts(record: Tree, rules: [Rule]) -> List<Part> {
  rules.flat_map(rule => parts_of(record, [], :at(rule.at, rule.check)))
}

pub fn Part.holds_for(self, record: Tree) -> Bool { passes(record, @here, @check) == @passed }

fn parts_of(record: Tree, here: Names, check: Check) -> List<Part> {
  inner: List<Part> = match check {
    :all_of(checks) => checks.flat_map(part => parts_of(record, here, part))
    :at(path, part) => select(record, here, path).flat_map(place => parts_of(record, place, part))
    :ascending(path) => {
      places = select(record, here, path).filter(place => passes(record, place, :present))
      pairs = List.filled_by(max(places.size - 1, 0), i => {
        Check.compare(:field(pointer(places[i])), :at_most, :field(pointer(places[i + 1])))
      })

      pairs.flat_map(pair => parts_of(record, [], pair))
    }
    :any_of(checks) | :none_of(checks) => {
      match checks.first_where(part => passes(record, here, part)) {
        some(first) => parts_of(record, here, first)
        none => checks.flat_map(part => parts_of(record, here, part))
      }
    }
    :when(condition, _) if not passes(record, here, condition) => parts_of(record, here, condition)
    :when(_, then) if passes(record, here, then) => parts_of(record, here, then)
    :when(condition, then) => parts_of(record, here, condition) + parts_of(record, here, then)
    else => []
  }

  [Part { here, check, passed: passes(record, here, check) }] + inner
}

// Why a record passes and fails. A comparison also depends on whether what it reads is a date.
pub fn plain_reasons(record: Tree, rules: [Rule]) -> List<Part> {
  plain_parts(record, rules).flat_map(part => {
    is_comparison = part.check is :compare(_, _, _)
      | :less_than(_)
      | :at_most(_)
      | :at_least(_)
      | :greater_than(_)
    compared = if is_comparison { read_by_check(record, part.here, part.check) } else { [] }
    compared.flat_map(place => parts_of(record, place, :date)) + [part]
  })
}

// Returns the gaps and forms that README.md says near rules keep.
pub fn plain_misses(record: Tree, rules: [Rule]) -> List<NearMiss> {
  rules.filter(rule => rule.near).flat_map(rule => {
    misses_of(record, [], :at(rule.at, rule.check))
      .map(miss => NearMiss { ..miss, rule: rule.name })
  })
}

fn misses_of(record: Tree, here: Names, check: Check) -> List<NearMiss> {
  if passes(record, here, check) { return [] }
  match check {
    :all_of(parts) | :any_of(parts) => parts.flat_map(part => misses_of(record, here, part))
    :at(path, part) => select(record, here, path).flat_map(place => misses_of(record, place, part))
    :when(_, then) => misses_of(record, here, then)
    :none_of(_) | :unique(_) => []
    :ascending(path) => {
      places = select(record, here, path).filter(place => passes(record, place, :present))
      List.filled_by(places.size - 1, i => i).flat_map(i => {
        pair = Check.compare(:field(pointer(places[i])), :at_most, :field(""))
        misses_of(record, places[i + 1], pair)
      })
    }
    :less_than(limit) | :at_most(limit) | :at_least(limit) | :greater_than(limit) => {
      gap_between(look_up(record, here), limit, here) else form_entry(record, here)
    }
    :compare(left, _, right) => {
      if amount(record, here, left) is some(a) and amount(record, here, right) is some(b) {
        return gap_entry(a, b, here)
      }

      if (left, right) is (:field(a), :field(b))
          and gap_between(single(record, here, a), single(record, here, b), here) is some(entries) {
        return entries
      }

      (named_by(left) + named_by(right)).flat_map(path => {
        form_entry(record, select(record, here, path)[0])
      })
    }
    else => form_entry(record, here)
  }
}

fn named_by(term: Term) -> List<Text> {
  match term {
    :field(path) | :days(path) => [path]
    :plus(a, b) | :minus(a, b) | :times(a, b) => named_by(a) + named_by(b)
    :number(_) | :sum(_) | :count(_) => []
  }
}

fn gap_between(left: Tree?, right: Tree?, here: Names) -> List<NearMiss>? {
  if fraction(left) is some(a) and fraction(right) is some(b) { return gap_entry(a, b, here) }
  gap_entry(whole(try day(left)), whole(try day(right)), here)
}

fn gap_entry(left: Fraction, right: Fraction, here: Names) -> List<NearMiss> {
  [NearMiss { rule: "", path: pointer(here), kept: :gap(size_of(add(left, right, -1))) }]
}

// Moves the point until the gap is at least 1 and below 10.
fn size_of(gap: Fraction) -> GapSize {
  if gap.top.is_zero() { return :zero }
  var top = gap.top.abs(), bottom = copy gap.bottom, power = 0
  while top.compare(bottom) < 0 {
    top = top.mul_int(10)
    power -= 1
  }

  while top.compare(bottom.mul_int(10)) >= 0 {
    bottom = bottom.mul_int(10)
    power += 1
  }

  if gap.top.negative { :negative(power) } else { :positive(power) }
}

fn form_entry(record: Tree, place: Names) -> List<NearMiss> {
  some(:text(text)) = look_up(record, place) else return []
  [NearMiss { rule: "", path: pointer(place), kept: :form(plain_form(text)) }]
}

pub fn plain_form(text: Str) -> Text {
  marks = text.char_list().map(char => {
    if "ABCDEFGHIJKLMNOPQRSTUVWXYZ".contains("{char}") { return "A" }
    if "abcdefghijklmnopqrstuvwxyz".contains("{char}") { return "a" }
    if "0123456789".contains("{char}") { return "9" }
    if char.utf8_size() > 1 { "U" } else { "{char}" }
  })

  marks.join("")
}

// A timestamp is a whole second after the year 0, written just as the standard library writes it.
pub fn is_plain_timestamp(value: Tree?) -> Bool {
  some(:text(text)) = value else return false
  moment = time.parse(text) else return false
  text >= "0001" and time.format(moment) == text.replace("Z", ".000Z") and text.size == 20
}
