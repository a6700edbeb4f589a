// Draws records and rules from few enough names and values that they often meet.

import json
import random { Rng }
import standin { Check, Kind, Relation, Rule, Term }
import ./helpers { pick, tree }

// `seed` is what the world was drawn from.
pub data World { record: json.Tree, rules: List<Rule>, seed: Int }

// Most of a world's rules can be made near, and some of its texts timestamps.
pub data Flavor { is_near: Bool, has_timestamps: Bool }

pub fn each_flavor() -> Flavor {
  Flavor { is_near: each(false, true), has_timestamps: each(false, true) }
}

// Returns that many worlds of each kind, each from a seed of its own.
// - A usual world has any checks on any values. These vary the most, so a test has most of them.
// - A crowded one leaves its identifiers few values, so that the search has to undo and keep some.
// - An idle one has its checks in parts that no verdict rests on.
pub fn draw_worlds(
  seed: Int,
  flavor: Flavor,
  usual: Size = 0,
  crowded: Size = 0,
  idle: Size = 0,
) -> List<World> {
  count = usual + crowded + idle
  List.filled_by(count, i => {
    own_seed = seed *% count +% i
    world = if i < usual {
      draw_usual_world(own_seed)
    } else if i < usual + crowded {
      draw_crowded_world(own_seed)
    } else {
      draw_idle_world(own_seed)
    }

    flavored(flavor, world)
  })
}

pub fn draw_world(seed: Int, flavor: Flavor) -> World { flavored(flavor, draw_usual_world(seed)) }

const numbers: List<Text> = ["0", "1", "2", "3", "2.0", "-4", "0.5", "12.25", "1e2", "7351"]

const texts: List<Text> = [
  "", "a", "b", "ab", "é", "18", "26", "7", "2024-02-28", "2024-03-01", "2023-02-29", "2024",
]

const single_paths: List<Text> = ["", "a", "b", "../a", "../b", "/a", "/b", "/c", "/rows/0/a"]
const plural_paths: List<Text> = ["/items/*", "/rows/*/a", "/rows/*/b", "/rows/*", "*", "/*"]

fn draw_usual_world(seed: Int) -> World {
  var rng = random.new(seed), rules = List<Rule>()
  for index in 0..=rng.below(6) {
    rules.push(Rule { name: "r{index}", at: draw_path(edit rng), check: draw_check(edit rng, 2) })
  }

  World { record: draw_record(edit rng), rules, seed }
}

fn flavored(flavor: Flavor, take world: World) -> World {
  if flavor.has_timestamps { world = with_timestamps(world) }
  var rng = random.new(world.seed)
  for edit rule in world.rules { rule.near = flavor.is_near and rng.chance(0.8) }
  world
}

// Turns some of the texts into timestamps, and one into an impossible time, in the rules as well.
fn with_timestamps(world: World) -> World {
  World {
    ..world,
    record: tree(put_timestamps(world.record.json())),
    rules: standin.read_rules(put_timestamps(json.encode_deep(world.rules))),
  }
}

fn put_timestamps(source: Str) -> Text {
  source
    .replace(`"ab"`, `"2024-02-28T23:59:59Z"`)
    .replace(`"18"`, `"2024-02-29T00:00:00Z"`)
    .replace(`"7"`, `"0001-01-01T00:00:00Z"`)
    .replace(`"2024-03-01"`, `"2024-03-01T08:00:00Z"`)
    .replace(`"é"`, `"2024-02-28T24:00:00Z"`)
}

// Every value is an identifier, and the drawn checks are in parts that no verdict rests on.
fn draw_idle_world(seed: Int) -> World {
  world = draw_usual_world(seed)
  idle = world.rules.map(rule => Rule { ..rule, check: :any_of([:identifier, rule.check]) })
  marks = ["/*", "/*/*", "/*/*/*"].map(at => Rule { name: "id", at, check: :identifier })
  World { ..world, rules: idle + marks }
}

// A list of identifiers with about as many values to choose from, where one often forces another.
fn draw_crowded_world(seed: Int) -> World {
  var rng = random.new(seed)
  values: List<Text> = match rng.below(3) {
    0 => ["0", "1", "2", "3", "4"]
    1 => [`"a"`, `"ab"`, `"b"`, `"2024-02-28"`, `"2024-03-01"`]
    else => [`"2024-02-27"`, `"2024-02-28"`, `"2024-02-29"`, `"2024-03-01"`]
  }

  record = tree("[{List.filled_by(rng.between(2, 5), _ => pick(edit rng, values)).join(",")}]")
  var checks: List<(Str, Check)> = [("/*", :identifier), ("/*", :one_of(values.map(v => tree(v))))]
  for _ in 0..rng.below(4) { checks.push(("", draw_link(edit rng))) }
  World { record, rules: checks.map(((at, check)) => Rule { name: "r", at, check }), seed }
}

fn draw_link(edit rng: Rng) -> Check {
  paths = List.filled_by(3, _ => "/{rng.below(3)}")
  relation = if rng.chance(0.5) { Relation.equal } else { pick(edit rng, Relation.all) }
  small = Term.number(json.Number.from_int(rng.below(7)))
  match rng.below(6) {
    0 => :ascending("*")
    1 => :compare(:sum("*"), relation, small)
    2 => :compare(:plus(:field(paths[0]), :field(paths[1])), relation, :field(paths[2]))
    3 => :compare(:times(:field(paths[0]), :field(paths[1])), relation, small)
    4 => :compare(:minus(:days(paths[0]), :days(paths[1])), relation, small)
    else => :compare(:field(paths[0]), relation, :field(paths[1]))
  }
}

fn draw_record(edit rng: Rng) -> json.Tree {
  // Some records are all numbers or all texts, so that whole sums and orderings hold.
  text_share = pick(edit rng, [0.0, 0.5, 1.0])
  var record = draw_object(edit rng, text_share)
  var items = List<json.Tree>()
  var rows = List<json.Tree>()
  for _ in 0..rng.below(5) { items.push(draw_value(edit rng, text_share)) }
  for _ in 0..rng.below(4) { rows.push(draw_object(edit rng, text_share)) }
  _ = record.put("items", :list(items))
  _ = record.put("rows", :list(rows))
  record
}

fn draw_object(edit rng: Rng, text_share: F64) -> json.Tree {
  var object = json.from_members([])
  for name in ["a", "b", "c"] {
    if rng.chance(0.9) { _ = object.put(name, draw_value(edit rng, text_share)) }
  }

  object
}

fn draw_value(edit rng: Rng, text_share: F64) -> json.Tree {
  if rng.chance(0.1) { return tree(pick(edit rng, ["null", "true", "false"])) }
  if rng.chance(text_share) { :text(pick(edit rng, texts)) } else { :number(draw_number(edit rng)) }
}

fn draw_number(edit rng: Rng) -> json.Number {
  json.Number.of(pick(edit rng, numbers)) else panic("not a number")
}

fn draw_limit(edit rng: Rng) -> json.Tree {
  if rng.chance(0.5) { :text(pick(edit rng, texts)) } else { :number(draw_number(edit rng)) }
}

fn draw_path(edit rng: Rng) -> Text {
  if rng.chance(0.5) { pick(edit rng, single_paths) } else { pick(edit rng, plural_paths) }
}

fn draw_check(edit rng: Rng, depth: Int) -> Check {
  match rng.below(if depth > 0 { 26 } else { 21 }) {
    0 => :present
    1 => :kind(pick(edit rng, Kind.all))
    2 => :min_length(rng.below(4))
    3 => :max_length(rng.below(4))
    4 => :max_places(rng.below(2))
    5 => :pattern(pick(edit rng, ["[0-9]+", "a.*", "[ab]"]))
    6 => :one_of(List.filled_by(rng.below(6), _ => draw_value(edit rng, 0.5)))
    7 => :date
    8 => :luhn
    9 => :less_than(draw_limit(edit rng))
    10 => :at_most(draw_limit(edit rng))
    11 => :at_least(draw_limit(edit rng))
    12 => :greater_than(draw_limit(edit rng))
    13 => :ascending(draw_path(edit rng))
    14 => :unique(draw_path(edit rng))
    15 => :refers_to(draw_path(edit rng))
    16 => :identifier
    17 => {
      (left, right) = (pick(edit rng, single_paths), pick(edit rng, single_paths))
      :compare(:field(left), pick(edit rng, Relation.all), :field(right))
    }
    18..=20 =>
      :compare(draw_term(edit rng, 2), pick(edit rng, Relation.all), draw_term(edit rng, 1))
    21 => :at(draw_path(edit rng), draw_check(edit rng, depth - 1))
    22 => :all_of(List.filled_by(rng.below(4), _ => draw_check(edit rng, depth - 1)))
    23 => :any_of(List.filled_by(rng.below(4), _ => draw_check(edit rng, depth - 1)))
    24 => :none_of(List.filled_by(rng.below(4), _ => draw_check(edit rng, depth - 1)))
    else => :when(draw_check(edit rng, depth - 1), draw_check(edit rng, depth - 1))
  }
}

fn draw_term(edit rng: Rng, depth: Int) -> Term {
  match rng.below(if depth > 0 { 10 } else { 7 }) {
    0..=2 => :field(pick(edit rng, single_paths))
    3 => :number(draw_number(edit rng))
    4 => :sum(draw_path(edit rng))
    5 => :count(draw_path(edit rng))
    6 => :days(pick(edit rng, single_paths))
    7 => :plus(draw_term(edit rng, depth - 1), draw_term(edit rng, depth - 1))
    8 => :minus(draw_term(edit rng, depth - 1), draw_term(edit rng, depth - 1))
    else => :times(draw_term(edit rng, depth - 1), draw_term(edit rng, depth - 1))
  }
}
