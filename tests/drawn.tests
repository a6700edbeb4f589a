// The package's promises, on drawn records and rules.

import json { Tree }
import random
import standin { Rule, Substitute }
import ../model/record { Record }
import ../rules/judge
import ../rules/rulebook { Rulebook }
import ./helpers { tree }
import ./plain {
  Names, child_names, is_plain_date, is_plain_timestamp, kind_name, look_up, paths_read,
  plain_compared_dates, plain_identifiers, plain_misses, plain_parts, plain_reasons, plain_verdicts,
  pointer, relates, select,
}
import ./worlds { Flavor, World, draw_world, draw_worlds, each_flavor }

fn substitute_in(world: World) -> Substitute {
  // Every promise has to hold when the search is cut short too.
  var rng = random.new(world.seed)
  budget = if rng.chance(0.25) { rng.below(2_000) } else { standin.default_budget }
  standin.substitute(world.record, world.rules, edit rng, budget)
}

fn leaves(record: Tree, here: Names) -> List<Names> {
  names = child_names(look_up(record, here))
  if names.is_empty() { [here] } else { names.flat_map(name => leaves(record, here + [name])) }
}

fn member_names(value: Tree) -> List<Text> {
  match value {
    :list(items) => items.flat_map(item => member_names(item))
    :object(fields) => fields.names + fields.values.flat_map(inner => member_names(inner))
    else => []
  }
}

// Returns the number that a value is or writes out, or else its text. The rest have no spelling.
fn spelled(value: Tree?) -> Tree? {
  match value {
    some(:text(text)) => :number(json.Number.of(text) else return value)
    some(:number(_)) => value
    else => none
  }
}

fn are_spelled_alike(a: Tree?, b: Tree?) -> Bool { relates(spelled(a), :equal, spelled(b)) }

// Changes each value that isn't at one of the paths in `kept` to another of its type.
fn scramble(value: Tree, path: Str, kept: Set<Text>) -> Tree {
  match value {
    :list(items) => :list(List.filled_by(items.size, i => scramble(items[i], "{path}/{i}", kept)))
    :object(fields) => json.from_members(List.filled_by(fields.names.size, i => {
      (fields.names[i][..], scramble(fields.values[i], "{path}/{fields.names[i]}", kept))
    }))
    :bool(flag) if not kept.has(path) => :bool(not flag)
    :number(_) if not kept.has(path) => tree(if path.size % 2 == 0 { "-0.125" } else { "1e9999" })
    :text(_) if not kept.has(path) => :text("a secret at {path}")
    else => value
  }
}

fn timestamps_read(record: Tree, rules: [Rule]) -> List<Names> {
  paths = paths_read(record, rules)
  leaves(record, []).filter(place => {
    paths.has(pointer(place)) and is_plain_timestamp(look_up(record, place))
  })
}

fn expect_same_matches(world: World, places: [Names]) {
  made = substitute_in(world)
  for a in places {
    for b in places {
      did_match = relates(look_up(world.record, a), :equal, look_up(world.record, b))
      expect relates(look_up(made.record, a), :equal, look_up(made.record, b)) == did_match
    }
  }
}

test "verdicts agree with a plain reading of the rules" (seed: Int) {
  for world in draw_worlds(seed, each_flavor(), usual: 10) {
    expect standin.verdicts(world.record, world.rules) == plain_verdicts(world.record, world.rules)
  }
}

test "a substitute has the same shape and the same verdicts" (seed: Int) {
  for world in draw_worlds(seed, each_flavor(), usual: 10) {
    made = substitute_in(world)
    expect leaves(made.record, []) == leaves(world.record, [])
    for place in leaves(world.record, []) {
      (before, after) = (look_up(world.record, place), look_up(made.record, place))
      expect after.map(value => kind_name(value)) == before.map(value => kind_name(value))
    }

    expect plain_verdicts(made.record, world.rules) == plain_verdicts(world.record, world.rules)
  }
}

test "every part that a verdict rests on passes or fails as it did, at any depth" (seed: Int) {
  for world in draw_worlds(seed, each_flavor(), usual: 10) {
    made = substitute_in(world)
    for part in plain_parts(world.record, world.rules) { expect part.holds_for(made.record) }
  }
}

test "every value that's still there is listed, and every listing is true" (seed: Int) {
  world = draw_world(seed, each_flavor())
  made = substitute_in(world)
  places = leaves(world.record, [])
  for place in places {
    (before, after) = (look_up(world.record, place), look_up(made.record, place))
    listed = made.survivors.first_where(survivor => survivor.path == pointer(place))
    expect (listed?.found == :unchanged) == (before == after or relates(before, :equal, after))
    if listed is some(survivor) {
      expect survivor.value == before or relates(survivor.value, :equal, before)
      if survivor.found is :as_value(path) {
        expect are_spelled_alike(before, look_up(made.record, select(made.record, [], path)[0]))
      }

      if survivor.found is :as_name(path) {
        expect are_spelled_alike(before, :text(path.cut_last('/').1 else ""))
      }
    } else {
      expect not places.any(other => are_spelled_alike(before, look_up(made.record, other)))
      expect not member_names(made.record).any(name => are_spelled_alike(before, :text(name)))
    }
  }
}

test "a budget that isn't spent makes no difference" (seed: Int) {
  world = draw_world(seed, each_flavor())
  var rng = random.new(seed)
  unhurried = standin.substitute(world.record, world.rules, edit rng)
  for budget in [0, 10, 100, 1_000, 10_000] {
    rng = random.new(seed)
    made = standin.substitute(world.record, world.rules, edit rng, budget)
    expect made.is_budget_spent or made == unhurried
  }
}

test "what no rule reads has no effect on the substitute" (seed: Int) {
  world = draw_world(seed, each_flavor())
  other = World {
    ..world,
    record: scramble(world.record, "", paths_read(world.record, world.rules)),
  }

  expect substitute_in(other).record == substitute_in(world).record
}

// A substitute differs from its record in just the values that were replaced. So if it has the same
// reasons, and those values had no effect, the same random numbers make it its own substitute.
test "a value that's replaced has no effect on the substitute, at any budget" (seed: Int) {
  // Half are idle, since a part that no verdict rests on is where a value could show unnoticed.
  for world in draw_worlds(seed, each_flavor(), usual: 7, crowded: 3, idle: 10) {
    (record, rules, shown) = (world.record, world.rules, substitute_in(world).record)
    if plain_reasons(shown, rules) == plain_reasons(record, rules)
        and plain_identifiers(shown, rules) == plain_identifiers(record, rules)
        and plain_compared_dates(shown, rules) == plain_compared_dates(record, rules)
        and timestamps_read(shown, rules) == timestamps_read(record, rules) {
      expect substitute_in(World { ..world, record: shown }).record == shown
    }
  }
}

test "identifiers match exactly where they did" (seed: Int) {
  var world = draw_world(seed, each_flavor())
  paths = ["/a", "/items/*", "/rows/*/b"]
  for path in paths {
    world.rules.push(Rule { name: "id", at: path, check: :identifier })
  }

  expect_same_matches(world, paths.flat_map(path => select(world.record, [], path)))
}

test "identifiers that no rule marks match where they did too" (seed: Int) {
  for world in draw_worlds(seed, each_flavor(), usual: 10) {
    expect_same_matches(world, plain_identifiers(world.record, world.rules))
  }
}

test "identifiers match where they did, when the rules leave them little room" (seed: Int) {
  for world in draw_worlds(seed, each_flavor(), crowded: 3) {
    expect_same_matches(world, select(world.record, [], "/*"))
    made = substitute_in(world)
    expect plain_verdicts(made.record, world.rules) == plain_verdicts(world.record, world.rules)
  }
}

test "the identifiers are those of a plain reading of the rules" (seed: Int) {
  for world in draw_worlds(seed, each_flavor(), usual: 10) {
    record = Record.of(world.record)
    findings = judge.examine(record, Rulebook.parse(world.rules))
    var found = Set<Text>()
    for node, value in record.values {
      if value is :null | :list | :object { continue }
      if findings.is_identifier(node, value) { found.add(record.path(node)) }
    }

    expect found == Set.of(plain_identifiers(world.record, world.rules).map(each => pointer(each)))
  }
}

// A few worlds are crowded here and below, since a value that's kept has to meet the promise too.
test "the list is that of a plain reading, and the substitute keeps it, at any budget" (seed: Int) {
  flavor = Flavor { is_near: true, has_timestamps: each(false, true) }
  for world in draw_worlds(seed, flavor, usual: 17, crowded: 3) {
    made = substitute_in(world)
    expect made.near_misses == plain_misses(world.record, world.rules)
    expect plain_misses(made.record, world.rules) == made.near_misses
  }
}

test "near rules with nothing to list make no difference, at any budget" (seed: Int) {
  flavor = Flavor { is_near: false, has_timestamps: each(false, true) }
  for world in draw_worlds(seed, flavor, usual: 20) {
    marked = world.rules.map(rule => {
      Rule { ..rule, near: plain_misses(world.record, [Rule { ..rule, near: true }]).is_empty() }
    })

    expect substitute_in(World { ..world, rules: marked }) == substitute_in(world)
  }
}

test "every timestamp that a rule reads is still one, at any budget" (seed: Int) {
  flavor = Flavor { is_near: each(false, true), has_timestamps: true }
  for world in draw_worlds(seed, flavor, usual: 17, crowded: 3) {
    made = substitute_in(world)
    for place in timestamps_read(world.record, world.rules) {
      expect is_plain_timestamp(look_up(made.record, place))
    }
  }
}

test "every date that's compared is still one, at any budget" (seed: Int) {
  // A date stays one even in a part that no verdict rests on, so idle worlds count too.
  for world in draw_worlds(seed, each_flavor(), usual: 12, crowded: 4, idle: 4) {
    made = substitute_in(world)
    for place in plain_compared_dates(world.record, world.rules) {
      expect is_plain_date(look_up(made.record, place))
    }
  }
}
