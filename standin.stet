// Replaces a private record's contents with invented values that pass and fail the same rules.

pub module

import json
import random { Rng }
import ./model/dates { day_of, holds_date, holds_timestamp }
import ./model/gap
import ./model/record { Record, Value }
import ./promises/matching
import ./promises/staying { stays }
import ./promises/survival { Sighting }
import ./promises/unread
import ./rules/identifiers { must_be_identifier }
import ./rules/judge { Findings }
import ./rules/language
import ./rules/reading
import ./rules/rulebook { Rulebook }
import ./search/budget { Budget }
import ./search/progress { Progress }
import ./search/puzzle { Puzzle }
import ./search/search
import ./search/work

pub type Rule = language.Rule
pub type Check = language.Check
pub type Kind = language.Kind
pub type Term = language.Term
pub type Relation = language.Relation
pub type Verdict = language.Verdict
pub type NearMiss = language.NearMiss
pub type Kept = language.Kept
pub type GapSize = gap.GapSize
pub type Problem = language.Problem

pub const default_budget = 50_000_000

// Only `record` is for sharing. The other fields describe the original.
pub data Substitute {
  record: json.Tree,
  // The original values that are still in `record`, in the original's order.
  survivors: List<Survivor>,
  // Member names are always kept. These are the ones that no rule spells out, and so may be data.
  unknown_names: List<Text>,
  // What `record` shows of how the near rules failed, in the order of the verdicts.
  near_misses: List<NearMiss>,
  // The search was cut short, so a larger budget may leave fewer survivors.
  is_budget_spent: Bool,
}

pub data Survivor {
  path: Text,
  value: json.Tree,
  found: Found,
  // The rules that read the value at `path`.
  read_by: List<Text>,
}

// A value is still in its own place, or else the value or the name at a path is spelled like it.
pub type Found = unchanged | as_value(path: Text) | as_name(path: Text)

// Reads a JSON list of rules. An unknown member is refused, since a misspelled "at" would silently
// apply a rule to the whole record.
pub fn read_rules(source: [u8]) -> List<Rule> fails json.Error {
  json.decode_strict<List<Rule>>(source)
}

// Returns a verdict for each rule at each place that it applies to, in the order of the rules and
// then of the record.
pub fn verdicts(record: json.Tree, rules: [Rule]) -> List<Verdict> fails Problem {
  judge.examine(Record.of(record), Rulebook.parse(rules)).verdicts
}

// Invents a record that gets the same verdicts as `record`. `budget` limits the search's steps.
pub fn substitute(
  record: json.Tree,
  rules: [Rule],
  edit rng: Rng,
  budget: Size = default_budget,
) -> Substitute fails Problem {
  claim succeeds == (verdicts(record, rules) returns _)
  claim if succeeds { verdicts(result.record, rules) == verdicts(record, rules) }
  claim if succeeds {
    every sighting in survival.find_sightings(Record.of(record), Record.of(result.record)) {
      any survivor in result.survivors { survivor.path == Record.of(record).path(sighting.node) }
    }
  }

  // The same, without trusting how values are spelled: a text or a number that's equal to any value
  // in the substitute is listed.
  claim if succeeds {
    spec original = Record.of(record)
    every node in 0..original.values.size {
      if survival.reappears(original, Record.of(result.record), node) {
        any survivor in result.survivors { survivor.path == original.path(node) }
      }
    }
  }

  claim if succeeds {
    every node in Record.of(result.record).nodes {
      if node.is_member {
        Rulebook.parse(rules).names.has(node.name) or result.unknown_names.has(node.name)
      }
    }
  }

  claim if succeeds { Record.of(result.record).nodes == Record.of(record).nodes }

  // Identifiers match exactly where they did: those that have to be, and all that the judge picks.
  claim if succeeds {
    spec original = Record.of(record)
    spec book = Rulebook.parse(rules)
    every a in 0..original.values.size {
      every b in 0..original.values.size {
        if must_be_identifier(original, book, a) and must_be_identifier(original, book, b) {
          keeps_match(original, Record.of(result.record), a, b)
        }
      }
    }
  }

  claim if succeeds {
    keeps_identifiers(
      Record.of(record),
      Record.of(result.record),
      judge.examine(Record.of(record), Rulebook.parse(rules)),
    )
  }

  // The list depends on just the record and the rules, and the substitute has the same one.
  claim if succeeds {
    spec (original, shared) = (Record.of(record), Record.of(result.record))
    spec book = Rulebook.parse(rules)
    result.near_misses == judge.examine(original, book).near_misses(original)
      and result.near_misses == judge.examine(shared, book).near_misses(shared)
  }

  // A timestamp that a rule reads is still a timestamp.
  claim if succeeds {
    spec original = Record.of(record)
    every node in 0..original.values.size {
      if reading.rules_read(original.nodes, Rulebook.parse(rules).rules, node)
          and holds_timestamp(original.values[node]) {
        holds_timestamp(Record.of(result.record).values[node])
      }
    }
  }

  // A date that's compared is still a date.
  claim if succeeds {
    spec original = Record.of(record)
    every node in 0..original.values.size {
      if judge.examine(original, Rulebook.parse(rules))
          .is_compared_date(node, original.values[node]) {
        day_of(Record.of(result.record).values[node]) is not none
      }
    }
  }

  claim if succeeds { work.steps_taken() <= budget }
  claim if succeeds { result.is_budget_spent or Budget.spend never failed }

  // Invention starts from the blanked record, and just what no rule reads is blanked.
  claim before unread.fill(given, mask, _) {
    identical(given, unread.blank(Record.of(record), mask))
  }

  claim before unread.fill(given, mask, _) {
    every node in 0..mask.size {
      mask[node] == reading.rules_read(given.nodes, Rulebook.parse(rules).rules, node)
    }
  }

  book = Rulebook.parse(rules)
  original = Record.of(record)
  findings = judge.examine(original, book)
  is_read = findings.read_mask()
  invented = invent(unread.blank(original, is_read), is_read, book, budget, edit rng)

  // The promises are checked on the JSON that's returned, with no trust in how it was made.
  shared = Record.of(invented.record)
  if shared.nodes != original.nodes { panic("the shape changed") }
  (near_misses, again) = (findings.near_misses(original), examine_again(shared, book))
  if again.verdicts != findings.verdicts { panic("a verdict changed") }
  if again.near_misses(shared) != near_misses { panic("a near miss changed") }
  if not keeps_identifiers(original, shared, findings) { panic("an identifier's matches changed") }
  if not stays(holds_timestamp, is_read, original.values, shared.values) {
    panic("a timestamp is no longer one")
  }

  if not stays(holds_date, findings.compared_mask(), original.values, shared.values) {
    panic("a compared date is no longer one")
  }

  sightings = survival.find_sightings(original, shared)
  Substitute {
    record: invented.record,
    survivors: sightings.map(sighting => describe(sighting, original, findings, rules)),
    unknown_names: unknown_names(original, book),
    near_misses,
    is_budget_spent: not invented.is_finished,
  }
}

data Invented { record: json.Tree, is_finished: Bool }

// This never sees the original, or anything that was found there but which values are read.
fn invent(
  take blanked: Record,
  is_read: [Bool],
  book: Rulebook,
  budget: Size,
  edit rng: Rng,
) -> Invented {
  unknowns = Puzzle(blanked, examine_again(blanked, book), book.catalog)
  unread.fill(edit blanked, is_read, edit rng)
  searched = search.solve_all(unknowns, Progress(blanked, unknowns), budget, edit rng)
  searched.progress.write(unknowns, edit blanked)
  Invented { record: blanked.tree(), is_finished: searched.is_finished }
}

// Examines a record that was made from one that the rules have already accepted.
fn examine_again(record: Record, book: Rulebook) -> Findings {
  judge.examine(record, book) catch _ { panic("no huge number is invented") }
}

fn keeps_identifiers(original: Record, shared: Record, findings: Findings) -> Bool {
  claim result == every a in 0..original.values.size {
    every b in 0..original.values.size {
      if findings.counts_as_identifier(a, original.values[a])
          and findings.counts_as_identifier(b, original.values[b]) {
        keeps_match(original, shared, a, b)
      }
    }
  }

  nodes = List
    .filled_by(original.values.size, node => node)
    .filter(node => findings.is_identifier(node, original.values[node]))
  matching.keeps_matches(
    nodes.map(node => original.values[node]),
    nodes.map(node => shared.values[node]),
  )
}

spec fn keeps_match(original: Record, shared: Record, a: Int, b: Int) -> Bool {
  (original.values.get(a) == original.values.get(b))
    == (shared.values.get(a) == shared.values.get(b))
}

fn describe(sighting: Sighting, original: Record, findings: Findings, rules: [Rule]) -> Survivor {
  Survivor {
    path: original.path(sighting.node),
    value: original.tree(sighting.node),
    found: match sighting.spot {
      :in_place => :unchanged
      :value_of(node) => :as_value(original.path(node))
      :name_of(node) => :as_name(original.path(node))
    },
    read_by: findings.readers[sighting.node].map(index => rules[index].name),
  }
}

fn unknown_names(original: Record, book: Rulebook) -> List<Text> {
  claim every node in original.nodes {
    if node.is_member { book.names.has(node.name) or result.has(node.name) }
  }

  var names = Set<Text>()
  for done, node in original.nodes {
    invariant every seen in original.nodes[..done] {
      if seen.is_member { book.names.has(seen.name) or names.has(seen.name) }
    }

    if node.is_member and not book.names.has(node.name) { names.add(node.name) }
  }

  names.keys()
}
