import json
import random { Rng }
import standin { Rule, Substitute }
import ../model/record { Record }
import ../rules/judge
import ../rules/rulebook { Rulebook }
import ../search/progress { Progress }
import ../search/puzzle { Puzzle }
import ../search/search
import ./plain { look_up }

pub const in_order: List<(Str, Str)> = [("", `{"ascending":"*"}`)]

pub fn tree(source: Str) -> json.Tree { json.parse(source).tree() }

// Makes a rule from each path and check, with the check in JSON. They're named r0, r1 and so on.
pub fn rules_of(checks: [(Str, Str)], are_near: Bool = false) -> List<Rule> {
  var written = List<Text>()
  for index, (at, check) in checks {
    written.push(`{"name":"r` + "{index}" + `","at":` + json.quote(at) + `,"check":` + check + "}")
  }

  standin.read_rules("[{written.join(",")}]").map(rule => Rule { ..rule, near: are_near })
}

pub fn substitute_for(
  record: Str,
  checks: [(Str, Str)],
  seed: Int,
  budget: Size = standin.default_budget,
  are_near: Bool = false,
) -> Substitute {
  var rng = random.new(seed)
  standin.substitute(tree(record), rules_of(checks, are_near), edit rng, budget)
}

// Returns the paths whose values are still in their own places.
pub fn unchanged(made: Substitute) -> List<Text> {
  made.survivors.filter(each => each.found is :unchanged).map(each => each.path)
}

// Returns the paths whose values the search gives up on. A substitute can't tell those from the
// ones that are unchanged by chance.
pub fn given_up(
  source: Str,
  checks: [(Str, Str)],
  seed: Int,
  are_near: Bool = false,
) -> List<Text> {
  (record, book) = (Record.of(tree(source)), Rulebook.parse(rules_of(checks, are_near)))
  puzzle = Puzzle(record, judge.examine(record, book), book.catalog)
  var rng = random.new(seed)
  searched = search.solve_all(puzzle, Progress(record, puzzle), standin.default_budget, edit rng)
  nodes = searched.progress.kept.keys().flat_map(index => puzzle.unknowns[index].nodes)
  nodes.sorted().map(node => record.path(node))
}

// Returns the substitute's value at a path such as lines/0/price.
pub fn value_at(made: Substitute, path: Str) -> json.Tree {
  look_up(made.record, path.split('/').map(name => "{name}")) else panic("nothing is at {path}")
}

pub fn text_at(made: Substitute, path: Str) -> Text {
  value_at(made, path).as_text() else panic("{path} isn't a text")
}

// Returns a substitute that's a list of texts.
pub fn texts_of(made: Substitute) -> List<Text> { json.decode<List<Text>>(made.record.json()) }

pub fn pick<T: Copy>(edit rng: Rng, choices: [T]) -> T { choices[rng.below(choices.size)] }
