// Rules as their authors write them, in Stet or in JSON. README.md describes each check.

import json { Json }
import ../model/exact
import ../model/gap { GapSize }

// `check` is applied at every place that the path `at` selects, and each place gets a verdict.
// Where a rule that's `near` fails, the substitute also shows how.
pub data Rule { name: Text, at: Text = "", check: Check, near: Bool = false }

pub Rule is Json

pub type Kind = null | bool | number | text | list | object

pub type Check =
  | present
  | kind(Kind)
  | min_length(Size)
  | max_length(Size)
  | max_places(Size)
  | pattern(Text)
  | one_of(List<json.Tree>)
  | date
  | luhn
  | less_than(json.Tree)
  | at_most(json.Tree)
  | at_least(json.Tree)
  | greater_than(json.Tree)
  | compare(Term, Relation, Term)
  | ascending(Text)
  | unique(Text)
  | refers_to(Text)
  | identifier
  | at(Text, Check)
  | all_of(List<Check>)
  | any_of(List<Check>)
  | none_of(List<Check>)
  | when(Check, Check)

pub type Term =
  | field(Text)
  | number(json.Number)
  | sum(Text)
  | count(Text)
  | days(Text)
  | plus(Term, Term)
  | minus(Term, Term)
  | times(Term, Term)

pub type Relation = equal | not_equal | less_than | at_most | at_least | greater_than

// `order` is negative, zero or positive, as the left side is below, at or above the right.
pub fn Relation.holds(self, order: Int) -> Bool {
  match self {
    :equal => order == 0
    :not_equal => order != 0
    :less_than => order < 0
    :at_most => order <= 0
    :at_least => order >= 0
    :greater_than => order > 0
  }
}

pub fn Relation.opposite(self) -> Relation {
  match self {
    :equal => :not_equal
    :not_equal => :equal
    :less_than => :at_least
    :at_most => :greater_than
    :at_least => :less_than
    :greater_than => :at_most
  }
}

pub data Verdict { rule: Text, path: Text, passed: Bool }

// Something that the substitute shows because a near rule failed.
pub data NearMiss { rule: Text, path: Text, kept: Kept }

// A form's path is its text's. A gap's is the place that was checked, or the later of a pair.
pub type Kept = gap(GapSize) | form(Text)

pub type Problem = invalid_rule(rule: Text, reason: Text) | number_too_long(path: Text)

pub Problem is Shown {
  fn text(self) -> Text {
    match self {
      :invalid_rule(rule, reason) => "the rule \"{rule}\" is invalid: {reason}"
      :number_too_long(path) => {
        "the number at \"{path}\" has over {exact.max_digits} digits on one side of its point"
      }
    }
  }
}
