// Rules as their authors write them, in Stet or in JSON. README.md describes each check.

import json { Json }
import ../model/exact

// `check` is applied at every place that the path `at` selects, and each place gets a verdict.
pub data Rule { name: Text, at: Text = "", check: Check }

pub Rule is Json

pub type Kind = null | bool | number | text | list | object

pub type Check =
  | present
  | kind(Kind)
  | min_length(Size)
  | max_length(Size)
  | max_places(Size)
  | pattern(Text)
  | one_of(List<json.Tree>)
  | date
  | luhn
  | at(Text, Check)
  | all_of(List<Check>)
  | any_of(List<Check>)
  | none_of(List<Check>)
  | when(Check, Check)

pub data Verdict { rule: Text, path: Text, passed: Bool }

pub type Problem = invalid_rule(rule: Text, reason: Text) | number_too_long(path: Text)

pub Problem is Shown {
  fn text(self) -> Text {
    match self {
      :invalid_rule(rule, reason) => "the rule \"{rule}\" is invalid: {reason}"
      :number_too_long(path) => {
        "the number at \"{path}\" has over {exact.max_digits} digits on one side of its point"
      }
    }
  }
}
