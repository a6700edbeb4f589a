import json
import random
import standin { Survivor }
import ./helpers { rules_of, substitute_for, text_at, tree, unchanged, value_at }
import ./plain { relates }

test "values that no rule reads are replaced by others of their type" {
  made = substitute_for(`{"name":"Ann Lee","salary":51234.56,"huge":1e999999}`, [], 1)
  expect made.survivors.is_empty()
  expect value_at(made, "name") is :text(_)
  expect value_at(made, "salary").as_int() is not none and value_at(made, "huge") is :number(_)
}

test "what no rule reads becomes ten letters, four digits or the toss of a coin" {
  var true_count = 0
  for seed in 0..300 {
    made = substitute_for(`["Ann Lee", -0.125, true]`, [], seed)
    word = text_at(made, "0")
    expect word.size == 10 and word.bytes.all(byte => byte is 'a'..='z')
    expect value_at(made, "1").json().to_int() is some(number) and 1_000 <= number <= 9_999
    expect value_at(made, "2") is :bool(_)
    if value_at(made, "2") == :bool(true) { true_count += 1 }
  }

  expect 120 <= true_count <= 180
}

test "a null and an empty list or object can't change, and are listed" {
  expect unchanged(substitute_for(`[null, [], {}, ["x"]]`, [], 1)) == ["/0", "/1", "/2"]
}

test "a value that the rules hold in place is listed with those rules" {
  checks = [("/a", `"present"`), ("/b", `"present"`), ("/a", `{"one_of":["GB"]}`)]
  expect substitute_for(`{"a":"GB"}`, checks, 1).survivors
    == [Survivor { path: "/a", value: tree(`"GB"`), found: :unchanged, read_by: ["r0", "r2"] }]
}

test "a value is listed if it's also in another field or a name, even as another type" {
  record = `{"id":4711,"home":"GB","country":"GB","orders":{"4711":"x"}}`
  made = substitute_for(record, [("/country", `{"one_of":["GB"]}`), ("/orders", `"present"`)], 1)
  expect made.survivors.map(each => each.path) == ["/id", "/home", "/country"]
  expect made.survivors.map(each => each.found)
    == [:as_name("/orders/4711"), :as_value("/country"), :unchanged]

  expect made.unknown_names == ["id", "home", "4711"]
}

test "a value that's invented again by chance is listed" {
  first = substitute_for(`["x", 1]`, [], 7)
  expect unchanged(substitute_for(first.record.json(), [], 7)) == ["/0", "/1"]
}

test "a value that's spelled like its own name is listed, though it changed" {
  expect substitute_for(`{"a":"a"}`, [], 1).survivors.map(each => each.found) == [:as_name("/a")]
}

test "a number is listed if a name or a text writes it another way" {
  (number, text) = each(("12.50", `"12.50"`), ("1e2", `"1e2"`), ("7.0", `"7"`), ("7", `"7.00"`))
  as_name = substitute_for("[{number}, \{{text}:1}]", [], 1)
  expect as_name.survivors.map(each => each.path) == ["/0"]

  as_text = substitute_for("[{number}, {text}]", [("/1", `{"one_of":[` + text + "]}")], 1)
  expect as_text.survivors.map(each => each.found) == [:as_value("/1"), :unchanged]
}

test "a huge number is listed if it's also a name" {
  made = substitute_for(`[1e1001, {"1e1001":"x"}]`, [], 1)
  expect made.survivors.map(each => each.path) == ["/0"]
}

test "any number is listed if a name or a text repeats it" (whole: Int, part: u16, exponent: i16) {
  for number in ["{whole}.{part}", "{whole}e{exponent}", "{whole}.{part}E{exponent}"] {
    text = json.quote(number)
    for other in ["\{{text}:true}", text] {
      // With no budget, the text is kept.
      made = substitute_for("[{number}, {other}]", [("/1", `"present"`)], 1, 0)
      listed =
        made.survivors.first_where(each => each.path == "/0") else panic("{number} isn't listed")
      expect listed.value == tree(number) or relates(listed.value, :equal, tree(number))
    }
  }
}

test "a text is listed if a number that's kept is written like it" {
  made = substitute_for(`["12.50", 12.50]`, [("/1", `{"one_of":[12.5]}`)], 1)
  expect made.record.json().ends_with(",12.50]")
  expect made.survivors.map(each => each.found) == [:as_value("/1"), :unchanged]
}

// Returns each value that holds no others, with its JSON Pointer.
fn leaves(value: json.Tree, path: Str) -> List<(Text, json.Tree)> {
  var found = List<(Text, json.Tree)>()
  if value is :list(items) {
    for i, item in items { found += leaves(item, "{path}/{i}") }
  }

  if value is :object(fields) {
    for i, name in fields.names {
      escaped = name.char_list().map(c => match c {
        '~' => "~0"
        '/' => "~1"
        else => "{c}"
      })

      found += leaves(fields.values[i], "{path}/{escaped.join("")}")
    }
  }

  if found.is_empty() { [(path, value)] } else { found }
}

test "a name is listed unless a rule's path spells it out" {
  record = `{"by mail":{"ann@home":[{"a/b":1,"*":2}],"bo@work":[{"a/b":3}]}}`
  made = substitute_for(record, [("/by mail/*", `{"unique":"*/a~1b"}`)], 1)
  expect made.unknown_names == ["ann@home", "*", "bo@work"]
}

test "in any JSON, a value that's unchanged is listed at its own path" (sample: json.Sample) {
  record = json.from_members([("a/b~1", sample.tree()), ("", :list([sample.tree()]))])
  rules = rules_of([("/*", `"present"`), ("/*/*", `"present"`)])
  for budget in [0, standin.default_budget] {
    var rng = random.new(1)
    made = standin.substitute(record, rules, edit rng, budget)
    (before, after) = (leaves(record, ""), leaves(made.record, ""))
    expect before.map(((path, _)) => path) == after.map(((path, _)) => path)
    for i, (path, value) in before {
      is_same = value == after[i].1 or relates(value, :equal, after[i].1)
      expect unchanged(made).has(path) == is_same
    }
  }
}
