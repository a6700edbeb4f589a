import standin { Survivor }
import ./helpers { substitute_for, tree, unchanged, value_at }

test "values that no rule reads are replaced by others of their type" {
  made = substitute_for(`{"name":"Ann Lee","salary":51234.56,"huge":1e999999}`, [], 1)
  expect made.survivors.is_empty()
  expect value_at(made, "name") is :text(_)
  expect value_at(made, "salary").as_int() is not none and value_at(made, "huge") is :number(_)
}

test "a null and an empty list or object can't change, and are listed" {
  expect unchanged(substitute_for(`[null, [], {}, ["x"]]`, [], 1)) == ["/0", "/1", "/2"]
}

test "a value that the rules hold in place is listed with those rules" {
  checks = [("/a", `"present"`), ("/b", `"present"`), ("/a", `{"one_of":["GB"]}`)]
  expect substitute_for(`{"a":"GB"}`, checks, 1).survivors
    == [Survivor { path: "/a", value: tree(`"GB"`), found: :unchanged, read_by: ["r0", "r2"] }]
}

test "a value is listed if it's also in another field or a name, even as another type" {
  record = `{"id":4711,"home":"GB","country":"GB","orders":{"4711":"x"}}`
  made = substitute_for(record, [("/country", `{"one_of":["GB"]}`), ("/orders", `"present"`)], 1)
  expect made.survivors.map(each => each.path) == ["/id", "/home", "/country"]
  expect made.survivors.map(each => each.found)
    == [:as_name("/orders/4711"), :as_value("/country"), :unchanged]

  expect made.unknown_names == ["id", "home", "4711"]
}

test "a value that's invented again by chance is listed" {
  first = substitute_for(`["x", 1]`, [], 7)
  expect unchanged(substitute_for(first.record.json(), [], 7)) == ["/0", "/1"]
}

test "a value that's spelled like its own name is listed, though it changed" {
  expect substitute_for(`{"a":"a"}`, [], 1).survivors.map(each => each.found) == [:as_name("/a")]
}
