import json

test "a record is put back together as it was written" {
  text = `{"a":[1,12.50,{"b":null}],"c":"é","d":true,"e":{},"f":[]}`
  expect Record.of(json.parse(text).tree()).tree().json() == text
}

test "each value has a JSON Pointer" {
  record = Record.of(json.parse(`{"a/b":[7,{"~":1}],"":2}`).tree())
  paths = List.filled_by(record.nodes.size, node => record.path(node))
  expect paths == ["", "/a~1b", "/a~1b/0", "/a~1b/1", "/a~1b/1/~0", "/"]
}
