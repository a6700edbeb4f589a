import json

// Returns the paths that `path` selects, starting at the first place that `from` selects.
fn selected(from: Str, path: Str) -> List<Text> {
  record = Record.of(json.parse(`{"lines":[{"n":1},{}],"*":{"..":2,"a/b":3}}`).tree())
  here = (Selector.parse(from) else panic("bad path")).select(record, Place { node: 0 })[0]
  (Selector.parse(path) else panic("bad path")).select(record, here).map(place => {
    place.path(record) + if place.found() is none { "?" } else { "" }
  })
}

expect selected("", "") == [""]
expect selected("", "/lines/*/n") == ["/lines/0/n", "/lines/1/n?"]
expect selected("", "lines/1") == ["/lines/1"]
expect selected("", "/gone/*/n").is_empty()
expect selected("", "/~2/*") == ["/*/..", "/*/a~1b"]
expect selected("/~2", "~3~3") == ["/*/.."]
expect selected("/lines/1/n", "../../0/n") == ["/lines/0/n"]
expect selected("/lines/1/n", "/lines") == ["/lines"]
expect selected("/gone/deeper", "../lines") == ["/gone/lines?"]
expect selected("/lines", "../../lines") == ["/lines"]

test "a path that has no meaning is refused" {
  expect Selector.parse(each("a/../b", "/..", "a~", "a~9")) is none
}
