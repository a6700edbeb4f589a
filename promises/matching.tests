fn words(line: Str) -> List<Value> { line.words().map(word => Value.text(word)) }

expect keeps_matches([], [])
expect keeps_matches(words("a b a"), words("b x b"))
expect not keeps_matches(words("a b a"), words("x y z"))
expect not keeps_matches(words("a b a"), words("x x x"))
