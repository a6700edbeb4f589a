expect form_of("Zoë 12-B") == "AaU 99-A"
expect form_of("") == ""
expect form_of("U\t@[`\{/:\u{7f}\u{80}😀") == "A\t@[`\{/:\u{7f}UU"

test "a mark's code points are those that have it" (mark_from: Char, char: Char) {
  for other in [mark_from, char] {
    codes = codes_of(u8(Int(mark_of(mark_from))))
    expect (codes.first <= Int(other) <= codes.last) == (mark_of(other) == mark_of(mark_from))
  }
}
