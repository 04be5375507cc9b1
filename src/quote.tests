test "a plain word needs no quotes" {
  expect if_needed("INV-2027/01_a.b") == "INV-2027/01_a.b"
  expect if_needed("") == `""`
  expect if_needed("Müller AG") == `"Müller AG"`
}

test "what could mislead a reader is escaped" {
  expect always(`a" -> "b\`) == `"a\" -> \"b\\"`
  expect always("a\nb\u{a0}c\u{200b}d\u{202e}") == `"a\u{a}b\u{a0}c\u{200b}d\u{202e}"`
}

test "every kind of invisible character is escaped" {
  expect always("A\u{34f}\u{180e}\u{2063}\u{3164}\u{fe0f}\u{e0041}nn")
    == `"A\u{34f}\u{180e}\u{2063}\u{3164}\u{fe0f}\u{e0041}nn"`
  expect always("\u{ad}\u{200c}\u{200d}\u{2060}\u{feff}")
    == `"\u{ad}\u{200c}\u{200d}\u{2060}\u{feff}"`
}

test "any text stays on one line, and different texts look different" (first: Text, second: Text) {
  expect not if_needed(first).char_list().any(char => char.is_unsafe_to_print())
  expect (if_needed(first) == if_needed(second)) == (first == second)
}
