test "each rule ignores just its own differences" {
  // Whether the text is the same as "King's wells" as results, as an identifier and as a label
  (text, expected) = each(
    (" KING'S WELLS ", (true, true, true)),
    ("King's \u{a0}wells", (false, true, true)),
    ("King’s wells", (false, false, true)),
    ("King's we\u{200b}lls", (false, false, true)),
    ("Kings wells", (false, false, false)),
    ("KİNG'S WELLS", (false, false, false)),
  )

  plain = "King's wells"
  expect (results_key(text) == results_key(plain)) == expected.0
  expect (identifier_key(text) == identifier_key(plain)) == expected.1
  expect (label_key(text) == label_key(plain)) == expected.2
}
