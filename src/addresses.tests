test "spellings of one address are merged" {
  expect normalize(each("ann@example.com", " Ann@Example.COM\t", "\u{a0}ANN@example.com"))
    == "ann@example.com"
  expect normalize("ZOE\u{308}@example.com") == "zo\u{eb}@example.com"
}

expect normalize("a.nn+shop@example.com") == "a.nn+shop@example.com"

test "what isn't plainly one address is refused" {
  written = each(
    "",
    "ann",
    "ann@example",
    "ann@example.com.",
    "Ann <ann@example.com>",
    "<ann@example.com>",
    "mailto:ann@example.com",
    `"ann"@example.com`,
    "ann@example.com,bo@example.com",
    "ann\u{200b}@example.com",
    "ann@müller.de",
  )

  expect normalize(written) is none
}

test "an exported address is the same one when it's imported again" (name: Text) {
  if normalize("{name}@example.com") is some(address) { expect normalize(address) == address }
}
