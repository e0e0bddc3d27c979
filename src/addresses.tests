test "spellings of one address are merged" {
  expect normalize(each("ann@example.com", " Ann@Example.COM\t", "\u{a0}ANN@example.com"))
    == "ann@example.com"
  expect normalize("ZOE\u{308}@example.com") == "zo\u{eb}@example.com"
}

expect normalize("a.nn+shop@example.com") == "a.nn+shop@example.com"

test "what isn't plainly one address is refused" {
  written = each(
    "",
    "ann",
    "ann@example",
    "ann@example.com.",
    "Ann <ann@example.com>",
    "<ann@example.com>",
    "mailto:ann@example.com",
    `"ann"@example.com`,
    "ann@example.com,bo@example.com",
    "ann\u{200b}@example.com",
    "ann@müller.de",
    "ann@GMAİL.COM",
    "ann@gmai\u{307}l.com",
  )

  expect normalize(written) is none
}

test "an exported address is the same one when it's imported again" (name: Text) {
  if normalize("{name}@example.com") is some(address) { expect normalize(address) == address }
}

test "every character makes the same address as its lower case" {
  for code in 0..=0x10ffff {
    written = "a{Char.of(u32(code)) else continue}@x.org"
    lower = unicode.lower(written)
    if lower != written { expect normalize(written) == normalize(lower) }
  }
}

// The last has two dots, so that taking one off doesn't leave another spelling.
const spellings_of_i: [Str] = ["i", "I", "İ", "i\u{307}", "I\u{307}", "İ\u{307}"]

// Unicode puts some of these before a dot above, and some after.
const accents: [Str] = ["", "\u{301}", "\u{308}", "\u{323}", "\u{328}\u{303}", "\u{334}", "\u{345}"]

test "however an i is spelled, and whatever is around it, it's the same address" (
  before: Text,
  after: Text,
) {
  for accent in accents {
    typed = spellings_of_i.map(i => "{before}{i}{accent}{after}@x.org")
    var readings = Set<Text>()
    for written in typed + typed.map(it => unicode.nfc(it)) {
      if unicode.trim(written).size > 1_024 {
        expect normalize(written) is none
      } else {
        readings.add(normalize(written) else "refused")
      }
    }

    expect readings.size <= 1
  }
}

test "what's written in over 1,024 bytes is refused, however short it would become" {
  rest = "{"\u{307}".repeat(508)}a@x.org"
  expect normalize("i{rest}") == "ia@x.org" and normalize("İ{rest}") is none
}

test "other letters keep their dots, and a dotless i gains none" {
  name = each("ı", "ı\u{307}", "iż", "ij\u{307}", "í\u{307}", "iạ\u{307}")
  expect normalize("{name}@x.org") == "{name}@x.org"
}
