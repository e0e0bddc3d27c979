import random
import tzdata

fn in_zone(name: Str, written: Str) -> When {
  parse(written, tzdata.load(name) else panic("no such zone")) else panic("not a time")
}

fn anywhere(written: Str) -> When { parse(written, none) else panic("not a time") }

fn is_after(later: Str, earlier: Str) -> Bool {
  in_zone("UTC", later).is_certainly_after(in_zone("UTC", earlier))
}

// Checks every zone at the start of this day, and then at each change of its clocks until 2040.
fn for_each_clock_change(since: Str, check: fn(Zone, Moment)) {
  for name in tzdata.names() {
    local = tzdata.load(name) else panic("no such zone")
    var change = time.parse("{since}T00:00:00Z") else panic("that's a time")
    while local.to_local(change).date.year < 2040 {
      check(local, change)
      change = local.next_change(change) else break
    }
  }
}

test "these are certainly in order" {
  (earlier, later) = each(
    ("2024-02", "2024-03"),
    ("2024-02", "2024-03-01T00:00:00Z"),
    ("2024-02-29T23:59:59.999999Z", "2024-03"),
    ("2023", "2024-01-01"),
    ("2024-03-05", "2024-03-06"),
    ("2024-03-05T10:00:00Z", "2024-03-05T10:00:01Z"),
    ("2024-03-05T10:00:00.1Z", "2024-03-05T10:00:00.2Z"),
    ("2024-03-05T11:00:00+02:00", "2024-03-05T10:00:00Z"),
    ("2024-03-05T10:00Z", "2024-03-05T10:01Z"),
    ("2024-03-05T09:59:59.999999Z", "2024-03-05T10:00Z"),
    ("0000", "9999"),
  )

  expect is_after(later, earlier) and not is_after(earlier, later)
}

test "these could be in either order" {
  (one, other) = each(
    ("2024-03", "2024-03"),
    ("2024-02", "2024-02-29T23:59:59.999999Z"),
    ("2024-03", "2024-03-01T00:00:00.000000Z"),
    ("2024", "2024-12-31"),
    ("2024-03-05T10:00:00Z", "2024-03-05T12:00:00+02:00"),
    ("2024-03-05T10:00:00Z", "2024-03-05T10:00:00.999Z"),
    ("2024-03-05T10:00:00.0000001Z", "2024-03-05T10:00:00.0000009Z"),
    ("2024-03-05T10:00Z", "2024-03-05T10:00:59.999999Z"),
    ("", "2024-03-05T10:00:00Z"),
    ("", ""),
  )

  expect not is_after(one, other) and not is_after(other, one)
}

test "a month ends by its own zone's clocks" {
  february = in_zone("America/New_York", "2024-02")
  expect not in_zone("UTC", "2024-03-01T04:59:59Z").is_certainly_after(february)
  expect in_zone("UTC", "2024-03-01T05:00:00Z").is_certainly_after(february)
}

test "a day includes the hour that's repeated at its end" {
  day = in_zone("America/Sao_Paulo", "2018-02-17")
  expect day.latest - day.earliest + 1 == 25h.micros()
}

test "every zone can read the calendar's ends, and a day that Samoa skipped" {
  for name in tzdata.names() {
    for written in ["0000", "0000-01-01", "9999", "9999-12-31", "2011-12-30"] {
      expect in_zone(name, written).written == written
    }

    for written in ["0000-01-01 00:00", "9999-12-31 23:59:59.999999", "2011-12-30 12:00"] {
      expect in_zone(name, written).written == written
    }
  }
}

test "a day and a month include each of their instants" (day: Date, clock: TimeOfDay) {
  instant = day.at(clock).micros()
  for written in ["{day}", "{day.year_month()}", day.year.zero_pad(4)] {
    when = in_zone("UTC", written)
    expect when.earliest <= instant <= when.latest
  }
}

// A day that's read as too short would let a sign-up override an opt-out that may be later.
test "a day has each of its instants where the clocks change around midnight" {
  (name, changes_on) = each(
    ("America/St_Johns", "2005-10-30"),   // 00:01 went back to 23:01 on the day before.
    ("America/Havana", "2020-11-01"),     // Midnight came twice.
    ("America/Havana", "2020-03-08"),     // Midnight was skipped.
    ("America/Sao_Paulo", "2018-02-18"),  // Midnight went back to 23:00.
    ("Pacific/Apia", "2011-12-30"),       // A whole day was skipped.
    ("Pacific/Kwajalein", "1969-09-30"),  // Nearly a whole day came twice.
  )

  local = tzdata.load(name) else panic("no such zone")
  near = Moment.from_seconds(in_zone("UTC", changes_on).earliest / 1_000_000)
  for step in -96..96 {
    for instant in [near + 30m * step, near + 30m * step - 1us] {
      day = parse("{local.to_local(instant).date}", local) else panic("that's a day")
      expect day.earliest <= instant.micros() <= day.latest
    }
  }
}

test "in every zone, a day has the instants on both sides of each change of its clocks" {
  set_time_limit(120s)
  for_each_clock_change(since: "1800-01-01", (local, change) => {
    for instant in [change - 1us, change] {
      day = parse("{local.to_local(instant).date}", local) else panic("that's a day")
      expect day.earliest <= instant.micros() <= day.latest
    }
  })
}

test "with no zone, a date runs from its start at +14:00 to its end at -12:00" {
  (written, first, last) = each(
    ("2024-03-05", "2024-03-05", "2024-03-05"),
    ("2024-02", "2024-02-01", "2024-02-29"),
    ("2024", "2024-01-01", "2024-12-31"),
  )

  expect anywhere(written).earliest == anywhere("{first}T00:00:00+14:00").earliest
  expect anywhere(written).latest == anywhere("{last}T23:59:59-12:00").latest
}

// No offset goes untried, since each is a zone's first or begins at a change. Some from before 1971
// were further from UTC, but a list can't have those years.
test "a date with no zone includes the same date in every zone" {
  set_time_limit(120s)
  for_each_clock_change(since: "1971-01-01", (local, change) => {
    for days in -1..=1 {
      day = local.to_local(change + 24h * days).date
      for written in ["{day}", "{day.year_month()}", "{day.year}"] {
        (vague, exact) = (anywhere(written), parse(written, local) else panic("that's a date"))
        expect vague.earliest <= exact.earliest and exact.latest <= vague.latest
      }
    }
  })
}

test "a time lasts as long as its last digit" {
  (fraction, micros) = each(
    ("", 1_000_000),
    (".0", 100_000),
    (".00", 10_000),
    (".000", 1_000),
    (".00000", 10),
    (".000000", 1),
    (".000000000", 1),
  )

  when = in_zone("UTC", "1970-01-01T01:00:00{fraction}+01:00")
  expect when.earliest == 0 and when.latest == micros - 1
}

const offsets: [Str] = ["Z", "z", "+00:00", "-00:00", "+01", "-0330", "+05:45", "-23:59"]

test "a time with no seconds lasts from its first second to its last" {
  (minute, offset) = ("2024-03-05{each("T", "t", " ")}{each("00:01", "23:59")}", each(offsets))
  when = anywhere("{minute}{offset}")
  expect when.earliest == anywhere("{minute}:00{offset}").earliest
  expect when.latest == anywhere("{minute}:59{offset}").latest
}

test "a time with no offset runs from its earliest reading to the end of its latest" {
  (name, minute, first_offset, last_offset) = each(
    ("UTC", "2024-03-05T10:00", "Z", "Z"),
    ("Asia/Kathmandu", "2024-03-05 00:01", "+05:45", "+05:45"),
    ("no zone", "2024-03-05 10:00", "+14:00", "-12:00"),

    // The clocks skipped from 02:00 to 03:00.
    ("Europe/Berlin", "2024-03-31 01:59", "+01:00", "+01:00"),
    ("Europe/Berlin", "2024-03-31 02:00", "+02:00", "+01:00"),
    ("Europe/Berlin", "2024-03-31 02:59", "+02:00", "+01:00"),
    ("Europe/Berlin", "2024-03-31 03:00", "+02:00", "+02:00"),

    // They went back from 03:00 to 02:00.
    ("Europe/Berlin", "2024-10-27 01:59", "+02:00", "+02:00"),
    ("Europe/Berlin", "2024-10-27 02:00", "+02:00", "+01:00"),
    ("Europe/Berlin", "2024-10-27 02:59", "+02:00", "+01:00"),
    ("Europe/Berlin", "2024-10-27 03:00", "+01:00", "+01:00"),

    // Half an hour came twice, and a whole day was skipped.
    ("Australia/Lord_Howe", "2024-04-07 01:45", "+11:00", "+10:30"),
    ("Pacific/Apia", "2011-12-30 12:00", "+14:00", "-10:00"),
  )

  for rest in ["", ":00", ":59", ":00.5", ":00.250", ":00.0001", ":59.999999", ":59.9999999999"] {
    written = "{minute}{rest}"
    expect parse(written, tzdata.load(name)) == some(When {
      written,
      earliest: anywhere("{written}{first_offset}").earliest,
      latest: anywhere("{written}{last_offset}").latest,
    })
  }
}

// A time that's read too narrowly would let a sign-up override an opt-out that may be later.
test "around each change of any zone's clocks, what they show includes the real instant" {
  set_time_limit(120s)
  for_each_clock_change(since: "1971-01-02", (local, change) => {
    for instant in [change - 1h, change - 1us, change, change + 1h - 1us] {
      for pattern in ["%F %H:%M", "%FT%T", "%F 00:00:00"] {
        written = local.format(pattern, instant)
        (vague, exact) = (anywhere(written), parse(written, local) else panic("that's a time"))
        expect exact.earliest <= instant.micros() <= exact.latest
        expect vague.earliest <= exact.earliest and exact.latest <= vague.latest
      }
    }
  })
}

const midnights: [Str] = [" 00:00", "T00:00:00", " 00:00:00.0", "T00:00:00.0000000000"]

test "with no offset, midnight means just what its day does" {
  (name, day) = each(
    ("UTC", "2024-03-05"),
    ("no zone", "2024-03-05"),
    ("Europe/Berlin", "2024-03-31"),   // 23 hours
    ("Europe/Berlin", "2024-10-27"),   // 25 hours
    ("America/Havana", "2020-11-01"),  // Midnight came twice.
    ("America/Havana", "2020-03-08"),  // Midnight was skipped.
    ("Pacific/Apia", "2011-12-30"),    // The whole day was skipped.
  )

  (written, local) = ("{day}{each(midnights)}", tzdata.load(name))
  alone = parse(day, local) else panic("that's a day")
  expect parse(written, local) == some(When { ..alone, written })
}

test "with an offset, midnight means its day at that offset, whatever the zone" {
  offset = each(offsets)
  when = in_zone("Europe/Berlin", "2024-10-27{each(midnights)}{offset}")
  expect when.earliest == anywhere("2024-10-26T23:59:59{offset}").latest + 1
  expect when.latest == anywhere("2024-10-27T23:59:59{offset}").latest
}

test "any digit but zero keeps a time as exact as it's written" {
  (clock, length) = each(
    ("10:00", 1m),
    ("00:01", 1m),
    ("00:00:01", 1s),
    ("00:00:00.001", 1ms),
    ("00:00:00.0000001", 1us),
  )

  when = in_zone("UTC", "2024-03-05T{clock}{each("", "Z", "+01:00")}")
  expect when.latest - when.earliest + 1 == length.micros()
}

// Tools cut an instant down to a year, a month, a day, a minute or a second, and may pad a day with
// zeros.
const exported_forms: [Str] = [
  "%Y", "%Y-%m", "%F", "%F %H:%M", "%FT%T", "%F 00:00", "%FT00:00:00", "%F 00:00:00.000",
  "%FT%H:%M%:z", "%F %T%:z", "%FT00:00%:z", "%F 00:00:00%z", "%Ft00:00:00.0000000000%:z",
]

test "however a tool exports an instant, what's read includes it" (seed: u64) {
  var rng = random.new(seed)
  names = tzdata.names()
  clocks = tzdata.load(names[rng.below(names.size)]) else panic("no such zone")

  // From 1973 on, every zone's offset is in whole minutes, so a list can write it.
  first = time.parse("1973-01-01T00:00:00Z") else panic("that's a time")
  instant = first + 24h * rng.below(24_000) + 1ms * rng.below(24h.ms())
  for form in exported_forms {
    written = clocks.format(form, instant)
    for when in [anywhere(written), parse(written, clocks) else panic("that's a time")] {
      expect when.earliest <= instant.micros() <= when.latest
    }
  }
}

// This is how a time was read when it needed both its seconds and its offset.
fn parse_full_time(written: Str) -> When? {
  earliest = (try time.parse(written)).micros()
  if written.contains(":60") { return none }

  (_, fraction) = written.cut('.')
  places = if fraction is some(digits) { digits.skip(0, digit) } else { 0 }
  When { written, earliest, latest: earliest + 10.pow(6 - min(places, 6)) - 1 }
}

test "but for midnight, a time with seconds and an offset means what it always did, in any zone" (
  day: Date,
  clock: TimeOfDay,
  digits: u32,
) {
  (kolkata, fraction) = (tzdata.load("Asia/Kolkata"), ".{Int(digits).zero_pad(10)}")
  for separator in ["T", "t", " "] {
    second = zone.format("%F{separator}%T", day.at(clock))
    for size in 0..=fraction.size {
      for offset in offsets {
        written = "{second}{fraction[..size]}{offset}"
        var expected = parse_full_time(written)
        if second.ends_with("00:00:00") and fraction[..size].trim_chars(ascii_set(".0")) == "" {
          expected = expected.map(it => When { ..it, latest: it.earliest + 24h.micros() - 1 })
        }

        expect parse(written, none) == expected and parse(written, kolkata) == expected
      }
    }
  }
}

test "what's malformed or ambiguous isn't guessed at" {
  written = each(
    "2024-13",
    "2023-02-29",
    "03/04/2024",
    "24",
    "+024",
    "soon",
    "2024-03-05T",
    "2024-03-05t10:00",
    "2024-03-05_10:00",
    "2024-03-05  10:00",
    "2024-03 10:00",
    "2024-03-05 10:0",
    "2024-03-05 10.00",
    "2024-03-05 10:61",
    "2024-03-05 10:00:0",
    "2024-03-05 10:00:61",
    "2024-03-05 10:00:00.",
    "2024-03-05 10:00:00:00",
    "2024-03-05 10:00am",
    "2024-03-05 10:00:00 UTC",
    "2016-12-31 23:59:60",
    "2024-03-05 00",
    "2024-03-05 0:00",
    "2024-03-05 00:00.0",
    "2024-03-05t00:00",
    "2024-02-30 00:00",
    "2024-03-05T10Z",
    "2024-03-05T10+01:00",
    "2024-03-05T1000Z",
    "2024-03-05T9:00Z",
    "2024-03-05T10:00:Z",
    "2024-03-05T10:00.5Z",
    "2024-03-05T10:60Z",
    "2024-03-05T24:00Z",
    "2024-03-05T10:00+01:60",
    "2024-03-05T10:00 +01:00",
    "2024-03-05\u{a0}10:00Z",
    "2024-03-05T10:00:00,5Z",
    "2016-12-31T23:59:60Z",
  )

  expect parse(written, Zone.new_utc()) is none
}
