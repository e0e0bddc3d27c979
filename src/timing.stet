// When something happened, as far as a list says.
import time { Date, TimeOfDay, YearMonth }
import zone { Zone }

// It happened at some instant from `earliest` to `latest`, in microseconds since 1970.
pub data When { written: Text, earliest: Int, latest: Int } where earliest <= latest

// This isn't bounded by the time of its upload, or the order of imports would matter.
pub const undated = When { written: "", earliest: Int.min_value(), latest: Int.max_value() }

pub spec fn When.could_be(self, instant: Int) -> Bool { @earliest <= instant <= @latest }

pub spec fn When.includes(self, other: When) -> Bool {
  @could_be(other.earliest) and @could_be(other.latest)
}

pub fn When.is_certainly_after(self, other: When) -> Bool {
  // It's later whenever each of the two really happened.
  claim result == every mine: Int {
    every theirs: Int {
      if @could_be(mine) and other.could_be(theirs) { mine > theirs }
    }
  }

  prove @could_be(@earliest) and other.could_be(other.latest)
  @earliest > other.latest
}

pub proof fn undated_is_in_no_order(other: When) {
  claim not undated.is_certainly_after(other) and not other.is_certainly_after(undated)
}

pub fn When.is_in_the_future(self, now: Moment) -> Bool { @earliest > now.micros() }

const digit = ascii_set("0123456789")

// Old tools write dates such as 1970-01-01 and 0000-00-00 for "unknown". This goes by the year as
// it's written, whatever follows.
pub fn is_placeholder(written: Str) -> Bool {
  year = written[..written.skip(0, digit)]
  year.size == 4 and year <= "1970"
}

// Reads a time, a day, a month, a year or "". A time may have its own offset, and the rest go by
// the clocks of `local`. If that's none, they may be anywhere's.
pub fn parse(written: Str, local: Zone?) -> When? {
  // Whatever is filled in to read it, the text that's kept as evidence is the list's own.
  claim if result is some(when) { when.written == written }

  if written == "" { return undated }
  if Date.parse(written) is some(day) { return from_days(written, day, day, local) }
  if YearMonth.parse(written) is some(month) {
    return from_days(written, month.first_day(), month.last_day(), local)
  }

  if written.size == 4 and written.to_u64() is some(year) {
    return from_days(written, try Date.of(Int(year), 1, 1), try Date.of(Int(year), 12, 31), local)
  }

  parse_time(written, local)
}

const last_millisecond = TimeOfDay { hour: 23, minute: 59, second: 59, ms: 999 }

fn from_days(written: Str, first: Date, last: Date, local: Zone?) -> When {
  start = local?.start_of_day(first) else (first.start_of_day() - furthest_ahead)
  (_, end) = readings(last.at(last_millisecond), local)
  When { written, earliest: start.micros(), latest: end.micros() + 999 }
}

// Clocks run from UTC+14:00 to UTC-12:00.
const furthest_ahead = 14h
const furthest_behind = 12h

// Returns the first and last instants that a local time could mean, given the one that it would
// mean in UTC. If the clocks repeated or skipped it, it may go by the offset on either side of that
// change.
fn readings(as_utc: Moment, local: Zone?) -> (Moment, Moment) {
  named = local else return (as_utc - furthest_ahead, as_utc + furthest_behind)
  wall = zone.LocalTime { date: time.date(as_utc), time: time.time_of_day(as_utc) }
  finer = as_utc - wall.date.at(wall.time)  // A LocalTime stops at milliseconds.
  match named.to_moment(wall) {
    :unique(only) => (only + finer, only + finer)
    :ambiguous(first, last) | :skipped(first, last) => (first + finer, last + finer)
  }
}

const clock_start = "2024-03-05T".size
const clock_character = ascii_set("0123456789:.")

fn parse_time(written: Str, local: Zone?) -> When? {
  rest = try written.slice(clock_start, written.size)
  clock = rest[..rest.skip(0, clock_character)]
  (day, offset) = (written[..clock_start], rest[clock.size..])
  if clock.contains(":60") { return none }  // A leap second would be read as the next day.
  if offset == "" and day.ends_with("t") { return none }  // Only RFC 3339 allows that for a T.

  // This fills in what RFC 3339 needs, and a list may leave out.
  seconds = if has_seconds(clock) { "" } else { ":00" }
  start = try time.parse("{day}{clock}{seconds}{if offset == "" { "Z" } else { offset }}")
  if offset == "" and is_midnight(clock) {
    return from_days(written, time.date(start), time.date(start), local)
  }

  (first, last) = if offset == "" { readings(start, local) } else { (start, start) }
  When { written, earliest: first.micros(), latest: last.micros() + length_in_micros(clock) - 1 }
}

fn has_seconds(clock: Str) -> Bool { clock.size > "10:00".size }

// Many tools write a bare day this way, so it stands for the whole day.
fn is_midnight(clock: Str) -> Bool { clock.bytes.all(byte => byte is '0' | ':' | '.') }

// A time is only as exact as its last digit, so 10:00 may be anywhere in that minute, and 10:00:00
// anywhere in that second.
fn length_in_micros(clock: Str) -> Int {
  if is_midnight(clock) { return 24h.micros() }
  if not has_seconds(clock) { return 1m.micros() }
  (_, fraction) = clock.cut('.')
  places = if fraction is some(digits) { digits.size } else { 0 }
  10.pow(6 - min(places, 6))
}
