// When something happened, as far as a list says.
import time { Date, TimeOfDay, Timestamp, YearMonth }
import zone { Zone }

// It happened at some instant from `earliest` to `latest`, in microseconds since 1970.
pub data When { written: Text, earliest: Int, latest: Int } where earliest <= latest

// This isn't bounded by the time of its upload, or the order of imports would matter.
pub const undated = When { written: "", earliest: Int.min_value(), latest: Int.max_value() }

pub spec fn When.could_be(self, instant: Int) -> Bool { @earliest <= instant <= @latest }

pub spec fn When.includes(self, other: When) -> Bool {
  @could_be(other.earliest) and @could_be(other.latest)
}

pub fn When.is_certainly_after(self, other: When) -> Bool {
  // It's later whenever each of the two really happened.
  claim result == every mine: Int {
    every theirs: Int {
      if @could_be(mine) and other.could_be(theirs) { mine > theirs }
    }
  }

  prove @could_be(@earliest) and other.could_be(other.latest)
  @earliest > other.latest
}

pub proof fn undated_is_in_no_order(other: When) {
  claim not undated.is_certainly_after(other) and not other.is_certainly_after(undated)
}

pub fn When.is_in_the_future(self, now: Moment) -> Bool { @earliest > now.micros() }

const digit = ascii_set("0123456789")

// Old tools write dates such as 1970-01-01 and 0000-00-00 for "unknown". This goes by the year as
// it's written, whatever follows.
pub fn is_placeholder(written: Str) -> Bool {
  year = written[..written.skip(0, digit)]
  year.size == 4 and year <= "1970"
}

// Reads a time, a day, a month, a year or "". A time may have its own offset, and the rest go by
// the clocks of `local`. If that's none, they may be anywhere's.
pub fn parse(written: Str, local: Zone?) -> When? {
  // Whatever is filled in to read it, the text that's kept as evidence is the list's own.
  claim if result is some(when) { when.written == written }

  if written == "" { return undated }
  clocks: Clocks = if local is some(named) { :in_zone(named) } else { :anywhere }
  if Date.parse(written) is some(day) { return from_days(written, day, day, clocks) }
  if YearMonth.parse(written) is some(month) {
    return from_days(written, month.first_day(), month.last_day(), clocks)
  }

  if written.size == 4 and written.to_u64() is some(year) {
    return from_days(written, try Date.of(Int(year), 1, 1), try Date.of(Int(year), 12, 31), clocks)
  }

  parse_time(written, clocks)
}

// The clocks that a date or a time goes by. An offset is how far they are ahead of UTC.
type Clocks = in_zone(read Zone) | at_offset(Duration) | anywhere

// Clocks run from UTC+14:00 to UTC-12:00.
const furthest_ahead = 14h
const furthest_behind = 12h

// Returns the first and last instants at which these clocks could show a time, given the one at
// which UTC's would. If they repeated or skipped it, it may go by the offset on either side of that
// change.
fn Clocks.readings(self, as_utc: Moment) -> (Moment, Moment) {
  match self {
    :anywhere => (as_utc - furthest_ahead, as_utc + furthest_behind)
    :at_offset(ahead) => (as_utc - ahead, as_utc - ahead)
    :in_zone(named) => {
      wall = zone.LocalTime { date: time.date(as_utc), time: time.time_of_day(as_utc) }
      finer = as_utc - wall.date.at(wall.time)  // A LocalTime stops at milliseconds.
      match named.to_moment(wall) {
        :unique(only) => (only + finer, only + finer)
        :ambiguous(first, last) | :skipped(first, last) => (first + finer, last + finer)
      }
    }
  }
}

fn Clocks.start_of_day(self, day: Date) -> Moment {
  if self is :in_zone(named) { named.start_of_day(day) } else { @readings(day.start_of_day()).0 }
}

const last_millisecond = TimeOfDay { hour: 23, minute: 59, second: 59, ms: 999 }

fn from_days(written: Str, first: Date, last: Date, clocks: Clocks) -> When {
  (_, end) = clocks.readings(last.at(last_millisecond))
  When { written, earliest: clocks.start_of_day(first).micros(), latest: end.micros() + 999 }
}

const clock_start = "2024-03-05T".size
const clock_character = ascii_set("0123456789:.")

fn parse_time(written: Str, local: Clocks) -> When? {
  rest = try written.slice(clock_start, written.size)
  clock = rest[..rest.skip(0, clock_character)]
  (day, offset) = (written[..clock_start], rest[clock.size..])
  (as_utc, clocks) = try parse_parts(day, clock, offset, local)

  // Many tools write a bare day as its midnight, so that stands for the whole day.
  if is_midnight(clock) {
    return from_days(written, time.date(as_utc), time.date(as_utc), clocks)
  }

  (first, last) = clocks.readings(as_utc)
  When { written, earliest: first.micros(), latest: last.micros() + length_in_micros(clock) - 1 }
}

// Returns the instant that a day and a time would mean in UTC, and the clocks that they go by.
fn parse_parts(day: Str, clock: Str, offset: Str, local: Clocks) -> (Moment, Clocks)? {
  if clock.contains(":60") { return none }  // A leap second would be read as the next day.

  // This fills in what RFC 3339 needs, and a list may leave out.
  seconds = if has_seconds(clock) { "" } else { ":00" }
  if offset == "" {
    if day.ends_with("t") { return none }  // Only RFC 3339 allows that for a T.
    return (try time.parse("{day}{clock}{seconds}Z"), local)
  }

  (instant, minutes) = Timestamp.parse_zoned("{day}{clock}{seconds}{offset}") catch _ {
    return none
  }

  ahead = 1m * minutes
  (instant.moment() + ahead, :at_offset(ahead))
}

fn has_seconds(clock: Str) -> Bool { clock.size > "10:00".size }

fn is_midnight(clock: Str) -> Bool { clock.bytes.all(byte => byte is '0' | ':' | '.') }

// A time is only as exact as its last digit, so 10:00 may be anywhere in that minute, and 10:00:00
// anywhere in that second.
fn length_in_micros(clock: Str) -> Int {
  if not has_seconds(clock) { return 1m.micros() }
  (_, fraction) = clock.cut('.')
  places = if fraction is some(digits) { digits.size } else { 0 }
  10.pow(6 - min(places, 6))
}
