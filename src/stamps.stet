// Reads the timestamp that a console server puts at the start of a line.
import time

// Serial consoles often leave a CR after the end of the line before.
const lead_in = ascii_set_where(byte => byte is '\t' | '\r' | ' ' | '[')
const digits = ascii_set("0123456789")

// The years 0 to 9999, which are all that the report can print.
const earliest = Moment.from_seconds(-62_167_219_200)
const latest = Moment.from_seconds(253_402_300_800) - 1us

// Returns the time that the line begins with, such as `2027-01-06T08:00:00.25+01:00` or
// `[2027-01-06 07:00:00]`. A time without an offset is taken to be in UTC.
pub fn time_of(line: [u8]) -> Moment? {
  claim if result is some(moment) { earliest <= moment <= latest }

  stamp = line[line.skip(0, lead_in)..]
  if stamp.size < 19 or stamp[10] is not 'T' | 't' | ' ' or stamp[16] != ':' { return none }

  date = try time.Date.parse(stamp[..10])
  minute = try time.TimeOfDay.parse(stamp[11..16])
  second = try two_digits(stamp, 17)
  if second > 60 { return none }  // A leap second counts as the one after it.

  (fraction, rest) = cut_fraction(stamp[19..])
  moment = date.at(minute) + 1s * second + fraction - (utc_offset(rest) else 0s)

  // An offset can move a time out of those years. Two such findings would be printed with the same
  // start, so they have to collapse as if they had it.
  min(max(moment, earliest), latest)
}

// Splits off a leading fraction of a second, such as `.25`, and drops what's below a microsecond.
fn cut_fraction(text: [u8]) -> (Duration, [u8]) {
  if text is not ['.' | ',', '0'..='9', ..] { return (0s, text) }

  end = text.skip(1, digits)
  var fraction = 0s, place = 100ms
  for digit in text[1..end] {
    fraction += place * Int(digit - '0')
    place /= 10
  }

  (fraction, text[end..])
}

// Reads a leading offset such as `+01:00`, `-0800` or `+01`.
fn utc_offset(text: [u8]) -> Duration? {
  claim if result is some(offset) { -24h < offset < 24h }

  [sign, ..] = text else return none
  if sign is not '+' | '-' { return none }

  hours = try two_digits(text, 1)
  minutes = two_digits(text, if text.get(3) is some(':') { 4 } else { 3 }) else 0
  if hours > 23 or minutes > 59 { return none }

  offset = 1h * hours + 1m * minutes
  if sign == '+' { offset } else { -offset }
}

fn two_digits(text: [u8], at: Int) -> Int? { (try text.slice(at, at + 2)).parse_digits(10) }
