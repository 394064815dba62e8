import server/scenarios { CommandResult }
import ./command { faults, triage }

fn in_utc(line: Str) -> Text? { time_of(line).map(moment => time.format(moment)) }

test "reads the usual ways to write one time" {
  line = each(
    "2027-01-06T08:00:00Z boot",
    "2027-01-06 08:00:00",
    "2027-01-06 08:00:00, boot",
    "2027-01-06 08:00:00 -12 V rail",
    "[2027-01-06 08:00:00] boot",
    "\r [2027-01-06T08:00:00.000] boot",
    "2027-01-06T09:00:00+01 boot",
    "2027-01-06T13:30:00+05:30 boot",
    "2027-01-05T23:30:00.0-0830 boot",
  )

  expect in_utc(line) == "2027-01-06T08:00:00.000Z"
}

test "a CR or a NUL that's left from the line before doesn't hide a time" with scenarios {
  run = triage(faults, [("odd", "\r\u{0} [2027-01-06T08:00:00.000] reboot")])
  expect run.stdout.contains("  info  2027-01-06T08:00:00Z  1x  line 1  reboot\n")
}

expect in_utc("2027-01-06 08:00:00,25 boot") == "2027-01-06T08:00:00.250Z"
expect in_utc("2027-01-06T08:00:00.123456789Z") == "2027-01-06T08:00:00.123456Z"

expect in_utc("2027-01-06T08:00:00+23:59") == "2027-01-05T08:01:00.000Z"
expect in_utc("2027-01-06T08:00:00-23:59") == "2027-01-07T07:59:00.000Z"

test "a message after a comma or a full stop isn't an offset" {
  expect in_utc("2027-01-06 08:00:00{each(",", ".")}-12V rail low") == "2027-01-06T08:00:00.000Z"
}

expect in_utc("2016-12-31T23:59:60Z boot") == "2017-01-01T00:00:00.000Z"
expect in_utc("2027-01-06t08:00:00z boot") == "2027-01-06T08:00:00.000Z"

test "an offset that no clock has is ignored" {
  offset = each("99:99", "24:00", "24", "00:60", "0160", "1", "1:00", "ab:cd", "+1:00", "")
  expect in_utc("2027-01-06T08:00:00{each("+", "-")}{offset} boot") == "2027-01-06T08:00:00.000Z"
}

test "a time beyond the calendar counts as the nearest one in it" {
  expect time_of("0000-01-01T00:00:00+01:00") == time.parse("0000-01-01T00:00:00Z")
  expect time_of("9999-12-31T23:59:59-01:00") == time_of("9999-12-31T23:59:59.999999Z")
  expect in_utc("0000-01-01T00:00:00.000001Z") == "0000-01-01T00:00:00.000001Z"
  expect in_utc("9999-12-31T23:59:59.999999Z") == "9999-12-31T23:59:59.999999Z"
}

test "a time at either end of the calendar is reported" with scenarios {
  log = "0000-01-01T00:00:00+01:00 reboot\n9999-12-31T23:59:59-01:00 reboot"
  expect triage(faults, [("odd", log)]).stdout.count("1x") == 2
}

test "two times beyond the calendar aren't reported as two findings with one start" with scenarios {
  (stamp, sign) = each(("0000-01-01T00:00:00", "+"), ("9999-12-31T23:59:59", "-"))
  run = triage(faults, [("odd", "{stamp}{sign}01:00 reboot\n{stamp}{sign}03:00 reboot")])
  expect run.stdout.contains("Z  2x  line 1  reboot\n  > 1: ")
}

test "finds no time in other lines" {
  line = each(
    "",
    "[   12.345678] EDAC MC0: 1 CE memory read error",
    "Built on 2027-01-06 08:00:00",
    "2027-01-06 08:00",
    "2027-02-30 08:00:00",
    "2027-01-06 25:00:00",
  )

  expect time_of(line) is none
}

test "a time needs its dashes, colons and seconds, and a lone CR starts no new one" with scenarios {
  source = "info: Fan retry\n"

  offsets_log = """
    Fan retry
    2027-01-06T09:00:00.25+01:00 boot
    2027-01-06T00:01:00-0800 Fan retry
    2027-01-06 09:02:00 +0100 Fan retry

    """

  short_log = """
    2027-01-06T08:00Z Fan retry
    20270106T120000Z Fan retry

    """

  cr_log = "2027-01-06 08:00:00 boot\r"
    + "2027-01-06 09:00:00 Fan retry\r"
    + "2027-01-06 12:00:00 Fan retry\r"

  stdout = """
    PASS offsets.log
      info  2027-01-06T08:00:00.25Z  2x  line 1  Fan retry
      info  2027-01-06T09:02:00Z     1x  line 4  Fan retry
      > 1: Fan retry

    PASS short.log
      note: no timestamps, so all repeats collapse
      info  -  2x  line 1  Fan retry
      > 1: 2027-01-06T08:00Z Fan retry

    PASS cr.log
      info  2027-01-06T08:00:00Z  2x  line 1  Fan retry
      > 1: 2027-01-06 08:00:00 boot\u{fffd}2027-01-06 09:00:00 Fan retry\u{fffd}2027-01-06 12:00:00 Fan retry

    3 boards: 0 fail, 0 watch, 3 pass

    """

  run = triage(source, [("offsets.log", offsets_log), ("short.log", short_log), ("cr.log", cr_log)])
  expect run == CommandResult { stdout }
}

test "reads back any RFC 3339 time" (seconds: u32, micros: u32, minutes: i8) {
  moment = Moment.from_seconds(seconds) + 1us * micros
  local = time.format(moment + 1m * minutes).trim_suffix("Z")
  sign = if minutes < 0 { "-" } else { "+" }
  size = Int(minutes).abs()
  expect time_of("{local}{sign}{(size / 60).zero_pad(2)}:{(size % 60).zero_pad(2)} boot") == moment
}

test "agrees with std on each part of RFC 3339" {
  day_and_time = each("2016-12-31T23:59", "2016-12-31t23:59", "2016-12-31 23:59")
  seconds = each("00", "59", "60", "61", "6x") + each("", ".5", ".1234567")
  stamp = "{day_and_time}:{seconds}{each("Z", "z", "+00:00", "-0000", "+00")}"
  expect time_of("{stamp} boot") == time.parse(stamp)
}

// Pieces of a message that could be taken for more of a timestamp.
table Lookalike | text: Str {
  plus          | "+"
  minus         | "-"
  number        | "12"
  colon         | ":"
  dot           | "."
  volts         | "V"
}

test "a line's message doesn't change its time" (pieces: List<Lookalike>) {
  stamp = "2027-01-06 08:00:00" + each("", ".25", ",25") + each("", "Z", "+01", "-08:30")
  separator = each(" ", "\t", "]", ",", ".", ";", "|")
  message = pieces.map(piece => piece.text).join("")

  // Digits that come straight after the seconds and a comma or a dot are a fraction.
  if stamp.ends_with(":00") and separator is "," | "." and message.starts_with("12") { return }
  expect time_of(stamp + separator + message) == time_of(stamp)
}

test "a garbled stamp doesn't panic" (kept: u8, noise: List<u8>) {
  stamp = "[2027-01-06T08:00:00.25+01:00]".bytes
  _ = time_of(concat([stamp.first_items(Int(kept) % (stamp.size + 1)), noise]))
}
