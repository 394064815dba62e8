fn in_utc(line: Str) -> Text? { time_of(line).map(moment => time.format(moment)) }

test "reads the usual ways to write one time" {
  line = each(
    "2027-01-06T08:00:00Z boot",
    "2027-01-06 08:00:00",
    "2027-01-06 08:00:00, boot",
    "2027-01-06 08:00:00 -12 V rail",
    "[2027-01-06 08:00:00] boot",
    "\r\u{0} [2027-01-06T08:00:00.000] boot",
    "2027-01-06T09:00:00+01 boot",
    "2027-01-06T13:30:00+05:30 boot",
    "2027-01-05T23:30:00.0-0830 boot",
  )

  expect in_utc(line) == "2027-01-06T08:00:00.000Z"
}

expect in_utc("2027-01-06 08:00:00,25 boot") == "2027-01-06T08:00:00.250Z"
expect in_utc("2027-01-06T08:00:00.123456789Z") == "2027-01-06T08:00:00.123456Z"

test "finds no time in other lines" {
  line = each(
    "",
    "[   12.345678] EDAC MC0: 1 CE memory read error",
    "Built on 2027-01-06 08:00:00",
    "2027-01-06 08:00",
    "2027-02-30 08:00:00",
    "2027-01-06 25:00:00",
  )

  expect time_of(line) is none
}

test "reads back any RFC 3339 time" (seconds: u32, micros: u32, minutes: i8) {
  moment = Moment.from_seconds(seconds) + 1us * micros
  local = time.format(moment + 1m * minutes).trim_suffix("Z")
  sign = if minutes < 0 { "-" } else { "+" }
  size = Int(minutes).abs()
  expect time_of("{local}{sign}{(size / 60).zero_pad(2)}:{(size % 60).zero_pad(2)} boot") == moment
}

test "a garbled stamp doesn't panic" (kept: u8, noise: List<u8>) {
  stamp = "[2027-01-06T08:00:00.25+01:00]".bytes
  _ = time_of(concat([stamp.first_items(Int(kept) % (stamp.size + 1)), noise]))
}
