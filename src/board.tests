const source = "critical: panic\nbenign: test panic\nwarning: hot\ninfo: boot"

fn scanned(log: Str) -> Board {
  search = Matcher.of(catalog.parse(source)) else panic("the catalog is small")
  var scan = Scan(5m)
  for line in log.lines() { scan.add_line(search, line) }
  scan.finish(search)
}

fn verdict_of(log: Str) -> Verdict { scanned(log).verdict(catalog.parse(source).phrases) }

expect verdict_of("all is well") == :passed
expect verdict_of("boot\ntest panic\n\n") == :passed
expect verdict_of("boot\nhot") == :watched
expect verdict_of("hot\npanic\nboot") == :failed
expect verdict_of("test panic, then a real panic") == :failed

test "a board whose console said nothing doesn't pass" {
  expect verdict_of(each("", "\r\n \n", "\u{0}\u{0}")) == :watched
}

// Returns the first line, the start and the count of each finding.
fn outline(log: Str) -> List<(Int, Duration, Int)> {
  scanned(log).findings.map(finding => (finding.line_number, finding.start, finding.count))
}

test "a line without a timestamp takes the one before it, or else the first" {
  log = """
    hot
    2027-01-06 08:00:00 fans up
    2027-01-06 08:04:59 hot hot
    2027-01-06 08:06:00 fans up
    hot
    """

  expect outline(log) == [(1, 0s, 3), (5, 6m, 1)]
  expect scanned(log).first_stamp == Moment.from_seconds(1_799_222_400)
}

test "a log without timestamps has one finding for each phrase" {
  expect outline("hot\nboot\nhot") == [(1, 0s, 2), (2, 0s, 1)]
  expect scanned("hot").first_stamp is none
}
