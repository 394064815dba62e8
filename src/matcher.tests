import server/scenarios { CommandResult }
import ./command { triage }

// Returns the phrase and the start of each fault that counts.
fn faults(source: Str, line: [u8]) -> List<(Int, Int)> {
  matcher = Matcher.of(catalog.parse(source)) else panic("the catalog is small")
  matcher.sightings_in(line).faults.map(fault => (Int(fault.phrase), fault.start)).sorted()
}

const ecc = "critical: ECC error\nbenign: injected ECC error\nbenign: ECC error count: 0"

expect faults(ecc, "an ECC error") == [(0, 3)]
expect faults(ecc, "an ecc error") == []
expect faults(ecc, "injected ECC error") == []
expect faults(ecc, "ECC error count: 0") == []
expect faults(ecc, "injected  ECC error") == [(0, 10)]
expect faults(ecc, concat([[0xff, 0], "ECC error"])) == [(0, 2)]

test "a context excuses only the match that's inside it" {
  expect faults(ecc, "injected ECC error, ECC error") == [(0, 20)]
  expect faults(ecc, "ECC error, injected ECC error") == [(0, 0)]
}

test "a match that sticks out of a context counts" {
  expect faults("info: aa\nbenign: baa", "baaa") == [(0, 2)]
  expect faults("info: aa\nbenign: aab", "aaab") == [(0, 0)]
}

test "a match that overlaps an excused one counts, and so does another phrase's" with scenarios {
  source = """
    critical: ERR ERR
      benign: test ERR ERR
    warning: ERR

    """

  out_log = "[2027-01-06 08:00:00] test ERR ERR ERR\n"
  in_log = "[2027-01-06 08:00:00] test ERR ERR\n"

  stdout = """
    FAIL out.log
      critical  2027-01-06T08:00:00Z  1x  line 1  ERR ERR
      warning   2027-01-06T08:00:00Z  3x  line 1  ERR
      > 1: [2027-01-06 08:00:00] test ERR ERR ERR

    WATCH in.log
      warning  2027-01-06T08:00:00Z  2x  line 1  ERR
      > 1: [2027-01-06 08:00:00] test ERR ERR

    2 boards: 1 fail, 1 watch, 0 pass

    """

  run = triage(source, [("out.log", out_log), ("in.log", in_log)])
  expect run == CommandResult { exit_code: 1, stdout }
}

test "a context excuses only its own phrase" {
  expect faults("info: ECC\nbenign: no ECC error\ninfo: error", "no ECC error") == [(1, 7)]
}

test "one text can be a phrase and the context of others" {
  expect faults("info: a\nbenign: ab\ninfo: b\nbenign: ab\ninfo: ab", "ab") == [(2, 0)]
}

test "one text can be a phrase and a banner of several tests" {
  source = "info: a\nbenign: ab\ntest: t\nbegin: a\nend: b\ntest: u\nbegin: b\nend: a"
  matcher = Matcher.of(catalog.parse(source)) else panic("the catalog is small")
  sightings = matcher.sightings_in("aab")
  expect sightings.faults == [Match { phrase: 0, start: 0, end: 1 }]
  expect sightings.banners.map(banner => (banner.start, Int(banner.test), banner.is_begin))
    == [(0, 0, true), (0, 1, false), (1, 0, true), (1, 1, false), (2, 0, false), (2, 1, true)]
}

// With only two letters, matches often overlap and nest.
type Letter = a | b
type Word = List<Letter> where it.size <= 2
type Run = List<Letter> where it.size <= 8
type FewPieces = List<(Run, u8)> where it.size <= 4
data Entry { first: Letter, rest: Word, around: List<(Word, Word)> }

fn spelled(letters: [Letter]) -> Text { letters.map(letter => letter.name).join("") }

fn positions_of(text: Str, line: [u8]) -> List<Int> {
  var starts = List<Int>()
  for at in 0..line.size {
    if line[at..].starts_with(text) { starts.push(at) }
  }

  starts
}

fn check_against_plain_search(phrases: [Phrase], line: [u8]) {
  var expected = List<(Int, Int, Int)>()
  for id, phrase in phrases {
    for start in positions_of(phrase.text, line) {
      end = start + phrase.text.size
      is_inside = phrase.benign.any(context => {
        positions_of(context, line).any(at => at <= start and end <= at + context.size)
      })

      if not is_inside { expected.push((id, start, end)) }
    }
  }

  matcher = Matcher.of(Catalog { phrases }) else panic("the catalog is small")
  found =
    matcher.sightings_in(line).faults.map(fault => (Int(fault.phrase), fault.start, fault.end))
  expect found.sorted() == expected
}

test "agrees with trying each text at each position" (entries: List<Entry>, letters: List<Letter>) {
  set_time_limit(120s)
  phrases = entries.map(entry => {
    text = spelled([entry.first]) + spelled(entry.rest)
    benign = entry.around.map(((before, after)) => spelled(before) + text + spelled(after))
    Phrase { text, severity: :info, benign }
  })

  check_against_plain_search(phrases, spelled(letters))
}

// The searcher builds an extra table when it has more than 64 needles.
test "a large catalog agrees too, with any bytes between its matches" (pieces: FewPieces) {
  phrases = List.filled_by(40, n => {
    text = (n + 16).to_radix(2, 0).replace("0", "a").replace("1", "b")
    Phrase { text, severity: :info, benign: ["a{text}A"] }
  })

  line = pieces.flat_map(((letters, noise)) => concat([
    spelled(letters),
    [noise],
    spelled(letters),
    "A",
  ]))
  check_against_plain_search(phrases, line)
}
