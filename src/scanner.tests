import random
import ./board
import ./catalog { Catalog, Severity }
import ./evidence
import ./findings { Finding }
import ./runs { Count, Lapse }

pub const three_phrases = "critical: panic\nbenign: test panic\nwarning: hot\ninfo: boot"

pub fn scanned(
  log: Str,
  wanted: Catalog = catalog.parse(three_phrases),
  window: Window = 5m,
) -> Board {
  search = Matcher.of(wanted) else panic("the catalog is small")
  var scan = Scan(window)
  for line in log.lines() { scan.add_line(search, line) }
  scan.finish(search)
}

// Returns the first line, the start and the count of each finding.
fn outline(log: Str) -> List<(Int, Duration, Int)> {
  scanned(log).findings.map(finding => (finding.line_number, finding.start, finding.count))
}

test "a line without a timestamp takes the one before it, or else the first" {
  log = """
    hot
    2027-01-06 08:00:00 fans up
    2027-01-06 08:04:59 hot hot
    2027-01-06 08:06:00 fans up
    hot
    2027-01-06 08:11:00 fans up
    hot
    """

  expect outline(log) == [(1, 0s, 4), (7, 11m, 1)]
  expect scanned(log).first_stamp == Moment.from_seconds(1_799_222_400)
}

test "a log without timestamps has one finding for each phrase" {
  expect outline("hot\nboot\nhot") == [(1, 0s, 2), (2, 0s, 1)]
  expect scanned("hot").first_stamp is none
}

test "a match in two runs of one test is excused once" {
  // The first run's end and the second's begin share the second x.
  wanted = catalog.parse("test: t\nbegin: x(\nend: )x\ninfo: x\nexpect: t\ninfo: )x(\nexpect: t")
  log = scanned("x(\n)x(\n)x", wanted)
  expect log.excused == Map.of_pairs([(0, 3)])

  // A match that straddles the two is in neither.
  expect log.findings.map(finding => Int(finding.phrase)) == [1]
  expect log.lapses
    == [Lapse { test_name: "t", kind: :miss(1), count: Count { times: 2, first_line: 1 } }]
}

test "a run with several matches leaves a storm as it was before the first" {
  log = """
    2027-01-06 08:00:00 hot
    2027-01-06 08:04:00 hot
    2027-01-06 08:06:00 hot go
    2027-01-06 08:09:00 hot
    2027-01-06 08:10:00 hot stop
    2027-01-06 08:11:00 hot
    """

  found =
    scanned(log, catalog.parse("test: t\nbegin: go\nend: stop\ninfo: hot\nduring: t")).findings
  expect found.map(finding => (finding.start, finding.until, finding.count))
    == [(0s, 6m, 3), (11m, none, 1)]
}

// README.md warns of this.
test "a later test that shares an end banner closes one that crashed" {
  source = "test: a\nbegin: A\nend: done\ntest: b\nbegin: B\nend: done\ncritical: hot\nduring: a"
  wanted = catalog.parse(source)
  expect scanned("A\nreboot\nhot\nB\ndone", wanted).verdict(wanted.phrases) == :passed
}

// A plain model of the rules that README.md gives for deliberate tests. It has the whole log, and
// tries every position.
data Span { start: Int, end: Int }
data ModelRuns { whole: List<Span>, broken_starts: List<Int> }

fn Span.holds(self, inner: Span) -> Bool { @start <= inner.start and inner.end <= @end }

fn spans_of(text: Str, log: Str) -> List<Span> {
  var spans = List<Span>()
  for start in 0..log.size {
    if log[start..].starts_with(text) { spans.push(Span { start, end: start + text.size }) }
  }

  spans
}

fn model_runs(listed: Test, log: Str) -> ModelRuns {
  begins = spans_of(listed.begin, log)
  banners = (begins + spans_of(listed.end, log)).sorted_by(span => span.start)
  var found = ModelRuns { whole: [], broken_starts: [] }
  for at, banner in banners {
    if not begins.has(banner) { continue }
    if banners.get(at + 1) is some(next) and not begins.has(next) {
      found.whole.push(Span { start: banner.start, end: next.end })
    } else {
      found.broken_starts.push(banner.start)
    }
  }

  found
}

fn line_at(log: Str, at: Int) -> Int { log[..at].count("\n") + 1 }

fn model_lapses(wanted: Catalog, log: Str) -> List<Lapse> {
  var broken = List<Lapse>(), missed = List<Lapse>()
  for listed in wanted.tests {
    found = model_runs(listed, log)
    if found.broken_starts.first() is some(first) {
      count = Count { times: found.broken_starts.size, first_line: line_at(log, first) }
      broken.push(Lapse { test_name: listed.name, kind: :broken_begin, count })
    }

    for id in listed.expects {
      matches = spans_of(wanted.phrases[id].text, log)
      empty = found.whole.filter(run => not matches.any(span => run.holds(span)))
      first = empty.first() else continue
      count = Count { times: empty.size, first_line: line_at(log, first.start) }
      missed.push(Lapse { test_name: listed.name, kind: :miss(id), count })
    }
  }

  broken + missed
}

// Returns the matches that aren't ignored, in the log's order, and how many the tests excused.
fn model_faults(wanted: Catalog, log: Str) -> (List<(PhraseId, Span)>, Map<PhraseId, Size>) {
  var kept = List<(PhraseId, Span)>(), excused = Map<PhraseId, Size>()
  for id, phrase in wanted.phrases {
    contexts = phrase.benign.flat_map(context => spans_of(context, log))
    own_tests = wanted.tests.filter(listed => listed.excuses.has(id))
    own_runs = own_tests.flat_map(listed => model_runs(listed, log).whole)
    for span in spans_of(phrase.text, log) {
      if contexts.any(context => context.holds(span)) { continue }
      if own_runs.any(run => run.holds(span)) {
        excused.get_or_insert(id, 0) += 1
      } else {
        kept.push((id, span))
      }
    }
  }

  (kept.sorted_by(((_, span)) => (span.end, span.start)), excused)
}

// Takes each line's time, counted from the log's first timestamp.
fn model_findings(
  kept: [(PhraseId, Span)],
  log: Str,
  times: [Duration],
  window: Window,
) -> List<Finding> {
  var tally = findings.Tally(window)
  for (id, span) in kept {
    number = line_at(log, span.start)
    offset = (log[..span.start].find_last('\n') else -1) + 1
    line = log.lines()[number - 1]
    tally.add(
      id,
      times[number - 1],
      number,
      () => evidence.quote(line, span.start - offset, span.end - offset),
    )
  }

  tally.findings()
}

// With only three letters, banners and phrases often overlap, nest and share a text.
fn letters(edit rng: random.Rng, size: Int) -> Text {
  List.filled_by(size, _ => "{Char("xyz"[rng.below(3)])}").join("")
}

fn random_catalog(edit rng: random.Rng) -> Catalog {
  var wanted = Catalog { phrases: [] }
  for _ in 0..4 {
    text = letters(edit rng, 1 + rng.below(3))
    if wanted.phrases.any(phrase => phrase.text == text) { continue }
    benign = List.filled_by(rng.below(2), _ => letters(edit rng, 1) + text)
    wanted.phrases.push(Phrase { text, severity: Severity.all[rng.below(3)], benign })
  }

  for number in 0..4 {
    (begin, end) = (letters(edit rng, 1 + rng.below(3)), letters(edit rng, 1 + rng.below(3)))
    if begin.contains(end) or end.contains(begin) { continue }
    var listed = Test { name: "test {number}", begin, end }
    for id in 0..wanted.phrases.size {
      choice = rng.below(3)
      if choice > 0 { listed.excuses.push(id) }
      if choice > 1 { listed.expects.push(id) }
    }

    wanted.tests.push(listed)
  }

  wanted
}

// Returns a log whose clock jumps about, and each line's time. One line is too long to quote whole.
fn random_log(edit rng: random.Rng) -> (Text, List<Duration>) {
  var log = "2027-01-06 08:00:00\n", times: List<Duration> = [0s], second = 0
  for number in 0..rng.below(12) {
    if rng.below(3) > 0 {
      second = rng.below(10)
      log.add("2027-01-06 08:00:0{second} ")
    }

    log.add(letters(edit rng, rng.below(9)))
    if number == 2 { log.add(".".repeat(100) + letters(edit rng, 4)) }
    log.add("\n")
    times.push(1s * second)
  }

  (log, times)
}

fn total_of(log: Board, id: PhraseId) -> Int {
  log.findings.filter(finding => finding.phrase == id).sum(finding => finding.count)
}

test "a log with tests agrees with the plain model" (seed: u32) {
  set_time_limit(120s)
  var rng = random.new(seed)
  for _ in 0..10 {
    wanted = random_catalog(edit rng)
    (text, times) = random_log(edit rng)
    window = 1s * (1 + rng.below(5))
    (kept, excused) = model_faults(wanted, text)
    lapses = model_lapses(wanted, text)

    log = scanned(text, wanted, window)
    expect log.excused == excused and log.lapses == lapses
    expect log.findings.map(finding => Finding { ..finding, ordinal: 0 })
      == model_findings(kept, text, times, window).map(finding => Finding { ..finding, ordinal: 0 })

    severities = kept.map(((id, _)) => wanted.phrases[id].severity)
    expect (log.verdict(wanted.phrases) == :failed) == severities.has(:critical)
    expect (log.verdict(wanted.phrases) == :passed)
      == (lapses.is_empty() and severities.all(severity => severity == :info))

    untested = scanned(text, Catalog { ..wanted, tests: [] }, window)
    for id in 0..wanted.phrases.size {
      expect total_of(log, id) + (log.excused.get(id) else 0) == total_of(untested, id)
    }
  }
}
