// Reads one board's log a line at a time, and gives the board its verdict.
import ./catalog { Phrase, PhraseId, Severity, Test }
import ./findings { Finding, Window }
import ./ledger { Ledger, Line }
import ./matcher { Matcher, Sightings }
import ./misses { Misses }
import ./runs { Lapse, Pairing, Run }
import ./stamps

pub table Verdict | label: Str {
  failed          | "FAIL"
  watched         | "WATCH"
  passed          | "PASS"
}

// What a whole log showed. The findings' starts count from `first_stamp`. `excused` has the
// phrases that tests excused, with the number of matches.
pub data Board {
  findings: List<Finding>,
  lapses: List<Lapse>,
  excused: Map<PhraseId, Size>,
  first_stamp: Moment?,
  is_blank: Bool,
  is_unfinished: Bool,
}

// The counts add up to the matches in the lines that aren't excused, blank means blank, and
// unfinished means that no line holds the finish text.
pub spec fn Board.accounts_for(self, lines: [List<u8>], search: Matcher) -> Bool {
  @is_blank == are_blank(lines)
    and @is_unfinished == are_unfinished(lines, search)
    and (every finding in @findings { finding.count >= 1 and finding.phrase < search.phrases.size })
    and if search.is_search_exact() {
      every id, phrase in search.phrases {
        findings.total(@findings, id) + (@excused.get(id) else 0) == count_in(lines, phrase)
      }
    }
}

spec fn count_in(lines: [List<u8>], phrase: Phrase) -> Int {
  lines.sum(line => matcher.unexcused_starts(phrase, line).size)
}

spec fn are_blank(lines: [List<u8>]) -> Bool {
  every line in lines {
    every byte in line { byte <= ' ' }
  }
}

spec fn are_unfinished(lines: [List<u8>], search: Matcher) -> Bool {
  search.finish_text is some(text) and every line in lines { not line.contains(text) }
}

// A log that's being read. `elapsed` is the time from its first timestamp to its latest, so a line
// without one takes the time of the one before it, or else of the first. `offset` is where the next
// line starts, counting one byte for each line break.
pub type Scan {
  ledger: Ledger,
  pairing: Pairing,
  misses: Misses,
  line_count: Int = 0,
  offset: Int = 0,
  first_stamp: Moment? = none,
  elapsed: Duration = 0s,
  is_blank: Bool = true,
  has_finish_text: Bool = false,
  pub readonly lines: ProofOnly<List<List<u8>>> = proof_only([]),
}

pub spec fn Scan.window(self) -> Window { @ledger.tally.window }

pub spec fn Scan.accounts_for_its_lines(self, search: Matcher) -> Bool {
  opaque
  @is_blank == are_blank(@lines)
    and @is_unfinished(search) == are_unfinished(@lines, search)
    and (every id: PhraseId { id < search.phrases.size or @ledger.tally.counted(id) == 0 })
    and if search.is_search_exact() {
      every id, phrase in search.phrases { @ledger.seen(id) == count_in(@lines, phrase) }
    }
}

pub fn Scan.new(window: Window) -> Scan {
  claim result.is_blank and not result.has_finish_text and result.lines.is_empty()
  claim result.window() == window
  claim every phrase: PhraseId { result.ledger.seen(phrase) == 0 }

  Scan { ledger: Ledger(window), pairing: Pairing(), misses: Misses() }
}

pub fn Scan.add_line(edit self, search: Matcher, line: [u8]) {
  claim @window() == (old self).window()
  claim every phrase: PhraseId {
    @ledger.seen(phrase)
      == (old self).ledger.seen(phrase)
        + search.sightings_in(line).faults.count(fault => fault.phrase == phrase)
  }

  claim @lines == old @lines + [line]
  claim if (old self).accounts_for_its_lines(search) { @accounts_for_its_lines(search) }

  @lines = proof_only(@lines + [line])
  @line_count += 1
  if @is_blank { @is_blank = line.all(byte => byte <= ' ') }
  if not @has_finish_text and search.finish_text is some(text) {
    @has_finish_text = line.contains(text)
  }

  if stamps.time_of(line) is some(stamp) {
    first = @first_stamp else stamp
    @first_stamp = first
    @elapsed = stamp - first
  }

  // Most lines have nothing in them, so they skip this.
  seen = search.sightings_in(line)
  if not (seen.matches.is_empty() and seen.banners.is_empty()) { @record(seen, line, search.tests) }
  @offset += line.size + 1
}

fn Scan.record(edit self, seen: Sightings, text: [u8], tests: [Test]) {
  var ended = List<Run>()
  if not tests.is_empty() {
    ended = @pairing.add_line(seen.banners, @offset, @line_count)
    @misses.add_line(seen.matches, @offset, ended, tests)
  }

  latest_begin = @pairing.latest_begin
  line = Line { text, number: @line_count, time: @elapsed, offset: @offset, latest_begin }
  @ledger.add_line(line, seen.faults, ended, tests)
}

fn Scan.is_unfinished(self, search: Matcher) -> Bool {
  search.finish_text is not none and not @has_finish_text
}

pub fn Scan.finish(self, search: Matcher) -> Board {
  claim findings.are_spaced(result.findings, @window())
  claim result.is_blank == @is_blank and result.is_unfinished == @is_unfinished(search)
  claim every finding in result.findings {
    1 <= finding.count <= findings.total(result.findings, finding.phrase)
  }

  claim every phrase: PhraseId {
    findings.total(result.findings, phrase) == @ledger.tally.counted(phrase)
  }

  Board {
    findings: @ledger.tally.findings(),
    lapses: @pairing.lapses(search.tests) + @misses.lapses(search.tests),
    excused: @ledger.excused,
    first_stamp: @first_stamp,
    is_blank: @is_blank,
    is_unfinished: @is_unfinished(search),
  }
}

pub fn Board.verdict(self, phrases: [Phrase]) -> Verdict {
  require @findings.all(finding => finding.phrase < phrases.size)
  claim (result == :failed)
    == any finding in @findings { phrases[finding.phrase].severity == :critical }

  // A board that's silent or hung, whose tests went wrong, or that showed anything worse than
  // information, never passes.
  claim (result == :passed)
    == (not @is_blank
      and not @is_unfinished
      and @lapses.is_empty()
      and every finding in @findings { phrases[finding.phrase].severity == :info })

  if @has_finding(phrases, :critical) { return :failed }
  is_in_doubt = @is_blank or @is_unfinished or not @lapses.is_empty()
  if is_in_doubt or @has_finding(phrases, :warning) { :watched } else { :passed }
}

// A faulty board isn't shipped, and a sound one isn't scrapped: the verdict, in terms of the log.
pub proof fn verdict_follows_the_log(log: Board, lines: [List<u8>], search: Matcher) {
  require search.is_search_exact(), log.accounts_for(lines, search)
  claim (log.verdict(search.phrases) == :failed)
    == any phrase in search.phrases { phrase.severity == :critical and is_in(lines, phrase) }
  claim (log.verdict(search.phrases) == :passed)
    == (not are_blank(lines)
      and not are_unfinished(lines, search)
      and every phrase in search.phrases { phrase.severity == :info or not is_in(lines, phrase) })
}

// A board that hung isn't shipped, however the search for faults behaves.
pub proof fn no_pass_without_finishing(log: Board, lines: [List<u8>], search: Matcher) {
  require log.accounts_for(lines, search)
  claim if log.verdict(search.phrases) == :passed and search.finish_text is some(text) {
    any line in lines { line.contains(text) }
  }
}

spec fn is_in(lines: [List<u8>], phrase: Phrase) -> Bool {
  any line in lines { not matcher.unexcused_starts(phrase, line).is_empty() }
}

fn Board.has_finding(self, phrases: [Phrase], severity: Severity) -> Bool {
  @findings.any(finding => phrases[finding.phrase].severity == severity)
}
