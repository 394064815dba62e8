// Reads one board's log a line at a time, and gives the board its verdict.
import ./catalog { Phrase, PhraseId, Severity, Test }
import ./findings { Finding, Window }
import ./ledger { Fault, Ledger, Line }
import ./matcher { Matcher, Sightings }
import ./misses { Misses }
import ./positions { Match, are_in_order }
import ./rules
import ./runs { Lapse, Pairing, Run }
import ./stamps

part proofs/board

const visible = ascii_set_where(byte => byte is '!'..='~')

pub table Verdict | label: Str {
  failed          | "FAIL"
  watched         | "WATCH"
  passed          | "PASS"
}

// What a whole log showed. The findings' starts count from `first_stamp`. `excused` has the
// phrases that tests excused, with the number of matches.
pub data Board {
  findings: List<Finding>,
  lapses: List<Lapse>,
  excused: Map<PhraseId, Size>,
  first_stamp: Moment?,
  is_blank: Bool,
  is_unfinished: Bool,
}

// The findings count just the matches that aren't ignored, and tests excused the rest of those that
// no context does. There's a lapse exactly when a begin is broken or a run misses, blank means
// blank, and unfinished means that no line holds the finish text.
pub spec fn Board.accounts_for(self, lines: [List<u8>], search: Matcher) -> Bool {
  opaque
  @is_blank == are_blank(lines)
    and @is_unfinished == are_unfinished(lines, search)
    and (every finding in @findings { finding.count >= 1 and finding.phrase < search.phrases.size })
    and if search.is_search_exact() {
      @lapses.is_empty() == not rules.has_lapse(lines, search.tests, search.phrases)
        and every id, phrase in search.phrases {
          findings.total(@findings, id)
              == rules.counted_starts(lines, search.tests, id, phrase).size
            and findings.total(@findings, id) + (@excused.get(id) else 0) == count_in(lines, phrase)
        }
    }
}

spec fn count_in(lines: [List<u8>], phrase: Phrase) -> Int {
  lines.sum(line => matcher.unexcused_starts(phrase, line).size)
}

pub spec fn are_blank(lines: [List<u8>]) -> Bool {
  every line in lines {
    every byte in line { byte is not '!'..='~' }
  }
}

spec fn are_unfinished(lines: [List<u8>], search: Matcher) -> Bool {
  search.finish_text is some(text) and every line in lines { not line.contains(text) }
}

// A log that's being read. `elapsed` is the time from its first timestamp to its latest, so a line
// without one takes the time of the one before it, or else of the first. `offset` is where the next
// line starts, counting one byte for each line break.
pub type Scan {
  ledger: Ledger,
  pairing: Pairing,
  misses: Misses,
  line_count: Int = 0,
  offset: Int = 0,
  first_stamp: Moment? = none,
  elapsed: Duration = 0s,
  is_blank: Bool = true,
  has_finish_text: Bool = false,
  pub readonly lines: ProofOnly<List<List<u8>>> = proof_only([]),
}

pub spec fn Scan.window(self) -> Window { @ledger.tally.window }

pub spec fn Scan.accounts_for_its_lines(self, search: Matcher) -> Bool {
  opaque
  @is_blank == are_blank(@lines)
    and @is_unfinished(search) == are_unfinished(@lines, search)
    and (every id: PhraseId { id < search.phrases.size or @ledger.fault_count(id) == 0 })
    and if search.is_search_exact() {
      @offset == rules.size_of(@lines) and are_tracked(@ledger, @pairing, @misses, @lines, search)
    }
}

pub fn Scan.new(window: Window) -> Scan {
  claim result.lines.is_empty() and result.window() == window
  claim every search: Matcher { result.accounts_for_its_lines(search) }

  scan = Scan { ledger: Ledger(window), pairing: Pairing(), misses: Misses() }

  scan
}

pub fn Scan.add_line(edit self, search: Matcher, line: [u8]) {
  claim @window() == (old self).window()
  claim every phrase: PhraseId {
    @ledger.fault_count(phrase)
      == (old self).ledger.fault_count(phrase)
        + search.sightings_in(line).faults.count(fault => fault.phrase == phrase)
  }

  claim @lines == old @lines + [line]
  claim if (old self).accounts_for_its_lines(search) { @accounts_for_its_lines(search) }

  @line_count += 1
  if @is_blank { @is_blank = line.find_in(visible) is none }
  if not @has_finish_text and search.finish_text is some(text) {
    @has_finish_text = line.contains(text)
  }

  if stamps.time_of(line) is some(stamp) {
    first = @first_stamp else stamp
    @first_stamp = first
    @elapsed = stamp - first
  }

  sightings = search.sightings_in(line)
  if sightings.matches.is_empty() and sightings.banners.is_empty() {
    // Most lines have nothing in them, so they skip the rest.
    proof if @is_ready_for(sightings, line, search) {
      no_sightings_change_nothing(@ledger, @pairing, @misses, @lines, line, sightings, search)
    }
  } else {
    @record(sightings, line, search)
  }

  @lines = proof_only(@lines + [line])
  @offset += line.size + 1
}

fn Scan.record(edit self, sightings: Sightings, text: [u8], search: Matcher) {
  claim @window() == (old self).window()
  claim every phrase: PhraseId {
    @ledger.fault_count(phrase)
      == (old self).ledger.fault_count(phrase)
        + sightings.faults.count(fault => fault.phrase == phrase)
  }

  claim if (old self).is_ready_for(sightings, text, search) {
    are_tracked(@ledger, @pairing, @misses, @lines + [text], search)
  }

  spec is_ready = @is_ready_for(sightings, text, search)
  var ended = List<Run>()
  if not search.tests.is_empty() {
    ended = @pairing.add_line(sightings.banners, @offset, @line_count)
    @misses.add_line(sightings.matches, @offset, ended, search.tests)
  }

  latest_begin = @pairing.latest_begin
  line = Line { text, number: @line_count, time: @elapsed, offset: @offset, latest_begin }
  proof if is_ready {
    if not search.tests.is_empty() {
      banners_follow(old @pairing, @pairing, @lines, text, sightings, ended, search)
      misses_follow(old @misses, @misses, @lines, text, sightings, ended, search)
    }

    ledger.can_go_back_to_what_is_ahead(@ledger, @offset)
  }

  @ledger.add_line(line, sightings.faults, ended, search.tests)
  proof if is_ready {
    standing_follows(old @ledger.standing, @lines, line, sightings, ended, search)
    counts_follow(old @ledger, @ledger, @lines, text, sightings, search)
  }
}

fn Scan.is_unfinished(self, search: Matcher) -> Bool {
  search.finish_text is not none and not @has_finish_text
}

pub fn Scan.finish(self, search: Matcher) -> Board {
  claim findings.are_spaced(result.findings, @window())
  claim result.is_blank == @is_blank and result.is_unfinished == @is_unfinished(search)
  claim every finding in result.findings {
    1 <= finding.count <= findings.total(result.findings, finding.phrase)
  }

  claim every phrase: PhraseId {
    findings.total(result.findings, phrase) == @ledger.tally.counted(phrase)
  }

  claim if @accounts_for_its_lines(search) { result.accounts_for(@lines, search) }

  proof if @accounts_for_its_lines(search) and search.is_search_exact() {
    the_end_follows(@ledger, @pairing, @misses, @lines, search)
  }

  Board {
    findings: @ledger.tally.findings(),
    lapses: @pairing.lapses(search.tests) + @misses.lapses(search.tests),
    excused: @ledger.excused,
    first_stamp: @first_stamp,
    is_blank: @is_blank,
    is_unfinished: @is_unfinished(search),
  }
}

pub fn Board.verdict(self, phrases: [Phrase]) -> Verdict {
  require @findings.all(finding => finding.phrase < phrases.size)
  claim (result == :failed)
    == any finding in @findings { phrases[finding.phrase].severity == :critical }

  // A board that's silent or hung, whose tests went wrong, or that showed anything worse than
  // information, never passes.
  claim (result == :passed)
    == (not @is_blank
      and not @is_unfinished
      and @lapses.is_empty()
      and every finding in @findings { phrases[finding.phrase].severity == :info })

  if @has_finding(phrases, :critical) { return :failed }
  is_in_doubt = @is_blank or @is_unfinished or not @lapses.is_empty()
  if is_in_doubt or @has_finding(phrases, :warning) { :watched } else { :passed }
}

// A faulty board isn't shipped, and a sound one isn't scrapped: the verdict, in terms of the log.
pub proof fn verdict_follows_the_log(log: Board, lines: [List<u8>], search: Matcher) {
  require search.is_search_exact(), log.accounts_for(lines, search)
  claim (log.verdict(search.phrases) == :failed) == any id, phrase in search.phrases {
    phrase.severity == :critical and is_in(lines, search, id)
  }

  claim (log.verdict(search.phrases) == :passed)
    == (not are_blank(lines)
      and not are_unfinished(lines, search)
      and not rules.has_lapse(lines, search.tests, search.phrases)
      and every id, phrase in search.phrases {
        phrase.severity == :info or not is_in(lines, search, id)
      })

  prove every id in 0..search.phrases.size {
    is_in(lines, search, id) == any finding in log.findings { finding.phrase == id }
  } by {
    a_total_needs_a_finding(log.findings, id)
  }
}

// A board that crashed in a test isn't shipped.
pub proof fn no_pass_with_a_broken_begin(
  log: Board,
  lines: [List<u8>],
  search: Matcher,
  listed: Test,
) {
  require search.is_search_exact(), log.accounts_for(lines, search), search.tests.has(listed)
  claim if rules.has_broken_begin(rules.marks_in(lines, listed)) {
    log.verdict(search.phrases) != :passed
  }
}

// Nothing hides a fault whose tests never print their end, however often they begin.
pub proof fn no_excuse_without_an_end(
  log: Board,
  lines: [List<u8>],
  search: Matcher,
  id: PhraseId,
) {
  require search.is_search_exact(), log.accounts_for(lines, search), id < search.phrases.size
  require every listed in search.tests {
    not listed.excuses.has(id) or every line in lines { not line.contains(listed.end) }
  }

  claim findings.total(log.findings, id) == count_in(lines, search.phrases[id])

  prove every listed in search.tests {
    if listed.excuses.has(id) { rules.runs_in(lines, listed).is_empty() }
  } by {
    no_end_means_no_run(lines, listed)
  }

  faults_are_counted(lines, search.phrases[id])
}

// Tests lose no fault: what they excused is just what the same phrases would add without them.
pub proof fn tests_lose_no_fault(
  log: Board,
  search: Matcher,
  plain_log: Board,
  plain: Matcher,
  lines: [List<u8>],
) {
  require search.is_search_exact(), log.accounts_for(lines, search)
  require plain.is_search_exact(), plain_log.accounts_for(lines, plain)
  require identical(plain.phrases, search.phrases), plain.tests.is_empty()
  claim every id in 0..search.phrases.size {
    findings.total(log.findings, id) + (log.excused.get(id) else 0)
      == findings.total(plain_log.findings, id)
  }

  prove every id, phrase in plain.phrases {
    findings.total(plain_log.findings, id) == count_in(lines, phrase)
  } by {
    no_excuse_without_an_end(plain_log, lines, plain, id)
  }
}

// A board that hung isn't shipped, however the search for faults behaves.
pub proof fn no_pass_without_finishing(log: Board, lines: [List<u8>], search: Matcher) {
  require log.accounts_for(lines, search)
  claim if log.verdict(search.phrases) == :passed and search.finish_text is some(text) {
    any line in lines { line.contains(text) }
  }
}

spec fn is_in(lines: [List<u8>], search: Matcher, id: PhraseId) -> Bool {
  id < search.phrases.size
    and not rules.counted_starts(lines, search.tests, id, search.phrases[id]).is_empty()
}

fn Board.has_finding(self, phrases: [Phrase], severity: Severity) -> Bool {
  @findings.any(finding => phrases[finding.phrase].severity == severity)
}
