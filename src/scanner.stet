// Takes one board's log a line at a time, and works out what it showed.
import ./board { Board }
import ./catalog { Phrase, PhraseId, Test }
import ./findings { Window }
import ./ledger { Fault, Ledger, Line }
import ./matcher { Matcher, Sightings }
import ./misses { Misses }
import ./positions { Match, are_in_order }
import ./rules
import ./runs { Pairing, Run }
import ./stamps

part proofs/scanner

const visible = ascii_set_where(byte => byte is '!'..='~')

// A log that's being read. `elapsed` is the time from its first timestamp to its latest, so a line
// without one takes the time of the one before it, or else of the first. `offset` is where the next
// line starts, counting one byte for each line break.
pub type Scan {
  ledger: Ledger,
  pairing: Pairing,
  misses: Misses,
  line_count: Int = 0,
  offset: Int = 0,
  first_stamp: Moment? = none,
  elapsed: Duration = 0s,
  is_blank: Bool = true,
  has_finish_text: Bool = false,
  pub readonly lines: ProofOnly<List<List<u8>>> = proof_only([]),
}

pub fn Scan.new(window: Window) -> Scan {
  claim result.lines.is_empty() and result.window() == window
  claim every search: Matcher { result.accounts_for_its_lines(search) }

  Scan { ledger: Ledger(window), pairing: Pairing(), misses: Misses() }
}

pub fn Scan.add_line(edit self, search: Matcher, line: [u8]) {
  claim @lines == old @lines + [line]
  claim @ledger.has_counted(old @ledger, search.sightings_in(line).faults)
  claim if (old self).accounts_for_its_lines(search) { @accounts_for_its_lines(search) }

  @line_count += 1
  if @is_blank { @is_blank = line.find_in(visible) is none }
  if not @has_finish_text and search.finish_text is some(text) {
    @has_finish_text = line.contains(text)
  }

  if stamps.time_of(line) is some(stamp) { @set_clock(stamp) }

  // Most lines have nothing in them.
  sightings = search.sightings_in(line)
  if not sightings.is_empty() { @record(sightings, line, search) }
  @offset += line.size + 1

  @lines = proof_only(@lines + [line])
  proof no_sightings_change_nothing(old self, sightings, line, search)
}

fn Scan.set_clock(edit self, stamp: Moment) {
  first = @first_stamp else stamp
  @first_stamp = first
  @elapsed = stamp - first
}

// Pairs the line's banners into runs, checks each run that ends for what it should have caused, and
// counts the faults.
fn Scan.record(edit self, sightings: Sightings, text: [u8], search: Matcher) {
  claim @ledger.has_counted(old @ledger, sightings.faults)
  claim if (old self).is_ready_for(sightings, text, search) { @tracks(@lines + [text], search) }

  var ended = List<Run>()
  if not search.tests.is_empty() {
    ended = @pairing.add_line(sightings.banners, @offset, @line_count)
    @misses.add_line(sightings.matches, @offset, ended, search.tests)
  }

  latest_begin = @pairing.latest_begin
  line = Line { text, number: @line_count, time: @elapsed, offset: @offset, latest_begin }
  @ledger.add_line(line, sightings.faults, ended, search.tests)
  proof one_more_line(old self, self, sightings, line, ended, search)
}

fn Scan.is_unfinished(self, search: Matcher) -> Bool {
  search.finish_text is not none and not @has_finish_text
}

pub fn Scan.finish(self, search: Matcher) -> Board {
  claim findings.are_spaced(result.findings, @window())
  claim result.is_blank == @is_blank and result.is_unfinished == @is_unfinished(search)
  claim every finding in result.findings {
    1 <= finding.count <= findings.total(result.findings, finding.phrase)
  }

  claim every phrase: PhraseId {
    findings.total(result.findings, phrase) == @ledger.tally.counted(phrase)
  }

  claim if @accounts_for_its_lines(search) { result.accounts_for(@lines, search) }

  proof if @tracks(@lines, search) { the_end_follows(@ledger, @pairing, @misses, @lines, search) }

  Board {
    findings: @ledger.tally.findings(),
    lapses: @pairing.lapses(search.tests) + @misses.lapses(search.tests),
    excused: @ledger.excused,
    first_stamp: @first_stamp,
    is_blank: @is_blank,
    is_unfinished: @is_unfinished(search),
  }
}

// ---- The terms that the claims use ----

pub spec fn Scan.window(self) -> Window { @ledger.tally.window }

pub spec fn Scan.accounts_for_its_lines(self, search: Matcher) -> Bool {
  opaque
  @is_blank == rules.are_blank(@lines)
    and @is_unfinished(search) == rules.are_unfinished(@lines, search)
    and (every id: PhraseId { id < search.phrases.size or @ledger.fault_count(id) == 0 })
    and if search.is_search_exact() { @offset == rules.size_of(@lines) and @tracks(@lines, search) }
}
