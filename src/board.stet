// Reads one board's log a line at a time, and gives the board its verdict.
import ./catalog { Phrase, Severity }
import ./evidence
import ./findings { Finding, Tally, Window }
import ./matcher { Matcher }
import ./stamps

pub table Verdict | label: Str {
  failed          | "FAIL"
  watched         | "WATCH"
  passed          | "PASS"
}

// What a whole log showed. The findings' starts count from `first_stamp`.
pub data Board { findings: List<Finding>, first_stamp: Moment?, is_blank: Bool }

// A log that's being read. `elapsed` is the time from its first timestamp to its latest, so a line
// without one takes the time of the one before it, or else of the first.
pub type Scan {
  tally: Tally,
  line_count: Int = 0,
  first_stamp: Moment? = none,
  elapsed: Duration = 0s,
  is_blank: Bool = true,
}

pub fn Scan.new(window: Window) -> Scan { Scan { tally: Tally(window) } }

pub fn Scan.add_line(edit self, search: Matcher, line: [u8]) {
  @line_count += 1
  if @is_blank { @is_blank = line.all(byte => byte <= ' ') }
  if stamps.time_of(line) is some(stamp) {
    first = @first_stamp else stamp
    @first_stamp = first
    @elapsed = stamp - first
  }

  for fault in search.faults_in(line) {
    @tally.add(
      fault.phrase,
      @elapsed,
      @line_count,
      () => evidence.quote(line, fault.start, fault.end),
    )
  }
}

pub fn Scan.finish(self) -> Board {
  Board { findings: @tally.findings(), first_stamp: @first_stamp, is_blank: @is_blank }
}

pub fn Board.verdict(self, phrases: [Phrase]) -> Verdict {
  if @has_finding(phrases, :critical) { return :failed }
  if @has_finding(phrases, :warning) or @is_blank { :watched } else { :passed }
}

fn Board.has_finding(self, phrases: [Phrase], severity: Severity) -> Bool {
  @findings.any(finding => phrases[finding.phrase].severity == severity)
}
