// What a board's log showed, and the verdict that the board gets for it. theorems.stet says what
// that verdict means in terms of the log.
import ./catalog { Phrase, PhraseId, Severity, Test }
import ./findings { Finding }
import ./matcher { Matcher }
import ./rules
import ./runs { Lapse }

part theorems, proofs/theorems

pub table Verdict | label: Str {
  failed          | "FAIL"
  watched         | "WATCH"
  passed          | "PASS"
}

// What a whole log showed. The findings' starts count from `first_stamp`. `excused` has the
// phrases that tests excused, with the number of matches.
pub data Board {
  findings: List<Finding>,
  lapses: List<Lapse>,
  excused: Map<PhraseId, Size>,
  first_stamp: Moment?,
  is_blank: Bool,
  is_unfinished: Bool,
}

// The findings count just the matches that aren't ignored, and tests excused the rest of those that
// no context does. There's a lapse exactly when a begin is broken or a run misses, blank means
// blank, and unfinished means that no line holds the finish text.
pub spec fn Board.accounts_for(self, lines: [List<u8>], search: Matcher) -> Bool {
  opaque
  @is_blank == rules.are_blank(lines)
    and @is_unfinished == rules.are_unfinished(lines, search)
    and (every finding in @findings { finding.count >= 1 and finding.phrase < search.phrases.size })
    and if search.is_search_exact() {
      @lapses.is_empty() == not rules.has_lapse(lines, search.tests, search.phrases)
        and every id, phrase in search.phrases {
          findings.total(@findings, id)
              == rules.counted_starts(lines, search.tests, id, phrase).size
            and findings.total(@findings, id) + (@excused.get(id) else 0)
              == rules.count_in(lines, phrase)
        }
    }
}

pub fn Board.verdict(self, phrases: [Phrase]) -> Verdict {
  require @findings.all(finding => finding.phrase < phrases.size)
  claim (result == :failed)
    == any finding in @findings { phrases[finding.phrase].severity == :critical }

  // A board that's silent or hung, whose tests went wrong, or that showed anything worse than
  // information, never passes.
  claim (result == :passed)
    == (not @is_blank
      and not @is_unfinished
      and @lapses.is_empty()
      and every finding in @findings { phrases[finding.phrase].severity == :info })

  if @has_finding(phrases, :critical) { return :failed }
  is_in_doubt = @is_blank or @is_unfinished or not @lapses.is_empty()
  if is_in_doubt or @has_finding(phrases, :warning) { :watched } else { :passed }
}

fn Board.has_finding(self, phrases: [Phrase], severity: Severity) -> Bool {
  @findings.any(finding => phrases[finding.phrase].severity == severity)
}
