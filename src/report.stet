// Lays out the report on a set of boards.
import printf
import time
import unicode
import ./board { Board, Verdict }
import ./catalog { Phrase }
import ./evidence
import ./findings { Finding }

// A log that couldn't be read to its end has a reason in place of a verdict.
pub type Outcome = read(Board) | unread(Text)
pub data Entry { name: Text, outcome: Outcome }

pub fn Entry.verdict(self, phrases: [Phrase]) -> Verdict? {
  match @outcome {
    :read(log) => log.verdict(phrases)
    :unread(_) => none
  }
}

// Lists the unread logs, and then the boards from worst to best.
pub fn render(entries: [Entry], phrases: [Phrase]) -> Text {
  var text = "", totals = List<Text>()
  for entry in entries {
    :unread(reason) = entry.outcome else continue
    text.add(heading("ERROR", entry.name) + "  {printf.replace_control_chars(reason)}\n\n")
  }

  for verdict in Verdict.all {
    var count = 0
    for entry in entries {
      :read(log) = entry.outcome else continue
      if log.verdict(phrases) != verdict { continue }
      text.add(heading(verdict.label, entry.name) + details(log, phrases) + "\n")
      count += 1
    }

    totals.push("{count} {verdict.label.lower_ascii()}")
  }

  unread = entries.count(entry => entry.outcome is :unread(_))
  if unread > 0 { totals.push("{unread} unread") }
  text + "{entries.size.with_noun("board", "boards")}: {totals.join(", ")}\n"
}

fn heading(label: Str, name: Str) -> Text { "{label} {printf.replace_control_chars(name)}\n" }

fn details(log: Board, phrases: [Phrase]) -> Text {
  var text = ""
  if log.is_blank {
    text.add("  note: the log is blank\n")
  } else if log.first_stamp is none {
    text.add("  note: no timestamps, so all repeats collapse\n")
  }

  worst_first = evidence.worst_first(log.findings, phrases)
  rows = worst_first.map(finding => finding_row(finding, phrases[finding.phrase], log.first_stamp))
  for row in unicode.format_table(rows, [:left, :left, :right]).lines() { text.add("  {row}\n") }

  for finding in evidence.choose(log.findings, phrases) {
    text.add("  > {finding.line_number}: {finding.quote}\n")
  }

  text
}

fn finding_row(finding: Finding, phrase: Phrase, first_stamp: Moment?) -> List<Text> {
  start = first_stamp.map(first => "{time.Timestamp.of(first + finding.start)}") else "-"
  [phrase.severity.name, start, "{finding.count}x", "line {finding.line_number}", phrase.text]
}
