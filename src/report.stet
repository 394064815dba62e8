// Lays out the report on a set of boards.
import printf
import time
import unicode
import ./board { Board, Verdict }
import ./catalog { Phrase }
import ./evidence
import ./findings { Finding }

// A log that couldn't be read to its end has a reason in place of a verdict.
pub type Outcome = read(Board) | unread(Text)
pub data Entry { name: Text, outcome: Outcome }

pub fn Entry.verdict(self, phrases: [Phrase]) -> Verdict? {
  match @outcome {
    :read(log) => log.verdict(phrases)
    :unread(_) => none
  }
}

pub fn render(entries: [Entry], phrases: [Phrase]) -> Text {
  // This carries the claims below through to what's printed.
  claim result == sections(entries, phrases).join("") + totals(entries, phrases)

  sections(entries, phrases).join("") + totals(entries, phrases)
}

// Lists the unread logs, and then the boards from worst to best.
fn sections(entries: [Entry], phrases: [Phrase]) -> List<Text> {
  // Each board is shown once.
  claim is_permutation(result, entries.map(entry => printable(section(entry, phrases))))

  texts = entries.map(entry => printable(section(entry, phrases)))
  ranks = entries.map(entry => rank(entry, phrases))
  var order = List.filled_by(entries.size, at => at)
  spec positions = order
  order.sort_by(at => ranks[at])
  proof permutation_map(order, positions, at => texts[at])
  prove positions.map(at => texts[at]) == texts
  order.map(at => texts[at])
}

fn rank(entry: Entry, phrases: [Phrase]) -> Int {
  if entry.verdict(phrases) is some(verdict) { Int(verdict) } else { -1 }
}

// Names, phrases and logs come from outside, so every line of a section goes through this.
fn printable(lines: [Text]) -> Text {
  claim result == lines.flat_map(line => printf.replace_control_chars(line).bytes + ['\n'])

  // Nothing in a line can start another, or drive the terminal.
  claim result.bytes.count(byte => byte < ' ' or byte == 127) == lines.size

  var text = ""
  for line in lines { text.add("{printf.replace_control_chars(line)}\n") }
  text
}

fn section(entry: Entry, phrases: [Phrase]) -> List<Text> {
  // A board is headed by its own verdict, and whatever else is said of it, its findings follow.
  claim match entry.outcome {
    :unread(reason) => result == ["ERROR {entry.name}", "  {reason}", ""]
    :read(log) => result
      == ["{log.verdict(phrases).label} {entry.name}"]
        + notes(log, phrases)
        + aligned(finding_rows(log, phrases))
        + evidence_lines(log, phrases)
        + [""]
  }

  // The heading says FAIL exactly when there's a critical finding, and PASS only if all are info.
  claim if entry.outcome is :read(log) {
    spec severities = log.findings.map(finding => phrases[finding.phrase].severity)
    result[0].starts_with("FAIL ") == severities.has(:critical)
      and result[0].starts_with("PASS ")
        == (not log.is_blank
          and not log.is_unfinished
          and log.lapses.is_empty()
          and severities.all(severity => severity == :info))
  }

  match entry.outcome {
    :unread(reason) => ["ERROR {entry.name}", "  {reason}", ""]
    :read(log) => {
      var lines: List<Text> = ["{log.verdict(phrases).label} {entry.name}"]
      lines.append(notes(log, phrases))
      lines.append(aligned(finding_rows(log, phrases)))
      lines.append(evidence_lines(log, phrases))
      lines.push("")
      lines
    }
  }
}

fn notes(log: Board, phrases: [Phrase]) -> List<Text> {
  var lines = List<Text>()
  if log.is_blank {
    lines.push("  note: the log is blank")
  } else if log.first_stamp is none {
    lines.push("  note: no timestamps, so all repeats collapse")
  }

  for lapse in log.lapses {
    what = match lapse.kind {
      :broken_begin => "end"
      :miss(id) => "cause {phrases[id].text}"
    }

    count = "{lapse.count.times}x from line {lapse.count.first_line}"
    lines.push("  note: {lapse.test_name} didn't {what}, {count}")
  }

  for id, phrase in phrases {
    count = log.excused.get(id) else continue
    lines.push("  note: tests excused {count}x {phrase.text}")
  }

  if log.is_unfinished { lines.push("  note: burn-in didn't finish") }
  lines
}

fn finding_rows(log: Board, phrases: [Phrase]) -> List<List<Text>> {
  // Each finding is shown once.
  claim is_permutation(
    result,
    log.findings.map(finding => finding_row(finding, phrases[finding.phrase], log.first_stamp)),
  )

  worst_first = evidence.worst_first(log.findings, phrases)
  worst_first.map(finding => finding_row(finding, phrases[finding.phrase], log.first_stamp))
}

fn finding_row(finding: Finding, phrase: Phrase, first_stamp: Moment?) -> List<Text> {
  claim result is [severity, _, count, _, text]
    and severity == phrase.severity.name
    and count == signed_decimal(finding.count) + ['x']
    and if finding.until is none {
      text == phrase.text
    } else {
      text.starts_with(phrase.text) and text[phrase.text.size..].starts_with(" (until ")
    }

  start = time_text(finding.start, first_stamp)
  ending = finding.until.map(until => " (until {time_text(until, first_stamp)})") else ""
  [
    phrase.severity.name,
    start,
    "{finding.count}x",
    "line {finding.line_number}",
    phrase.text + ending,
  ]
}

fn time_text(elapsed: Duration, first_stamp: Moment?) -> Text {
  first_stamp.map(first => "{time.Timestamp.of(first + elapsed)}") else "-"
}

fn aligned(rows: [List<Text>]) -> List<Text> {
  unicode.format_table(rows, [:left, :left, :right]).lines().map(row => "  {row}")
}

fn evidence_lines(log: Board, phrases: [Phrase]) -> List<Text> {
  claim result.size <= 5 and result.is_empty() == log.findings.is_empty()
  claim every at, line in result {
    any finding in log.findings {
      line == "  > {finding.line_number}: {finding.quote}"
        and (at > 0 or evidence.is_worst(finding, log.findings, phrases))
    }
  }

  evidence.choose(log.findings, phrases).map(each => "  > {each.line_number}: {each.quote}")
}

fn totals(entries: [Entry], phrases: [Phrase]) -> Text {
  var counts = Verdict.all.map(verdict => {
    "{entries.count(entry => entry.verdict(phrases) == verdict)} {verdict.label.lower_ascii()}"
  })

  unread = entries.count(entry => entry.outcome is :unread(_))
  if unread > 0 { counts.push("{unread} unread") }
  "{entries.size.with_noun("board", "boards")}: {counts.join(", ")}\n"
}
