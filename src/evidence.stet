// Chooses the few log lines that are shown as the evidence for a verdict.
import printf
import ./catalog { Phrase, PhraseId }
import ./findings { Finding }

const max_lines = 5

// How many bytes are quoted on each side of a match.
const margin = 100

// Returns the findings from most to least severe, and otherwise in the order that they came.
pub fn worst_first(found: [Finding], phrases: [Phrase]) -> List<Finding> {
  found.sorted_by(finding => Int(phrases[finding.phrase].severity))
}

pub spec fn is_worst(finding: Finding, found: [Finding], phrases: [Phrase]) -> Bool {
  every other in found {
    Int(phrases[finding.phrase].severity) <= Int(phrases[other.phrase].severity)
  }
}

// Chooses each phrase's first finding, worst first, so that one noisy phrase can't crowd out the
// others.
pub fn choose(found: [Finding], phrases: [Phrase]) -> List<Finding> {
  require found.all(finding => finding.phrase < phrases.size)
  claim result.size <= 5
  claim result.all(finding => found.has(finding))

  // No verdict goes without its evidence: the first line is for a finding of the worst severity.
  claim found.is_empty() or (result.first() is some(first) and is_worst(first, found, phrases))

  var chosen = List<Finding>(), seen = Set<PhraseId>()
  ranked = worst_first(found, phrases)
  for at, finding in ranked {
    invariant if at == 0 {
      chosen.is_empty() and seen.is_empty()
    } else {
      chosen.first() == ranked[0]
    }

    if chosen.size == max_lines { break }
    if not seen.add(finding.phrase) { continue }
    if not chosen.any(other => quotes_the_same(other, finding)) { chosen.push(finding) }
  }

  chosen
}

fn quotes_the_same(a: Finding, b: Finding) -> Bool {
  a.line_number == b.line_number and a.quote == b.quote
}

// Returns the part of the line around a match, in a form that's safe to print on a terminal.
pub fn quote(line: [u8], start: Int, end: Int) -> Text {
  var from = max(start - margin, 0), to = min(end + margin, line.size)
  while 0 < from < start and is_inside_char(line[from]) { from += 1 }
  while end < to < line.size and is_inside_char(line[to]) { to -= 1 }

  text = printf.replace_control_chars(line[from..to].trim().utf8_lossy().replace("\t", " "))
  "{if from > 0 { "..." } else { "" }}{text}{if to < line.size { "..." } else { "" }}"
}

fn is_inside_char(byte: u8) -> Bool { byte is 0x80..=0xbf }
