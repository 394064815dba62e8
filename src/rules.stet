// What the rules mean for a whole log, in terms that only claims use.
//
// A position counts bytes from the start of the log's first line, with one for each line break.
import ./catalog { Phrase, PhraseId, Test }
import ./matcher { Matcher }

pub spec data Mark { is_begin: Bool, start: Int, end: Int }
pub spec data Span { start: Int, end: Int }

pub spec fn size_of(lines: [List<u8>]) -> Int { lines.sum(line => line.size + 1) }

pub spec fn shifted(starts: [Int], offset: Int) -> [Int] { starts.map(start => offset + start) }

// Where each of a phrase's matches starts.
pub spec fn match_starts(lines: [List<u8>], phrase: Phrase) -> [Int] {
  last = lines.last() else return []
  earlier = lines[..lines.size - 1]
  match_starts(earlier, phrase) + shifted(matcher.occurrences(phrase.text, last), size_of(earlier))
}

// The same, for just the matches that no `benign:` context excuses.
pub spec fn fault_starts(lines: [List<u8>], phrase: Phrase) -> [Int] {
  last = lines.last() else return []
  earlier = lines[..lines.size - 1]
  fault_starts(earlier, phrase) + shifted(matcher.unexcused_starts(phrase, last), size_of(earlier))
}

// How many faults of the phrase the log has, whether or not a test excuses them.
pub spec fn count_in(lines: [List<u8>], phrase: Phrase) -> Int {
  lines.sum(line => matcher.unexcused_starts(phrase, line).size)
}

// One test's banners, in the order in which they start.
pub spec fn marks_in(lines: [List<u8>], listed: Test) -> [Mark] {
  last = lines.last() else return []
  earlier = lines[..lines.size - 1]
  marks_in(earlier, listed) + moved(marks_before(last.size, last, listed), size_of(earlier))
}

// Those that start before the byte `limit` of a line.
pub spec fn marks_before(limit: Int, line: [u8], listed: Test) -> [Mark] {
  claim every mark in result {
    mark.end <= line.size and (mark.is_begin or line.contains(listed.end))
  }

  if limit <= 0 { return [] }
  start = limit - 1
  marks_before(start, line, listed)
    + if appears_at(line, listed.begin, start) {
      [Mark { is_begin: true, start, end: start + listed.begin.size }]
    } else if appears_at(line, listed.end, start) {
      [Mark { is_begin: false, start, end: start + listed.end.size }]
    } else {
      []
    }
}

pub spec fn moved(marks: [Mark], offset: Int) -> [Mark] {
  marks.map(mark => Mark { ..mark, start: offset + mark.start, end: offset + mark.end })
}

// A begin whose next banner is an end makes a run.
pub spec fn runs_among(marks: [Mark]) -> [Span] {
  claim every run in result {
    any mark in marks { not mark.is_begin and mark.end == run.end }
  }

  if marks.size < 2 { return [] }
  (first, next) = (marks[marks.size - 2], marks[marks.size - 1])
  runs_among(marks[..marks.size - 1])
    + if first.is_begin and not next.is_begin {
      [Span { start: first.start, end: next.end }]
    } else {
      []
    }
}

// Any other begin is broken.
pub spec fn has_broken_begin(marks: [Mark]) -> Bool {
  any at, mark in marks {
    mark.is_begin and (at + 1 == marks.size or marks[at + 1].is_begin)
  }
}

pub spec fn runs_in(lines: [List<u8>], listed: Test) -> [Span] {
  runs_among(marks_in(lines, listed))
}

pub spec fn Span.holds(self, phrase: Phrase, start: Int) -> Bool {
  @start <= start and start + phrase.text.size <= @end
}

pub spec fn is_in_own_run(
  lines: [List<u8>],
  tests: [Test],
  id: PhraseId,
  phrase: Phrase,
  start: Int,
) -> Bool {
  any listed in tests {
    listed.excuses.has(id) and any run in runs_in(lines, listed) { run.holds(phrase, start) }
  }
}

// The matches that aren't ignored.
pub spec fn counted_starts(
  lines: [List<u8>],
  tests: [Test],
  id: PhraseId,
  phrase: Phrase,
) -> [Int] {
  fault_starts(lines, phrase).filter(start => not is_in_own_run(lines, tests, id, phrase, start))
}

// Any match will do, even one that something else excuses.
pub spec fn has_miss(lines: [List<u8>], listed: Test, phrase: Phrase) -> Bool {
  any run in runs_in(lines, listed) {
    every start in match_starts(lines, phrase) { not run.holds(phrase, start) }
  }
}

pub spec fn has_lapse(lines: [List<u8>], tests: [Test], phrases: [Phrase]) -> Bool {
  any listed in tests {
    has_broken_begin(marks_in(lines, listed))
      or any id, phrase in phrases { listed.expects.has(id) and has_miss(lines, listed, phrase) }
  }
}

pub spec fn are_blank(lines: [List<u8>]) -> Bool {
  every line in lines {
    every byte in line { byte is not '!'..='~' }
  }
}

pub spec fn are_unfinished(lines: [List<u8>], search: Matcher) -> Bool {
  search.finish_text is some(text) and every line in lines { not line.contains(text) }
}
