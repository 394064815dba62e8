// What a board's verdict and counts say about the lines of its log. Nothing here runs.
part of board

// A faulty board isn't shipped, and a sound one isn't scrapped: the verdict, in terms of the log.
pub proof fn verdict_follows_the_log(log: Board, lines: [List<u8>], search: Matcher) {
  require search.is_search_exact(), log.accounts_for(lines, search)
  claim (log.verdict(search.phrases) == :failed) == any id, phrase in search.phrases {
    phrase.severity == :critical and is_in(lines, search, id)
  }

  claim (log.verdict(search.phrases) == :passed)
    == (not rules.are_blank(lines)
      and not rules.are_unfinished(lines, search)
      and not rules.has_lapse(lines, search.tests, search.phrases)
      and every id, phrase in search.phrases {
        phrase.severity == :info or not is_in(lines, search, id)
      })

  prove every id in 0..search.phrases.size {
    is_in(lines, search, id) == any finding in log.findings { finding.phrase == id }
  } by {
    a_total_needs_a_finding(log.findings, id)
  }
}

spec fn is_in(lines: [List<u8>], search: Matcher, id: PhraseId) -> Bool {
  id < search.phrases.size
    and not rules.counted_starts(lines, search.tests, id, search.phrases[id]).is_empty()
}

// A board that crashed in a test isn't shipped.
pub proof fn no_pass_with_a_broken_begin(
  log: Board,
  lines: [List<u8>],
  search: Matcher,
  listed: Test,
) {
  require search.is_search_exact(), log.accounts_for(lines, search), search.tests.has(listed)
  claim if rules.has_broken_begin(rules.marks_in(lines, listed)) {
    log.verdict(search.phrases) != :passed
  }
}

// A board that hung isn't shipped, however the search for faults behaves.
pub proof fn no_pass_without_finishing(log: Board, lines: [List<u8>], search: Matcher) {
  require log.accounts_for(lines, search)
  claim if log.verdict(search.phrases) == :passed and search.finish_text is some(text) {
    any line in lines { line.contains(text) }
  }
}

// Nothing hides a fault whose tests never print their end, however often they begin.
pub proof fn no_excuse_without_an_end(
  log: Board,
  lines: [List<u8>],
  search: Matcher,
  id: PhraseId,
) {
  require search.is_search_exact(), log.accounts_for(lines, search), id < search.phrases.size
  require every listed in search.tests {
    not listed.excuses.has(id) or every line in lines { not line.contains(listed.end) }
  }

  claim findings.total(log.findings, id) == rules.count_in(lines, search.phrases[id])

  prove every listed in search.tests {
    if listed.excuses.has(id) { rules.runs_in(lines, listed).is_empty() }
  } by {
    no_end_means_no_run(lines, listed)
  }

  faults_are_counted(lines, search.phrases[id])
}

// Tests lose no fault: what they excused is just what the same phrases would add without them.
pub proof fn tests_lose_no_fault(
  log: Board,
  search: Matcher,
  plain_log: Board,
  plain: Matcher,
  lines: [List<u8>],
) {
  require search.is_search_exact(), log.accounts_for(lines, search)
  require plain.is_search_exact(), plain_log.accounts_for(lines, plain)
  require identical(plain.phrases, search.phrases), plain.tests.is_empty()
  claim every id in 0..search.phrases.size {
    findings.total(log.findings, id) + (log.excused.get(id) else 0)
      == findings.total(plain_log.findings, id)
  }

  prove every id, phrase in plain.phrases {
    findings.total(plain_log.findings, id) == rules.count_in(lines, phrase)
  } by {
    no_excuse_without_an_end(plain_log, lines, plain, id)
  }
}
