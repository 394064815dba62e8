// Why a scan that takes one line at a time gives what the rules say of the whole log.
part of scanner

spec fn Scan.is_ready_for(self, sightings: Sightings, line: [u8], search: Matcher) -> Bool {
  @offset == rules.size_of(@lines) and search.describes(sightings, line) and @tracks(@lines, search)
}

// The ledger, the pairing and the misses are what the rules give for these lines.
spec fn Scan.tracks(self, lines: [List<u8>], search: Matcher) -> Bool {
  are_tracked(@ledger, @pairing, @misses, lines, search)
}

spec fn are_tracked(
  book: Ledger,
  pairing: Pairing,
  missed: Misses,
  lines: [List<u8>],
  search: Matcher,
) -> Bool {
  opaque
  tracks_faults(book, lines, search)
    and tracks_banners(pairing, lines, search.tests)
    and tracks_misses(missed, lines, search)
    and every start: Int {
      if pairing.is_open_at(start) { book.can_go_back_to(start) }
    }
}

spec fn tracks_faults(book: Ledger, lines: [List<u8>], search: Matcher) -> Bool {
  book.is_balanced()
    and book.ends_before(rules.size_of(lines))
    and are_counted(book.standing, lines, search)
    and every id, phrase in search.phrases { book.fault_count(id) == rules.count_in(lines, phrase) }
}

spec fn are_counted(standing: [Fault], lines: [List<u8>], search: Matcher) -> Bool {
  are_whole(standing, search.phrases) and every id, phrase in search.phrases {
    starts_of(standing, id) == rules.counted_starts(lines, search.tests, id, phrase)
  }
}

spec fn are_whole(faults: [Fault], phrases: [Phrase]) -> Bool {
  every fault in faults {
    fault.phrase < phrases.size and fault.end == fault.start + phrases[fault.phrase].text.size
  }
}

spec fn starts_of(faults: [Fault], id: PhraseId) -> [Int] {
  faults.filter(fault => fault.phrase == id).map(fault => fault.start)
}

spec fn tracks_banners(pairing: Pairing, lines: [List<u8>], tests: [Test]) -> Bool {
  every id, listed in tests { pairing.has_seen(id, rules.marks_in(lines, listed)) }
}

spec fn tracks_misses(missed: Misses, lines: [List<u8>], search: Matcher) -> Bool {
  search.tests.is_empty() or every id, phrase in search.phrases {
    (every begin: Int {
      missed.has_match_from(id, begin)
        == any start in rules.match_starts(lines, phrase) { start >= begin }
    })
      and every test_id, listed in search.tests {
        missed.has_missed(test_id, id)
          == (listed.expects.has(id) and rules.has_miss(lines, listed, phrase))
      }
  }
}

// These are the runs that end in the line.
spec fn are_new_runs(ended: [Run], lines: [List<u8>], line: [u8], tests: [Test]) -> Bool {
  are_in_order(ended, run => run.end)
    and (every run in ended { run.end >= rules.size_of(lines) })
    and every id, listed in tests {
      rules.runs_in(lines + [line], listed)
        == rules.runs_in(lines, listed) + runs.spans_of(ended, id)
    }
}

proof fn no_sightings_change_nothing(
  scan: Scan,
  sightings: Sightings,
  line: [u8],
  search: Matcher,
) {
  spec is_quiet = sightings.is_empty() and sightings.faults.is_empty()
  spec is_ready = scan.is_ready_for(sightings, line, search)
  claim if is_quiet and is_ready { scan.tracks(scan.lines + [line], search) }

  if not (is_quiet and is_ready) { return }

  lines = scan.lines
  prove every listed in search.tests {
    rules.marks_in(lines + [line], listed) == rules.marks_in(lines, listed)
  }

  prove every phrase in search.phrases {
    rules.match_starts(lines + [line], phrase) == rules.match_starts(lines, phrase)
  }

  prove every id, phrase in search.phrases {
    rules.counted_starts(lines + [line], search.tests, id, phrase)
      == rules.counted_starts(lines, search.tests, id, phrase)
  } by {
    prove matcher.unexcused_starts(phrase, line).is_empty()
    counted_starts_grow(lines, line, [], search.tests, id, phrase)
  }
}

// Together, what the pairing, the misses and the ledger each claim of a line keeps to the rules.
proof fn one_more_line(
  before: Scan,
  after: Scan,
  sightings: Sightings,
  line: Line,
  ended: [Run],
  search: Matcher,
) {
  require line.offset == before.offset, line.latest_begin == after.pairing.latest_begin
  require if search.tests.is_empty() {
    ended.is_empty() and identical(after.pairing, before.pairing)
  } else {
    after.pairing.has_added_line(before.pairing, sightings.banners, line.offset, ended)
      and after.misses.has_added_line(
        before.misses, sightings.matches, line.offset, ended, search.tests,
      )
  }

  require after.ledger.has_counted(before.ledger, sightings.faults)
  require after.ledger.has_added_line(before.ledger, line, sightings.faults, ended, search.tests)
  claim if before.is_ready_for(sightings, line.text, search) {
    after.tracks(before.lines + [line.text], search)
  }

  if not before.is_ready_for(sightings, line.text, search) { return }

  (lines, text) = (before.lines, line.text)
  if not search.tests.is_empty() {
    banners_follow(before.pairing, after.pairing, lines, text, sightings, ended, search)
    misses_follow(before.misses, after.misses, lines, text, sightings, ended, search)
  }

  ledger.can_go_back_to_what_is_ahead(before.ledger, line.offset)
  standing_follows(before.ledger.standing, lines, line, sightings, ended, search)
  counts_follow(before.ledger, after.ledger, lines, text, sightings, search)
}

proof fn banners_follow(
  before: Pairing,
  after: Pairing,
  lines: [List<u8>],
  line: [u8],
  sightings: Sightings,
  ended: [Run],
  search: Matcher,
) {
  require tracks_banners(before, lines, search.tests), search.describes(sightings, line)
  require after.adds_banners(before, sightings.banners, rules.size_of(lines), ended)
  claim every id, listed in search.tests {
    after.has_seen(id, rules.marks_in(lines + [line], listed))
      and rules.runs_in(lines + [line], listed)
        == rules.runs_in(lines, listed) + runs.spans_of(ended, id)
  }
}

proof fn counts_follow(
  before: Ledger,
  after: Ledger,
  lines: [List<u8>],
  line: [u8],
  sightings: Sightings,
  search: Matcher,
) {
  require search.describes(sightings, line)
  require every id, phrase in search.phrases {
    before.fault_count(id) == rules.count_in(lines, phrase)
  }

  require every id: PhraseId {
    after.fault_count(id)
      == before.fault_count(id) + sightings.faults.count(fault => fault.phrase == id)
  }

  claim every id, phrase in search.phrases {
    after.fault_count(id) == rules.count_in(lines + [line], phrase)
  }

  prove every id in 0..search.phrases.size {
    sightings.faults.count(fault => fault.phrase == id)
      == matcher.starts_of(sightings.faults, id).size
  }
}

proof fn runs_end_in_the_log(lines: [List<u8>], listed: Test) {
  claim every run in rules.runs_in(lines, listed) { run.end < rules.size_of(lines) }

  marks_end_in_the_log(lines, listed)
}

proof fn marks_end_in_the_log(lines: [List<u8>], listed: Test) {
  claim every mark in rules.marks_in(lines, listed) { mark.end < rules.size_of(lines) }

  if lines.size > 0 { marks_end_in_the_log(lines[..lines.size - 1], listed) }
}

proof fn matches_end_in_the_log(lines: [List<u8>], phrase: Phrase) {
  claim every start in rules.match_starts(lines, phrase) {
    start + phrase.text.size < rules.size_of(lines)
  }

  if lines.size > 0 { matches_end_in_the_log(lines[..lines.size - 1], phrase) }
}

spec fn is_in_new_run(
  ended: [Run],
  tests: [Test],
  id: PhraseId,
  phrase: Phrase,
  start: Int,
) -> Bool {
  ledger.is_in_a_run(Fault { phrase: id, start, end: start + phrase.text.size }, ended, tests)
}

// A run that ended on an earlier line holds none of this line's faults.
proof fn counted_starts_grow(
  lines: [List<u8>],
  line: [u8],
  ended: [Run],
  tests: [Test],
  id: PhraseId,
  phrase: Phrase,
) {
  require are_new_runs(ended, lines, line, tests)
  claim rules.counted_starts(lines + [line], tests, id, phrase)
    == (
      rules.counted_starts(lines, tests, id, phrase)
        + rules.shifted(matcher.unexcused_starts(phrase, line), rules.size_of(lines))
    ).filter(start => not is_in_new_run(ended, tests, id, phrase, start))

  added = rules.shifted(matcher.unexcused_starts(phrase, line), rules.size_of(lines))
  all = rules.fault_starts(lines, phrase) + added
  prove every listed in tests {
    every run in rules.runs_in(lines, listed) { run.end < rules.size_of(lines) }
  } by {
    runs_end_in_the_log(lines, listed)
  }

  prove every start in added { not rules.is_in_own_run(lines, tests, id, phrase, start) }
  prove every start in all {
    rules.is_in_own_run(lines + [line], tests, id, phrase, start)
      == (rules.is_in_own_run(lines, tests, id, phrase, start)
        or is_in_new_run(ended, tests, id, phrase, start))
  } by {
    a_run_is_old_or_new(lines, line, ended, tests, id, phrase, start)
  }

  filter_twice(
    rules.fault_starts(lines, phrase),
    added,
    start => not rules.is_in_own_run(lines, tests, id, phrase, start),
    start => not is_in_new_run(ended, tests, id, phrase, start),
    start => not rules.is_in_own_run(lines + [line], tests, id, phrase, start),
  )
}

proof fn filter_twice(
  earlier: [Int],
  added: [Int],
  first: fn(Int) -> Bool,
  second: fn(Int) -> Bool,
  both: fn(Int) -> Bool,
) {
  require every each in added { first(each) }
  require every each in earlier + added { both(each) == (first(each) and second(each)) }
  claim (earlier + added).filter(both) == (earlier.filter(first) + added).filter(second)

  prove every each in earlier { both(each) == (first(each) and second(each)) }
  prove every each in added { both(each) == second(each) }
  prove earlier.filter(both) == earlier.filter(first).filter(second)
  prove added.filter(both) == added.filter(second)
}

proof fn spans_are_of_runs(ended: [Run], id: Size, phrase: Phrase, start: Int) {
  claim (any span in runs.spans_of(ended, id) { span.holds(phrase, start) }) == any run in ended {
    run.test == id and run.start <= start and start + phrase.text.size <= run.end
  }
}

proof fn a_run_is_old_or_new(
  lines: [List<u8>],
  line: [u8],
  ended: [Run],
  tests: [Test],
  id: PhraseId,
  phrase: Phrase,
  start: Int,
) {
  require are_new_runs(ended, lines, line, tests)
  claim rules.is_in_own_run(lines + [line], tests, id, phrase, start)
    == (rules.is_in_own_run(lines, tests, id, phrase, start)
      or is_in_new_run(ended, tests, id, phrase, start))

  prove every test_id, listed in tests {
    (any run in rules.runs_in(lines + [line], listed) { run.holds(phrase, start) })
      == ((any run in rules.runs_in(lines, listed) { run.holds(phrase, start) })
        or any run in ended {
          run.test == test_id and run.start <= start and start + phrase.text.size <= run.end
        })
  } by {
    spans_are_of_runs(ended, test_id, phrase, start)
  }
}

proof fn standing_follows(
  standing: [Fault],
  lines: [List<u8>],
  line: Line,
  sightings: Sightings,
  ended: [Run],
  search: Matcher,
) {
  require are_counted(standing, lines, search), search.describes(sightings, line.text)
  require are_new_runs(ended, lines, line.text, search.tests), line.offset == rules.size_of(lines)
  claim are_counted(
    ledger.left_by(ended, search.tests, standing + line.place_all(sightings.faults)),
    lines + [line.text],
    search,
  )

  added = line.place_all(sightings.faults)
  prove every id, phrase in search.phrases {
    starts_of(ledger.left_by(ended, search.tests, standing + added), id)
      == rules.counted_starts(lines + [line.text], search.tests, id, phrase)
  } by {
    placing_shifts_starts(line, sightings.faults, id)
    prove starts_of(standing + added, id)
      == rules.counted_starts(lines, search.tests, id, phrase)
        + rules.shifted(matcher.unexcused_starts(phrase, line.text), rules.size_of(lines))
    filter_by_start(standing + added, ended, search.tests, id, phrase)
    counted_starts_grow(lines, line.text, ended, search.tests, id, phrase)
  }
}

proof fn placing_shifts_starts(line: Line, faults: [Match], id: PhraseId) {
  claim starts_of(line.place_all(faults), id)
    == rules.shifted(matcher.starts_of(faults, id), line.offset)
}

proof fn filter_by_start(
  faults: [Fault],
  ended: [Run],
  tests: [Test],
  id: PhraseId,
  phrase: Phrase,
) {
  require every fault in faults {
    fault.phrase != id or fault.end == fault.start + phrase.text.size
  }

  claim starts_of(ledger.left_by(ended, tests, faults), id)
    == starts_of(faults, id).filter(start => not is_in_new_run(ended, tests, id, phrase, start))

  if faults.size > 0 {
    filter_by_start(faults[..faults.size - 1], ended, tests, id, phrase)
  }
}

proof fn misses_follow(
  before: Misses,
  after: Misses,
  lines: [List<u8>],
  line: [u8],
  sightings: Sightings,
  ended: [Run],
  search: Matcher,
) {
  require not search.tests.is_empty()
  require tracks_misses(before, lines, search),
    search.describes(sightings, line),
    are_new_runs(ended, lines, line, search.tests)
  require after.adds_matches(before, sightings.matches, rules.size_of(lines))
  require after.adds_misses(before, sightings.matches, rules.size_of(lines), ended, search.tests)
  claim tracks_misses(after, lines + [line], search)

  prove every id, phrase in search.phrases {
    every begin: Int {
      after.has_match_from(id, begin)
        == any start in rules.match_starts(lines + [line], phrase) { start >= begin }
    }
  } by {
    a_match_is_old_or_new(lines, line, sightings.matches, id, phrase, start => start >= begin)
  }

  prove every id, phrase in search.phrases {
    every test_id, listed in search.tests {
      after.has_missed(test_id, id)
        == (listed.expects.has(id) and rules.has_miss(lines + [line], listed, phrase))
    }
  } by {
    a_miss_is_old_or_new(before, lines, line, sightings.matches, ended, test_id, listed, id, phrase)
  }
}

proof fn a_match_is_old_or_new(
  lines: [List<u8>],
  line: [u8],
  matches: [Match],
  id: PhraseId,
  phrase: Phrase,
  is_wanted: fn(Int) -> Bool,
) {
  require matcher.starts_of(matches, id) == matcher.occurrences(phrase.text, line)
  claim (any start in rules.match_starts(lines + [line], phrase) { is_wanted(start) })
    == ((any start in rules.match_starts(lines, phrase) { is_wanted(start) })
      or any each in matches {
        each.phrase == id and is_wanted(rules.size_of(lines) + each.start)
      })

  added = rules.shifted(matcher.starts_of(matches, id), rules.size_of(lines))

  prove every each in matches {
    each.phrase != id or added.has(rules.size_of(lines) + each.start)
  }

  prove every start in added {
    any each in matches {
      each.phrase == id and start == rules.size_of(lines) + each.start
    }
  }
}

proof fn a_miss_is_old_or_new(
  before: Misses,
  lines: [List<u8>],
  line: [u8],
  matches: [Match],
  ended: [Run],
  test_id: Size,
  listed: Test,
  id: PhraseId,
  phrase: Phrase,
) {
  require matcher.starts_of(matches, id) == matcher.occurrences(phrase.text, line)
  require every each in matches {
    each.start >= 0 and (each.phrase != id or each.end == each.start + phrase.text.size)
  }

  require every run in ended { run.end >= rules.size_of(lines) }
  require rules.runs_in(lines + [line], listed)
    == rules.runs_in(lines, listed) + runs.spans_of(ended, test_id)
  require every begin: Int {
    before.has_match_from(id, begin)
      == any start in rules.match_starts(lines, phrase) { start >= begin }
  }

  claim rules.has_miss(lines + [line], listed, phrase)
    == (rules.has_miss(lines, listed, phrase) or any run in ended {
      run.test == test_id and not before.finds_in(run, id, matches, rules.size_of(lines))
    })

  runs_end_in_the_log(lines, listed)
  matches_end_in_the_log(lines, phrase)
  prove every span in rules.runs_in(lines, listed) {
    holds_a_match(span, lines + [line], phrase) == holds_a_match(span, lines, phrase)
  } by {
    a_match_is_old_or_new(lines, line, matches, id, phrase, start => span.holds(phrase, start))
  }

  prove every run in ended {
    holds_a_match(rules.Span { start: run.start, end: run.end }, lines + [line], phrase)
      == before.finds_in(run, id, matches, rules.size_of(lines))
  } by {
    span = rules.Span { start: run.start, end: run.end }
    a_match_is_old_or_new(lines, line, matches, id, phrase, start => span.holds(phrase, start))
  }

  prove every run in ended {
    run.test != test_id
      or runs.spans_of(ended, test_id).has(rules.Span { start: run.start, end: run.end })
  }

  prove (any span in runs.spans_of(ended, test_id) {
    not holds_a_match(span, lines + [line], phrase)
  })
    == any run in ended {
      run.test == test_id and not before.finds_in(run, id, matches, rules.size_of(lines))
    }
}

spec fn holds_a_match(span: rules.Span, lines: [List<u8>], phrase: Phrase) -> Bool {
  any start in rules.match_starts(lines, phrase) { span.holds(phrase, start) }
}

proof fn the_end_follows(
  book: Ledger,
  pairing: Pairing,
  missed: Misses,
  lines: [List<u8>],
  search: Matcher,
) {
  require are_tracked(book, pairing, missed, lines, search)
  claim every id, phrase in search.phrases {
    book.tally.counted(id) == rules.counted_starts(lines, search.tests, id, phrase).size
      and book.fault_count(id) == rules.count_in(lines, phrase)
  }

  claim rules.has_lapse(lines, search.tests, search.phrases)
    == not (missed.has_none_for(search.tests)
      and every id in 0..search.tests.size { not pairing.has_broken(id) })

  prove every id, listed in search.tests {
    pairing.has_broken(id) == rules.has_broken_begin(rules.marks_in(lines, listed))
  }

  prove tracks_misses(missed, lines, search)
  prove every id: PhraseId {
    book.standing.count(fault => fault.phrase == id) == starts_of(book.standing, id).size
  }
}
