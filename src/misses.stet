// Counts the runs that don't cause a phrase that they're expected to.
import ./catalog { PhraseId, Test, TestId }
import ./positions { Match, are_in_order }
import ./runs { Count, Lapse, Run }

// `latest` has the start of each phrase's latest match, whether or not anything excuses it.
pub type Misses {
  latest: Map<PhraseId, Int> = Map(),
  counts: Map<(TestId, PhraseId), Count> = Map(),
}

pub fn Misses.new() -> Misses {
  claim every phrase: PhraseId {
    (every begin: Int { not result.has_match_from(phrase, begin) })
      and every id: TestId { not result.has_missed(id, phrase) }
  }

  Misses {}
}

// Takes all the matches in a line that starts at `offset`, and the runs that end in it, each in the
// order of their ends.
pub fn Misses.add_line(edit self, matches: [Match], offset: Int, ended: [Run], tests: [Test]) {
  claim @has_added_line(old self, matches, offset, ended, tests)

  spec is_ordered = are_in_order(matches, each => each.end) and are_in_order(ended, run => run.end)
  var done = 0
  for at, run in ended {
    invariant 0 <= done <= matches.size and @adds_matches(old self, matches[..done], offset)
    invariant if is_ordered { positions.is_split_at(done, matches, offset, ended[..at]) }
    invariant if is_ordered { @adds_misses(old self, matches, offset, ended[..at], tests) }

    next = positions.first_past(matches, done, run.end - offset)
    @add_matches(matches[done..next], offset)
    @check(run, tests[run.test].expects)
    done = next
  }

  @add_matches(matches[done..], offset)
}

fn Misses.add_matches(edit self, matches: [Match], offset: Int) {
  claim @adds_matches(old self, matches, offset) and identical(@counts, old @counts)

  for at, each in matches {
    invariant @adds_matches(old self, matches[..at], offset)

    edit latest = @latest.get_or_insert(each.phrase, offset + each.start)
    latest = max(latest, offset + each.start)
  }
}

// Of the matches that end by the run's end, the latest is inside the run if any is.
fn Misses.check(edit self, run: Run, expected: [PhraseId]) {
  claim identical(@latest, old @latest)
  claim @adds_misses_of(old self, run, expected)

  for at, phrase in expected {
    invariant @adds_misses_of(old self, run, expected[..at])

    if @latest.get(phrase) is some(start) and start >= run.start { continue }
    @counts.get_or_insert((run.test, phrase), Count { first_line: run.line_number }).times += 1
  }
}

// Returns the misses in the catalog's order of tests, and then of phrases.
pub fn Misses.lapses(self, tests: [Test]) -> List<Lapse> {
  claim result.is_empty() == @has_none_for(tests)

  var lapses = List<Lapse>()
  for id, listed in tests {
    for at, phrase in listed.expects {
      invariant lapses.is_empty()
        == (@has_none_for(tests[..id])
          and every done in listed.expects[..at] { not @has_missed(id, done) })

      count = @counts.get((id, phrase)) else continue
      lapses.push(Lapse { test_name: listed.name, kind: :miss(phrase), count })
    }
  }

  lapses
}

// ---- The terms that the claims use ----

pub spec fn Misses.has_match_from(self, phrase: PhraseId, begin: Int) -> Bool {
  @latest.get(phrase) is some(start) and start >= begin
}

pub spec fn Misses.has_missed(self, id: TestId, phrase: PhraseId) -> Bool {
  @counts.has((id, phrase))
}

// Whether the run holds a match from an earlier line, or one of these from its last.
pub spec fn Misses.finds_in(
  self,
  run: Run,
  phrase: PhraseId,
  matches: [Match],
  offset: Int,
) -> Bool {
  @has_match_from(phrase, run.start) or any each in matches {
    each.phrase == phrase and run.start <= offset + each.start and offset + each.end <= run.end
  }
}

pub spec fn Misses.adds_matches(self, earlier: Misses, matches: [Match], offset: Int) -> Bool {
  every phrase: PhraseId {
    every begin: Int {
      @has_match_from(phrase, begin)
        == (earlier.has_match_from(phrase, begin)
          or any each in matches { each.phrase == phrase and begin <= offset + each.start })
    }
  }
}

pub spec fn Misses.adds_misses(
  self,
  earlier: Misses,
  matches: [Match],
  offset: Int,
  ended: [Run],
  tests: [Test],
) -> Bool {
  every id, listed in tests {
    every phrase: PhraseId {
      @has_missed(id, phrase)
        == (earlier.has_missed(id, phrase)
          or (listed.expects.has(phrase) and any run in ended {
            run.test == id and not earlier.finds_in(run, phrase, matches, offset)
          }))
    }
  }
}

// The line's matches are added, and so is a miss for each of its runs that lacks an expected one.
pub spec fn Misses.has_added_line(
  self,
  earlier: Misses,
  matches: [Match],
  offset: Int,
  ended: [Run],
  tests: [Test],
) -> Bool {
  @adds_matches(earlier, matches, offset)
    and if are_in_order(matches, each => each.end) and are_in_order(ended, run => run.end) {
      @adds_misses(earlier, matches, offset, ended, tests)
    }
}

spec fn Misses.adds_misses_of(self, earlier: Misses, run: Run, expected: [PhraseId]) -> Bool {
  every id: TestId {
    every phrase: PhraseId {
      @has_missed(id, phrase)
        == (earlier.has_missed(id, phrase)
          or (id == run.test
            and expected.has(phrase)
            and not earlier.has_match_from(phrase, run.start)))
    }
  }
}

pub spec fn Misses.has_none_for(self, tests: [Test]) -> Bool {
  every id, listed in tests {
    every phrase in listed.expects { not @has_missed(id, phrase) }
  }
}
