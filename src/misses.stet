// Counts the runs that don't cause a phrase that they're expected to.
import ./catalog { PhraseId, Test, TestId }
import ./excuses { Match }
import ./runs { Count, Lapse, Run }

// `latest` has the start of each phrase's latest match, whether or not anything excuses it.
pub type Misses {
  latest: Map<PhraseId, Int> = Map(),
  counts: Map<(TestId, PhraseId), Count> = Map(),
}

pub fn Misses.new() -> Misses { Misses {} }

// Takes all the matches in a line that starts at `offset`, and the runs that end in it, each in the
// order of their ends.
pub fn Misses.add_line(edit self, matches: [Match], offset: Int, ended: [Run], tests: [Test]) {
  var done = 0
  for run in ended {
    while done < matches.size and offset + matches[done].end <= run.end {
      @latest[matches[done].phrase] = offset + matches[done].start
      done += 1
    }

    for phrase in tests[run.test].expects { @check(run, phrase) }
  }

  for at in done..matches.size { @latest[matches[at].phrase] = offset + matches[at].start }
}

// Of the matches that end by the run's end, the latest is inside the run if any is.
fn Misses.check(edit self, run: Run, phrase: PhraseId) {
  if @latest.get(phrase) is some(start) and start >= run.start { return }
  @counts.get_or_insert((run.test, phrase), Count { first_line: run.line_number }).times += 1
}

// Returns the misses in the catalog's order of tests, and then of phrases.
pub fn Misses.lapses(self, tests: [Test]) -> List<Lapse> {
  var lapses = List<Lapse>()
  for id, listed in tests {
    for phrase in listed.expects {
      count = @counts.get((id, phrase)) else continue
      lapses.push(Lapse { test_name: listed.name, missed: phrase, count })
    }
  }

  lapses
}
