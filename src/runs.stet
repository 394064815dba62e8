// Pairs each test's banners into runs, and counts the begins that are left over.
//
// A run may span lines, so its positions count bytes from the start of the log as it's scanned.
import ./catalog { PhraseId, Test, TestId }

// The bytes from `start` up to `end` of a line, where one of a test's banners was found.
pub data Banner { test: TestId, is_begin: Bool, start: Int, end: Int }

data Begin { start: Int, line_number: Int }

// The line is that of the run's begin.
pub data Run { test: TestId, start: Int, end: Int, line_number: Int }

// How many of a test's begins went wrong in one way, and the line of the first.
pub data Count { times: Int = 0, first_line: Int }

// A test's runs that didn't cause the `missed` phrase, or if that's none, its broken begins.
pub data Lapse { test_name: Text, missed: PhraseId?, count: Count }

// `open` has each test whose latest banner is a begin, and `broken` counts the begins that another
// begin followed.
pub type Pairing {
  open: Map<TestId, Begin> = Map(),
  broken: Map<TestId, Count> = Map(),
  pub readonly latest_begin: Int? = none,
}

pub fn Pairing.new() -> Pairing { Pairing {} }

// Takes the banners of a line that starts at `offset`, and returns the runs that end in it.
pub fn Pairing.add_line(edit self, banners: [Banner], offset: Int, line_number: Int) -> List<Run> {
  var ended = List<Run>()
  for banner in banners {
    previous = @open.swap_remove(banner.test)
    if banner.is_begin {
      start = offset + banner.start
      @open[banner.test] = Begin { start, line_number }
      @latest_begin = max(@latest_begin else start, start)
    }

    begin = previous else continue
    if banner.is_begin {
      @broken.get_or_insert(banner.test, Count { first_line: begin.line_number }).times += 1
    } else {
      end = offset + banner.end
      ended.push(Run { test: banner.test, start: begin.start, end, line_number: begin.line_number })
    }
  }

  ended
}

// Returns the broken begins of a log that has ended, which include any that are still open.
pub fn Pairing.lapses(self, tests: [Test]) -> List<Lapse> {
  var lapses = List<Lapse>()
  for id, listed in tests {
    if @broken_begins(id) is some(count) {
      lapses.push(Lapse { test_name: listed.name, missed: none, count })
    }
  }

  lapses
}

fn Pairing.broken_begins(self, id: TestId) -> Count? {
  begin = @open.get(id) else return @broken.get(id)
  earlier = @broken.get(id) else Count { first_line: begin.line_number }
  Count { ..earlier, times: earlier.times + 1 }
}
