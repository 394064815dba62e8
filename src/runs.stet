// Pairs each test's banners into runs, and counts the begins that are left over.
//
// A run may span lines, so its positions count bytes from the start of the log as it's scanned.
import ./catalog { PhraseId, Test, TestId }
import ./positions { are_in_order }
import ./rules { Mark, Span }

// The bytes from `start` up to `end` of a line, where one of a test's banners was found.
pub data Banner { test: TestId, is_begin: Bool, start: Int, end: Int }

data Begin { start: Int, line_number: Int }

// The line is that of the run's begin.
pub data Run { test: TestId, start: Int, end: Int, line_number: Int }

// How many of a test's begins went wrong in one way, and the line of the first.
pub data Count { times: Int = 0, first_line: Int }

// What can go wrong with a test: a begin is broken, or a run doesn't cause an expected phrase.
pub type LapseKind = broken_begin | miss(PhraseId)

pub data Lapse { test_name: Text, kind: LapseKind, count: Count }

// `open` has each test whose latest banner is a begin, and `broken` counts the begins that another
// begin followed.
pub type Pairing {
  open: Map<TestId, Begin> = Map(),
  broken: Map<TestId, Count> = Map(),
  pub readonly latest_begin: Int? = none,
}
  claim every _, begin in @open { @latest_begin is some(latest) and begin.start <= latest }

pub fn Pairing.new() -> Pairing {
  claim every id: TestId { result.has_seen(id, []) }
  claim every start: Int { not result.is_open_at(start) }

  Pairing {}
}

// Takes the banners of a line that starts at `offset`, and returns the runs that end in it.
pub fn Pairing.add_line(edit self, banners: [Banner], offset: Int, line_number: Int) -> List<Run> {
  claim @has_added_line(old self, banners, offset, result)

  var ended = List<Run>()
  for at, banner in banners {
    invariant @has_added_line(old self, banners[..at], offset, ended)

    placed = Banner { ..banner, start: offset + banner.start, end: offset + banner.end }
    if @add(placed, line_number) is some(run) { ended.push(run) }
    prove every id: TestId {
      rules.moved(marks_of(banners[..at + 1], id), offset)
        == rules.moved(marks_of(banners[..at], id), offset)
          + if id == banner.test { [placed.mark()] } else { [] }
    }
  }

  ended
}

// Takes a banner that's been moved to its place in the log, and returns the run that it ends.
fn Pairing.add(edit self, banner: Banner, line_number: Int) -> Run? {
  claim every id: TestId {
    every earlier: History {
      if (old self).has_seen(id, earlier.marks) {
        if id == banner.test {
          @has_seen(id, earlier.marks + [banner.mark()])
            and rules.runs_among(earlier.marks + [banner.mark()])
              == rules.runs_among(earlier.marks)
                + if result is some(run) { [Span { start: run.start, end: run.end }] } else { [] }
        } else {
          @has_seen(id, earlier.marks)
        }
      }
    }
  }

  claim if result is some(run) {
    run.test == banner.test
      and run.end == banner.end
      and (old self).is_open_at(run.start)
      and @has_begun_since(run.start)
  }

  claim every start: Int {
    if @is_open_at(start) { start == banner.start or (old self).is_open_at(start) }
  }

  claim every start: Int {
    if (old self).has_begun_since(start) { @has_begun_since(start) }
  }

  previous = @open.swap_remove(banner.test)
  if not banner.is_begin {
    begin = try previous
    return Run {
      test: banner.test,
      start: begin.start,
      end: banner.end,
      line_number: begin.line_number,
    }
  }

  if previous is some(begin) {
    @broken.get_or_insert(banner.test, Count { first_line: begin.line_number }).times += 1
  }

  @open[banner.test] = Begin { start: banner.start, line_number }
  @latest_begin = max(@latest_begin else banner.start, banner.start)
  none
}

// Returns the broken begins of a log that has ended, which include any that are still open.
pub fn Pairing.lapses(self, tests: [Test]) -> List<Lapse> {
  claim result.is_empty() == every id in 0..tests.size { not @has_broken(id) }

  var lapses = List<Lapse>()
  for id, listed in tests {
    if @broken_begins(id) is some(count) {
      lapses.push(Lapse { test_name: listed.name, kind: :broken_begin, count })
    }
  }

  lapses
}

fn Pairing.broken_begins(self, id: TestId) -> Count? {
  begin = @open.get(id) else return @broken.get(id)
  earlier = @broken.get(id) else Count { first_line: begin.line_number }
  Count { ..earlier, times: earlier.times + 1 }
}

// ---- The terms that the claims use ----

// One test's banners so far. `every marks: List<Mark>` would cover only the lists that fit in
// memory, and the rules put no limit on a log. A list in a spec record can be any size.
pub spec data History { marks: List<Mark> }

pub spec fn Banner.mark(self) -> Mark { Mark { is_begin: @is_begin, start: @start, end: @end } }

pub spec fn marks_of(banners: [Banner], id: TestId) -> [Mark] {
  banners.filter(banner => banner.test == id).map(banner => banner.mark())
}

pub spec fn spans_of(ended: [Run], id: TestId) -> [Span] {
  ended.filter(run => run.test == id).map(run => Span { start: run.start, end: run.end })
}

// This is the state that a test is in after these banners.
pub spec fn Pairing.has_seen(self, id: TestId, marks: [Mark]) -> Bool {
  @open.has(id) == (marks.size > 0 and marks[marks.size - 1].is_begin)
    and (if @open.get(id) is some(begin) { begin.start == marks[marks.size - 1].start })
    and @broken.has(id) == any at in 1..marks.size { marks[at - 1].is_begin and marks[at].is_begin }
}

pub spec fn Pairing.is_open_at(self, start: Int) -> Bool {
  any _, begin in @open { begin.start == start }
}

pub spec fn Pairing.has_begun_since(self, start: Int) -> Bool {
  @latest_begin is some(latest) and start <= latest
}

// Whatever banners came before, these are now added to them, and `ended` has the runs that they
// end.
pub spec fn Pairing.adds_banners(
  self,
  before: Pairing,
  banners: [Banner],
  offset: Int,
  ended: [Run],
) -> Bool {
  every id: TestId {
    every earlier: History {
      if before.has_seen(id, earlier.marks) {
        spec marks = earlier.marks + rules.moved(marks_of(banners, id), offset)
        @has_seen(id, marks)
          and rules.runs_among(marks) == rules.runs_among(earlier.marks) + spans_of(ended, id)
      }
    }
  }
}

pub spec fn Pairing.may_begin_at(self, start: Int, banners: [Banner], offset: Int) -> Bool {
  @is_open_at(start) or any banner in banners { start == offset + banner.start }
}

// The line's banners are added. Each run that they end, and each test that's left open, began at an
// earlier open begin or in this line. The runs end at its banners, and in the same order.
pub spec fn Pairing.has_added_line(
  self,
  before: Pairing,
  banners: [Banner],
  offset: Int,
  ended: [Run],
) -> Bool {
  @adds_banners(before, banners, offset, ended)
    and (every run in ended {
      @has_begun_since(run.start) and before.may_begin_at(run.start, banners, offset)
    })
    and (every start: Int {
      if @is_open_at(start) { before.may_begin_at(start, banners, offset) }
    })
    and (every run in ended {
      any banner in banners { run.end == offset + banner.end }
    })
    and if are_in_order(banners, banner => banner.end) { are_in_order(ended, run => run.end) }
}

pub spec fn Pairing.has_broken(self, id: TestId) -> Bool { @open.has(id) or @broken.has(id) }

pub proof fn broken_means_broken(pairing: Pairing, id: TestId, marks: [Mark]) {
  require pairing.has_seen(id, marks)
  claim pairing.has_broken(id) == rules.has_broken_begin(marks)
}
