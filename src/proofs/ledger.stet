// Why taking back a phrase's latest faults leaves just those that no run holds.
part of ledger

spec fn Ledger.batches_of(self, phrase: PhraseId) -> [Batch] { @batches.get(phrase) else [] }

spec fn held_from(batches: [Batch], begin: Int) -> Int {
  batches.sum(batch => if batch.start >= begin { batch.count } else { 0 })
}

spec fn standing_from(standing: [Fault], phrase: PhraseId, begin: Int) -> Int {
  standing.count(fault => fault.phrase == phrase and fault.start >= begin)
}

// The faults now stand after the earlier ones, and adding them has undone nothing that held before.
spec fn Ledger.has_added(self, earlier: Ledger, line: Line, faults: [Match]) -> Bool {
  @has_counted(earlier, faults)
    and @standing == earlier.standing + line.place_all(faults)
    and @can_still_go_back(earlier, line)
    and (if earlier.is_balanced() { @is_balanced() })
    and if earlier.ends_before(line.next_offset())
        and faults.all(fault => fault.start <= fault.end <= line.text.size) {
          @ends_before(line.next_offset())
        }
}

// The same as `has_added_line`, for just the first `done` faults and the first `at` runs.
spec fn Ledger.has_added_part_of_line(
  self,
  earlier: Ledger,
  line: Line,
  faults: [Match],
  done: Int,
  ended: [Run],
  at: Int,
  tests: [Test],
) -> Bool {
  0 <= done <= faults.size
    and 0 <= at <= ended.size
    and @has_counted(earlier, faults[..done])
    and if earlier.is_ready_for(line, faults, ended) {
      positions.is_split_at(done, faults, line.offset, ended[..at])
        and @standing == left_by(ended[..at], tests, earlier.standing_with(line, faults[..done]))
        and @is_balanced()
        and @ends_before(line.next_offset())
        and @can_still_go_back(earlier, line)
    }
}

spec fn Ledger.standing_with(self, line: Line, faults: [Match]) -> [Fault] {
  @standing + line.place_all(faults)
}

spec fn Ledger.keeps_balance_bounds_and_begins_of(self, earlier: Ledger) -> Bool {
  (if earlier.is_balanced() { @is_balanced() })
    and (every limit: Int {
      if earlier.ends_before(limit) { @ends_before(limit) }
    })
    and every begin: Int {
      if earlier.can_go_back_to(begin) { @can_go_back_to(begin) }
    }
}

spec fn without(faults: [Fault], phrase: PhraseId, begin: Int) -> [Fault] {
  faults.filter(fault => not (fault.phrase == phrase and fault.start >= begin))
}

proof fn what_is_left(faults: [Fault], phrase: PhraseId, begin: Int) {
  claim every each: PhraseId {
    without(faults, phrase, begin).count(fault => fault.phrase == each)
      == faults.count(fault => fault.phrase == each)
        - if each == phrase { standing_from(faults, phrase, begin) } else { 0 }
  }

  claim every each: PhraseId {
    every other: Int {
      standing_from(without(faults, phrase, begin), each, other)
        == standing_from(faults, each, other)
          - if each == phrase { standing_from(faults, phrase, max(other, begin)) } else { 0 }
    }
  }
}

proof fn one_more_phrase(faults: [Fault], phrases: [PhraseId], at: Int, begin: Int) {
  require 0 <= at < phrases.size
  claim without(
    faults.filter(fault => not (phrases[..at].has(fault.phrase) and fault.start >= begin)),
    phrases[at],
    begin,
  ) == faults.filter(fault => not (phrases[..at + 1].has(fault.phrase) and fault.start >= begin))
}

// The runs that have ended hold none of the faults that come after them.
proof fn later_faults_stay(
  book: Ledger,
  line: Line,
  faults: [Match],
  done: Int,
  next: Int,
  ended: [Run],
  tests: [Test],
) {
  require 0 <= done <= next <= faults.size

  spec earlier = book.standing_with(line, faults[..done])
  spec later = line.place_all(faults[done..next])
  claim earlier + later == book.standing_with(line, faults[..next])
  claim if are_in_order(ended, run => run.end)
      and positions.is_split_at(done, faults, line.offset, ended) {
    left_by(ended, tests, earlier + later) == left_by(ended, tests, earlier) + later
  }
}

// All the faults so far end by the run's end, so it holds just those that start in it.
proof fn one_more_run(
  book: Ledger,
  line: Line,
  faults: [Match],
  done: Int,
  next: Int,
  ended: [Run],
  at: Int,
  tests: [Test],
) {
  require 0 <= done <= next <= faults.size, 0 <= at < ended.size, ended[at].test < tests.size

  spec run = ended[at]
  spec so_far = book.standing_with(line, faults[..next])
  claim if book.is_ready_for(line, faults, ended)
      and positions.is_split_at(done, faults, line.offset, ended[..at])
      and positions.is_split_at(next, faults, line.offset, ended[..at + 1]) {
    left_by(ended[..at + 1], tests, so_far)
      == (
        left_by(ended[..at], tests, book.standing_with(line, faults[..done]))
          + line.place_all(faults[done..next])
      ).filter(
        fault => not (tests[run.test].excuses.has(fault.phrase) and fault.start >= run.start)
      )
  }

  later_faults_stay(book, line, faults, done, next, ended[..at], tests)
  if book.is_ready_for(line, faults, ended)
      and positions.is_split_at(next, faults, line.offset, ended[..at + 1]) {
    a_run_holds_what_starts_in_it(ended[..at], run, tests, so_far)
  }
}

proof fn a_run_holds_what_starts_in_it(ended: [Run], run: Run, tests: [Test], faults: [Fault]) {
  require run.test < tests.size, every fault in faults { fault.end <= run.end }
  claim left_by(ended + [run], tests, faults) == left_by(ended, tests, faults)
    .filter(fault => not (tests[run.test].excuses.has(fault.phrase) and fault.start >= run.start))
}

// Nothing has been counted yet from there on, so a run may begin anywhere in the next line.
pub proof fn can_go_back_to_what_is_ahead(book: Ledger, limit: Int) {
  require book.ends_before(limit)
  claim every begin: Int {
    if begin >= limit { book.can_go_back_to(begin) }
  }
}
