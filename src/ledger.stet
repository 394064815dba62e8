// Counts a log's faults, and takes them back when a run of one of their tests turns out to hold
// them.
//
// Nothing says whether a begin is broken until its test's next banner, which may never come. So
// each fault joins a finding at once. When a run ends, the faults in it are the latest of their
// phrases, and taking those back leaves the findings as if they had never come.
import ./catalog { PhraseId, Test }
import ./evidence
import ./findings { Receipt, Tally, Window }
import ./positions { Match, are_in_order }
import ./runs { Run }

part proofs/ledger

// `offset` is where the line starts in the log, and `latest_begin` is the start of the last begin
// of any test up to the line's end.
pub data Line { text: [u8], number: Int, time: Duration, offset: Int, latest_begin: Int? }

// Some of a phrase's faults that came in a row and joined one finding. No begin parts them, so a
// run holds all of them or none, and a storm needs no more memory than its findings do. The start
// and the receipt are those of the first.
data Batch { start: Int, receipt: Receipt, count: Size }

// `standing` lists the faults that the findings count.
pub type Ledger {
  pub readonly tally: Tally,
  pub readonly excused: Map<PhraseId, Size> = Map(),
  batches: Map<PhraseId, List<Batch>> = Map(),
  pub readonly standing: ProofOnly<List<Fault>> = proof_only([]),
}
  claim every _, batches in @batches { are_in_order(batches, batch => batch.start) }

pub fn Ledger.new(window: Window) -> Ledger {
  claim result.tally.window == window and result.standing.is_empty()
  claim every phrase: PhraseId { result.fault_count(phrase) == 0 }
  claim result.is_balanced() and result.ends_before(0)

  Ledger { tally: Tally(window) }
}

// Takes a line's faults and the runs that end in it, each in the order of their ends. At each run's
// end, it counts the faults up to there, and then takes back those that the run excuses.
pub fn Ledger.add_line(edit self, line: Line, faults: [Match], ended: [Run], tests: [Test]) {
  claim @has_counted(old self, faults)
  claim @has_added_line(old self, line, faults, ended, tests)

  var done = 0
  for at, run in ended {
    invariant @has_added_part_of_line(old self, line, faults, done, ended, at, tests)

    next = positions.first_past(faults, done, run.end - line.offset)
    @add_all(line, faults[done..next])
    @excuse_all(tests[run.test].excuses, run.start)
    proof one_more_run(old self, line, faults, done, next, ended, at, tests)
    done = next
  }

  @add_all(line, faults[done..])
  proof later_faults_stay(old self, line, faults, done, faults.size, ended, tests)
}

fn Ledger.add_all(edit self, line: Line, faults: [Match]) {
  claim @has_added(old self, line, faults)

  for fault in faults { @add(line, fault) }
}

fn Ledger.add(edit self, line: Line, fault: Match) {
  claim @has_added(old self, line, [fault])

  @standing = proof_only(@standing + [line.place(fault)])
  receipt = @tally.add(
    fault.phrase,
    line.time,
    line.number,
    () => evidence.quote(line.text, fault.start, fault.end),
  )

  // No run can hold a fault that comes before every begin.
  latest_begin = line.latest_begin else return
  add_to_batch(
    edit @batches.get_or_insert(fault.phrase, []),
    line.offset + fault.start,
    receipt,
    latest_begin,
  )
}

fn add_to_batch(edit batches: List<Batch>, start: Int, receipt: Receipt, latest_begin: Int) {
  require batches.is_empty() or batches[batches.size - 1].start <= start
  claim if are_in_order(old batches, batch => batch.start) {
    are_in_order(batches, batch => batch.start)
  }

  claim every limit: Int {
    if start < limit and (old batches).all(batch => batch.start < limit) {
      batches.all(batch => batch.start < limit)
    }
  }

  claim every begin: Int {
    if begin <= latest_begin {
      held_from(batches, begin) == held_from(old batches, begin) + Int(start >= begin)
    }
  }

  if edit batches.last() is some(last)
      and last.receipt.slot == receipt.slot
      and last.start >= latest_begin {
    last.count += 1
  } else {
    batches.push(Batch { start, receipt, count: 1 })
  }
}

fn Ledger.excuse_all(edit self, phrases: [PhraseId], begin: Int) {
  claim @has_counted(old self, [])
  claim @standing
    == (old @standing).filter(fault => not (phrases.has(fault.phrase) and fault.start >= begin))
  claim if (old self).can_go_back_to(begin) { @keeps_balance_bounds_and_begins_of(old self) }

  for at, phrase in phrases {
    @excuse(phrase, begin)
    proof one_more_phrase(old @standing, phrases, at, begin)
  }
}

// Takes back the phrase's faults that start at a begin or after it.
fn Ledger.excuse(edit self, phrase: PhraseId, begin: Int) {
  claim @has_counted(old self, [])
  claim @standing == without(old @standing, phrase, begin)
  claim if (old self).can_go_back_to(begin) { @keeps_balance_bounds_and_begins_of(old self) }

  proof what_is_left(@standing, phrase, begin)
  @standing = proof_only(without(@standing, phrase, begin))
  edit batches = @batches.get(phrase) else return
  count = take_back(edit @tally, edit batches, phrase, begin)
  if count > 0 { @excused.get_or_insert(phrase, 0) += count }
}

// Returns how many faults were in the batches that it took back.
fn take_back(edit tally: Tally, edit batches: List<Batch>, phrase: PhraseId, begin: Int) -> Size {
  proved require are_in_order(batches, batch => batch.start)
  claim tally.window == old tally.window and result == held_from(old batches, begin)
  claim every each: PhraseId {
    tally.counted(each) == (old tally).counted(each) - if each == phrase { result } else { 0 }
  }

  claim batches.is_prefix_of(old batches)
  claim every other: Int {
    held_from(batches, other)
      == held_from(old batches, other) - held_from(old batches, max(other, begin))
  }

  var count: Size = 0
  while batches.last() is some(last) and last.start >= begin {
    invariant every other: Int {
      held_from(batches, other) - held_from(batches, max(other, begin))
        == held_from(old batches, other) - held_from(old batches, max(other, begin))
    }

    tally.take_back(phrase, last.receipt, last.count)
    count += last.count
    _ = batches.pop()
  }

  prove every batch in batches { batch.start < begin }
  count
}

// ---- The terms that the claims use ----

// A fault's place in the log.
pub spec data Fault { phrase: PhraseId, start: Int, end: Int }

pub spec fn Line.place(self, fault: Match) -> Fault {
  Fault { phrase: fault.phrase, start: @offset + fault.start, end: @offset + fault.end }
}

pub spec fn Line.place_all(self, faults: [Match]) -> [Fault] { faults.map(fault => @place(fault)) }

pub spec fn Line.has_begun_since(self, begin: Int) -> Bool {
  @latest_begin is some(latest) and begin <= latest
}

pub spec fn Line.next_offset(self) -> Int { @offset + @text.size + 1 }

pub spec fn is_in_a_run(fault: Fault, ended: [Run], tests: [Test]) -> Bool {
  any run in ended {
    run.test < tests.size
      and tests[run.test].excuses.has(fault.phrase)
      and run.start <= fault.start
      and fault.end <= run.end
  }
}

pub spec fn left_by(ended: [Run], tests: [Test], faults: [Fault]) -> [Fault] {
  faults.filter(fault => not is_in_a_run(fault, ended, tests))
}

// How many of a phrase's faults are in findings or were excused.
pub spec fn Ledger.fault_count(self, phrase: PhraseId) -> Int {
  @tally.counted(phrase) + (@excused.get(phrase) else 0)
}

// These faults have been counted since the earlier ledger, and none has been lost.
pub spec fn Ledger.has_counted(self, earlier: Ledger, faults: [Match]) -> Bool {
  @tally.window == earlier.tally.window and every phrase: PhraseId {
    @fault_count(phrase)
      == earlier.fault_count(phrase) + faults.count(fault => fault.phrase == phrase)
  }
}

// The findings count just the faults that are standing.
pub spec fn Ledger.is_balanced(self) -> Bool {
  every phrase: PhraseId {
    @tally.counted(phrase) == @standing.count(fault => fault.phrase == phrase)
  }
}

pub spec fn Ledger.ends_before(self, limit: Int) -> Bool {
  (every fault in @standing { fault.start < limit and fault.end < limit })
    and every phrase: PhraseId {
      every batch in @batches_of(phrase) { batch.start < limit }
    }
}

// The batches from this position on hold just the faults from it on, so a run may begin there.
pub spec fn Ledger.can_go_back_to(self, begin: Int) -> Bool {
  every phrase: PhraseId {
    held_from(@batches_of(phrase), begin) == standing_from(@standing, phrase, begin)
  }
}

// Up to the line's last begin, it can go back to wherever the earlier ledger could.
pub spec fn Ledger.can_still_go_back(self, earlier: Ledger, line: Line) -> Bool {
  every begin: Int {
    if earlier.can_go_back_to(begin) and line.has_begun_since(begin) { @can_go_back_to(begin) }
  }
}

// The line comes after all that's been counted, and each of its runs can be taken back.
pub spec fn Ledger.is_ready_for(self, line: Line, faults: [Match], ended: [Run]) -> Bool {
  @is_balanced()
    and @ends_before(line.offset)
    and positions.are_within(faults, line.text.size)
    and are_in_order(ended, run => run.end)
    and every run in ended {
      line.offset <= run.end and line.has_begun_since(run.start) and @can_go_back_to(run.start)
    }
}

// Just the faults that none of the line's runs holds are left standing, and the next line can come.
pub spec fn Ledger.has_added_line(
  self,
  earlier: Ledger,
  line: Line,
  faults: [Match],
  ended: [Run],
  tests: [Test],
) -> Bool {
  if earlier.is_ready_for(line, faults, ended) {
    @standing == left_by(ended, tests, earlier.standing + line.place_all(faults))
      and @is_balanced()
      and @ends_before(line.next_offset())
      and @can_still_go_back(earlier, line)
  }
}
