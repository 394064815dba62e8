// Counts a log's faults, and takes them back when a run of one of their tests turns out to hold
// them.
//
// Nothing says whether a begin is broken until its test's next banner, which may never come. So
// each fault joins a finding at once. When a run ends, the faults in it are the latest of their
// phrases, and taking those back leaves the findings as if they had never come.
import ./catalog { PhraseId, Test }
import ./evidence
import ./excuses { Match }
import ./findings { Tally, Window }
import ./runs { Run }

// `offset` is where the line starts in the log, and `latest_begin` is the start of the last begin
// of any test up to the line's end.
pub data Line { text: [u8], number: Int, time: Duration, offset: Int, latest_begin: Int? }

// Some of a phrase's faults that came in a row and joined the finding in one slot. No begin parts
// them, so a run holds all of them or none, and a storm needs no more memory than its findings do.
data Batch { start: Int, slot: Int, count: Int }

pub type Ledger {
  pub readonly tally: Tally,
  pub readonly excused: Map<PhraseId, Int> = Map(),
  batches: Map<PhraseId, List<Batch>> = Map(),
}

// How many of a phrase's faults are in findings or were excused.
pub spec fn Ledger.seen(self, phrase: PhraseId) -> Int {
  @tally.counted(phrase) + (@excused.get(phrase) else 0)
}

pub fn Ledger.new(window: Window) -> Ledger { Ledger { tally: Tally(window) } }

// Takes a line's faults and the runs that end in it, each in the order of their ends.
pub fn Ledger.add_line(edit self, line: Line, faults: [Match], ended: [Run], tests: [Test]) {
  var done = 0
  for run in ended {
    while done < faults.size and line.offset + faults[done].end <= run.end {
      @add(line, faults[done])
      done += 1
    }

    for phrase in tests[run.test].excuses { @excuse(phrase, run.start) }
  }

  for at in done..faults.size { @add(line, faults[at]) }
}

fn Ledger.add(edit self, line: Line, fault: Match) {
  slot = @tally.add(
    fault.phrase,
    line.time,
    line.number,
    () => evidence.quote(line.text, fault.start, fault.end),
  )

  // No run can hold a fault that comes before every begin.
  latest_begin = line.latest_begin else return
  edit batches = @batches.get_or_insert(fault.phrase, [])
  if edit batches.last() is some(last) and last.slot == slot and last.start >= latest_begin {
    last.count += 1
  } else {
    batches.push(Batch { start: line.offset + fault.start, slot, count: 1 })
  }
}

// Takes back the phrase's faults that start at a begin or after it.
fn Ledger.excuse(edit self, phrase: PhraseId, begin: Int) {
  edit batches = @batches.get(phrase) else return
  while batches.last() is some(last) and last.start >= begin {
    @tally.take_back(phrase, last.slot, last.count)
    @excused.get_or_insert(phrase, 0) += last.count
    _ = batches.pop()
  }
}
