// Why taking back a phrase's latest faults leaves just those that no run holds.
part of ledger

spec fn Ledger.batches_of(self, phrase: PhraseId) -> [Batch] { @batches.get(phrase) else [] }

spec fn held_from(batches: [Batch], begin: Int) -> Int {
  batches.sum(batch => if batch.start >= begin { batch.count } else { 0 })
}

spec fn standing_from(standing: [Fault], phrase: PhraseId, begin: Int) -> Int {
  standing.count(fault => fault.phrase == phrase and fault.start >= begin)
}

spec fn Ledger.keeps_promises_of(self, earlier: Ledger) -> Bool {
  (if earlier.is_balanced() { @is_balanced() })
    and (every limit: Int {
      if earlier.ends_before(limit) { @ends_before(limit) }
    })
    and every begin: Int {
      if earlier.can_go_back_to(begin) { @can_go_back_to(begin) }
    }
}

spec fn without(faults: [Fault], phrase: PhraseId, begin: Int) -> [Fault] {
  faults.filter(fault => not (fault.phrase == phrase and fault.start >= begin))
}

proof fn what_is_left(faults: [Fault], phrase: PhraseId, begin: Int) {
  claim every each: PhraseId {
    without(faults, phrase, begin).count(fault => fault.phrase == each)
      == faults.count(fault => fault.phrase == each)
        - if each == phrase { standing_from(faults, phrase, begin) } else { 0 }
  }

  claim every each: PhraseId {
    every other: Int {
      standing_from(without(faults, phrase, begin), each, other)
        == standing_from(faults, each, other)
          - if each == phrase { standing_from(faults, phrase, max(other, begin)) } else { 0 }
    }
  }
}

proof fn one_more_phrase(faults: [Fault], phrases: [PhraseId], at: Int, begin: Int) {
  require 0 <= at < phrases.size
  claim without(
    faults.filter(fault => not (phrases[..at].has(fault.phrase) and fault.start >= begin)),
    phrases[at],
    begin,
  ) == faults.filter(fault => not (phrases[..at + 1].has(fault.phrase) and fault.start >= begin))
}

proof fn later_faults_stay(ended: [Run], tests: [Test], earlier: [Fault], later: [Fault]) {
  require every fault in later {
    every run in ended { run.end < fault.end }
  }

  claim left_by(ended, tests, earlier + later) == left_by(ended, tests, earlier) + later
}

proof fn one_more_run(ended: [Run], run: Run, tests: [Test], faults: [Fault]) {
  require every fault in faults { fault.end <= run.end }
  claim if run.test < tests.size {
    left_by(ended + [run], tests, faults) == left_by(ended, tests, faults)
      .filter(fault => not (tests[run.test].excuses.has(fault.phrase) and fault.start >= run.start))
  }
}

// Nothing has been counted yet from there on, so a run may begin anywhere in the next line.
pub proof fn can_go_back_to_what_is_ahead(book: Ledger, limit: Int) {
  require book.ends_before(limit)
  claim every begin: Int {
    if begin >= limit { book.can_go_back_to(begin) }
  }
}
