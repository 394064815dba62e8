// Collapses a fault's repeats into one finding, until it pauses for a whole window.
import ./catalog { PhraseId }

pub type Window = Duration where it > 0s, "has to be longer than zero"

// The time and the line are those of its first match. `start` counts from the log's first
// timestamp, and is negative if the clock went back further than that. `until` is the latest time
// among its matches, if that's a window or more after its start. `ordinal` is larger for a finding
// that begins later in the log.
pub data Finding {
  phrase: PhraseId,
  start: Duration,
  until: Duration? = none,
  line_number: Int,
  quote: Text,
  count: Int,
  ordinal: Int = 0,
}

// Time is divided into slots that are one window long, so a phrase has at most one finding that
// starts in each. That makes a finding quick to look up, in whatever order the times come.
data Key { phrase: PhraseId, slot: Int }

// A match's time, and the slot of the finding that it joined.
data Repeat { at: Duration, slot: Int }

// The slot of the finding that a match joined, and what the match replaced.
pub type Receipt { pub readonly slot: Int, previous: Repeat?, until: Duration? }

// One board's findings so far. `previous` has each phrase's last match in the log's order.
pub type Tally {
  pub readonly window: Window,
  by_key: Map<Key, Finding>,
  previous: Map<PhraseId, Repeat> = Map(),
  next_ordinal: Int = 0,
}
  claim every key, finding in @by_key {
    finding.count >= 1
      and key.phrase == finding.phrase
      and key.slot == slot_of(finding.start, @window)
  }
  claim every key, finding in @by_key {
    every other_key, other in @by_key { key == other_key or are_apart(finding, other, @window) }
  }

spec fn is_near(a: Duration, b: Duration, window: Window) -> Bool {
  -window.micros() < a.micros() - b.micros() < window.micros()
}

spec fn are_apart(a: Finding, b: Finding, window: Window) -> Bool {
  a.phrase != b.phrase or not is_near(a.start, b.start, window)
}

// Any two findings for the same phrase start at least a window apart.
pub spec fn are_spaced(found: [Finding], window: Window) -> Bool {
  every i in 0..found.size {
    every j in 0..i { are_apart(found[i], found[j], window) }
  }
}

// The counts on a phrase's findings, added up.
pub spec fn total(found: [Finding], phrase: PhraseId) -> Int {
  found.sum(finding => if finding.phrase == phrase { finding.count } else { 0 })
}

pub spec fn Tally.counted(self, phrase: PhraseId) -> Int { total(@by_key.values(), phrase) }

pub fn Tally.new(window: Window) -> Tally {
  claim result.window == window
  claim every phrase: PhraseId { result.counted(phrase) == 0 }

  Tally { window, by_key: Map() }
}

// Counts a match in the finding that it joins, or else starts a finding with it. Only then is
// `quote` called.
pub fn Tally.add(
  edit self,
  phrase: PhraseId,
  at: Duration,
  line_number: Int,
  quote: fn() -> Text,
) -> ignorable Receipt {
  claim @window == old @window
  claim every each: PhraseId {
    @counted(each) == (old self).counted(each) + if each == phrase { 1 } else { 0 }
  }

  // A storm goes on until it pauses for a whole window. A match after that starts a finding, unless
  // that would be too close to another's start.
  spec joined = Key { phrase, slot: result.slot }
  claim if (old @previous).get(phrase) is some(last) and is_near(last.at, at, @window) {
    result.slot == last.slot and (old @by_key).has(joined)
  } else {
    (old @by_key).has(joined) == any _, finding in old @by_key {
      finding.phrase == phrase and is_near(finding.start, at, @window)
    }
  }

  claim every each: PhraseId {
    @previous.get(each)
      == if each == phrase { Repeat { at, slot: result.slot } } else { (old @previous).get(each) }
  }

  // Only that finding changes. It keeps its first match's place, and lasts until its latest time.
  claim every key: Key { key == joined or @by_key.get(key) == (old @by_key).get(key) }
  claim @by_key.get(joined) is some(after)
    and if (old @by_key).get(joined) is some(before) {
      spec is_late = at.micros() - before.start.micros() >= @window.micros()
      spec is_latest = before.until is none or before.until is some(until) and until < at
      after == Finding {
        ..before,
        count: after.count,
        until: if is_late and is_latest { at } else { before.until },
      }
    } else {
      after.start == at and after.line_number == line_number and after.until is none
    }

  // The receipt is good for this match, and for any more that go on to join the same finding.
  claim @is_ahead_of(old self, phrase, result, 1)
  claim every earlier: Tally {
    every first: Receipt {
      every count: Int {
        if (old self).is_ahead_of(earlier, phrase, first, count) and first.slot == result.slot {
          @is_ahead_of(earlier, phrase, first, count + 1)
        }
      }
    }
  }

  previous = @previous.get(phrase)
  receipt = if @key_to_join(phrase, at, previous) is some(key) {
    edit finding = @by_key[key]
    until = finding.until
    finding.count += 1
    if at - finding.start >= @window { finding.until = max(until else at, at) }
    Receipt { slot: key.slot, previous, until }
  } else {
    key = Key { phrase, slot: slot_of(at, @window) }
    @by_key[key] = Finding {
      phrase,
      start: at,
      line_number,
      quote: quote(),
      count: 1,
      ordinal: @next_ordinal,
    }

    @next_ordinal += 1
    Receipt { slot: key.slot, previous, until: none }
  }

  @previous[phrase] = Repeat { at, slot: receipt.slot }
  receipt
}

// Takes back a phrase's last few matches, which all joined one finding, as if they had never been
// added. The receipt is that of the first of them.
pub fn Tally.take_back(edit self, phrase: PhraseId, receipt: Receipt, count: Int) {
  claim @window == old @window
  claim every each: PhraseId {
    @counted(each) == (old self).counted(each) - if each == phrase { count } else { 0 }
  }

  // They leave no trace in any finding's times, and can't keep a storm going.
  claim every earlier: Tally {
    if (old self).is_ahead_of(earlier, phrase, receipt, count) { @agrees_with(earlier, phrase) }
  }

  claim every other: PhraseId { other == phrase or @agrees_with(old self, other) }

  key = Key { phrase, slot: receipt.slot }
  left = @by_key[key].count - count
  if left < 0 {
    panic("a finding can only give back the matches that joined it")
  }

  if left == 0 {
    @by_key.swap_remove(key)
  } else {
    edit finding = @by_key[key]
    finding.count = left
    finding.until = receipt.until
  }

  if receipt.previous is some(previous) {
    @previous[phrase] = previous
  } else {
    @previous.swap_remove(phrase)
  }
}

// The two have the same findings for the phrase, and the same previous match.
spec fn Tally.agrees_with(self, other: Tally, phrase: PhraseId) -> Bool {
  @previous.get(phrase) == other.previous.get(phrase) and every key: Key {
    key.phrase != phrase or @by_key.get(key) == other.by_key.get(key)
  }
}

// For this phrase, the tally is an earlier one with `count` more matches in the receipt's finding.
spec fn Tally.is_ahead_of(
  self,
  earlier: Tally,
  phrase: PhraseId,
  receipt: Receipt,
  count: Int,
) -> Bool {
  spec joined = Key { phrase, slot: receipt.slot }
  receipt.previous == earlier.previous.get(phrase)
    and (every key: Key {
      key.phrase != phrase or key == joined or @by_key.get(key) == earlier.by_key.get(key)
    })
    and @by_key.get(joined) is some(after)
    and if earlier.by_key.get(joined) is some(before) {
      after.count == before.count + count
        and before == Finding { ..after, count: before.count, until: receipt.until }
    } else {
      after.count == count
    }
}

fn Tally.key_to_join(self, phrase: PhraseId, at: Duration, previous: Repeat?) -> Key? {
  if previous is some(repeat) and (at - repeat.at).abs() < @window {
    return Key { phrase, slot: repeat.slot }
  }

  // This only finds one if the clock has gone back, when a new finding would start too close to it.
  @key_near(phrase, at)
}

// Looks up the earliest finding of the phrase that starts less than a window from `at`.
fn Tally.key_near(self, phrase: PhraseId, at: Duration) -> Key? {
  claim if result is some(key) {
    key.phrase == phrase and @by_key.has(key) and is_near(@by_key[key].start, at, @window)
  } else {
    not @by_key.has(Key { phrase, slot: slot_of(at, @window) }) and every _, finding in @by_key {
      finding.phrase != phrase or not is_near(finding.start, at, @window)
    }
  }

  proof near_times_have_near_slots(at, @window)
  slot = slot_of(at, @window)
  for nearby in [slot - 1, slot, slot + 1] {
    key = Key { phrase, slot: nearby }
    if @by_key.get(key) is some(finding) and (at - finding.start).abs() < @window { return key }
  }

  none
}

fn slot_of(at: Duration, window: Window) -> Int { at.micros().floor_div(window.micros()) }

proof fn near_times_have_near_slots(at: Duration, window: Window) {
  claim every other: Duration {
    if is_near(other, at, window) { -1 <= slot_of(other, window) - slot_of(at, window) <= 1 }
  }

  claim every other: Duration {
    if slot_of(other, window) == slot_of(at, window) { is_near(other, at, window) }
  }
}

// Returns the findings in the order that they began in the log.
pub fn Tally.findings(self) -> List<Finding> {
  claim are_spaced(result, @window)
  claim result.all(finding => finding.count >= 1)
  claim every phrase: PhraseId { total(result, phrase) == @counted(phrase) }

  var found = @by_key.values()
  found.sort_by(finding => finding.ordinal)
  found
}
