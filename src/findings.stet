// Collapses the repeats of a fault within a window into one finding.
import ./catalog { PhraseId }

pub type Window = Duration where it > 0s, "has to be longer than zero"

// The time and the line are those of its first match. `start` counts from the log's first
// timestamp, and is negative if the clock went back further than that.
pub data Finding { phrase: PhraseId, start: Duration, line_number: Int, quote: Text, count: Int }

// Time is divided into slots that are one window long, so a phrase has at most one finding that
// starts in each. That makes a finding quick to look up, in whatever order the times come.
data Key { phrase: PhraseId, slot: Int }

// One board's findings so far.
pub type Tally { window: Window, by_key: Map<Key, Finding> }

pub fn Tally.new(window: Window) -> Tally { Tally { window, by_key: Map() } }

// Counts a match in the earliest finding of its phrase that starts less than a window from it, or
// else starts a finding with it. Only then is `quote` called.
pub fn Tally.add(edit self, phrase: PhraseId, at: Duration, line_number: Int, quote: fn() -> Text) {
  slot = at.micros().floor_div(@window.micros())
  for nearby in slot - 1..slot + 2 {
    edit finding = @by_key.get(Key { phrase, slot: nearby }) else continue
    if (at - finding.start).abs() < @window {
      finding.count += 1
      return
    }
  }

  @by_key[Key { phrase, slot }] = Finding {
    phrase,
    start: at,
    line_number,
    quote: quote(),
    count: 1,
  }
}

// Returns the findings in the order that they began in the log.
pub fn Tally.findings(self) -> List<Finding> { @by_key.values() }
