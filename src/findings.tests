// Returns the start and the count of each finding, for one phrase and a window of a minute.
fn collapsed(times: [Duration]) -> List<(Duration, Int)> {
  var tally = Tally(1m)
  for index, at in times { tally.add(0, at, index + 1, () => "match {index}") }
  tally.findings().map(finding => (finding.start, finding.count))
}

expect collapsed([]) == []
expect collapsed([5s, 5s, 5s]) == [(5s, 3)]

test "a repeat that's exactly a window later starts a new finding" {
  expect collapsed([50s, 110s - 1us]) == [(50s, 2)]
  expect collapsed([50s, 110s]) == [(50s, 1), (110s, 1)]
}

test "repeats don't extend the window" {
  expect collapsed([0s, 40s, 80s, 120s, 160s]) == [(0s, 2), (80s, 2), (160s, 1)]
}

test "findings stay a window apart when the clock goes back" {
  expect collapsed([0s, 10m, 30s]) == [(0s, 2), (10m, 1)]
  expect collapsed([10s, -10s, -50s]) == [(10s, 2), (-50s, 1)]
  expect collapsed([100s, 0s, 50s]) == [(100s, 1), (0s, 2)]
}

test "a time far in the future doesn't swallow the matches after it" {
  far = 24h * 365 * 7000
  expect collapsed([0s, far, 2m, 4m]) == [(0s, 1), (far, 1), (2m, 1), (4m, 1)]
}

type FewPhrases = Int where 0 <= it <= 2
type Seconds = Int where -30 <= it <= 30
type WindowSeconds = Int where 1 <= it <= 12

test "agrees with searching a plain list" (
  matches: List<(FewPhrases, Seconds)>,
  seconds: WindowSeconds,
) {
  window = 1s * seconds
  var tally = Tally(window), model = List<Finding>()
  for index, (phrase, second) in matches {
    at = 1s * second
    tally.add(phrase, at, index + 1, () => "match {index}")

    near = model.filter(other => other.phrase == phrase and at - window < other.start < at + window)
    if near.min_by(other => other.start) is some(earliest) {
      for edit other in model {
        if other == earliest { other.count += 1 }
      }
    } else {
      model.push(Finding {
        phrase,
        start: at,
        line_number: index + 1,
        quote: "match {index}",
        count: 1,
        ordinal: model.size,
      })
    }
  }

  expect tally.findings() == model
}

type Step = add(FewPhrases, Seconds) | take_back_latest(FewPhrases)

test "taking back a phrase's latest match is as if it had never come" (
  steps: List<Step>,
  seconds: WindowSeconds,
) {
  var tally = Tally(1s * seconds), kept = List<(Int, PhraseId, Duration, Int)>()
  for index, step in steps {
    match step {
      :add(phrase, second) => {
        slot = tally.add(phrase, 1s * second, index, () => "match {index}")
        kept.push((index, phrase, 1s * second, slot))
      }
      :take_back_latest(phrase) => if kept.find_last_where(each => each.1 == phrase) is some(at) {
        tally.take_back(phrase, kept.remove(at).3, 1)
      }
    }
  }

  var fresh = Tally(1s * seconds)
  for (index, phrase, at, _) in kept { fresh.add(phrase, at, index, () => "match {index}") }
  expect tally.findings().map(finding => Finding { ..finding, ordinal: 0 })
    == fresh.findings().map(finding => Finding { ..finding, ordinal: 0 })
}
