// Returns the findings for one phrase and a window of a minute.
fn findings_at(times: [Duration]) -> List<Finding> {
  var tally = Tally(1m)
  for index, at in times { tally.add(0, at, index + 1, () => "match {index}") }
  tally.findings()
}

// Returns the start and the count of each.
fn collapsed(times: [Duration]) -> List<(Duration, Int)> {
  findings_at(times).map(finding => (finding.start, finding.count))
}

expect collapsed([]) == []
expect collapsed([5s, 5s, 5s]) == [(5s, 3)]

test "a repeat that's exactly a window later starts a new finding" {
  expect collapsed([50s, 110s - 1us]) == [(50s, 2)]
  expect collapsed([50s, 110s]) == [(50s, 1), (110s, 1)]
}

test "repeats extend the window, until a pause of a whole one" {
  expect collapsed([0s, 40s, 80s, 120s, 160s]) == [(0s, 5)]
  expect collapsed([0s, 40s, 80s, 140s - 1us]) == [(0s, 4)]
  expect collapsed([0s, 40s, 80s, 140s]) == [(0s, 3), (140s, 1)]
}

test "a pause is measured from the previous match, in either direction" {
  expect collapsed([0s, -40s, -80s, -140s]) == [(0s, 3), (-140s, 1)]
  expect collapsed([0s, 50s, 100s, 50s, 110s]) == [(0s, 4), (110s, 1)]

  // The previous match counts for more than another finding's start.
  expect collapsed([0s, 100s, 50s, 0s]) == [(0s, 1), (100s, 3)]
}

test "findings stay a window apart when the clock goes back" {
  expect collapsed([0s, 10m, 30s]) == [(0s, 2), (10m, 1)]
  expect collapsed([10s, -10s, -50s]) == [(10s, 3)]
  expect collapsed([100s, 0s, 50s]) == [(100s, 1), (0s, 2)]
  expect collapsed([100s, 0s, 10m, 50s]) == [(100s, 1), (0s, 2), (10m, 1)]
}

test "a storm goes on in the finding that the clock went back to" {
  expect collapsed([0s, 10m, 30s, 80s, 130s]) == [(0s, 4), (10m, 1)]
}

test "going back to the middle of an earlier storm starts a new finding" {
  expect collapsed([0s, 50s, 100s, 10m, 70s]) == [(0s, 3), (10m, 1), (70s, 1)]
}

test "a time far in the future doesn't swallow the matches after it" {
  far = 24h * 365 * 7000
  expect collapsed([0s, far, 2m, 4m]) == [(0s, 1), (far, 1), (2m, 1), (4m, 1)]
}

fn untils(times: [Duration]) -> List<Duration?> { findings_at(times).map(finding => finding.until) }

test "a finding lasts until its latest time, if that's a window or more after its start" {
  expect untils([0s, 30s, 1m - 1us]) == [none]
  expect untils([0s, 30s, 1m]) == [1m]
  expect untils([0s, 50s, 100s, 70s, 20s]) == [100s]
  expect untils([0s, -50s, -100s]) == [none]
}

type FewPhrases = Int where 0 <= it <= 2
type Seconds = Int where -30 <= it <= 30
type WindowSeconds = Int where 1 <= it <= 12

type Gap = Int where -59_999_999 <= it <= 59_999_999

test "a fault that never pauses for a whole window is one finding" (gaps: List<Gap>) {
  var times: List<Duration> = [0s]
  for at, gap in gaps { times.push(times[at] + 1us * gap) }
  expect collapsed(times) == [(0s, times.size)]
}

test "agrees with searching a plain list" (
  matches: List<(FewPhrases, Seconds)>,
  seconds: WindowSeconds,
) {
  window = 1s * seconds
  var tally = Tally(window), model = List<Finding>(), joined = List<Int>()
  for index, (phrase, second) in matches {
    at = 1s * second
    tally.add(phrase, at, index + 1, () => "match {index}")

    before = matches[..index].find_last_where(other => other.0 == phrase)
    near = model.filter(other => other.phrase == phrase and at - window < other.start < at + window)
    if before is some(previous) and (matches[previous].1 - second).abs() < seconds {
      joined.push(joined[previous])
    } else if near.min_by(other => other.start) is some(earliest) {
      joined.push(earliest.ordinal)
    } else {
      joined.push(model.size)
      model.push(Finding {
        phrase,
        start: at,
        line_number: index + 1,
        quote: "match {index}",
        count: 0,
        ordinal: model.size,
      })
    }

    model[joined[index]].count += 1
  }

  for place, edit finding in model {
    own = List.filled_by(matches.size, index => index).filter(index => joined[index] == place)
    latest = own.map(index => 1s * matches[index].1).max() else panic("it has a match")
    if latest - finding.start >= window { finding.until = latest }
  }

  expect tally.findings() == model
}

type Step = add(FewPhrases, Seconds) | take_back_latest(FewPhrases)

test "taking back a phrase's latest match is as if it had never come" (
  steps: List<Step>,
  seconds: WindowSeconds,
) {
  var tally = Tally(1s * seconds), kept = List<(Int, PhraseId, Duration, Receipt)>()
  for index, step in steps {
    match step {
      :add(phrase, second) => {
        receipt = tally.add(phrase, 1s * second, index, () => "match {index}")
        kept.push((index, phrase, 1s * second, receipt))
      }
      :take_back_latest(phrase) => if kept.find_last_where(each => each.1 == phrase) is some(at) {
        tally.take_back(phrase, kept.remove(at).3, 1)
      }
    }
  }

  var fresh = Tally(1s * seconds)
  for (index, phrase, at, _) in kept { fresh.add(phrase, at, index, () => "match {index}") }
  expect tally.findings().map(finding => Finding { ..finding, ordinal: 0 })
    == fresh.findings().map(finding => Finding { ..finding, ordinal: 0 })
}
