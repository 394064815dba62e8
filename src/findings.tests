import server/scenarios { CommandResult }
import ./command { faults, injection, triage }

// Returns the findings for one phrase and a window of a minute.
fn findings_at(times: [Duration]) -> List<Finding> {
  var tally = Tally(1m)
  for index, at in times { tally.add(0, at, index + 1, () => "match {index}") }
  tally.findings()
}

// Returns the start and the count of each.
fn collapsed(times: [Duration]) -> List<(Duration, Int)> {
  findings_at(times).map(finding => (finding.start, finding.count))
}

expect collapsed([]) == []
expect collapsed([5s, 5s, 5s]) == [(5s, 3)]

test "a repeat that's exactly a window later starts a new finding" {
  expect collapsed([50s, 110s - 1us]) == [(50s, 2)]
  expect collapsed([50s, 110s]) == [(50s, 1), (110s, 1)]
}

test "repeats extend the window, until a pause of a whole one" {
  expect collapsed([0s, 40s, 80s, 120s, 160s]) == [(0s, 5)]
  expect collapsed([0s, 40s, 80s, 140s - 1us]) == [(0s, 4)]
  expect collapsed([0s, 40s, 80s, 140s]) == [(0s, 3), (140s, 1)]
}

test "a pause is measured from the previous match, in either direction" {
  expect collapsed([0s, -40s, -80s, -140s]) == [(0s, 3), (-140s, 1)]
  expect collapsed([0s, 50s, 100s, 50s, 110s]) == [(0s, 4), (110s, 1)]

  // The previous match counts for more than another finding's start.
  expect collapsed([0s, 100s, 50s, 0s]) == [(0s, 1), (100s, 3)]
}

test "findings stay a window apart when the clock goes back" {
  expect collapsed([0s, 10m, 30s]) == [(0s, 2), (10m, 1)]
  expect collapsed([10s, -10s, -50s]) == [(10s, 3)]
  expect collapsed([100s, 0s, 50s]) == [(100s, 1), (0s, 2)]
  expect collapsed([100s, 0s, 10m, 50s]) == [(100s, 1), (0s, 2), (10m, 1)]
}

test "a storm goes on in the finding that the clock went back to" {
  expect collapsed([0s, 10m, 30s, 80s, 130s]) == [(0s, 4), (10m, 1)]
}

test "going back to the middle of an earlier storm starts a new finding" {
  expect collapsed([0s, 50s, 100s, 10m, 70s]) == [(0s, 3), (10m, 1), (70s, 1)]
}

test "a time far in the future doesn't swallow the matches after it" {
  far = 24h * 365 * 7000
  expect collapsed([0s, far, 2m, 4m]) == [(0s, 1), (far, 1), (2m, 1), (4m, 1)]
}

fn untils(times: [Duration]) -> List<Duration?> { findings_at(times).map(finding => finding.until) }

test "a finding lasts until its latest time, if that's a window or more after its start" {
  expect untils([0s, 30s, 1m - 1us]) == [none]
  expect untils([0s, 30s, 1m]) == [1m]
  expect untils([0s, 50s, 100s, 70s, 20s]) == [100s]
  expect untils([0s, -50s, -100s]) == [none]
}

type FewPhrases = Int where 0 <= it <= 2
type Seconds = Int where -30 <= it <= 30
type WindowSeconds = Int where 1 <= it <= 12

type Gap = Int where -59_999_999 <= it <= 59_999_999

test "a fault that never pauses for a whole window is one finding" (gaps: List<Gap>) {
  var times: List<Duration> = [0s]
  for at, gap in gaps { times.push(times[at] + 1us * gap) }
  expect collapsed(times) == [(0s, times.size)]
}

test "agrees with searching a plain list" (
  matches: List<(FewPhrases, Seconds)>,
  seconds: WindowSeconds,
) {
  window = 1s * seconds
  var tally = Tally(window), model = List<Finding>(), joined = List<Int>()
  for index, (phrase, second) in matches {
    at = 1s * second
    tally.add(phrase, at, index + 1, () => "match {index}")

    before = matches[..index].find_last_where(other => other.0 == phrase)
    near = model.filter(other => other.phrase == phrase and at - window < other.start < at + window)
    if before is some(previous) and (matches[previous].1 - second).abs() < seconds {
      joined.push(joined[previous])
    } else if near.min_by(other => other.start) is some(earliest) {
      joined.push(earliest.ordinal)
    } else {
      joined.push(model.size)
      model.push(Finding {
        phrase,
        start: at,
        line_number: index + 1,
        quote: "match {index}",
        count: 0,
        ordinal: model.size,
      })
    }

    model[joined[index]].count += 1
  }

  for place, edit finding in model {
    own = List.filled_by(matches.size, index => index).filter(index => joined[index] == place)
    latest = own.map(index => 1s * matches[index].1).max() else panic("it has a match")
    if latest - finding.start >= window { finding.until = latest }
  }

  expect tally.findings() == model
}

type Step = add(FewPhrases, Seconds) | take_back_latest(FewPhrases)

test "taking back a phrase's latest match is as if it had never come" (
  steps: List<Step>,
  seconds: WindowSeconds,
) {
  var tally = Tally(1s * seconds), kept = List<(Int, PhraseId, Duration, Receipt)>()
  for index, step in steps {
    match step {
      :add(phrase, second) => {
        receipt = tally.add(phrase, 1s * second, index, () => "match {index}")
        kept.push((index, phrase, 1s * second, receipt))
      }
      :take_back_latest(phrase) => if kept.find_last_where(each => each.1 == phrase) is some(at) {
        tally.take_back(phrase, kept.remove(at).3, 1)
      }
    }
  }

  var fresh = Tally(1s * seconds)
  for (index, phrase, at, _) in kept { fresh.add(phrase, at, index, () => "match {index}") }
  expect tally.findings().map(finding => Finding { ..finding, ordinal: 0 })
    == fresh.findings().map(finding => Finding { ..finding, ordinal: 0 })
}

test "a storm is one row, which says when it stopped" with scenarios {
  source = "warning: Corrected ECC error\n"
  a_log = """
    [2027-01-06 01:00:00] boot
    [2027-01-06 02:00:00] Corrected ECC error
    [2027-01-06 02:04:00] Corrected ECC error
    [2027-01-06 02:08:00] Corrected ECC error
    [2027-01-06 02:12:00] Corrected ECC error
    [2027-01-06 02:16:00] Corrected ECC error
    [2027-01-06 02:20:00] Corrected ECC error
    [2027-01-06 09:00:00] Corrected ECC error

    """

  stdout = """
    WATCH a.log
      warning  2027-01-06T02:00:00Z  6x  line 2  Corrected ECC error (until 2027-01-06T02:20:00Z)
      warning  2027-01-06T09:00:00Z  1x  line 8  Corrected ECC error
      > 2: [2027-01-06 02:00:00] Corrected ECC error

    1 board: 0 fail, 1 watch, 0 pass

    """

  run = triage(source, [("a.log", a_log)])
  expect run == CommandResult { stdout }
}

test "a pause of exactly a window ends a storm, and only a long storm says until" with scenarios {
  source = "warning: Corrected ECC error\n"
  a_log = """
    [2027-01-06 02:00:00] Corrected ECC error
    [2027-01-06 02:04:59] Corrected ECC error
    [2027-01-06 02:09:59] Corrected ECC error
    [2027-01-06 02:12:00] Corrected ECC error
    [2027-01-06 02:14:59] Corrected ECC error

    """

  stdout = """
    WATCH a.log
      warning  2027-01-06T02:00:00Z  2x  line 1  Corrected ECC error
      warning  2027-01-06T02:09:59Z  3x  line 3  Corrected ECC error (until 2027-01-06T02:14:59Z)
      > 1: [2027-01-06 02:00:00] Corrected ECC error

    1 board: 0 fail, 1 watch, 0 pass

    """

  run = triage(source, [("a.log", a_log)])
  expect run == CommandResult { stdout }
}

test "the window is five minutes by default" with scenarios {
  times = ["08:00:00", "08:04:59.999999", "08:09:59.999999"]
  run = triage(faults, [("odd", times.map(at => "2027-01-06 {at} reboot\n").join(""))])
  expect run.stdout.contains("2x  line 1") and run.stdout.contains("1x  line 3")
}

test "one phrase's matches don't keep another's storm going" with scenarios {
  source = "critical: Machine check\nwarning: Link is Down\n"
  a_log = """
    [2027-01-06 02:00:00] Link is Down
    [2027-01-06 02:01:00] Machine check
    [2027-01-06 02:04:00] Machine check
    [2027-01-06 02:07:00] Link is Down
    [2027-01-06 02:08:00] Machine check

    """

  stdout = """
    FAIL a.log
      critical  2027-01-06T02:01:00Z  3x  line 2  Machine check (until 2027-01-06T02:08:00Z)
      warning   2027-01-06T02:00:00Z  1x  line 1  Link is Down
      warning   2027-01-06T02:07:00Z  1x  line 4  Link is Down
      > 2: [2027-01-06 02:01:00] Machine check
      > 1: [2027-01-06 02:00:00] Link is Down

    1 board: 1 fail, 0 watch, 0 pass

    """

  run = triage(source, [("a.log", a_log)])
  expect run == CommandResult { exit_code: 1, stdout }
}

test "a storm lasts until its latest time, which a line without one may take" with scenarios {
  source = "info: Fan retry\n"
  a_log = """
    [2027-01-06 02:00:00] Fan retry
    [2027-01-06 02:00:20] Fan retry
    [2027-01-06 02:00:45.5] status
    Fan retry
    [2027-01-06 02:00:44] Fan retry

    """

  b_log = """
    Fan retry
    Fan retry

    """

  stdout = """
    PASS a.log
      info  2027-01-06T02:00:00Z  4x  line 1  Fan retry (until 2027-01-06T02:00:45.5Z)
      > 1: [2027-01-06 02:00:00] Fan retry

    PASS b.log
      note: no timestamps, so all repeats collapse
      info  -  2x  line 1  Fan retry
      > 1: Fan retry

    2 boards: 0 fail, 0 watch, 2 pass

    """

  run = triage(source, [("a.log", a_log), ("b.log", b_log)], "--window 30s")
  expect run == CommandResult { stdout }
}

test "findings start a window apart even if the clock jumps back between storms" with scenarios {
  times = ["08:00:00", "09:00:00", "08:01:00", "08:05:00"]
  stdout = """
    PASS a.log
      info  2027-01-06T08:00:00Z  3x  line 1  reboot (until 2027-01-06T08:05:00Z)
      info  2027-01-06T09:00:00Z  1x  line 2  reboot
      > 1: 2027-01-06 08:00:00 reboot

    1 board: 0 fail, 0 watch, 1 pass

    """

  log = times.map(at => "2027-01-06 {at} reboot\n").join("")
  run = triage(faults, [("a.log", log)])
  expect run == CommandResult { stdout }
}

test "a jump of the clock by a window or more can count as a pause" with scenarios {
  source = "warning: Link is Down\n"

  back_log = """
    [2027-01-06 08:00:00] Link is Down
    [2027-01-06 09:00:00] Link is Down
    [2027-01-06 08:02:00] Link is Down
    [2027-01-06 08:06:00] Link is Down

    """

  split_log = """
    [2027-01-06 02:58:00] Link is Down
    [2027-01-06 02:59:00] Link is Down
    [2027-01-06 02:00:00] Link is Down
    [2027-01-06 02:01:00] Link is Down

    """

  stdout = """
    WATCH back.log
      warning  2027-01-06T08:00:00Z  3x  line 1  Link is Down (until 2027-01-06T08:06:00Z)
      warning  2027-01-06T09:00:00Z  1x  line 2  Link is Down
      > 1: [2027-01-06 08:00:00] Link is Down

    WATCH split.log
      warning  2027-01-06T02:58:00Z  2x  line 1  Link is Down
      warning  2027-01-06T02:00:00Z  2x  line 3  Link is Down
      > 1: [2027-01-06 02:58:00] Link is Down

    2 boards: 0 fail, 2 watch, 0 pass

    """

  run = triage(source, [("back.log", back_log), ("split.log", split_log)])
  expect run == CommandResult { stdout }
}

test "an ignored match doesn't keep a storm going" with scenarios {
  source = injection + """
    warning: Corrected ECC error
      benign: simulated Corrected ECC error
      during: ECC injection

    """

  a_log = """
    [2027-01-06 02:00:00] Corrected ECC error
    [2027-01-06 02:04:00] simulated Corrected ECC error
    [2027-01-06 02:08:00] Corrected ECC error
    [2027-01-06 02:09:00] EINJ start
    [2027-01-06 02:11:00] Corrected ECC error
    [2027-01-06 02:14:00] Corrected ECC error
    [2027-01-06 02:15:00] EINJ done
    [2027-01-06 02:16:00] Corrected ECC error

    """

  stdout = """
    WATCH a.log
      note: tests excused 2x Corrected ECC error
      warning  2027-01-06T02:00:00Z  1x  line 1  Corrected ECC error
      warning  2027-01-06T02:08:00Z  1x  line 3  Corrected ECC error
      warning  2027-01-06T02:16:00Z  1x  line 8  Corrected ECC error
      > 1: [2027-01-06 02:00:00] Corrected ECC error

    1 board: 0 fail, 1 watch, 0 pass

    """

  run = triage(source, [("a.log", a_log)])
  expect run == CommandResult { stdout }
}

test "an excused match doesn't change a storm's times, but one after a broken begin does"
    with scenarios {
  source = injection + """
    warning: Corrected ECC error
      benign: simulated Corrected ECC error
      during: ECC injection

    """

  a_log = """
    [2027-01-06 02:00:00] Corrected ECC error
    [2027-01-06 02:04:00] Corrected ECC error
    [2027-01-06 02:05:00] EINJ start
    [2027-01-06 02:06:00] Corrected ECC error
    [2027-01-06 02:07:00] EINJ done
    [2027-01-06 02:08:00] Corrected ECC error
    [2027-01-06 02:09:00] EINJ start
    [2027-01-06 02:10:00] Corrected ECC error
    [2027-01-06 02:11:00] EINJ done

    """

  b_log = """
    [2027-01-06 02:00:00] Corrected ECC error
    [2027-01-06 02:01:00] EINJ start
    [2027-01-06 02:04:00] Corrected ECC error
    [2027-01-06 02:08:00] Corrected ECC error

    """

  stdout = """
    WATCH a.log
      note: tests excused 2x Corrected ECC error
      warning  2027-01-06T02:00:00Z  3x  line 1  Corrected ECC error (until 2027-01-06T02:08:00Z)
      > 1: [2027-01-06 02:00:00] Corrected ECC error

    WATCH b.log
      note: ECC injection didn't end, 1x from line 2
      warning  2027-01-06T02:00:00Z  3x  line 1  Corrected ECC error (until 2027-01-06T02:08:00Z)
      > 1: [2027-01-06 02:00:00] Corrected ECC error

    2 boards: 0 fail, 2 watch, 0 pass

    """

  run = triage(source, [("a.log", a_log), ("b.log", b_log)])
  expect run == CommandResult { stdout }
}
