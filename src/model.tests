// A model of the whole tool. It never searches or parses a log, since it knows what went into it.
import random
import server/scenarios
import ./command { faults, triage }

type Piece =
  | ecc_error
  | injected
  | link_down
  | reboot
  | complete
  | nul
  | color
  | cr
  | escape
  | invalid

type Pieces = List<Piece> where it.size <= 6
type Second = Int where 0 <= it <= 9
data Line { second: Second?, pieces: Pieces, ends_with_cr_lf: Bool }
type Lines = List<Line> where it.size <= 8
type WindowSeconds = Int where 1 <= it <= 4
data ModelFinding { second: Int, line_number: Int, seconds: List<Int> = [] }

// The catalog's finish: line. A context excuses a fault, but never the finish text.
table Finish  | piece: Piece? | entry: Str {
  unset       | none          | ""
  own_text    | :complete     | "finish: complete"
  also_phrase | :ecc_error    | "finish: ECC error"
}

const model_phrases: List<(Piece, Text, Text)> = [
  (:ecc_error, "critical", "ECC error"),
  (:link_down, "warning", "link down"),
  (:reboot, "info", "reboot"),
]

fn bytes_of(piece: Piece) -> List<u8> {
  match piece {
    :ecc_error => concat(["ECC error"])
    :injected => concat(["injected "])
    :link_down => concat(["link down"])
    :reboot => concat(["reboot"])
    :complete => concat(["complete"])
    :nul => [0]
    :color => concat(["\u{1b}[1;38:5:1m\u{1b}[K\u{1b}(B"])
    :cr => ['\r']
    :escape => [0x1b]
    :invalid => [0xff]
  }
}

fn log_of(lines: [Line]) -> List<u8> {
  lines.flat_map(line => concat([
    line.second.map(second => "[2027-01-06 08:00:0{second}]") else "",
    line.pieces.flat_map(piece => bytes_of(piece)),
    if line.ends_with_cr_lf { "\r\n" } else { "\n" },
  ]))
}

fn model_findings(lines: [Line], fault: Piece, window: Int) -> List<ModelFinding> {
  var found = List<ModelFinding>(), now = lines.filter_map(line => line.second).first() else 0
  var previous: (Int, Int)? = none  // The previous match's second, and its place in `found`.
  for index, line in lines {
    now = line.second else now
    pieces = line.pieces.filter(piece => piece is not :nul | :color)
    for at, piece in pieces {
      is_excused = piece == :ecc_error and pieces.get(at - 1) == :injected
      if piece != fault or is_excused { continue }

      near = found.filter(other => (other.second - now).abs() < window)
      place = if previous is some((second, joined)) and (second - now).abs() < window {
        joined
      } else if near.min_by(other => other.second) is some(earliest) {
        found.find(earliest) else panic("it came from there")
      } else {
        found.push(ModelFinding { second: now, line_number: index + 1 })
        found.size - 1
      }

      found[place].seconds.push(now)
      previous = (now, place)
    }
  }

  found
}

// Returns the board's verdict, and its notes and findings as they're printed, but without padding.
fn model_board(lines: [Line], window: Int, finish: Piece?) -> (Text, List<Text>) {
  has_times = lines.any(line => line.second is not none)
  is_blank = not has_times
    and lines.all(
      line => line.pieces.all(piece => piece is :nul | :color | :cr | :escape | :invalid)
    )
  is_unfinished = finish is some(piece) and not lines.any(line => line.pieces.has(piece))

  var rows = List<Text>()
  if is_blank { rows.push("note: the log is blank") }
  if not (is_blank or has_times) { rows.push("note: no timestamps, so all repeats collapse") }
  if is_unfinished { rows.push("note: burn-in didn't finish") }
  for (fault, severity, phrase) in model_phrases {
    for finding in model_findings(lines, fault, window) {
      start = if has_times { "2027-01-06T08:00:0{finding.second}Z" } else { "-" }
      var row = "{severity} {start} {finding.seconds.size}x line {finding.line_number} {phrase}"
      if finding.seconds.max() is some(latest) and latest - finding.second >= window {
        row.add(" (until 2027-01-06T08:00:0{latest}Z)")
      }

      rows.push(row)
    }
  }

  if rows.any(row => row.starts_with("critical")) { return ("FAIL", rows) }
  if is_blank or is_unfinished { return ("WATCH", rows) }
  if rows.any(row => row.starts_with("warning")) { return ("WATCH", rows) }
  ("PASS", rows)
}

fn check_against_model(logs: [List<Line>], window: Int, finish: Finish) {
  boards = logs.map(lines => model_board(lines, window, finish.piece))
  var expected = List<Text>(), totals = List<Text>()
  for label in ["FAIL", "WATCH", "PASS"] {
    for number, (verdict, rows) in boards {
      if verdict == label { expected.append(["{label} log{number}"] + rows + [""]) }
    }

    totals.push("{boards.count(board => board.0 == label)} {label.lower_ascii()}")
  }

  expected.push("3 boards: {totals.join(", ")}")
  run = triage(
    "{faults}\n{finish.entry}",
    [("log0", log_of(logs[0])), ("log1", log_of(logs[1])), ("log2", log_of(logs[2]))],
    "-w {window}s",
  )

  shown = run.stdout.lines().filter(row => not row.starts_with("  > "))
  expect shown.map(row => row.words().list().join(" ")) == expected
  expect run.exit_code == Int(boards.any(board => board.0 == "FAIL")) and run.stderr == ""
  expect run.stdout.bytes.all(byte => byte == '\n' or byte >= ' ')
}

test "the report and the exit code agree with the model" (
  a: Lines,
  b: Lines,
  c: Lines,
  window: WindowSeconds,
  finish: Finish,
) with scenarios {
  check_against_model([a, b, c], window, finish)
}

// Generated lists are mostly short, and seldom give a board more than a few findings.
test "busy logs agree with the model too" (seed: u32, window: WindowSeconds, finish: Finish)
    with scenarios {
  var rng = random.new(seed)
  logs = List.filled_by(3, _ => List.filled_by(20, _ => Line {
    second: if rng.below(4) == 0 { none } else { rng.below(10) },
    pieces: List.filled_by(4, _ => Piece.all[rng.below(Piece.all.size)]),
    ends_with_cr_lf: rng.below(2) == 0,
  }))

  check_against_model(logs, window, finish)
}
