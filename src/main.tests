// These tests run the real main on a simulated machine.
import random
import sim
import server/scenarios { CommandResult, main_host, run_command, start_command, write_file }
import ./command { faults, triage, with_files }

const bad_log = """
  2027-01-06 08:00:00 link down
  2027-01-06 08:01:00 injected ECC error
  2027-01-06 08:02:00 ECC error on DIMM A1
  2027-01-06 08:03:00 ECC error on DIMM A2
  2027-01-06 08:08:00.5 ECC error on DIMM A3
  """

fn with_tool(scene: fn()) {
  with_files(
    [
      ("faults", faults),
      ("bad", bad_log),
      ("good", "2027-01-06 08:00:00 injected ECC error\n"),
      ("flaky", "link down\r\nreboot\r\nlink down"),
      ("silent", ""),
    ],
    scene,
  )
}

test "reports each board with its findings, worst first" with scenarios {
  stdout = """
    FAIL bad
      critical  2027-01-06T08:02:00Z    2x  line 3  ECC error
      critical  2027-01-06T08:08:00.5Z  1x  line 5  ECC error
      warning   2027-01-06T08:00:00Z    1x  line 1  link down
      > 3: 2027-01-06 08:02:00 ECC error on DIMM A1
      > 1: 2027-01-06 08:00:00 link down

    WATCH flaky
      note: no timestamps, so all repeats collapse
      warning  -  2x  line 1  link down
      info     -  1x  line 2  reboot
      > 1: link down
      > 2: reboot

    WATCH silent
      note: the log is blank

    PASS good

    4 boards: 1 fail, 2 watch, 1 pass

    """

  with_tool(() => {
    expect run_command("-c faults good flaky bad silent") == CommandResult { exit_code: 1, stdout }
  })
}

test "exits with 0 if no board fails" with scenarios {
  with_tool(() => { expect run_command("-c faults good flaky").exit_code == 0 })
}

test "a log that's named twice is one board" with scenarios {
  stdout = "PASS good\n\n1 board: 0 fail, 0 watch, 1 pass\n"
  with_tool(() => {
    expect run_command("-c faults good good") == CommandResult { stdout }
  })
}

test "--window sets how long repeats collapse" with scenarios {
  with_tool(() => {
    expect run_command("-c faults --window 1h bad").stdout.contains("3x  line 3")
    for window in ["0s", "-5m", "soon"] {
      run = run_command("-c faults --window={window} bad")
      expect run.exit_code == 2 and run.stdout == "" and run.stderr.contains("--window")
    }
  })
}

test "a log that can't be read gets no verdict, and the others still do" with scenarios {
  stdout = """
    ERROR gone
      gone: no such file or folder

    PASS good

    2 boards: 0 fail, 0 watch, 1 pass, 1 unread

    """

  stderr = "triage: gone: no such file or folder\n"
  with_tool(() => {
    expect run_command("-c faults good gone") == CommandResult { exit_code: 2, stdout, stderr }
    expect run_command("-c faults gone bad").exit_code == 2
  })
}

test "a board's name can't forge a line of the report, or drive the terminal" with scenarios {
  name = "a\nPASS\u{1b}[2J"
  (label, contents) = each(
    ("PASS", concat(["all is well"])),
    ("FAIL", concat(["ECC error"])),
    ("ERROR", concat([[0x1f, 0x8b, 0x08]])),
  )

  with_tool(() => {
    write_file(name, contents)
    run = run_command("-c faults '{name}' '{name}.gone'")
    expect run.stdout.contains("{label} a\u{fffd}PASS\u{fffd}[2J\n")
    expect run.stdout.contains("ERROR a\u{fffd}PASS\u{fffd}[2J.gone\n")

    printed = run.stdout + run.stderr
    expect not printed.contains("a\nPASS") and not printed.has(0x1b)
  })
}

test "a blank log's findings are reported" with scenarios {
  stdout = """
    FAIL bell
      note: the log is blank
      critical  -  1x  line 1  \u{fffd}
      > 1: \u{fffd}

    1 board: 1 fail, 0 watch, 0 pass

    """

  with_tool(() => {
    write_file("faults", "critical: \u{7}")
    write_file("bell", "\u{7}\n")
    expect run_command("-c faults bell") == CommandResult { exit_code: 1, stdout }
  })
}

test "a dead board's noise doesn't pass" with scenarios {
  stdout = """
    WATCH dead.log
      note: the log is blank

    PASS alive.log
      note: no timestamps, so all repeats collapse

    2 boards: 0 fail, 1 watch, 1 pass

    """

  with_tool(() => {
    write_file("faults", "critical: Kernel panic\n")
    write_file(
      "dead.log",
      each(concat([[0xff]]), concat(["\u{0}\u{feff}\u{7f}\u{ff}\u{1b}[K\r\n"])),
    )
    write_file("alive.log", "\u{ff}~\n")
    expect run_command("-c faults dead.log alive.log") == CommandResult { stdout }
  })
}

test "just the visible ASCII characters keep a log from being blank" with scenarios {
  with_tool(() => {
    for code in 0..256 {
      write_file("odd", concat([[0xff], "\n\u{1b}(B", [u8(code)], "\u{1b}[m\n"]))
      heading = if 33 <= code <= 126 {
        "PASS odd\n"
      } else {
        "WATCH odd\n  note: the log is blank\n"
      }

      expect run_command("-c faults odd").stdout.starts_with(heading)
    }
  })
}

test "a log that's wholly in another script is blank, and keeps its findings" with scenarios {
  stdout = """
    FAIL a.log
      note: the log is blank
      critical  -  1x  line 1  内存错误
      > 1: 内存错误

    WATCH b.log
      note: the log is blank

    2 boards: 1 fail, 1 watch, 0 pass

    """

  run = triage("critical: 内存错误\nfinish: 完成", [
    ("a.log", "内存错误\n完成\n"),
    ("b.log", "完成\n"),
  ])
  expect run == CommandResult { exit_code: 1, stdout }
}

test "a board that hangs doesn't pass, if the catalog says how burn-in ends" with scenarios {
  stdout = """
    FAIL dead.log
      note: no timestamps, so all repeats collapse
      note: burn-in didn't finish
      critical  -  1x  line 2  Kernel panic
      > 2: Kernel panic

    WATCH hung.log
      note: burn-in didn't finish

    WATCH blank.log
      note: the log is blank
      note: burn-in didn't finish

    PASS done.log

    4 boards: 1 fail, 2 watch, 1 pass

    """

  done = """
    [2027-01-06 08:00:00] Booting
    [2027-01-07 08:00:00] Burn-in \u{1b}[32mcomplete\u{1b}[0m
    [2027-01-07 08:00:05] Powering off

    """

  with_tool(() => {
    write_file("faults", "finish: Burn-in complete\ncritical: Kernel panic\n")
    write_file("done.log", done)
    write_file("hung.log", "[2027-01-06 08:00:00] Booting\n")
    write_file("blank.log", "")
    write_file("dead.log", "Booting\nKernel panic\n")
    expect run_command("-c faults done.log hung.log blank.log dead.log")
      == CommandResult { exit_code: 1, stdout }
  })
}

test "only the whole finish text, on one line, finishes a burn-in" with scenarios {
  with_tool(() => {
    write_file("faults", "critical: Kernel panic\nfinish: Burn-in complete")
    write_file("odd", each("Burn-in complet", "burn-in complete", "Burn-in \ncomplete"))
    expect run_command("-c faults odd").stdout.starts_with("WATCH odd\n")
  })
}

test "a second catalog doesn't quietly replace the first" with scenarios {
  with_tool(() => {
    write_file("other", "critical: fan stopped")
    run = run_command(each("-c faults -c other bad", "--catalog=faults bad -cother"))
    expect run.exit_code == 2 and run.stdout == "" and run.stderr.contains("was given twice")
  })
}

test "a catalog that can't be read stops the run" with scenarios {
  with_tool(() => {
    expect run_command("-c gone good")
      == CommandResult { exit_code: 2, stderr: "triage: gone: no such file or folder\n" }
  })
}

test "needs a catalog and a log" with scenarios {
  with_tool(() => { expect run_command(each("good", "-c faults")).exit_code == 2 })
}

test "a reader that goes away ends the tool with 141" with scenarios {
  with_tool(() => {
    process = start_command("-c faults good")
    process.close_output()
    expect process.wait_for_exit(1m) == 141
  })
}

// A model of the whole tool. It never searches or parses a log, since it knows what went into it.
type Piece =
  | ecc_error
  | injected
  | link_down
  | reboot
  | complete
  | nul
  | color
  | cr
  | escape
  | invalid

type Pieces = List<Piece> where it.size <= 6
type Second = Int where 0 <= it <= 9
data Line { second: Second?, pieces: Pieces, ends_with_cr_lf: Bool }
type Lines = List<Line> where it.size <= 8
type WindowSeconds = Int where 1 <= it <= 4
data ModelFinding { second: Int, line_number: Int, seconds: List<Int> = [] }

// The catalog's finish: line. A context excuses a fault, but never the finish text.
table Finish  | piece: Piece? | entry: Str {
  unset       | none          | ""
  own_text    | :complete     | "finish: complete"
  also_phrase | :ecc_error    | "finish: ECC error"
}

const model_phrases: List<(Piece, Text, Text)> = [
  (:ecc_error, "critical", "ECC error"),
  (:link_down, "warning", "link down"),
  (:reboot, "info", "reboot"),
]

fn bytes_of(piece: Piece) -> List<u8> {
  match piece {
    :ecc_error => concat(["ECC error"])
    :injected => concat(["injected "])
    :link_down => concat(["link down"])
    :reboot => concat(["reboot"])
    :complete => concat(["complete"])
    :nul => [0]
    :color => concat(["\u{1b}[1;38:5:1m\u{1b}[K\u{1b}(B"])
    :cr => ['\r']
    :escape => [0x1b]
    :invalid => [0xff]
  }
}

fn log_of(lines: [Line]) -> List<u8> {
  lines.flat_map(line => concat([
    line.second.map(second => "[2027-01-06 08:00:0{second}]") else "",
    line.pieces.flat_map(piece => bytes_of(piece)),
    if line.ends_with_cr_lf { "\r\n" } else { "\n" },
  ]))
}

fn model_findings(lines: [Line], fault: Piece, window: Int) -> List<ModelFinding> {
  var found = List<ModelFinding>(), now = lines.filter_map(line => line.second).first() else 0
  var previous: (Int, Int)? = none  // The previous match's second, and its place in `found`.
  for index, line in lines {
    now = line.second else now
    pieces = line.pieces.filter(piece => piece is not :nul | :color)
    for at, piece in pieces {
      is_excused = piece == :ecc_error and pieces.get(at - 1) == :injected
      if piece != fault or is_excused { continue }

      near = found.filter(other => (other.second - now).abs() < window)
      place = if previous is some((second, joined)) and (second - now).abs() < window {
        joined
      } else if near.min_by(other => other.second) is some(earliest) {
        found.find(earliest) else panic("it came from there")
      } else {
        found.push(ModelFinding { second: now, line_number: index + 1 })
        found.size - 1
      }

      found[place].seconds.push(now)
      previous = (now, place)
    }
  }

  found
}

// Returns the board's verdict, and its notes and findings as they're printed, but without padding.
fn model_board(lines: [Line], window: Int, finish: Piece?) -> (Text, List<Text>) {
  has_times = lines.any(line => line.second is not none)
  is_blank = not has_times
    and lines.all(
      line => line.pieces.all(piece => piece is :nul | :color | :cr | :escape | :invalid)
    )
  is_unfinished = finish is some(piece) and not lines.any(line => line.pieces.has(piece))

  var rows = List<Text>()
  if is_blank { rows.push("note: the log is blank") }
  if not (is_blank or has_times) { rows.push("note: no timestamps, so all repeats collapse") }
  if is_unfinished { rows.push("note: burn-in didn't finish") }
  for (fault, severity, phrase) in model_phrases {
    for finding in model_findings(lines, fault, window) {
      start = if has_times { "2027-01-06T08:00:0{finding.second}Z" } else { "-" }
      var row = "{severity} {start} {finding.seconds.size}x line {finding.line_number} {phrase}"
      if finding.seconds.max() is some(latest) and latest - finding.second >= window {
        row.add(" (until 2027-01-06T08:00:0{latest}Z)")
      }

      rows.push(row)
    }
  }

  if rows.any(row => row.starts_with("critical")) { return ("FAIL", rows) }
  if is_blank or is_unfinished { return ("WATCH", rows) }
  if rows.any(row => row.starts_with("warning")) { return ("WATCH", rows) }
  ("PASS", rows)
}

fn check_against_model(logs: [List<Line>], window: Int, finish: Finish) {
  boards = logs.map(lines => model_board(lines, window, finish.piece))
  var expected = List<Text>(), totals = List<Text>()
  for label in ["FAIL", "WATCH", "PASS"] {
    for number, (verdict, rows) in boards {
      if verdict == label { expected.append(["{label} log{number}"] + rows + [""]) }
    }

    totals.push("{boards.count(board => board.0 == label)} {label.lower_ascii()}")
  }

  expected.push("3 boards: {totals.join(", ")}")
  with_tool(() => {
    write_file("faults", "{faults}\n{finish.entry}")
    for number, lines in logs { write_file("log{number}", log_of(lines)) }
    run = run_command("-c faults -w {window}s log0 log1 log2")
    shown = run.stdout.lines().filter(row => not row.starts_with("  > "))
    expect shown.map(row => row.words().list().join(" ")) == expected
    expect run.exit_code == Int(boards.any(board => board.0 == "FAIL")) and run.stderr == ""
    expect run.stdout.bytes.all(byte => byte == '\n' or byte >= ' ')
  })
}

test "the report and the exit code agree with the model" (
  a: Lines,
  b: Lines,
  c: Lines,
  window: WindowSeconds,
  finish: Finish,
) with scenarios {
  check_against_model([a, b, c], window, finish)
}

// Generated lists are mostly short, and seldom give a board more than a few findings.
test "busy logs agree with the model too" (seed: u32, window: WindowSeconds, finish: Finish)
    with scenarios {
  var rng = random.new(seed)
  logs = List.filled_by(3, _ => List.filled_by(20, _ => Line {
    second: if rng.below(4) == 0 { none } else { rng.below(10) },
    pieces: List.filled_by(4, _ => Piece.all[rng.below(Piece.all.size)]),
    ends_with_cr_lf: rng.below(2) == 0,
  }))

  check_against_model(logs, window, finish)
}
