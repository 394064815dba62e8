// These tests run the real main on a simulated machine.
import sim
import server/scenarios { CommandResult, main_host, run_command, start_command, write_file }

const faults = """
  critical: ECC error
    benign: injected ECC error
  warning: link down
  info: reboot
  """

const bad_log = """
  2027-01-06 08:00:00 link down
  2027-01-06 08:01:00 injected ECC error
  2027-01-06 08:02:00 ECC error on DIMM A1
  2027-01-06 08:03:00 ECC error on DIMM A2
  2027-01-06 08:07:00.5 ECC error on DIMM A3
  """

fn with_tool(scene: fn()) {
  scenarios.run(
    main,
    autostart: false,
    files: [
      ("faults", faults),
      ("bad", bad_log),
      ("good", "2027-01-06 08:00:00 injected ECC error\n"),
      ("flaky", "link down\r\nreboot\r\nlink down"),
      ("silent", ""),
    ],
    scene,
  )
}

test "reports each board with its findings, worst first" with scenarios {
  stdout = """
    FAIL bad
      critical  2027-01-06T08:02:00Z    2x  line 3  ECC error
      critical  2027-01-06T08:07:00.5Z  1x  line 5  ECC error
      warning   2027-01-06T08:00:00Z    1x  line 1  link down
      > 3: 2027-01-06 08:02:00 ECC error on DIMM A1
      > 1: 2027-01-06 08:00:00 link down

    WATCH flaky
      note: no timestamps, so all repeats collapse
      warning  -  2x  line 1  link down
      info     -  1x  line 2  reboot
      > 1: link down
      > 2: reboot

    WATCH silent
      note: the log is blank

    PASS good

    4 boards: 1 fail, 2 watch, 1 pass

    """

  with_tool(() => {
    expect run_command("-c faults good flaky bad silent") == CommandResult { exit_code: 1, stdout }
  })
}

test "exits with 0 if no board fails" with scenarios {
  with_tool(() => { expect run_command("-c faults good flaky").exit_code == 0 })
}

test "a log that's named twice is one board" with scenarios {
  stdout = "PASS good\n\n1 board: 0 fail, 0 watch, 1 pass\n"
  with_tool(() => {
    expect run_command("-c faults good good") == CommandResult { stdout }
  })
}

test "--window sets how long repeats collapse" with scenarios {
  with_tool(() => {
    expect run_command("-c faults --window 1h bad").stdout.contains("3x  line 3")
    for window in ["0s", "-5m", "soon"] {
      run = run_command("-c faults --window={window} bad")
      expect run.exit_code == 2 and run.stdout == "" and run.stderr.contains("--window")
    }
  })
}

test "a log that can't be read gets no verdict, and the others still do" with scenarios {
  stdout = """
    ERROR gone
      gone: no such file or folder

    PASS good

    2 boards: 0 fail, 0 watch, 1 pass, 1 unread

    """

  stderr = "triage: gone: no such file or folder\n"
  with_tool(() => {
    expect run_command("-c faults good gone") == CommandResult { exit_code: 2, stdout, stderr }
    expect run_command("-c faults gone bad").exit_code == 2
  })
}

test "a compressed log doesn't pass" with scenarios {
  with_tool(() => {
    write_file("old.gz", concat([[0x1f, 0x8b, 0x08], "rest"]))
    run = run_command("-c faults old.gz")
    expect run.exit_code == 2 and run.stdout.starts_with("ERROR old.gz\n")
    expect run.stderr == "triage: old.gz: is gzip data, so convert it to plain text\n"
  })
}

test "a board's name can't forge a line of the report, or drive the terminal" with scenarios {
  name = "a\nPASS\u{1b}[2J"
  (label, contents) = each(
    ("PASS", concat(["all is well"])),
    ("FAIL", concat(["ECC error"])),
    ("ERROR", concat([[0x1f, 0x8b, 0x08]])),
  )

  with_tool(() => {
    write_file(name, contents)
    run = run_command("-c faults '{name}' '{name}.gone'")
    expect run.stdout.contains("{label} a\u{fffd}PASS\u{fffd}[2J\n")
    expect run.stdout.contains("ERROR a\u{fffd}PASS\u{fffd}[2J.gone\n")

    printed = run.stdout + run.stderr
    expect not printed.contains("a\nPASS") and not printed.has(0x1b)
  })
}

test "a blank log's findings are reported" with scenarios {
  stdout = """
    FAIL bell
      note: the log is blank
      critical  -  1x  line 1  \u{fffd}
      > 1: \u{fffd}

    1 board: 1 fail, 0 watch, 0 pass

    """

  with_tool(() => {
    write_file("faults", "critical: \u{7}")
    write_file("bell", "\u{7}\n")
    expect run_command("-c faults bell") == CommandResult { exit_code: 1, stdout }
  })
}

test "a byte-order mark doesn't hide the first timestamp" with scenarios {
  with_tool(() => {
    write_file("marked", "\u{feff}2027-01-06 08:00:00 reboot")
    expect run_command("-c faults marked").stdout.contains("2027-01-06T08:00:00Z")
  })
}

test "a bad catalog stops the run" with scenarios {
  with_tool(() => {
    expect run_command("-c gone good")
      == CommandResult { exit_code: 2, stderr: "triage: gone: no such file or folder\n" }

    write_file("faults", "info: a\ncritical:")
    stderr = "triage: faults: line 2: there's no text after the colon\n"
    expect run_command("-c faults good") == CommandResult { exit_code: 2, stderr }
  })
}

test "needs a catalog and a log" with scenarios {
  with_tool(() => { expect run_command(each("good", "-c faults")).exit_code == 2 })
}

test "a time at either end of the calendar is reported" with scenarios {
  with_tool(() => {
    write_file("odd", "0000-01-01T00:00:00+01:00 reboot\n9999-12-31T23:59:59-01:00 reboot")
    expect run_command("-c faults odd").stdout.count("1x") == 2
  })
}

test "two times beyond the calendar aren't reported as two findings with one start" with scenarios {
  (stamp, sign) = each(("0000-01-01T00:00:00", "+"), ("9999-12-31T23:59:59", "-"))
  with_tool(() => {
    write_file("odd", "{stamp}{sign}01:00 reboot\n{stamp}{sign}03:00 reboot")
    expect run_command("-c faults odd").stdout.contains("Z  2x  line 1  reboot\n  > 1: ")
  })
}

test "a reader that goes away ends the tool with 141" with scenarios {
  with_tool(() => {
    process = start_command("-c faults good")
    process.close_output()
    expect process.wait_for_exit(1m) == 141
  })
}

// The report on the log named "odd", if it has ECC errors and no timestamps.
fn failure_report(count: Int, line_number: Int) -> Text {
  "FAIL odd\n  note: no timestamps, so all repeats collapse\n"
    + "  critical  -  {count}x  line {line_number}  ECC error\n"
}

test "no byte hides a fault, and only LF starts a line" with scenarios {
  with_tool(() => {
    for code in 0..256 {
      byte = [u8(code)]
      write_file("odd", concat([byte, "ECC error", byte, "ECC error", byte, byte, "ECC error"]))
      run = run_command("-c faults odd")
      expect run.exit_code == 1
      expect run.stdout.starts_with(failure_report(3, if code == 10 { 2 } else { 1 }))
    }
  })
}

test "a line is read whole, wherever a read of the file ends" with scenarios {
  with_tool(() => {
    // A log is read 4 KB at first, and then in pieces that double.
    end_of_read = each(4096, 4096 + 8192)
    for before in 0..=32 {
      filler = ".".repeat(end_of_read - before - 1)
      write_file("odd", "{filler}\ninjected ECC error\r\nECC error\r\n{filler}{filler}ECC error")
      expect run_command("-c faults odd").stdout.starts_with(failure_report(2, 3))
    }
  })
}

test "a CR is part of its line unless an LF follows" with scenarios {
  with_tool(() => {
    write_file("faults", "critical: \"halt\r\"")
    for (log, exit_code) in [("halt\r\n", 0), ("halt\r", 1), ("halt\r\r\n", 1), ("halt\r.", 1)] {
      write_file("odd", log)
      expect run_command("-c faults odd").exit_code == exit_code
    }
  })
}

// This takes several reads, and has a fault in its first line and in its last.
fn long_log() -> Text { "ECC error\n" + "all is well\n".repeat(3000) + "ECC error\n" }

// More than a run on a long log makes.
const many_operations = 30

test "a log whose read fails partway gets no verdict, and the next one does" with scenarios {
  with_tool(() => {
    write_file("odd", long_log())
    write_file("twin", long_log())
    whole = run_command("-c faults odd twin")
    expect whole.stdout.count("2x") == 2

    var spoiled_runs = 0
    for operation in 0..many_operations {
      main_host().edit_disk(disk => { disk.failing_calls = [operation] })
      run = run_command("-c faults odd twin")
      if run == whole { continue }

      expect operation < many_operations - 1 and run.exit_code == 2
      if run.stdout == "" {
        expect run.stderr.starts_with("triage: faults: ")
        continue
      }

      spoiled_runs += 1
      (lost, kept) = if run.stdout.starts_with("ERROR odd\n") {
        ("odd", "twin")
      } else {
        ("twin", "odd")
      }

      expect run.stdout.starts_with("ERROR {lost}\n") and run.stderr.starts_with("triage: {lost}: ")
      expect run.stdout.contains("FAIL {kept}\n") and run.stdout.count("2x") == 1
      expect run.stdout.ends_with("2 boards: 1 fail, 0 watch, 0 pass, 1 unread\n")
    }

    // Each log has an open and at least four reads that can fail.
    expect spoiled_runs >= 10
  })
}

// Runs the tool on the long log, which is replaced just before one of the tool's file operations.
// Returns the results for each operation in turn, with the repeats left out.
fn results_when_log_becomes(changed: Str) -> List<CommandResult> {
  var results = List<CommandResult>()
  for operation in 1..=many_operations {
    write_file("odd", long_log())
    (run, change) = sim.pause_at_file_operation(
      operation,
      1m,
      () => run_command("-c faults odd"),
      _ => write_file("odd", changed),
    )

    if change is none { return results }
    if results.last() != run { results.push(run) }
  }

  panic("the run has more operations than expected")
}

test "a log that's still growing is read as far as it went when it was opened" with scenarios {
  with_tool(() => {
    [grown_first, opened_first] =
      results_when_log_becomes(long_log() + "ECC error\n") else panic("expected two results")
    expect grown_first.exit_code == 1 and grown_first.stdout.starts_with(failure_report(3, 1))
    expect opened_first.exit_code == 1 and opened_first.stdout.starts_with(failure_report(2, 1))
  })
}

test "a log that's cut short while it's read gets no verdict" with scenarios {
  with_tool(() => {
    [before, during, after] =
      results_when_log_becomes("all is well\n") else panic("expected three results")
    expect before.exit_code == 0 and before.stdout.starts_with("PASS odd\n")
    expect during.exit_code == 2 and during.stdout.starts_with("ERROR odd\n")
    expect after.exit_code == 1 and after.stdout.starts_with(failure_report(2, 1))
  })
}
