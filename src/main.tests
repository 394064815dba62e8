// These tests run the real main on a simulated machine.
import server/scenarios { CommandResult, run_command, start_command, write_file }

const faults = """
  critical: ECC error
    benign: injected ECC error
  warning: link down
  info: reboot
  """

const bad_log = """
  2027-01-06 08:00:00 link down
  2027-01-06 08:01:00 injected ECC error
  2027-01-06 08:02:00 ECC error on DIMM A1
  2027-01-06 08:03:00 ECC error on DIMM A2
  2027-01-06 08:07:00.5 ECC error on DIMM A3
  """

fn with_tool(scene: fn()) {
  scenarios.run(
    main,
    autostart: false,
    files: [
      ("faults", faults),
      ("bad", bad_log),
      ("good", "2027-01-06 08:00:00 injected ECC error\n"),
      ("flaky", "link down\r\nreboot\r\nlink down"),
      ("silent", ""),
    ],
    scene,
  )
}

test "reports each board with its findings, worst first" with scenarios {
  stdout = """
    FAIL bad
      critical  2027-01-06T08:02:00Z    2x  line 3  ECC error
      critical  2027-01-06T08:07:00.5Z  1x  line 5  ECC error
      warning   2027-01-06T08:00:00Z    1x  line 1  link down
      > 3: 2027-01-06 08:02:00 ECC error on DIMM A1
      > 1: 2027-01-06 08:00:00 link down

    WATCH flaky
      note: no timestamps, so all repeats collapse
      warning  -  2x  line 1  link down
      info     -  1x  line 2  reboot
      > 1: link down
      > 2: reboot

    WATCH silent
      note: the log is blank

    PASS good

    4 boards: 1 fail, 2 watch, 1 pass

    """

  with_tool(() => {
    expect run_command("-c faults good flaky bad silent") == CommandResult { exit_code: 1, stdout }
  })
}

test "exits with 0 if no board fails" with scenarios {
  with_tool(() => { expect run_command("-c faults good flaky").exit_code == 0 })
}

test "a log that's named twice is one board" with scenarios {
  stdout = "PASS good\n\n1 board: 0 fail, 0 watch, 1 pass\n"
  with_tool(() => {
    expect run_command("-c faults good good") == CommandResult { stdout }
  })
}

test "--window sets how long repeats collapse" with scenarios {
  with_tool(() => {
    expect run_command("-c faults --window 1h bad").stdout.contains("3x  line 3")
    for window in ["0s", "-5m", "soon"] {
      run = run_command("-c faults --window={window} bad")
      expect run.exit_code == 2 and run.stdout == "" and run.stderr.contains("--window")
    }
  })
}

test "a log that can't be read gets no verdict, and the others still do" with scenarios {
  stdout = """
    ERROR gone
      gone: no such file or folder

    PASS good

    2 boards: 0 fail, 0 watch, 1 pass, 1 unread

    """

  stderr = "triage: gone: no such file or folder\n"
  with_tool(() => {
    expect run_command("-c faults good gone") == CommandResult { exit_code: 2, stdout, stderr }
    expect run_command("-c faults gone bad").exit_code == 2
  })
}

test "a compressed log doesn't pass" with scenarios {
  with_tool(() => {
    write_file("old.gz", concat([[0x1f, 0x8b, 0x08], "rest"]))
    run = run_command("-c faults old.gz")
    expect run.exit_code == 2 and run.stdout.starts_with("ERROR old.gz\n")
    expect run.stderr == "triage: old.gz: is gzip data, so convert it to plain text\n"
  })
}

test "a byte-order mark doesn't hide the first timestamp" with scenarios {
  with_tool(() => {
    write_file("marked", "\u{feff}2027-01-06 08:00:00 reboot")
    expect run_command("-c faults marked").stdout.contains("2027-01-06T08:00:00Z")
  })
}

test "a bad catalog stops the run" with scenarios {
  with_tool(() => {
    expect run_command("-c gone good")
      == CommandResult { exit_code: 2, stderr: "triage: gone: no such file or folder\n" }

    write_file("faults", "info: a\ncritical:")
    stderr = "triage: faults: line 2: there's no text after the colon\n"
    expect run_command("-c faults good") == CommandResult { exit_code: 2, stderr }
  })
}

test "needs a catalog and a log" with scenarios {
  with_tool(() => { expect run_command(each("good", "-c faults")).exit_code == 2 })
}

test "a time at either end of the calendar is reported" with scenarios {
  with_tool(() => {
    write_file("odd", "0000-01-01T00:00:00+01:00 reboot\n9999-12-31T23:59:59-01:00 reboot")
    expect run_command("-c faults odd").stdout.count("1x") == 2
  })
}

test "a reader that goes away ends the tool with 141" with scenarios {
  with_tool(() => {
    process = start_command("-c faults good")
    process.close_output()
    expect process.wait_for_exit(1m) == 141
  })
}
