// These tests run the real main on a simulated machine.
import server/scenarios { CommandResult, run_command, start_command, write_file }
import ./command { faults, triage, with_files }

const bad_log = """
  2027-01-06 08:00:00 link down
  2027-01-06 08:01:00 injected ECC error
  2027-01-06 08:02:00 ECC error on DIMM A1
  2027-01-06 08:03:00 ECC error on DIMM A2
  2027-01-06 08:08:00.5 ECC error on DIMM A3
  """

fn with_tool(scene: fn()) {
  with_files(
    [
      ("faults", faults),
      ("bad", bad_log),
      ("good", "2027-01-06 08:00:00 injected ECC error\n"),
      ("flaky", "link down\r\nreboot\r\nlink down"),
      ("silent", ""),
    ],
    scene,
  )
}

test "reports each board with its findings, worst first" with scenarios {
  stdout = """
    FAIL bad
      critical  2027-01-06T08:02:00Z    2x  line 3  ECC error
      critical  2027-01-06T08:08:00.5Z  1x  line 5  ECC error
      warning   2027-01-06T08:00:00Z    1x  line 1  link down
      > 3: 2027-01-06 08:02:00 ECC error on DIMM A1
      > 1: 2027-01-06 08:00:00 link down

    WATCH flaky
      note: no timestamps, so all repeats collapse
      warning  -  2x  line 1  link down
      info     -  1x  line 2  reboot
      > 1: link down
      > 2: reboot

    WATCH silent
      note: the log is blank

    PASS good

    4 boards: 1 fail, 2 watch, 1 pass

    """

  with_tool(() => {
    expect run_command("-c faults good flaky bad silent") == CommandResult { exit_code: 1, stdout }
  })
}

test "exits with 0 if no board fails" with scenarios {
  with_tool(() => { expect run_command("-c faults good flaky").exit_code == 0 })
}

test "a log that's named twice is one board" with scenarios {
  stdout = "PASS good\n\n1 board: 0 fail, 0 watch, 1 pass\n"
  with_tool(() => {
    expect run_command("-c faults good good") == CommandResult { stdout }
  })
}

test "--window sets how long repeats collapse" with scenarios {
  with_tool(() => {
    expect run_command("-c faults --window 1h bad").stdout.contains("3x  line 3")
    for window in ["0s", "-5m", "soon"] {
      run = run_command("-c faults --window={window} bad")
      expect run.exit_code == 2 and run.stdout == "" and run.stderr.contains("--window")
    }
  })
}

test "a log that can't be read gets no verdict, and the others still do" with scenarios {
  stdout = """
    ERROR gone
      gone: no such file or folder

    PASS good

    2 boards: 0 fail, 0 watch, 1 pass, 1 unread

    """

  stderr = "triage: gone: no such file or folder\n"
  with_tool(() => {
    expect run_command("-c faults good gone") == CommandResult { exit_code: 2, stdout, stderr }
    expect run_command("-c faults gone bad").exit_code == 2
  })
}

test "a board's name can't forge a line of the report, or drive the terminal" with scenarios {
  name = "a\nPASS\u{1b}[2J"
  (label, contents) = each(
    ("PASS", concat(["all is well"])),
    ("FAIL", concat(["ECC error"])),
    ("ERROR", concat([[0x1f, 0x8b, 0x08]])),
  )

  with_tool(() => {
    write_file(name, contents)
    run = run_command("-c faults '{name}' '{name}.gone'")
    expect run.stdout.contains("{label} a\u{fffd}PASS\u{fffd}[2J\n")
    expect run.stdout.contains("ERROR a\u{fffd}PASS\u{fffd}[2J.gone\n")

    printed = run.stdout + run.stderr
    expect not printed.contains("a\nPASS") and not printed.has(0x1b)
  })
}

test "a blank log's findings are reported" with scenarios {
  stdout = """
    FAIL bell
      note: the log is blank
      critical  -  1x  line 1  \u{fffd}
      > 1: \u{fffd}

    1 board: 1 fail, 0 watch, 0 pass

    """

  with_tool(() => {
    write_file("faults", "critical: \u{7}")
    write_file("bell", "\u{7}\n")
    expect run_command("-c faults bell") == CommandResult { exit_code: 1, stdout }
  })
}

test "a dead board's noise doesn't pass" with scenarios {
  stdout = """
    WATCH dead.log
      note: the log is blank

    PASS alive.log
      note: no timestamps, so all repeats collapse

    2 boards: 0 fail, 1 watch, 1 pass

    """

  with_tool(() => {
    write_file("faults", "critical: Kernel panic\n")
    write_file(
      "dead.log",
      each(concat([[0xff]]), concat(["\u{0}\u{feff}\u{7f}\u{ff}\u{1b}[K\r\n"])),
    )
    write_file("alive.log", "\u{ff}~\n")
    expect run_command("-c faults dead.log alive.log") == CommandResult { stdout }
  })
}

test "just the visible ASCII characters keep a log from being blank" with scenarios {
  with_tool(() => {
    for code in 0..256 {
      write_file("odd", concat([[0xff], "\n\u{1b}(B", [u8(code)], "\u{1b}[m\n"]))
      heading = if 33 <= code <= 126 {
        "PASS odd\n"
      } else {
        "WATCH odd\n  note: the log is blank\n"
      }

      expect run_command("-c faults odd").stdout.starts_with(heading)
    }
  })
}

test "a log that's wholly in another script is blank, and keeps its findings" with scenarios {
  stdout = """
    FAIL a.log
      note: the log is blank
      critical  -  1x  line 1  内存错误
      > 1: 内存错误

    WATCH b.log
      note: the log is blank

    2 boards: 1 fail, 1 watch, 0 pass

    """

  run = triage("critical: 内存错误\nfinish: 完成", [
    ("a.log", "内存错误\n完成\n"),
    ("b.log", "完成\n"),
  ])
  expect run == CommandResult { exit_code: 1, stdout }
}

test "a board that hangs doesn't pass, if the catalog says how burn-in ends" with scenarios {
  stdout = """
    FAIL dead.log
      note: no timestamps, so all repeats collapse
      note: burn-in didn't finish
      critical  -  1x  line 2  Kernel panic
      > 2: Kernel panic

    WATCH hung.log
      note: burn-in didn't finish

    WATCH blank.log
      note: the log is blank
      note: burn-in didn't finish

    PASS done.log

    4 boards: 1 fail, 2 watch, 1 pass

    """

  done = """
    [2027-01-06 08:00:00] Booting
    [2027-01-07 08:00:00] Burn-in \u{1b}[32mcomplete\u{1b}[0m
    [2027-01-07 08:00:05] Powering off

    """

  with_tool(() => {
    write_file("faults", "finish: Burn-in complete\ncritical: Kernel panic\n")
    write_file("done.log", done)
    write_file("hung.log", "[2027-01-06 08:00:00] Booting\n")
    write_file("blank.log", "")
    write_file("dead.log", "Booting\nKernel panic\n")
    expect run_command("-c faults done.log hung.log blank.log dead.log")
      == CommandResult { exit_code: 1, stdout }
  })
}

test "only the whole finish text, on one line, finishes a burn-in" with scenarios {
  with_tool(() => {
    write_file("faults", "critical: Kernel panic\nfinish: Burn-in complete")
    write_file("odd", each("Burn-in complet", "burn-in complete", "Burn-in \ncomplete"))
    expect run_command("-c faults odd").stdout.starts_with("WATCH odd\n")
  })
}

test "a second catalog doesn't quietly replace the first" with scenarios {
  with_tool(() => {
    write_file("other", "critical: fan stopped")
    run = run_command(each("-c faults -c other bad", "--catalog=faults bad -cother"))
    expect run.exit_code == 2 and run.stdout == "" and run.stderr.contains("was given twice")
  })
}

test "a catalog that can't be read stops the run" with scenarios {
  with_tool(() => {
    expect run_command("-c gone good")
      == CommandResult { exit_code: 2, stderr: "triage: gone: no such file or folder\n" }
  })
}

test "needs a catalog and a log" with scenarios {
  with_tool(() => { expect run_command(each("good", "-c faults")).exit_code == 2 })
}

test "a reader that goes away ends the tool with 141" with scenarios {
  with_tool(() => {
    process = start_command("-c faults good")
    process.close_output()
    expect process.wait_for_exit(1m) == 141
  })
}
