// The command line and the exit codes. command.tests says where the other rules are tested.
import server/scenarios { CommandResult, run_command, start_command, write_file }
import ./command { faults, with_files }

const bad_log = """
  2027-01-06 08:00:00 link down
  2027-01-06 08:01:00 injected ECC error
  2027-01-06 08:02:00 ECC error on DIMM A1
  2027-01-06 08:03:00 ECC error on DIMM A2
  2027-01-06 08:08:00.5 ECC error on DIMM A3
  """

fn with_rack(scene: fn()) {
  with_files(
    [
      ("faults", faults),
      ("bad", bad_log),
      ("good", "2027-01-06 08:00:00 injected ECC error\n"),
      ("flaky", "link down\r\nreboot\r\nlink down"),
    ],
    scene,
  )
}

test "needs a catalog and a log" with scenarios {
  with_rack(() => { expect run_command(each("good", "-c faults")).exit_code == 2 })
}

test "a second catalog doesn't quietly replace the first" with scenarios {
  with_rack(() => {
    write_file("other", "critical: fan stopped")
    run = run_command(each("-c faults -c other bad", "--catalog=faults bad -cother"))
    expect run.exit_code == 2 and run.stdout == "" and run.stderr.contains("was given twice")
  })
}

test "--window sets how long repeats collapse" with scenarios {
  with_rack(() => {
    expect run_command("-c faults --window 1h bad").stdout.contains("3x  line 3")
    for window in ["0s", "-5m", "soon"] {
      run = run_command("-c faults --window={window} bad")
      expect run.exit_code == 2 and run.stdout == "" and run.stderr.contains("--window")
    }
  })
}

test "a log that's named twice is one board" with scenarios {
  stdout = "PASS good\n\n1 board: 0 fail, 0 watch, 1 pass\n"
  with_rack(() => {
    expect run_command("-c faults good good") == CommandResult { stdout }
  })
}

test "exits with 0 if no board fails" with scenarios {
  with_rack(() => { expect run_command("-c faults good flaky").exit_code == 0 })
}

test "a catalog that can't be read stops the run" with scenarios {
  with_rack(() => {
    expect run_command("-c gone good")
      == CommandResult { exit_code: 2, stderr: "triage: gone: no such file or folder\n" }
  })
}

test "a log that can't be read gets no verdict, and the others still do" with scenarios {
  stdout = """
    ERROR gone
      gone: no such file or folder

    PASS good

    2 boards: 0 fail, 0 watch, 1 pass, 1 unread

    """

  stderr = "triage: gone: no such file or folder\n"
  with_rack(() => {
    expect run_command("-c faults good gone") == CommandResult { exit_code: 2, stdout, stderr }
    expect run_command("-c faults gone bad").exit_code == 2
  })
}

test "unread logs come first, and outrank a board that fails" with scenarios {
  stdout = """
    ERROR gone.log
      gone.log: no such file or folder

    ERROR old.zip
      old.zip: is zip data, so convert it to plain text

    FAIL bad.log
      critical  2027-01-06T08:00:00Z  1x  line 1  Kernel panic
      > 1: [2027-01-06 08:00:00] Kernel panic

    3 boards: 1 fail, 0 watch, 0 pass, 2 unread

    """

  with_files(
    [
      ("faults", "critical: Kernel panic\n"),
      ("bad.log", "[2027-01-06 08:00:00] Kernel panic\n"),
      ("old.zip", "PK\u{3}\u{4}rest"),
    ],
    () => {
      run = run_command("--catalog faults bad.log gone.log old.zip bad.log")
      expect run.exit_code == 2 and run.stdout == stdout and run.stderr.contains("gone.log")
    },
  )
}

test "a reader that goes away ends the tool with 141" with scenarios {
  with_rack(() => {
    process = start_command("-c faults good")
    process.close_output()
    expect process.wait_for_exit(1m) == 141
  })
}
