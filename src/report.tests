import server/scenarios { CommandResult, run_command }
import ./command { faults, triage, with_files }

test "reports each board with its findings, worst first" with scenarios {
  bad_log = """
    2027-01-06 08:00:00 link down
    2027-01-06 08:01:00 injected ECC error
    2027-01-06 08:02:00 ECC error on DIMM A1
    2027-01-06 08:03:00 ECC error on DIMM A2
    2027-01-06 08:08:00.5 ECC error on DIMM A3
    """

  stdout = """
    FAIL bad
      critical  2027-01-06T08:02:00Z    2x  line 3  ECC error
      critical  2027-01-06T08:08:00.5Z  1x  line 5  ECC error
      warning   2027-01-06T08:00:00Z    1x  line 1  link down
      > 3: 2027-01-06 08:02:00 ECC error on DIMM A1
      > 1: 2027-01-06 08:00:00 link down

    WATCH flaky
      note: no timestamps, so all repeats collapse
      warning  -  2x  line 1  link down
      info     -  1x  line 2  reboot
      > 1: link down
      > 2: reboot

    WATCH silent
      note: the log is blank

    PASS good

    4 boards: 1 fail, 2 watch, 1 pass

    """

  run = triage(faults, [
    ("good", "2027-01-06 08:00:00 injected ECC error\n"),
    ("flaky", "link down\r\nreboot\r\nlink down"),
    ("bad", bad_log),
    ("silent", ""),
  ])

  expect run == CommandResult { exit_code: 1, stdout }
}

test "findings of one severity in one line go by where their matches end" with scenarios {
  source = """
    info: Power cycle
    warning: ECC error on DIMM
    warning: error
    warning: Link is Down
    warning: Fan slow
    warning: PSU hot
    critical: Kernel panic

    """

  a_log = """
    [2027-01-06 08:00:00] Power cycle
    ECC error on DIMM A1
    eth0:\tLink is Down
    Fan slow
    PSU hot
    {"a".repeat(101)}Kernel panic{"b".repeat(101)}

    """

  stdout = """
    FAIL a.log
      critical  2027-01-06T08:00:00Z  1x  line 6  Kernel panic
      warning   2027-01-06T08:00:00Z  1x  line 2  error
      warning   2027-01-06T08:00:00Z  1x  line 2  ECC error on DIMM
      warning   2027-01-06T08:00:00Z  1x  line 3  Link is Down
      warning   2027-01-06T08:00:00Z  1x  line 4  Fan slow
      warning   2027-01-06T08:00:00Z  1x  line 5  PSU hot
      info      2027-01-06T08:00:00Z  1x  line 1  Power cycle
      > 6: ...{"a".repeat(100)}Kernel panic{"b".repeat(100)}...
      > 2: ECC error on DIMM A1
      > 3: eth0: Link is Down
      > 4: Fan slow
      > 5: PSU hot

    1 board: 1 fail, 0 watch, 0 pass

    """

  run = triage(source, [("a.log", a_log)])
  expect run == CommandResult { exit_code: 1, stdout }
}

test "a board's name can't forge a line of the report, or drive the terminal" with scenarios {
  name = "a\nPASS\u{1b}[2J"
  (label, contents) = each(
    ("PASS", concat(["all is well"])),
    ("FAIL", concat(["ECC error"])),
    ("ERROR", concat([[0x1f, 0x8b, 0x08]])),
  )

  with_files([("faults", faults), (name, contents)], () => {
    run = run_command("-c faults '{name}' '{name}.gone'")
    expect run.stdout.contains("{label} a\u{fffd}PASS\u{fffd}[2J\n")
    expect run.stdout.contains("ERROR a\u{fffd}PASS\u{fffd}[2J.gone\n")

    printed = run.stdout + run.stderr
    expect not printed.contains("a\nPASS") and not printed.has(0x1b)
  })
}
