import server/scenarios { CommandResult, run_command }
import ./command { faults, triage, with_files }

test "reports each board with its findings, worst first" with scenarios {
  bad_log = """
    2027-01-06 08:00:00 link down
    2027-01-06 08:01:00 injected ECC error
    2027-01-06 08:02:00 ECC error on DIMM A1
    2027-01-06 08:03:00 ECC error on DIMM A2
    2027-01-06 08:08:00.5 ECC error on DIMM A3
    """

  stdout = """
    FAIL bad
      critical  2027-01-06T08:02:00Z    2x  line 3  ECC error
      critical  2027-01-06T08:08:00.5Z  1x  line 5  ECC error
      warning   2027-01-06T08:00:00Z    1x  line 1  link down
      > 3: 2027-01-06 08:02:00 ECC error on DIMM A1
      > 1: 2027-01-06 08:00:00 link down

    WATCH flaky
      note: no timestamps, so all repeats collapse
      warning  -  2x  line 1  link down
      info     -  1x  line 2  reboot
      > 1: link down
      > 2: reboot

    WATCH silent
      note: the log is blank

    PASS good

    4 boards: 1 fail, 2 watch, 1 pass

    """

  run = triage(faults, [
    ("good", "2027-01-06 08:00:00 injected ECC error\n"),
    ("flaky", "link down\r\nreboot\r\nlink down"),
    ("bad", bad_log),
    ("silent", ""),
  ])

  expect run == CommandResult { exit_code: 1, stdout }
}

test "a board's name can't forge a line of the report, or drive the terminal" with scenarios {
  name = "a\nPASS\u{1b}[2J"
  (label, contents) = each(
    ("PASS", concat(["all is well"])),
    ("FAIL", concat(["ECC error"])),
    ("ERROR", concat([[0x1f, 0x8b, 0x08]])),
  )

  with_files([("faults", faults), (name, contents)], () => {
    run = run_command("-c faults '{name}' '{name}.gone'")
    expect run.stdout.contains("{label} a\u{fffd}PASS\u{fffd}[2J\n")
    expect run.stdout.contains("ERROR a\u{fffd}PASS\u{fffd}[2J.gone\n")

    printed = run.stdout + run.stderr
    expect not printed.contains("a\nPASS") and not printed.has(0x1b)
  })
}
