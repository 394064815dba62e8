import server/scenarios { CommandResult }
import ./command { faults, triage }
import ./scanner { scanned, three_phrases }

fn verdict_of(log: Str) -> Verdict { scanned(log).verdict(catalog.parse(three_phrases).phrases) }

expect verdict_of("all is well") == :passed
expect verdict_of("boot\ntest panic\n\n") == :passed
expect verdict_of("boot\nhot") == :watched
expect verdict_of("hot\npanic\nboot") == :failed
expect verdict_of("test panic, then a real panic") == :failed

test "a board whose console said nothing doesn't pass" {
  expect verdict_of(each("", "\r\n \n", "\u{0}\u{0}")) == :watched
}

test "a dead board's noise doesn't pass" with scenarios {
  stdout = """
    WATCH dead.log
      note: the log is blank

    PASS alive.log
      note: no timestamps, so all repeats collapse

    2 boards: 0 fail, 1 watch, 1 pass

    """

  dead = each(concat([[0xff]]), concat(["\u{0}\u{feff}\u{7f}\u{ff}\u{1b}[K\r\n"]))
  run = triage("critical: Kernel panic\n", [("dead.log", dead), ("alive.log", "\u{ff}~\n")])
  expect run == CommandResult { stdout }
}

test "just the visible ASCII characters keep a log from being blank" with scenarios {
  for code in 0..256 {
    run = triage(faults, [("odd", concat([[0xff], "\n\u{1b}(B", [u8(code)], "\u{1b}[m\n"]))])
    heading = if 33 <= code <= 126 { "PASS odd\n" } else { "WATCH odd\n  note: the log is blank\n" }
    expect run.stdout.starts_with(heading)
  }
}

test "a blank log's findings are reported" with scenarios {
  stdout = """
    FAIL bell
      note: the log is blank
      critical  -  1x  line 1  \u{fffd}
      > 1: \u{fffd}

    1 board: 1 fail, 0 watch, 0 pass

    """

  run = triage("critical: \u{7}", [("bell", "\u{7}\n")])
  expect run == CommandResult { exit_code: 1, stdout }
}

test "a log that's wholly in another script is blank, and keeps its findings" with scenarios {
  stdout = """
    FAIL a.log
      note: the log is blank
      critical  -  1x  line 1  内存错误
      > 1: 内存错误

    WATCH b.log
      note: the log is blank

    2 boards: 1 fail, 1 watch, 0 pass

    """

  run = triage("critical: 内存错误\nfinish: 完成", [
    ("a.log", "内存错误\n完成\n"),
    ("b.log", "完成\n"),
  ])
  expect run == CommandResult { exit_code: 1, stdout }
}

test "a board that hangs doesn't pass, if the catalog says how burn-in ends" with scenarios {
  stdout = """
    FAIL dead.log
      note: no timestamps, so all repeats collapse
      note: burn-in didn't finish
      critical  -  1x  line 2  Kernel panic
      > 2: Kernel panic

    WATCH hung.log
      note: burn-in didn't finish

    WATCH blank.log
      note: the log is blank
      note: burn-in didn't finish

    PASS done.log

    4 boards: 1 fail, 2 watch, 1 pass

    """

  done = """
    [2027-01-06 08:00:00] Booting
    [2027-01-07 08:00:00] Burn-in \u{1b}[32mcomplete\u{1b}[0m
    [2027-01-07 08:00:05] Powering off

    """

  run = triage("finish: Burn-in complete\ncritical: Kernel panic\n", [
    ("done.log", done),
    ("hung.log", "[2027-01-06 08:00:00] Booting\n"),
    ("blank.log", ""),
    ("dead.log", "Booting\nKernel panic\n"),
  ])

  expect run == CommandResult { exit_code: 1, stdout }
}

test "only the whole finish text, on one line, finishes a burn-in" with scenarios {
  log = each("Burn-in complet", "burn-in complete", "Burn-in \ncomplete")
  run = triage("critical: Kernel panic\nfinish: Burn-in complete", [("odd", log)])
  expect run.stdout.starts_with("WATCH odd\n")
}

// README.md warns of these.
test "a retest that hung or an echoed command can pass, and XOFF hides a phrase" with scenarios {
  source = """
    critical: Kernel panic
    finish: Burn-in complete

    """

  retest_log = """
    [2027-01-05 08:00:00] Burn-in start
    [2027-01-06 08:00:00] Burn-in complete
    [2027-01-06 09:00:00] Burn-in start

    """

  echo_log = "[2027-01-06 08:00:00] # ./burn.sh && echo \"Burn-in complete\"\n"
  xoff_log = "[2027-01-06 08:00:00] Kernel\u{13}\u{11} panic\n"

  stdout = """
    WATCH xoff.log
      note: burn-in didn't finish

    PASS retest.log

    PASS echo.log

    3 boards: 0 fail, 1 watch, 2 pass

    """

  run = triage(source, [("retest.log", retest_log), ("echo.log", echo_log), ("xoff.log", xoff_log)])
  expect run == CommandResult { stdout }
}

test "a test that spans the burn-in puts a retest that hung on watch" with scenarios {
  source = """
    critical: Kernel panic
    finish: Burn-in complete
    test: Burn-in
      begin: Burn-in start
      end: Burn-in complete

    """

  retest_log = """
    [2027-01-05 08:00:00] Burn-in start
    [2027-01-06 08:00:00] Burn-in complete
    [2027-01-06 09:00:00] Burn-in start

    """

  twice_log = """
    [2027-01-05 08:00:00] Burn-in start
    [2027-01-06 08:00:00] Burn-in complete
    [2027-01-06 09:00:00] Burn-in start
    [2027-01-07 09:00:00] Burn-in complete

    """

  stdout = """
    WATCH retest.log
      note: Burn-in didn't end, 1x from line 3

    PASS twice.log

    2 boards: 0 fail, 1 watch, 1 pass

    """

  run = triage(source, [("retest.log", retest_log), ("twice.log", twice_log)])
  expect run == CommandResult { stdout }
}
