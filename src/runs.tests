import server/scenarios { CommandResult }
import ./command { injection, triage }

const tests: List<Test> = [
  Test { name: "round", begin: "(", end: ")" },
  Test { name: "square", begin: "[", end: "]" },
]

// Returns the text of each run, and each test's name, broken begins and first broken line.
fn paired(log: Str) -> (List<Text>, List<(Text, Int, Int)>) {
  var pairing = Pairing(), texts = List<Text>(), offset = 0
  for index, line in log.lines() {
    var banners = List<Banner>()
    for start, byte in line.bytes {
      at = "()[]".find(byte) else continue
      banners.push(Banner { test: at / 2, is_begin: at % 2 == 0, start, end: start + 1 })
    }

    for run in pairing.add_line(banners, offset, index + 1) { texts.push(log[run.start..run.end]) }
    offset += line.size + 1
  }

  lapses = pairing.lapses(tests)
  (texts, lapses.map(lapse => (lapse.test_name, lapse.count.times, lapse.count.first_line)))
}

expect paired("no banners") == ([], [])
expect paired("a(b)c\n(d\ne)") == (["(b)", "(d\ne)"], [])

test "an end with no begin just before it does nothing" { expect paired(")(a)b)") == (["(a)"], []) }

test "a begin is broken unless its test's next banner is an end" {
  expect paired("\n(a") == ([], [("round", 1, 2)])
  expect paired("(a\n(b)") == (["(b)"], [("round", 1, 1)])
  expect paired("(a)\n[\n((\n(b)\n(") == (["(a)", "(b)"], [("round", 3, 3), ("square", 1, 2)])
}

test "two tests' runs may nest or overlap" {
  expect paired("([a])") == (["[a]", "([a])"], [])
  expect paired("([a)]") == (["([a)", "[a)]"], [])
}

test "a board whose test didn't end doesn't pass" with scenarios {
  stdout = """
    WATCH a.log
      note: no timestamps, so all repeats collapse
      note: ECC\u{fffd}[2J didn't end, 2x from line 2
      note: burn-in didn't finish

    WATCH b.log
      note: ECC\u{fffd}[2J didn't end, 1x from line 1

    2 boards: 0 fail, 2 watch, 0 pass

    """

  run = triage("info: a\ntest: ECC\u{1b}[2J\nbegin: go\nend: stop\nfinish: done", [
    ("a.log", "go stop\ngo\ngo stop\ngo"),
    ("b.log", "[2027-01-06 08:00:00] stop go done"),
  ])
  expect run == CommandResult { stdout }
}

test "a broken begin excuses nothing, and nor does a stray end" with scenarios {
  source = injection + """
    critical: ECC error
      expect: ECC injection
    warning: Link is Down
      during: ECC injection

    """

  restart_log = """
    [2027-01-06 08:00:00] EINJ start
    [2027-01-06 08:00:01] ECC error on DIMM A1
    [2027-01-06 08:01:00] Booting
    [2027-01-06 08:02:00] EINJ start
    [2027-01-06 08:02:01] ECC error on DIMM A2
    [2027-01-06 08:02:04] EINJ done
    [2027-01-06 08:03:00] EINJ start
    [2027-01-06 08:03:01] ECC error on DIMM A3

    """

  hung_log = """
    [2027-01-06 08:00:00] Booting
    [2027-01-06 08:00:05] EINJ start

    """

  stray_log = """
    [2027-01-06 08:00:00] EINJ start
    [2027-01-06 08:00:01] ECC error
    [2027-01-06 08:00:04] EINJ done
    [2027-01-06 08:00:05] eth0: Link is Down
    [2027-01-06 08:00:06] EINJ done

    """

  stdout = """
    FAIL restart.log
      note: ECC injection didn't end, 2x from line 1
      note: tests excused 1x ECC error
      critical  2027-01-06T08:00:01Z  2x  line 2  ECC error
      > 2: [2027-01-06 08:00:01] ECC error on DIMM A1

    WATCH hung.log
      note: ECC injection didn't end, 1x from line 2

    WATCH stray.log
      note: tests excused 1x ECC error
      warning  2027-01-06T08:00:05Z  1x  line 4  Link is Down
      > 4: [2027-01-06 08:00:05] eth0: Link is Down

    3 boards: 1 fail, 2 watch, 0 pass

    """

  run = triage(source, [
    ("restart.log", restart_log),
    ("hung.log", hung_log),
    ("stray.log", stray_log),
  ])
  expect run == CommandResult { exit_code: 1, stdout }
}

test "a run excuses just the matches that lie wholly inside it" with scenarios {
  source = injection + """
    critical: ECC error
      expect: ECC injection
    warning: Link is Down
      during: ECC injection
    warning: done twice
      during: ECC injection
    info: EINJ
      during: ECC injection

    """

  one_line_log = """
    [2027-01-06 08:00:00] ECC error; EINJ start; ECC error; EINJ done; ECC error

    """

  straddle_log = """
    [2027-01-06 08:00:00] \u{1b}[1mEINJ\u{1b}[0m st\u{0}art
    [2027-01-06 08:00:01] ECC error
    [2027-01-06 08:00:04] EINJ done twice

    """

  stdout = """
    FAIL one-line.log
      note: tests excused 1x ECC error
      note: tests excused 2x EINJ
      critical  2027-01-06T08:00:00Z  2x  line 1  ECC error
      > 1: [2027-01-06 08:00:00] ECC error; EINJ start; ECC error; EINJ done; ECC error

    WATCH straddle.log
      note: tests excused 1x ECC error
      note: tests excused 2x EINJ
      warning  2027-01-06T08:00:04Z  1x  line 3  done twice
      > 3: [2027-01-06 08:00:04] EINJ done twice

    2 boards: 1 fail, 1 watch, 0 pass

    """

  run = triage(source, [("one-line.log", one_line_log), ("straddle.log", straddle_log)])
  expect run == CommandResult { exit_code: 1, stdout }
}

test "runs may overlap or nest, and what they leave collapses as usual" with scenarios {
  source = """
    warning: Link is Down
      during: Loopback
      during: Power cycle
    info: Fan slow
    test: Power cycle
      begin: PWR off
      end: PWR on
    test: Loopback
      begin: LB start
      end: LB done

    """

  overlap_log = """
    [2027-01-06 08:00:00] LB start
    [2027-01-06 08:00:01] Link is Down
    [2027-01-06 08:00:02] PWR off
    [2027-01-06 08:00:03] Link is Down
    [2027-01-06 08:00:04] LB done
    [2027-01-06 08:00:05] Link is Down
    [2027-01-06 08:00:06] PWR on

    """

  nested_log = """
    [2027-01-06 08:00:00] PWR off
    [2027-01-06 08:00:10] eth0: Link is Down
    [2027-01-06 08:00:20] LB start
    [2027-01-06 08:00:30] eth1: Link is Down
    [2027-01-06 08:00:40] LB done
    [2027-01-06 08:00:50] LB start
    eth2: Link is Down
    [2027-01-06 08:01:10] Fan slow
    eth3: Link is Down

    """

  stdout = """
    WATCH nested.log
      note: Power cycle didn't end, 1x from line 1
      note: Loopback didn't end, 1x from line 6
      note: tests excused 1x Link is Down
      warning  2027-01-06T08:00:10Z  3x  line 2  Link is Down (until 2027-01-06T08:01:10Z)
      info     2027-01-06T08:01:10Z  1x  line 8  Fan slow
      > 2: [2027-01-06 08:00:10] eth0: Link is Down
      > 8: [2027-01-06 08:01:10] Fan slow

    PASS overlap.log
      note: tests excused 3x Link is Down

    2 boards: 0 fail, 1 watch, 1 pass

    """

  run = triage(source, [("overlap.log", overlap_log), ("nested.log", nested_log)], "--window 60s")
  expect run == CommandResult { stdout }
}
