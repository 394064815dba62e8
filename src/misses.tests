import server/scenarios { CommandResult }
import ./command { injection, triage }

test "a good board passes its injection test, and one that misses the error doesn't"
    with scenarios {
  source = injection + """
    critical: ECC error
      expect: ECC injection
    warning: Link is Down
      during: ECC injection
    critical: Kernel panic

    """

  good_log = """
    [2027-01-06 08:00:00] EINJ start
    [2027-01-06 08:00:01] eth0: Link is Down
    [2027-01-06 08:00:02] ECC error on DIMM A1
    [2027-01-06 08:00:03] ECC error on DIMM A2
    [2027-01-06 08:00:04] EINJ done

    """

  deaf_log = """
    [2027-01-06 08:00:00] EINJ start
    [2027-01-06 08:00:01] ECC error on DIMM A1
    [2027-01-06 08:00:04] EINJ done
    [2027-01-06 09:00:00] EINJ start
    [2027-01-06 09:00:04] EINJ done
    [2027-01-06 10:00:00] EINJ start
    [2027-01-06 10:00:04] EINJ done

    """

  faulty_log = """
    [2027-01-06 08:00:00] EINJ start
    [2027-01-06 08:00:01] ECC error on DIMM A1
    [2027-01-06 08:00:02] Kernel panic
    [2027-01-06 08:00:04] EINJ done
    [2027-01-06 08:00:09] ECC error on DIMM B2

    """

  untested_log = """
    [2027-01-06 08:00:00] Booting

    """

  stdout = """
    FAIL bad.log
      note: tests excused 1x ECC error
      critical  2027-01-06T08:00:02Z  1x  line 3  Kernel panic
      critical  2027-01-06T08:00:09Z  1x  line 5  ECC error
      > 3: [2027-01-06 08:00:02] Kernel panic
      > 5: [2027-01-06 08:00:09] ECC error on DIMM B2

    WATCH deaf.log
      note: ECC injection didn't cause ECC error, 2x from line 4
      note: tests excused 1x ECC error

    PASS good.log
      note: tests excused 2x ECC error
      note: tests excused 1x Link is Down

    PASS untested.log

    4 boards: 1 fail, 1 watch, 2 pass

    """

  run = triage(source, [
    ("good.log", good_log),
    ("deaf.log", deaf_log),
    ("bad.log", faulty_log),
    ("untested.log", untested_log),
  ])
  expect run == CommandResult { exit_code: 1, stdout }
}

test "a benign match meets expect:, and the notes come in order" with scenarios {
  source = injection + """
    critical: ECC error
      benign: injected ECC error
      expect: ECC injection
    test: Stress
      begin: Stress start
      end: EINJ done
    finish: Burn-in complete

    """

  benign_log = """
    [2027-01-06 08:00:00] Stress start
    [2027-01-06 08:00:00] EINJ start
    [2027-01-06 08:00:01] injected ECC error
    [2027-01-06 08:00:04] EINJ done
    [2027-01-06 23:00:00] Burn-in complete

    """

  all_log = """
    EINJ start
    EINJ done
    EINJ start
    ECC error
    injected ECC error
    EINJ done
    Stress start

    """

  stdout = """
    WATCH all.log
      note: no timestamps, so all repeats collapse
      note: Stress didn't end, 1x from line 7
      note: ECC injection didn't cause ECC error, 1x from line 1
      note: tests excused 1x ECC error
      note: burn-in didn't finish

    PASS benign.log

    2 boards: 0 fail, 1 watch, 1 pass

    """

  run = triage(source, [("benign.log", benign_log), ("all.log", all_log)])
  expect run == CommandResult { stdout }
}
