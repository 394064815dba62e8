import sim
import server/scenarios { CommandResult, main_host, run_command, write_file }
import ./command { faults, triage, with_files }

// The report on the log named "odd", if it has ECC errors and no timestamps.
fn failure_report(count: Int, line_number: Int) -> Text {
  "FAIL odd\n  note: no timestamps, so all repeats collapse\n"
    + "  critical  -  {count}x  line {line_number}  ECC error\n"
}

test "no byte hides a fault, and only LF starts a line" with scenarios {
  ending = each("", "\n")
  for code in 0..256 {
    byte = [u8(code)]
    fault = concat([byte, "ECC error"])
    run = triage(faults, [("odd", concat([fault, fault, byte, fault, ending]))])
    expect run.exit_code == 1
    expect run.stdout.starts_with(failure_report(3, if code == 10 { 2 } else { 1 }))
  }
}

const halt_and_cr = "critical: \"halt\r\""

test "a CR is part of its line unless an LF follows" with scenarios {
  (log, exit_code) = each(("halt\r\n", 0), ("halt\r", 1), ("halt\r\r\n", 1), ("halt\r.", 1))
  expect triage(halt_and_cr, [("odd", log)]).exit_code == exit_code
}

test "lines are split before their noise is dropped" with scenarios {
  run = triage(faults, [("odd", "\u{1b}[0m\n\u{0}\nall is well \u{1b}[\nmECC error")])
  expect run.stdout.starts_with(failure_report(1, 4))
  expect triage(halt_and_cr, [("odd", "halt\r\u{0}\n")]).exit_code == 1
}

test "a byte-order mark doesn't hide the first timestamp" with scenarios {
  run = triage(faults, [("marked", "\u{feff}2027-01-06 08:00:00 reboot")])
  expect run.stdout.contains("2027-01-06T08:00:00Z")
}

test "a line is read whole, wherever a read of the file ends" with scenarios {
  // A log is read 4 KB at first, and then in pieces that double.
  end_of_read = each(4096, 4096 + 8192)
  for before in 0..=32 {
    filler = ".".repeat(end_of_read - before - 1)
    log = "{filler}\ninjected ECC error\r\nECC error\r\n{filler}{filler}ECC error"
    expect triage(faults, [("odd", log)]).stdout.starts_with(failure_report(2, 3))
  }
}

// This takes several reads, and has a fault in its first line and in its last.
fn long_log() -> Text { "ECC error\n" + "all is well\n".repeat(3000) + "ECC error\n" }

// More than a run on a long log makes.
const many_operations = 30

test "a log whose read fails partway gets no verdict, and the next one does" with scenarios {
  with_files([("faults", faults), ("odd", long_log()), ("twin", long_log())], () => {
    whole = run_command("-c faults odd twin")
    expect whole.stdout.count("2x") == 2

    var spoiled_runs = 0
    for operation in 0..many_operations {
      main_host().edit_disk(disk => { disk.failing_calls = [operation] })
      run = run_command("-c faults odd twin")
      if run == whole { continue }

      expect operation < many_operations - 1 and run.exit_code == 2
      if run.stdout == "" {
        expect run.stderr.starts_with("triage: faults: ")
        continue
      }

      spoiled_runs += 1
      (lost, kept) = if run.stdout.starts_with("ERROR odd\n") {
        ("odd", "twin")
      } else {
        ("twin", "odd")
      }

      expect run.stdout.starts_with("ERROR {lost}\n") and run.stderr.starts_with("triage: {lost}: ")
      expect run.stdout.contains("FAIL {kept}\n") and run.stdout.count("2x") == 1
      expect run.stdout.ends_with("2 boards: 1 fail, 0 watch, 0 pass, 1 unread\n")
    }

    // Each log has an open and at least four reads that can fail.
    expect spoiled_runs >= 10
  })
}

// Runs the tool on the long log, which is replaced just before one of the tool's file operations.
// Returns the results for each operation in turn, with the repeats left out.
fn results_when_log_becomes(changed: Str) -> List<CommandResult> {
  var results = List<CommandResult>()
  for operation in 1..=many_operations {
    write_file("odd", long_log())
    (run, change) = sim.pause_at_file_operation(
      operation,
      1m,
      () => run_command("-c faults odd"),
      _ => write_file("odd", changed),
    )

    if change is none { return results }
    if results.last() != run { results.push(run) }
  }

  panic("the run has more operations than expected")
}

test "a log that's still growing is read as far as it went when it was opened" with scenarios {
  with_files([("faults", faults)], () => {
    [grown_first, opened_first] =
      results_when_log_becomes(long_log() + "ECC error\n") else panic("expected two results")
    expect grown_first.exit_code == 1 and grown_first.stdout.starts_with(failure_report(3, 1))
    expect opened_first.exit_code == 1 and opened_first.stdout.starts_with(failure_report(2, 1))
  })
}

test "a log that's cut short while it's read gets no verdict" with scenarios {
  with_files([("faults", faults)], () => {
    [before, during, after] =
      results_when_log_becomes("all is well\n") else panic("expected three results")
    expect before.exit_code == 0 and before.stdout.starts_with("PASS odd\n")
    expect during.exit_code == 2 and during.stdout.starts_with("ERROR odd\n")
    expect after.exit_code == 1 and after.stdout.starts_with(failure_report(2, 1))
  })
}
