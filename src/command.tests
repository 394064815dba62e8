// Helpers for the tests that run the real main on a simulated machine. Those tests are in the file
// of the module that has their rule, beside the tests of its functions.
//
// Most of them call `triage`, and compare its result with a whole report. For a bad catalog, call
// `check_refusal`. Only use `with_files` for a test of the command line or of the machine itself.
import server/scenarios { CommandResult, run_command }
import ./main

// A catalog for the tests that don't need one of their own.
pub const faults = """
  critical: ECC error
    benign: injected ECC error
  warning: link down
  info: reboot
  """

// A catalog's entries for a deliberate test.
pub const injection = """
  test: ECC injection
    begin: EINJ start
    end: EINJ done

  """

// Plays a scene on a new machine that has these files, each with its name and its contents.
pub fn with_files(files: [(Str, [u8])], scene: fn()) {
  scenarios.run(main.main, autostart: false, files: files, scene)
}

// Runs the tool once, on these logs. The catalog's file is named "faults".
pub fn triage(source: Str, logs: [(Str, [u8])], options: Str = "") -> CommandResult {
  names = logs.map(((name, _)) => name).join(" ")
  var run = CommandResult {}
  with_files([("faults", source.bytes)] + logs, () => {
    run = run_command("-c faults {options} {names}")
  })

  run
}

// Expects the catalog to be refused with this message, and no board to be judged.
pub fn check_refusal(source: Str, message: Str) {
  expect triage(source, [("a.log", "[2027-01-06 08:00:00] Kernel panic - not syncing\n")])
    == CommandResult { exit_code: 2, stderr: "triage: faults: {message}\n" }
}
