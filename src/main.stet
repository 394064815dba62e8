// The command: reads the catalog and the logs, prints the report and chooses the exit code.
import cli
import cores
import io
import system
import ./catalog { Phrase }
import ./encodings { Encoding }
import ./findings { Window }
import ./logs { lines_of, scan_log }
import ./matcher { Matcher }
import ./report { Entry }

// Gives each board a pass, watch or fail verdict from its burn-in console log.
data Options {
  logs: Logs,           // one console log for each board
  catalog: cli.File,    // the fault phrases and their benign contexts
  window: Window = 5m,  // collapse repeats that come within this time
}

type Logs = List<cli.File> where it.size > 0

Options is cli.Cli {
  logs as "LOG", catalog as "-c --catalog FILE", window as "-w --window"
}

const exit_board_failed: u8 = 1
const exit_bad_input: u8 = 2
const exit_output_lost: u8 = 3

type BadCatalog { message: Text }

fn load_catalog(file: cli.File) -> Matcher {
  // The search is for all that was parsed from this file.
  claim if succeeds {
    any io.read_text(path, _) returned source {
      path.display() == file.path().display()
        and catalog.parse(source) returns parsed
        and result.is_for(parsed)
    }
  }

  source = io.read_text(file.path()) catch e { fail BadCatalog { message: "{e.unquoted()}" } }
  parsed = catalog.parse(source) catch e {
    fail BadCatalog { message: "{file.text()}: {e.message()}" }
  }

  Matcher.of(parsed) else fail BadCatalog { message: "{file.text()}: too large to search" }
}

fn read_entry(file: cli.File, search: Matcher, window: Window) -> Entry {
  // A log gets a verdict exactly when it was read to its end.
  claim (result.outcome is :read(_)) == (scan_log returned _)

  // The findings are this log's, under this log's name.
  claim result.name == file.text()
  claim never uses files except [files.read]
  claim if result.outcome is :read(log) {
    findings.are_spaced(log.findings, window) and every contents: List<u8> {
      if io.holds(file.path().display(), contents) { log.accounts_for(lines_of(contents), search) }
    }
  }

  log = scan_log(file, search, window) catch e {
    reason = match e {
      io.Error(failure) => failure.unquoted()
      Encoding(encoding) => "{file.text()}: is {encoding.label} data, so convert it to plain text"
    }

    return Entry { name: file.text(), outcome: :unread(reason) }
  }

  Entry { name: file.text(), outcome: :read(log) }
}

// Overlapping shell patterns can name a log twice.
fn without_repeats(files: [cli.File]) -> List<cli.File> {
  claim every file in files { result.count(kept => kept.text() == file.text()) == 1 }

  var seen = Set<Text>(), kept = List<cli.File>()
  for at, file in files {
    invariant every name: Text {
      kept.count(each => each.text() == name) == Int(seen.has(name))
    }

    invariant every done in files[..at] { seen.has(done.text()) }

    if seen.add(file.text()) { kept.push(file) }
  }

  kept
}

fn complain(exit_code: u8, message: Str) -> u8 {
  io.report(exit_code, "triage: {system.unquoted_line(message)}")
}

fn exit_code_for(entries: [Entry], phrases: [Phrase]) -> u8 {
  claim result
    == if entries.any(entry => entry.outcome is :unread(_)) {
      2
    } else if entries.any(entry => entry.verdict(phrases) == :failed) {
      1
    } else {
      0
    }

  // A script that goes by the exit code never ships a board that's faulty or wasn't checked.
  claim (result == 0) == every entry in entries {
    entry.outcome is :read(log)
      and every finding in log.findings { phrases.get(finding.phrase)?.severity != :critical }
  }

  var exit_code: u8 = 0
  for entry in entries {
    verdict = entry.verdict(phrases) else return exit_bad_input
    if verdict == :failed { exit_code = exit_board_failed }
  }

  exit_code
}

// Returns the exit code.
fn print_report(entries: [Entry], phrases: [Phrase]) -> u8 {
  claim if io.with_stdout returned _ {
    io.printed() == report.render(entries, phrases) and result == exit_code_for(entries, phrases)
  } else {
    result == 3
  }

  io.with_stdout(print => print(report.render(entries, phrases))) catch e {
    return complain(exit_output_lost, "the report is incomplete: {e.text()}")
  }

  for entry in entries {
    if entry.outcome is :unread(reason) { _ = complain(exit_bad_input, reason) }
  }

  exit_code_for(entries, phrases)
}

fn main() -> u8 {
  claim every print_report returned exit_code { result == exit_code }
  claim print_report returned _ or cli.read<Options> failed or (load_catalog failed and result == 2)
  claim print_report.calls.size <= 1

  // Each log that's named is in the report once, whatever happened to the others.
  claim before print_report(entries, _) {
    any cli.read<Options>(_, _, _, _, _) returned options {
      every file in options.logs { entries.count(entry => entry.name == file.text()) == 1 }
    }
  }

  claim before print_report(entries, phrases) {
    every entry in entries {
      any read_entry(_, search, _) returned made {
        identical(made, entry) and search.phrases == phrases
      }
    }
  }

  // Every log is judged by the catalog and the window that the command line gives.
  claim before read_entry(_, search, window) {
    any cli.read<Options>(_, _, _, _, _) returned options {
      window == options.window and any load_catalog(file) returned loaded {
        file.text() == options.catalog.text() and identical(loaded, search)
      }
    }
  }

  options = cli.read<Options>("triage", reject_repeats: true) catch e { return cli.report(e) }
  search = load_catalog(options.catalog) catch e { return complain(exit_bad_input, e.message) }
  entries = cores.map(without_repeats(options.logs), log => read_entry(log, search, options.window))
  print_report(entries, search.phrases)
}
