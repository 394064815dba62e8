// The command: reads the catalog and the logs, prints the report and chooses the exit code.
import cli
import cores
import io
import system
import ./catalog
import ./encodings { Encoding }
import ./findings { Window }
import ./logs { lines_of, scan_log }
import ./matcher { Matcher }
import ./report { Entry }

// Gives each board a pass, watch or fail verdict from its burn-in console log.
data Options {
  logs: Logs,           // one console log for each board
  catalog: cli.File,    // the fault phrases and their benign contexts
  window: Window = 5m,  // collapse repeats that come within this time
}

type Logs = List<cli.File> where it.size > 0

Options is cli.Cli {
  logs as "LOG", catalog as "-c --catalog FILE", window as "-w --window"
}

const exit_board_failed: u8 = 1
const exit_bad_input: u8 = 2
const exit_output_lost: u8 = 3

type BadCatalog { message: Text }

fn load_catalog(file: cli.File) -> Matcher {
  source = io.read_text(file.path()) catch e { fail BadCatalog { message: "{e.unquoted()}" } }
  phrases = catalog.parse(source) catch e {
    fail BadCatalog { message: "{file.text()}: {e.message()}" }
  }

  Matcher.of(phrases) else fail BadCatalog { message: "{file.text()}: too large to search" }
}

fn read_entry(file: cli.File, search: Matcher, window: Window) -> Entry {
  // A log gets a verdict exactly when it was read to its end.
  claim (result.outcome is :read(_)) == (scan_log returned _)

  // The findings are this log's, under this log's name.
  claim result.name == file.text()
  claim never uses files except [files.read]
  claim if result.outcome is :read(log) {
    findings.are_spaced(log.findings, window) and every contents: List<u8> {
      if io.holds(file.path().display(), contents) { log.accounts_for(lines_of(contents), search) }
    }
  }

  log = scan_log(file, search, window) catch e {
    reason = match e {
      io.Error(failure) => failure.unquoted()
      Encoding(encoding) => "{file.text()}: is {encoding.label} data, so convert it to plain text"
    }

    return Entry { name: file.text(), outcome: :unread(reason) }
  }

  Entry { name: file.text(), outcome: :read(log) }
}

// Overlapping shell patterns can name a log twice.
fn without_repeats(files: [cli.File]) -> List<cli.File> {
  claim every file in files { result.count(kept => kept.text() == file.text()) == 1 }

  var seen = Set<Text>(), kept = List<cli.File>()
  for at, file in files {
    invariant every name: Text {
      kept.count(each => each.text() == name) == Int(seen.has(name))
    }

    invariant every done in files[..at] { seen.has(done.text()) }

    if seen.add(file.text()) { kept.push(file) }
  }

  kept
}

fn complain(exit_code: u8, message: Str) -> u8 {
  io.report(exit_code, "triage: {system.unquoted_line(message)}")
}

fn main() -> u8 {
  options = cli.read<Options>("triage") catch e { return cli.report(e) }
  search = load_catalog(options.catalog) catch e { return complain(exit_bad_input, e.message) }
  phrases = search.phrases

  entries = cores.map(without_repeats(options.logs), log => read_entry(log, search, options.window))
  io.with_stdout(print => print(report.render(entries, phrases))) catch e {
    return complain(exit_output_lost, "the report is incomplete: {e.text()}")
  }

  var exit_code: u8 = 0
  if entries.any(entry => entry.verdict(phrases) == :failed) { exit_code = exit_board_failed }
  for entry in entries {
    if entry.outcome is :unread(reason) { exit_code = complain(exit_bad_input, reason) }
  }

  exit_code
}
