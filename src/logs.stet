// Reads a board's log from its file, and passes each of its lines to the scan.
import cli
import io
import system
import ./board { Board }
import ./encodings
import ./findings { Window }
import ./matcher { Matcher }
import ./noise
import ./rules
import ./scanner { Scan }

const byte_order_mark = "\u{feff}"

pub spec fn lines_of(contents: [u8]) -> [List<u8>] {
  clean_lines(contents.strip_prefix(byte_order_mark) else contents)
}

// The lines as std splits them at LF or CR LF, each without its NULs and color codes.
spec fn clean_lines(bytes: [u8]) -> [List<u8>] {
  bytes.line_list().map(line => noise.cleaned(line))
}

// A dead board isn't shipped, whatever noise its console picked up and whatever the catalog says.
pub proof fn no_pass_without_visible_text(log: Board, contents: [u8], search: Matcher) {
  require log.accounts_for(lines_of(contents), search)
  claim if every byte in contents { byte is not '!'..='~' } {
    log.verdict(search.phrases) != :passed
  }

  if every byte in contents { byte is not '!'..='~' } {
    lines_stay_blank(contents.strip_prefix(byte_order_mark) else contents)
  }
}

proof fn lines_stay_blank(bytes: [u8]) {
  require every byte in bytes { byte is not '!'..='~' }
  claim rules.are_blank(clean_lines(bytes))
  decreases bytes.size

  end = bytes.find_or_end('\n')
  if end < bytes.size { lines_stay_blank(bytes[end + 1..]) }
}

pub fn scan_log(file: cli.File, search: Matcher, window: Window) -> Board {
  claim if succeeds { findings.are_spaced(result.findings, window) }
  claim if succeeds { io.Reader.fill never failed }

  // The counts are those of the whole file, whatever bytes it holds.
  claim never uses files except [files.read]
  claim every contents: List<u8> {
    if succeeds and io.holds(file.path().display(), contents) {
      result.accounts_for(lines_of(contents), search)
    }
  }

  // A file that's recognized as compressed or wide is never scanned as if it were plain text.
  claim every contents: List<u8> {
    if succeeds and io.holds(file.path().display(), contents) { encodings.detect(contents) is none }
  }

  var reader = io.reader(file.path()), scan = Scan(window)
  _ = reader.fill(encodings.head_size)
  if encodings.detect(reader.buffered()) is some(encoding) { fail encoding }
  if reader.buffered().starts_with(byte_order_mark) { reader.skip(byte_order_mark.size) }

  // This loop stands in for `each_line`, which a proof can't follow. `searched` is how many of the
  // buffered bytes are known not to be LF, so that a long line is only searched once.
  var searched = 0
  loop {
    invariant reader.name == file.path().display() and reader.end == system.no_limit
    invariant io.Reader.fill never failed
    invariant 0 <= searched <= reader.buffered().size
    invariant every i in 0..searched { reader.buffered()[i] != '\n' }
    invariant scan.window() == window and scan.accounts_for_its_lines(search)
    invariant every contents: List<u8> {
      if io.holds(file.path().display(), contents) {
        appears_at(contents, reader.buffered(), reader.position())
          and scan.lines + clean_lines(contents[reader.position()..]) == lines_of(contents)
      }
    }

    if reader.buffered()[searched..].find('\n') is some(offset) {
      ended = reader.buffered()[..searched + offset]
      line = ended.strip_suffix("\r") else ended
      add_clean_line(edit scan, search, line)
      reader.skip(ended.size + 1)
      searched = 0
    } else {
      searched = reader.buffered().size
      if reader.fill(searched + 1) == searched { break }
    }
  }

  if searched > 0 { add_clean_line(edit scan, search, reader.buffered()) }
  scan.finish(search)
}

// The scan never sees a line's noise, so nothing that it works out can depend on it.
fn add_clean_line(edit scan: Scan, search: Matcher, line: [u8]) {
  if noise.may_be_in(line) {
    scan.add_line(search, noise.clean(line))
  } else {
    scan.add_line(search, line)
  }
}
