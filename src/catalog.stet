// The catalog of fault phrases, and the file that it's read from:
//
//     # A comment
//     critical: Uncorrectable ECC error
//       benign: EINJ test: Uncorrectable ECC error
//     warning: " CE "
//       during: ECC injection
//     test: ECC injection
//       begin: EINJ start
//       end: EINJ done
//     finish: Burn-in complete
import unicode
import ./matcher
import ./noise

// The most severe comes first.
pub type Severity = critical | warning | info

// `benign` lists the contexts that excuse this phrase. Each is a text that contains it.
pub data Phrase { text: Text, severity: Severity, benign: List<Text> = [] }

// A deliberate test, which prints the banners `begin` and `end`. `excuses` lists the phrases that
// name it, and `expects` those of them that it has to cause. Both are in the catalog's order.
pub data Test {
  name: Text,
  begin: Text,
  end: Text,
  excuses: List<PhraseId> = [],
  expects: List<PhraseId> = [],
} where not begin.contains(end) and not end.contains(begin)

// If there's a `finish_text`, a log that lacks it is from a burn-in that didn't finish.
pub data Catalog { phrases: List<Phrase>, tests: List<Test> = [], finish_text: Text? = none }

// A phrase's or a test's position in its catalog.
pub type PhraseId = Size
pub type TestId = Size

// What's wrong with a line. An *excuse* is a `benign:`, `during:` or `expect:` line.
pub type Mistake =
  | odd_line_break
  | unknown_label
  | no_text
  | invisible(Char)
  | stray_quote
  | trailing_comment
  | noisy_text
  | repeated_phrase
  | orphan_excuse
  | unrelated_context
  | bare_context
  | repeated_finish
  | excuse_after_finish
  | excuse_after_test
  | commented_phrase
  | missing_banner
  | stray_banner
  | nested_banners
  | repeated_test
  | unknown_test
  | test_named_twice

pub type Invalid = line(number: Int, mistake: Mistake) | no_phrases

fn Mistake.message(self) -> Text {
  match self {
    :odd_line_break => "each line has to end with LF or CR LF"
    :unknown_label => "expected critical:, warning:, info:, benign:, during:, expect:, test: or finish:, and then some text"
    :no_text => "there's no text after the colon"
    :invisible(char) => {
      code = Int(char).hex(4).upper_ascii()
      "this text has U+{code}, which is invisible or looks like a space, so retype it"
    }
    :stray_quote =>
      "put the whole text in straight double quotes, and any comment on a line of its own"
    :trailing_comment =>
      "move the comment to a line of its own, or quote the text if the # is part of it"
    :noisy_text => "this text has a NUL or a color code, and those are dropped from logs"
    :repeated_phrase => "this phrase is already in the catalog"
    :orphan_excuse => "a benign context has to come after its phrase"
    :unrelated_context => "this context doesn't contain its phrase, so it could never excuse it"
    :bare_context => "this context is the same as its phrase, so it would excuse every match"
    :repeated_finish => "the catalog already has a finish: line"
    :excuse_after_finish =>
      "a benign context has to come after its phrase, with no finish: line between"
    :excuse_after_test => "a benign context has to come after its phrase, with no test between"
    :commented_phrase =>
      "a commented-out phrase comes before this line, so comment this line out too, or move it"
    :missing_banner => "a test has to be followed by its begin: line, and then its end: line"
    :stray_banner => "begin: and end: can only be the two entries after a test: line"
    :nested_banners => "one of this test's banners contains the other"
    :repeated_test => "the catalog already has a test with this name"
    :unknown_test => "the catalog has no test with this name"
    :test_named_twice => "this phrase already names this test"
  }
}

pub fn Invalid.message(self) -> Text {
  match self {
    :line(number, mistake) => "line {number}: {mistake.message()}"
    :no_phrases => "the catalog has no phrases"
  }
}

// A test whose banners are still to be read.
type Heading { line_number: Int, name: Text, begin: Text? = none }
  claim is_as_it_looks(@name) and if @begin is some(begin) { is_as_it_looks(begin) }

// A `during:` or `expect:` line. Its test may come later, so it's looked up at the end.
data Mention { line_number: Int, phrase: PhraseId, test_name: Text, is_expected: Bool }

// The entries that have been read so far. `excuse_mistake` says why no excuse may come next.
type Parser {
  phrases: List<Phrase> = [],
  tests: List<Test> = [],
  finish_text: Text? = none,
  heading: Heading? = none,
  mentions: List<Mention> = [],
  excuse_mistake: Mistake? = :orphan_excuse,
}
  // Each entry is checked as it's added, so what `parse` claims holds of every entry so far.
  claim is_well_formed(@phrases) and every phrase in @phrases { has_no_slip(phrase) }
  claim are_as_they_look(@phrases, @tests, @finish_text)
  claim if @finish_text is some(text) { not text.is_empty() and noise.cleaned(text) == text }

pub fn parse(source: Str) -> Catalog {
  claim if succeeds {
    not result.phrases.is_empty() and is_well_formed(result.phrases)
  }

  claim if succeeds {
    every phrase in result.phrases { is_switched_on(phrase) }
  }

  // Any line would hold an empty text, so a hung board would pass.
  claim if succeeds and result.finish_text is some(text) {
    not text.is_empty() and noise.cleaned(text) == text
  }

  claim if succeeds {
    are_as_they_look(result.phrases, result.tests, result.finish_text)
  }

  var parser = Parser {}
  for index, line in source.trim_prefix("\u{feff}").lines() {
    parser.add_line(line, index + 1) catch Mistake(mistake) {
      fail Invalid.line(index + 1, mistake)
    }
  }

  parser.into_catalog()
}

fn Parser.add_line(edit self, line: Str, line_number: Int) {
  entry = unicode.trim(line)
  if hides_a_line(entry) { fail Mistake.odd_line_break }
  if entry.is_empty() { return }

  if entry.starts_with("#") {
    if is_commented_phrase(entry) { @excuse_mistake = :commented_phrase }
  } else if @heading is some(heading) {
    @add_banner(heading, entry)
  } else {
    @add_entry(entry, line_number)
  }
}

fn Parser.add_entry(edit self, entry: Str, line_number: Int) {
  (label, some(rest)) = entry.cut(':') else fail Mistake.unknown_label
  match label {
    "benign" => @add_context(rest)
    "during" | "expect" => @add_mention(rest, line_number, is_expected: label == "expect")
    "test" => @add_heading(rest, line_number)
    "begin" | "end" => fail Mistake.stray_banner
    "finish" => @add_finish(rest)
    else => @add_phrase(Severity.from_name(label) else fail Mistake.unknown_label, rest)
  }
}

fn Parser.add_phrase(edit self, severity: Severity, written: Str) {
  text = read_text(written)
  if @phrases.any(phrase => phrase.text == text) { fail Mistake.repeated_phrase }
  @phrases.push(Phrase { text, severity })
  @excuse_mistake = none
}

// Returns the phrase that an excuse would belong to.
fn Parser.current_phrase(self) -> PhraseId {
  if @excuse_mistake is some(mistake) { fail mistake }
  @phrases.size - 1
}

fn Parser.add_context(edit self, written: Str) {
  edit phrase = @phrases[@current_phrase()]
  context = read_text(written)
  if not context.contains(phrase.text) { fail Mistake.unrelated_context }
  if context == phrase.text { fail Mistake.bare_context }
  phrase.benign.push(context)
}

fn Parser.add_mention(edit self, written: Str, line_number: Int, is_expected: Bool) {
  phrase = @current_phrase()
  @mentions.push(Mention { line_number, phrase, test_name: read_text(written), is_expected })
}

fn Parser.add_heading(edit self, written: Str, line_number: Int) {
  name = read_text(written)
  if @tests.any(each => each.name == name) { fail Mistake.repeated_test }
  @heading = Heading { line_number, name }
  @excuse_mistake = :excuse_after_test
}

// The two entries after a heading have to be its `begin:` and then its `end:`.
fn Parser.add_banner(edit self, heading: Heading, entry: Str) {
  label = if heading.begin is none { "begin:" } else { "end:" }
  text = read_text(entry.strip_prefix(label) else fail heading.lacks_a_banner())
  if heading.begin is some(begin) {
    if begin.contains(text) or text.contains(begin) { fail Mistake.nested_banners }
    @tests.push(Test { name: heading.name, begin, end: text })
    @heading = none
  } else {
    @heading = Heading { ..heading, begin: text }
  }
}

// This mistake is reported at the `test:` line, and not at the line that's being read.
fn Heading.lacks_a_banner(self) -> Invalid { :line(@line_number, :missing_banner) }

fn Parser.add_finish(edit self, written: Str) {
  if @finish_text is not none { fail Mistake.repeated_finish }
  @finish_text = read_text(written)
  @excuse_mistake = :excuse_after_finish
}

fn Parser.into_catalog(take self) -> Catalog {
  if @heading is some(heading) { fail heading.lacks_a_banner() }
  link(edit @tests, @mentions)

  // An empty catalog would pass every board.
  if @phrases.is_empty() { fail Invalid.no_phrases }
  prove every phrase in @phrases { is_switched_on(phrase) } by { no_slip_is_enough(phrase) }
  Catalog { phrases: @phrases, tests: @tests, finish_text: @finish_text }
}

// Adds each phrase to the tests that it names.
fn link(edit tests: List<Test>, mentions: [Mention]) {
  for mention in mentions {
    edit named = tests.first_where(each => each.name == mention.test_name)
      else fail Invalid.line(mention.line_number, :unknown_test)
    if named.excuses.has(mention.phrase) {
      fail Invalid.line(mention.line_number, :test_named_twice)
    }

    named.excuses.push(mention.phrase)
    if mention.is_expected { named.expects.push(mention.phrase) }
  }
}

// An editor may show what follows one of these breaks as a line of its own, but it would be read as
// part of a phrase or a comment. Just before a closing quote, a break is kept like any other space.
fn hides_a_line(entry: Str) -> Bool {
  unicode.trim(entry.trim_suffix(`"`)).chars.any(char => {
    char is '\r' | '\u{b}' | '\u{c}' | '\u{85}' | '\u{2028}' | '\u{2029}'
  })
}

// The excuses below such a comment were written for it, and not for the phrase above.
fn is_commented_phrase(comment: Str) -> Bool {
  (_, words) = unicode.split_prefix_where(comment, char => char == '#' or char.is_space())
  Severity.all.any(severity => words.starts_with("{severity.name}:"))
}

// Reads what follows a label's colon. Quotes keep the spaces at a text's ends, and any # in it.
fn read_text(written: Str) -> Str {
  claim if succeeds { is_as_it_looks(result) }

  trimmed = unicode.trim(written)
  quoted = between_quotes(trimmed)
  text = quoted else trimmed

  // This comes first, since a quote with such a character beside it only looks right.
  if text.char_list().first_where(is_invisible) is some(char) { fail Mistake.invisible(char) }
  if quoted is none and has_stray_quote(trimmed) { fail Mistake.stray_quote }
  if quoted is none and has_comment(trimmed) { fail Mistake.trailing_comment }
  if text.is_empty() { fail Mistake.no_text }
  if noise.clean(text) != text.bytes { fail Mistake.noisy_text }
  text
}

fn between_quotes(text: Str) -> Str? { (try text.strip_prefix(`"`)).strip_suffix(`"`) }

fn is_invisible(char: Char) -> Bool {
  char != ' ' and unicode.category(char) is :format | :space_separator
}

fn has_stray_quote(text: Str) -> Bool {
  text.chars.first() is some('"' | '\'' | '“' | '”' | '‘' | '’') or text.count(`"`) % 2 == 1
}

fn has_comment(text: Str) -> Bool {
  chars = text.char_list()
  any at in 1..chars.size { chars[at] == '#' and chars[at - 1].is_space() }
}

// ---- The terms that the claims use ----

// The rules go by a phrase's id, so a text with two ids would be counted twice.
spec fn is_well_formed(phrases: [Phrase]) -> Bool {
  every j, phrase in phrases {
    not phrase.text.is_empty()
      and (every i in 0..j { phrases[i].text != phrase.text })
      and every context in phrase.benign { context.contains(phrase.text) }
  }
}

// A line that has just the phrase counts as a fault, and each context can be found in a log.
spec fn is_switched_on(phrase: Phrase) -> Bool {
  matcher.unexcused_starts(phrase, noise.cleaned(phrase.text)).has(0)
    and every context in phrase.benign { noise.cleaned(context) == context }
}

// A text that's pasted from a document can look like a log's words, and yet not match them.
spec fn is_as_it_looks(text: Str) -> Bool {
  every char in text.char_list() {
    char == ' ' or unicode.category(char) is not :format | :space_separator
  }
}

spec fn are_as_they_look(phrases: [Phrase], tests: [Test], finish_text: Text?) -> Bool {
  (every phrase in phrases {
    is_as_it_looks(phrase.text) and every context in phrase.benign { is_as_it_looks(context) }
  })
    and (every listed in tests {
      is_as_it_looks(listed.name) and is_as_it_looks(listed.begin) and is_as_it_looks(listed.end)
    })
    and if finish_text is some(text) { is_as_it_looks(text) }
}

// What's checked as each entry is read, and is enough to keep its phrase switched on.
spec fn has_no_slip(phrase: Phrase) -> Bool {
  not phrase.text.is_empty()
    and noise.cleaned(phrase.text) == phrase.text
    and every context in phrase.benign {
      context.size > phrase.text.size and noise.cleaned(context) == context
    }
}

proof fn no_slip_is_enough(phrase: Phrase) {
  require has_no_slip(phrase)
  claim is_switched_on(phrase)
}
