import server/scenarios { CommandResult }
import ./command { check_refusal, injection, triage }

// ---- Phrases and contexts ----

test "reads each phrase with its severity and its contexts" {
  source = """
    # Memory
    critical: ECC error
      benign: EINJ: ECC error
      benign: no ECC error found

    warning: link down
    info: "boot #2"
    """

  expect parse(source).phrases == [
    Phrase {
      text: "ECC error",
      severity: :critical,
      benign: ["EINJ: ECC error", "no ECC error found"],
    },
    Phrase { text: "link down", severity: :warning },
    Phrase { text: "boot #2", severity: :info },
  ]
}

expect parse("ECC error") fails Invalid.line(1, :unknown_label)
expect parse("# a\n\nfatal: ECC error") fails Invalid.line(3, :unknown_label)
expect parse("critical:  ") fails Invalid.line(1, :no_text)
expect parse(`critical: ""`) fails Invalid.line(1, :no_text)
expect parse("critical: a\nbenign:") fails Invalid.line(2, :no_text)
expect parse("critical: a\ninfo: a") fails Invalid.line(2, :repeated_phrase)
expect parse("benign: a") fails Invalid.line(1, :orphan_excuse)
expect parse("critical: a\ninfo: b\nbenign: no a") fails Invalid.line(3, :unrelated_context)
expect parse("info: a\nbenign: \"a\"") fails Invalid.line(2, :bare_context)
expect parse("info: a\nbenign: \"a \"").phrases[0].benign == ["a "]
expect parse("# nothing yet\n") fails Invalid.no_phrases

test "a bad catalog stops the run" with scenarios {
  check_refusal("info: a\ncritical:", "line 2: there's no text after the colon")
}

test "a slip in the catalog doesn't silently switch a phrase off" with scenarios {
  (source, message) = each(
    (
      "warning: Link is Down\ncritical: Kernel panic  # always fatal\n",
      "line 2: move the comment to a line of its own, or quote the text if the # is part of it",
    ),
    (
      "critical: Kernel panic\n  benign: Kernel panic\n",
      "line 2: this context is the same as its phrase, so it would excuse every match",
    ),
    (
      "# Boot\nwarning: Link is Down\ncritical: \u{1b}[31mFAILED\n",
      "line 3: this text has a NUL or a color code, and those are dropped from logs",
    ),
  )

  check_refusal(source, message)
}

// These are the characters that mean something in a catalog, and two that don't.
table Mark | text: Str {
  letter   | "a"
  accented | "é"
  colon    | ":"
  hash     | "#"
  quote    | `"`
  single   | "'"
  curly    | "“"
  space    | " "
}

type Marks = List<Mark> where it.size <= 4
data Draft { severity: Severity, marks: Marks, around: List<(Marks, Marks)>, is_quoted: Bool }

fn spelled(marks: [Mark]) -> Text { marks.map(mark => mark.text).join("") }

fn entry_for(label: Str, text: Str, is_quoted: Bool) -> Text {
  needs_quotes = text != text.trim()
    or text.contains(" #")
    or quotation_marks.any(mark => text.starts_with(mark))
    or text.count(`"`) % 2 == 1
  if is_quoted or needs_quotes { "{label}: \"{text}\"\n" } else { "{label}:{text} \r\n" }
}

test "no phrase, severity or context is lost or changed" (first: Draft, rest: List<Draft>) {
  var source = "", expected = List<Phrase>()
  for number, draft in [first] + rest {
    text = "{spelled(draft.marks)}{number}{spelled(draft.marks.reversed())}"
    var benign = draft.around.map(((before, after)) => spelled(before) + text + spelled(after))
    benign.retain(context => context != text)  // Such a context is refused.
    expected.push(Phrase { text, severity: draft.severity, benign })

    source.add("\n # critical: b\n" + entry_for(draft.severity.name, text, draft.is_quoted))
    source.add("\n # not critical: b\n")
    for context in benign { source.add(entry_for("\tbenign", context, draft.is_quoted)) }
  }

  expect parse(source) == Catalog { phrases: expected }
}

// ---- Line breaks ----

test "reads a file that was saved on Windows" {
  expect parse("\u{feff}info: a\r\ninfo: b\r\n").phrases.map(phrase => phrase.text) == ["a", "b"]
}

test "a catalog whose lines end at CR doesn't pass a faulty board" with scenarios {
  source = "critical: ECC error\rwarning: link down\r"
  check_refusal(source, "line 1: each line has to end with LF or CR LF")
}

// All that Unicode counts as the end of a line, and that an editor may show as one.
table Ending          | text: Str {
  lf                  | "\n"
  cr_lf               | "\r\n"
  cr                  | "\r"
  vertical_tab        | "\u{b}"
  form_feed           | "\u{c}"
  next_line           | "\u{85}"
  line_separator      | "\u{2028}"
  paragraph_separator | "\u{2029}"
}

type Row = bare | quoted | comment | blank

test "a catalog is read as an editor shows it, or else refused" (rows: List<(Row, Ending)>) {
  var source = "", expected = List<Text>()
  for number, (row, ending) in rows {
    source.add(match row {
      :bare => "critical: fault {number}"
      :quoted => "critical: \"fault {number}\""
      :comment => "# Part {number}"
      :blank => ""
    })

    source.add(ending.text)
    if row is :bare | :quoted { expected.push("fault {number}") }
  }

  parsed = parse(source) catch _ {
    expect expected.is_empty() or rows.any(((_, ending)) => ending is not :lf | :cr_lf)
    return
  }

  expect parsed.phrases.map(phrase => phrase.text) == expected
}

// ---- Quotes ----

expect parse(`info: " CE "`).phrases[0].text == " CE "
expect parse(`info: ""quoted""`).phrases[0].text == `"quoted"`
expect parse(`info: ""sda" is gone"`).phrases[0].text == `"sda" is gone`
expect parse(`info: """`).phrases[0].text == `"`
expect parse(`info: can't mount "sdb"`).phrases[0].text == `can't mount "sdb"`
expect parse(`info: "sda" is gone`) fails Invalid.line(1, :stray_quote)
expect parse(`info: "`) fails Invalid.line(1, :stray_quote)

test "a slip in quoting doesn't switch a phrase off" with scenarios {
  (source, number) = each(
    ("warning: Link is Down\ncritical: \"Kernel panic\n", 2),
    (`critical: Kernel panic"`, 1),
    (`critical: "Kernel panic"# why`, 1),
    ("critical: 'Kernel panic'", 1),
    ("critical: “Kernel panic”", 1),
    ("critical: Kernel panic\n\nfinish: “Burn-in complete”\n", 3),
  )

  message = "put the whole text in straight double quotes, and any comment on a line of its own"
  check_refusal(source, "line {number}: {message}")
}

test "a text may have quotes in it, and odd spaces around it" with scenarios {
  source = """
    \u{feff}# pasted\u{a0}from a wiki
    critical: ""sda" failed"
    warning: can't mount "sdb"\u{a0}

    """

  stdout = """
    FAIL a.log
      critical  2027-01-06T08:00:00Z  1x  line 2  "sda" failed
      warning   2027-01-06T08:00:00Z  1x  line 1  can't mount "sdb"
      > 2: "sda" failed
      > 1: 2027-01-06T08:00:00 can't mount "sdb"

    1 board: 1 fail, 0 watch, 0 pass

    """

  log = "2027-01-06T08:00:00 can't mount \"sdb\"\n\"sda\" failed\n"
  run = triage(source, [("a.log", log)])
  expect run == CommandResult { exit_code: 1, stdout }
}

// A catalog that uses every label, with each line's text.
const labeled: List<(Text, Text)> = [
  ("critical", "a b"),
  ("benign", "no a b"),
  ("during", "t u"),
  ("warning", "c d"),
  ("expect", "t u"),
  ("info", "e f"),
  ("test", "t u"),
  ("begin", "go on"),
  ("end", "all over"),
  ("finish", "all done"),
]

// Returns that catalog, with one of its texts written another way.
fn rewritten(at: Int, written: Str) -> Text {
  var lines = labeled.map(((label, text)) => "{label}: {text}")
  lines[at] = "{labeled[at].0}: {written}"
  lines.join("\n")
}

fn refusal_of(source: Str) -> Text {
  _ = parse(source) catch e { return e.message() }
  "accepted"
}

const quotation_marks: List<Text> = [`"`, "'", "“", "”", "‘", "’"]

test "however a text is quoted, it's read as the words inside or else refused" {
  at = each(0..labeled.size)
  text = labeled[at].1
  var attempts: List<Text> = ["{text}\"", "\"{text}\"\"."]
  for opening in quotation_marks {
    for closing in quotation_marks + [""] {
      for rest in ["", ".", "# why", " # why"] { attempts.push("{opening}{text}{closing}{rest}") }
    }
  }

  for written in attempts {
    source = rewritten(at, written)
    if written == "\"{text}\"" {
      expect parse(source) == parse(rewritten(at, text))
    } else {
      expect refusal_of(source).starts_with("line {at + 1}: put the whole text in straight double")
    }
  }
}

// ---- A comment after a text ----

expect parse("info: boot #2") fails Invalid.line(1, :trailing_comment)

// README.md warns of these two slips.
expect parse(`info: "a"  # or "b"`).phrases[0].text == `a"  # or "b`
expect parse("info: # to do").phrases[0].text == "# to do"

test "the finish text may be a phrase too, and a # may be part of a phrase" with scenarios {
  source = """
    critical: "CPU #3 stuck"
    critical: #GP fault
    warning: Oops [#1]
    info: Burn-in complete
    finish: Burn-in complete
    """

  stdout = """
    FAIL a.log
      critical  2027-01-06T08:00:00Z  1x  line 1  CPU #3 stuck
      info      2027-01-07T08:00:00Z  1x  line 2  Burn-in complete
      > 1: [2027-01-06 08:00:00] CPU #3 stuck
      > 2: [2027-01-07 08:00:00] Burn-in complete

    1 board: 1 fail, 0 watch, 0 pass

    """

  log = "[2027-01-06 08:00:00] CPU #3 stuck\n[2027-01-07 08:00:00] Burn-in complete\n"
  run = triage(source, [("a.log", log)])
  expect run == CommandResult { exit_code: 1, stdout }
}

// All that Unicode counts as a space, and that doesn't end a line.
const spaces = " \t\u{a0}\u{1680}\u{2000}\u{2007}\u{200a}\u{202f}\u{205f}\u{3000}"

test "a comment never becomes part of a text" (words: Marks, remark: Marks) {
  label = each("critical", "benign", "finish")
  text = each("a{spelled(words)}b", "\"a{spelled(words)}b\"")
  for space in spaces.chars {
    // The period is there because a text that begins and ends with a quote is a quoted text.
    source = "warning: a\n{label}: {text}{space}#{spelled(remark)}."
    if space is ' ' | '\t' {
      expect parse(source) fails Invalid.line(2, _)
    } else {
      expect parse(source) fails Invalid.line(2, :invisible(char)) and char == space
    }
  }
}

// ---- Characters that can't be seen ----

test "spaces of any kind are dropped from around a text, and only plain ones may be quoted" {
  space = each("\u{a0}", "\u{2009}", "\u{3000}")
  expect parse("critical:{space}ECC error{space}").phrases[0].text == "ECC error"
  expect parse("{space}critical: \"ECC \"{space}").phrases[0].text == "ECC "
  expect parse("critical: \"ECC{space}\"") fails Invalid.line(1, :invisible(_))
}

test "a text may have an escape, but not a NUL or a color code" {
  label = each("critical", "benign", "finish")
  quote = each("", `"`)
  for dropped in [
    "\u{0}",
    "\u{1b}[m",
    "\u{1b}[1;31m",
    "\u{1b}[3\u{0}1m",
    "\u{1b}[38:5:1m",
    "\u{1b}[K",
    "\u{1b}(B",
  ] {
    expect parse("info: a\n{label}: {quote}a{dropped}{quote}") fails Invalid.line(2, :noisy_text)
  }

  expect parse("info: a\n{label}: {quote}a\u{1b}[2J\u{1b}[2K\u{1b}[31{quote}\n# \u{1b}[m") succeeds
}

test "an invisible character doesn't switch a phrase off" with scenarios {
  (source, code) = each(
    ("critical: \"Kernel\u{a0}panic\u{200b}\"\n", "U+00A0"),
    ("critical: Ker\u{ad}nel panic\n", "U+00AD"),
    ("critical: Kernel panic\u{200b}\n", "U+200B"),
  )

  check_refusal(
    source,
    "line 1: this text has {code}, which is invisible or looks like a space, so retype it",
  )
}

// Returns the characters in one of Unicode's general categories.
fn chars_in(category: Str) -> List<Char> {
  var chars = List<Char>()
  for ends in (unicode.category_ranges(category) else panic("it's a category")).chunks(2) {
    for code in ends[0]..=ends[1] {
      chars.push(Char.of(u32(code)) else panic("it's a character"))
    }
  }

  chars
}

test "a text with any format character or odd space is refused, and the first is named" {
  at = each(0..labeled.size)
  text = labeled[at].1
  for char in chars_in("Cf") + chars_in("Zs") {
    if char == ' ' { continue }
    message = "line {at + 1}: this text has U+{Int(char).hex(4).upper_ascii()},"
    for written in ["{text}{char}.\u{2060}", "\"{char}{text}\"", "\"{text}{char}\""] {
      expect refusal_of(rewritten(at, written)).starts_with(message)
    }
  }
}

test "a format character isn't dropped from a text's ends, as a space is" {
  written = each("\u{200b}a", "a\u{200b}", "\"a\"\u{200b}", "\u{a0}a\u{200b}\u{a0}")
  expect refusal_of("info: {written}").starts_with("line 1: this text has U+200B,")
}

test "a text may have a tab or any script, and a comment may have any character" {
  text = "a\tb °C e\u{301} 内存"
  expect parse("#\u{feff}\u{ad}\u{a0}.\ninfo: {text}").phrases[0].text == text
}

// ---- The finish: line ----

test "a finish: line may come anywhere that doesn't part a context from its phrase" {
  entries: List<Text> = ["info: a", "benign: no a", "info: b", "benign: no b"]
  at = each(0, 2, 4)
  source = (entries[..at] + ["finish: done"] + entries[at..]).join("\n")
  expect parse(source) == Catalog { ..parse(entries.join("\n")), finish_text: "done" }
}

expect parse("info: a\nfinish: \" done \"").finish_text == " done "
expect parse("info: a\nfinish:") fails Invalid.line(2, :no_text)
expect parse("finish: a\ninfo: b\nfinish: a") fails Invalid.line(3, :repeated_finish)

expect parse("info: a\nfinish: b\n\n# c\nbenign: no a b") fails Invalid.line(
  5,
  :excuse_after_finish,
)

expect parse("finish: a\nbenign: no a") fails Invalid.line(2, :excuse_after_finish)
expect parse("finish: a") fails Invalid.no_phrases

test "a context can't follow the finish: line" with scenarios {
  check_refusal(
    "critical: Kernel panic\nfinish: Burn-in complete\n  benign: no Kernel panic\n",
    "line 3: a benign context has to come after its phrase, with no finish: line between",
  )
}

// ---- Deliberate tests ----

const one_test = "test: t\nbegin: go\nend: stop\n"

test "a phrase may name several tests, from anywhere in the catalog" {
  source = """
    test: first
      # Comments and blank lines aren't entries.

      begin: go
      end: stop
    info: a
      expect: last
      benign: no a
      during: first
    test: unnamed
      begin: go
      end: a
    info: b
      during: last
    finish: done
    test: last
      begin: stop
      end: go
    """

  expect parse(source) == Catalog {
    phrases: [
      Phrase { text: "a", severity: :info, benign: ["no a"] },
      Phrase { text: "b", severity: :info },
    ],
    tests: [
      Test { name: "first", begin: "go", end: "stop", excuses: [0] },
      Test { name: "unnamed", begin: "go", end: "a" },
      Test { name: "last", begin: "stop", end: "go", excuses: [0, 1], expects: [0] },
    ],
    finish_text: "done",
  }
}

test "a test's five texts are read as a phrase's is" {
  source =
    "info: a\nduring: \" #1\"\ninfo: b\nexpect:\" #1\"\ntest: \" #1\"\nbegin: \" go\"\nend: stop "
  expect parse(source).tests
    == [Test { name: " #1", begin: " go", end: "stop", excuses: [0, 1], expects: [1] }]

  (text, expected) =
    each(("", Mistake.no_text), ("x # y", :trailing_comment), ("x\u{1b}[m", :noisy_text))
  for at in 1..source.lines().size {
    if source.lines()[at].starts_with("info") { continue }
    var lines = source.lines().map(line => "{line}")
    lines[at] = "{lines[at].cut(':').0}: {text}"
    expect parse(lines.join("\n")) fails Invalid.line(number, mistake)
      and number == at + 1
      and mistake == expected
  }
}

test "a test without both banners, in order, is refused at its own line" {
  rest = each(
    "",
    "begin: go",
    "end: stop",
    "end: stop\nbegin: go",
    "begin: go\nbegin: stop",
    "begin: go\nfinish: done\nend: stop",
    "info: b\nbegin: go\nend: stop",
    "test: u\nbegin: go\nend: stop",
  )

  expect parse("info: a\ntest: t\n{rest}") fails Invalid.line(2, :missing_banner)
}

test "a finish: line can't come between a test's banners" with scenarios {
  source = """
    critical: Kernel panic
    test: Loopback
      begin: LB start
    finish: Burn-in complete
      end: LB done

    """

  message = "a test has to be followed by its begin: line, and then its end: line"
  check_refusal(source, "line 2: {message}")
}

test "a banner anywhere else is refused" {
  label = each("begin", "end")
  expect parse("{label}: go\ninfo: a") fails Invalid.line(1, :stray_banner)
  expect parse("info: a\n{label}: go") fails Invalid.line(2, :stray_banner)
  expect parse("{one_test}{label}: again\ninfo: a") fails Invalid.line(4, :stray_banner)
}

test "neither of a test's banners may contain the other" {
  (begin, end) = each(("go", "go"), ("go", "ago."), ("ago.", "go"))
  expect parse("test: t\nbegin: {begin}\nend: {end}\ninfo: a") fails Invalid.line(
    3,
    :nested_banners,
  )
}

test "a phrase has to name a known test, and only once" {
  (first, second) = (each("during", "expect"), each("during", "expect"))
  expect parse("info: a\n{first}: T\n{one_test}") fails Invalid.line(2, :unknown_test)
  expect parse("info: a\n{first}: t\n{second}: t\n{one_test}") fails Invalid.line(
    3,
    :test_named_twice,
  )
}

test "during: and expect: go only where benign: may" {
  entry = each("benign: no a", "during: t", "expect: t")
  expect parse("{entry}\ninfo: a\n{one_test}") fails Invalid.line(1, :orphan_excuse)
  expect parse("info: a\n{one_test}{entry}") fails Invalid.line(5, :excuse_after_test)
  expect parse("{one_test}info: a\nfinish: b\n{entry}") fails Invalid.line(6, :excuse_after_finish)
}

expect parse("{one_test}info: a\ntest: t\nbegin: b\nend: c") fails Invalid.line(5, :repeated_test)
expect parse(one_test) fails Invalid.no_phrases

test "a mistake in a test, or in naming one, is refused with its line" with scenarios {
  (source, message) = each(
    (
      "{injection}critical: ECC error\n  during: ECC injetcion\nwarning: Link is Down\n",
      "line 5: the catalog has no test with this name",
    ),
    (
      "critical: ECC error\n{injection}  expect: ECC injection\n",
      "line 5: a benign context has to come after its phrase, with no test between",
    ),
    (
      "test: ECC injection\n  begin: EINJ test\n  end: EINJ test done\n"
        + "critical: ECC error\n  during: ECC injection\n",
      "line 3: one of this test's banners contains the other",
    ),
  )

  check_refusal(source, message)
}

// ---- Commented-out phrases ----

test "only a comment that begins as a phrase does parts an excuse from its phrase" {
  entry = each("benign: no a", "during: t", "expect: t")
  expect parse("{one_test}info: a\n#info:\n# b\n{entry}") fails Invalid.line(7, :commented_phrase)
  for comment in ["#", "# info", "# info : b", "# Info: b", "# finish: b", "# benign: info: a"] {
    expect parse("{one_test}info: a\n{comment}\n{entry}") == parse("{one_test}info: a\n{entry}")
  }
}

const loopback = "test: Loopback\n  begin: LB start\n  end: LB done\n"

test "commenting out a phrase doesn't give its tests to the one above" with scenarios {
  source = "{loopback}critical: Kernel panic\n# warning: Link is Down\n\n  during: Loopback\n"
  message =
    "a commented-out phrase comes before this line, so comment this line out too, or move it"
  check_refusal(source, "line 7: {message}")
}

test "a phrase may be commented out along with its tests, and other comments may stay"
    with scenarios {
  entries = """
    critical: Kernel panic
    # warning: Link is Down
    #   during: Loopback
    warning: ECC error
      # The loopback test upsets memory
      during: Loopback

    """

  stdout = """
    FAIL a.log
      note: tests excused 1x ECC error
      critical  2027-01-06T08:00:00Z  1x  line 3  Kernel panic
      > 3: Kernel panic

    1 board: 1 fail, 0 watch, 0 pass

    """

  log = "2027-01-06T08:00:00 LB start\nLink is Down\nKernel panic\nECC error\nLB done\n"
  run = triage(loopback + entries, [("a.log", log)])
  expect run == CommandResult { exit_code: 1, stdout }
}

// What may follow a phrase's line.
type Follower = benign | during | expected | remark | empty
type Followers = List<Follower> where it.size <= 3
type Blocks = List<(Severity, Followers)> where it.size <= 4

// Each phrase contains those above it, so any of them would accept its contexts and its tests.
fn block_lines(number: Int, severity: Severity, followers: [Follower]) -> List<Text> {
  text = "x".repeat(number + 1)
  var lines: List<Text> = ["{severity.name}: {text}"]
  for at, follower in followers {
    lines.push(match follower {
      :benign => "benign: no {text}"
      :during => "during: t{at}"
      :expected => "expect: t{at}"
      :remark => "# Not {severity.name}: {text}"
      :empty => ""
    })
  }

  lines
}

const three_tests = ["t0", "t1", "t2"].map(name => "test: {name}\nbegin: go\nend: stop\n").join("")

test "commenting out a phrase is the same as deleting it, unless it leaves an excuse behind" (
  blocks: Blocks,
) {
  var lines: List<Text> = ["critical: first"], phrases = List<(Int, Followers)>()
  for number, (severity, followers) in blocks {
    phrases.push((lines.size, followers))
    lines.append(block_lines(number, severity, followers))
  }

  for (at, followers) in phrases {
    deleted = (lines[..at] + lines[at + 1 + followers.size..]).join("\n")
    excuse = followers.find_where(follower => follower is not :remark | :empty)
    for marker in ["#", "# ", " ## #\t"] + spaces.char_list().map(space => "#{space}") {
      source = (lines[..at] + [marker + lines[at]] + lines[at + 1..]).join("\n")
      if excuse is some(below) {
        expect parse("{source}\n{three_tests}") fails Invalid.line(number, _)
          and number == at + below + 2
      } else {
        expect parse("{source}\n{three_tests}") == parse("{deleted}\n{three_tests}")
      }
    }
  }
}
