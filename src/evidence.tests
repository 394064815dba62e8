const source = "info: a\nwarning: b\nwarning: c\nwarning: d\nwarning: e\ncritical: f"

// Takes the phrase and the line of each finding, and returns the lines that are chosen.
fn chosen_lines(found: [(PhraseId, Int)]) -> List<Int> {
  listed = found.map(((phrase, line_number)) => {
    Finding { phrase, start: 0s, line_number, quote: "", count: 1 }
  })

  choose(listed, catalog.parse(source).phrases).map(finding => finding.line_number)
}

test "the five worst lines are chosen" {
  expect chosen_lines([(0, 1), (4, 2), (3, 3), (2, 4), (1, 5), (5, 6)]) == [6, 2, 3, 4, 5]
}

test "a phrase or a line is only shown once" {
  expect chosen_lines([(1, 1), (1, 2), (0, 3)]) == [1, 3]
  expect chosen_lines([(1, 1), (5, 1), (1, 2)]) == [1]
}

test "two faults that are far apart in one line are both shown" {
  first = Finding { phrase: 1, start: 0s, line_number: 1, quote: "b...", count: 1 }
  second = Finding { ..first, phrase: 2, quote: "...c" }
  expect choose([first, second], catalog.parse(source).phrases) == [first, second]
}

expect chosen_lines([]) == []
expect quote("  an\tECC error\r", 5, 14) == "an ECC error"
expect quote(concat(["\u{1b}[2J", [0xff], "hot"]), 5, 8) == "\u{fffd}[2J\u{fffd}hot"

test "a long line is cut around the match, between characters" {
  side = "€".repeat(200)
  kept = "€".repeat(33)
  expect quote("{side}hot{side}", 600, 603) == "...{kept}hot{kept}..."
}

test "a quote shows its match, whatever is around it" (before: List<u8>, after: List<u8>) {
  start = before.size * 20
  line = concat([List.filled(20, before).join([]), "hot", List.filled(20, after).join([])])
  expect quote(line, start, start + 3).contains("hot")
}
