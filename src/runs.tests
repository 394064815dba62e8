const tests: List<Test> = [
  Test { name: "round", begin: "(", end: ")" },
  Test { name: "square", begin: "[", end: "]" },
]

// Returns the text of each run, and each test's name, broken begins and first broken line.
fn paired(log: Str) -> (List<Text>, List<(Text, Int, Int)>) {
  var pairing = Pairing(), texts = List<Text>(), offset = 0
  for index, line in log.lines() {
    var banners = List<Banner>()
    for start, byte in line.bytes {
      at = "()[]".find(byte) else continue
      banners.push(Banner { test: at / 2, is_begin: at % 2 == 0, start, end: start + 1 })
    }

    for run in pairing.add_line(banners, offset, index + 1) { texts.push(log[run.start..run.end]) }
    offset += line.size + 1
  }

  lapses = pairing.lapses(tests)
  (texts, lapses.map(lapse => (lapse.test_name, lapse.count.times, lapse.count.first_line)))
}

expect paired("no banners") == ([], [])
expect paired("a(b)c\n(d\ne)") == (["(b)", "(d\ne)"], [])

test "an end with no begin just before it does nothing" { expect paired(")(a)b)") == (["(a)"], []) }

test "a begin is broken unless its test's next banner is an end" {
  expect paired("\n(a") == ([], [("round", 1, 2)])
  expect paired("(a\n(b)") == (["(b)"], [("round", 1, 1)])
  expect paired("(a)\n[\n((\n(b)\n(") == (["(a)", "(b)"], [("round", 3, 3), ("square", 1, 2)])
}

test "two tests' runs may nest or overlap" {
  expect paired("([a])") == (["[a]", "([a])"], [])
  expect paired("([a)]") == (["([a)", "[a)]"], [])
}
