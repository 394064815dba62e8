// In these cases, ^ stands for ESC and ~ for NUL.
fn left_of(line: Str) -> Text {
  left = clean(line.replace("^", "\u{1b}").replace("~", "\u{0}"))
  left.utf8_lossy().replace("\u{1b}", "^")
}

expect left_of("~a~~b~") == "ab"
expect left_of("^[m^[0;1;31ma^[;m") == "a"
expect left_of("^~[~3~1~mm") == "m"
expect left_of("^[38:5:1m^[Ka^(B^[:mKB") == "aKB"
expect left_of("^~[~K^~(~B") == ""

test "other escapes and unfinished codes stay" {
  line = each(
    "^",
    "^[",
    "^[31",
    "^[2Jm",
    "^[?25m",
    "^[38:5",
    "^[31M",
    "^[ 1m",
    "^31m",
    "[31m",
    "^[2K",
    "^[0K",
    "^[;K",
    "^[k",
    "^[B",
    "^(",
    "^(0",
    "^(K",
    "^(m",
    "^)B",
  )
  expect left_of(line) == line
  expect left_of("{line}^[0m") == line
}

test "a code that's only whole once another is dropped stays" {
  expect left_of(each("^^[0m[31m", "^[3^[0m1m")) == "^[31m"
  expect left_of("^[^[KK^(^(BB") == "^[K^(B"
}
