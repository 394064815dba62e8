import random
import server/scenarios { CommandResult }
import ./command { faults, triage }
import ./encodings

// In these cases, ^ stands for ESC and ~ for NUL.
fn left_of(line: Str) -> Text {
  left = clean(line.replace("^", "\u{1b}").replace("~", "\u{0}"))
  left.utf8_lossy().replace("\u{1b}", "^")
}

expect left_of("~a~~b~") == "ab"
expect left_of("^[m^[0;1;31ma^[;m") == "a"
expect left_of("^~[~3~1~mm") == "m"
expect left_of("^[38:5:1m^[Ka^(B^[:mKB") == "aKB"
expect left_of("^~[~K^~(~B") == ""

test "other escapes and unfinished codes stay" {
  line = each(
    "^",
    "^[",
    "^[31",
    "^[2Jm",
    "^[?25m",
    "^[38:5",
    "^[31M",
    "^[ 1m",
    "^31m",
    "[31m",
    "^[2K",
    "^[0K",
    "^[;K",
    "^[k",
    "^[B",
    "^(",
    "^(0",
    "^(K",
    "^(m",
    "^)B",
  )
  expect left_of(line) == line
  expect left_of("{line}^[0m") == line
}

test "a code that's only whole once another is dropped stays" {
  expect left_of(each("^^[0m[31m", "^[3^[0m1m")) == "^[31m"
  expect left_of("^[^[KK^(^(BB") == "^[K^(B"
}

test "a color code or a NUL doesn't hide a fault, and an unfinished code stays" with scenarios {
  stdout = """
    FAIL a.log
      critical  2027-01-06T08:00:07Z  1x  line 2  [FAILED] Failed to start
      > 2: [2027-01-06 08:00:07] [FAILED] Failed to start Memory stress

    FAIL b.log
      critical  2027-01-06T09:30:00Z  1x  line 1  Kernel panic
      > 1: [2027-01-06 09:30:00] Kernel panic - not syncing

    FAIL c.log
      critical  2027-01-06T10:00:00Z  1x  line 1  Kernel panic
      > 1: [2027-01-06 10:00:00] \u{fffd}[1;3Kernel panic

    3 boards: 3 fail, 0 watch, 0 pass

    """

  source = "critical: [FAILED] Failed to start\ncritical: Kernel panic\n"
  a_log = """
    [2027-01-06 08:00:00] Booting
    [2027-01-06 08:00:07] [\u{1b}[0;1;31mFAILED\u{1b}[0m] Failed to start Memory stress

    """

  b_log = "[2027-01-06 09:30:00] Kernel\u{0} panic - not syncing\n"
  c_log = "[2027-01-06 10:00:00] \u{1b}[1;3Kernel panic\n"
  run = triage(source, [("a.log", a_log), ("b.log", b_log), ("c.log", c_log)])
  expect run == CommandResult { exit_code: 1, stdout }
}

test "a color code doesn't hide a context or a time, or keep a log from being blank"
    with scenarios {
  source = """
    critical: Uncorrectable ECC error
      benign: EINJ test: Uncorrectable ECC error
    warning: Link is Down
    """

  stdout = """
    WATCH b.log
      warning  2027-01-06T08:00:00Z  1x  line 1  Link is Down
      warning  2027-01-06T09:00:00Z  1x  line 2  Link is Down
      > 1: [2027-01-06 08:00:00] eth0: Link is Down

    WATCH c.log
      note: the log is blank

    PASS a.log

    3 boards: 0 fail, 2 watch, 1 pass

    """

  a_log = "[2027-01-06 08:00:00] \u{1b}[33mEINJ test\u{1b}[m: Uncorrectable ECC error\n"
  b_log = """
    [2027-01-06 08:00:00] eth0: Link is Down
    \u{1b}[32m[2027-01-06 09:00:00]\u{1b}[0m eth0: Link is \u{1b}[3\u{0}1mDown

    """

  run = triage(source, [("a.log", a_log), ("b.log", b_log), ("c.log", "\u{1b}[0m\n\u{1b}[0m\n")])
  expect run == CommandResult { stdout }
}

test "grep's colors, a code with colons and a reset don't hide a fault" with scenarios {
  stdout = """
    FAIL grep.log
      critical  2027-01-06T08:00:00Z  1x  line 1  Kernel panic
      > 1: 2027-01-06T08:00:00 Kernel panic

    FAIL colon.log
      critical  2027-01-06T08:00:00Z  1x  line 1  Kernel panic
      > 1: 2027-01-06T08:00:00 Kernel panic

    FAIL reset.log
      critical  2027-01-06T08:00:00Z  1x  line 1  Kernel panic
      > 1: 2027-01-06T08:00:00 Kernel panic

    FAIL other.log
      critical  2027-01-06T08:00:00Z  1x  line 1  Kernel panic
      > 1: 2027-01-06T08:00:00 Kernel panic\u{fffd}[2K!

    4 boards: 4 fail, 0 watch, 0 pass

    """

  run = triage("critical: Kernel panic\n", [
    ("grep.log", "2027-01-06T08:00:00 \u{1b}[01;31m\u{1b}[KKernel\u{1b}[m\u{1b}[K panic\n"),
    ("colon.log", "2027-01-06T08:00:00 \u{1b}[38:5:1mKernel\u{1b}[0;38:5:185m panic\n"),
    ("reset.log", "2027-01-06T08:00:00 Kernel\u{1b}[m\u{1b}(\u{0}B panic\n"),
    ("other.log", "2027-01-06T08:00:00 Kernel panic\u{1b}[2K!\n"),
  ])
  expect run == CommandResult { exit_code: 1, stdout }
}

// Expects the same result for both logs, unless the noise makes one look like wide text.
fn check_same_report(plain: Str, noisy: Str) {
  run = triage(faults, [("odd", noisy)])
  if encodings.detect(noisy) is :utf16 | :utf32 {
    expect run.exit_code == 2 and run.stdout.starts_with("ERROR odd\n")
  } else {
    expect run == triage(faults, [("odd", plain)])
  }
}

// Puts NULs and color codes at random places in a line, and NULs in those codes too.
fn with_noise(line: Str, edit rng: random.Rng) -> Text {
  var noisy = ""
  for char in line.chars { noisy.add("{some_noise(edit rng)}{char}") }
  noisy + some_noise(edit rng)
}

fn some_noise(edit rng: random.Rng) -> Text {
  var noise = ""
  while rng.below(4) == 0 {
    parameters = List.filled_by(rng.below(6), _ => "{Char("0123456789;:"[rng.below(12)])}")
    code: Text = match rng.below(6) {
      0 | 1 => "\u{0}"
      2 => "\u{1b}[K"
      3 => "\u{1b}(B"
      else => "\u{1b}[{parameters.join("")}m"
    }

    for char in code.chars {
      noise.add(if rng.below(8) == 0 { "\u{0}{char}" } else { "{char}" })
    }
  }

  noise
}

// The last few look like parts of a color code, or make a line too long to quote whole.
const words: List<Text> = [
  "ECC error",
  "injected ",
  "link down",
  "reboot",
  " ",
  "\r",
  "[",
  "1;3",
  "m",
  "K",
  "(B",
  "é".repeat(45),
]

test "NULs and color codes never change the report" (seed: u32) with scenarios {
  var rng = random.new(seed), plain = "", noisy = ""
  for _ in 0..rng.below(6) {
    stamp = if rng.below(2) == 0 { "[2027-01-06 08:0{rng.below(10)}:00.5+01:00]" } else { "" }
    line = stamp + List.filled_by(rng.below(6), _ => words[rng.below(words.size)]).join("")
    ending = if line.ends_with("\r") or rng.below(2) == 0 { "\r\n" } else { "\n" }
    plain.add(line + ending)
    noisy.add(with_noise(line, edit rng) + ending)
  }

  check_same_report(plain, noisy)
}

// Random noise is seldom regular enough to look like UTF-16.
test "a log with a NUL after each character is still refused as wide text" with scenarios {
  noisy = "ECC error".char_list().map(char => "{char}\u{0}").join("")
  expect encodings.detect(noisy) == :utf16
  check_same_report("ECC error", noisy)
}
