# Burn-in console triage

A factory burns in each server board for a day, and keeps the log of its console. `triage` is for
the test engineer who has to go through a rack of those logs in the morning, and decide which boards
can be shipped.

You give it a catalog of the phrases that mean a fault, and one log for each board. It ignores the
matches that your catalog says are harmless, collapses a fault's repeats into one finding, and gives
each board a verdict of pass, watch or fail, with up to five lines of its log as evidence.

Before you rely on a pass, read [How a bad board can still pass](#how-a-bad-board-can-still-pass).

## Triaging a rack
The folder example/ has a small catalog, and the logs of a rack of three boards. From the top of
this project, build the tool once:

    $ stet release -o out/triage

Then give it the catalog and the rack's logs:

    $ out/triage --catalog example/faults.txt example/rack1/*.log
    FAIL example/rack1/SN1002.log
      note: burn-in didn't finish
      critical  2027-01-06T14:20:09Z  1x  line 7  Uncorrectable ECC error
      warning   2027-01-06T14:02:10Z  3x  line 3  Corrected ECC error
      warning   2027-01-06T14:20:03Z  1x  line 6  Corrected ECC error
      > 7: [2027-01-06 14:20:09] Uncorrectable ECC error on DIMM B2
      > 3: [2027-01-06 14:02:10] Corrected ECC error on DIMM B2

    WATCH example/rack1/SN1003.log
      warning  2027-01-06T22:41:17Z  1x  line 2  Link is Down
      > 2: [2027-01-06 22:41:17] eth1: Link is Down

    PASS example/rack1/SN1001.log
      info  2027-01-06T08:00:00Z  1x  line 1  Power cycle
      > 1: [2027-01-06 08:00:00] Power cycle 1 of 1

    3 boards: 1 fail, 1 watch, 1 pass

The worst boards come first. Below each board's verdict are any notes, and then a row for each
finding, with its severity, start, count, first line and phrase. The lines that begin with `>` are
the evidence. Here SN1002 fails for an uncorrectable error, and SN1003 is on watch for a link that
went down. SN1001 logged both of those too, but only in contexts that the catalog calls benign.

- A board **fails** if it has a critical finding.
- Otherwise it's on **watch** if it has a warning, its log is blank, a deliberate test didn't end or
  didn't cause the fault that it should, or its burn-in didn't finish.
- Any other board **passes**.

A log that can't be read is listed as `ERROR`, and its board gets no verdict.

The exit code is 0 if no board fails and 1 if one does. It's 2 for a bad option, a bad catalog or a
log that can't be read, even if a board failed too, and 3 if the report couldn't be written. A
closed pipe, as after `| head`, ends it with 141.

### Repeats
A match that's less than a window from its phrase's previous match joins that one's finding, so a
**storm**, which is a fault that never lets up, is one row. Ignored matches play no part. If a
finding's latest time is a window or more after its start, its row ends with that time:

      warning  2027-01-06T00:00:00Z  4320x  line 1  Corrected ECC error (until 2027-01-06T23:59:40Z)

`--window` sets how long a pause ends a finding, such as `30s` or `1h`. The default is `5m`. If the
clock jumps back to less than a window from the start of an earlier finding, a match that would
start a new one joins that one instead.

## The catalog
The catalog is a text file with one entry on each line:

    # A comment
    critical: Uncorrectable ECC error
      benign: EINJ test: Uncorrectable ECC error
    warning: " CE "
    info: Power cycle
    finish: Burn-in complete

Each phrase is `critical`, `warning` or `info`, and is followed by its benign contexts, if it has
any. A context is a longer piece of the same log line, so it has to contain its phrase and more. A
match of the phrase is ignored if it lies wholly inside a match of the context. Both are matched
exactly as written, including case.

One `finish:` line may give a text that a whole burn-in prints. It's read and matched as a phrase
is, anywhere in the log, but makes no finding. A board whose log lacks it gets the note
`burn-in didn't finish`, and can't pass.

### Quotes and comments
A text is quoted when it's between two straight double quotes, which keep the spaces at its ends.
Any other text is refused if it begins with one of `" ' “ ” ‘ ’`, or has an odd number of `"`. So
`can't mount "sdb"` needs no quotes, and `"sda" failed` is written `""sda" failed"`.

A comment needs a line of its own. A text with a `#` after a space is refused unless it's quoted, as
in `"CPU #3 stuck"`, though `#GP fault` and `Oops [#1]` need no quotes. A text that holds a NUL or a
color code is refused too, since those are dropped from logs.

So is a text, quoted or not, that holds a format character (Unicode's category Cf), such as a soft
hyphen or a zero-width space, or a space of category Zs other than the plain one, such as a no-break
space. The message names the first, as in `U+00A0`. Tabs are allowed, and comments may hold these.

To comment out a phrase, comment out its `benign:`, `during:` and `expect:` lines too. One of those
is refused if a commented-out phrase lies between it and its phrase. That's a comment that begins
with `critical:`, `warning:` or `info:`, after any mix of `#`s and spaces.

### Deliberate tests
A burn-in may cause a fault on purpose, to see that the board reports it. The catalog can describe
such a test by the banners that it prints when it begins and ends:

    test: ECC injection
      begin: EINJ start
      end: EINJ done
    critical: ECC error
      expect: ECC injection
    warning: Link is Down
      during: ECC injection

The two entries after a `test:` are its banners, `begin:` and then `end:`, and neither may contain
the other. `during:` and `expect:` go wherever `benign:` may, and name a test from anywhere in the
catalog. A phrase may name several tests, once each. All five texts are read as a phrase's is.

Banners are matched as phrases are, but make no finding. A begin whose test's next banner is an end
makes a **run**, from the begin's first character to the end's last, on one line or many. Any other
begin is **broken** and excuses nothing, and any other end does nothing. Tests are independent: they
may share banners, and their runs may nest or overlap.

A match is ignored if it lies wholly inside a run of a test that its phrase names. `expect:` also
says that each run has to hold a whole match of the phrase, even if something else excuses it too.
A run without one is a **miss**. The report has a note for each of these, in this order:

      note: ECC injection didn't end, 2x from line 5
      note: ECC injection didn't cause ECC error, 1x from line 9
      note: tests excused 3x Link is Down

The first two count broken begins and misses, and give the line of the first such begin. Either
keeps the board from passing. The third counts the matches that a run excuses and no `benign:` line
does, and changes no verdict.

## The logs
Logs have to be plain text, and the common kinds of compressed and wide text are refused. A line
ends at LF or CR LF. So a log whose lines end in a lone CR is one line, with one time.

Every NUL is dropped from a line, and then, in one pass, every color code: ESC, `[`, any number of
digits, semicolons and colons, and `m`. Exactly `ESC[K` and `ESC(B` count as color codes too. What's
left is the line for every purpose, including the evidence.

A log is **blank** if, apart from color codes, it has no visible ASCII character, `!` to `~`. That
includes a log that's wholly in another script. A blank log can't pass, and any findings in it are
still reported.

A line may begin with a time, such as `[2027-01-06 08:00:00]` or `2027-01-06T08:00:00.25+01:00`. A
time without an offset is taken as UTC, which the report is in too. A line without a time takes the
one before it, or else the log's first. If a log has no times, each phrase gets at most one finding.

Only ISO 8601 times are read, and a time needs its dashes, colons and seconds. So `20270106T080000Z`
and `2027-01-06T08:00Z` aren't read, and nor are syslog's `Jan  6 08:00:00`, the kernel's seconds
since boot, or an offset after a space, as in `08:00:00 +0100`. That changes which repeats collapse
and the times that are shown, but never a verdict or a phrase's total.

## How a bad board can still pass
The tool only knows what the catalog tells it and what the log shows. In each of these cases, a
faulty board can get PASS with no note of the cause.

**The burn-in didn't really finish.**
- Without a `finish:` line, a board that hangs passes, since it prints no fault. So does noise that
  has even one visible character, and any file that isn't recognized as compressed or wide text. So
  give every catalog a `finish:` line.
- An earlier finish text covers a retest that was appended to the same log and then hung. To put
  that board on watch, add a `test:` whose banners are the burn-in's start and finish:

      test: Burn-in
        begin: Burn-in started
        end: Burn-in complete

- A command that the console echoes counts for any banners, phrases and finish text in it. So a
  board that hangs just after `# ./burn.sh && echo "Burn-in complete"` passes, and one echoed line
  can be a whole run that meets `expect:`, though nothing was injected.

**A deliberate test didn't really run, or didn't end.**
- A test that never begins gets no note, even if a phrase names it in `expect:`.
- When tests share an end banner, a later test can close one that crashed. The crashed test then has
  one long run, which excuses its phrases all the way to that end, and it gets no `didn't end` note.
  To avoid that, give each test an end banner of its own.

**The fault is in the log, but isn't found.**
- Only NULs and color codes are dropped from a line. Anything else in the middle of a phrase hides
  it, such as XON, XOFF, backspaces, an unfinished color code or another escape like `ESC[2K`. So
  does the break in a line that the console wrapped.
- A phrase that isn't ASCII is only found in a log that's in UTF-8.
- A log that's overwritten in place while it's read is judged as a mix of both versions, which may
  lack a fault that each of them has.

**A slip in the catalog switches a phrase off.**
- `critical: "Kernel panic"  # or "oops"` begins and ends with a quote, so it's one long phrase that
  never matches. In `critical: # to do`, the comment is the phrase.
- A single or curly quote that isn't at the start is part of the text, even in `Kernel panic”`.
- An invisible character that's in neither Cf nor Zs, such as U+FE0F, is part of the text too.

## What's proved, and what's tested
Stet's prover checks each statement under "Proved" for every possible input. The rest is only
tested, on examples and on generated input.

### Proved
**A board gets the right verdict.**
- It fails exactly when it has a critical finding, which is when its log has a match of a critical
  phrase that isn't ignored.
- It passes exactly when all its findings are `info`, its log isn't blank, no begin is broken, no
  run is a miss, and its log holds the finish text, if the catalog has one.
- Its log is called blank exactly when it has no visible ASCII character apart from color codes. A
  file with no such character at all never passes.
- It gets no verdict if a read of its log fails, or if the log is recognized as compressed or wide
  text.
- It's judged by all the phrases, the tests and the finish text that were read from your catalog.

**No fault is lost or counted twice.**
- A match is ignored exactly when it lies wholly inside one of its own phrase's benign contexts, or
  inside a run of a test that its phrase names. A broken begin excuses nothing, and nor does a test
  whose end banner is never printed.
- The counts on a board's findings for a phrase add up to the matches that aren't ignored, whatever
  bytes the log holds and however long its lines are. If you add the matches that tests excused, you
  get what they would count if the catalog had no tests.
- NULs and color codes are dropped from a line before it's searched, and nothing else is. If a line
  has no ESC of its own, it's left the same wherever they're put in it.

**Repeats collapse by the rule.**
- A board's findings for one phrase start at least a window apart, even if the clock jumps about.
- When one match is counted, it joins the finding of its phrase's previous match if that's less than
  a window away. Otherwise it starts a finding, unless that would be less than a window from
  another's start. Joining a finding never moves its start or its line, and the finding keeps its
  latest time once that's a window or more after the start.

**The report says what was found.**
- Each log that you name is in the report once, whatever happened to the others, and each board is
  headed by its own verdict.
- Each finding has one row, with its severity, count and phrase. The row ends with `(until …)`
  exactly when the finding has such a time.
- A board with findings has one to five lines of evidence, and the first is from a finding of its
  worst severity.
- No name, phrase or log can put a control character or a line break in the report.
- Once the report is written, the exit code is 2 if a log couldn't be read, or else 1 if a board
  fails, or else 0. If writing the report returns an error, the code is 3.

**A catalog that's accepted is free of these slips.**
- It has at least one phrase, and has none twice.
- No phrase is switched off by a benign context, a NUL or a color code. A line that has just the
  phrase counts as a fault, unless it's in a run of one of the phrase's tests.
- Its finish text isn't empty, and neither that nor a context holds a NUL or a color code.
- No phrase, context, test name, banner or finish text holds a character that Stet's unicode library
  puts in category Cf, or in Zs apart from the plain space.

### What the proofs take for granted
- They suppose that the search library, multi_search, as the tool sets it up and calls it, finds
  every occurrence of each text and nothing else. That's only tested, against a plain search. That
  it gives them in order is checked on every line.
- They suppose that a log doesn't change while it's read. Tests grow a log, cut it short and fail a
  read, at each of the tool's file operations in turn.

### Only tested
- It's only tested that a good catalog or log is accepted, that the tool doesn't crash, and that it
  recognizes a log that isn't plain text.
- Reading the options and the catalog as you wrote them is only tested. That includes refusing a
  comment after a text, a slip in quoting, a misplaced line or a mistake in a test, and never giving
  a commented-out phrase's excuses to another.
- Reading the timestamps and giving each match its time are only tested.
- Collapsing is proved for one match at a time, and not for a whole log. So it's only tested that a
  storm is one row with the right start and `(until …)`, that a pause of a window starts a new row,
  and that a match that a test excuses leaves no trace in storms, times or evidence. So is the
  choice of which earlier finding a match joins after the clock jumps back. No verdict depends on
  any of these.
- The report's order, columns, notes, times, line numbers and last line are only tested, including
  how many broken begins and misses there are. So are which evidence follows the first line, and how
  evidence is quoted.

The tests compare the collapsing, the rules for deliberate tests and the whole tool with plain
models, and compare whole reports with and without NULs and color codes. test/racks.py checks
SPEC.md's four rules on the printed report, for 200 boards and 800 phrases, and for storms of
faults, noise and runs.

## Speed and memory
On four cores, 500 logs of 86,400 lines (2.8 GB) took about 3 seconds and 21 MB of memory. Memory
grows with the number of findings and with the longest line. Once a test has begun, it also grows by
about 60 bytes for each fault that follows another begin or a jump of the clock. Logs with color
codes and a NUL in every line take about 40% longer.

## Working on the code
Run `stet prove --thorough` and `stet test --thorough --scripts` to check a change. NOTES.md has the
rules that must always hold, and the finer ones that this page leaves out.

To follow a line of a log through src/, start at `Scan.add_line` in scanner.stet. It gets the line
from logs.stet, finds what's in it by matcher.stet, and hands that to runs.stet, misses.stet and
ledger.stet. board.stet then gives the verdict, and report.stet prints it. What's proved of a whole
log is in theorems.stet, in the terms of rules.stet, and the longer proofs are in src/proofs/.

A rule's tests are beside the module that has the rule, and command.tests says how to write one that
runs the whole tool.
