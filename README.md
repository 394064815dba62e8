# Burn-in console triage

`triage` reads each board's burn-in console log once, and looks for every phrase in a catalog of
faults. It ignores the matches that a benign context or a deliberate test excuses, collapses repeats
into findings, and gives each board a verdict with up to five lines of evidence.

## Running it
Build it with `stet release -o out/triage`. Then give it a catalog, and one log for each board:

    $ out/triage --catalog example/faults.txt example/rack1/*.log
    FAIL example/rack1/SN1002.log
      note: burn-in didn't finish
      critical  2027-01-06T14:20:09Z  1x  line 7  Uncorrectable ECC error
      warning   2027-01-06T14:02:10Z  3x  line 3  Corrected ECC error
      warning   2027-01-06T14:20:03Z  1x  line 6  Corrected ECC error
      > 7: [2027-01-06 14:20:09] Uncorrectable ECC error on DIMM B2
      > 3: [2027-01-06 14:02:10] Corrected ECC error on DIMM B2

    WATCH example/rack1/SN1003.log
      warning  2027-01-06T22:41:17Z  1x  line 2  Link is Down
      > 2: [2027-01-06 22:41:17] eth1: Link is Down

    PASS example/rack1/SN1001.log
      info  2027-01-06T08:00:00Z  1x  line 1  Power cycle
      > 1: [2027-01-06 08:00:00] Power cycle 1 of 1

    3 boards: 1 fail, 1 watch, 1 pass

Every finding is listed, with its severity, start, count, first line and phrase. The evidence lines
begin with `>`. A board **fails** if it has a critical finding, is on **watch** if it has a warning,
its log is blank, a test didn't end or missed a fault, or its burn-in didn't finish, and otherwise
**passes**.

A match that's less than a window from its phrase's previous match joins that one's finding, so a
fault that never lets up is one row. Ignored matches play no part. If a finding's latest time is a
window or more after its start, its row ends with that time:

      warning  2027-01-06T00:00:00Z  4320x  line 1  Corrected ECC error (until 2027-01-06T23:59:40Z)

`--window` sets how long a pause ends a finding, such as `30s` or `1h`. The default is `5m`. If the
clock jumps back to less than a window from the start of an earlier finding, a match that would
start a new one joins that one instead.

The exit code is 0 if no board fails and 1 if one does. It's 2 for a bad option, a bad catalog or a
log that can't be read, even if a board failed too, and 3 if the report couldn't be written. A
closed pipe, as after `| head`, ends it with 141.

## The catalog
    # A comment
    critical: Uncorrectable ECC error
      benign: EINJ test: Uncorrectable ECC error
    warning: " CE "
    info: Power cycle
    finish: Burn-in complete

Each phrase is `critical`, `warning` or `info`, and is followed by its benign contexts, if it has
any. A context is a longer piece of the same log line, so it has to contain its phrase and more.
Both are matched exactly as written, including case. Quotes keep the spaces at the ends of a text.

A text is quoted when it's between two straight double quotes. Any other text is refused if it
begins with one of `" ' “ ” ‘ ’`, or has an odd number of `"`. So `can't mount "sdb"` needs no
quotes, and `"sda" failed` is written `""sda" failed"`. A single or curly quote that isn't at the
start is part of the text, even in `Kernel panic”`.

A comment needs a line of its own. A text with a `#` after a space is refused unless it's quoted, as
in `"CPU #3 stuck"`, though `#GP fault` and `Oops [#1]` need no quotes. A text that holds a NUL or a
color code is refused too, since those are dropped from logs.

So is a text, quoted or not, that holds a format character (Unicode's category Cf), such as a soft
hyphen or a zero-width space, or a space of category Zs other than the plain one, such as a no-break
space. The message names the first, as in `U+00A0`. Tabs are allowed, and comments may hold these.

To comment out a phrase, comment out its `benign:`, `during:` and `expect:` lines too. One of those
is refused if a commented-out phrase lies between it and its phrase. That's a comment that begins
with `critical:`, `warning:` or `info:`, after any mix of `#`s and spaces.

Two slips with a comment aren't caught. `critical: "Kernel panic"  # or "oops"` begins and ends with
a quote, so it's one long phrase that never matches. In `critical: # to do`, the comment is the
phrase.

One `finish:` line may give a text that a whole burn-in prints. It's read and matched as a phrase
is, but makes no finding. A board whose log lacks it gets the note `burn-in didn't finish`, and
can't pass. Without that line, a board that hangs passes, since it prints no fault.

## Deliberate tests
    test: ECC injection
      begin: EINJ start
      end: EINJ done
    critical: ECC error
      expect: ECC injection
    warning: Link is Down
      during: ECC injection

The two entries after a `test:` are its banners, `begin:` and then `end:`, and neither may contain
the other. `during:` and `expect:` go wherever `benign:` may, and name a test from anywhere in the
catalog. A phrase may name several tests, once each. All five texts are read as a phrase's is.

Banners are matched as phrases are, but make no finding. A begin whose test's next banner is an end
makes a **run**, from the begin's first character to the end's last, on one line or many. Any other
begin is **broken** and excuses nothing, and any other end does nothing. Tests are independent: they
may share banners, and their runs may nest or overlap.

**When tests share an end banner, a later test can close one that crashed.** The crashed test then
has one long run, which excuses its phrases all the way to that end. It gets no `didn't end` note,
and the board can pass. To avoid that, give each test an end banner of its own.

A match is ignored if it lies wholly inside a run of a test that its phrase names. `expect:` also
says that each run has to hold a whole match of the phrase, even if something else excuses it too.
A run without one is a **miss**. The report has a note for each of these, in this order:

      note: ECC injection didn't end, 2x from line 5
      note: ECC injection didn't cause ECC error, 1x from line 9
      note: tests excused 3x Link is Down

The first two count broken begins and misses, and give the line of the first such begin. Either
keeps the board from passing. The third counts the matches that a run excuses and no `benign:` line
does, and changes no verdict. A test that never begins gets no note, so its board can still pass.

## The logs
Logs have to be plain text. The common kinds of compressed and wide text are refused, but any other
file is searched as it is, and can pass if the catalog has no `finish:` line.

Every NUL is dropped from a line, and then, in one pass, every color code: ESC, `[`, any number of
digits, semicolons and colons, and `m`. Exactly `ESC[K` and `ESC(B` count as color codes too. What's
left is the line for every purpose, including the evidence. Other escapes, such as `ESC[2K`, and
unfinished codes stay, so one in the middle of a phrase hides it.

A log is **blank** if, apart from color codes, it has no visible ASCII character, `!` to `~`. It
can't pass, and any findings are still reported. This has two limits. A log that's wholly in another
script is called blank. And noise that has even one such character isn't, so only a `finish:` line
catches that.

A line may begin with a time, such as `[2027-01-06 08:00:00]` or `2027-01-06T08:00:00.25+01:00`. A
time without an offset is taken as UTC, which the report is in too. A line without a time takes the
one before it, or else the log's first. If a log has no times, each phrase gets at most one finding.

Only ISO 8601 times are read. Syslog's `Jan  6 08:00:00` and the kernel's seconds since boot aren't,
and nor is an offset after a space, as in `08:00:00 +0100`. That changes which repeats collapse and
the times that are shown, but never a verdict or a phrase's total.

## What's proved, and what's tested
Proved:
- Each line loses its NULs and color codes, and nothing else, before it's searched or tested for
  being blank. Wherever those are put in a line with no ESC of its own, just that line is left.
- A fault match is ignored exactly when it lies wholly inside a match of one of its own `benign:`
  contexts, or inside a run of one of its own tests. A broken begin makes no run, and a test whose
  end is never printed excuses nothing.
- For each board and phrase, the counts on the findings add up to the matches in the whole log that
  aren't ignored, whatever bytes the log holds and however long its lines are. With the count that
  tests excused, they add up to what they would if the catalog had no tests.
- A board's findings for one phrase start at least `--window` apart, in whatever order times come.
- The step that counts one match follows the rule for storms. The match joins the finding of its
  phrase's previous match if that's less than a window away. Otherwise it starts a finding, unless
  that would be less than a window from another's start. Joining never moves a finding's start or
  line, and `until` keeps its latest time, once that's a window or more after the start.
- A board fails exactly when it has a critical finding, which is when its log has a critical match
  that isn't ignored. It passes exactly when its log isn't blank, all its findings are `info`, no
  begin is broken, no run is a miss, and one of its lines holds the finish text, if the catalog has
  one.
- A log is blank exactly when it has no visible ASCII character apart from color codes, and a file
  with no such character at all never passes.
- A log gets no verdict if a read of it fails, or if it's recognized as compressed, UTF-16 or
  UTF-32. Each log that's named is in the report once, whatever happened to the others.
- Every log is judged by all the phrases, the tests and the finish text that were read from the
  catalog file in the options.
- A board is headed by its own verdict. Its table has one row for each finding, with that finding's
  severity, count and phrase, and an `(until …)` exactly when the finding has one. A board with
  findings has one to five lines of evidence, and the first is from a finding of its worst severity.
- No name, phrase or log can put a control character or a line break in the report.
- Once the report is written, the exit code is 2 if a log is unread, or else 1 if a board fails, or
  else 0. If writing it returns an error, the code is 3.
- A catalog that's accepted has at least one phrase, and none twice. None is switched off by a
  `benign:` context, a NUL or a color code: a line that has just the phrase counts as a fault unless
  a run holds it. Its finish text isn't empty, and neither that nor a `benign:` context holds
  anything that's dropped from logs.
- No phrase, context, test name, banner or finish text of an accepted catalog holds a character that
  the unicode library puts in category Cf, or in Zs apart from the plain space.

Where the proofs stop:
- What they say of a log's matches supposes that the multi_search library, as the tool sets it up
  and calls it, finds every occurrence of each text, and nothing else. That's only tested, against a
  plain search. That it gives them in order is checked on every line.
- They also suppose that a log doesn't change while it's read. Tests grow a log, cut it short and
  fail a read, at each of the tool's file operations in turn.
- The rule for storms is proved for one match at a time, and not for a whole log. So it's only
  tested that a fault that never pauses is one row, that a pause of `--window` starts a new one, and
  that the row has the right start and `(until …)`. It's also only tested that a match that a test
  excuses leaves no trace in storms, times or evidence. No verdict depends on any of these.
- They cover a table's rows. Lining those up in columns is only tested.
- They don't say that a good log or catalog is accepted, or that the tool never panics.

Also only tested:
- Reading the options and the catalog as they're written, including tests and the `finish:` line,
  and refusing a comment after a text, a slip in quoting, a misplaced line or a mistake in a test.
- That commenting out a phrase never gives its excuses to another.
- Reading the timestamps, giving each match its time, and choosing which earlier finding a match
  joins after the clock jumps back.
- Recognizing a log that isn't plain text.
- The report's order, notes, times, line numbers and last line, including how many broken begins and
  misses there are.
- Which evidence follows the first line, and how evidence is quoted.

The collapsing, the rules for tests and the whole tool are compared with plain models on generated
input, and the whole report is compared with and without NULs and color codes. test/racks.py checks
the spec's four rules on the printed report, for 200 boards and 800 phrases, and for storms of
faults, noise and runs.

On four cores, 500 logs of 86,400 lines (2.8 GB) took about 3 seconds and 21 MB of memory. Memory
grows with the number of findings and with the longest line. Once a test has begun, it also grows by
about 60 bytes for each fault that follows another begin or a jump of the clock. Logs with color
codes and a NUL in every line take about 40% longer.
