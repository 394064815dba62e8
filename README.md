# Burn-in console triage

`triage` reads each board's burn-in console log once, and looks for every phrase in a catalog of
faults. It ignores the matches that a benign context excuses, collapses repeats into findings, and
gives each board a verdict with up to five lines of evidence.

## Running it
Build it with `stet release -o out/triage`. Then give it a catalog, and one log for each board:

    $ out/triage --catalog example/faults.txt example/rack1/*.log
    FAIL example/rack1/SN1002.log
      critical  2027-01-06T14:20:09Z  1x  line 7  Uncorrectable ECC error
      warning   2027-01-06T14:02:10Z  3x  line 3  Corrected ECC error
      warning   2027-01-06T14:20:03Z  1x  line 6  Corrected ECC error
      > 7: [2027-01-06 14:20:09] Uncorrectable ECC error on DIMM B2
      > 3: [2027-01-06 14:02:10] Corrected ECC error on DIMM B2

    WATCH example/rack1/SN1003.log
      warning  2027-01-06T22:41:17Z  1x  line 2  Link is Down
      > 2: [2027-01-06 22:41:17] eth1: Link is Down

    PASS example/rack1/SN1001.log
      info  2027-01-06T08:00:00Z  1x  line 1  Power cycle
      > 1: [2027-01-06 08:00:00] Power cycle 1 of 1

    3 boards: 1 fail, 1 watch, 1 pass

Every finding is listed, with its severity, start, count, first line and phrase. The evidence lines
begin with `>`. A board **fails** if it has a critical finding, is on **watch** if it has a warning
or its log is blank, and otherwise **passes**.

`--window` sets how long after a finding's first match its repeats collapse into it, such as `30s`
or `1h`. The default is `5m`.

The exit code is 0 if no board fails and 1 if one does. It's 2 for a bad option, a bad catalog or a
log that can't be read, even if a board failed too, and 3 if the report couldn't be written.

## The catalog
    # A comment
    critical: Uncorrectable ECC error
      benign: EINJ test: Uncorrectable ECC error
    warning: " CE "
    info: Power cycle

Each phrase is `critical`, `warning` or `info`, and is followed by its benign contexts, if it has
any. A context is a longer piece of the same log line, so it has to contain its phrase. Both are
matched exactly as written, including case. Quotes keep the spaces at the ends of a text.

## The logs
A line may begin with a time, such as `[2027-01-06 08:00:00]` or `2027-01-06T08:00:00.25+01:00`. A
time without an offset is taken as UTC, which the report is in too. A line without a time takes the
one before it, or else the log's first. If a log has no times, each phrase gets at most one finding.

## What's proved, and what's tested
Proved:
- Of the matches found in a line, a fault is ignored exactly when it lies wholly inside a match of
  one of its own contexts. That the search gives its matches in order is checked on every line.
- A board's findings for one phrase start at least a window apart, in whatever order the times come.
- Each line adds exactly its matches that weren't ignored to the counts of their phrases' findings.
- A board fails exactly when it has a critical finding. It passes exactly when its log wasn't found
  to be blank and all its findings are `info`.
- A log gets a verdict only if reading it succeeded.
- The evidence is at most five of the board's own findings.

Only tested: reading the catalog and the timestamps, finding the matches, feeding each line of a log
to the count, which finding a repeat joins, noticing a blank or compressed log, which evidence is
chosen, the printed report and the exit codes. The search and the collapsing are compared with slow,
plain versions on generated input. test/racks.py checks the spec's four rules on the printed report,
for 200 boards and 800 phrases, and for fault storms.

On four cores, 500 logs of 86,400 lines (2.8 GB) took about 3 seconds and 21 MB of memory. Memory
grows with the number of findings and with the longest line.
