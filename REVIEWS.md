# Reviews

## 2027-01-07, of 5e7a77f
**No bug found.** All of this was tried on the built tool:
- 60,000 random logs against a model written for this review. They had pauses at the window's edge,
  clock jumps, offsets, lines without times, noise, overlapping texts, and tests that share banners.
  The verdicts, notes, rows, evidence and exit codes all agreed.
- The ends of the calendar, microseconds, odd windows and odd file names. Links, folders, pipes, a
  full disk, and the tool's own report and catalog as logs. A log renamed over or cut short in use.
- A line with 3 million matches, 500,000 findings, 500,000 runs, 20,000 boards, and 900 `expect:`
  phrases over 86,400 runs. Each took under 2 seconds.

### For the owner to decide
Each of these follows the written rules, or is a gap that README.md or NOTES.md names. In the first
six, a board that may be faulty gets PASS and exit code 0, with no note of the cause.

1. **A slip in quoting switches a phrase off.** A log with `Kernel panic` passes under each of these
   lines. README.md warns of the first alone. Should they be refused?

       critical: "Kernel panic"  # or "oops"
       critical: "Kernel panic"# why
       critical: "Kernel panic
       critical: 'Kernel panic'
       critical: “Kernel panic”

2. **A later end banner closes a test that crashed.** Say that tests A and B both end with
   `test done`, and the critical `ECC error` is `during: A`. The lines `A start`, `reboot`,
   `ECC error`, `B start` and `test done` pass, with the error excused. The last ticket chose this.
3. **A test that never begins isn't missed,** even if a phrase has `expect:` for it.
4. **An escape that isn't a plain color code hides a phrase.** A log passes if it has `ESC[K` or
   `ESC[38:5:1m` in the middle of `Kernel panic`.
5. **Without a `finish:` line, almost any file passes.** That includes a log that ends at
   `Kernel pa`, 50 MB of random bytes, and gzip data after one line of text.
6. **A log that's overwritten while it's read is judged as a mix of both versions.** One had
   `Kernel panic` at its end and the other at its start, and the board passed. That happened in most
   tries when the file was overwritten in place. When it was emptied first, it never passed in 1,500
   tries, but did when the tool was paused until the file had grown back. NOTES.md says that a log
   that's cut short counts as unread, which holds only if it's still short at the next read.
7. **A clock that goes back can split one storm, or join two.** A fault every minute, as summer time
   ends, gets two rows whose times overlap, though rule 10 says one. Two boots whose clocks both
   start at 1970-01-01 00:00 share one row, which is the open question in NOTES.md.
