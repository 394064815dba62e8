# Reviews

## 2027-01-07, of 5e7a77f
**No bug found.** All of this was tried on the built tool:
- 60,000 random logs against a model written for this review. They had pauses at the window's edge,
  clock jumps, offsets, lines without times, noise, overlapping texts, and tests that share banners.
  The verdicts, notes, rows, evidence and exit codes all agreed.
- The ends of the calendar, microseconds, odd windows and odd file names. Links, folders, pipes, a
  full disk, and the tool's own report and catalog as logs. A log renamed over or cut short in use.
- A line with 3 million matches, 500,000 findings, 500,000 runs, 20,000 boards, and 900 `expect:`
  phrases over 86,400 runs. Each took under 2 seconds.

### For the owner to decide
Each of these follows the written rules, or is a gap that README.md or NOTES.md names. In the first
six, a board that may be faulty gets PASS and exit code 0, with no note of the cause.

1. **A slip in quoting switches a phrase off.** A log with `Kernel panic` passes under each of these
   lines. README.md warns of the first alone. Should they be refused?

       critical: "Kernel panic"  # or "oops"
       critical: "Kernel panic"# why
       critical: "Kernel panic
       critical: 'Kernel panic'
       critical: “Kernel panic”

2. **A later end banner closes a test that crashed.** Say that tests A and B both end with
   `test done`, and the critical `ECC error` is `during: A`. The lines `A start`, `reboot`,
   `ECC error`, `B start` and `test done` pass, with the error excused. The last ticket chose this.
3. **A test that never begins isn't missed,** even if a phrase has `expect:` for it.
4. **An escape that isn't a plain color code hides a phrase.** A log passes if it has `ESC[K` or
   `ESC[38:5:1m` in the middle of `Kernel panic`.
5. **Without a `finish:` line, almost any file passes.** That includes a log that ends at
   `Kernel pa`, 50 MB of random bytes, and gzip data after one line of text.
6. **A log that's overwritten while it's read is judged as a mix of both versions.** One had
   `Kernel panic` at its end and the other at its start, and the board passed. That happened in most
   tries when the file was overwritten in place. When it was emptied first, it never passed in 1,500
   tries, but did when the tool was paused until the file had grown back. NOTES.md says that a log
   that's cut short counts as unread, which holds only if it's still short at the next read.
7. **A clock that goes back can split one storm, or join two.** A fault every minute, as summer time
   ends, gets two rows whose times overlap, though rule 10 says one. Two boots whose clocks both
   start at 1970-01-01 00:00 share one row, which is the open question in NOTES.md.

## 2027-01-07, a second review, of 0ae15d4
**No bug found.** This one looked where the first didn't, on the built tool and on a release:
- The search, which isn't proved: 10,000 random catalogs of up to 3,000 phrases, with long, nested
  and non-ASCII texts and contexts. The counts, first lines and exit codes agreed with a plain search.
- 20,000 damaged catalogs, none of which caused a panic. A rack of 500 logs, in 20 orders, gave each
  board the report that it gets alone. README.md's example prints what it shows.
- Pipes that stall for two minutes on either side, 40 pipes at once, signals, closed outputs, too
  few file handles, and names that differ only in bytes that aren't UTF-8.
- 300 tests with one end banner, 5,000 contexts for one phrase, and 20,000 phrases, each in under a
  second. A line of 4.5 GB took 29 seconds, and 4.6 billion lines took 71. Both kept their fault.

### For the owner to decide
These go on from the seven above, and none breaks a written rule. In 8 to 14, a board that may be
faulty gets PASS and exit code 0.

8. **An earlier burn-in's finish text covers a later one that hung.** With
   `finish: Burn-in complete`, the lines `Burn-in start`, `Burn-in complete` and `Burn-in start`
   pass with no note of it, as when a retest is appended to a board's log. Should the text have to
   come last?
9. **A command that the console echoes counts as having run.** A board that hangs after
   `# ./burn.sh && echo "Burn-in complete"` passes. This one line is a whole run that meets
   `expect:`, though nothing was injected:

       # echo EINJ start; inject; dmesg | grep "ECC error"; echo EINJ done

10. **Commenting out a phrase gives its tests to the phrase above.** With this catalog, a panic
    during a run of Loopback passes, with the note `tests excused 1x Kernel panic`. The same goes
    for `expect:`. A `benign:` line that's left behind like this is refused.

        critical: Kernel panic
        # warning: Link is Down
          during: Loopback

11. **A character that can't be seen switches a phrase off.** `critical: Kernel panic` is accepted,
    and doesn't match the plain words, if it was pasted with a no-break space between them, a soft
    hyphen inside, or a zero-width space at its end. Should those be refused?
12. **A board that printed only noise isn't blank.** Without a `finish:` line, a log passes if it's
    just the byte 0xFF, just the clear-screen `ESC[2J ESC[H`, or a NUL and then a byte-order mark.
    A dead board could leave such a log, and an empty one would be on watch. This is a case of gap 5.
13. **Only NULs and color codes are dropped from inside a phrase.** As with the escapes in gap 4,
    `Kernel panic` is hidden by XOFF and XON, by a spinner's backspaces, or by a wrapped line.
14. **A phrase that isn't ASCII is missed in a log that isn't UTF-8.** `over 95°C` passes in a
    Latin-1 log. `内存错误` passes in a UTF-16 log that's all Chinese, since its byte-order mark is
    only one of the two signs that it takes to be refused.
15. **A log whose lines end in a lone CR has one time, and gets no note.** With lines at 08:00, 09:00
    and 12:00, and a fault in the last two, its one row says `08:00:00Z  2x  line 1`. A catalog with
    such line ends is refused.
16. **Some ISO 8601 times aren't read,** and README.md doesn't say which. `2027-01-06T08:00Z` and
    `20270106T080000Z` get the note `no timestamps`.
17. **Findings in one line are ordered by where their matches end.** In `ECC error on DIMM`, the
    phrase `error` is listed before the phrase `ECC error on DIMM`. NOTES.md says only "by their
    place in the log".
