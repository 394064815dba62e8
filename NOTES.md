# Notes

## Rules that must always hold
1. A match of a phrase is ignored exactly when it lies wholly inside a match of one of its own
   `benign:` contexts, or inside a run of one of its own tests. A broken begin excuses nothing.
2. Two findings for the same phrase on the same board start at least a window apart, even if the
   log's clock jumps back.
3. No fault is lost or counted twice. For each board and phrase, the counts on the findings add up
   to the number of matches that weren't ignored. With the count that tests excused, they add up to
   what they would if the catalog had no tests.
4. A board fails exactly when at least one critical finding is reported for it. How repeats collapse
   never changes any verdict.
5. A board never passes if its log has no visible ASCII character, has a broken begin, or lacks the
   text of the catalog's `finish:` line.
6. A board whose log couldn't be read never gets a verdict, and doesn't keep the others from theirs.
7. A fault that never pauses for a whole window is one finding, however long it goes on. A jump of
   the clock by a window or more, forward or back, can count as a pause. An ignored match never
   keeps a storm going, and never changes a finding's times.
8. A line with no ESC of its own gives the same report whatever NULs and color codes are put between
   its characters, so long as the log isn't refused as wide text.
9. Commenting out one phrase's line either gets the catalog refused, or leaves every other phrase
   with just the excuses that it had.

## Other rules
### The command line
- A board is named by its log's path as it was given. A path that's given twice is read once, but
  two spellings of one path are two boards.
- An option that's given twice is refused, and so is a window that isn't longer than zero.

### The catalog
- A catalog is refused if it repeats a test's name or the `finish:` line. So is one with a lone CR,
  or another line break that isn't LF, between two pieces of text.
- A `benign:`, `during:` or `expect:` line is refused if a `finish:` line or a test comes between it
  and its phrase. Otherwise the `finish:` line may be anywhere outside a test.
- Only comments and blank lines may come between a `test:` and its banners. A test that lacks a
  banner, or has them in the wrong order, is refused at its `test:` line. One whose banner contains
  or equals the other is refused at its `end:` line.
- Naming one test by both `during:` and `expect:` is naming it twice. An unknown test is only
  reported once the rest of the catalog has been read without a mistake.
- Spaces of any kind, such as tabs and no-break spaces, are dropped from the ends of an unquoted
  text, from around a quoted one, and from before a commented-out phrase's label. A format character
  isn't.
- A text with several mistakes is refused for an invisible character first, then for a slip in
  quoting, and then for a comment after it.

### Reading a log
- A log counts as unread if it's a folder, or begins as gzip, bzip2, xz, lzma, zstd, lz4, zip, 7z or
  RAR data does. So does one whose first 4 KB, taken as UTF-16 or UTF-32, show two of these signs: a
  byte-order mark, mostly ASCII characters, and an ASCII word of four characters.
- A log that's still growing is read as far as it went when it was opened, even if that's in the
  middle of a line. One that's cut short while it's being read counts as unread only if it's still
  short at the next read.
- Lines are split before NULs and color codes are dropped, so in CR NUL LF the CR is part of the
  line.
- An offset that no clock has, such as `+99:99`, is ignored, so its time is taken as UTC. A time
  that an offset moves out of the years 0 to 9999 counts as the nearest one in them. One whose
  seconds are 60, as in a leap second, counts as the start of the next minute.

### Matches and findings
- Every position where a phrase occurs is a match, even inside a word or overlapping another match.
- One text may be a phrase, a context, a banner and the finish text, and then counts as each.
  Neither a context nor a run ever hides a banner or the finish text.
- A test's banners may overlap each other in the log, so one match can be in two of its runs. It
  then meets `expect:` for both, and is excused once.
- A match is near a time if it's less than a window before or after it. One that isn't near its
  phrase's previous match, but is near the starts of two findings, joins the one that starts
  earlier. A storm goes on in whichever finding its last match joined.
- A row's `(until …)` needn't be its last match's time. So a storm whose clock only runs backward
  has none, and two rows' times may overlap after a jump.

### The report
- It lists unread logs, and then the boards that fail, are on watch and pass, each in the order
  given. The note that a burn-in didn't finish comes after any other.
- A board's findings go by severity, and then by the line of their first match. Findings of one
  severity in one line go by where their matches end.
- The evidence is each phrase's first match, worst first, with up to 100 bytes on each side, and
  with a tab shown as a space.
- Other control characters and invalid bytes in the evidence are shown as U+FFFD, and so are the
  control characters in a board's name, a test's name or a phrase. An error message may show them as
  escapes.
