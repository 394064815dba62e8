# Notes

## Open questions
None.

## Rules that must always hold
1. A fault match is ignored exactly when it lies wholly inside a match of one of its own benign
   `benign:` contexts, or inside a run of one of its own tests.
2. Two findings for the same phrase on the same board start at least a window apart, even if the
   log's clock jumps back.
3. No fault is lost or counted twice: for each board and phrase, the counts on the findings add up
   to the number of matches that weren't ignored.
4. A board fails exactly when at least one critical finding is reported for it.
5. A board whose log couldn't be read never gets a verdict, and doesn't keep the others from theirs.
6. A line with no ESC of its own gives the same report whatever NULs and color codes are put between
   its characters, so long as the log isn't refused as wide text.
7. With a `finish:` line, no board passes unless its log holds that text.
8. A broken begin excuses nothing, and its board never passes.
9. For each board and phrase, the findings' counts plus the count that tests excused equal what the
   findings would count if the catalog had no tests.
10. A fault that never pauses for a whole window is one finding, however long it goes on.
11. An ignored match never keeps a storm going, and never changes a finding's times.
12. How repeats collapse never changes a board's verdict.
13. Commenting out one phrase's line either gets the catalog refused, or leaves every other phrase
    with just the excuses that it had.
14. A log with no visible ASCII character never passes.

## Other rules
- A board is named by its log's path as it was given. A path that's given twice is read once, but
  two spellings of one path are two boards.
- A line ends at LF or CR LF, and not at a lone CR. Lines are split before NULs and color codes are
  dropped, so in CR NUL LF the CR is part of the line.
- Every position where a phrase occurs is a match, even inside a word or overlapping another match.
- A match joins the finding of its phrase's previous match if it's less than a window before or
  after that match. Failing that, it joins the finding with the earliest start that's less than a
  window before or after it, and the storm goes on in that one. Any other match starts a finding.
- A row's `(until …)` is the latest time among its matches, which needn't be its last match's. So a
  storm whose clock only runs backward has none, and two rows' times may overlap after a jump.
- The report lists unread logs, and then the boards that fail, are on watch and pass, each in the
  order given. A board's findings go by severity, and then by their place in the log.
- The evidence is each phrase's first match, worst first, with up to 100 bytes on each side.
  Control characters and invalid bytes are shown as U+FFFD, and a tab as a space.
- Control characters in a board's name, a test's name or a phrase are shown as U+FFFD too. An error
  message may show them as escapes.
- A log counts as unread if it begins as gzip, bzip2, xz, lzma, zstd, lz4, zip, 7z or RAR data does.
  So does a folder.
- A log counts as unread if its first 4 KB, taken as UTF-16 or UTF-32, show two of these signs: a
  byte-order mark, mostly ASCII characters, and an ASCII word of four characters.
- A log that's still growing is read as far as it went when it was opened, even if that's in the
  middle of a line. One that's cut short while it's being read counts as unread.
- An offset that no clock has, such as `+99:99`, is ignored, so its time is taken as UTC. A time
  that an offset moves out of the years 0 to 9999 counts as the nearest one in them.
- A time whose seconds are 60, as in a leap second, counts as the start of the next minute.
- The finish text counts anywhere in the log, even with more lines after it. It may also be listed
  as a phrase, whose contexts then excuse only the phrase. Its note comes after any other.
- A catalog is refused if it has no fault phrase, repeats one or has a context that lacks its
  phrase. So is one with a lone CR, or another line break that isn't LF, between two pieces of text.
- The `finish:` line may be anywhere in the catalog. A second one is refused, and so is a
  `benign:`, `during:` or `expect:` line that comes after it with no phrase between them.
- Only comments and blank lines may come between a `test:` and its banners, so `finish:` can't. A
  test that lacks a banner, or has them in the wrong order, is refused at its `test:` line. One
  whose banner contains or equals the other is refused at its `end:` line.
- Naming one test by both `during:` and `expect:` is naming it twice. An unknown test is only
  reported once the rest of the catalog has been read without a mistake.
- A banner may also be a phrase, a context or the finish text, and then counts as each. Neither a
  context nor a run ever hides a banner or the finish text.
- A test's banners may overlap each other in the log, so one match can be in two of its runs. It
  then meets `expect:` for both, and is excused once.
- Spaces of any kind, such as no-break spaces, are dropped from the ends of an unquoted text, and
  from around a quoted one, before it's checked. A format character isn't.
- A text with several mistakes is refused for an invisible character first, then for a slip in
  quoting, and then for a comment after it.
- The spaces before a commented-out phrase's label may be of any kind too, including tabs.
- The window has to be longer than zero.
- An option that's given twice is refused, so there's only ever one catalog.
