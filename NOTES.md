# Notes

## Open questions
- **Can a benign context span lines?** The spec ignores a fault that lies "wholly inside a match" of
  a context, so a context is taken to be a longer piece of literal text on the same line, such as
  `EINJ test: injected ECC error`. If the injection test only prints a banner before and after its
  errors, those errors count, and the catalog would need a second kind of context.
- **How does the console server stamp its lines?** The spec doesn't say. ISO 8601 dates and times
  are read. The kernel's seconds since boot aren't, since they start again at each reboot.
- **When is a board on watch?** The spec only says when it fails. It's on watch if it has a warning,
  or if its log is blank, since a board that said nothing for a day hasn't shown that it works.

## Rules that must always hold
1. A fault match is ignored exactly when it lies wholly inside a match of one of its own benign
   contexts.
2. Two findings for the same phrase on the same board start at least a window apart, even if the
   log's clock jumps back.
3. No fault is lost or counted twice: for each board and phrase, the counts on the findings add up
   to the number of matches that weren't ignored.
4. A board fails exactly when at least one critical finding is reported for it.
5. A board whose log couldn't be read never gets a verdict, and doesn't keep the others from theirs.
