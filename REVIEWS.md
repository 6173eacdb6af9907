# Reviews

## 2027-01-06, of 6383610
**No bug was found.**

### What was tried
All of it ran through the built program.
- 60,000 random books, against a separate model of SPEC.md, in both orders and every style. They had
  every form of locator, keys, escapes, odd Unicode, byte order marks and damaged bytes, and gave
  indexes and all four kinds of fault. Every output, message and exit code matched.
- Every range within pages 1 to 1120, in each style, and the output given back as input.
- Bad arguments, odd file names, links, named pipes, a terminal, a socket, slow, closed and
  non-blocking streams, a full disk, endless input, and the program piped into itself.
- A file cut short or replaced during a run. That gave `unreadable`, or the index of the whole file
  as it was before or after.
- Inputs of up to 16 MiB: millions of entries, an 8 MB heading or key among 500,000 siblings, over a
  million circular entries, and dense `see` steps. The worst took 5.5 seconds and 819 MiB.

### For the owner to decide
SPEC.md allows each of these, and each exits 0 with no warning. ⏎ is a line ending.

Still open, and first in NOTES.md:
1. **`two-digit` departs from its ticket when a range runs into another hundred.**
   `a | 104-208, 1496-1500` prints `a, 104–208, 1496–500`. The ticket's `104–08` would mean other
   pages, so departing is right. Do the publishers want `1496–500` or `1496–1500`?

Named in README.md and accepted in SPEC.md, but able to hurt an indexer:

2. **Joining files can lose a line.** If one file is `a | 1⏎# end`, with no ending, and the next is
   `b | 2`, then joining them with `cat` gives just `a, 1`.
3. **A `see` can go to the wrong entry.** `a | see also ran⏎also ran | 1⏎ran | 2` prints
   `a. See also ran`, which is taken as a `see also` to `ran`. There's no way to write the other.
4. **Headings that look alike split an entry's pages.** `café | 1⏎café | 2`, with the two encodings of
   `é`, prints `café, 2` and then `café, 1`.
5. **A target can look like a circle.** `a: b | see a > b⏎a > b | 1` prints `a: b. See a: b`.

Following from SPEC.md, and not named in README.md:

6. **A heading that begins with `#` is dropped** as a comment, unless it's written `\#`.
   `#MeToo | 4⏎b | 1` prints just `b, 1`.
7. **Accents and curly quotes sort after `z`** (R6), unless the entry has a key. `Émile` follows
   `Zola`, and `O’Brien` follows `Oz`, though `O'Brien` comes before it.
8. **A `see also` can send a reader straight back** (R10). `a | see also b⏎b | see a` prints
   `a. See also b` and `b. See a`, and neither has a page.
