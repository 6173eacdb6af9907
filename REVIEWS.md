# Reviews

## 2027-01-06, of 6383610
**No bug was found.**

### What was tried
All of it ran through the built program.
- 60,000 random books, against a separate model of SPEC.md, in both orders and every style. They had
  every form of locator, keys, escapes, odd Unicode, byte order marks and damaged bytes, and gave
  indexes and all four kinds of fault. Every output, message and exit code matched.
- Every range within pages 1 to 1120, in each style, and the output given back as input.
- Bad arguments, odd file names, links, named pipes, a terminal, a socket, slow, closed and
  non-blocking streams, a full disk, endless input, and the program piped into itself.
- A file cut short or replaced during a run. That gave `unreadable`, or the index of the whole file
  as it was before or after.
- Inputs of up to 16 MiB: millions of entries, an 8 MB heading or key among 500,000 siblings, over a
  million circular entries, and dense `see` steps. The worst took 5.5 seconds and 819 MiB.

### For the owner to decide
SPEC.md allows each of these, and each exits 0 with no warning. ⏎ is a line ending.

Still open, and first in NOTES.md:
1. **`two-digit` departs from its ticket when a range runs into another hundred.**
   `a | 104-208, 1496-1500` prints `a, 104–208, 1496–500`. The ticket's `104–08` would mean other
   pages, so departing is right. Do the publishers want `1496–500` or `1496–1500`?

Named in README.md and accepted in SPEC.md, but able to hurt an indexer:

2. **Joining files can lose a line.** If one file is `a | 1⏎# end`, with no ending, and the next is
   `b | 2`, then joining them with `cat` gives just `a, 1`.
3. **A `see` can go to the wrong entry.** `a | see also ran⏎also ran | 1⏎ran | 2` prints
   `a. See also ran`, which is taken as a `see also` to `ran`. There's no way to write the other.
4. **Headings that look alike split an entry's pages.** `café | 1⏎café | 2`, with the two encodings of
   `é`, prints `café, 2` and then `café, 1`.
5. **A target can look like a circle.** `a: b | see a > b⏎a > b | 1` prints `a: b. See a: b`.

Following from SPEC.md, and not named in README.md:

6. **A heading that begins with `#` is dropped** as a comment, unless it's written `\#`.
   `#MeToo | 4⏎b | 1` prints just `b, 1`.
7. **Accents and curly quotes sort after `z`** (R6), unless the entry has a key. `Émile` follows
   `Zola`, and `O’Brien` follows `Oz`, though `O'Brien` comes before it.
8. **A `see also` can send a reader straight back** (R10). `a | see also b⏎b | see a` prints
   `a. See also b` and `b. See a`, and neither has a page.

## 2027-01-06, second review, of cb9e615
**No bug was found.** This one looked where the review above didn't.

### What was tried
All of it ran through the built program.
- Sorting, against a separate model in both orders: every text of up to six characters from
  `aB ,(-.é` (219,968), as headings, as keys and as the order of targets. Also every character from
  U+007F up, at the start and the end of a heading.
- 264,628 ranges of up to six digits, made of 0, 1 and 9, as plain, main, figure, table and note
  ranges. Each printed as R5 says in every style, and read back.
- The last ticket's promise that the three older styles don't change. Those ranges and headings
  print the same as in a build of 31f46ba, from before the ticket.
- Input, output and error streams that stall for 400 seconds. Fourteen signals during a read or a
  write, including suspending and resuming. Reads and writes that were made to fail or be
  interrupted, and a limit on the output's size. No run exited 0 with part of an index.
- Paths with `..` after a link, each byte in a file's name, names that only look alike, a deleted
  file or working folder, standard input that's partly read already, low limits on memory, stack and
  open files, and odd locales.
- 28 more shapes of input of up to 16 MiB, such as millions of siblings that all tie, long shared
  prefixes, and one line repeated. The worst took 4.8 seconds, and the most memory was 805 MiB.
- Text as a word processor or a merge leaves it: UTF-16, CR endings, form feeds, em dashes, no-break
  spaces and conflict markers. Each was read or refused as SPEC.md says.

### For the owner to decide
Cases 1 to 8 above are still open. SPEC.md allows these too, each exits 0 with no warning, and
README.md names none of them.

9. **An `@` inside a word cuts the heading short**, unless it's written `\@`.
   `Folding@home | 4⏎Folding | 9` prints just `Folding, 4, 9`, so one entry is lost and its page goes
   to another. Likewise `p > 0.05 | 4` prints `p` with a subentry `0.05`.
10. **A page with a thousands comma becomes two pages.** `tea | 1,234` prints `tea, 1, 234`.
11. **A `see` to an entry with only subentries can lead a reader in a circle**, since R10 doesn't
    count going down to a subentry as a step. `a > x | see b⏎b > y | see a` prints `x. See b` under
    `a` and `y. See a` under `b`, and no page at all. `tea > green | see tea` is accepted too.
12. **A heading that ends in a comma and a number reads as if that were a page.**
    `Apollo, 11 | 45⏎Apollo | 11, 45` prints `Apollo, 11, 45` twice.
13. **An en dash in a heading doesn't part words as a hyphen does** (R6), though in a range the two are
    alike. The order is `Franco-Russian`, `Francophone`, `Franco–Prussian War`. This is akin to case 7.
14. **Only a final period stops the one before `See`.** `Who? | see b⏎“Inc.” | see b⏎b | 1` prints
    `Who?. See b` and `“Inc.”. See b`.
