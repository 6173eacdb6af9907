# backindex

Checks a book indexer's headings, pages and cross-references, given in any order, and prints the
sorted, nested index. SPEC.md has the markup, the rules and the failures.

    backindex [--order word|letter] [--ranges chicago|minimal|full|two-digit] [FILE]

Build it with `stet build -o tmp/backindex`, and then:

    $ printf 'tea > green | 321-5, 324-328, 329\nchai | see tea\ntea | 7\n' | tmp/backindex
    chai. See tea
    tea, 7
      green, 321–28, 329

A locator may also be in the front matter, a figure, a table, a note or a main discussion:

    $ printf 'tea | 40-50, *41-46*, 43t, 47f, 45n, 45nn12-4, xii-xiv\n' | tmp/backindex
    tea, xii–xiv, 40, *41–46*, 43t, 45n, 45nn12–14, 47–50, 47f

`--ranges two-digit` gives a range's end as two digits, and such ends can be typed in any style:

    $ printf 'tea | 45-8, 104-08, 200-204, 321-8, 1496-1500\n' | tmp/backindex --ranges two-digit
    tea, 45–48, 104–08, 200–04, 321–28, 1496–500

What could be misread is refused as malformed. Write `Folding\@home` for `Folding@home`, and `\#MeToo`
for `#MeToo`. For `1,234`, write `1234` if it's one page, or `1, 234` if it's two.

## Limits to know
- ` @ `, `>` and a leading `# ` are always markup unless they're escaped, and so is a leading `##`.
  There's no warning. `tea @ five | 4` is `tea` with a key, `p > 0.05 | 4` is a subentry of `p`, and
  `# of pages | 4` is a comment. Write `tea \@ five`, `p \> 0.05` and `\# of pages`.
- Accented letters, curly quotes and en dashes sort after `z`, so `Émile` follows `Zola`. Give such a
  heading a key, as in `Émile @ Emile`, `O’Brien @ OBrien` or `Franco–Prussian @ Franco-Prussian`.
- A heading that ends in a comma and a number can look like a heading and a page. `Apollo, 11 | 45`
  and `Apollo | 11, 45` both print `Apollo, 11, 45`. No markup tells them apart, so reword the
  heading, as in `Apollo 11` or `Apollo (11)`.
- `two-digit` keeps more than two digits when a range runs into another hundred. 104 to 208 prints as
  `104–208`, since `104–08` means 104 to 108.
- Headings that only look alike are different entries, such as one with a no-break space and one with
  a plain space, or the two encodings of `é`.
- A `see` can't go to a top-level entry whose first word is a lower-case `also`, since
  `a | see also ran` is a `see also` to `ran`. The words `see` and `also` end at a space, a tab or the
  end of the line, so `a | see also>b` is a `see` to `also > b`.
- A heading may hold `: ` and `; `, and prints as written, though those also join printed targets. So
  `a: b | see a > b` prints `a: b. See a: b`, which looks like a circle.
- Files can be joined with `cat`, byte order marks and all, if each one's last line has its ending.
  Otherwise that line runs into the next file's first, and if it's a comment, may hide it.

## What's proved
The proofs hold for any input, on runs that don't panic or run out of memory. They rely on three jobs
that are only tested: reading what one line says, or that it's malformed; working out how a heading
or a key sorts; and turning a fault that was found into its message and exit code. Numbers such as R5
and P8 are SPEC.md's rules and promises.

**The whole index.** These are proved of the index's very text, by the claims on `format` in
src/index.stet. See also src/meaning.stet and src/promises.stet.
- Every entry that the lines create prints exactly once, indented under its parent, and nothing else
  prints. Entries under the same parent are sorted by key, or else by heading, and ties go by heading.
- An entry lists exactly the pages, figures, tables and notes that its lines give it, each once and in
  R13's order (P8). Locators that merely adjoin stay apart, and a range is split only by main pages.
- A page prints as a main discussion exactly when one of the entry's lines marks it so (P9).
- Reordering or repeating an entry's locators doesn't change the ones that it prints. Nor does
  replacing them with the ones that it prints (P10).
- An entry lists exactly the targets that its lines give it, once each and in index order, after the
  right `See` or `See also`. Every target is an entry, and following `See` never leads in a circle.
- A period comes before `See` unless the line so far ends in `.`, `?` or `!` and any closing quotation
  marks.
- From every entry, a reader can reach a page by subentries and cross-references (P12).
- Input within the size limit is refused exactly when it has a malformed line, a conflict, an unknown
  target or a circular entry. The fault that's found is the first of those kinds, with its lowest
  line, or with just the circular entries in index order. Those are the entries on a loop of `see`
  steps, and those on a loop of subentries and targets that leads to no page (P13).
- Formatting always comes to an end.
- Byte order marks at the start of a line change neither what's read from any line nor its number.
  A file that's joined on after a line ending has the same lines as it has alone.

**Its parts.**
- A single locator is accepted exactly when it has one of the spec's forms, and is read as the spec
  says. Every printed locator reads back as itself. Picking the locators out of a line is only tested.
  See src/locators.stet and src/roman.stet.
- In a range of arabic pages or of note numbers, each style keeps exactly the digits that R5 says, and
  they expand to exactly the range's end (P1). For `minimal`, no fewer of the end's digits would (P2).
  A roman range prints whole. See src/pages.stet.
- `two-digit` prints two digits after the dash exactly when the range ends at 10 or more and stays
  within one hundred, such as 100 to 199. See src/pages.stet.
- In any two styles, a locator prints the same apart from the digits after its dash (P11). See
  src/locators.stet.
- Merged locators of one kind are in ascending order, share no page or note, and cover exactly what
  was given (P3). See src/merging.stet.
- Given a list of steps, the cycle finder names an entry exactly when one or more of them lead from
  it back to it (P4). It always ends, and never panics. See src/loops.stet.

**The command.** When it exits with 0, it has printed just the index of all the bytes that it read,
with the options that it took from its arguments. When it exits with 1 to 4, it has printed nothing to
standard output. See src/main.stet.

## What's only tested
- What one line holds, or that it's malformed: the three forms, escapes, spacing, comments, and
  splitting a list of locators. That's compared with a plain reader, src/model_markup.tests, on every
  short arrangement of the marks, and with each byte put at each place in some sample lines.
- A heading that's typed without escapes is read whole or refused, apart from backslashes and the
  markup under "Limits to know". A number with a thousands comma is refused. See src/markup.tests.
- That headings and keys sort as R6 and R7 say, in word order and in letter order.
- What the arguments mean and their defaults, opening the right file, the size limit, and each
  failure's message and exit code, including the line number or the entries that it prints.
- Shuffling or repeating valid lines never changes the output (P5).
- An entry's whole printed list, given back on a line, prints the same again (P10). The proofs cover
  each locator and how they combine, but not splitting the line. See src/places.tests.
- Byte order marks at the start of lines never change the output or the failure (P7). The proofs show
  that the same lines are read, but don't compare two runs' output.
- The style changes nothing else in the whole index (P11). The proofs cover each locator, but don't
  compare two runs' output.
- No input makes the program panic, so any input gives an index or a listed failure (P6). That
  includes a chain of 100,000 `see` steps, one of two million steps by subentries and `see also`, and
  inputs near the size limit, in test/large.sh.

The whole program is also compared with a plain model, src/model.tests, in both orders and every
style. It has to give the model's exact output or failure on the books that src/books.tests
generates, on damaged copies of them, and on random bytes.

## What's checked at run time
The limits in package.stet: it can read only a file that's named on its command line, and can change
none. Any index or sum that the compiler couldn't prove safe is checked too, and would panic.

Nothing limits time or memory. The worst 16 MiB inputs that were tried, with millions of entries,
took about 5 seconds and under 1 GiB, or 1.5 GiB where millions of entries lead to no page.
