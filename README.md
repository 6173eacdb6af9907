# backindex

`backindex` makes the index at the back of a book. You list headings, pages and cross-references in
any order, and it prints them sorted and nested. It refuses a list that would send a reader in a
circle, or to an entry that isn't there.

## Writing an index
Each line of the input has one of three forms. Blank lines are ignored, and so are comments, such as
`# chapter 2`.

    PATH | LOCATORS
    PATH | see TARGET
    PATH | see also TARGET

The first form gives an entry its *locators*, which are pages or ranges with commas between them.
The second sends the reader to another entry instead, so an entry with `see` can have no locators and
no `see also`. The third points to another entry as well.

A *path* names an entry. It's a heading, such as `tea`, or several headings joined by `>` for a
subentry, such as `tea > green`. A heading may be followed by ` @ ` and a *key*, which is the text
to sort it by and isn't printed. A *target* is the full path of an entry, without keys.

## Running it
Build the program, write a list, and give the program that file:

    $ stet build -o tmp/backindex
    $ cat > tmp/book.idx <<'END'
    tea > green | 321-5, 324-328, 329
    chai | see tea
    tea | 7
    St. Ives @ Saint Ives | 12
    tea | see also sugar
    sugar | 45-8
    scones | 30
    END
    $ tmp/backindex tmp/book.idx
    chai. See tea
    St. Ives, 12
    scones, 30
    sugar, 45–48
    tea, 7. See also sugar
      green, 321–28, 329

`St. Ives` comes before `scones` because of its key. The two ranges for green tea share pages, so
they become one.

A locator may also be a roman page (`xii`), a main discussion (`*41-46*`), a table (`43t`), a figure
(`47f`), a page's unnumbered note (`45n`) or its numbered notes (`45n3`, `45nn12-4`). A main
discussion is taken out of the plain pages around it:

    $ printf 'tea | 40-50, *41-46*, 43t, 47f, 45n, 45nn12-4, xii-xiv\n' | tmp/backindex
    tea, xii–xiv, 40, *41–46*, 43t, 45n, 45nn12–14, 47–50, 47f

With no file, as there, the program reads standard input. It has two options:

    backindex [--order word|letter] [--ranges chicago|minimal|full|two-digit] [FILE]

`--order` says how headings sort. The default is `word`, which puts `New York` before `Newark`, and
`letter` puts it after. `--ranges` says how many digits of a range's end are printed, and its default
is `chicago`. It doesn't change how you may type them:

    $ printf 'tea | 45-8, 104-08, 200-204, 321-8, 1496-1500\n' | tmp/backindex --ranges two-digit
    tea, 45–48, 104–08, 200–04, 321–28, 1496–500

If the list has a fault, the program prints no index, and names the line or the circular entries
instead. What could be misread is refused as malformed. Write `Folding\@home` for `Folding@home`, and
`\#MeToo` for `#MeToo`. For `1,234`, write `1234` if it's one page, or `1, 234` if it's two.

SPEC.md has all the rules, and each failure's message and exit code.

## Limits to know
- ` @ `, `>` and a leading `# ` are always markup unless they're escaped, and so is a leading `##`.
  There's no warning. `tea @ five | 4` is `tea` with a key, `p > 0.05 | 4` is a subentry of `p`, and
  `# of pages | 4` is a comment. Write `tea \@ five`, `p \> 0.05` and `\# of pages`.
- Accented letters, curly quotes and en dashes sort after `z`, so `Émile` follows `Zola`. Give such a
  heading a key, as in `Émile @ Emile`, `O’Brien @ OBrien` or `Franco–Prussian @ Franco-Prussian`.
- A heading that ends in a comma and a number can look like a heading and a page. `Apollo, 11 | 45`
  and `Apollo | 11, 45` both print `Apollo, 11, 45`. No markup tells them apart, so reword the
  heading, as in `Apollo 11` or `Apollo (11)`.
- `two-digit` keeps more than two digits when a range runs into another hundred. 104 to 208 prints as
  `104–208`, since `104–08` means 104 to 108.
- Headings that only look alike are different entries, such as one with a no-break space and one with
  a plain space, or the two encodings of `é`.
- A `see` can't go to a top-level entry whose first word is a lower-case `also`, since
  `a | see also ran` is a `see also` to `ran`. The words `see` and `also` end at a space, a tab or the
  end of the line, so `a | see also>b` is a `see` to `also > b`.
- A heading may hold `: ` and `; `, and prints as written, though those also join printed targets. So
  `a: b | see a > b` prints `a: b. See a: b`, which looks like a circle.
- Files can be joined with `cat`, byte order marks and all, if each one's last line has its ending.
  Otherwise that line runs into the next file's first, and if it's a comment, may hide it.
- The input may hold 16 MiB, and a path six levels. Nothing limits time or memory. The worst inputs
  that were tried, with millions of entries, took about 5 seconds and under 1 GiB, or 1.5 GiB where
  millions of entries lead to no page.

## What's proved
`stet prove` shows that the following hold for every input, on runs that don't crash or run out of
memory. The proofs rely on three jobs that are only tested: reading what one line says, working out
how a heading or a key sorts, and turning a fault into its message and exit code.

- **No entry is lost.** Each prints exactly once, indented under its parent and sorted among its
  siblings, and nothing else prints.
- **No page is lost or made up.** An entry lists just the pages, figures, tables and notes that you
  gave it, each once and in order, however you ordered or repeated them. A page prints as a main
  discussion exactly when you marked it so.
- **No range misleads.** A single locator is read as the spec says, and each one that's printed reads
  back as itself. Each style keeps just the digits that the spec gives it, and changes nothing else
  in a locator.
- **No reader is stranded.** An entry lists just the targets that you gave it, with the right `See` or
  `See also` and punctuation. Every target is an entry, following `See` never leads in a circle, and
  from every entry a reader can reach a page by subentries and cross-references.
- **No good list is refused.** Input within the size limit is refused exactly when it has a malformed
  line, a conflict, an unknown target or a circular entry. The fault that's found is the first of
  those kinds, with its lowest line or with just the circular entries. Formatting always ends.
- **The index is whole.** When the program succeeds, it has printed just the index of all that it
  read. When it fails, it has printed none of it, unless what failed was writing the output.

The main claims are on `format` in src/index.stet and on `main` in src/main.stet.

## What's only tested
`stet test --scripts` runs the tests. They compare the program with a slow, plain model, on generated
books, on damaged copies of them and on random bytes. They are the only check of these things:

- A line is read as the spec says, with its escapes, spacing, comments and list of locators. A heading
  is read whole or refused, apart from backslashes and the markup under "Limits to know". A number
  with a thousands comma is refused.
- Headings and keys sort as the spec says, in both orders.
- The arguments mean what they should, the right file is opened, the size limit holds, and each
  failure has the right message and exit code.
- The whole index stays the same when its lines are shuffled or repeated, and the style changes only
  the digits after its ranges' dashes. Byte order marks at the start of lines change neither the index
  nor the failure. An entry's printed list of locators, given back on a line, prints the same again.
  The proofs cover parts of these, but don't compare two runs.
- No input crashes the program. test/large.sh tries very long chains of cross-references, and inputs
  near the size limit.

## What's checked at run time
The program can read only a file that's named on its command line, and can change none, as
package.stet says. Any list index or sum that the compiler couldn't prove safe is checked too, and
would stop the program.
