# backindex

Checks a book indexer's headings, pages and cross-references, given in any order, and prints the
sorted, nested index. SPEC.md has the markup, the rules and the failures.

    backindex [--order word|letter] [--ranges chicago|minimal|full] [FILE]

Build it with `stet build -o tmp/backindex`, and then:

    $ printf 'tea > green | 321-5, 324-328, 329\nchai | see tea\ntea | 7\n' | tmp/backindex
    chai. See tea
    tea, 7
      green, 321–28, 329

## What's proved
These hold for every call that returns.
- In every style, the digits that are chosen for a range's end expand to exactly that end (P1). For
  `minimal`, no shorter suffix would (P2). An end in the input is expanded by the same rule.
  See src/pages.stet.
- Merging gives ascending locators that share no page, and that cover exactly the pages that were
  given (P3). Locators that merely adjoin stay apart. See src/merging.stet.
- Given a list of steps, the cycle finder names an entry exactly when one or more of them lead from
  it back to it (P4). See src/cycles.stet.

## What's only tested
- How many digits `chicago` and `full` keep.
- Reading the lines, sorting, finding conflicts and unknown targets, gathering the locators and steps
  for the proved functions, and printing their answers. The whole program is compared with a plain
  model, in src/model.tests.
- Shuffling or repeating valid lines never changes the output (P5).
- Any input gives an index or a listed failure (P6). That includes a chain of 100,000 `see` steps,
  and inputs near the size limit, in test/large.sh.

The limits in package.stet are checked at run time: it can read only a file that's named on its
command line, and can change none. The worst 16 MiB inputs that were tried, with millions of
entries, took under 3 seconds and 900 MB.
