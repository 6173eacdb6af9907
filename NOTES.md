# Notes

## Open questions about the spec
- Should headings that only look alike be one entry? By R1 and R2 they aren't, so `tea` followed by a
  no-break space prints apart from `tea`, and so do the two ways to encode `é`.
- How does one write a `see` to a heading whose first word is `also`? There's no way, since
  `a | see also ran` is a `see also` to `ran`. If `ran` is an entry too, nothing is reported.
- May a heading hold `: ` or `; `, which also join printed targets? It's allowed, so
  `a: b | see a > b` prints `a: b. See a: b`, which looks like a circle to a reader.
- Is `also` a word in `a | see also>b`? Words are taken to end at spaces and tabs, so this is a `see`
  to the entry `also > b`, while `a | see also > b` is a `see also` with an empty level, and malformed.
- What if the index can't be written? The table of failures has no row for it. The program says
  `unwritable: standard output` and exits with 5, and what was already written stays.

## Rules that must always hold
1. A reader who expands a printed range gets the pages that the indexer meant.
2. No page is lost from an entry, none is added, and none is listed twice.
3. No reader is sent in a circle by `see`, and no entry is called circular unless it is.
4. No reader is sent to an entry that isn't in the index.
5. The order of the lines, and repeating them, never changes the index, whatever they begin with.
6. Any input gives either the whole index, or one listed failure and no output.
7. Putting byte order marks at the start of any lines never changes the index or the failure, so long
   as the input stays within the size limit.

## Other rules that a user would notice
- Any argument that starts with `-`, apart from `-` and the two options, is an unknown option. That
  includes `--help`, `--` and `--order=word`. Name such a file as `./-x`.
- An empty FILE, or a path that goes through a file, is `missing`. A folder is `unreadable`, and
  standard input that can't be read is `unreadable: -`.
- A CR that no LF follows is malformed, even at the end of the input.
- `see` and `see also` have to be in lower case.
- An entry may have several `see` targets, and each is a step. A `see` to the entry itself is
  circular, and not a conflict.
- Keys are compared as written, after R1, so `a @ x` and `a @ X` conflict though they sort alike.
- A FILE that's cut short while it's being read is `unreadable`.
- If the reader of the output goes away before it's all written, the program ends quietly with 141.
