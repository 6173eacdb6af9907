# Notes

## Rules that must always hold
1. A reader who expands a printed range gets the pages or notes that the indexer meant.
2. Every place that an entry's lines give is listed for it exactly once, and no other place is. A place
   is a page's text, its figure, its table, its unnumbered note or one of its numbered notes.
3. No reader is sent in a circle by `see` alone, and an entry is called circular exactly when one of
   R10's two rules says so.
4. No reader is sent to an entry that isn't in the index.
5. The order of the lines, and repeating them, never changes the index, whatever they begin with.
6. Any input gives either the whole index, or one listed failure and no output. Only `unwritable` may
   come after part of the index.
7. Putting byte order marks at the start of any lines never changes the index or the failure, so long
   as the input stays within the size limit.
8. A page's text prints as main exactly when some line marks it main for that entry.
9. An entry's printed locators, given back as its locators, mean the same places and print the same
   again.
10. The choice of style changes nothing but the digits after a range's dash.
11. From every entry of a printed index, a reader can reach a page by subentries and cross-references.
12. A heading that's typed as it stands is read whole, or its line is refused, unless it holds ` @ `,
    `>` or a backslash, or begins with `# ` or `##`, or is just `#`.
13. A page or a note number that's written with a thousands comma is never read as other ones.

## Other rules that a user would notice
- Any argument that starts with `-`, apart from `-` and the two options, is an unknown option. That
  includes `--help`, `--` and `--order=word`. Name such a file as `./-x`.
- An empty FILE, or a path that goes through a file, is `missing`. A folder is `unreadable`, and
  standard input that can't be read is `unreadable: -`.
- A CR that no LF follows is malformed, even at the end of the input.
- `see` and `see also` have to be in lower case.
- An entry may have several `see` targets, and each is a step. A `see` to the entry itself is
  circular, and not a conflict.
- Keys are compared as written, after R1, so `a @ x` and `a @ X` conflict though they sort alike.
- A FILE that's cut short while it's being read is `unreadable`.
