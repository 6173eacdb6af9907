# Notes

## Rules that must always hold
These have no numbers of their own. Comments and tests cite only SPEC.md's, such as R10 or P12, and
give any other rule in words.

- An entry's printed locators mean what the indexer meant. With their ranges expanded, they list each
  place that its lines give exactly once, and no other. Given back as its locators, they mean the same
  places and print the same again (P1, P8, P10).
- A page's text prints as main exactly when some line marks it main for that entry (P9).
- The choice of style changes nothing but the digits after a range's dash (P11).
- A printed index never strands a reader. Every target is an entry, `see` alone never leads in a
  circle, and from every entry a page can be reached by subentries and cross-references. An entry is
  called circular exactly when one of R10's two rules says so (R10, P12, P13).
- The order of the lines, and repeating them, never changes the index, whatever they begin with (P5).
- Putting byte order marks at the start of any lines never changes the index or the failure, so long
  as the input stays within the size limit (P7).
- Any input gives either the whole index, or one listed failure and no output. Only `unwritable` may
  come after part of the index (P6).
- A heading that's typed as it stands is read whole, or its line is refused, unless it holds ` @ `,
  `>` or a backslash, or begins with `# ` or `##`, or is just `#`.
- A page or a note number that's written with a thousands comma is never read as other ones.

## Other rules that a user would notice
- Any argument that starts with `-`, apart from `-` and the two options, is an unknown option. That
  includes `--help`, `--` and `--order=word`. Name such a file as `./-x`.
- A FILE whose name is empty, or whose path goes through a file, is `missing`.
- A folder is `unreadable`, and so is a FILE that's cut short while it's being read. Standard input
  that can't be read is `unreadable: -`.
- `see` and `see also` have to be in lower case.
- An entry may have several `see` targets, and each is a step.
- Keys are compared as written, after R1, so `a @ x` and `a @ X` conflict though they sort alike.
