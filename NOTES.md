# Notes

## Rules that must always hold
1. A reader who expands a printed range gets the pages that the indexer meant.
2. No page is lost from an entry, none is added, and none is listed twice.
3. No reader is sent in a circle by `see`, and no entry is called circular unless it is.
4. No reader is sent to an entry that isn't in the index.
5. The order of the lines, and repeating them, never changes the index, whatever they begin with.
6. Any input gives either the whole index, or one listed failure and no output. Only `unwritable` may
   come after part of the index.
7. Putting byte order marks at the start of any lines never changes the index or the failure, so long
   as the input stays within the size limit.

## Other rules that a user would notice
- Any argument that starts with `-`, apart from `-` and the two options, is an unknown option. That
  includes `--help`, `--` and `--order=word`. Name such a file as `./-x`.
- An empty FILE, or a path that goes through a file, is `missing`. A folder is `unreadable`, and
  standard input that can't be read is `unreadable: -`.
- A CR that no LF follows is malformed, even at the end of the input.
- `see` and `see also` have to be in lower case.
- An entry may have several `see` targets, and each is a step. A `see` to the entry itself is
  circular, and not a conflict.
- Keys are compared as written, after R1, so `a @ x` and `a @ X` conflict though they sort alike.
- A FILE that's cut short while it's being read is `unreadable`.
- If the reader of the output goes away before it's all written, the program ends quietly with 141,
  and doesn't report `unwritable`.
