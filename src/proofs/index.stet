// How the index's tables stand for the lines that were read.
part of index

spec fn texts_left(rest: [u8]?) -> [List<u8>] {
  if rest is some(unread) { meaning.split_lines(unread) } else { [] }
}

spec fn Index.stands_for_lines(self) -> Bool {
  has_entries(@outline.paths, @lines)
    and has_keys(@outline, @lines)
    and has_details(@details, @outline.paths, @lines)
}

// ## Entries and keys

// These are just the entries that the lines create.
spec fn has_entries(paths: [List<Text>], lines: [Line?]) -> Bool {
  (every path in paths { meaning.is_entry(lines, path) })
    and every line in lines { line is none or paths.has(meaning.entry_of(line)) }
}

spec fn has_keys(outline: Outline, lines: [Line?]) -> Bool {
  every entry, path in outline.paths {
    meaning.is_key_of(lines, path, outline.keys.get(EntryId(entry)))
  }
}

// The outline has gained the line's first `levels` levels, with their keys, and nothing else.
spec fn outline_grew(before: Outline, after: Outline, line: Line, levels: Int) -> Bool {
  before.paths.is_prefix_of(after.paths)
    and (every entry in before.paths.size..after.paths.size {
      after.paths[entry].is_prefix_of(meaning.entry_of(line))
    })
    and every entry, path in after.paths {
      id = EntryId(entry)
      given = if path.size <= levels { meaning.key_given(line, path) } else { none }
      after.keys.get(id) == (before.keys.get(id) else given)
        and (given is none or after.keys.get(id) == given)
    }
}

// No line has mentioned a path that isn't in the outline.
proof fn new_path_is_unmentioned(outline: Outline, lines: [Line?], path: [Text]) {
  require has_entries(outline.paths, lines), path.size > 0, not outline.paths.has(path)
  claim every line in lines { not path.is_prefix_of(meaning.entry_of(line)) }
}

proof fn key_is_known(before: Outline, paths: [List<Text>], entry: EntryId, lines: [Line?]) {
  require has_entries(before.paths, lines), has_keys(before, lines)
  require before.paths.is_prefix_of(paths), entry < paths.size, paths[entry].size > 0
  require every other in 0..entry { paths[other] != paths[entry] }
  claim meaning.is_key_of(lines, paths[entry], before.keys.get(entry))

  if entry >= before.paths.size { new_path_is_unmentioned(before, lines, paths[entry]) }
}

proof fn path_is_added(before: Outline, after: Outline, earlier: [Line?], line: Line) {
  require has_entries(before.paths, earlier), has_keys(before, earlier)
  require outline_grew(before, after, line, line.path.size), after.paths.has(meaning.entry_of(line))
  claim has_entries(after.paths, earlier + [some(line)]), has_keys(after, earlier + [some(line)])

  prove every entry, path in after.paths {
    meaning.is_key_of(earlier + [some(line)], path, after.keys.get(EntryId(entry)))
  } by {
    key_is_known(before, after.paths, EntryId(entry), earlier)
  }
}

// ## Locators and kinds of reference

spec fn details_of(details: Map<EntryId, Details>, entry: EntryId) -> Details {
  details.get(entry) else Details {}
}

spec fn Details.stand_for(self, lines: [Line?], entry: [Text]) -> Bool {
  @locators == meaning.locators_for(lines, entry)
    and (@reference_kind == :see) == meaning.has_reference(lines, entry, :see)
    and (@reference_kind == :see_also) == meaning.has_reference(lines, entry, :see_also)
    and (@reference_kind != :see or @locators.size == 0)
}

spec fn has_details(details: Map<EntryId, Details>, paths: [List<Text>], lines: [Line?]) -> Bool {
  (every entry, _ in details { entry < paths.size })
    and every entry, path in paths { details_of(details, EntryId(entry)).stand_for(lines, path) }
}

proof fn unmentioned_has_no_locators(lines: [Line?], path: [Text]) {
  require every line in lines { meaning.entry_of(line) != path }
  claim meaning.locators_for(lines, path).size == 0
}

proof fn new_entries_have_no_details(before: Index, after: Outline) {
  require before.stands_for_lines(), before.outline.paths.is_prefix_of(after.paths)
  claim has_details(before.details, after.paths, before.lines)

  prove every entry in before.outline.paths.size..after.paths.size {
    details_of(before.details, EntryId(entry)).stand_for(before.lines, after.paths[entry])
  } by {
    new_path_is_unmentioned(before.outline, before.lines, after.paths[entry])
    unmentioned_has_no_locators(before.lines, after.paths[entry])
  }
}

proof fn other_details_stay(
  before: Map<EntryId, Details>,
  after: Map<EntryId, Details>,
  outline: Outline,
  entry: EntryId,
  earlier: [Line?],
  line: Line,
) {
  require has_details(before, outline.paths, earlier)
  require outline.has(entry), outline.paths[entry] == meaning.entry_of(line)
  require every other: EntryId { other == entry or after.get(other) == before.get(other) }
  require details_of(after, entry).stand_for(earlier + [some(line)], meaning.entry_of(line))
  claim has_details(after, outline.paths, earlier + [some(line)])
}
