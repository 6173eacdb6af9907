// How the index's tables stand for the lines that were read.
part of gathering

pub spec fn Index.stands_for_lines(self) -> Bool {
  has_entries(@outline.paths, @lines)
    and has_keys(@outline, @lines)
    and has_details(@details, @outline.paths, @lines)
}

// The lines' references are all still waiting for their targets to be looked up.
pub spec fn Index.is_unresolved(self) -> Bool {
  @stands_for_lines()
    and lists_references(@unresolved, @outline.paths, @lines)
    and every _, details in @details { details.targets.size == 0 }
}

// Each entry has just the targets that its lines give it, and they're all entries.
pub spec fn Index.is_resolved(self) -> Bool {
  @stands_for_lines()
    and meaning.has_known_targets(@lines, @lines)
    and every entry, path in @outline.paths {
      every target: EntryId {
        details_of(@details, EntryId(entry)).targets.has(target)
          == (@outline.has(target) and meaning.refers_to(@lines, path, @outline.paths[target]))
      }
    }
}

// ## Entries and keys

// These are just the entries that the lines create.
pub spec fn has_entries(paths: [List<Text>], lines: [Line?]) -> Bool {
  (every path in paths { meaning.is_entry(lines, path) })
    and every line in lines { line is none or paths.has(meaning.entry_of(line)) }
}

spec fn has_keys(outline: Outline, lines: [Line?]) -> Bool {
  every entry, path in outline.paths {
    meaning.is_key_of(lines, path, outline.keys.get(EntryId(entry)))
  }
}

// The outline has gained the line's first `levels` levels, with their keys, and nothing else.
spec fn outline_grew(before: Outline, after: Outline, line: Line, levels: Int) -> Bool {
  before.paths.is_prefix_of(after.paths)
    and (every entry in before.paths.size..after.paths.size {
      after.paths[entry].is_prefix_of(meaning.entry_of(line))
    })
    and every entry, path in after.paths {
      id = EntryId(entry)
      given = if path.size <= levels { meaning.key_given(line, path) } else { none }
      after.keys.get(id) == (before.keys.get(id) else given)
        and (given is none or after.keys.get(id) == given)
    }
}

// No line has mentioned a path that isn't in the outline.
proof fn new_path_is_unmentioned(outline: Outline, lines: [Line?], path: [Text]) {
  require has_entries(outline.paths, lines), path.size > 0, not outline.paths.has(path)
  claim every line in lines { not path.is_prefix_of(meaning.entry_of(line)) }
}

pub proof fn entry_has_path(outline: Outline, lines: [Line?], path: [Text]) {
  require has_entries(outline.paths, lines)
  claim meaning.is_entry(lines, path) == outline.paths.has(path)
}

proof fn key_is_known(before: Outline, paths: [List<Text>], entry: EntryId, lines: [Line?]) {
  require has_entries(before.paths, lines), has_keys(before, lines)
  require before.paths.is_prefix_of(paths), entry < paths.size, paths[entry].size > 0
  require every other in 0..entry { paths[other] != paths[entry] }
  claim meaning.is_key_of(lines, paths[entry], before.keys.get(entry))

  if entry >= before.paths.size { new_path_is_unmentioned(before, lines, paths[entry]) }
}

proof fn path_is_added(before: Outline, after: Outline, earlier: [Line?], line: Line) {
  require has_entries(before.paths, earlier), has_keys(before, earlier)
  require outline_grew(before, after, line, line.path.size), after.paths.has(meaning.entry_of(line))
  claim has_entries(after.paths, earlier + [some(line)]), has_keys(after, earlier + [some(line)])

  prove every entry, path in after.paths {
    meaning.is_key_of(earlier + [some(line)], path, after.keys.get(EntryId(entry)))
  } by {
    key_is_known(before, after.paths, EntryId(entry), earlier)
  }
}

// ## Locators and kinds of reference

pub spec fn details_of(details: Map<EntryId, Details>, entry: EntryId) -> Details {
  details.get(entry) else Details {}
}

pub spec fn Details.stand_for(self, lines: [Line?], entry: [Text]) -> Bool {
  @locators == meaning.locators_for(lines, entry)
    and (@reference_kind == :see) == meaning.has_reference(lines, entry, :see)
    and (@reference_kind == :see_also) == meaning.has_reference(lines, entry, :see_also)
    and (@reference_kind != :see or @locators.size == 0)
}

spec fn has_details(details: Map<EntryId, Details>, paths: [List<Text>], lines: [Line?]) -> Bool {
  (every entry, _ in details { entry < paths.size })
    and every entry, path in paths { details_of(details, EntryId(entry)).stand_for(lines, path) }
}

proof fn new_entries_have_no_details(before: Index, after: Outline) {
  require before.stands_for_lines(), before.outline.paths.is_prefix_of(after.paths)
  claim has_details(before.details, after.paths, before.lines)
}

proof fn other_details_stay(
  before: Map<EntryId, Details>,
  after: Map<EntryId, Details>,
  outline: Outline,
  entry: EntryId,
  earlier: [Line?],
  line: Line,
) {
  require has_details(before, outline.paths, earlier)
  require outline.has(entry), outline.paths[entry] == meaning.entry_of(line)
  require every other: EntryId { other == entry or after.get(other) == before.get(other) }
  require details_of(after, entry).stand_for(earlier + [some(line)], meaning.entry_of(line))
  claim has_details(after, outline.paths, earlier + [some(line)])
}

// ## Targets

spec fn Reference.is_from(self, paths: [List<Text>], lines: [Line?]) -> Bool {
  line = lines.get(@line_number - 1) else return false
  meaning.kind_of(line) is not none
    and @from < paths.size
    and paths[@from] == meaning.entry_of(line)
    and @target == meaning.target_of(line)
}

// There's a reference for each line that has a target, in the order of the lines.
spec fn lists_references(references: [Reference], paths: [List<Text>], lines: [Line?]) -> Bool {
  (every reference in references { reference.is_from(paths, lines) })
    and (every at, line in lines {
      meaning.kind_of(line) is none
        or any reference in references { reference.line_number == at + 1 }
    })
    and every j in 0..references.size {
      every i in 0..j { references[i].line_number < references[j].line_number }
    }
}

spec fn has_targets(
  details: Map<EntryId, Details>,
  paths: [List<Text>],
  done: [Reference],
) -> Bool {
  every entry: EntryId {
    every target: EntryId {
      details_of(details, entry).targets.has(target)
        == (target < paths.size and any reference in done {
          reference.from == entry and reference.target == paths[target]
        })
    }
  }
}

proof fn reference_is_added(before: Index, after: Index, entry: EntryId, line: Line) {
  require lists_references(before.unresolved, before.outline.paths, before.lines)
  require before.outline.paths.is_prefix_of(after.outline.paths)
  require after.lines == before.lines + [some(line)]
  require after.outline.has(entry), after.outline.paths[entry] == meaning.entry_of(line)
  require if line.content is :reference(_, target) {
    after.unresolved.last() is some(added)
      and after.unresolved == before.unresolved + [added]
      and added.line_number == after.lines.size
      and added.from == entry
      and added.target == target
  } else {
    after.unresolved == before.unresolved
  }

  claim lists_references(after.unresolved, after.outline.paths, after.lines)
}

// The first `found` references have been found, and they're those of the first `count` lines.
proof fn earlier_targets_are_known(
  outline: Outline,
  lines: [Line?],
  references: [Reference],
  found: Int,
  count: Int,
) {
  require has_entries(outline.paths, lines), lists_references(references, outline.paths, lines)
  require 0 <= found <= references.size, 0 <= count <= lines.size
  require every done in references[..found] { outline.paths.has(done.target) }
  require found == references.size or references[found].line_number > count
  claim meaning.has_known_targets(lines, lines[..count])
}

proof fn references_are_resolved(index: Index, references: [Reference]) {
  require index.stands_for_lines(), meaning.has_known_targets(index.lines, index.lines)
  require lists_references(references, index.outline.paths, index.lines)
  require has_targets(index.details, index.outline.paths, references)
  claim index.is_resolved()
}

// ## Index order

pub spec fn Index.paths_of(self, entries: [EntryId]) -> [List<Text>] {
  claim result.size == entries.size
  claim every at, entry in entries { result[at] == @outline.path(entry) }

  entries.map(entry => @outline.path(entry))
}

pub proof fn listed_entries_are_distinct(outline: Outline, entries: [EntryId]) {
  require outline.is_listed_by(entries)
  claim entries.all_distinct(entry => entry)
}

pub proof fn entries_are_in_index_order(index: Index, entries: [EntryId], order: Order) {
  require index.stands_for_lines(), index.outline.is_listed_by(entries)
  require index.outline.is_nested(entries), index.outline.has_siblings_in_order(entries, order)
  claim meaning.is_index_order(index.lines, index.paths_of(entries), order)

  paths = index.paths_of(entries)
  prove every entry in entries { index.outline.has(entry) }
  prove every entry, path in index.outline.paths { paths.has(path) } by {
    prove entries.has(EntryId(entry))
  }

  listed_entries_are_distinct(index.outline, entries)
  prove meaning.lists_each_entry_once(index.lines, paths)
  prove meaning.is_nested(paths)
  prove every entry in entries {
    meaning.key_for(index.lines, index.outline.path(entry)) == index.outline.keys.get(entry)
  }

  prove meaning.has_siblings_in_order(index.lines, paths, order)
}
