// Carries what's proved of the entries' ids over to their paths: their order, and which are
// circular.
part of index

// ## Index order

spec fn Index.paths_of(self, entries: [EntryId]) -> [List<Text>] {
  claim result.size == entries.size
  claim every at, entry in entries { result[at] == @outline.path(entry) }

  entries.map(entry => @outline.path(entry))
}

proof fn listed_entries_are_distinct(outline: Outline, entries: [EntryId]) {
  require outline.is_listed_by(entries)
  claim entries.all_distinct(entry => entry)
}

proof fn entries_are_in_index_order(index: Index, entries: [EntryId], order: Order) {
  require index.stands_for_lines(), index.outline.is_listed_by(entries)
  require index.outline.is_nested(entries), index.outline.has_siblings_in_order(entries, order)
  claim meaning.is_index_order(index.lines, index.paths_of(entries), order)

  paths = index.paths_of(entries)
  prove every entry in entries { index.outline.has(entry) }
  prove every entry, path in index.outline.paths { paths.has(path) } by {
    prove entries.has(EntryId(entry))
  }

  listed_entries_are_distinct(index.outline, entries)
  prove meaning.lists_each_entry_once(index.lines, paths)
  prove meaning.is_nested(paths)
  prove every entry in entries {
    meaning.key_for(index.lines, index.outline.path(entry)) == index.outline.keys.get(entry)
  }

  prove meaning.has_siblings_in_order(index.lines, paths, order)
}

// ## Circular entries

// There's a step for each target of each entry that has `see`, and no other.
spec fn Index.has_steps(self, steps: [cycles.Step]) -> Bool {
  every step: cycles.Step { steps.has(step) == @is_step(step.from, step.to) }
}

spec fn Index.is_step(self, from: Int, to: Int) -> Bool {
  EntryId.of(from) is some(entry)
    and EntryId.of(to) is some(target)
    and @details.get(entry) is some(details)
    and details.reference_kind == :see
    and details.targets.has(target)
}

// A step stands for a line with `see`, and each such line has a step.
spec fn are_steps_of(lines: [Line?], paths: [List<Text>], steps: [cycles.Step]) -> Bool {
  (every step in steps {
    any line in lines { is_step_of(line, paths, step) }
  })
    and every line in lines {
      meaning.kind_of(line) != :see or any step in steps { is_step_of(line, paths, step) }
    }
}

spec fn is_step_of(line: Line?, paths: [List<Text>], step: cycles.Step) -> Bool {
  meaning.kind_of(line) == :see
    and 0 <= step.from < paths.size
    and paths[step.from] == meaning.entry_of(line)
    and 0 <= step.to < paths.size
    and paths[step.to] == meaning.target_of(line)
}

proof fn steps_stand_for_lines(index: Index, steps: [cycles.Step]) {
  require index.is_resolved(), index.has_steps(steps)
  claim are_steps_of(index.lines, index.outline.paths, steps)

  paths = index.outline.paths
  prove every step in steps {
    any line in index.lines { is_step_of(line, paths, step) }
  } by {
    prove index.is_step(step.from, step.to)
  }

  prove every line in index.lines {
    if meaning.kind_of(line) == :see {
      any step in steps { is_step_of(line, paths, step) }
    }
  } by {
    entry_has_path(index.outline, index.lines, meaning.target_of(line))
    if paths.find_where(path => path == meaning.entry_of(line)) is some(from)
        and paths.find_where(path => path == meaning.target_of(line)) is some(to) {
      prove steps.has(cycles.Step { from, to })
    }
  }
}

proof fn walks_agree(
  lines: [Line?],
  paths: [List<Text>],
  steps: [cycles.Step],
  count: Int,
  from: Int,
  to: Int,
) {
  require are_steps_of(lines, paths, steps), paths.all_distinct(path => path)
  require 0 <= from < paths.size, 0 <= to < paths.size
  decreases count
  claim cycles.leads_in(steps, count, from, to)
    == meaning.leads_in(lines, :see_only, count, paths[from], paths[to])

  if count > 0 {
    prove every step in steps {
      0 <= step.to < paths.size
        and cycles.leads_in(steps, count - 1, step.to, to)
          == meaning.leads_in(lines, :see_only, count - 1, paths[step.to], paths[to])
    } by {
      walks_agree(lines, paths, steps, count - 1, step.to, to)
    }
  }
}

proof fn circular_by_steps(index: Index, steps: [cycles.Step], entry: EntryId) {
  require index.is_resolved(), index.has_steps(steps), index.outline.has(entry)
  claim cycles.is_circular(steps, entry)
    == meaning.is_circular(index.lines, index.outline.paths[entry])

  steps_stand_for_lines(index, steps)
  path = index.outline.paths[entry]
  prove every walk: cycles.Walk {
    cycles.leads_in(steps, walk.steps, entry, entry)
      == meaning.leads_in(index.lines, :see_only, walk.steps, path, path)
  } by {
    walks_agree(index.lines, index.outline.paths, steps, walk.steps, entry, entry)
  }
}

proof fn circular_entry_is_listed(lines: [Line?], entries: [List<Text>]) {
  require meaning.lists_each_entry_once(lines, entries)
  require entries.filter(entry => meaning.is_circular(lines, entry)).size == 0
  claim not meaning.has_circular_entry(lines)

  prove every entry in entries { not meaning.is_circular(lines, entry) }
}
