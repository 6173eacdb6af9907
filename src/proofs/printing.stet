// Why the printed targets and lines are the ones that the input means.
part of index

// Taking the entries at ascending lines is the same as filtering them.
proof fn ascending_lines_filter(entries: [EntryId], targets: [EntryId], lines: [Size]) {
  require every line in lines { line < entries.size }
  require every j in 0..lines.size {
    every i in 0..j { lines[i] < lines[j] }
  }

  require every at, entry in entries {
    (any line in lines { line == at }) == targets.has(entry)
  }

  decreases entries.size
  claim entries.filter(entry => targets.has(entry)) == lines.map(line => entries[line])

  if entries.size > 0 {
    last = entries.size - 1
    kept = if lines.size > 0 and lines[lines.size - 1] == last {
      lines.size - 1
    } else {
      lines.size
    }

    ascending_lines_filter(entries[..last], targets, lines[..kept])
  }
}

proof fn filter_by_paths(index: Index, entries: [EntryId], entry: EntryId) {
  require index.is_resolved(),
    index.outline.has(entry),
    every each in entries { index.outline.has(each) }
  decreases entries.size
  claim index.paths_of(
    entries.filter(target => gathering.details_of(index.details, entry).targets.has(target))
  )
    == index.paths_of(entries)
      .filter(target => meaning.refers_to(index.lines, index.outline.paths[entry], target))

  if entries.size > 0 { filter_by_paths(index, entries[..entries.size - 1], entry) }
}

proof fn targets_are_listed(index: Index, entries: [EntryId], entry: EntryId, targets: [EntryId]) {
  spec details = gathering.details_of(index.details, entry)

  require index.is_resolved(), index.outline.is_listed_by(entries), index.outline.has(entry)
  require targets == entries.filter(target => details.targets.has(target))

  claim index.paths_of(targets) == index.paths_of(entries)
    .filter(target => meaning.refers_to(index.lines, index.outline.paths[entry], target))
  claim (targets.size > 0) == (details.reference_kind is not none)

  filter_by_paths(index, entries, entry)
  path = index.outline.paths[entry]

  prove every line in index.lines {
    if meaning.entry_of(line) == path and meaning.kind_of(line) is not none { targets.size > 0 }
  } by {
    gathering.entry_has_path(index.outline, index.lines, meaning.target_of(line))
    if index.outline.paths.find_where(each => each == meaning.target_of(line)) is some(target) {
      prove entries.has(EntryId(target))
    }
  }
}

proof fn layout_is_index(lines: [Line?], layout: meaning.Layout, options: Options, text: [u8]) {
  require meaning.is_index_order(lines, layout.entries, options.order)
  require meaning.shows_the_given_pages(lines, layout.entries, layout.locators)
  require text == meaning.printed_lines(lines, layout.entries, layout.locators, options.ranges)
  claim meaning.is_index_of(lines, options.order, options.ranges, text)
}
