// Why the printed targets and lines are the ones that the input means.
part of printing

// Taking the entries at ascending positions is the same as filtering them.
proof fn ascending_positions_filter(entries: [EntryId], targets: [EntryId], positions: [Size]) {
  require every position in positions { position < entries.size }
  require every j in 0..positions.size {
    every i in 0..j { positions[i] < positions[j] }
  }

  require every at, entry in entries {
    (any position in positions { position == at }) == targets.has(entry)
  }

  decreases entries.size
  claim entries.filter(entry => targets.has(entry)) == positions.map(position => entries[position])

  if entries.size > 0 {
    last = entries.size - 1
    kept = if positions.size > 0 and positions[positions.size - 1] == last {
      positions.size - 1
    } else {
      positions.size
    }

    ascending_positions_filter(entries[..last], targets, positions[..kept])
  }
}

proof fn filter_by_paths(index: Index, entries: [EntryId], entry: EntryId) {
  require index.is_resolved(),
    index.outline.has(entry),
    every each in entries { index.outline.has(each) }
  decreases entries.size
  claim index.paths_of(
    entries.filter(target => gathering.details_of(index.details, entry).targets.has(target))
  )
    == index.paths_of(entries)
      .filter(target => meaning.refers_to(index.lines, index.outline.paths[entry], target))

  if entries.size > 0 { filter_by_paths(index, entries[..entries.size - 1], entry) }
}

proof fn targets_are_listed(index: Index, entries: [EntryId], entry: EntryId, targets: [EntryId]) {
  spec details = gathering.details_of(index.details, entry)

  require index.is_resolved(), index.outline.is_listed_by(entries), index.outline.has(entry)
  require targets == entries.filter(target => details.targets.has(target))

  claim index.paths_of(targets) == index.paths_of(entries)
    .filter(target => meaning.refers_to(index.lines, index.outline.paths[entry], target))
  claim (targets.size > 0) == (details.reference_kind is not none)

  filter_by_paths(index, entries, entry)
  path = index.outline.paths[entry]

  prove every line in index.lines {
    if meaning.entry_of(line) == path and meaning.kind_of(line) is not none { targets.size > 0 }
  } by {
    gathering.entry_has_path(index.outline, index.lines, meaning.target_of(line))
    if index.outline.paths.find_where(each => each == meaning.target_of(line)) is some(target) {
      prove entries.has(EntryId(target))
    }
  }
}

proof fn layout_is_index(
  lines: [Line?],
  layout: meaning.Layout,
  order: Order,
  style: RangeStyle,
  text: [u8],
) {
  require meaning.is_index_order(lines, layout.entries, order)
  require meaning.shows_the_given_pages(lines, layout.entries, layout.locators)
  require text == meaning.printed_lines(lines, layout.entries, layout.locators, style)
  claim meaning.is_index_of(lines, order, style, text)
}
