// Prints the index: each entry's heading, its locators and its cross-references.
part proofs/printing

import ./collation { Order }
import ./gathering { Details, Index }
import ./locators { Locator }
import ./markup { Line }
import ./meaning
import ./merging
import ./outline { EntryId }
import ./pages { RangeStyle }

// `entries` is every entry, in index order, and `order` is what they were sorted by.
pub fn print_index(index: Index, entries: [EntryId], order: Order, style: RangeStyle) -> Text {
  spec paths = index.paths_of(entries)
  proved require index.is_resolved(), index.outline.is_listed_by(entries)
  proved require meaning.is_index_order(index.lines, paths, order)
  claim meaning.is_index_of(index.lines, order, style, result)

  proof gathering.listed_entries_are_distinct(index.outline, entries)
  position_of = positions_by_entry(entries)
  var output = ""
  spec var shown = List<List<Locator>>()
  for position, entry in entries {
    invariant meaning.shows_the_given_pages(index.lines, paths[..position], shown)
    invariant output == meaning.printed_lines(index.lines, paths, shown, style)

    spec before = output
    first_byte = output.size
    print_heading(edit output, index, entry)
    details = index.details.get(entry) else Details {}
    prove index.outline.has(entry) and details.stand_for(index.lines, paths[position])
    locators = merging.arrange(details.locators)
    prove merging.is_arrangement_of(locators, meaning.locators_for(index.lines, paths[position]))
    spec start = meaning.line_start(paths[position], locators, style)
    print_locators(edit output, locators, style)
    prove output == before + start
    prove output.bytes[first_byte..] == start
    spec targets = entries.filter(target => details.targets.has(target))
    proof targets_are_listed(index, entries, entry, targets)
    if details.reference_kind is some(kind) {
      if needs_period(output.bytes[first_byte..]) { output.push('.') }
      output.add(" {kind.label} ")
      print_names(edit output, index, in_index_order(details.targets, entries, position_of))
    }

    prove output == before + start + meaning.line_end(index.lines, paths, paths[position], start)
    output.push('\n')
    spec shown = shown + [locators]
  }

  proof layout_is_index(
    index.lines,
    meaning.Layout { entries: paths, locators: shown },
    order,
    style,
    output,
  )
  output
}

fn print_heading(edit output: Text, index: Index, entry: EntryId) {
  spec path = index.outline.path(entry)
  claim path.last() is some(heading)
    and output == old output + repeated_byte(' ', 2 * (path.size - 1)) + heading

  for level in 0..index.outline.depth(entry) {
    invariant output == old output + repeated_byte(' ', 2 * level)

    output.add("  ")
  }

  output.add(index.outline.heading(entry))
}

fn print_locators(edit output: Text, locators: [Locator], style: RangeStyle) {
  claim output == old output + locators.flat_map(locator => ", " + locator.spelling(style))

  for locator in locators { output.add(", {locator.printed(style)}") }
}

// ## Targets

fn print_names(edit output: Text, index: Index, entries: [EntryId]) {
  spec names = index.paths_of(entries).map(path => meaning.name_of(path))
  claim output == old output + names.join("; ")

  for at, entry in entries {
    if at > 0 { output.add("; ") }
    output.add(index.outline.full_name(entry))
  }
}

// Returns where each entry is in the list.
fn positions_by_entry(entries: [EntryId]) -> List<Size> {
  claim every entry in entries { entry < result.size and entries.get(result[entry]) == entry }

  var position_of = List<Size>.filled(entries.size, 0)
  for position, entry in entries { position_of[entry] = position }

  position_of
}

// Returns each of the targets once, in the order that `entries` has them.
fn in_index_order(targets: [EntryId], entries: [EntryId], position_of: [Size]) -> List<EntryId> {
  proved require entries.all_distinct(entry => entry)
  proved require every target in targets {
    target < position_of.size and entries.get(position_of[target]) == target
  }

  claim result == entries.filter(entry => targets.has(entry))

  var positions = targets.map(target => position_of[target])
  positions.sort()
  positions.dedup()
  prove every position in positions { position < entries.size }
  prove every position, entry in entries { positions.has(Size(position)) == targets.has(entry) }
  proof ascending_positions_filter(entries, targets, positions)
  positions.map(position => entries[position])
}

// ## The period before `See`

// Whether a period goes between what an entry has printed so far and its `See`.
fn needs_period(text: [u8]) -> Bool {
  claim result == not meaning.ends_a_sentence(text)

  var rest = text
  while without_closing_quote(rest) is some(shorter) {
    invariant meaning.ends_a_sentence(rest) == meaning.ends_a_sentence(text)
    decreases rest.size

    rest = shorter
  }

  rest.last() is not some('.' | '?' | '!')
}

fn without_closing_quote(text: [u8]) -> [u8]? {
  text.strip_suffix("\"")
    else text.strip_suffix("'")
    else text.strip_suffix("”")
    else text.strip_suffix("’")
}
