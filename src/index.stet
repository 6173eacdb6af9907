// Turns the whole input into the printed index, or says what's wrong with it. It uses no ports.
part proofs/listing, proofs/printing

import ./collation { Order }
import ./gathering { Details, Index }
import ./loops
import ./markup { Line }
import ./meaning { Route }
import ./merging
import ./outline { EntryId, Outline }
import ./pages { RangeStyle }
import ./locators { Locator }
import ./problems { Problem }
import ./reading
import ./routes

pub data Options { order: Order, ranges: RangeStyle }

pub fn format(input: [u8], options: Options) -> Text {
  spec texts = meaning.texts_of(input)
  spec lines = meaning.lines_of(input)

  // **Output.** Every entry prints once, in order, with just its own locators and targets.
  // promises.stet says what follows from that for the places that are listed.
  claim if succeeds {
    meaning.is_index_of(lines, options.order, options.ranges, result)
  }

  // **Failures.** Each is reported only if no earlier kind applies, and at the lowest line.
  claim if fails Problem.malformed(line_number) {
    meaning.is_first_malformed(texts, line_number)
  } else {
    every text in texts { meaning.is_well_formed(text) }
  }

  claim if fails Problem.conflict(line_number) {
    meaning.is_first_conflict(lines, line_number)
  } else {
    fails Problem.malformed(_) or not meaning.has_conflict(lines)
  }

  claim if fails Problem.unknown_target(line_number) {
    meaning.is_first_unknown_target(lines, line_number)
  } else {
    fails Problem.malformed(_)
      or fails Problem.conflict(_)
      or meaning.has_known_targets(lines, lines)
  }

  // **P13.** No reader is sent in a circle, and no entry is called circular unless it is.
  claim if succeeds { not meaning.has_circular_entry(lines) }
  claim if fails Problem.circular(names) {
    names.size > 0 and meaning.names_circular_entries(lines, names, options.order)
  }

  // **P12.** Wherever a reader starts, there's a page to be found.
  claim if succeeds { meaning.every_entry_leads_to_a_page(lines) }

  // **P6.** No input keeps it going forever.
  claim terminates

  var index = reading.read_index(input)
  index.resolve_references()
  entries = index.outline.sorted_entries(options.order)
  proof gathering.entries_are_in_index_order(index, entries, options.order)
  names = circular_names(index, entries)
  if not names.is_empty() { fail Problem.circular(names) }

  proof circular_entry_is_listed(lines, index.paths_of(entries))
  printed(index, entries, options)
}

// Names those of the entries that are circular.
fn circular_names(index: Index, entries: [EntryId]) -> List<Text> {
  proved require index.is_resolved(), every entry in entries { index.outline.has(entry) }
  spec expected = index.paths_of(entries).filter(path => meaning.is_circular(index.lines, path))
  claim result.size == expected.size
    and every at, name in result { name == meaning.name_of(expected[at]) }
  claim meaning.has_circular_entry(index.lines) or meaning.every_entry_leads_to_a_page(index.lines)

  circular = circular_entries(index)
  if circular.is_empty() {
    prove every entry in entries {
      not meaning.is_circular(index.lines, index.outline.paths[entry])
    }

    return []
  }

  var names = List<Text>()
  for at, entry in entries {
    spec so_far =
      index.paths_of(entries)[..at].filter(path => meaning.is_circular(index.lines, path))

    invariant names.size == so_far.size
      and every i, name in names { name == meaning.name_of(so_far[i]) }

    if circular.has(entry) { names.push(index.outline.full_name(entry)) }
  }

  names
}

fn circular_entries(index: Index) -> Set<Int> {
  proved require index.is_resolved()
  claim every entry, path in index.outline.paths {
    result.has(entry) == meaning.is_circular(index.lines, path)
  }

  claim meaning.has_circular_entry(index.lines) or meaning.every_entry_leads_to_a_page(index.lines)

  with_pages = entries_with_pages(index)
  steps = steps_of(index, :any_step)
  see_steps = steps_of(index, :see_only)
  proof pages_stand_for_lines(index, with_pages)
  proof steps_stand_for_lines(index, :any_step, steps)  // Each route has its own steps.
  proof steps_stand_for_lines(index, :see_only, see_steps)
  prove every entry, path in index.outline.paths {
    routes.reaches_any(steps, entry, with_pages) == meaning.leads_to_a_page(index.lines, path)
      and loops.is_on_loop(steps, entry) == meaning.leads_back(index.lines, :any_step, path)
      and loops.is_on_loop(see_steps, entry) == meaning.leads_back(index.lines, :see_only, path)
  } by {
    pages_agree(index, steps, with_pages, entry)
    loops_agree(index, :any_step, steps, entry)
    loops_agree(index, :see_only, see_steps, entry)  // The same reason serves for both routes.
  }

  proof entries_lead_to_pages(index, steps, with_pages)
  routes.circular_entries(index.outline.size(), with_pages, steps, see_steps)
}

fn entries_with_pages(index: Index) -> List<Int> {
  claim has_pages_at(index, result)

  var entries = List<Int>()
  for entry, details in index.details {
    if not details.locators.is_empty() { entries.push(entry) }
  }

  entries
}

fn steps_of(index: Index, route: Route) -> List<loops.Step> {
  claim has_steps(index, route, result)

  var steps = List<loops.Step>()
  for from, details in index.details {
    invariant every step: loops.Step {
      steps.has(step) == (is_reference(index, route, step) and not _rest.has(EntryId(step.from)))
    }

    if route == :see_only and details.reference_kind != :see { continue }
    spec before = steps
    for at, to in details.targets {
      invariant every step: loops.Step {
        steps.has(step)
          == (before.has(step)
            or (step.from == from and any done in details.targets[..at] { done == step.to }))
      }

      steps.push(loops.Step { from, to })
    }
  }

  if route == :see_only { return steps }
  for to in 0..index.outline.size() {
    invariant every step: loops.Step {
      steps.has(step)
        == (is_reference(index, route, step) or (is_to_subentry(index, step) and step.to < to))
    }

    if index.outline.parent(to) is some(from) { steps.push(loops.Step { from, to }) }
  }

  steps
}

// `entries` is every entry, in index order.
fn printed(index: Index, entries: [EntryId], options: Options) -> Text {
  spec paths = index.paths_of(entries)
  proved require index.is_resolved(), index.outline.is_listed_by(entries)
  proved require meaning.is_index_order(index.lines, paths, options.order)
  claim meaning.is_index_of(index.lines, options.order, options.ranges, result)

  proof gathering.listed_entries_are_distinct(index.outline, entries)
  line_of = lines_by_entry(entries)
  var output = ""
  spec var shown = List<List<Locator>>()
  for line, entry in entries {
    invariant meaning.shows_the_given_pages(index.lines, paths[..line], shown)
    invariant output == meaning.printed_lines(index.lines, paths, shown, options.ranges)

    spec before = output
    line_begins = output.size
    print_heading(edit output, index, entry)
    details = index.details.get(entry) else Details {}
    prove index.outline.has(entry) and details.stand_for(index.lines, paths[line])
    locators = merging.arrange(details.locators)
    prove merging.is_arrangement_of(locators, meaning.locators_for(index.lines, paths[line]))
    spec start = meaning.line_start(paths[line], locators, options.ranges)
    print_locators(edit output, locators, options.ranges)
    prove output == before + start
    prove output.bytes[line_begins..] == start
    spec targets = entries.filter(target => details.targets.has(target))
    proof targets_are_listed(index, entries, entry, targets)
    if details.reference_kind is some(kind) {
      if needs_period(output.bytes[line_begins..]) { output.push('.') }
      output.add(" {kind.label} ")
      print_names(edit output, index, in_index_order(details.targets, entries, line_of))
    }

    prove output == before + start + meaning.line_end(index.lines, paths, paths[line], start)
    output.push('\n')
    spec shown = shown + [locators]
  }

  proof layout_is_index(
    index.lines,
    meaning.Layout { entries: paths, locators: shown },
    options,
    output,
  )
  output
}

fn print_heading(edit output: Text, index: Index, entry: EntryId) {
  spec path = index.outline.path(entry)
  claim path.last() is some(heading)
    and output == old output + repeated_byte(' ', 2 * (path.size - 1)) + heading

  for level in 0..index.outline.depth(entry) {
    invariant output == old output + repeated_byte(' ', 2 * level)

    output.add("  ")
  }

  output.add(index.outline.heading(entry))
}

fn print_locators(edit output: Text, locators: [Locator], style: RangeStyle) {
  claim output == old output + locators.flat_map(locator => ", " + locator.spelling(style))

  for locator in locators { output.add(", {locator.printed(style)}") }
}

// Whether a period goes between the line so far and its `See`.
fn needs_period(line: [u8]) -> Bool {
  claim result == not meaning.ends_a_sentence(line)

  var rest = line
  while without_closing_quote(rest) is some(shorter) {
    invariant meaning.ends_a_sentence(rest) == meaning.ends_a_sentence(line)
    decreases rest.size

    rest = shorter
  }

  rest.last() is not some('.' | '?' | '!')
}

fn without_closing_quote(text: [u8]) -> [u8]? {
  text.strip_suffix("\"")
    else text.strip_suffix("'")
    else text.strip_suffix("”")
    else text.strip_suffix("’")
}

fn print_names(edit output: Text, index: Index, entries: [EntryId]) {
  spec names = index.paths_of(entries).map(path => meaning.name_of(path))
  claim output == old output + names.join("; ")

  for at, entry in entries {
    if at > 0 { output.add("; ") }
    output.add(index.outline.full_name(entry))
  }
}

// Returns where each entry is in the list.
fn lines_by_entry(entries: [EntryId]) -> List<Size> {
  claim every entry in entries { entry < result.size and entries.get(result[entry]) == entry }

  var line_of = List<Size>.filled(entries.size, 0)
  for line, entry in entries { line_of[entry] = line }

  line_of
}

// Returns each of the targets once, in the order that `entries` has them.
fn in_index_order(targets: [EntryId], entries: [EntryId], line_of: [Size]) -> List<EntryId> {
  proved require entries.all_distinct(entry => entry)
  proved require every target in targets {
    target < line_of.size and entries.get(line_of[target]) == target
  }

  claim result == entries.filter(entry => targets.has(entry))

  var lines = targets.map(target => line_of[target])
  lines.sort()
  lines.dedup()
  prove every line in lines { line < entries.size }
  prove every line, entry in entries { lines.has(Size(line)) == targets.has(entry) }
  proof ascending_lines_filter(entries, targets, lines)
  lines.map(line => entries[line])
}
