// Turns the whole input into the printed index, or says what's wrong with it. It uses no ports.
part proofs/listing

import ./collation { Order }
import ./gathering { Index }
import ./loops
import ./markup { Line }
import ./meaning { Route }
import ./outline { EntryId, Outline }
import ./pages { RangeStyle }
import ./printing
import ./problems { Problem }
import ./reading
import ./routes

pub data Options { order: Order, ranges: RangeStyle }

pub fn format(input: [u8], options: Options) -> Text {
  spec texts = meaning.texts_of(input)
  spec lines = meaning.lines_of(input)

  // **Output.** Every entry prints once, in order, with just its own locators and targets.
  // promises.stet says what follows from that for the places that are listed.
  claim if succeeds {
    meaning.is_index_of(lines, options.order, options.ranges, result)
  }

  // **Failures.** Each is reported only if no earlier kind applies, and at the lowest line.
  claim if fails Problem.malformed(line_number) {
    meaning.is_first_malformed(texts, line_number)
  } else {
    every text in texts { meaning.is_well_formed(text) }
  }

  claim if fails Problem.conflict(line_number) {
    meaning.is_first_conflict(lines, line_number)
  } else {
    fails Problem.malformed(_) or not meaning.has_conflict(lines)
  }

  claim if fails Problem.unknown_target(line_number) {
    meaning.is_first_unknown_target(lines, line_number)
  } else {
    fails Problem.malformed(_)
      or fails Problem.conflict(_)
      or meaning.has_known_targets(lines, lines)
  }

  // **P13.** No reader is sent in a circle, and no entry is called circular unless it is.
  claim if succeeds { not meaning.has_circular_entry(lines) }
  claim if fails Problem.circular(names) {
    names.size > 0 and meaning.names_circular_entries(lines, names, options.order)
  }

  // **P12.** Wherever a reader starts, there's a page to be found.
  claim if succeeds { meaning.every_entry_leads_to_a_page(lines) }

  // **P6.** No input keeps it going forever.
  claim terminates

  var index = reading.read_index(input)
  index.resolve_references()
  entries = index.outline.sorted_entries(options.order)
  proof gathering.entries_are_in_index_order(index, entries, options.order)
  names = circular_names(index, entries)
  if not names.is_empty() { fail Problem.circular(names) }

  proof circular_entry_is_listed(lines, index.paths_of(entries))
  printing.print_index(index, entries, options.order, options.ranges)
}

// Names those of the entries that are circular.
fn circular_names(index: Index, entries: [EntryId]) -> List<Text> {
  proved require index.is_resolved(), every entry in entries { index.outline.has(entry) }
  spec expected = index.paths_of(entries).filter(path => meaning.is_circular(index.lines, path))
  claim result.size == expected.size
    and every at, name in result { name == meaning.name_of(expected[at]) }
  claim meaning.has_circular_entry(index.lines) or meaning.every_entry_leads_to_a_page(index.lines)

  circular = circular_entries(index)
  if circular.is_empty() {
    prove every entry in entries {
      not meaning.is_circular(index.lines, index.outline.paths[entry])
    }

    return []
  }

  var names = List<Text>()
  for at, entry in entries {
    spec so_far =
      index.paths_of(entries)[..at].filter(path => meaning.is_circular(index.lines, path))

    invariant names.size == so_far.size
      and every i, name in names { name == meaning.name_of(so_far[i]) }

    if circular.has(entry) { names.push(index.outline.full_name(entry)) }
  }

  names
}

fn circular_entries(index: Index) -> Set<Int> {
  proved require index.is_resolved()
  claim every entry, path in index.outline.paths {
    result.has(entry) == meaning.is_circular(index.lines, path)
  }

  claim meaning.has_circular_entry(index.lines) or meaning.every_entry_leads_to_a_page(index.lines)

  with_pages = entries_with_pages(index)
  steps = steps_of(index, :any_step)
  see_steps = steps_of(index, :see_only)
  proof pages_stand_for_lines(index, with_pages)
  proof steps_stand_for_lines(index, :any_step, steps)  // Each route has its own steps.
  proof steps_stand_for_lines(index, :see_only, see_steps)
  prove every entry, path in index.outline.paths {
    routes.reaches_any(steps, entry, with_pages) == meaning.leads_to_a_page(index.lines, path)
      and loops.is_on_loop(steps, entry) == meaning.leads_back(index.lines, :any_step, path)
      and loops.is_on_loop(see_steps, entry) == meaning.leads_back(index.lines, :see_only, path)
  } by {
    pages_agree(index, steps, with_pages, entry)
    loops_agree(index, :any_step, steps, entry)
    loops_agree(index, :see_only, see_steps, entry)  // The same reason serves for both routes.
  }

  proof entries_lead_to_pages(index, steps, with_pages)
  routes.circular_entries(index.outline.size(), with_pages, steps, see_steps)
}

fn entries_with_pages(index: Index) -> List<Int> {
  claim has_pages_at(index, result)

  var entries = List<Int>()
  for entry, details in index.details {
    if not details.locators.is_empty() { entries.push(entry) }
  }

  entries
}

fn steps_of(index: Index, route: Route) -> List<loops.Step> {
  claim has_steps(index, route, result)

  var steps = List<loops.Step>()
  for from, details in index.details {
    invariant every step: loops.Step {
      steps.has(step) == (is_reference(index, route, step) and not _rest.has(EntryId(step.from)))
    }

    if route == :see_only and details.reference_kind != :see { continue }
    spec before = steps
    for at, to in details.targets {
      invariant every step: loops.Step {
        steps.has(step)
          == (before.has(step)
            or (step.from == from and any done in details.targets[..at] { done == step.to }))
      }

      steps.push(loops.Step { from, to })
    }
  }

  if route == :see_only { return steps }
  for to in 0..index.outline.size() {
    invariant every step: loops.Step {
      steps.has(step)
        == (is_reference(index, route, step) or (is_to_subentry(index, step) and step.to < to))
    }

    if index.outline.parent(to) is some(from) { steps.push(loops.Step { from, to }) }
  }

  steps
}
