// Turns the whole input into the printed index, or says what's wrong with it. It uses no ports.
import ./circles
import ./collation { Order }
import ./gathering
import ./meaning
import ./pages { RangeStyle }
import ./printing
import ./problems { Problem }
import ./reading

pub data Options { order: Order, ranges: RangeStyle }

pub fn format(input: [u8], options: Options) -> Text {
  spec texts = meaning.texts_of(input)
  spec lines = meaning.lines_of(input)

  // **Output.** Every entry prints once, in order, with just its own locators and targets.
  // promises.stet says what follows from that for the places that are listed.
  claim if succeeds {
    meaning.is_index_of(lines, options.order, options.ranges, result)
  }

  // **Failures.** Each is reported only if no earlier kind applies, and at the lowest line.
  claim if fails Problem.malformed(line_number) {
    meaning.is_first_malformed(texts, line_number)
  } else {
    every text in texts { meaning.is_well_formed(text) }
  }

  claim if fails Problem.conflict(line_number) {
    meaning.is_first_conflict(lines, line_number)
  } else {
    fails Problem.malformed(_) or not meaning.has_conflict(lines)
  }

  claim if fails Problem.unknown_target(line_number) {
    meaning.is_first_unknown_target(lines, line_number)
  } else {
    fails Problem.malformed(_)
      or fails Problem.conflict(_)
      or meaning.has_known_targets(lines, lines)
  }

  // **P13.** No reader is sent in a circle, and no entry is called circular unless it is.
  claim if succeeds { not circles.has_circular_entry(lines) }
  claim if fails Problem.circular(names) {
    names.size > 0 and circles.names_circular_entries(lines, names, options.order)
  }

  // **P12.** Wherever a reader starts, there's a page to be found.
  claim if succeeds { circles.every_entry_leads_to_a_page(lines) }

  // **P6.** No input keeps it going forever.
  claim terminates

  var index = reading.read_index(input)
  index.resolve_references()
  entries = index.outline.sorted_entries(options.order)
  proof gathering.entries_are_in_index_order(index, entries, options.order)
  names = circles.circular_names(index, entries)
  if not names.is_empty() { fail Problem.circular(names) }

  proof circles.circular_entry_is_listed(lines, index.paths_of(entries))
  printing.print_index(index, entries, options.order, options.ranges)
}
