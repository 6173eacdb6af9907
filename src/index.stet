// Turns the whole input into the printed index, or says what's wrong with it. It uses no ports.
part proofs/index, proofs/listing, proofs/printing

import ./collation { Order }
import ./loops
import ./markup { Line, ReferenceKind }
import ./meaning { Route }
import ./merging
import ./outline { EntryId, Outline }
import ./pages { RangeStyle }
import ./locators { Locator }
import ./routes

const byte_order_mark: Str = "\u{feff}"

pub data Options { order: Order, ranges: RangeStyle }

// If several kinds apply, the first is the one reported.
pub type Problem =
  | malformed(line_number: Int)
  | conflict(line_number: Int)
  | unknown_target(line_number: Int)
  | circular(names: List<Text>)

// What an entry's own lines say about it. An entry that's only an ancestor has none.
data Details {
  locators: List<Locator> = [],
  reference_kind: ReferenceKind? = none,
  targets: List<EntryId> = [],
}

// A target may be created by a later line, so it stays a path until all of them have been read.
data Reference { line_number: Int, from: EntryId, target: List<Text> }

data Index {
  outline: Outline = Outline(),
  details: Map<EntryId, Details> = Map(),
  unresolved: List<Reference> = [],
  lines: ProofOnly<List<Line?>> = proof_only([]),  // Those that have been added.
}

pub fn format(input: [u8], options: Options) -> Text {
  spec texts = meaning.texts_of(input)
  spec lines = meaning.lines_of(input)

  // **Output.** Every entry prints once, in order, with just its own locators and targets.
  // promises.stet says what follows from that for the places that are listed.
  claim if succeeds {
    meaning.is_index_of(lines, options.order, options.ranges, result)
  }

  // **Failures.** Each is reported only if no earlier kind applies, and at the lowest line.
  claim if fails Problem.malformed(line_number) {
    meaning.is_first_malformed(texts, line_number)
  } else {
    every text in texts { meaning.is_well_formed(text) }
  }

  claim if fails Problem.conflict(line_number) {
    meaning.is_first_conflict(lines, line_number)
  } else {
    fails Problem.malformed(_) or not meaning.has_conflict(lines)
  }

  claim if fails Problem.unknown_target(line_number) {
    meaning.is_first_unknown_target(lines, line_number)
  } else {
    fails Problem.malformed(_)
      or fails Problem.conflict(_)
      or meaning.has_known_targets(lines, lines)
  }

  // **P13.** No reader is sent in a circle, and no entry is called circular unless it is.
  claim if succeeds { not meaning.has_circular_entry(lines) }
  claim if fails Problem.circular(names) {
    names.size > 0 and meaning.names_circular_entries(lines, names, options.order)
  }

  // **P12.** Wherever a reader starts, there's a page to be found.
  claim if succeeds { meaning.every_entry_leads_to_a_page(lines) }

  // **P6.** No input keeps it going forever.
  claim terminates

  var index = read_index(input)
  index.resolve_references()
  entries = index.outline.sorted_entries(options.order)
  proof entries_are_in_index_order(index, entries, options.order)
  names = index.circular_names(entries)
  if not names.is_empty() { fail Problem.circular(names) }

  proof circular_entry_is_listed(lines, index.paths_of(entries))
  index.printed(entries, options)
}

fn read_index(input: [u8]) -> Index {
  spec texts = meaning.texts_of(input)
  spec lines = meaning.lines_of(input)
  claim if succeeds {
    result.lines == lines and result.is_unresolved() and not meaning.has_conflict(lines)
  }

  claim succeeds or fails Problem.malformed(_) or fails Problem.conflict(_)
  claim if fails Problem.conflict(line_number) { meaning.is_first_conflict(lines, line_number) }
  claim if fails Problem.malformed(line_number) {
    meaning.is_first_malformed(texts, line_number)
  } else {
    every text in texts { meaning.is_well_formed(text) }
  }

  var index = Index {}, first_conflict: Int? = none
  var rest: [u8]? = input, line_number = 0
  while rest is some(unread) {
    invariant 0 <= line_number <= texts.size and texts[line_number..] == texts_left(rest)
    invariant every text in texts[..line_number] { meaning.is_well_formed(text) }
    invariant if first_conflict is some(number) {
      meaning.is_first_conflict(lines, number)
    } else {
      index.lines == lines[..line_number]
        and index.is_unresolved()
        and not meaning.has_conflict(index.lines)
    }

    decreases if rest is some(bytes) { bytes.size + 1 } else { 0 }

    (text, after) = cut_line(unread)
    spec at = line_number
    rest = after
    line_number += 1
    line = markup.parse_line(text) catch _ { fail Problem.malformed(line_number) }
    prove line == lines[at] and lines[..line_number] == lines[..at] + [line]

    // After a conflict the rest is still parsed, since a malformed line is reported ahead of it.
    if first_conflict is none and not index.add_line(line_number, line) {
      first_conflict = line_number
    }
  }

  if first_conflict is some(number) { fail Problem.conflict(number) }
  index
}

// Returns the first line without its leading byte order marks, and what follows its ending. A CR is
// part of that only before an LF.
fn cut_line(input: [u8]) -> ([u8], [u8]?) {
  claim texts_left(input) == [result.0] + texts_left(result.1)
  claim if result.1 is some(after) { after.size < input.size }

  var unmarked = input
  while unmarked.strip_prefix(byte_order_mark) is some(rest) {
    invariant texts_left(unmarked) == texts_left(input) and unmarked.size <= input.size
    decreases unmarked.size

    unmarked = rest
  }

  (line, some(after)) = unmarked.cut('\n') else return (unmarked, none)
  (line.strip_suffix("\r") else line, after)
}

// Returns false if the line completes a conflict (R9), and the index is then of no further use.
fn Index.add_line(edit self, line_number: Int, parsed: Line?) -> Bool {
  proved require @is_unresolved(), line_number == @lines.size + 1
  claim result == not meaning.conflicts(old @lines, parsed)
  claim if result { @lines == old @lines + [parsed] and @is_unresolved() }

  spec earlier = @lines
  @lines = proof_only(earlier + [parsed])
  line = parsed else return true
  entry = add_path(edit @outline, line, proof_only(earlier)) else return false
  prove has_details(@details, @outline.paths, earlier) by {
    new_entries_have_no_details(old self, @outline)
  }

  spec before = @details
  edit details = @details.get_or_insert(entry, Details {})
  prove details.stand_for(earlier, meaning.entry_of(line))
  match line.content {
    :locators(locators) => details.locators.extend(locators)
    :reference(kind, target) => {
      if details.reference_kind is some(other) and other != kind { return false }
      if kind == :see_also and @outline.find(target) == entry { return false }
      details.reference_kind = kind
      @unresolved.push(Reference { line_number, from: entry, target })
    }
  }

  if details.reference_kind == :see and not details.locators.is_empty() { return false }
  prove details.stand_for(earlier + [parsed], meaning.entry_of(line))
  proof other_details_stay(before, @details, @outline, entry, earlier, line)
  proof reference_is_added(old self, self, entry, line)
  true
}

// Creates the line's entry and its ancestors, with their keys. Returns none if it changes a key.
fn add_path(edit outline: Outline, line: Line, earlier: ProofOnly<List<Line?>>) -> EntryId? {
  proved require has_entries(outline.paths, earlier), has_keys(outline, earlier)
  spec headings = meaning.entry_of(line)
  claim (result is none) == meaning.changes_a_key(earlier, line)
  claim if result is some(entry) {
    outline.has(entry)
      and outline.paths[entry] == headings
      and (old outline).paths.is_prefix_of(outline.paths)
      and has_entries(outline.paths, earlier + [some(line)])
      and has_keys(outline, earlier + [some(line)])
  }

  var parent: EntryId? = none
  for at, level in line.path {
    invariant outline.has(parent) and outline.path(parent) == headings[..at]
    invariant outline_grew(old outline, outline, line, at)

    spec before = outline
    id = outline.add(parent, level.heading)
    prove outline.paths[id] == headings[..at + 1]
    proof key_is_known(old outline, outline.paths, id, earlier)
    prove meaning.changes_key_at(earlier, line, at)
      == (level.key is some(key) and outline.keys.get(id) is some(given) and given != key)
    if level.key is some(key) and not outline.set_key(id, key) { return none }
    parent = id
  }

  entry = parent else panic("a path has at least one level")
  proof path_is_added(old outline, outline, earlier, line)
  entry
}

fn Index.resolve_references(edit self) {
  proved require @is_unresolved()
  claim @lines == old @lines
  claim if succeeds {
    @is_resolved()
  } else {
    fails Problem.unknown_target(line_number)
      and meaning.is_first_unknown_target(@lines, line_number)
  }

  references = replace(edit @unresolved, [])
  for at, reference in references {
    invariant has_details(@details, @outline.paths, @lines)
    invariant every done in references[..at] { @outline.paths.has(done.target) }
    invariant has_targets(@details, @outline.paths, references[..at])

    proof entry_has_path(@outline, @lines, reference.target)
    prove meaning.has_known_targets(@lines, @lines[..reference.line_number - 1]) by {
      earlier_targets_are_known(@outline, @lines, references, at, reference.line_number - 1)
    }

    target = @outline.find(reference.target) else fail Problem.unknown_target(reference.line_number)
    @details[reference.from].targets.push(target)
  }

  proof earlier_targets_are_known(@outline, @lines, references, references.size, @lines.size)
  proof references_are_resolved(self, references)
}

// Names those of the entries that are circular.
fn Index.circular_names(self, entries: [EntryId]) -> List<Text> {
  proved require @is_resolved(), every entry in entries { @outline.has(entry) }
  spec expected = @paths_of(entries).filter(path => meaning.is_circular(@lines, path))
  claim result.size == expected.size
    and every at, name in result { name == meaning.name_of(expected[at]) }
  claim meaning.has_circular_entry(@lines) or meaning.every_entry_leads_to_a_page(@lines)

  circular = @circular_entries()
  if circular.is_empty() {
    prove every entry in entries { not meaning.is_circular(@lines, @outline.paths[entry]) }
    return []
  }

  var names = List<Text>()
  for at, entry in entries {
    spec so_far = @paths_of(entries)[..at].filter(path => meaning.is_circular(@lines, path))

    invariant names.size == so_far.size
      and every i, name in names { name == meaning.name_of(so_far[i]) }

    if circular.has(entry) { names.push(@outline.full_name(entry)) }
  }

  names
}

fn Index.circular_entries(self) -> Set<Int> {
  proved require @is_resolved()
  claim every entry, path in @outline.paths {
    result.has(entry) == meaning.is_circular(@lines, path)
  }

  claim meaning.has_circular_entry(@lines) or meaning.every_entry_leads_to_a_page(@lines)

  with_pages = @entries_with_pages()
  steps = @steps(:any_step)
  see_steps = @steps(:see_only)
  proof pages_stand_for_lines(self, with_pages)
  proof steps_stand_for_lines(self, :any_step, steps)  // Each route has its own steps.
  proof steps_stand_for_lines(self, :see_only, see_steps)
  prove every entry, path in @outline.paths {
    routes.reaches_any(steps, entry, with_pages) == meaning.leads_to_a_page(@lines, path)
      and loops.is_on_loop(steps, entry) == meaning.leads_back(@lines, :any_step, path)
      and loops.is_on_loop(see_steps, entry) == meaning.leads_back(@lines, :see_only, path)
  } by {
    pages_agree(self, steps, with_pages, entry)
    loops_agree(self, :any_step, steps, entry)
    loops_agree(self, :see_only, see_steps, entry)  // The same reason serves for both routes.
  }

  proof entries_lead_to_pages(self, steps, with_pages)
  routes.circular_entries(@outline.size(), with_pages, steps, see_steps)
}

fn Index.entries_with_pages(self) -> List<Int> {
  claim @has_pages_at(result)

  var entries = List<Int>()
  for entry, details in @details {
    if not details.locators.is_empty() { entries.push(entry) }
  }

  entries
}

fn Index.steps(self, route: Route) -> List<loops.Step> {
  claim @has_steps(route, result)

  var steps = List<loops.Step>()
  for from, details in @details {
    invariant every step: loops.Step {
      steps.has(step) == (@is_reference(route, step) and not _rest.has(EntryId(step.from)))
    }

    if route == :see_only and details.reference_kind != :see { continue }
    spec before = steps
    for at, to in details.targets {
      invariant every step: loops.Step {
        steps.has(step)
          == (before.has(step)
            or (step.from == from and any done in details.targets[..at] { done == step.to }))
      }

      steps.push(loops.Step { from, to })
    }
  }

  if route == :see_only { return steps }
  for to in 0..@outline.size() {
    invariant every step: loops.Step {
      steps.has(step) == (@is_reference(route, step) or (@is_to_subentry(step) and step.to < to))
    }

    if @outline.parent(to) is some(from) { steps.push(loops.Step { from, to }) }
  }

  steps
}

// `entries` is every entry, in index order.
fn Index.printed(self, entries: [EntryId], options: Options) -> Text {
  spec paths = @paths_of(entries)
  proved require @is_resolved(), @outline.is_listed_by(entries)
  proved require meaning.is_index_order(@lines, paths, options.order)
  claim meaning.is_index_of(@lines, options.order, options.ranges, result)

  proof listed_entries_are_distinct(@outline, entries)
  line_of = lines_by_entry(entries)
  var output = ""
  spec var shown = List<List<Locator>>()
  for line, entry in entries {
    invariant meaning.shows_the_given_pages(@lines, paths[..line], shown)
    invariant output == meaning.printed_lines(@lines, paths, shown, options.ranges)

    spec before = output
    line_begins = output.size
    @print_heading(edit output, entry)
    details = @details.get(entry) else Details {}
    prove @outline.has(entry) and details.stand_for(@lines, paths[line])
    locators = merging.arrange(details.locators)
    prove merging.is_arrangement_of(locators, meaning.locators_for(@lines, paths[line]))
    spec start = meaning.line_start(paths[line], locators, options.ranges)
    print_locators(edit output, locators, options.ranges)
    prove output == before + start
    prove output.bytes[line_begins..] == start
    spec targets = entries.filter(target => details.targets.has(target))
    proof targets_are_listed(self, entries, entry, targets)
    if details.reference_kind is some(kind) {
      if needs_period(output.bytes[line_begins..]) { output.push('.') }
      output.add(" {kind.label} ")
      @print_names(edit output, in_index_order(details.targets, entries, line_of))
    }

    prove output == before + start + meaning.line_end(@lines, paths, paths[line], start)
    output.push('\n')
    spec shown = shown + [locators]
  }

  proof layout_is_index(@lines, meaning.Layout { entries: paths, locators: shown }, options, output)
  output
}

fn Index.print_heading(self, edit output: Text, entry: EntryId) {
  spec path = @outline.path(entry)
  claim path.last() is some(heading)
    and output == old output + repeated_byte(' ', 2 * (path.size - 1)) + heading

  for level in 0..@outline.depth(entry) {
    invariant output == old output + repeated_byte(' ', 2 * level)

    output.add("  ")
  }

  output.add(@outline.heading(entry))
}

fn print_locators(edit output: Text, locators: [Locator], style: RangeStyle) {
  claim output == old output + locators.flat_map(locator => ", " + locator.spelling(style))

  for locator in locators { output.add(", {locator.printed(style)}") }
}

// Whether a period goes between the line so far and its `See`.
fn needs_period(line: [u8]) -> Bool {
  claim result == not meaning.ends_a_sentence(line)

  var rest = line
  while without_closing_quote(rest) is some(shorter) {
    invariant meaning.ends_a_sentence(rest) == meaning.ends_a_sentence(line)
    decreases rest.size

    rest = shorter
  }

  rest.last() is not some('.' | '?' | '!')
}

fn without_closing_quote(text: [u8]) -> [u8]? {
  text.strip_suffix("\"")
    else text.strip_suffix("'")
    else text.strip_suffix("”")
    else text.strip_suffix("’")
}

fn Index.print_names(self, edit output: Text, entries: [EntryId]) {
  spec names = @paths_of(entries).map(path => meaning.name_of(path))
  claim output == old output + names.join("; ")

  for at, entry in entries {
    if at > 0 { output.add("; ") }
    output.add(@outline.full_name(entry))
  }
}

// Returns where each entry is in the list.
fn lines_by_entry(entries: [EntryId]) -> List<Size> {
  claim every entry in entries { entry < result.size and entries.get(result[entry]) == entry }

  var line_of = List<Size>.filled(entries.size, 0)
  for line, entry in entries { line_of[entry] = line }

  line_of
}

// Returns each of the targets once, in the order that `entries` has them.
fn in_index_order(targets: [EntryId], entries: [EntryId], line_of: [Size]) -> List<EntryId> {
  proved require entries.all_distinct(entry => entry)
  proved require every target in targets {
    target < line_of.size and entries.get(line_of[target]) == target
  }

  claim result == entries.filter(entry => targets.has(entry))

  var lines = targets.map(target => line_of[target])
  lines.sort()
  lines.dedup()
  prove every line in lines { line < entries.size }
  prove every line, entry in entries { lines.has(Size(line)) == targets.has(entry) }
  proof ascending_lines_filter(entries, targets, lines)
  lines.map(line => entries[line])
}
