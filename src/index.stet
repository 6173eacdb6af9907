// Turns the whole input into the printed index, or says what's wrong with it. It uses no ports.
import ./collation { Order }
import ./cycles
import ./markup { ReferenceKind }
import ./merging
import ./outline { EntryId, Outline }
import ./pages { Locator, RangeStyle }

const byte_order_mark: Str = "\u{feff}"

pub data Options { order: Order, ranges: RangeStyle }

// If several kinds apply, the first is the one reported.
pub type Problem =
  | malformed(line_number: Int)
  | conflict(line_number: Int)
  | unknown_target(line_number: Int)
  | circular(names: List<Text>)

// What an entry's own lines say about it. An entry that's only an ancestor has none.
data Details {
  locators: List<Locator> = [],
  reference_kind: ReferenceKind? = none,
  targets: List<EntryId> = [],
}

// A target may be created by a later line, so it stays a path until all of them have been read.
data Reference { line_number: Int, from: EntryId, target: List<Text> }

data Index {
  outline: Outline = Outline(),
  details: Map<EntryId, Details> = Map(),
  unresolved: List<Reference> = [],
}

pub fn format(input: [u8], options: Options) -> Text {
  var index = read_index(input)
  index.resolve_references()
  entries = index.outline.sorted_entries(options.order)
  index.check_cycles(entries)
  index.printed(entries, options.ranges)
}

fn read_index(input: [u8]) -> Index {
  var index = Index {}, first_conflict: Int? = none
  for_each_line(input.strip_prefix(byte_order_mark) else input, (line_number, bytes) => {
    parsed = markup.parse_line(bytes) catch _ { fail Problem.malformed(line_number) }

    // After a conflict the rest is still parsed, since a malformed line is reported ahead of it.
    if parsed is some(line) and first_conflict is none and not index.add_line(line_number, line) {
      first_conflict = line_number
    }
  })

  if first_conflict is some(line_number) { fail Problem.conflict(line_number) }
  index
}

// A CR is part of a line's ending only if an LF follows it.
fn for_each_line<E>(input: [u8], handle: fn(Int, [u8]) fails E) {
  var rest = input, line_number = 1
  while rest.cut('\n') is (line, some(after)) {
    handle(line_number, line.strip_suffix("\r") else line)
    rest = after
    line_number += 1
  }

  handle(line_number, rest)
}

// Returns false if the line completes a conflict (R9), and the index is then of no further use.
fn Index.add_line(edit self, line_number: Int, line: markup.Line) -> Bool {
  var parent: EntryId? = none
  for level in line.path {
    id = @outline.add(parent, level.heading)
    if level.key is some(key) and not @outline.set_key(id, key) { return false }
    parent = id
  }

  entry = parent else panic("a path has at least one level")
  edit details = @details.get_or_insert(entry, Details {})
  match line.content {
    :locators(locators) => details.locators.extend(locators)
    :reference(kind, target) => {
      if details.reference_kind is some(earlier) and earlier != kind { return false }
      if kind == :see_also and @outline.find(target) == entry { return false }
      details.reference_kind = kind
      @unresolved.push(Reference { line_number, from: entry, target })
    }
  }

  details.reference_kind != :see or details.locators.is_empty()
}

fn Index.resolve_references(edit self) {
  for reference in replace(edit @unresolved, []) {
    target = @outline.find(reference.target) else fail Problem.unknown_target(reference.line_number)
    @details[reference.from].targets.push(target)
  }
}

// `entries` is every entry, in index order.
fn Index.check_cycles(self, entries: [EntryId]) {
  var steps = List<cycles.Step>()
  for from, details in @details {
    if details.reference_kind != :see { continue }
    for to in details.targets { steps.push(cycles.Step { from, to }) }
  }

  circular = cycles.circular_entries(steps)
  if circular.is_empty() { return }
  in_order = entries.filter(entry => circular.has(entry))
  fail Problem.circular(in_order.map(entry => @outline.full_name(entry)))
}

// `entries` is every entry, in index order.
fn Index.printed(self, entries: [EntryId], ranges: RangeStyle) -> Text {
  var line_of = List.filled(entries.size, 0)
  for line, entry in entries { line_of[entry] = line }

  var output = ""
  for entry in entries {
    for _ in 0..@outline.depth(entry) { output.add("  ") }
    output.add(@outline.heading(entry))
    if @details.get(entry) is some(details) {
      for locator in merging.merge(details.locators) { output.add(", {locator.printed(ranges)}") }
      if details.reference_kind is some(kind) {
        var targets = details.targets.sorted_by(target => line_of[target])
        targets.dedup()
        if not output.ends_with(".") { output.push('.') }
        output.add(" {kind.label} {targets.map(target => @outline.full_name(target)).join("; ")}")
      }
    }

    output.push('\n')
  }

  output
}
