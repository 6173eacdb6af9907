// What an input means, in the spec's terms. The claims on `format` are stated in these words, apart
// from those on circular entries, which circles.stet defines. None of this is built into the
// program.
//
// An entry is known by its path of headings. A line is none if it's blank or a comment.
import ./collation { Order }
import ./markup { Line, ReferenceKind }
import ./merging { is_arrangement_of }
import ./pages { RangeStyle }
import ./locators { Locator }

// ## Lines

// The input's lines, without their leading byte order marks or their endings. Line N is at position
// N - 1. The claims on `format` know the input only by these.
pub spec fn texts_of(input: [u8]) -> [List<u8>] {
  claim result.size >= 1
  decreases input.size

  if input.strip_prefix([0xef, 0xbb, 0xbf]) is some(unmarked) { return texts_of(unmarked) }
  end = input.find('\n') else return [input]
  [input[..end].strip_suffix("\r") else input[..end]] + texts_of(input[end + 1..])
}

// **P5.** Lines are read just as they would be in a file of their own, whatever comes before.
pub proof fn joining_changes_no_line(earlier: [u8], later: [u8]) {
  spec texts = texts_of(earlier)

  require earlier.size == 0 or earlier.last() == '\n'

  claim texts_of(earlier + later) == texts[..texts.size - 1] + texts_of(later)

  decreases earlier.size

  if earlier.strip_prefix([0xef, 0xbb, 0xbf]) is some(unmarked) {
    joining_changes_no_line(unmarked, later)
  } else if earlier.find('\n') is some(end) {
    joining_changes_no_line(earlier[end + 1..], later)
  }
}

// **P7.** One more byte order mark at the start of any line changes no line, nor its number.
pub proof fn marking_changes_no_line(earlier: [u8], later: [u8]) {
  require earlier.size == 0 or earlier.last() == '\n'
  claim texts_of(earlier + "\u{feff}" + later) == texts_of(earlier + later)

  // On both sides, what follows `earlier` is read as a file of its own.
  joining_changes_no_line(earlier, later)
  joining_changes_no_line(earlier, "\u{feff}" + later)
}

// The proofs take `parse_line` at its word, whatever it returns.
pub spec fn is_well_formed(text: [u8]) -> Bool {
  text.size <= Size.max_items() and markup.parse_line(text) returns _
}

pub spec fn line_of(text: [u8]) -> Line? {
  if is_well_formed(text) and markup.parse_line(text) returns line { line } else { none }
}

pub spec fn lines_of(input: [u8]) -> [Line?] {
  texts = texts_of(input)
  range_list(0, texts.size).map(at => line_of(texts[at]))
}

pub spec fn is_first_malformed(texts: [List<u8>], line_number: Int) -> Bool {
  1 <= line_number <= texts.size
    and not is_well_formed(texts[line_number - 1])
    and every text in texts[..line_number - 1] { is_well_formed(text) }
}

// ## What one line says

pub spec fn entry_of(line: Line?) -> [Text] {
  if line is some(parsed) { parsed.path.map(level => level.heading) } else { [] }
}

// The key that the line gives to its own entry or to an ancestor.
pub spec fn key_given(line: Line?, entry: [Text]) -> Text? {
  parsed = try line
  if entry.size > 0 and entry.is_prefix_of(entry_of(line)) {
    parsed.path[entry.size - 1].key
  } else {
    none
  }
}

pub spec fn locators_of(line: Line?) -> [Locator] {
  if line is some(parsed) and parsed.content is :locators(locators) { locators } else { [] }
}

pub spec fn kind_of(line: Line?) -> ReferenceKind? {
  if line is some(parsed) and parsed.content is :reference(kind, _) { kind } else { none }
}

pub spec fn target_of(line: Line?) -> [Text] {
  if line is some(parsed) and parsed.content is :reference(_, target) { target } else { [] }
}

// ## What the lines say together

// R2: a path creates its entry and all ancestors, and a target creates nothing.
pub spec fn is_entry(lines: [Line?], entry: [Text]) -> Bool {
  entry.size > 0 and any line in lines { entry.is_prefix_of(entry_of(line)) }
}

// R2: a key that's given once holds everywhere. `key` is none if no line gives the entry one.
pub spec fn is_key_of(lines: [Line?], entry: [Text], key: Text?) -> Bool {
  (key is none or any line in lines { key_given(line, entry) == key }) and every line in lines {
    key_given(line, entry) is none or key_given(line, entry) == key
  }
}

pub spec fn locators_for(lines: [Line?], entry: [Text]) -> [Locator] {
  lines.flat_map(line => if entry_of(line) == entry { locators_of(line) } else { [] })
}

pub spec fn has_reference(lines: [Line?], entry: [Text], kind: ReferenceKind) -> Bool {
  any line in lines { entry_of(line) == entry and kind_of(line) == kind }
}

pub spec fn refers_to(lines: [Line?], entry: [Text], target: [Text]) -> Bool {
  any line in lines {
    entry_of(line) == entry and kind_of(line) is not none and target_of(line) == target
  }
}

// ## Conflicts

// R9: whether the line completes a conflict, coming after the `earlier` ones.
pub spec fn conflicts(earlier: [Line?], line: Line?) -> Bool {
  entry = entry_of(line)
  changes_a_key(earlier, line) or match kind_of(line) {
    some(:see) => locators_for(earlier, entry).size > 0 or has_reference(earlier, entry, :see_also)
    some(:see_also) => has_reference(earlier, entry, :see) or target_of(line) == entry
    none => has_reference(earlier, entry, :see) and locators_of(line).size > 0
  }
}

pub spec fn changes_a_key(earlier: [Line?], line: Line?) -> Bool {
  any level in 0..entry_of(line).size { changes_key_at(earlier, line, level) }
}

pub spec fn changes_key_at(earlier: [Line?], line: Line?, level: Int) -> Bool {
  entry = entry_of(line).slice(0, level + 1) else return false
  key = key_given(line, entry) else return false
  any other in earlier { key_given(other, entry) is some(given) and given != key }
}

pub spec fn has_conflict(lines: [Line?]) -> Bool {
  any at, line in lines { conflicts(lines[..at], line) }
}

pub spec fn is_first_conflict(lines: [Line?], line_number: Int) -> Bool {
  1 <= line_number <= lines.size
    and conflicts(lines[..line_number - 1], lines[line_number - 1])
    and not has_conflict(lines[..line_number - 1])
}

// ## Unknown targets

// R10: whether each of `these` lines that has a target names an entry.
pub spec fn has_known_targets(lines: [Line?], these: [Line?]) -> Bool {
  every line in these { kind_of(line) is none or is_entry(lines, target_of(line)) }
}

pub spec fn is_first_unknown_target(lines: [Line?], line_number: Int) -> Bool {
  1 <= line_number <= lines.size
    and has_known_targets(lines, lines[..line_number - 1])
    and not has_known_targets(lines, lines[..line_number])
}

// ## Index order

pub spec fn parent_path(path: [Text]) -> [Text] { path[..max(path.size - 1, 0)] }

// The entry as it's printed in a cross-reference.
pub spec fn name_of(entry: [Text]) -> [u8] { entry.join(": ") }

// R8: every entry is listed once, under its parent, and siblings are in order.
pub spec fn is_index_order(lines: [Line?], entries: [List<Text>], order: Order) -> Bool {
  lists_each_entry_once(lines, entries)
    and is_nested(entries)
    and has_siblings_in_order(lines, entries, order)
}

pub spec fn lists_each_entry_once(lines: [Line?], entries: [List<Text>]) -> Bool {
  (every entry in entries { is_entry(lines, entry) })
    and (every line in lines {
      every levels in 1..entry_of(line).size + 1 { entries.has(entry_of(line)[..levels]) }
    })
    and entries.all_distinct(entry => entry)
}

// A subentry follows its parent, or another of its parent's descendants.
pub spec fn is_nested(entries: [List<Text>]) -> Bool {
  every at, entry in entries {
    entry.size == 1 or (at > 0 and parent_path(entry).is_prefix_of(entries[at - 1]))
  }
}

pub spec fn has_siblings_in_order(lines: [Line?], entries: [List<Text>], order: Order) -> Bool {
  every at, later in entries {
    every earlier in entries[..at] {
      if parent_path(earlier) == parent_path(later) {
        not sorts_before(lines, later, earlier, order)
      }
    }
  }
}

// R7: by the sort form of the key, or else the heading, and then by the heading. The proofs take
// `sort_form` at its word.
pub spec fn sorts_before(lines: [Line?], a: [Text], b: [Text], order: Order) -> Bool {
  a_heading = a.last() else return false
  b_heading = b.last() else return false
  (collation.sort_form(key_for(lines, a) else a_heading, order), a_heading)
    < (collation.sort_form(key_for(lines, b) else b_heading, order), b_heading)
}

pub spec fn key_for(lines: [Line?], entry: [Text]) -> Text? {
  at = try lines.find_where(line => key_given(line, entry) is not none)
  key_given(lines[at], entry)
}

// ## The printed index

// The entry on each printed line, and the locators that are shown for it.
pub spec data Layout { entries: List<List<Text>>, locators: List<List<Locator>> }

// The text has one line for each entry, in index order, and nothing else.
pub spec fn is_index_of(lines: [Line?], order: Order, style: RangeStyle, text: [u8]) -> Bool {
  any layout: Layout {
    is_index_order(lines, layout.entries, order)
      and shows_the_given_pages(lines, layout.entries, layout.locators)
      and text == printed_lines(lines, layout.entries, layout.locators, style)
  }
}

pub spec fn shows_the_given_pages(
  lines: [Line?],
  entries: [List<Text>],
  locators: [List<Locator>],
) -> Bool {
  locators.size == entries.size
    and every at, shown in locators { is_arrangement_of(shown, locators_for(lines, entries[at])) }
}

// The index's first lines, as many as there are lists of locators.
pub spec fn printed_lines(
  lines: [Line?],
  entries: [List<Text>],
  locators: [List<Locator>],
  style: RangeStyle,
) -> [u8] {
  decreases locators.size

  if locators.size == 0 { return [] }
  last = locators.size - 1
  entry = entries.get(last) else return []
  start = line_start(entry, locators[last], style)
  printed_lines(lines, entries, locators[..last], style)
    + start
    + line_end(lines, entries, entry, start)
    + "\n"
}

// The indent, the heading and the locators.
pub spec fn line_start(entry: [Text], locators: [Locator], style: RangeStyle) -> [u8] {
  heading = entry.last() else return []
  repeated_byte(' ', 2 * (entry.size - 1))
    + heading
    + locators.flat_map(locator => ", " + locator.spelling(style))
}

// R8: each target is printed once, in the order of the index's own lines.
pub spec fn line_end(lines: [Line?], entries: [List<Text>], entry: [Text], start: [u8]) -> [u8] {
  targets = entries.filter(target => refers_to(lines, entry, target))
  if targets.size == 0 { return [] }
  period = if ends_a_sentence(start) { "" } else { "." }
  label = if has_reference(lines, entry, :see) { " See " } else { " See also " }
  period + label + targets.map(target => name_of(target)).join("; ")
}

// The last thing in it, apart from closing quotation marks, is `.`, `?` or `!`.
pub spec fn ends_a_sentence(text: [u8]) -> Bool {
  decreases text.size

  if text.ends_with("\"") or text.ends_with("'") { return ends_a_sentence(text[..text.size - 1]) }
  if text.ends_with("”") or text.ends_with("’") { return ends_a_sentence(text[..text.size - 3]) }
  text.ends_with(".") or text.ends_with("?") or text.ends_with("!")
}
