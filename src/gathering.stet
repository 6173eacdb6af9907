// Gathers what the lines say into entries (R2 and R9), and then looks up their targets.
part proofs/gathering

import ./collation { Order }
import ./locators { Locator }
import ./markup { Line, ReferenceKind }
import ./meaning
import ./outline { EntryId, Outline }
import ./problems { Problem }

// What an entry's own lines say about it. An entry that's only an ancestor has none.
pub data Details {
  locators: List<Locator> = [],
  reference_kind: ReferenceKind? = none,
  targets: List<EntryId> = [],
}

// A target may be created by a later line, so it stays a path until all of them have been read.
data Reference { line_number: Int, from: EntryId, target: List<Text> }

pub type Index {
  pub readonly outline: Outline = Outline(),
  pub readonly details: Map<EntryId, Details> = Map(),
  unresolved: List<Reference> = [],
  pub readonly lines: ProofOnly<List<Line?>> = proof_only([]),  // Those that have been added.
}

pub fn Index.new() -> Index { Index {} }

// Returns false if the line completes a conflict (R9), and the index is then of no further use.
pub fn Index.add_line(edit self, line_number: Int, parsed: Line?) -> Bool {
  proved require @is_unresolved(), line_number == @lines.size + 1
  claim result == not meaning.conflicts(old @lines, parsed)
  claim if result { @lines == old @lines + [parsed] and @is_unresolved() }

  spec earlier = @lines
  @lines = proof_only(earlier + [parsed])
  line = parsed else return true
  entry = add_path(edit @outline, line, proof_only(earlier)) else return false
  prove has_details(@details, @outline.paths, earlier) by {
    new_entries_have_no_details(old self, @outline)
  }

  spec before = @details
  edit details = @details.get_or_insert(entry, Details {})
  prove details.stand_for(earlier, meaning.entry_of(line))
  match line.content {
    :locators(locators) => details.locators.extend(locators)
    :reference(kind, target) => {
      if details.reference_kind is some(other) and other != kind { return false }
      if kind == :see_also and @outline.find(target) == entry { return false }
      details.reference_kind = kind
      @unresolved.push(Reference { line_number, from: entry, target })
    }
  }

  if details.reference_kind == :see and not details.locators.is_empty() { return false }
  prove details.stand_for(earlier + [parsed], meaning.entry_of(line))
  proof other_details_stay(before, @details, @outline, entry, earlier, line)
  proof reference_is_added(old self, self, entry, line)
  true
}

// Creates the line's entry and its ancestors, with their keys. Returns none if it changes a key.
fn add_path(edit outline: Outline, line: Line, earlier: ProofOnly<List<Line?>>) -> EntryId? {
  proved require has_entries(outline.paths, earlier), has_keys(outline, earlier)
  spec headings = meaning.entry_of(line)
  claim (result is none) == meaning.changes_a_key(earlier, line)
  claim if result is some(entry) {
    outline.has(entry)
      and outline.paths[entry] == headings
      and (old outline).paths.is_prefix_of(outline.paths)
      and has_entries(outline.paths, earlier + [some(line)])
      and has_keys(outline, earlier + [some(line)])
  }

  var parent: EntryId? = none
  for at, level in line.path {
    invariant outline.has(parent) and outline.path(parent) == headings[..at]
    invariant outline_grew(old outline, outline, line, at)

    spec before = outline
    id = outline.add(parent, level.heading)
    prove outline.paths[id] == headings[..at + 1]
    proof key_is_known(old outline, outline.paths, id, earlier)
    prove meaning.changes_key_at(earlier, line, at)
      == (level.key is some(key) and outline.keys.get(id) is some(given) and given != key)
    if level.key is some(key) and not outline.set_key(id, key) { return none }
    parent = id
  }

  entry = parent else panic("a path has at least one level")
  proof path_is_added(old outline, outline, earlier, line)
  entry
}

pub fn Index.resolve_references(edit self) {
  proved require @is_unresolved()
  claim @lines == old @lines
  claim if succeeds {
    @is_resolved()
  } else {
    fails Problem.unknown_target(line_number)
      and meaning.is_first_unknown_target(@lines, line_number)
  }

  references = replace(edit @unresolved, [])
  for at, reference in references {
    invariant has_details(@details, @outline.paths, @lines)
    invariant every done in references[..at] { @outline.paths.has(done.target) }
    invariant has_targets(@details, @outline.paths, references[..at])

    proof entry_has_path(@outline, @lines, reference.target)
    prove meaning.has_known_targets(@lines, @lines[..reference.line_number - 1]) by {
      earlier_targets_are_known(@outline, @lines, references, at, reference.line_number - 1)
    }

    target = @outline.find(reference.target) else fail Problem.unknown_target(reference.line_number)
    @details[reference.from].targets.push(target)
  }

  proof earlier_targets_are_known(@outline, @lines, references, references.size, @lines.size)
  proof references_are_resolved(self, references)
}
