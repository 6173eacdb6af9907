// The tree of entries, and the order in which they print (R2, R7 and R8).
part proofs/outline

import ./collation { Order }
import ./meaning { name_of, parent_path }
import ./tree { Children }

// Entries are numbered from 0, as they're created.
pub type EntryId = Size

// Where an entry is in the tree. No two entries have the same slot.
data Slot { parent: EntryId?, heading: Text }

// The largest input has over six million entries, so what only some of them have is kept apart.
pub type Outline {
  slots: Map<Slot, ()> = Map(),  // An entry's id is its position here.
  pub readonly keys: Map<EntryId, Text> = Map(),

  // Each entry's headings, outermost first. Claims speak of entries by these.
  pub readonly paths: ProofOnly<List<List<Text>>> = proof_only([]),
}
  claim @paths.size == @slots.size
  claim every entry in 0..@paths.size { fits_slot(@paths, entry, @slots.key_at(entry)) }
  claim every entry, _ in @keys { entry < @paths.size }

  // **R2.** An entry is identified by its path, and its ancestors are entries too.
  claim every a, path in @paths {
    every b in 0..a { @paths[b] != path }
  }

  claim every path in @paths {
    every size in 1..path.size { @paths.has(path[..size]) }
  }

// An entry comes after its parent, and its path is its parent's and then its own heading.
spec fn fits_slot(paths: [List<Text>], entry: Int, slot: Slot) -> Bool {
  require 0 <= entry < paths.size

  parent = slot.parent else return paths[entry] == [slot.heading]
  parent < entry and paths[entry] == paths[parent] + [slot.heading]
}

// None stands for the root, above the top level, whose path is empty.
pub spec fn Outline.has(self, entry: EntryId?) -> Bool {
  if entry is some(id) { id < @paths.size } else { true }
}

pub spec fn Outline.path(self, entry: EntryId?) -> [Text] {
  if entry is some(id) and id < @paths.size { @paths[id] } else { [] }
}

pub fn Outline.new() -> Outline {
  claim result.paths.size == 0

  Outline {}
}

// Returns the entry with this heading under `parent`, and creates it if it's new.
pub fn Outline.add(edit self, parent: EntryId?, heading: Str) -> EntryId {
  proved require @has(parent)
  spec path = (old self).path(parent) + [heading]
  claim @has(result) and @paths[result] == path
  claim @paths == if (old @paths).has(path) { old @paths } else { old @paths + [path] }
  claim identical(@keys, old @keys)

  entry = @slots.position_or_insert(Slot { parent, heading }, ())
  @paths = proof_only(if entry == @paths.size { @paths + [path] } else { @paths })
  entry
}

// Returns false, and changes nothing, if the entry already has a different key.
pub fn Outline.set_key(edit self, entry: EntryId, key: Str) -> Bool {
  proved require @has(entry)
  claim result == (((old @keys).get(entry) else key) == key)
  claim @keys.get(entry) == ((old @keys).get(entry) else key)
  claim every other: EntryId { other == entry or @keys.get(other) == (old @keys).get(other) }
  claim @paths == old @paths

  @keys.get_or_insert(entry, key) == key
}

pub fn Outline.find(self, path: [Text]) -> EntryId? {
  claim if result is some(entry) {
    @has(entry) and @paths[entry] == path
  } else {
    not @paths.has(path)
  }

  var entry: EntryId? = none
  for at, heading in path {
    invariant @has(entry) and @path(entry) == path[..at]

    entry = try @slots.position(Slot { parent: entry, heading })
  }

  entry
}

pub fn Outline.heading(self, entry: EntryId) -> Str {
  claim @path(entry).last() == result

  @slots.key_at(entry).heading
}

pub fn Outline.size(self) -> Size {
  claim result == @paths.size

  @slots.size
}

pub fn Outline.parent(self, entry: EntryId) -> EntryId? {
  claim @has(result) and @path(result) == parent_path(@path(entry))

  @slots.key_at(entry).parent
}

// The number of levels above the entry.
pub fn Outline.depth(self, entry: EntryId) -> Int {
  claim result == @path(entry).size - 1
  claim terminates
  decreases entry

  if @parent(entry) is some(parent) { @depth(parent) + 1 } else { 0 }
}

// The entry as it's printed in a cross-reference.
pub fn Outline.full_name(self, entry: EntryId) -> Text {
  claim result == name_of(@path(entry))
  claim terminates
  decreases entry

  parent = @parent(entry) else return @heading(entry)
  "{@full_name(parent)}: {@heading(entry)}"
}

// Whether the list has each entry exactly once, and nothing else.
pub spec fn Outline.is_listed_by(self, entries: [EntryId]) -> Bool {
  every entry: EntryId {
    entries.count_of(entry) == if @has(entry) { 1 } else { 0 }
  }
}

// R8: each line follows its parent's, or that of another of its parent's descendants.
pub spec fn Outline.is_nested(self, entries: [EntryId]) -> Bool {
  every at, entry in entries {
    parent_path(@path(entry)).is_prefix_of(@path(entries[..at].last()))
  }
}

// R7: siblings go by the sort forms of their keys, or else their headings, and then by heading.
pub spec fn Outline.has_siblings_in_order(self, entries: [EntryId], order: Order) -> Bool {
  every at, later in entries {
    every earlier in entries[..at] {
      if parent_path(@path(earlier)) == parent_path(@path(later)) {
        not @sorts_before(later, earlier, order)
      }
    }
  }
}

pub spec fn Outline.sorts_before(self, a: EntryId, b: EntryId, order: Order) -> Bool {
  a_heading = @path(a).last() else return false
  b_heading = @path(b).last() else return false
  (collation.sort_form(@keys.get(a) else a_heading, order), a_heading)
    < (collation.sort_form(@keys.get(b) else b_heading, order), b_heading)
}

// Returns every entry, with siblings in order and each followed at once by its descendants.
pub fn Outline.sorted_entries(self, order: Order) -> List<EntryId> {
  claim @is_listed_by(result), @is_nested(result), @has_siblings_in_order(result, order)
  claim terminates

  children = Children(List.filled_by(@slots.size, entry => @parent(entry)))
  var sorted = List<EntryId>()
  @add_descendants(edit sorted, children, none, order)
  sorted
}

fn Outline.add_descendants(
  self,
  edit sorted: List<EntryId>,
  children: Children,
  parent: EntryId?,
  order: Order,
) {
  proved require @has(parent), @has_children(children)
  proved require every entry in sorted { not @is_below(entry, parent) }
  proved require @can_continue(sorted, parent, order)
  claim @can_continue(sorted, parent, order)
  claim every entry: EntryId {
    sorted.count_of(entry)
      == (old sorted).count_of(entry) + if @is_below(entry, parent) { 1 } else { 0 }
  }

  claim terminates
  decreases @slots.size - (parent else -1)

  var siblings = children.of(parent)
  siblings.sort_by(entry => (collation.sort_form(@sort_text(entry), order), @heading(entry)))
  prove every entry: EntryId {
    siblings.count_of(entry) == if @is_child(entry, parent) { 1 } else { 0 }
  }

  prove every at, later in siblings {
    every earlier in siblings[..at] { not @sorts_before(later, earlier, order) }
  }

  for at, entry in siblings {
    invariant @can_continue(sorted, parent, order)
    invariant every other: EntryId {
      sorted.count_of(other)
        == (old sorted).count_of(other)
          + if @branch(other, parent) is some(child) and siblings[..at].has(child) { 1 } else { 0 }
    }

    prove @is_child(entry, parent) and not siblings[..at].has(entry)
    prove every other: EntryId {
      (@branch(other, parent) == entry) == (other == entry or @is_below(other, entry))
    } by {
      branch_is_ancestor(self, other, entry, parent)
    }

    prove not @is_below(entry, entry)
    prove every other in sorted {
      if @is_child(other, parent) { siblings[..at].has(other) }
    } by {
      prove @branch(other, parent) == other
      prove (old sorted).count_of(other) == 0
      prove sorted.count_of(other) > 0
    }

    proof child_continues(self, sorted, entry, parent, order)
    sorted.push(entry)
    @add_descendants(edit sorted, children, entry, order)
  }
}

fn Outline.sort_text(self, entry: EntryId) -> Str {
  if @keys.get(entry) is some(key) { key } else { @heading(entry) }
}
