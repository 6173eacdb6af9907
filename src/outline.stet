// The tree of entries, and the order in which they print (R2, R7 and R8).
import graph
import ./collation { Order }

// Entries are numbered from 0, as they're created.
pub type EntryId = Size

data Place { parent: EntryId?, heading: Text }

// The largest input has over six million entries, so what only some of them have is kept apart.
pub type Outline {
  places: Map<Place, ()> = Map(),  // An entry's id is its position here.
  keys: Map<EntryId, Text> = Map(),
}

pub fn Outline.new() -> Outline { Outline {} }

// Returns the entry with this heading under `parent`, and creates it if it's new.
pub fn Outline.add(edit self, parent: EntryId?, heading: Str) -> EntryId {
  @places.position_or_insert(Place { parent, heading }, ())
}

// Returns false, and changes nothing, if the entry already has a different key.
pub fn Outline.set_key(edit self, entry: EntryId, key: Str) -> Bool {
  @keys.get_or_insert(entry, key) == key
}

pub fn Outline.find(self, path: [Text]) -> EntryId? {
  var entry: EntryId? = none
  for heading in path {
    entry = try @places.position(Place { parent: entry, heading })
  }

  entry
}

pub fn Outline.heading(self, entry: EntryId) -> Str { @places.key_at(entry).heading }

fn Outline.parent(self, entry: EntryId) -> EntryId? { @places.key_at(entry).parent }

// The number of levels above the entry.
pub fn Outline.depth(self, entry: EntryId) -> Int {
  if @parent(entry) is some(parent) { @depth(parent) + 1 } else { 0 }
}

// The entry as it's printed in a cross-reference.
pub fn Outline.full_name(self, entry: EntryId) -> Text {
  parent = @parent(entry) else return @heading(entry)
  "{@full_name(parent)}: {@heading(entry)}"
}

// Returns every entry, with siblings in order and each followed at once by its descendants.
pub fn Outline.sorted_entries(self, order: Order) -> List<EntryId> {
  root = @places.size  // An extra node, above the top level.
  edges = List.filled_by(root, entry => (Int(@parent(entry) else root), entry))
  children = graph.Graph.from_edges(root + 1, edges) else panic("every parent is an entry")
  var sorted = List<EntryId>()
  @add_descendants(edit sorted, children, root, order)
  sorted
}

fn Outline.add_descendants(
  self,
  edit sorted: List<EntryId>,
  children: graph.Graph,
  parent: EntryId,
  order: Order,
) {
  var siblings = children.successors(parent).map(child => EntryId(child))
  siblings.sort_by(entry => (collation.sort_form(@sort_text(entry), order), @heading(entry)))
  for entry in siblings {
    sorted.push(entry)
    @add_descendants(edit sorted, children, entry, order)
  }
}

fn Outline.sort_text(self, entry: EntryId) -> Str {
  if @keys.get(entry) is some(key) { key } else { @heading(entry) }
}
