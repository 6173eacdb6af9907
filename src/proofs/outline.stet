// Why the walk in outline.stet lists each entry once.
part of outline

spec fn Outline.is_child(self, entry: EntryId, parent: EntryId?) -> Bool {
  @has(entry) and @places.entry_list()[entry].key.parent == parent
}

spec fn Outline.has_children(self, children: Children) -> Bool {
  children.parents.size == @paths.size
    and every entry in 0..@paths.size { @is_child(entry, children.parents[entry]) }
}

// The child of `top` that's the entry or one of its ancestors.
spec fn Outline.branch(self, entry: EntryId, top: EntryId?) -> EntryId? {
  decreases entry
  claim if result is some(child) { child <= entry and @is_child(child, top) }
  claim if top is none and @has(entry) { result is not none }

  if not @has(entry) { return none }
  if @is_child(entry, top) { return entry }
  @branch(try @places.entry_list()[entry].key.parent, top)
}

spec fn Outline.is_below(self, entry: EntryId, top: EntryId?) -> Bool {
  @branch(entry, top) is not none
}

proof fn branch_is_ancestor(outline: Outline, entry: EntryId, child: EntryId, top: EntryId?) {
  require outline.is_child(child, top)
  decreases entry
  claim (outline.branch(entry, top) == child) == (entry == child or outline.is_below(entry, child))

  if outline.has(entry) and outline.places.entry_list()[entry].key.parent is some(parent) {
    branch_is_ancestor(outline, parent, child, top)
  }
}
