// Why the walk in outline.stet lists each entry once, and in order.
part of outline

spec fn Outline.is_child(self, entry: EntryId, parent: EntryId?) -> Bool {
  @has(entry) and @slots.entry_list()[entry].key.parent == parent
}

spec fn Outline.has_children(self, children: Children) -> Bool {
  children.parents.size == @paths.size
    and every entry in 0..@paths.size { @is_child(entry, children.parents[entry]) }
}

// The child of `top` that's the entry or one of its ancestors.
spec fn Outline.branch(self, entry: EntryId, top: EntryId?) -> EntryId? {
  decreases entry
  claim if result is some(child) { child <= entry and @is_child(child, top) }
  claim if top is none and @has(entry) { result is not none }

  if not @has(entry) { return none }
  if @is_child(entry, top) { return entry }
  @branch(try @slots.entry_list()[entry].key.parent, top)
}

spec fn Outline.is_below(self, entry: EntryId, top: EntryId?) -> Bool {
  @branch(entry, top) is not none
}

proof fn branch_is_ancestor(outline: Outline, entry: EntryId, child: EntryId, top: EntryId?) {
  require outline.is_child(child, top)
  decreases entry
  claim (outline.branch(entry, top) == child) == (entry == child or outline.is_below(entry, child))

  if outline.has(entry) and outline.slots.entry_list()[entry].key.parent is some(parent) {
    branch_is_ancestor(outline, parent, child, top)
  }
}

// The list is in index order so far, and a child of `parent` may come next.
spec fn Outline.can_continue(self, sorted: [EntryId], parent: EntryId?, order: Order) -> Bool {
  @is_nested(sorted)
    and @has_siblings_in_order(sorted, order)
    and @path(parent).is_prefix_of(@path(sorted.last()))
}

proof fn child_continues(
  outline: Outline,
  sorted: [EntryId],
  child: EntryId,
  parent: EntryId?,
  order: Order,
) {
  require outline.can_continue(sorted, parent, order), outline.is_child(child, parent)
  require every other in sorted {
    if outline.is_child(other, parent) { not outline.sorts_before(child, other, order) }
  }

  claim outline.can_continue(sorted + [child], child, order)
  claim outline.path(parent).is_prefix_of(outline.path(child))

  prove parent_path(outline.path(child)) == outline.path(parent)
  prove every other in sorted {
    if outline.has(other) and parent_path(outline.path(other)) == outline.path(parent) {
      outline.is_child(other, parent)
    }
  }
}
