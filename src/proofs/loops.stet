// Why the search in loops.stet is right.
part of loops

// ## Walks

// Whether zero or more steps lead from one entry to the other.
pub spec fn reaches(steps: [Step], from: Int, to: Int) -> Bool {
  opaque

  any walk: Walk { walk.length >= 0 and leads_in(steps, walk.length, from, to) }
}

proof fn walk_reaches(steps: [Step], walk: Walk, from: Int, to: Int) {
  require walk.length >= 0, leads_in(steps, walk.length, from, to)
  claim reaches(steps, from, to)
}

pub proof fn reaches_itself(steps: [Step], entry: Int) { claim reaches(steps, entry, entry) }

pub proof fn step_reaches(steps: [Step], step: Step) {
  require steps.has(step)
  claim reaches(steps, step.from, step.to)

  prove leads_in(steps, 0, step.to, step.to)

  walk_reaches(steps, Walk { length: 1 }, step.from, step.to)
}

proof fn walks_join(steps: [Step], first: Int, second: Int, from: Int, via: Int, to: Int) {
  require first >= 0, second >= 0
  require leads_in(steps, first, from, via), leads_in(steps, second, via, to)
  decreases first
  claim leads_in(steps, first + second, from, to)

  if first > 0
      and steps.first_where(step => step.from == from and leads_in(steps, first - 1, step.to, via))
        is some(step) {
    walks_join(steps, first - 1, second, step.to, via, to)
  }
}

pub proof fn reaches_through(steps: [Step], from: Int, via: Int, to: Int) {
  claim if reaches(steps, from, via) and reaches(steps, via, to) { reaches(steps, from, to) }

  prove every first: Walk {
    every second: Walk {
      if first.length >= 0
          and second.length >= 0
          and leads_in(steps, first.length, from, via)
          and leads_in(steps, second.length, via, to) {
        reaches(steps, from, to)
      }
    }
  } by {
    walks_join(steps, first.length, second.length, from, via, to)
  }
}

// ## Components

// A step from a numbered entry leads to one whose number is no higher.
spec fn never_ascends(steps: [Step], components: Map<Int, Int>) -> Bool {
  every step in steps {
    if components.has(step.from) {
      components.has(step.to) and components[step.to] <= components[step.from]
    }
  }
}

// Entries with the same number reach one another.
spec fn are_connected(steps: [Step], components: Map<Int, Int>) -> Bool {
  every a, a_number in components {
    every b, b_number in components {
      if a_number == b_number { reaches(steps, a, b) }
    }
  }
}

// Whether one of the entry's steps stays inside its component.
spec fn has_inner_step(steps: [Step], components: Map<Int, Int>, entry: Int) -> Bool {
  any step in steps {
    step.from == entry and components.get(step.to) == components.get(entry)
  }
}

proof fn walk_never_ascends(
  steps: [Step],
  components: Map<Int, Int>,
  count: Int,
  from: Int,
  to: Int,
) {
  require never_ascends(steps, components), components.has(from), leads_in(steps, count, from, to)
  decreases count
  claim components.has(to) and components[to] <= components[from]

  if count > 0
      and steps.first_where(step => step.from == from and leads_in(steps, count - 1, step.to, to))
        is some(step) {
    walk_never_ascends(steps, components, count - 1, step.to, to)
  }
}

pub proof fn walk_makes_a_loop(steps: [Step], walk: Walk, entry: Int) {
  require walk.length >= 1, leads_in(steps, walk.length, entry, entry)
  claim is_on_loop(steps, entry)
}

proof fn loops_stay_in_components(steps: [Step], components: Map<Int, Int>, entry: Int) {
  require every step in steps { components.has(step.from) }
  require never_ascends(steps, components), are_connected(steps, components)
  claim is_on_loop(steps, entry) == has_inner_step(steps, components, entry)

  prove every step in steps {
    every back: Walk {
      if step.from == entry and back.length >= 0 and leads_in(steps, back.length, step.to, entry) {
        is_on_loop(steps, entry) and has_inner_step(steps, components, entry)
      }
    }
  } by {
    walk_makes_a_loop(steps, Walk { length: back.length + 1 }, entry)
    walk_never_ascends(steps, components, back.length, step.to, entry)
  }
}

// ## The search's invariant

spec fn lists_targets(steps: [Step], targets: Map<Int, List<Int>>) -> Bool {
  (every step in steps { targets.has(step.from) and targets[step.from].has(step.to) })
    and every from, entries in targets {
      every to in entries { steps.has(Step { from, to }) }
    }
}

// Whether the open entry at `to` is in the same group as the one at `from`, or in a later one.
spec fn is_no_earlier(roots: [Size], from: Int, to: Int) -> Bool {
  every root in roots { root <= to or from < root }
}

spec fn Search.is_valid(self) -> Bool {
  @has_right_positions()
    and @has_right_roots()
    and @has_right_pending()
    and @groups_form_path()
    and @accounts_for_steps()
    and never_ascends(@steps, @components)
    and are_connected(@steps, @components)
    and @component_count <= @components.size
}

// Each entry that has been met is either open or in a component.
spec fn Search.has_right_positions(self) -> Bool {
  (every at, entry in @open { @positions.get(entry) == at and not @components.has(entry) })
    and (every entry, at in @positions {
      @components.has(entry) or (at < @open.size and @open[at] == entry)
    })
    and every entry, number in @components { @positions.has(entry) and number < @component_count }
}

spec fn Search.has_right_roots(self) -> Bool {
  (@open.size == 0 or (@roots.size > 0 and @roots[0] == 0))
    and (every root in @roots { root < @open.size })
    and every j in 0..@roots.size {
      every i in 0..j { @roots[i] < @roots[j] }
    }
}

// The pending steps are real ones, in the order of their entries.
spec fn Search.has_right_pending(self) -> Bool {
  (every step in @pending {
    step.position < @open.size and @steps.has(Step { from: @open[step.position], to: step.to })
  })
    and every j in 0..@pending.size {
      every i in 0..j { @pending[i].position <= @pending[j].position }
    }
}

// An open entry reaches all of its own group, and all of each later one.
spec fn Search.groups_form_path(self) -> Bool {
  every i, from in @open {
    every j, to in @open {
      if is_no_earlier(@roots, i, j) { reaches(@steps, from, to) }
    }
  }
}

// A step from an open entry is pending, or it doesn't lead to an earlier group.
spec fn Search.accounts_for_steps(self) -> Bool {
  every step in @steps {
    if @positions.has(step.from) and not @components.has(step.from) {
      @pending.has(PendingStep { position: @positions[step.from], to: step.to })
        or @components.has(step.to)
        or (@positions.has(step.to)
          and is_no_earlier(@roots, @positions[step.from], @positions[step.to]))
    }
  }
}

spec fn Search.last_group_has_pending_step(self) -> Bool {
  @roots.size > 0
    and @pending.size > 0
    and @pending[@pending.size - 1].position >= @roots[@roots.size - 1]
}

// It's a search of the same steps, and has forgotten no entry.
spec fn Search.continues(self, earlier: Search) -> Bool {
  @steps == earlier.steps and every entry, _ in earlier.positions { @positions.has(entry) }
}

// ## Why the search ends

spec fn Search.steps_to_new_entries(self) -> Int {
  @steps.count(step => not @positions.has(step.to))
}

spec fn Search.stacked(self) -> Int { @pending.size + @roots.size }

// A move either meets a new entry, or takes something off a stack and puts nothing on.
spec fn Search.is_nearer_the_end(self, earlier: Search) -> Bool {
  @steps_to_new_entries() < earlier.steps_to_new_entries()
    or (@steps_to_new_entries() == earlier.steps_to_new_entries()
      and @stacked() < earlier.stacked())
}

// ## Each move keeps the invariant

// Every open entry reaches the last group, and so the target of the newest pending step.
proof fn open_entries_reach_target(search: Search) {
  require search.has_right_roots(), search.has_right_pending(), search.groups_form_path()
  require search.last_group_has_pending_step()
  claim every entry in search.open {
    reaches(search.steps, entry, search.pending[search.pending.size - 1].to)
  }

  step = search.pending[search.pending.size - 1]
  from = search.open[step.position]
  step_reaches(search.steps, Step { from, to: step.to })
  prove every at, entry in search.open { reaches(search.steps, entry, step.to) } by {
    prove is_no_earlier(search.roots, at, step.position)
    reaches_through(search.steps, entry, from, step.to)
  }
}

// If every open entry reaches the one at `position`, the groups after its own can join it.
proof fn joined_groups_form_path(before: Search, after: Search, position: Size) {
  require before.has_right_roots(), before.groups_form_path(), position < before.open.size
  require every entry in before.open { reaches(before.steps, entry, before.open[position]) }
  require after.steps == before.steps, after.open == before.open
  require after.roots.size <= before.roots.size, after.roots == before.roots[..after.roots.size]
  require every k in after.roots.size..before.roots.size { before.roots[k] > position }
  claim after.groups_form_path()

  prove every i, from in after.open {
    every j, to in after.open {
      if is_no_earlier(after.roots, i, j) { reaches(after.steps, from, to) }
    }
  } by {
    reaches_through(before.steps, from, before.open[position], to)
  }
}
