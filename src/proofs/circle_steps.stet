// Why the steps between numbered entries lead just where the input's lines do.
part of circles

// ## Steps and loops

// These are all the steps that the route allows, and no others.
spec fn has_steps(index: Index, route: Route, steps: [Step]) -> Bool {
  every step: Step {
    steps.has(step)
      == (is_to_target(index, :see, step)
        or (route == :any_step
          and (is_to_target(index, :see_also, step) or is_to_subentry(index, step))))
  }
}

spec fn is_to_target(index: Index, kind: ReferenceKind, step: Step) -> Bool {
  EntryId.of(step.from) is some(entry)
    and EntryId.of(step.to) is some(target)
    and index.details.get(entry) is some(details)
    and details.reference_kind == kind
    and details.targets.has(target)
}

spec fn is_to_subentry(index: Index, step: Step) -> Bool {
  0 <= step.from < index.outline.paths.size
    and 0 <= step.to < index.outline.paths.size
    and index.outline.paths[step.from] == meaning.parent_path(index.outline.paths[step.to])
}

// A step stands for one that a line gives, and each that a line gives has a step.
spec fn are_steps_of(lines: [Line?], route: Route, paths: [List<Text>], steps: [Step]) -> Bool {
  are_within(steps, paths.size)
    and (every step in steps {
      any line in lines { step_from(line, route, paths[step.from]) == paths[step.to] }
    })
    and every line in lines {
      every from, path in paths {
        if step_from(line, route, path) is some(next) {
          any step in steps { step.from == from and paths[step.to] == next }
        }
      }
    }
}

proof fn step_has_a_line(index: Index, route: Route, steps: [Step], step: Step) {
  spec paths = index.outline.paths

  require index.is_resolved(), has_steps(index, route, steps), steps.has(step)

  claim 0 <= step.from < paths.size and 0 <= step.to < paths.size
  claim any line in index.lines { step_from(line, route, paths[step.from]) == paths[step.to] }

  if is_to_target(index, :see, step) or is_to_target(index, :see_also, step) {
    prove meaning.refers_to(index.lines, paths[step.from], paths[step.to])
  }
}

proof fn line_has_a_step(index: Index, route: Route, steps: [Step], line: Line?, from: Int) {
  spec paths = index.outline.paths

  require index.is_resolved(), has_steps(index, route, steps), index.lines.has(line)
  require 0 <= from < paths.size

  claim if step_from(line, route, paths[from]) is some(next) {
    any step in steps { step.from == from and paths[step.to] == next }
  }

  if step_from(line, route, paths[from]) is some(next) {
    gathering.entry_has_path(index.outline, index.lines, next)
    prove paths.has(next)
    if paths.find_where(path => path == next) is some(to) { prove steps.has(Step { from, to }) }
  }
}

proof fn steps_stand_for_lines(index: Index, route: Route, steps: [Step]) {
  require index.is_resolved(), has_steps(index, route, steps)
  claim are_steps_of(index.lines, route, index.outline.paths, steps)

  paths = index.outline.paths
  prove every step in steps {
    0 <= step.from < paths.size
      and 0 <= step.to < paths.size
      and any line in index.lines { step_from(line, route, paths[step.from]) == paths[step.to] }
  } by {
    step_has_a_line(index, route, steps, step)
  }

  prove every line in index.lines {
    every from, path in paths {
      if step_from(line, route, path) is some(next) {
        any step in steps { step.from == from and paths[step.to] == next }
      }
    }
  } by {
    line_has_a_step(index, route, steps, line, from)
  }
}

proof fn walks_agree(
  lines: [Line?],
  route: Route,
  paths: [List<Text>],
  steps: [Step],
  count: Int,
  from: Int,
  to: Int,
) {
  require are_steps_of(lines, route, paths, steps), paths.all_distinct(path => path)
  require 0 <= from < paths.size, 0 <= to < paths.size
  decreases count
  claim loops.leads_in(steps, count, from, to)
    == leads_in(lines, route, count, paths[from], paths[to])

  if count > 0 {
    prove every step in steps {
      loops.leads_in(steps, count - 1, step.to, to)
        == leads_in(lines, route, count - 1, paths[step.to], paths[to])
    } by {
      walks_agree(lines, route, paths, steps, count - 1, step.to, to)
    }
  }
}

proof fn loops_agree(index: Index, route: Route, steps: [Step], entry: Int) {
  spec paths = index.outline.paths

  require are_steps_of(index.lines, route, paths, steps), 0 <= entry < paths.size

  claim loops.is_on_loop(steps, entry) == leads_back(index.lines, route, paths[entry])

  prove every walk: Walk {
    loops.leads_in(steps, walk.length, entry, entry)
      == leads_in(index.lines, route, walk.length, paths[entry], paths[entry])
  } by {
    walks_agree(index.lines, route, paths, steps, walk.length, entry, entry)
  }
}

// ## Pages

spec fn has_pages_at(index: Index, entries: [Int]) -> Bool {
  every entry: Int { entries.has(entry) == has_pages(index, entry) }
}

spec fn has_pages(index: Index, entry: Int) -> Bool {
  EntryId.of(entry) is some(id)
    and index.details.get(id) is some(details)
    and details.locators.size > 0
}

// The entries with pages are just those of the lines with locators.
spec fn are_pages_of(lines: [Line?], paths: [List<Text>], with_pages: [Int]) -> Bool {
  (every entry in with_pages {
    0 <= entry < paths.size and any line in lines {
      locators_of(line).size > 0 and entry_of(line) == paths[entry]
    }
  })
    and every line in lines {
      locators_of(line).size == 0 or any entry in with_pages { paths[entry] == entry_of(line) }
    }
}

proof fn pages_stand_for_lines(index: Index, with_pages: [Int]) {
  spec paths = index.outline.paths

  require index.stands_for_lines(), has_pages_at(index, with_pages)

  claim are_pages_of(index.lines, paths, with_pages)

  prove every entry, path in paths {
    with_pages.has(entry)
      == any line in index.lines { locators_of(line).size > 0 and entry_of(line) == path }
  }
}

proof fn pages_agree(index: Index, steps: [Step], with_pages: [Int], entry: Int) {
  spec paths = index.outline.paths

  require are_steps_of(index.lines, :any_step, paths, steps), 0 <= entry < paths.size
  require are_pages_of(index.lines, paths, with_pages)

  claim reaches_any(steps, entry, with_pages) == leads_to_a_page(index.lines, paths[entry])

  prove every goal in with_pages {
    every walk: Walk {
      loops.leads_in(steps, walk.length, entry, goal)
        == leads_in(index.lines, :any_step, walk.length, paths[entry], paths[goal])
    }
  } by {
    walks_agree(index.lines, :any_step, paths, steps, walk.length, entry, goal)
  }
}

// ## When no entry is circular

// The line that creates an entry gives it pages, a target or a subentry.
proof fn entry_has_a_way_on(index: Index, steps: [Step], with_pages: [Int], entry: Int) {
  spec paths = index.outline.paths

  require gathering.has_entries(paths, index.lines), 0 <= entry < paths.size
  require are_steps_of(index.lines, :any_step, paths, steps),
    are_pages_of(index.lines, paths, with_pages)

  claim with_pages.has(entry) or any step in steps { step.from == entry }

  if index.lines.first_where(line => paths[entry].is_prefix_of(entry_of(line))) is some(line) {
    prove step_from(line, :any_step, paths[entry]) is not none
      or (locators_of(line).size > 0 and entry_of(line) == paths[entry])
  }
}

proof fn entries_lead_to_pages(index: Index, steps: [Step], with_pages: [Int]) {
  spec paths = index.outline.paths

  require gathering.has_entries(paths, index.lines)
  require are_steps_of(index.lines, :any_step, paths, steps),
    are_pages_of(index.lines, paths, with_pages)

  claim has_circular_entry(index.lines) or every_entry_leads_to_a_page(index.lines)

  if not has_circular_entry(index.lines) {
    prove every entry in 0..paths.size {
      with_pages.has(entry) or any step in steps { step.from == entry }
    } by {
      entry_has_a_way_on(index, steps, with_pages, entry)
    }

    prove every entry in 0..paths.size {
      reaches_any(steps, entry, with_pages) or not loops.is_on_loop(steps, entry)
    } by {
      prove not is_circular(index.lines, paths[entry])
      pages_agree(index, steps, with_pages, entry)
      loops_agree(index, :any_step, steps, entry)
    }

    prove every entry, path in paths { leads_to_a_page(index.lines, path) } by {
      page_is_reached(steps, with_pages, paths.size, entry)
      pages_agree(index, steps, with_pages, entry)
    }

    prove every path: List<Text> {
      if is_entry(index.lines, path) { paths.has(path) }
    } by {
      gathering.entry_has_path(index.outline, index.lines, path)
    }
  }
}

pub proof fn circular_entry_is_listed(lines: [Line?], entries: [List<Text>]) {
  require meaning.lists_each_entry_once(lines, entries)
  require entries.filter(entry => is_circular(lines, entry)).size == 0
  claim not has_circular_entry(lines)

  prove every path: List<Text> {
    if is_entry(lines, path) { entries.has(path) }
  }
}
