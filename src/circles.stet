// Circular entries (R10): what the rule says, and how they're found.
//
// The rule is stated for the input's lines. The code turns the index into steps between numbered
// entries, and has loops.stet search those.
part proofs/circle_search, proofs/circle_steps

import graph { Graph }
import ./collation { Order }
import ./gathering { Index }
import ./loops { Step, Walk, reaches }
import ./markup { Line, ReferenceKind }
import ./meaning { entry_of, is_entry, is_index_order, kind_of, locators_of, name_of, target_of }
import ./outline { EntryId }

// ## What R10 says

// Only claims use this section, and none of it is built into the program.

// The steps that a reader may take: just `see`, or any that goes to a subentry or a target.
pub spec type Route = see_only | any_step

// Where the line lets a reader go from the entry, in one step.
pub spec fn step_from(line: Line?, route: Route, entry: [Text]) -> [Text]? {
  path = entry_of(line)
  if path == entry and kind_of(line) is some(kind) and (kind == :see or route == :any_step) {
    target_of(line)
  } else if route == :any_step and 0 < entry.size < path.size and entry.is_prefix_of(path) {
    path[..entry.size + 1]
  } else {
    none
  }
}

// Whether exactly `count` steps lead from one entry to the other.
pub spec fn leads_in(lines: [Line?], route: Route, count: Int, from: [Text], to: [Text]) -> Bool {
  decreases count

  if count <= 0 { return from == to }
  any line in lines {
    step_from(line, route, from) is some(next) and leads_in(lines, route, count - 1, next, to)
  }
}

pub spec fn leads_back(lines: [Line?], route: Route, entry: [Text]) -> Bool {
  any walk: Walk {
    walk.length >= 1 and leads_in(lines, route, walk.length, entry, entry)
  }
}

pub spec fn leads_to_a_page(lines: [Line?], entry: [Text]) -> Bool {
  any line in lines {
    locators_of(line).size > 0 and any walk: Walk {
      walk.length >= 0 and leads_in(lines, :any_step, walk.length, entry, entry_of(line))
    }
  }
}

// R10's two rules.
pub spec fn is_circular(lines: [Line?], entry: [Text]) -> Bool {
  leads_back(lines, :see_only, entry)
    or (not leads_to_a_page(lines, entry) and leads_back(lines, :any_step, entry))
}

pub spec fn has_circular_entry(lines: [Line?]) -> Bool {
  any entry: List<Text> { is_entry(lines, entry) and is_circular(lines, entry) }
}

pub spec fn every_entry_leads_to_a_page(lines: [Line?]) -> Bool {
  every entry: List<Text> {
    if is_entry(lines, entry) { leads_to_a_page(lines, entry) }
  }
}

// Some entries, in some order.
pub spec data Listing { entries: List<List<Text>> }

// These are the names of all the circular entries and no others, in index order.
pub spec fn names_circular_entries(lines: [Line?], names: [Text], order: Order) -> Bool {
  any listing: Listing {
    circular = listing.entries.filter(entry => is_circular(lines, entry))
    is_index_order(lines, listing.entries, order)
      and names.size == circular.size
      and every at, name in names { name == name_of(circular[at]) }
  }
}

// ## Finding the circular entries

// Names those of the entries that are circular.
pub fn circular_names(index: Index, entries: [EntryId]) -> List<Text> {
  proved require index.is_resolved(), every entry in entries { index.outline.has(entry) }
  spec expected = index.paths_of(entries).filter(path => is_circular(index.lines, path))
  claim result.size == expected.size and every at, name in result { name == name_of(expected[at]) }
  claim has_circular_entry(index.lines) or every_entry_leads_to_a_page(index.lines)

  circular = circular_entries(index)

  // The loop below would give the same answer. This spares a valid index a lookup for each entry.
  if circular.is_empty() {
    prove every entry in entries { not is_circular(index.lines, index.outline.paths[entry]) }

    return []
  }

  var names = List<Text>()
  for at, entry in entries {
    spec so_far = index.paths_of(entries)[..at].filter(path => is_circular(index.lines, path))

    invariant names.size == so_far.size and every i, name in names { name == name_of(so_far[i]) }

    if circular.has(entry) { names.push(index.outline.full_name(entry)) }
  }

  names
}

fn circular_entries(index: Index) -> Set<Int> {
  proved require index.is_resolved()
  claim every entry, path in index.outline.paths {
    result.has(entry) == is_circular(index.lines, path)
  }

  claim has_circular_entry(index.lines) or every_entry_leads_to_a_page(index.lines)

  with_pages = entries_with_pages(index)
  see_steps = steps_to_targets(index, :see)
  steps = steps_to_subentries(index) + steps_to_targets(index, :see_also) + see_steps
  proof pages_stand_for_lines(index, with_pages)
  proof steps_stand_for_lines(index, :any_step, steps)  // Each route has its own steps.
  proof steps_stand_for_lines(index, :see_only, see_steps)
  prove every entry, path in index.outline.paths {
    reaches_any(steps, entry, with_pages) == leads_to_a_page(index.lines, path)
      and loops.is_on_loop(steps, entry) == leads_back(index.lines, :any_step, path)
      and loops.is_on_loop(see_steps, entry) == leads_back(index.lines, :see_only, path)
  } by {
    pages_agree(index, steps, with_pages, entry)
    loops_agree(index, :any_step, steps, entry)
    loops_agree(index, :see_only, see_steps, entry)  // The same reason serves for both routes.
  }

  proof entries_lead_to_pages(index, steps, with_pages)
  entries_on_forbidden_loops(index.outline.size(), with_pages, steps, see_steps)
}

// A loop is forbidden if it's all `see` steps, or if it leads to no page.
// `steps` go to subentries and to all targets, and `see_steps` are those that are a `see`.
fn entries_on_forbidden_loops(
  count: Size,
  with_pages: [Int],
  steps: [Step],
  see_steps: [Step],
) -> Set<Int> {
  proved require are_within(steps, count), every entry in with_pages { 0 <= entry < count }
  proved require every step in see_steps { steps.has(step) }
  claim every entry: Int {
    result.has(entry)
      == (loops.is_on_loop(see_steps, entry)
        or (not reaches_any(steps, entry, with_pages) and loops.is_on_loop(steps, entry)))
  }

  claim terminates

  // No step goes from an entry that leads to no page to one that does. So a loop has just one kind
  // of entry, and a single search finds the loops of both.
  leads_to_page = leading_to(count, with_pages, steps)
  suspects = see_steps.filter(step => leads_to_page[step.from])
    + steps.filter(step => not leads_to_page[step.from])
  prove every entry: Int {
    loops.is_on_loop(suspects, entry)
      == (loops.is_on_loop(see_steps, entry)
        or (not reaches_any(steps, entry, with_pages) and loops.is_on_loop(steps, entry)))
  } by {
    suspects_have_the_loops(steps, see_steps, suspects, with_pages, entry)
  }

  loops.entries_on_loops(suspects)
}

// Says of each entry whether zero or more steps lead from it to one of the goals.
fn leading_to(count: Size, goals: [Int], steps: [Step]) -> List<Bool> {
  proved require are_within(steps, count), every goal in goals { 0 <= goal < count }
  claim result.size == count
  claim every entry, leads in result { leads == reaches_any(steps, entry, goals) }

  backward = Graph.from_edges(count, steps.map(step => (step.to, step.from)))
    else panic("an input within the size limit has far fewer than 2^30 steps")

  // allow(slow-guard): it checks each goal just once.
  found = backward.reachable(goals)
  var leads = List.filled(count, false)
  for at, entry in found {
    invariant every other, is_set in leads {
      is_set == any done in found[..at] { done == other }
    }

    invariant every other, is_set in leads {
      if is_set { reaches_any(steps, other, goals) }
    }

    proof goal_or_step_reaches(steps, goals, entry)
    leads[entry] = true
  }

  prove every step in steps {
    if leads[step.to] { leads[step.from] }
  }

  prove every entry, is_set in leads {
    if reaches_any(steps, entry, goals) { is_set }
  } by {
    marks_cover_all(steps, goals, leads, entry)
  }

  leads
}

// ## The pages and the steps of an index

fn entries_with_pages(index: Index) -> List<Int> {
  claim has_pages_at(index, result)

  var entries = List<Int>()
  for entry, details in index.details {
    if not details.locators.is_empty() { entries.push(entry) }
  }

  entries
}

fn steps_to_targets(index: Index, kind: ReferenceKind) -> List<Step> {
  claim every step: Step { result.has(step) == is_to_target(index, kind, step) }

  var steps = List<Step>()
  for from, details in index.details {
    invariant every step: Step {
      steps.has(step) == (is_to_target(index, kind, step) and not _rest.has(EntryId(step.from)))
    }

    if details.reference_kind != kind { continue }
    spec before = steps
    for at, to in details.targets {
      invariant every step: Step {
        steps.has(step)
          == (before.has(step)
            or (step.from == from and any done in details.targets[..at] { done == step.to }))
      }

      steps.push(Step { from, to })
    }
  }

  steps
}

fn steps_to_subentries(index: Index) -> List<Step> {
  claim every step: Step { result.has(step) == is_to_subentry(index, step) }

  var steps = List<Step>()
  for to in 0..index.outline.size() {
    invariant every step: Step {
      steps.has(step) == (is_to_subentry(index, step) and step.to < to)
    }

    if index.outline.parent(to) is some(from) { steps.push(Step { from, to }) }
  }

  steps
}
