// Decides which entries are circular (R10), given the steps that a reader can take between them.
// Entries are numbered from 0.
part proofs/routes

import graph { Graph }
import ./loops { Step, reaches }

pub spec fn are_within(steps: [Step], count: Int) -> Bool {
  every step in steps { 0 <= step.from < count and 0 <= step.to < count }
}

pub spec fn reaches_any(steps: [Step], entry: Int, goals: [Int]) -> Bool {
  any goal in goals { reaches(steps, entry, goal) }
}

// `steps` go to subentries and to all targets, and `see_steps` are those that are a `see`.
pub fn circular_entries(
  count: Size,
  with_pages: [Int],
  steps: [Step],
  see_steps: [Step],
) -> Set<Int> {
  proved require are_within(steps, count), every entry in with_pages { 0 <= entry < count }
  proved require every step in see_steps { steps.has(step) }
  claim every entry: Int {
    result.has(entry)
      == (loops.is_on_loop(see_steps, entry)
        or (not reaches_any(steps, entry, with_pages) and loops.is_on_loop(steps, entry)))
  }

  claim terminates

  // No step goes from an entry that leads to no page to one that does. So a loop has just one kind
  // of entry, and a single search finds the loops of both.
  leads_to_page = leading_to(count, with_pages, steps)
  suspects = see_steps.filter(step => leads_to_page[step.from])
    + steps.filter(step => not leads_to_page[step.from])
  prove every entry: Int {
    loops.is_on_loop(suspects, entry)
      == (loops.is_on_loop(see_steps, entry)
        or (not reaches_any(steps, entry, with_pages) and loops.is_on_loop(steps, entry)))
  } by {
    suspects_have_the_loops(steps, see_steps, suspects, with_pages, entry)
  }

  loops.entries_on_loops(suspects)
}

// Says of each entry whether zero or more steps lead from it to one of the goals.
fn leading_to(count: Size, goals: [Int], steps: [Step]) -> List<Bool> {
  proved require are_within(steps, count), every goal in goals { 0 <= goal < count }
  claim result.size == count
  claim every entry, leads in result { leads == reaches_any(steps, entry, goals) }

  backward = Graph.from_edges(count, steps.map(step => (step.to, step.from)))
    else panic("an input within the size limit has far fewer than 2^30 steps")

  // allow(slow-guard): it checks each goal just once.
  found = backward.reachable(goals)
  var leads = List.filled(count, false)
  for at, entry in found {
    invariant every other, is_set in leads {
      is_set == any done in found[..at] { done == other }
    }

    invariant every other, is_set in leads {
      if is_set { reaches_any(steps, other, goals) }
    }

    proof goal_or_step_reaches(steps, goals, entry)
    leads[entry] = true
  }

  prove every step in steps {
    if leads[step.to] { leads[step.from] }
  }

  prove every entry, is_set in leads {
    if reaches_any(steps, entry, goals) { is_set }
  } by {
    marks_cover_all(steps, goals, leads, entry)
  }

  leads
}

// **P12.** A reader who can always go on, and never gets to a page, comes round in a loop.
pub proof fn page_is_reached(steps: [Step], with_pages: [Int], count: Int, entry: Int) {
  require are_within(steps, count), 0 <= entry < count
  require every each in 0..count {
    with_pages.has(each) or any step in steps { step.from == each }
  }

  require every each in 0..count {
    reaches_any(steps, each, with_pages) or not loops.is_on_loop(steps, each)
  }

  claim reaches_any(steps, entry, with_pages)
  decreases steps.count(step => reaches(steps, entry, step.from))

  if not reaches_any(steps, entry, with_pages) {
    if steps.first_where(step => step.from == entry) is some(next) {
      step_leaves_fewer(steps, next)
      page_is_reached(steps, with_pages, count, next.to)
    }
  }
}
