// Why the searches in circles.stet are right.
part of circles

// ## Leading to a page

spec fn are_within(steps: [Step], count: Int) -> Bool {
  every step in steps { 0 <= step.from < count and 0 <= step.to < count }
}

spec fn reaches_any(steps: [Step], entry: Int, goals: [Int]) -> Bool {
  any goal in goals { reaches(steps, entry, goal) }
}

proof fn goal_or_step_reaches(steps: [Step], goals: [Int], entry: Int) {
  claim if goals.has(entry) { reaches_any(steps, entry, goals) }
  claim every step in steps {
    if step.from == entry and reaches_any(steps, step.to, goals) {
      reaches_any(steps, entry, goals)
    }
  }

  prove every step in steps {
    every goal in goals {
      if step.from == entry and reaches(steps, step.to, goal) { reaches(steps, entry, goal) }
    }
  } by {
    loops.step_reaches(steps, step)
    loops.reaches_through(steps, entry, step.to, goal)
  }
}

proof fn marks_spread_back(steps: [Step], marks: [Bool], count: Int, from: Int, to: Int) {
  require are_within(steps, marks.size)
  require every step in steps {
    if marks[step.to] { marks[step.from] }
  }

  require loops.leads_in(steps, count, from, to), marks.get(to) == true
  decreases count
  claim marks.get(from) == true

  if count > 0
      and steps.first_where(
        step => step.from == from and loops.leads_in(steps, count - 1, step.to, to)
      ) is some(step) {
    marks_spread_back(steps, marks, count - 1, step.to, to)
  }
}

proof fn marks_cover_all(steps: [Step], goals: [Int], marks: [Bool], entry: Int) {
  require are_within(steps, marks.size), every goal in goals { marks.get(goal) == true }
  require every step in steps {
    if marks[step.to] { marks[step.from] }
  }

  claim if reaches_any(steps, entry, goals) { marks.get(entry) == true }

  prove every goal in goals {
    every walk: Walk {
      if loops.leads_in(steps, walk.length, entry, goal) { marks.get(entry) == true }
    }
  } by {
    marks_spread_back(steps, marks, walk.length, entry, goal)
  }
}

// After a step that isn't on a loop, fewer steps lie ahead.
proof fn step_leaves_fewer(steps: [Step], taken: Step) {
  require steps.has(taken), not loops.is_on_loop(steps, taken.from)
  claim steps.count(step => reaches(steps, taken.to, step.from))
    < steps.count(step => reaches(steps, taken.from, step.from))

  loops.reaches_itself(steps, taken.from)
  loops.step_reaches(steps, taken)
  prove every back: Walk {
    if back.length >= 0 and loops.leads_in(steps, back.length, taken.to, taken.from) {
      loops.is_on_loop(steps, taken.from)
    }
  } by {
    loops.walk_makes_a_loop(steps, Walk { length: back.length + 1 }, taken.from)
  }

  prove not reaches(steps, taken.to, taken.from)
  prove every step in steps {
    if reaches(steps, taken.to, step.from) { reaches(steps, taken.from, step.from) }
  } by {
    loops.reaches_through(steps, taken.from, taken.to, step.from)
  }

  count_is_less(
    steps,
    step => reaches(steps, taken.to, step.from),
    step => reaches(steps, taken.from, step.from),
  )
}

proof fn count_is_less(steps: [Step], few: fn(Step) -> Bool, more: fn(Step) -> Bool) {
  require every step in steps {
    if few(step) { more(step) }
  }

  claim steps.count(few) <= steps.count(more)
  claim if any step in steps { more(step) and not few(step) } {
    steps.count(few) < steps.count(more)
  }

  decreases steps.size

  if steps.size > 0 { count_is_less(steps[..steps.size - 1], few, more) }
}

// **P12.** A reader who can always go on, and never gets to a page, comes round in a loop.
proof fn page_is_reached(steps: [Step], with_pages: [Int], count: Int, entry: Int) {
  require are_within(steps, count), 0 <= entry < count
  require every each in 0..count {
    with_pages.has(each) or any step in steps { step.from == each }
  }

  require every each in 0..count {
    reaches_any(steps, each, with_pages) or not loops.is_on_loop(steps, each)
  }

  claim reaches_any(steps, entry, with_pages)
  decreases steps.count(step => reaches(steps, entry, step.from))

  if not reaches_any(steps, entry, with_pages) {
    if steps.first_where(step => step.from == entry) is some(next) {
      step_leaves_fewer(steps, next)
      page_is_reached(steps, with_pages, count, next.to)
    }
  }
}

// ## The two kinds of loop

// From an entry that leads to a page just `see` steps count, and from any other they all do.
spec fn are_suspects(steps: [Step], see_steps: [Step], suspects: [Step], goals: [Int]) -> Bool {
  (every step in see_steps { steps.has(step) }) and every step: Step {
    suspects.has(step)
      == if reaches_any(steps, step.from, goals) { see_steps.has(step) } else { steps.has(step) }
  }
}

proof fn suspects_have_the_walks(
  steps: [Step],
  see_steps: [Step],
  suspects: [Step],
  goals: [Int],
  count: Int,
  from: Int,
  to: Int,
) {
  require are_suspects(steps, see_steps, suspects, goals)
  decreases count
  claim if loops.leads_in(see_steps, count, from, to) { loops.leads_in(suspects, count, from, to) }

  claim if not reaches_any(steps, from, goals) {
    loops.leads_in(suspects, count, from, to) == loops.leads_in(steps, count, from, to)
  }

  claim if reaches_any(steps, to, goals) and loops.leads_in(suspects, count, from, to) {
    reaches_any(steps, from, goals) and loops.leads_in(see_steps, count, from, to)
  }

  if count > 0 {
    goal_or_step_reaches(steps, goals, from)
    prove every step in steps {
      (if loops.leads_in(see_steps, count - 1, step.to, to) {
        loops.leads_in(suspects, count - 1, step.to, to)
      })
        and (if not reaches_any(steps, step.to, goals) {
          loops.leads_in(suspects, count - 1, step.to, to)
            == loops.leads_in(steps, count - 1, step.to, to)
        })
        and (if reaches_any(steps, to, goals) and loops.leads_in(suspects, count - 1, step.to, to) {
          reaches_any(steps, step.to, goals) and loops.leads_in(see_steps, count - 1, step.to, to)
        })
    } by {
      suspects_have_the_walks(steps, see_steps, suspects, goals, count - 1, step.to, to)
    }
  }
}

proof fn suspects_have_the_loops(
  steps: [Step],
  see_steps: [Step],
  suspects: [Step],
  goals: [Int],
  entry: Int,
) {
  require are_suspects(steps, see_steps, suspects, goals)
  claim loops.is_on_loop(suspects, entry)
    == (loops.is_on_loop(see_steps, entry)
      or (not reaches_any(steps, entry, goals) and loops.is_on_loop(steps, entry)))

  prove every walk: Walk {
    loops.leads_in(suspects, walk.length, entry, entry)
      == (loops.leads_in(see_steps, walk.length, entry, entry)
        or (not reaches_any(steps, entry, goals)
          and loops.leads_in(steps, walk.length, entry, entry)))
  } by {
    suspects_have_the_walks(steps, see_steps, suspects, goals, walk.length, entry, entry)
  }
}
