// Finds the entries that are on a loop, which means that some steps lead back to them (P4).
//
// An entry may have several steps, so they form a general directed graph. A step is part of a loop
// exactly when both of its ends are in the same strongly connected component. The components come
// from Gabow's path-based search, which takes linear time and doesn't recurse.
part proofs/loops

pub data Step { from: Int, to: Int }

// Whether exactly `count` steps lead from one entry to the other.
pub spec fn leads_in(steps: [Step], count: Int, from: Int, to: Int) -> Bool {
  decreases count

  if count <= 0 { return from == to }
  any step in steps {
    step.from == from and leads_in(steps, count - 1, step.to, to)
  }
}

pub spec data Walk { length: Int }  // Unlike a plain Int, this length has no limit.

pub spec fn is_on_loop(steps: [Step], entry: Int) -> Bool {
  any walk: Walk {
    walk.length >= 1 and leads_in(steps, walk.length, entry, entry)
  }
}

pub fn entries_on_loops(steps: [Step]) -> Set<Int> {
  // **P4.** An entry is given exactly when one or more steps lead from it back to it.
  claim every entry: Int { result.has(entry) == is_on_loop(steps, entry) }

  // Every call gives that answer, unless it runs out of memory.
  claim terminates
  claim never panics

  components = find_components(steps)
  var on_loops = Set<Int>()
  for at, step in steps {
    invariant every entry: Int {
      on_loops.has(entry) == has_inner_step(steps[..at], components, entry)
    }

    if components[step.from] == components[step.to] { on_loops.add(step.from) }
  }

  prove every entry: Int {
    is_on_loop(steps, entry) == has_inner_step(steps, components, entry)
  } by {
    loops_stay_in_components(steps, components, entry)
  }

  on_loops
}

// Numbers the components, and returns the number for each entry that a step mentions.
fn find_components(steps: [Step]) -> Map<Int, Int> {
  claim every step in steps { result.has(step.from) }
  claim never_ascends(steps, result), are_connected(steps, result)

  targets = targets_by_entry(steps)
  var search = Search { steps: proof_only(steps.list()) }
  for at, step in steps {
    invariant search.steps == steps, search.is_valid(), search.open.size == 0
    invariant every done in steps[..at] { search.positions.has(done.from) }

    if search.positions.has(step.from) { continue }
    search.open_entry(step.from, targets)
    while search.roots.last() is some(root) {
      // Each move keeps the search valid, and brings it nearer to its end.
      invariant search.steps == steps, search.is_valid()
      decreases (search.steps_to_new_entries(), search.stacked())

      if search.pending.last() is some(next) and next.position >= root {
        search.follow_step(targets)
      } else {
        search.close_group()
      }
    }
  }

  search.components
}

fn targets_by_entry(steps: [Step]) -> Map<Int, List<Int>> {
  claim lists_targets(steps, result)

  var targets = Map<Int, List<Int>>()
  for at, step in steps {
    invariant lists_targets(steps[..at], targets)

    targets.get_or_insert(step.from, []).push(step.to)
  }

  targets
}

// A step that hasn't been followed yet, from the open entry at `position`.
data PendingStep { position: Size, to: Int }

// An entry is open from when the search first meets it until its component is known. The open
// entries are divided into groups, each a run of entries that are known to reach one another.
data Search {
  steps: ProofOnly<List<Step>>,
  open: List<Int> = [],
  positions: Map<Int, Size> = Map(),  // Where each entry is or was in `open`.
  roots: List<Size> = [],             // Where each group begins in `open`.
  pending: List<PendingStep> = [],
  components: Map<Int, Int> = Map(),
  component_count: Int = 0,
}

// Starts a new group, with just this entry.
fn Search.open_entry(edit self, entry: Int, targets: Map<Int, List<Int>>) {
  proved require @is_valid(), lists_targets(@steps, targets), not @positions.has(entry)
  proved require every earlier in @open { reaches(@steps, earlier, entry) }
  claim @is_valid(), @continues(old self), @positions.has(entry)

  proof reaches_itself(@steps, entry)
  position = @open.size
  @open.push(entry)
  @positions[entry] = position
  @roots.push(position)
  if targets.get(entry) is some(entries) {
    for to in entries { @pending.push(PendingStep { position, to }) }
  }
}

// Follows the newest pending step, which leaves from the last group. A step to a new entry stays
// pending until that entry has been searched.
fn Search.follow_step(edit self, targets: Map<Int, List<Int>>) {
  proved require @is_valid(), lists_targets(@steps, targets), @last_group_has_pending_step()
  claim @is_valid(), @continues(old self), @is_nearer_the_end(old self)

  step = @pending[@pending.size - 1]
  proof open_entries_reach_target(self)
  position = @positions.get(step.to) else return @open_entry(step.to, targets)
  if not @components.has(step.to) {
    // The step may close a loop, so all the groups from its target's onward become one.
    spec before = self
    while @roots.last() is some(root) and root > position { _ = @roots.pop() }

    proof joined_groups_form_path(before, self, position)
  }

  _ = @pending.pop()
}

// Makes a component of the last group. All of its steps have been followed, and each stays inside
// it or leads to an earlier component.
fn Search.close_group(edit self) {
  proved require @is_valid(), @roots.size > 0, not @last_group_has_pending_step()
  claim @is_valid(), @continues(old self), @is_nearer_the_end(old self)

  root = @roots.pop() else panic("the caller saw a group")
  put_all(edit @components, @open[root..], @component_count)
  @open.truncate(root)
  @component_count += 1
}

fn put_all(edit components: Map<Int, Int>, entries: [Int], number: Int) {
  claim every entry: Int {
    components.get(entry)
      == if entries.has(entry) { some(number) } else { (old components).get(entry) }
  }

  claim components.size >= (old components).size
  claim if any entry in entries { not (old components).has(entry) } {
    components.size > (old components).size
  }

  for entry in entries { components[entry] = number }
}
