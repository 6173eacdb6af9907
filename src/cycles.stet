// Finds the entries that `see` steps lead back to (R10).
//
// An entry may have several `see` targets, so the steps form a general directed graph. A step is
// part of a cycle exactly when both of its ends are in the same strongly connected component. The
// components come from Gabow's path-based search, which takes linear time and doesn't recurse.

pub data Step { from: Int, to: Int }

pub fn circular_entries(steps: [Step]) -> Set<Int> {
  components = find_components(steps)
  var circular = Set<Int>()
  for step in steps {
    if components[step.from] == components[step.to] { circular.add(step.from) }
  }

  circular
}

// Numbers the components, and returns the number for each entry that a step mentions.
fn find_components(steps: [Step]) -> Map<Int, Int> {
  targets = targets_by_entry(steps)
  var search = Search {}
  for step in steps {
    if search.positions.has(step.from) { continue }
    search.open_entry(step.from, targets)
    while search.roots.last() is some(root) {
      if search.pending.last() is some(next) and next.position >= root {
        search.follow_step(targets)
      } else {
        search.close_group()
      }
    }
  }

  search.components
}

fn targets_by_entry(steps: [Step]) -> Map<Int, List<Int>> {
  var targets = Map<Int, List<Int>>()
  for step in steps { targets.get_or_insert(step.from, []).push(step.to) }
  targets
}

// A step that hasn't been followed yet, from the open entry at `position`.
data PendingStep { position: Size, to: Int }

// An entry is open from when the search first meets it until its component is known. The open
// entries are divided into groups, each a run of entries that are known to reach one another.
data Search {
  open: List<Int> = [],
  positions: Map<Int, Size> = Map(),  // Where each entry is or was in `open`.
  roots: List<Size> = [],             // Where each group begins in `open`.
  pending: List<PendingStep> = [],
  components: Map<Int, Int> = Map(),
  component_count: Int = 0,
}

// Starts a new group, with just this entry.
fn Search.open_entry(edit self, entry: Int, targets: Map<Int, List<Int>>) {
  position = @open.size
  @open.push(entry)
  @positions[entry] = position
  @roots.push(position)
  if targets.get(entry) is some(entries) {
    for to in entries { @pending.push(PendingStep { position, to }) }
  }
}

// Follows the newest pending step, which leaves from the last group. A step to a new entry stays
// pending until that entry has been searched.
fn Search.follow_step(edit self, targets: Map<Int, List<Int>>) {
  step = @pending[@pending.size - 1]
  position = @positions.get(step.to) else return @open_entry(step.to, targets)
  if not @components.has(step.to) {
    // The step may close a loop, so all the groups from its target's onward become one.
    while @roots.last() is some(root) and root > position { _ = @roots.pop() }
  }

  _ = @pending.pop()
}

// Makes a component of the last group, all of whose steps have been followed.
fn Search.close_group(edit self) {
  root = @roots.pop() else panic("the caller saw a group")
  for entry in @open[root..] { @components[entry] = @component_count }
  @open.truncate(root)
  @component_count += 1
}
