fn on_loops(pairs: [(Int, Int)]) -> List<Int> {
  entries_on_loops(pairs.map(((from, to)) => Step { from, to })).keys().sorted()
}

test "an entry that only leads into a loop, or out of one, isn't on it" {
  expect on_loops([]) == []
  expect on_loops([(1, 1)]) == [1]
  expect on_loops([(1, 2), (2, 3), (3, 2)]) == [2, 3]
  expect on_loops([(1, 2), (1, 3), (2, 4), (3, 4)]) == []
  expect on_loops([(1, 1), (1, 2), (2, 3), (3, 4), (4, 3)]) == [1, 3, 4]
}

test "a loop is found through an entry whose own steps were all followed earlier" {
  expect on_loops([(1, 3), (1, 2), (2, 1), (3, 2)]) == [1, 2, 3]
}

type Entry = Int where 0 <= it < 7

test "matches the transitive closure" (pairs: List<(Entry, Entry)>) {
  var leads = [[false; 7]; 7]
  for (from, to) in pairs { leads[from][to] = true }
  for via in 0..7 {
    for from in 0..7 {
      for to in 0..7 {
        if leads[from][via] and leads[via][to] { leads[from][to] = true }
      }
    }
  }

  found = on_loops(pairs.map(((from, to)) => (Int(from), Int(to))))
  for entry in 0..7 { expect found.has(entry) == leads[entry][entry] }
}
