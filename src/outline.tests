// Each path has its headings joined by "/".
fn outline_of(paths: [Str]) -> Outline {
  var outline = Outline()
  for path in paths {
    var entry: EntryId? = none
    for heading in path.split('/') { entry = outline.add(entry, heading) }
  }

  outline
}

fn Outline.names(self) -> List<Text> { @sorted_entries(:word).map(entry => @full_name(entry)) }

test "a path creates its ancestors once, and descendants follow their entry at once" {
  expect outline_of([]).names() == []
  expect outline_of(["b/z/x", "a b", "b/y", "a/z", "b/z"]).names()
    == ["a", "a: z", "a b", "b", "b: y", "b: z", "b: z: x"]
}

test "case tells entries apart, and ties go by the headings' code points" {
  expect outline_of(["us", "U.S.", "US", "?", "!"]).names() == ["!", "?", "U.S.", "US", "us"]
}

test "an entry is found only by its full path" {
  outline = outline_of(["a/b"])
  expect outline.find(["a", "b"]) is some(entry) and outline.depth(entry) == 1
  expect outline.find(["b"]) is none and outline.find(["A"]) is none
  expect outline.find(["a", "b", "c"]) is none
}

test "an entry sorts by its key, of which it can have only one" {
  var outline = outline_of(["b", "c"])
  entry = outline.add(none, "a")
  expect outline.set_key(entry, "c") and outline.set_key(entry, "c")
  expect not outline.set_key(entry, "C")
  expect outline.names() == ["b", "a", "c"]
}
