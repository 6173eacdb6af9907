// A slow, plain index that's written from the spec's words, and generated lines to try it on. It
// calls none of the program's code.

// `rank` is a name's place under R6 and R7, worked out by hand. Names of equal rank tie.
pub table Name | text: Str | word_rank: Int | letter_rank: Int {
  comma        | "a, z"    | 0              | 0
  spaced       | "a c"     | 1              | 2
  lower        | "ab"      | 2              | 1
  upper        | "A.B."    | 2              | 1
}

pub type Start = Int where 95 <= it <= 125
pub type Length = Int where 0 <= it <= 12
pub data Path { top: Name, below: Name? }
pub type Content = pages(Start, Length) | see(Path) | see_also(Path)

// The key belongs to the path's top level.
pub data Line { path: Path, key: Name?, content: Content }

fn Path.names(self) -> List<Name> {
  if @below is some(name) { [@top, name] } else { [@top] }
}

fn Path.joined(self, separator: Str) -> Text {
  @names().map(name => copy name.text).join(separator)
}

pub fn input_of(lines: [Line]) -> Text {
  var input = ""
  for line in lines {
    input.add(line.path.top.text)
    if line.key is some(key) { input.add(" @ {key.text}") }
    if line.path.below is some(name) { input.add(" > {name.text}") }
    input.add(match line.content {
      :pages(start, 0) => " | {start}\n"
      :pages(start, length) => " | {start}-{start + length}\n"
      :see(target) => " | see {target.joined(" > ")}\n"
      :see_also(target) => " | see also {target.joined(" > ")}\n"
    })
  }

  input
}

fn conflicts(a: Line, b: Line) -> Bool {
  (a.path.top == b.path.top and a.key is not none and b.key is not none and a.key != b.key)
    or (a.path == b.path and (a.content is :see(_)) != (b.content is :see(_)))
    or a.content == :see_also(a.path)
}

fn Line.target(self) -> Path? {
  match @content {
    :pages(_, _) => none
    :see(target) | :see_also(target) => target
  }
}

fn sorted_entries(lines: [Line], by_letter: Bool) -> List<Path> {
  var entries = List<Path>()
  for line in lines {
    entries.push_unique(line.path)
    entries.push_unique(Path { top: line.path.top, below: none })
  }

  entries.sorted_by(entry => {
    var forms = entry.names()
    for line in lines {
      if line.path.top == entry.top and line.key is some(key) { forms[0] = key }
    }

    List.filled_by(
      forms.size,
      level => (
        if by_letter { forms[level].letter_rank } else { forms[level].word_rank },
        copy entry.names()[level].text,
      ),
    )
  })
}

fn is_circular(lines: [Line], entry: Path) -> Bool {
  var reached = List<Path>()
  for _ in lines {
    for line in lines {
      if line.content is :see(target) and (line.path == entry or reached.has(line.path)) {
        reached.push_unique(target)
      }
    }
  }

  reached.has(entry)
}

// Whether one of the lines has all the pages from `low` to `high`.
fn spans(lines: [Line], low: Int, high: Int) -> Bool {
  lines.any(
    line => line.content is :pages(start, length) and start <= low and high <= start + length
  )
}

// Ranges print in `full`. `lines` are the entry's own.
fn entry_line(entry: Path, lines: [Line], entries: [Path]) -> Text {
  var text = if entry.below is some(name) { "  {name.text}" } else { "{entry.top.text}" }
  for page in 95..=137 {
    if not spans(lines, page, page) { continue }
    if not spans(lines, page - 1, page) {
      text.add(", {page}")
    } else if not spans(lines, page, page + 1) {
      text.add("–{page}")
    }
  }

  targets = entries.filter(target => lines.any(line => line.target() == target))
  if targets.size > 0 {
    text.add(if text.ends_with(".") { " See " } else { ". See " })
    if lines.any(line => line.content is :see_also(_)) { text.add("also ") }
    text.add(targets.map(target => target.joined(": ")).join("; "))
  }

  text + "\n"
}

pub type Outcome = printed(Text) | refused(Text)

pub fn outcome(lines: [Line], by_letter: Bool) -> Outcome {
  for at, line in lines {
    if lines[..at + 1].any(other => conflicts(line, other)) {
      return :refused("conflict: line {at + 1}\n")
    }
  }

  entries = sorted_entries(lines, by_letter)
  for at, line in lines {
    if line.target() is some(target) and not entries.has(target) {
      return :refused("unknown target: line {at + 1}\n")
    }
  }

  circular = entries.filter(entry => is_circular(lines, entry))
  if circular.size > 0 {
    return :refused(circular.map(entry => "circular: {entry.joined(": ")}\n").join(""))
  }

  :printed(
    entries
      .map(entry => entry_line(entry, lines.filter(line => line.path == entry), entries))
      .join("")
  )
}

// Random lines are seldom a valid index. This keeps each one that leaves them valid, or, with
// `allow_circular`, that leaves them free of the earlier kinds of failure.
pub fn valid_lines(lines: [Line], allow_circular: Bool = false) -> List<Line> {
  var kept = List<Line>()
  for line in lines {
    kept.push(line)
    if outcome(kept, false) is :refused(message)
        and not (allow_circular and message.starts_with("circular")) {
      _ = kept.pop()
    }
  }

  kept
}
