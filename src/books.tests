// Generates books to try the program on: what their lines say, how they are written, and damage.
import random { Rng }
import ./model { Outcome }
import ./model_markup { Content, Form, Level, Line, Locator, Span, roman_numeral }

// ## What the lines say

pub type LineCount = Int where 0 <= it <= 40

// Neighbors tie, or sort one way by word and another by letter, or could be taken for markup.
const names: List<Text> = [
  "a, z",
  "a c",
  "ab",
  "A.B.",
  "a (c)",
  "a-c",
  "a",
  "A",
  "a: b",
  "10",
  "9",
  "?",
  "!",
  "é",
  "É",
  "ｚ",
  "😀",
  "#1",
  "a # b",
  `a\`,
  `\|`,
  "a>b",
  "a @ b",
  "see",
  "see also",
  "alsop",
  "Jr.",
  "“'Who?'”",
  "’",
  "x; y",
  "*1*",
]

// Pages are drawn near these, where the rules for abbreviating change.
const landmarks: List<Int> = [1, 90, 195, 315, 990, 1095, 12_990, 99_990, 999_970]

fn pick<T: Copy>(edit rng: Rng, items: [T]) -> T { items[rng.below(items.size)] }

// A book has just a few neighboring names and pages, so that its lines often meet.
fn random_lines(edit rng: Rng, count: Int) -> List<Line> {
  first_name = rng.below(names.size - 4)
  headings = names[first_name..first_name + 4] + [pick(edit rng, names)]
  landmark = pick(edit rng, landmarks)
  share_of_see = pick(edit rng, [0.2, 0.5, 0.8])  // Loops are rare unless it's high.
  var lines = List<Line>()
  for _ in 0..count {
    path = random_path(edit rng, headings, lines).map(heading => Level {
      heading,
      key: if rng.chance(0.12) { pick(edit rng, headings) } else { none },
    })

    content: Content = if rng.chance(share_of_see) {
      :see(random_target(edit rng, headings, lines))
    } else if rng.chance(0.3) {
      :see_also(random_target(edit rng, headings, lines))
    } else {
      :pages(List.filled_by(1 + rng.below(4), _ => random_locator(edit rng, landmark)))
    }

    lines.push(Line { path, content })
  }

  lines
}

// Keeps some of an earlier line's path, and may go on from there.
fn random_path(edit rng: Rng, headings: [Text], earlier: [Line]) -> List<Text> {
  var path = if rng.choice(earlier) is some(line) { model.entry_of(line) } else { [] }
  if rng.chance(0.5) { path.truncate(rng.below(path.size + 1)) }
  while path.is_empty() or (path.size < 6 and rng.chance(0.4)) {
    path.push(pick(edit rng, headings))
  }

  path
}

fn random_target(edit rng: Rng, headings: [Text], earlier: [Line]) -> List<Text> {
  if rng.chance(0.6) and rng.choice(earlier) is some(line) { return model.entry_of(line) }
  random_path(edit rng, headings, earlier)
}

// These are near each other, so they often overlap.
pub fn random_locators(edit rng: Rng, count: Int) -> List<Locator> {
  landmark = pick(edit rng, landmarks)
  List.filled_by(count, _ => random_locator(edit rng, landmark))
}

fn random_locator(edit rng: Rng, landmark: Int) -> Locator {
  form: Form = match rng.below(12) {
    0 => :figure
    1 => :table
    2 => :note
    3 | 4 => :notes(random_span(edit rng, landmark))
    5..=7 => :main
    else => :plain
  }

  // Notes keep to a few pages, so that they often share one.
  var span = random_span(edit rng, landmark)
  if form is :note | :notes(_) {
    page = landmark + rng.below(3)
    span = Span { first: page, last: page }
  }

  is_roman = rng.chance(0.25)
  limit = if is_roman { 3999 } else { 999_999 }
  Locator {
    is_roman,
    pages: Span { first: min(span.first, limit), last: min(span.last, limit) },
    form,
  }
}

fn random_span(edit rng: Rng, landmark: Int) -> Span {
  if rng.chance(0.02) { return Span { first: 999_999, last: 999_999 } }
  first = rng.below(30) + if rng.chance(0.8) { landmark } else { pick(edit rng, landmarks) }
  length = pick(edit rng, [0, 0, 0, 1, 1, 2, 3, 5, 10, 100, 1000])
  Span { first, last: min(first + length, 999_999) }
}

// The earliest kind of failure that a book may have. The first kind hides the rest, so each needs
// books of its own.
pub type Worst = conflict | unknown_target | circular | valid

// Under half the books that may be circular are, so one that falls short is drawn once more.
pub fn random_book(edit rng: Rng, count: Int, worst: Worst) -> List<Line> {
  book = book_within(edit rng, count, worst)
  if kind_of(model.outcome(book, model.Options {})) == worst { return book }
  book_within(edit rng, count, worst)
}

// Random lines are seldom a valid index. This keeps each one that makes them no worse than `worst`.
fn book_within(edit rng: Rng, count: Int, worst: Worst) -> List<Line> {
  var kept = List<Line>()
  for line in random_lines(edit rng, count) {
    kept.push(line)
    if Int(kind_of(model.outcome(kept, model.Options {}))) < Int(worst) { _ = kept.pop() }
  }

  rng.shuffle(edit kept)
  kept
}

fn kind_of(outcome: Outcome) -> Worst {
  match outcome {
    :malformed(_) => panic("only text can be malformed")
    :conflict(_) => :conflict
    :unknown_target(_) => :unknown_target
    :circular(_) => :circular
    :printed(_) => :valid
  }
}

// ## How they're written

// Writes the lines in one of the many ways that the spec allows.
pub fn written(edit rng: Rng, lines: [Line]) -> Text {
  var texts = List<Text>()
  for line in lines {
    while rng.chance(0.15) {
      texts.push(pick(edit rng, ["", " \t", "#", "#a@b", "##a | 1", "\t# é | \\x >"]))
    }

    texts.push(written_line(edit rng, line))
  }

  var input = byte_order_marks(edit rng)
  for at, text in texts {
    input.add(text)
    if at + 1 < texts.size or rng.chance(0.5) {
      input.add(pick(edit rng, ["\n", "\r\n"]))
      input.add(byte_order_marks(edit rng))
    }
  }

  input
}

// What may begin a line. It's most often nothing.
pub fn byte_order_marks(edit rng: Rng) -> Text {
  "\u{feff}".repeat(pick(edit rng, [0, 0, 0, 0, 1, 1, 2, 5]))
}

fn written_line(edit rng: Rng, line: Line) -> Text {
  path = line.path.map(level => {
    heading = written_name(edit rng, level.heading)
    if level.key is some(key) {
      "{heading}{gap(edit rng)}@{gap(edit rng)}{written_name(edit rng, key)}"
    } else {
      heading
    }
  })

  content = match line.content {
    :pages(locators) => written_locators(edit rng, locators)
    :see(target) => "see{gap(edit rng)}{written_target(edit rng, target)}"
    :see_also(target) => "see{gap(edit rng)}also{gap(edit rng)}{written_target(edit rng, target)}"
  }

  "{path.join(">")}|{padded(edit rng, content)}"
}

fn written_target(edit rng: Rng, target: [Text]) -> Text {
  target.map(heading => written_name(edit rng, heading)).join(">")
}

fn written_name(edit rng: Rng, name: Str) -> Text {
  var text = ""
  for c in name.chars {
    // A # only has to be escaped where it could begin a line.
    if c is '\\' | '|' | '>' | '@' or (c == '#' and (text == "" or rng.chance(0.5))) {
      text.push('\\')
    }

    if c == ' ' { text.add(gap(edit rng)) } else { text.push_char(c) }
  }

  padded(edit rng, text)
}

fn written_locators(edit rng: Rng, locators: [Locator]) -> Text {
  texts = locators.map(each => padded(edit rng, written_locator(edit rng, each)))
  texts.join(if model_markup.has_thousands_comma(texts.join(",")) { ", " } else { "," })
}

fn written_locator(edit rng: Rng, locator: Locator) -> Text {
  pages = if locator.is_roman {
    written_roman_span(edit rng, locator.pages)
  } else {
    written_span(edit rng, locator.pages)
  }

  match locator.form {
    :plain => pages
    :main => "*{pages}*"
    :figure => "{pages}f"
    :table => "{pages}t"
    :note => "{pages}n"
    :notes(numbers) if numbers.first == numbers.last => "{pages}n{numbers.first}"
    :notes(numbers) => "{pages}nn{written_span(edit rng, numbers)}"
  }
}

fn written_roman_span(edit rng: Rng, span: Span) -> Text {
  (start, end) = (roman_numeral(span.first), roman_numeral(span.last))
  if start == end { start } else { start + dash(edit rng) + end }
}

// The end loses any number of the digits that it shares with the start, but a zero may lead only
// if two are left.
fn written_span(edit rng: Rng, span: Span) -> Text {
  (start, end) = ("{span.first}", "{span.last}")
  if start == end { return start }

  var dropped = if start.size == end.size { rng.below(end.size) } else { 0 }
  while start[..dropped] != end[..dropped] or (end[dropped] == '0' and dropped != end.size - 2) {
    dropped -= 1
  }

  "{start}{dash(edit rng)}{end[dropped..]}"
}

fn dash(edit rng: Rng) -> Text { pick(edit rng, ["-", "–"]) }

fn gap(edit rng: Rng) -> Text { pick(edit rng, [" ", " ", "\t", " \t "]) }

fn padded(edit rng: Rng, text: Str) -> Text {
  before = if rng.chance(0.5) { gap(edit rng) } else { "" }
  after = if rng.chance(0.5) { gap(edit rng) } else { "" }
  before + text + after
}

// ## Tangled books

const few_entries: List<Text> = ["a", "a>x", "a>x>y", "a>z", "b", "b>x", "c"]

// It has few entries and few pages, so that loops of every kind meet, with and without a way out.
pub fn tangled_book(edit rng: Rng) -> Text {
  var lines = List<Text>()
  for entry in few_entries {
    kind = rng.choice(["see", "see", "see also"]) else panic("there are kinds")
    targets = few_entries.filter(target => rng.chance(0.15) and (kind == "see" or target != entry))
    lines.extend(targets.map(target => "{entry} | {kind} {target}"))
    if (kind == "see also" or targets.is_empty()) and rng.chance(0.3) { lines.push("{entry} | 1") }
    if not lines.any(line => line.starts_with(entry)) and rng.chance(0.9) {
      lines.push("{entry} > end | see {rng.choice(few_entries) else panic("there are entries")}")
    }
  }

  rng.shuffle(edit lines)
  lines.join("\n")
}

// ## Damage

// Each edit puts a piece of the markup, or any byte, in place of a few bytes of a valid input.
const pieces: List<Text> = [
  "",
  "\n",
  "\r",
  " ",
  "\\",
  "|",
  ">",
  "@",
  "#",
  ",",
  "-",
  "–",
  "0",
  "999999",
  "see ",
  "also ",
  "\u{feff}",
  "i",
  "f",
  "t",
  "n",
  "*",
]

pub type Piece = Int where 0 <= it < pieces.size
pub type Removed = Int where 0 <= it <= 3
pub type Insertion = piece(Piece) | byte(u8)
pub data Edit { position: u16, removed: Removed, insertion: Insertion }

pub fn damaged(input: [u8], change: Edit) -> List<u8> {
  at = Int(change.position) % (input.size + 1)
  inserted = match change.insertion {
    :piece(piece) => copy pieces[piece].bytes
    :byte(byte) => [byte]
  }

  concat([input[..at], inserted, input[min(at + change.removed, input.size)..]])
}

// ## A check on the generator

// Without this, a slip here could leave the other tests passing on books that try very little.
test "the books reach each kind of outcome, and each part of a printed line" {
  var rng = random.new(1), printed = ""
  for worst in Worst.all {
    outcomes =
      List.filled_by(30, _ => model.outcome(random_book(edit rng, 24, worst), model.Options {}))
    expect outcomes.count(outcome => kind_of(outcome) == worst) >= 15
    for outcome in outcomes {
      if outcome is :printed(text) { printed.add(text) }
    }
  }

  for part in ["\n" + "  ".repeat(5), "–", ". See also ", ". See a", ": ", "; ", `\|`, "999999"] {
    expect printed.contains(part)
  }

  for part in ["i–", "mmmcmxcix", "f, ", "t, ", "n, ", "nn", "*, "] {
    expect printed.contains(part)
  }
}
