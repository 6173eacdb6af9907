// A slow, plain index that's written from the spec's words. It calls none of the program's code.
import ./model_markup { Line, Locator, Span, roman_numeral }

pub type Order = word | letter
pub type Style = chicago | minimal | full | two_digit
pub data Options { order: Order = :word, ranges: Style = :chicago }

pub type Outcome =
  | printed(Text)
  | malformed(line_number: Int)
  | conflict(line_number: Int)
  | unknown_target(line_number: Int)
  | circular(names: List<Text>)

// An entry's headings.
type Entry = List<Text>

data Step { from: Entry, to: Entry }

pub fn run(input: [u8], options: Options) -> Outcome {
  var lines = List<Line>(), numbers = List<Int>()
  parts = input.split('\n').list()
  for at, part in parts {
    is_crlf = at + 1 < parts.size and part.last() == '\r'
    var text = if is_crlf { part[..part.size - 1] } else { part }
    while text.starts_with([0xef, 0xbb, 0xbf]) { text = text[3..] }
    match model_markup.read_line(text) {
      :ignored => {}
      :malformed => return :malformed(at + 1)
      :line(line) => {
        lines.push(line)
        numbers.push(at + 1)
      }
    }
  }

  match outcome(lines, options) {
    :conflict(position) => :conflict(numbers[position - 1])
    :unknown_target(position) => :unknown_target(numbers[position - 1])
    other => other
  }
}

// The outcome for an input that has just these lines.
pub fn outcome(lines: [Line], options: Options) -> Outcome {
  for at, line in lines {
    if lines[..at + 1].any(other => conflicts(line, other)) { return :conflict(at + 1) }
  }

  entries = entries_of(lines).sorted_by(entry => sort_path(lines, entry, options.order))
  for at, line in lines {
    if target_of(line) is some(target) and not entries.has(target) {
      return :unknown_target(at + 1)
    }
  }

  circular = circular_entries(lines, entries)
  if circular.size > 0 { return :circular(circular.map(entry => entry.join(": "))) }

  :printed(entries.map(entry => entry_line(entry, lines, entries, options.ranges)).join(""))
}

pub fn entry_of(line: Line) -> Entry { line.path.map(level => level.heading) }

fn target_of(line: Line) -> Entry? {
  match line.content {
    :pages(_) => none
    :see(target) | :see_also(target) => target
  }
}

fn entries_of(lines: [Line]) -> List<Entry> {
  var entries = List<Entry>()
  for line in lines {
    for size in 1..=line.path.size { entries.push_unique(copy entry_of(line)[..size]) }
  }

  entries
}

fn key_given(line: Line, entry: [Text]) -> Text? {
  if entry_of(line).starts_with(entry) { line.path[entry.size - 1].key } else { none }
}

fn conflicts(a: Line, b: Line) -> Bool {
  entry = entry_of(a)
  for at, level in a.path {
    if level.key is some(key) and key_given(b, entry[..at + 1]) is some(other) and key != other {
      return true
    }
  }

  (entry == entry_of(b) and (a.content is :see(_)) != (b.content is :see(_)))
    or a.content == :see_also(entry)
}

// R6, word for word. Lists compare item by item with a prefix first, as R7 asks.
pub fn sort_form(text: Str, order: Order) -> List<List<List<Char>>> {
  parts = text.replace("(", ",").split(',').map(part => {
    words = part.replace("-", " ")
      .lower_ascii()
      .split(' ')
      .map(word => word.char_list().filter(c => c is 'a'..='z' | '0'..='9' or Int(c) > 127))
      .filter(word => not word.is_empty())
    if order == :letter and not words.is_empty() { [words.flatten()] } else { words }
  })

  parts.filter(part => not part.is_empty())
}

// These compare as R8 orders the entries.
fn sort_path(
  lines: [Line],
  entry: Entry,
  order: Order,
) -> List<(List<List<List<Char>>>, List<Char>)> {
  List.filled_by(entry.size, at => {
    keys = lines.filter_map(line => key_given(line, entry[..at + 1]))
    (sort_form(keys.first() else entry[at], order), entry[at].char_list())
  })
}

// R10: an entry leads to a page if it has locators, or one of its subentries or targets leads to
// one.
fn leading_to_pages(lines: [Line], steps: [Step]) -> List<Entry> {
  var leading = lines.filter(line => line.content is :pages(_)).map(line => entry_of(line))
  while steps.first_where(step => leading.has(step.to) and not leading.has(step.from))
      is some(step) {
    leading.push(step.from)
  }

  leading
}

fn circular_entries(lines: [Line], entries: [Entry]) -> List<Entry> {
  var steps = List<Step>(), see_steps = List<Step>()
  for entry in entries {
    if entry.size > 1 {
      steps.push(Step { from: copy entry[..entry.size - 1], to: entry })
    }
  }

  for line in lines {
    step = Step { from: entry_of(line), to: target_of(line) else continue }
    steps.push(step)
    if line.content is :see(_) { see_steps.push(step) }
  }

  leading = leading_to_pages(lines, steps)
  entries.filter(
    entry => leads_back(see_steps, entry) or (not leading.has(entry) and leads_back(steps, entry))
  )
}

fn leads_back(steps: [Step], entry: Entry) -> Bool {
  var reached = List<Entry>(), from = copy entry, followed = 0
  loop {
    for step in steps {
      if step.from == from { reached.push_unique(step.to) }
    }

    from = reached.get(followed) else return reached.has(entry)
    followed += 1
  }
}

// R4: any two that share a place become one, until no two do.
fn merged(locators: [Locator]) -> List<Locator> {
  for j, b in locators {
    for i, a in locators[..j] {
      if joined(a, b) is some(both) {
        var fewer = copy locators
        fewer.remove(j)
        fewer[i] = both
        return merged(fewer)
      }
    }
  }

  copy locators
}

fn joined(a: Locator, b: Locator) -> Locator? {
  if a.is_roman != b.is_roman { return none }
  if a.form is :notes(these) and b.form is :notes(those) and a.pages == b.pages {
    return Locator { ..a, form: :notes(try union(these, those)) }
  }

  if a.form != b.form { return none }
  Locator { ..a, pages: try union(a.pages, b.pages) }
}

// This is none if they share no number.
fn union(a: Span, b: Span) -> Span? {
  if a.last < b.first or b.last < a.first { return none }
  Span { first: min(a.first, b.first), last: max(a.last, b.last) }
}

// R12: each main locator in turn cuts its pages out of the plain ones.
fn without_main_pages(locators: [Locator]) -> List<Locator> {
  var left = copy locators
  for main in locators.filter(locator => locator.form == :main) {
    left = left.flat_map(locator => cut(locator, main))
  }

  left
}

fn cut(locator: Locator, main: Locator) -> List<Locator> {
  if locator.form != :plain or locator.is_roman != main.is_roman { return [locator] }
  before = Span { ..locator.pages, last: min(locator.pages.last, main.pages.first - 1) }
  after = Span { ..locator.pages, first: max(locator.pages.first, main.pages.last + 1) }
  [before, after]
    .filter(pages => pages.first <= pages.last)
    .map(pages => Locator { ..locator, pages })
}

// These compare as R13 orders the locators.
fn print_order(locator: Locator) -> (Bool, Int, Int) {
  on_page = match locator.form {
    :plain | :main => -3
    :figure => -2
    :table => -1
    :note => 0
    :notes(numbers) => numbers.first
  }

  (not locator.is_roman, locator.pages.first, on_page)
}

// R5, by arithmetic. `modulus` is the power of ten that has a zero for each digit that's kept.
fn printed_end(start: Int, end: Int, style: Style) -> Text {
  if style == :full or "{start}".size != "{end}".size { return "{end}" }
  if style == :chicago and (start < 100 or start % 100 == 0) { return "{end}" }
  if style == :two_digit and end >= 10 and start / 100 == end / 100 {
    return (end % 100).zero_pad(2)
  }

  var modulus = if style == :chicago and start % 100 >= 10 { 100 } else { 10 }
  while start / modulus != end / modulus { modulus *= 10 }
  "{end % modulus}"
}

fn printed_span(span: Span, is_roman: Bool, style: Style) -> Text {
  start = if is_roman { roman_numeral(span.first) } else { "{span.first}" }
  if span.last == span.first { return start }
  if is_roman { return "{start}–{roman_numeral(span.last)}" }
  "{start}–{printed_end(span.first, span.last, style)}"
}

fn printed_locator(locator: Locator, style: Style) -> Text {
  pages = printed_span(locator.pages, locator.is_roman, style)
  match locator.form {
    :plain => pages
    :main => "*{pages}*"
    :figure => "{pages}f"
    :table => "{pages}t"
    :note => "{pages}n"
    :notes(numbers) if numbers.first == numbers.last => "{pages}n{numbers.first}"
    :notes(numbers) => "{pages}nn{printed_span(numbers, false, style)}"
  }
}

// `entries` is every entry, in index order.
fn entry_line(entry: Entry, lines: [Line], entries: [Entry], style: Style) -> Text {
  own = lines.filter(line => entry_of(line) == entry)
  var text = "  ".repeat(entry.size - 1) + entry[entry.size - 1], locators = List<Locator>()
  for line in own {
    if line.content is :pages(listed) { locators.extend(listed) }
  }

  for locator in without_main_pages(merged(locators)).sorted_by(each => print_order(each)) {
    text.add(", {printed_locator(locator, style)}")
  }

  targets = entries.filter(target => own.any(line => target_of(line) == target))
  if targets.size > 0 {
    last = text.char_list().last_where(c => not "\"'”’".char_list().has(c))
    text.add(if last is some('.' | '?' | '!') { " See " } else { ". See " })
    if own.any(line => line.content is :see_also(_)) { text.add("also ") }
    text.add(targets.map(target => target.join(": ")).join("; "))
  }

  text + "\n"
}
