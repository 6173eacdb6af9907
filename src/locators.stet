// The forms of a locator, how each is read and printed, and the order in which they print.
part proofs/locators

import ./pages { Numbering, Page, RangeStyle, Span, is_written_in }

// Both `plain` and `main` give a page's text. `note` is its unnumbered note.
pub type Kind = plain | main | figure | table | note | numbered_notes(page: Page)

// A run of numbered places, such as the front matter's figures or the notes on page 45.
pub data Series { numbering: Numbering = :arabic, kind: Kind = :plain }

// The span is of note numbers for `numbered_notes`, and otherwise of pages.
pub data Locator { series: Series, span: Span } where fits(series, span)

fn fits(series: Series, span: Span) -> Bool {
  match series.kind {
    :plain | :main | :figure | :table => series.numbering.has(span.last)
    :note => series.numbering.has(span.last) and span.first == span.last
    :numbered_notes(page) => series.numbering.has(page)
  }
}

// ## Reading

// Reads a locator with no spaces around it.
pub fn parse(text: Str) -> Locator? {
  // **Forms.** It reads each way to write a locator as that locator, and refuses everything else.
  claim every locator: Locator { (result == locator) == is_written_as(locator, text) } by {
    marks_tell_the_form(locator, text)
  }

  if text.strip_prefix("*") is some(rest) { return parse_as(:main, try rest.strip_suffix("*")) }
  if text.strip_suffix("f") is some(rest) { return parse_as(:figure, rest) }
  if text.strip_suffix("t") is some(rest) { return parse_as(:table, rest) }
  (page, some(notes)) = text.cut('n') else return parse_as(:plain, text)
  parse_notes(page, notes)
}

fn parse_as(kind: Kind, text: Str) -> Locator? {
  proved require kind is :plain | :main | :figure | :table
  claim every locator: Locator {
    (result == locator)
      == (locator.series.kind == kind
        and is_written_in(locator.series.numbering, locator.span, text))
  }

  (numbering, span) = try pages.parse_pages(text)
  Locator { series: Series { numbering, kind }, span }
}

// Takes what comes before and after the first `n`.
fn parse_notes(before: Str, after: Str) -> Locator? {
  claim every locator: Locator {
    (result == locator) == are_notes_written_as(locator, before, after)
  }

  (numbering, page) = try pages.parse_pages(before)
  if page.first != page.last { return none }
  if after.is_empty() {
    return Locator { series: Series { numbering, kind: :note }, span: page }
  }

  range = after.strip_prefix("n")
  span = try pages.parse_arabic_span(range else after)
  if (range is not none) != (span.first < span.last) { return none }
  Locator { series: Series { numbering, kind: :numbered_notes(page.first) }, span }
}

// The spec's table of forms.
pub spec fn is_written_as(locator: Locator, text: [u8]) -> Bool {
  (numbering, span) = (locator.series.numbering, locator.span)
  match locator.series.kind {
    :plain => is_written_in(numbering, span, text)
    :main => text.strip_prefix("*") is some(rest)
      and rest.strip_suffix("*") is some(inner)
      and is_written_in(numbering, span, inner)
    :figure => text.strip_suffix("f") is some(rest) and is_written_in(numbering, span, rest)
    :table => text.strip_suffix("t") is some(rest) and is_written_in(numbering, span, rest)
    :note => text.strip_suffix("n") is some(rest) and is_written_in(numbering, span, rest)
    :numbered_notes(page) => {
      rest = text.strip_prefix(before_notes(numbering, page, span)) else return false
      pages.is_written_in_arabic(span, rest)
    }
  }
}

spec fn before_notes(numbering: Numbering, page: Page, notes: Span) -> [u8] {
  numbering.spelling(Span { first: page, last: page }, :full)
    + if notes.first == notes.last { "n" } else { "nn" }
}

// ## Printing

pub spec fn Locator.spelling(self, style: RangeStyle) -> [u8] {
  numbering = @series.numbering
  match @series.kind {
    :plain => numbering.spelling(@span, style)
    :main => "*" + numbering.spelling(@span, style) + "*"
    :figure => numbering.spelling(@span, style) + "f"
    :table => numbering.spelling(@span, style) + "t"
    :note => numbering.spelling(@span, style) + "n"
    :numbered_notes(page) => before_notes(numbering, page, @span) + @span.arabic_spelling(style)
  }
}

pub fn Locator.printed(self, style: RangeStyle) -> Text {
  claim result == @spelling(style)

  // **P10.** A printed locator reads back as the one that the indexer meant.
  claim is_written_as(self, result)

  numbering = @series.numbering
  match @series.kind {
    :plain => numbering.printed(@span, style)
    :main => "*{numbering.printed(@span, style)}*"
    :figure => numbering.printed(@span, style) + "f"
    :table => numbering.printed(@span, style) + "t"
    :note => numbering.printed(@span, style) + "n"
    :numbered_notes(page) => {
      mark = if @span.first == @span.last { "n" } else { "nn" }
      numbering.printed(Span { first: page, last: page }, style)
        + mark
        + @span.printed_in_arabic(style)
    }
  }
}

// A printed range, without the digits after its dash.
spec data Frame { start: List<u8>, mark: List<u8> }

spec fn Frame.holds(self, text: [u8]) -> Bool {
  rest = text.strip_prefix(@start + "–") else return false
  end = rest.strip_suffix(@mark) else return false
  every byte in end { '0' <= byte <= '9' }
}

// **P11.** The choice of style changes nothing but the digits after a range's dash.
pub proof fn style_changes_only_the_end(locator: Locator, a: RangeStyle, b: RangeStyle) {
  claim locator.spelling(a) == locator.spelling(b) or any frame: Frame {
    frame.holds(locator.spelling(a)) and frame.holds(locator.spelling(b))
  }

  spec frame = frame_of(locator)
  prove locator.spelling(a) == locator.spelling(b)
    or (frame.holds(locator.spelling(a)) and frame.holds(locator.spelling(b)))
}

// ## Order

// R13, in the spec's own words.
pub spec fn prints_before(a: Locator, b: Locator) -> Bool {
  if a.series.numbering != b.series.numbering { return a.series.numbering == :roman }
  if first_page(a) != first_page(b) { return first_page(a) < first_page(b) }
  match (a.series.kind, b.series.kind) {
    (:plain | :main, :figure | :table | :note | :numbered_notes(_)) => true
    (:figure, :table | :note | :numbered_notes(_)) => true
    (:table, :note | :numbered_notes(_)) => true
    (:note, :numbered_notes(_)) => true
    (:numbered_notes(_), :numbered_notes(_)) => a.span.first < b.span.first
    else => false
  }
}

spec fn first_page(locator: Locator) -> Int {
  if locator.series.kind is :numbered_notes(page) { page } else { locator.span.first }
}

// The two keys below are numbers in this base, with a digit for each thing that they go by.
const base = pages.max_page + 1

table rank(kind: Kind) -> Int {
  :plain             => 0
  :main              => 1
  :figure            => 2
  :table             => 3
  :note              => 4
  :numbered_notes(_) => 5
}

pub fn Locator.print_key(self) -> Int {
  (page, note) = if @series.kind is :numbered_notes(page) {
    (page, @span.first)
  } else {
    (@span.first, 0)
  }

  ((Int(@series.numbering) * base + page) * base + rank(@series.kind)) * base + note
}

// Where one of the series' numbers is, with all the series laid end to end.
pub fn Series.position(self, number: Page) -> Int {
  page = if @kind is :numbered_notes(page) { page } else { 0 }
  ((Int(@numbering) * base + rank(@kind)) * base + page) * base + number
}

pub fn Locator.start(self) -> Int { @series.position(@span.first) }

pub fn Locator.end(self) -> Int { @series.position(@span.last) }
