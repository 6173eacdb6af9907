// How a number or a range is read and printed (R3, R5 and R11).
//
// The code comes first, and then the spec functions that it's proved against. Some of those look
// like the code. They're kept apart from it so that one slip can't change both.
part proofs/pages

import ./roman

pub const max_page = 999_999

// A note's number has the same rules and limits. An input can hold eight million locators, and an
// Int here would double their size.
pub type Page = i32 where 1 <= it <= max_page

// A single number has `first == last`.
pub data Span { first: Page, last: Page } where first <= last

// In the order that they print.
pub type Numbering = roman | arabic

pub table RangeStyle | name: Str {
  chicago            | "chicago"
  minimal            | "minimal"
  full               | "full"
  two_digit          | "two-digit"
}

pub fn Numbering.has(self, page: Page) -> Bool { self == :arabic or page <= roman.max_value }

// ## Reading

// Reads a page or a range in either numbering, with no spaces around it.
pub fn parse_pages(text: Str) -> (Numbering, Span)? {
  claim every numbering: Numbering {
    every span: Span {
      (result == (numbering, span)) == is_written_in(numbering, span, text)
    }
  }

  if parse_arabic_span(text) is some(span) { return (:arabic, span) }
  (:roman, try parse_roman_span(text))
}

// Reads an arabic number or range, with no spaces around it.
pub fn parse_arabic_span(text: Str) -> Span? {
  // **R3.** It reads each way to write a span as that span, and refuses everything else.
  claim every span: Span { (result == span) == is_written_in_arabic(span, text) }

  (start_digits, end_digits) = cut_at_dash(text)
  first = try parse_arabic_page(start_digits)
  last = if end_digits is some(digits) { try expand(first, digits) } else { first }
  Span { first, last }
}

fn parse_roman_span(text: Str) -> Span? {
  claim every span: Span { (result == span) == is_written_in_roman(span, text) }

  (start, end) = cut_at_dash(text)
  prove every span: Span {
    is_written_in_roman(span, text)
      == (span.last <= 3999
        and start == roman.spelling(span.first)
        and if span.first == span.last {
          end is none
        } else {
          end is some(numeral) and numeral == roman.spelling(span.last)
        })
  }

  first = try roman.parse(start)
  last = try roman.parse(end else return Span { first, last: first })
  if last > first { Span { first, last } } else { none }
}

fn cut_at_dash(text: Str) -> (Str, Str?) {
  if text.has('-') { text.cut('-') } else { text.cut_text("–") }
}

fn parse_arabic_page(digits: [u8]) -> Page? {
  claim every page: Page { (result == page) == (digits == decimal(page)) }

  // **Limits.** The other claims take their bounds from `Page`, so this one states the spec's.
  claim (result is not none)
    == (is_arabic_number(digits) and 1 <= value_of_digits(digits, 10) <= 999_999)

  proof one_decimal(digits)
  if not are_unpadded_digits(digits) { return none }
  Page.of(try digits.parse_digits(10))
}

// Returns the page at which a range ends, given the digits after its dash.
fn expand(start: Page, digits: [u8]) -> Page? {
  // **R3.** The reader of a range follows the rule that `abbreviate` is proved against.
  claim every end: Page { (result == end) == expands_to(start, digits, end) }

  is_padded = start >= 100 and digits is ['0', '0'..='9']
  if not (are_unpadded_digits(digits) or is_padded) { return none }
  start_digits = "{start}"
  kept = max(start_digits.size - digits.size, 0)
  end = try parse_arabic_page(concat([start_digits.bytes[..kept], digits]))
  if end > start { end } else { none }
}

fn are_unpadded_digits(digits: [u8]) -> Bool {
  digits.size > 0 and digits[0] != '0' and digits.all(digit => digit.is_digit())
}

// ## Printing

pub fn Numbering.printed(self, span: Span, style: RangeStyle) -> Text {
  require @has(span.last)
  claim result == @spelling(span, style), is_written_in(self, span, result)

  match self {
    :arabic => span.printed_in_arabic(style)
    :roman if span.first == span.last => roman.numeral(span.first)
    :roman => "{roman.numeral(span.first)}–{roman.numeral(span.last)}"
  }
}

pub fn Span.printed_in_arabic(self, style: RangeStyle) -> Text {
  claim result == @arabic_spelling(style)

  // **P1.** A reader who expands a printed range gets the pages that the indexer meant.
  claim is_written_in_arabic(self, result)

  if @first == @last { "{@first}" } else { "{@first}–{abbreviate(style, @first, @last)}" }
}

// Returns the digits to print after a range's dash.
pub fn abbreviate(style: RangeStyle, start: Page, end: Page) -> Text {
  require start < end

  // **R5.** Each style keeps exactly the digits that the spec gives it.
  claim result == printed_end(style, start, end)

  // **P1.** In every style, the digits expand to exactly the end.
  claim expands_to(start, result, end)

  // `two-digit` keeps exactly two digits, unless the range runs into another hundred.
  claim if style == :two_digit and end >= 10 { (result.size == 2) == (start / 100 == end / 100) }

  // **P2.** For `minimal`, they're the shortest suffix of the end that does.
  spec whole = decimal(end)
  claim result.size <= whole.size and result == whole[whole.size - result.size..]
  claim every size in 0..result.size {
    if style == :minimal { not expands_to(start, whole[whole.size - size..], end) }
  } by {
    expansion_spells_end(start, whole[whole.size - size..], end)
  }

  start_digits = "{start}"
  end_digits = "{end}"
  if start_digits.size != end_digits.size { return end_digits }

  unchanged = start_digits.bytes.common_prefix(end_digits.bytes).size
  proof changed_part_begins_at(start_digits, end_digits, unchanged)
  dropped = match style {
    :full => 0
    :minimal => unchanged
    :chicago if start < 100 or start % 100 == 0 => 0
    :chicago if start % 100 <= 9 => unchanged
    :two_digit if start < 100 => 0
    :chicago | :two_digit => min(unchanged, end_digits.size - 2)
  }

  end_digits[dropped..]
}

// ## How the spec lets pages be written

pub spec fn is_written_in(numbering: Numbering, span: Span, text: [u8]) -> Bool {
  // So the marks around pages can't be taken for part of them.
  claim if result {
    every byte in text { byte is not '*' | 'f' | 't' | 'n' }
  }

  match numbering {
    :roman => is_written_in_roman(span, text)
    :arabic => is_written_in_arabic(span, text)
  }
}

// R11: the text is the page's numeral, or both of the range's, with a dash between them.
pub spec fn is_written_in_roman(span: Span, text: [u8]) -> Bool {
  if span.last > 3999 { return false }
  (start, end) = (roman.spelling(span.first), roman.spelling(span.last))
  if span.first == span.last { return text == start }
  text == start + "-" + end or text == start + "–" + end
}

// R3: the text is the page, or the range's start, a dash and digits that expand to its end.
pub spec fn is_written_in_arabic(span: Span, text: [u8]) -> Bool {
  after_start = text.strip_prefix(decimal(span.first)) else return false
  if span.first == span.last { return after_start.size == 0 }
  digits = (after_start.strip_prefix("-") else after_start.strip_prefix("–")) else return false
  expands_to(span.first, digits, span.last)
}

spec fn expands_to(start: Page, digits: [u8], end: Page) -> Bool {
  is_end_after(decimal(start), digits)
    and value_of_digits(expanded(decimal(start), digits), 10) == end
    and end > start
}

// R3: an end with fewer digits than its start replaces that many of the start's final digits.
spec fn expanded(start: [u8], end: [u8]) -> [u8] {
  if end.size < start.size { start[..start.size - end.size] + end } else { end }
}

// R3: an end is a number too, except that two digits may begin with a zero after three or more.
spec fn is_end_after(start: [u8], end: [u8]) -> Bool {
  is_arabic_number(end)
    or (start.size >= 3 and end.size == 2 and end[0] == '0' and '0' <= end[1] <= '9')
}

// R3: a number is ASCII digits with no leading zero.
spec fn is_arabic_number(digits: [u8]) -> Bool {
  digits.size > 0 and digits[0] != '0' and every digit in digits { '0' <= digit <= '9' }
}

// ## How the spec has pages print

// R11: a roman range prints whole, in every style.
pub spec fn Numbering.spelling(self, span: Span, style: RangeStyle) -> [u8] {
  if self == :arabic { return span.arabic_spelling(style) }
  if span.first == span.last { return roman.spelling(span.first) }
  roman.spelling(span.first) + "–" + roman.spelling(span.last)
}

// A page by itself, or a range's start, an en dash and the digits that R5 keeps of its end.
pub spec fn Span.arabic_spelling(self, style: RangeStyle) -> [u8] {
  if @first == @last { return decimal(@first) }
  decimal(@first) + "–" + printed_end(style, @first, @last)
}

// R5, in the spec's own words.
spec fn printed_end(style: RangeStyle, start: Page, end: Page) -> [u8] {
  whole = decimal(end)
  if style == :full or decimal(start).size != whole.size { return whole }

  changed = changed_part(decimal(start), whole)
  if style == :minimal { return changed }
  if style == :chicago and (start < 100 or start % 100 == 0) { return whole }
  if style == :chicago and 1 <= start % 100 <= 9 { return changed }
  if style == :two_digit and whole.size == 1 { return whole }

  last_two = whole[whole.size - 2..]
  if changed.size > last_two.size { changed } else { last_two }
}

// R5: the end from its first digit that differs from the start, which is as long.
spec fn changed_part(start: [u8], end: [u8]) -> [u8] {
  decreases end.size

  if start.size > 0 and end.size > 0 and start[0] == end[0] {
    changed_part(start[1..], end[1..])
  } else {
    end
  }
}
