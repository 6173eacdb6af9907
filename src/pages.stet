// Page numbers, and how a locator is read and printed (R3 and R5).

pub type Page = Int where 1 <= it <= 999_999

// A single page has `first == last`.
pub data Locator { first: Page, last: Page } where first <= last

pub type RangeStyle = chicago | minimal | full

// Reads a page or a range, with no spaces around it.
pub fn parse_locator(text: Str) -> Locator? {
  (start_digits, end_digits) = if text.has('-') { text.cut('-') } else { text.cut_text("–") }
  first = try parse_page(start_digits)
  last = if end_digits is some(digits) { try expand(first, digits) } else { first }
  Locator { first, last }
}

fn is_number(digits: [u8]) -> Bool {
  digits.size > 0 and digits[0] != '0' and digits.all(digit => digit.is_digit())
}

fn parse_page(digits: [u8]) -> Page? {
  if not is_number(digits) { return none }
  Page.of(try digits.parse_digits(10))
}

// Returns the page at which a range ends, given the digits after its dash.
fn expand(start: Page, digits: [u8]) -> Page? {
  if not is_number(digits) { return none }
  start_digits = "{start}"
  kept = max(start_digits.size - digits.size, 0)
  end = try parse_page(concat([start_digits.bytes[..kept], digits]))
  if end > start { end } else { none }
}

// Returns the digits to print after a range's dash.
pub fn abbreviate(style: RangeStyle, start: Page, end: Page) -> Text {
  require start < end

  start_digits = "{start}"
  end_digits = "{end}"
  if start_digits.size != end_digits.size { return end_digits }

  unchanged = start_digits.bytes.common_prefix(end_digits.bytes).size
  dropped = match style {
    :full => 0
    :minimal => unchanged
    :chicago if start < 100 or start % 100 == 0 => 0
    :chicago if start % 100 <= 9 => unchanged
    :chicago => min(unchanged, end_digits.size - 2)
  }

  end_digits[dropped..]
}

pub fn Locator.printed(self, style: RangeStyle) -> Text {
  if @first == @last { "{@first}" } else { "{@first}–{abbreviate(style, @first, @last)}" }
}
