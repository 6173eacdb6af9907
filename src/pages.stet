// Page numbers, and how a locator is read and printed (R3 and R5).

pub type Page = Int where 1 <= it <= 999_999

// A single page has `first == last`.
pub data Locator { first: Page, last: Page } where first <= last

pub type RangeStyle = chicago | minimal | full

// Reads a page or a range, with no spaces around it.
pub fn parse_locator(text: Str) -> Locator? {
  (start_digits, end_digits) = if text.has('-') { text.cut('-') } else { text.cut_text("–") }
  first = try parse_page(start_digits)
  last = if end_digits is some(digits) { try expand(first, digits) } else { first }
  Locator { first, last }
}

// R3: a number is ASCII digits with no leading zero.
spec fn is_numeral(digits: [u8]) -> Bool {
  digits.size > 0 and digits[0] != '0' and every digit in digits { '0' <= digit <= '9' }
}

// R3: an end with fewer digits than its start replaces that many of the start's final digits.
spec fn expanded(start: [u8], end: [u8]) -> [u8] {
  if end.size < start.size { start[..start.size - end.size] + end } else { end }
}

spec fn expands_to(start: Page, digits: [u8], end: Page) -> Bool {
  is_numeral(digits)
    and value_of_digits(expanded(decimal(start), digits), 10) == end
    and end > start
}

// A page has only one spelling, so an expansion gives exactly the end's digits.
proof fn expansion_spells_end(start: Page, digits: [u8], end: Page) {
  claim if expands_to(start, digits, end) { expanded(decimal(start), digits) == decimal(end) }

  one_decimal(expanded(decimal(start), digits))
}

fn is_number(digits: [u8]) -> Bool {
  digits.size > 0 and digits[0] != '0' and digits.all(digit => digit.is_digit())
}

fn parse_page(digits: [u8]) -> Page? {
  if not is_number(digits) { return none }
  Page.of(try digits.parse_digits(10))
}

// Returns the page at which a range ends, given the digits after its dash.
fn expand(start: Page, digits: [u8]) -> Page? {
  // **R3.** The reader of a range follows the rule that `abbreviate` is proved against.
  claim every end: Page { (result == end) == expands_to(start, digits, end) }

  if not is_number(digits) { return none }
  start_digits = "{start}"
  kept = max(start_digits.size - digits.size, 0)
  end = try parse_page(concat([start_digits.bytes[..kept], digits]))
  if end > start { end } else { none }
}

// Returns the digits to print after a range's dash.
pub fn abbreviate(style: RangeStyle, start: Page, end: Page) -> Text {
  require start < end

  // **P1.** In every style, the digits expand to exactly the end.
  claim expands_to(start, result, end)

  // **P2.** For `minimal`, they're the shortest suffix of the end that does.
  spec whole = decimal(end)
  claim result.size <= whole.size and result == whole[whole.size - result.size..]
  claim every size in 0..result.size {
    if style == :minimal { not expands_to(start, whole[whole.size - size..], end) }
  } by {
    expansion_spells_end(start, whole[whole.size - size..], end)
  }

  start_digits = "{start}"
  end_digits = "{end}"
  if start_digits.size != end_digits.size { return end_digits }

  unchanged = start_digits.bytes.common_prefix(end_digits.bytes).size
  dropped = match style {
    :full => 0
    :minimal => unchanged
    :chicago if start < 100 or start % 100 == 0 => 0
    :chicago if start % 100 <= 9 => unchanged
    :chicago => min(unchanged, end_digits.size - 2)
  }

  end_digits[dropped..]
}

pub fn Locator.printed(self, style: RangeStyle) -> Text {
  if @first == @last { "{@first}" } else { "{@first}–{abbreviate(style, @first, @last)}" }
}
