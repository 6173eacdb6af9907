// Why `abbreviate` keeps the digits that R5 says, and no fewer would do.
part of pages

// A page has only one spelling, so an expansion gives exactly the end's digits.
proof fn expansion_spells_end(start: Page, digits: [u8], end: Page) {
  claim if expands_to(start, digits, end) { expanded(decimal(start), digits) == decimal(end) }

  one_decimal(expanded(decimal(start), digits))
}

proof fn changed_part_begins_at(start: [u8], end: [u8], at: Int) {
  require 0 <= at < start.size, at < end.size, start[..at] == end[..at], start[at] != end[at]
  decreases at
  claim changed_part(start, end) == end[at..]

  if at > 0 { changed_part_begins_at(start[1..], end[1..], at - 1) }
}
