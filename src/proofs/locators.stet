// Why a locator's marks are enough to tell its form.
part of locators

// Whether the locator is a note or notes, written as these two texts with an `n` between them.
spec fn are_notes_written_as(locator: Locator, before: [u8], after: [u8]) -> Bool {
  (numbering, span) = (locator.series.numbering, locator.span)
  match locator.series.kind {
    :note => is_written_in(numbering, span, before) and after.size == 0
    :numbered_notes(page) => is_written_in(numbering, Span { first: page, last: page }, before)
      and if span.first == span.last {
        pages.is_written_in_arabic(span, after)
      } else {
        after.strip_prefix("n") is some(range) and pages.is_written_in_arabic(span, range)
      }
    else => false
  }
}

proof fn marks_tell_the_form(locator: Locator, text: [u8]) {
  spec kind = locator.series.kind
  claim if is_written_as(locator, text) {
    (text.first() == '*') == (kind == :main)
      and (text.last() == 'f') == (kind == :figure)
      and (text.last() == 't') == (kind == :table)
      and text.has('n') == (kind is :note | :numbered_notes(_))
  }

  claim if kind is :note | :numbered_notes(_) {
    is_written_as(locator, text)
      == (text.find('n') is some(at) and are_notes_written_as(locator, text[..at], text[at + 1..]))
  }
}

spec fn frame_of(locator: Locator) -> Frame {
  start = decimal(locator.span.first)
  match locator.series.kind {
    :plain => Frame { start, mark: [] }
    :main => Frame { start: "*" + start, mark: ['*'] }
    :figure => Frame { start, mark: ['f'] }
    :table => Frame { start, mark: ['t'] }
    :note => Frame { start, mark: ['n'] }
    :numbered_notes(page) => Frame {
      start: before_notes(locator.series.numbering, page, locator.span) + start,
      mark: [],
    }
  }
}
