// The forms of a locator, how each is read and printed, and the order in which they print.
import ./pages { Numbering, Page, RangeStyle, Span }

// A run of numbered places, such as the front matter's pages. A locator stays within one.
pub data Series { numbering: Numbering = :arabic }

pub data Locator { series: Series, span: Span } where series.numbering.has(span.last)

// Reads a locator with no spaces around it.
pub fn parse(text: Str) -> Locator? {
  // **Forms.** It reads each way to write a locator as that locator, and refuses everything else.
  claim every locator: Locator { (result == locator) == is_written_as(locator, text) }

  (numbering, span) = try pages.parse_pages(text)
  Locator { series: Series { numbering }, span }
}

pub spec fn is_written_as(locator: Locator, text: [u8]) -> Bool {
  pages.are_written_as(locator.series.numbering, locator.span, text)
}

pub spec fn Locator.spelling(self, style: RangeStyle) -> [u8] {
  @series.numbering.spelling(@span, style)
}

pub fn Locator.printed(self, style: RangeStyle) -> Text {
  claim result == @spelling(style)

  // **Rules 1 and 9.** A printed locator reads back as the one that the indexer meant.
  claim is_written_as(self, result)

  @series.numbering.printed(@span, style)
}

// R13, in the spec's own words.
pub spec fn prints_before(a: Locator, b: Locator) -> Bool {
  if a.series.numbering != b.series.numbering { return a.series.numbering == :roman }
  a.span.first < b.span.first
}

// Where a number is, with all the series laid end to end.
pub fn Series.position(self, number: Page) -> Int {
  Int(@numbering) * (pages.max_page + 1) + number
}

pub fn Locator.start(self) -> Int { @series.position(@span.first) }

pub fn Locator.end(self) -> Int { @series.position(@span.last) }
