// How places stand for the numbers of a series, and why locators have only one arrangement.
part of promises

spec fn series_of(place: Place) -> Series {
  Series {
    numbering: place.numbering,
    kind: match place.part {
      :text => :plain
      :figure => :figure
      :table => :table
      :note => :note
      :numbered_note(_) => :numbered_notes(place.page)
    },
  }
}

spec fn main_series_of(place: Place) -> Series {
  Series { numbering: place.numbering, kind: :main }
}

spec fn number_of(place: Place) -> Int {
  if place.part is :numbered_note(number) { number } else { place.page }
}

proof fn given_by_series(locators: [Locator], place: Place) {
  spec at = number_of(place)
  claim is_main(locators, place)
    == (place.part == :text and spans(locators, main_series_of(place), at, at))
  claim is_given(locators, place)
    == (spans(locators, series_of(place), at, at) or is_main(locators, place))
}

spec fn are_all_apart(locators: [Locator]) -> Bool {
  every a in locators {
    every b in locators { a == b or are_apart(a, b) }
  }
}

// A locator is a longest run of joined numbers, so the numbers and the joins decide it.
proof fn locator_is_in_both(a: [Locator], b: [Locator], locator: Locator) {
  require are_all_apart(a), are_all_apart(b), merging.span_alike(a, b), a.has(locator)
  claim b.has(locator)

  (series, first, last) = (locator.series, locator.span.first, locator.span.last)
  prove spans(a, series, first, first) and spans(b, series, first, first)
  if b.find_where(other => other.series == series and other.span.first <= first <= other.span.last)
      is some(at) {
    other = b[at]
    ends_are_not_joined(a, locator)
    ends_are_not_joined(b, other)
    prove not spans(b, series, first - 1, first) and not spans(b, series, last, last + 1)
    prove not spans(a, series, other.span.last, other.span.last + 1)
  }
}

proof fn ends_are_not_joined(locators: [Locator], locator: Locator) {
  require are_all_apart(locators), locators.has(locator)
  claim not spans(locators, locator.series, locator.span.first - 1, locator.span.first)
  claim not spans(locators, locator.series, locator.span.last, locator.span.last + 1)
}

proof fn arrangements_agree(a: [Locator], a_given: [Locator], b: [Locator], b_given: [Locator]) {
  require is_arrangement_of(a, a_given), is_arrangement_of(b, b_given), merging.span_alike(a, b)
  claim a == b

  // They have the same members, and R13 gives those only one order.
  prove every locator in a { b.has(locator) } by {
    locator_is_in_both(a, b, locator)  // The same reason serves in both directions.
  }

  prove every locator in b { a.has(locator) } by { locator_is_in_both(b, a, locator) }

  same_members_sorted(a, b, (x, y) => prints_before(x, y))
}
