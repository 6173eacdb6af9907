// P8 to P10, in the reader's terms. `format` claims that each entry shows an arrangement of the
// locators that its lines give it, and these say what follows from that. None of it is built.
part proofs/promises

import ./locators { Locator, Series, prints_before }
import ./merging { are_apart, is_arrangement_of, is_left, spans }
import ./pages { Numbering, Page }

pub type Part = text | figure | table | note | numbered_note(Page)
pub data Place { numbering: Numbering, page: Page, part: Part }

pub spec fn gives(locator: Locator, place: Place) -> Bool {
  span = locator.span
  has_page = span.first <= place.page <= span.last
  locator.series.numbering == place.numbering and match locator.series.kind {
    :plain | :main => has_page and place.part == :text
    :figure => has_page and place.part == :figure
    :table => has_page and place.part == :table
    :note => has_page and place.part == :note
    :numbered_notes(page) => page == place.page
      and place.part is :numbered_note(number)
      and span.first <= number <= span.last
  }
}

pub spec fn is_given(locators: [Locator], place: Place) -> Bool {
  any locator in locators { gives(locator, place) }
}

pub spec fn is_main(locators: [Locator], place: Place) -> Bool {
  any locator in locators { locator.series.kind == :main and gives(locator, place) }
}

// **P8.** Every place that's given is listed exactly once, and no other place is.
pub proof fn each_place_is_listed_once(shown: [Locator], given: [Locator], place: Place) {
  require is_arrangement_of(shown, given)
  claim is_given(shown, place) == is_given(given, place)
  claim every later in 0..shown.size {
    every earlier in 0..later {
      not (gives(shown[earlier], place) and gives(shown[later], place))
    }
  }

  given_by_series(shown, place)
  given_by_series(given, place)
  (series, at) = (series_of(place), number_of(place))
  prove spans(shown, series, at, at) == is_left(given, series, at)
}

// **P9.** A page's text prints as main exactly when it's marked as main.
pub proof fn main_pages_stay_main(shown: [Locator], given: [Locator], place: Place) {
  require is_arrangement_of(shown, given)
  claim is_main(shown, place) == is_main(given, place)

  // In both lists, it comes down to whether the main series has the page.
  given_by_series(shown, place)
  given_by_series(given, place)
}

// **P5.** The order of the given locators, and repeating them, changes nothing that's shown.
pub proof fn order_is_ignored(a: [Locator], a_given: [Locator], b: [Locator], b_given: [Locator]) {
  require is_arrangement_of(a, a_given), is_arrangement_of(b, b_given)
  require every locator in a_given { b_given.has(locator) }
  require every locator in b_given { a_given.has(locator) }
  claim a == b

  prove merging.span_alike(a_given, b_given)

  arrangements_agree(a, a_given, b, b_given)
}

// **P10.** What's shown, when it's given back, is shown again. `Locator.printed` and
// `locators.parse` claim that each of them reads back as itself.
pub proof fn giving_back_changes_nothing(again: [Locator], shown: [Locator], given: [Locator]) {
  require is_arrangement_of(shown, given), is_arrangement_of(again, shown)
  claim again == shown

  arrangements_agree(again, shown, shown, given)
}
