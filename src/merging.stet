// Turns the locators that an entry is given into those that it prints (R4, R12 and R13).
part proofs/merging

import ./locators { Locator, Series, prints_before }
import ./pages { Span }

// Whether a single one of the locators has all the series' numbers from `low` to `high`.
pub spec fn spans(locators: [Locator], series: Series, low: Int, high: Int) -> Bool {
  any locator in locators {
    locator.series == series and locator.span.first <= low and high <= locator.span.last
  }
}

// R12: whether a number is given, and isn't a plain page that's also given as main.
pub spec fn is_left(given: [Locator], series: Series, at: Int) -> Bool {
  spans(given, series, at, at)
    and not (series.kind == :plain and spans(given, Series { ..series, kind: :main }, at, at))
}

// R4 and R12: just the numbers that are left are shown, and two neighbors share a locator only if
// they were given in one.
pub spec fn shows_what_is_left(shown: [Locator], given: [Locator]) -> Bool {
  every series: Series {
    every at: Int {
      spans(shown, series, at, at) == is_left(given, series, at)
        and spans(shown, series, at, at + 1)
          == (spans(given, series, at, at + 1)
            and is_left(given, series, at)
            and is_left(given, series, at + 1))
    }
  }
}

// R13: they're also in order, and no two overlap.
pub spec fn is_arrangement_of(shown: [Locator], given: [Locator]) -> Bool {
  shows_what_is_left(shown, given) and every later in 0..shown.size {
    every earlier in 0..later {
      prints_before(shown[earlier], shown[later]) and are_apart(shown[earlier], shown[later])
    }
  }
}

pub spec fn are_apart(a: Locator, b: Locator) -> Bool {
  a.series != b.series or a.span.last < b.span.first or b.span.last < a.span.first
}

pub fn arrange(take given: List<Locator>) -> List<Locator> {
  claim is_arrangement_of(result, old given)

  var shown = take_out_main(merge(given))
  spec left = shown
  shown.sort_by_int(locator => locator.print_key())
  proof sorting_arranges(shown, left, old given)
  shown
}

// Each locator ends before the next starts, so a series' locators are together and share nothing.
pub spec fn ascend(locators: [Locator]) -> Bool {
  every later in 0..locators.size {
    every earlier in 0..later { locators[earlier].end() < locators[later].start() }
  }
}

// The lists cover the same numbers, and join the same neighbors in one locator.
pub spec fn span_alike(a: [Locator], b: [Locator]) -> Bool {
  every series: Series {
    every at: Int {
      spans(a, series, at, at) == spans(b, series, at, at)
        and spans(a, series, at, at + 1) == spans(b, series, at, at + 1)
    }
  }
}

fn merge(take locators: List<Locator>) -> List<Locator> {
  // **P3.** The locators ascend and share no page, and they cover the same pages as before.
  // **R4.** Locators that merely adjoin stay apart, and no range is split.
  claim ascend(result), span_alike(result, old locators)

  // `ascend` goes by the same positions as the code, so this says it in the numbers themselves.
  claim every at, later in result {
    every earlier in result[..at] {
      if earlier.series == later.series { earlier.span.last < later.span.first }
    }
  }

  locators.sort_by_int(locator => locator.start())
  var merged = List<Locator>()
  for at, locator in locators {
    // What's merged so far ascends, and what's left starts no earlier, so only the last can
    // overlap.
    invariant ascend(merged), span_alike(merged, locators[..at])
    invariant every done in merged {
      every next in locators[at..] { done.start() <= next.start() }
    }

    if edit merged.last() is some(previous) and locator.start() <= previous.end() {
      previous.span.last = max(previous.span.last, locator.span.last)
    } else {
      merged.push(locator)
    }
  }

  merged
}

fn take_out_main(take merged: List<Locator>) -> List<Locator> {
  proved require ascend(merged)
  claim ascend(result), shows_what_is_left(result, old merged)

  if not merged.any(locator => locator.series.kind == :main) { return merged }
  var left = List<Locator>()
  for at, locator in merged {
    invariant every done in left {
      every next in merged[at..] { done.end() < next.start() }
    }

    invariant every series: Series {
      every number: Int {
        spans(left, series, number, number)
          == (spans(merged[..at], series, number, number) and is_left(merged, series, number))
      }
    }

    invariant every series: Series {
      every number: Int {
        spans(left, series, number, number + 1)
          == (spans(merged[..at], series, number, number + 1)
            and is_left(merged, series, number)
            and is_left(merged, series, number + 1))
      }
    }

    if locator.series.kind == :plain {
      left.append(pieces_left(locator, merged))
    } else {
      left.push(locator)
    }
  }

  left
}

// Returns what's left of a plain locator between the main ones in `merged`.
fn pieces_left(plain: Locator, merged: [Locator]) -> List<Locator> {
  proved require plain.series.kind == :plain, ascend(merged)
  claim are_pieces_before(result, plain, merged, plain.span.last + 1)

  // The main locators that share a page with this one are next to each other.
  as_main = Locator { ..plain, series: Series { ..plain.series, kind: :main } }
  from = merged.partition_point(other => other.end() < as_main.start())
  var pieces = List<Locator>(), first = plain.span.first
  for at in from..merged.size {
    invariant plain.span.first <= first <= plain.span.last
    invariant are_pieces_before(pieces, plain, merged, first)
    invariant first == plain.span.first or spans(merged, as_main.series, first - 1, first - 1)
    invariant every done in merged[..at] { done.end() < as_main.series.position(first) }
    invariant every next in merged[at..] { as_main.series.position(first) <= next.end() }

    main = merged[at]
    if main.start() > as_main.end() { break }
    prove main.series == as_main.series
    if first < main.span.first {
      pieces.push(Locator { ..plain, span: Span { first, last: main.span.first - 1 } })
    }

    if main.span.last >= plain.span.last { return pieces }
    first = main.span.last + 1
  }

  pieces.push(Locator { ..plain, span: Span { first, last: plain.span.last } })
  pieces
}
