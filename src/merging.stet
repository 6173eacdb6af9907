// Turns the locators that an entry is given into those that it prints (R4 and R13).
import ./locators { Locator, Series, prints_before }

// Whether a single one of the locators has all the series' numbers from `low` to `high`.
pub spec fn spans(locators: [Locator], series: Series, low: Int, high: Int) -> Bool {
  any locator in locators {
    locator.series == series and locator.span.first <= low and high <= locator.span.last
  }
}

// R4: no place is lost, added or listed twice, and locators that merely adjoin stay apart.
// R13: they're in order.
pub spec fn is_arrangement_of(shown: [Locator], given: [Locator]) -> Bool {
  span_alike(shown, given) and every later in 0..shown.size {
    every earlier in 0..later {
      prints_before(shown[earlier], shown[later]) and are_apart(shown[earlier], shown[later])
    }
  }
}

pub spec fn are_apart(a: Locator, b: Locator) -> Bool {
  a.series != b.series or a.span.last < b.span.first or b.span.last < a.span.first
}

pub fn arrange(take given: List<Locator>) -> List<Locator> {
  claim is_arrangement_of(result, old given)

  var shown = merge(given)
  shown.sort_by_int(locator => locator.print_key())
  shown
}

// Each locator ends before the next starts, so a series' locators are together and share nothing.
pub spec fn ascend(locators: [Locator]) -> Bool {
  every later in 0..locators.size {
    every earlier in 0..later { locators[earlier].end() < locators[later].start() }
  }
}

// The lists cover the same numbers, and join the same neighbors in one locator.
pub spec fn span_alike(a: [Locator], b: [Locator]) -> Bool {
  every series: Series {
    every at: Int {
      spans(a, series, at, at) == spans(b, series, at, at)
        and spans(a, series, at, at + 1) == spans(b, series, at, at + 1)
    }
  }
}

fn merge(take locators: List<Locator>) -> List<Locator> {
  // **P3.** The locators ascend and share no page, and they cover the same pages as before.
  // **R4.** Locators that merely adjoin stay apart, and no range is split.
  claim ascend(result), span_alike(result, old locators)

  locators.sort_by_int(locator => locator.start())
  var merged = List<Locator>()
  for at, locator in locators {
    // What's merged so far ascends, and what's left starts no earlier, so only the last can
    // overlap.
    invariant ascend(merged), span_alike(merged, locators[..at])
    invariant every done in merged {
      every next in locators[at..] { done.start() <= next.start() }
    }

    if edit merged.last() is some(previous) and locator.start() <= previous.end() {
      previous.span.last = max(previous.span.last, locator.span.last)
    } else {
      merged.push(locator)
    }
  }

  merged
}
