// Merges an entry's locators (R4).
import ./pages { Locator }

// Whether a single one of the locators has all the pages from `low` to `high`.
pub spec fn spans(locators: [Locator], low: Int, high: Int) -> Bool {
  any locator in locators { locator.first <= low and high <= locator.last }
}

pub fn merge(take locators: List<Locator>) -> List<Locator> {
  // **P3.** The locators ascend and share no page, and they cover the same pages as before.
  claim every later in 0..result.size {
    every earlier in 0..later { result[earlier].last < result[later].first }
  }

  claim every page: Int { spans(result, page, page) == spans(old locators, page, page) }

  // **R4.** Locators that merely adjoin stay apart, and no range is split.
  claim every page: Int {
    spans(result, page, page + 1) == spans(old locators, page, page + 1)
  }

  locators.sort_by_int(locator => locator.first)
  var merged = List<Locator>()
  for at, locator in locators {
    // What's merged so far ascends, and what's left starts no earlier, so only the last can
    // overlap.
    invariant every later in 0..merged.size {
      every earlier in 0..later { merged[earlier].last < merged[later].first }
    }

    invariant every done in merged {
      every next in locators[at..] { done.first <= next.first }
    }

    invariant every page: Int {
      spans(merged, page, page) == spans(locators[..at], page, page)
    }

    invariant every page: Int {
      spans(merged, page, page + 1) == spans(locators[..at], page, page + 1)
    }

    if edit merged.last() is some(previous) and locator.first <= previous.last {
      previous.last = max(previous.last, locator.last)
    } else {
      merged.push(locator)
    }
  }

  merged
}
