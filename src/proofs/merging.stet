// Why taking out and sorting leave just what should be shown.
part of merging

// The pieces are what's left of the plain locator's pages that come before `end`.
spec fn are_pieces_before(pieces: [Locator], plain: Locator, merged: [Locator], end: Int) -> Bool {
  main = Series { ..plain.series, kind: :main }
  ascend(pieces)
    and (every piece in pieces {
      piece.series == plain.series
        and plain.span.first <= piece.span.first
        and piece.span.last < end
    })
    and (every at: Int {
      spans(pieces, plain.series, at, at)
        == (plain.span.first <= at < end and not spans(merged, main, at, at))
    })
    and every at: Int {
      spans(pieces, plain.series, at, at + 1)
        == (plain.span.first <= at < end - 1
          and not spans(merged, main, at, at)
          and not spans(merged, main, at + 1, at + 1))
    }
}

// A plain locator and a main one can't start on the same page, so R13 leaves no ties.
proof fn keys_are_in_order(a: Locator, b: Locator, left: [Locator], given: [Locator]) {
  require shows_what_is_left(left, given), left.has(a), left.has(b)
  require are_apart(a, b), a.print_key() <= b.print_key()
  claim prints_before(a, b)

  // Both first numbers are left, and a page that's main isn't left as plain.
  prove spans(left, a.series, a.span.first, a.span.first)
  prove spans(left, b.series, b.span.first, b.span.first)
}

proof fn sorting_arranges(shown: [Locator], left: [Locator], given: [Locator]) {
  require ascend(left), shows_what_is_left(left, given), is_permutation(shown, left)
  require shown.sorted((a, b) => a.print_key() < b.print_key())
  claim is_arrangement_of(shown, given)

  prove span_alike(shown, left)

  prove every later in 0..shown.size {
    every earlier in 0..later { prints_before(shown[earlier], shown[later]) }
  } by {
    keys_are_in_order(shown[earlier], shown[later], left, given)
  }
}
