import ./model

fn ascends(order: Order, texts: [Str]) -> Bool {
  every i in 1..texts.size { sort_form(texts[i - 1], order) < sort_form(texts[i], order) }
}

test "the spec's example, in both orders" {
  expect ascends(:word, ["New", "New, Zoe", "New Deal", "Newark"])
  expect ascends(:letter, ["New", "New, Zoe", "Newark", "New Deal"])
}

test "words compare by code point, and only ASCII is lowercased" {
  expect ascends(each(Order.all), ["?!", "10", "9", "a", "Z", "É", "é", "ｚ", "😀"])
}

test "punctuation, empty words and empty parts make no difference" {
  order = each(Order.all)
  expect sort_form("(,O'Neil -. Jr., (-) x) ,", order) == sort_form("oneil jr,x", order)
}

fn plain_form(text: Str, order: Order) -> List<List<List<Char>>> {
  model.sort_form(text, if order == :word { :word } else { :letter })
}

const pieces: List<Text> = ["a", "A", "b", "1", "é", " ", "-", ",", "(", ")", "–"]
type Piece = Int where 0 <= it < pieces.size

test "sort forms compare as the plain ones do" (
  shared: List<Piece>,
  a: List<Piece>,
  b: List<Piece>,
  order: Order,
) {
  left = (shared + a).map(piece => pieces[piece]).join("")
  right = (shared + b).map(piece => pieces[piece]).join("")
  expect (sort_form(left, order) < sort_form(right, order))
    == (plain_form(left, order) < plain_form(right, order))
  expect (sort_form(left, order) == sort_form(right, order))
    == (plain_form(left, order) == plain_form(right, order))
}

test "each ASCII character is kept, dropped or a break, as in the plain form" {
  order = each(Order.all)
  texts = List.filled_by(96, at => "a{Char(u8(32 + at))}m")
  for left in texts {
    for right in texts + ["a", "am", "ab", "az"] {
      expect (left, right, sort_form(left, order) < sort_form(right, order))
        == (left, right, plain_form(left, order) < plain_form(right, order))
    }
  }
}
