// Why the letters of each numeral add up to its value.
part of roman

spec fn last_worth(text: [u8]) -> Int {
  if text.last() is some(letter) { worth_of(letter) } else { 0 }
}

spec fn sum_of(text: [u8]) -> Int {
  decreases text.size

  if text.size == 0 { return 0 }
  before = text[..text.size - 1]
  (previous, worth) = (last_worth(before), last_worth(text))
  sum_of(before) + if previous < worth { worth - 2 * previous } else { worth }
}

proof fn sums_join(a: [u8], b: [u8]) {
  require a.size == 0 or b.size == 0 or last_worth(a) >= worth_of(b[0])
  decreases b.size
  claim sum_of(a + b) == sum_of(a) + sum_of(b)

  if b.size > 0 { sums_join(a, b[..b.size - 1]) }
}

// The text adds up to the digit's share, and its ends subtract nothing from the digits beside it.
spec fn spells_digit(text: [u8], digit: Int, unit: Int) -> Bool {
  sum_of(text) == digit * unit
    and (text.size == 0 or (worth_of(text[0]) <= 5 * unit and last_worth(text) >= unit))
}

proof fn digit_adds_up(digit: Int) {
  require 0 <= digit <= 9
  claim spells_digit(units[digit], digit, 1)
  claim spells_digit(tens[digit], digit, 10)
  claim spells_digit(hundreds[digit], digit, 100)
  claim if digit <= 3 { spells_digit(thousands[digit], digit, 1000) }
}

proof fn numeral_adds_up(value: Value) {
  claim sum_of(numeral(value)) == value

  (m, c, x, i) = (value / 1000, value / 100 % 10, value / 10 % 10, value % 10)
  digit_adds_up(m)
  digit_adds_up(c)
  digit_adds_up(x)
  digit_adds_up(i)
  sums_join(thousands[m], hundreds[c])
  sums_join(thousands[m] + hundreds[c], tens[x])
  sums_join(thousands[m] + hundreds[c] + tens[x], units[i])
}
