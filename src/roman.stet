// Roman numerals, in lower case and in their standard form (R11).
part proofs/roman

pub const max_value = 3999
pub type Value = i32 where 1 <= it <= max_value

const thousands: List<Text> = ["", "m", "mm", "mmm"]
const hundreds: List<Text> = ["", "c", "cc", "ccc", "cd", "d", "dc", "dcc", "dccc", "cm"]
const tens: List<Text> = ["", "x", "xx", "xxx", "xl", "l", "lx", "lxx", "lxxx", "xc"]
const units: List<Text> = ["", "i", "ii", "iii", "iv", "v", "vi", "vii", "viii", "ix"]

// R11: each decimal digit is spelled by itself, and a number that's out of range has no spelling.
pub spec fn spelling(value: Int) -> [u8] {
  claim every letter in result { letter is 'i' | 'v' | 'x' | 'l' | 'c' | 'd' | 'm' }

  if not 1 <= value <= 3999 { return [] }
  digit_spelling(value / 1000, 'm', 'm', 'm')
    + digit_spelling(value / 100 % 10, 'c', 'd', 'm')
    + digit_spelling(value / 10 % 10, 'x', 'l', 'c')
    + digit_spelling(value % 10, 'i', 'v', 'x')
}

spec fn digit_spelling(digit: Int, one: u8, five: u8, ten: u8) -> [u8] {
  if digit == 9 { return [one, ten] }
  if digit == 4 { return [one, five] }
  if digit >= 5 { [five] + repeated_byte(one, digit - 5) } else { repeated_byte(one, digit) }
}

pub fn numeral(value: Value) -> Text {
  claim result == spelling(value)

  thousands[value / 1000] + hundreds[value / 100 % 10] + tens[value / 10 % 10] + units[value % 10]
}

pub fn parse(text: [u8]) -> Value? {
  // **R11.** It reads each value's numeral as that value, and refuses everything else.
  claim every value: Value { (result == value) == (text == spelling(value)) } by {
    numeral_adds_up(value)
  }

  // Other spellings add up too, such as `iiii` and `ic`, but only one is standard.
  value = try Value.of(sum_of_letters(text))
  if text == numeral(value) { value } else { none }
}

// A letter that comes before a larger one is subtracted.
fn sum_of_letters(text: [u8]) -> Int {
  claim result == sum_of(text)

  var sum = 0, previous = 0
  for at, letter in text {
    invariant sum == sum_of(text[..at]) and previous == last_worth(text[..at])

    worth = worth_of(letter)
    sum += if previous < worth { worth - 2 * previous } else { worth }
    previous = worth
  }

  sum
}

table worth_of(letter: u8) -> Int {
  'i'  => 1
  'v'  => 5
  'x'  => 10
  'l'  => 50
  'c'  => 100
  'd'  => 500
  'm'  => 1000
  else => 0
}
