// Roman numerals, in lower case and in their standard form (R11).
part proofs/roman

pub const max_value = 3999
pub type Value = Int where 1 <= it <= max_value

const thousands: List<Text> = ["", "m", "mm", "mmm"]
const hundreds: List<Text> = ["", "c", "cc", "ccc", "cd", "d", "dc", "dcc", "dccc", "cm"]
const tens: List<Text> = ["", "x", "xx", "xxx", "xl", "l", "lx", "lxx", "lxxx", "xc"]
const units: List<Text> = ["", "i", "ii", "iii", "iv", "v", "vi", "vii", "viii", "ix"]

pub fn numeral(value: Value) -> Text {
  thousands[value / 1000] + hundreds[value / 100 % 10] + tens[value / 10 % 10] + units[value % 10]
}

pub fn parse(text: [u8]) -> Value? {
  // **R11.** It reads each value's numeral as that value, and refuses everything else.
  claim every value: Value { (result == value) == (text == numeral(value)) } by {
    numeral_adds_up(value)
  }

  // Other spellings add up too, such as `iiii` and `ic`, but only one is standard.
  value = try Value.of(sum_of_letters(text))
  if text == numeral(value) { value } else { none }
}

// A letter that comes before a larger one is subtracted.
fn sum_of_letters(text: [u8]) -> Int {
  claim result == sum_of(text)

  var sum = 0, previous = 0
  for at, letter in text {
    invariant sum == sum_of(text[..at]) and previous == last_worth(text[..at])

    worth = worth_of(letter)
    sum += if previous < worth { worth - 2 * previous } else { worth }
    previous = worth
  }

  sum
}

table worth_of(letter: u8) -> Int {
  'i'  => 1
  'v'  => 5
  'x'  => 10
  'l'  => 50
  'c'  => 100
  'd'  => 500
  'm'  => 1000
  else => 0
}
