import ./model_markup

test numeral {
  1    => "i"
  4    => "iv"
  14   => "xiv"
  49   => "xlix"
  90   => "xc"
  444  => "cdxliv"
  1005 => "mv"
  3888 => "mmmdccclxxxviii"
  3999 => "mmmcmxcix"
}

test "only the standard form, in lower case, is a numeral" {
  expect parse(each("", "iiii", "ic", "XII", "xIi", "vv", "vx", "iix", "ixi", "mmmm", "i1", "ⅻ"))
    is none
}

test "every numeral is the model's, and reads back" {
  for number in 1..=3999 {
    value = Value(number)
    expect numeral(value) == model_markup.roman_numeral(value)
    expect parse(numeral(value)) == value
  }
}
