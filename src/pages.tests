fn ends(text: Str) -> (Int, Int)? {
  span = try parse_arabic_span(text)
  (span.first, span.last)
}

test ends {
  "7"        => (7, 7)
  "999999"   => (999_999, 999_999)
  "321-8"    => (321, 328)
  "321–28"   => (321, 328)
  "321-328"  => (321, 328)
  "98-102"   => (98, 102)
  "1496-500" => (1496, 1500)
  "1-999999" => (1, 999_999)
}

test "an arabic page is digits with no leading zero, from 1 to 999999" {
  expect parse_arabic_span(each("", "0", "07", "+7", "1000000", "99999999999999999999", "iv", "٣"))
    is none
}

test "a range has one dash, no spaces and an end above its start" {
  expect parse_arabic_span(each("98-2", "5-5", "321-1", "321-21", "10-0", "9-1000000")) is none
  expect parse_arabic_span(each("-5", "5-", "5–", "1-2-3", "1–2-3", "1-2–3", "1 -2", "1- 2", "1—2"))
    is none
}

test "an end of two digits may begin with a zero, after a start of three or more" {
  expect ends(each("107-08", "107–08")) == (107, 108)
  expect ends("100-01") == (100, 101)
  expect ends("1004-08") == (1004, 1008)
  expect ends("999901-09") == (999_901, 999_909)
}

test "an end that begins with a zero still has to be above its start" {
  expect parse_arabic_span(each("104-04", "198-02", "100-00", "199-00", "999-01", "999999-00"))
    is none
}

test "every other leading zero is refused" {
  expect parse_arabic_span(each("4-08", "10-09", "4-010", "1004-008", "1004-018", "104-0108"))
    is none
  expect parse_arabic_span(each("100-0", "104-008", "104-0x", "104-0 ", "004-08", "0104-08", "08"))
    is none
}

test abbreviate {
  :chicago, 3, 9               => "9"
  :chicago, 71, 72             => "72"
  :chicago, 96, 117            => "117"
  :chicago, 100, 104           => "104"
  :chicago, 1100, 1113         => "1113"
  :chicago, 101, 108           => "8"
  :chicago, 109, 110           => "10"
  :chicago, 808, 833           => "33"
  :chicago, 1103, 1104         => "4"
  :chicago, 110, 112           => "12"
  :chicago, 321, 328           => "28"
  :chicago, 498, 532           => "532"
  :chicago, 998, 1002          => "1002"
  :chicago, 1496, 1500         => "500"
  :chicago, 12991, 13001       => "3001"
  :minimal, 21, 28             => "8"
  :minimal, 100, 104           => "4"
  :minimal, 195, 203           => "203"
  :minimal, 10, 101            => "101"
  :full, 321, 328              => "328"
  :two_digit, 3, 7             => "7"
  :two_digit, 8, 12            => "12"
  :two_digit, 45, 48           => "48"
  :two_digit, 45, 52           => "52"
  :two_digit, 98, 102          => "102"
  :two_digit, 100, 101         => "01"
  :two_digit, 100, 199         => "99"
  :two_digit, 321, 328         => "28"
  :two_digit, 1003, 1005       => "05"
  :two_digit, 999_998, 999_999 => "99"
}

// P1: two digits would make the first of these 104 to 108, and the second 198 to 102.
test "two-digit keeps more digits when the range runs into another hundred" {
  expect abbreviate(:two_digit, 104, 208) == "208"
  expect abbreviate(:two_digit, 198, 202) == "202"
  expect abbreviate(:two_digit, 199, 200) == "200"
  expect abbreviate(:two_digit, 1496, 1500) == "500"
  expect abbreviate(:two_digit, 1004, 2004) == "2004"
}

test "a printed span reads back" (span: Span, style: RangeStyle) {
  expect parse_arabic_span(span.printed_in_arabic(style)) == span
}
