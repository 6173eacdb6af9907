fn reprinted(text: Str, style: RangeStyle) -> Text? { (try parse(text)).printed(style) }

test "a roman range prints whole in every style" {
  style = each(RangeStyle.all)
  expect reprinted(each("xxi-xxviii", "xxi–xxviii"), style) == "xxi–xxviii"
  expect reprinted("i-mmmcmxcix", style) == "i–mmmcmxcix"
}

test "a roman range has both ends whole and roman, with the end above the start" {
  expect parse(each("xxi-v", "v-v", "x-ix", "xii-14", "2-xiv", "i-", "-i", "i-ii-iii", "i -ii"))
    is none
}

test reprinted {
  "*321-8*", :chicago   => "*321–28*"
  "*iv*", :chicago      => "*iv*"
  "45f", :chicago       => "45f"
  "321-8t", :chicago    => "321–28t"
  "vii-ixf", :minimal   => "vii–ixf"
  "xin", :chicago       => "xin"
  "45n3", :chicago      => "45n3"
  "45nn12-4", :chicago  => "45nn12–14"
  "45nn12–14", :minimal => "45nn12–4"
  "xinn101-8", :full    => "xinn101–108"
  "in999999", :chicago  => "in999999"
}

test "a figure or a table has its letter once, after a page or a whole range" {
  expect parse(each("f", "t", "45ff", "45ft", "45F", "45 f", "45f-46", "45f-46f", "45nf", "45fn"))
    is none
}

test "notes follow a single page, with n for one and nn for a range" {
  expect parse(each("n", "n3", "45nn", "45n3-5", "45nn3", "45nnn3-5", "45-46n", "45-46n3", "45n 3"))
    is none
}

test "note numbers are arabic, with the rules and limits of pages" {
  expect parse(each("45n0", "45n03", "45n1000000", "45nn3-3", "45nn12-1", "45niii", "xnni-ii"))
    is none
}

test "a note's end may begin with a zero by the length of its own start, and not its page's" {
  expect reprinted("4nn101-03", :full) == "4nn101–103"
  expect parse(each("104n08", "104nn4-08", "104nn01-03", "4nn104-04", "civ-08")) is none
}

test "a main discussion has one asterisk on each side of a page or a range" {
  expect parse(each("*", "**", "*45", "45*", "**45**", "* 45*", "*45*-*48*", "*45*-48")) is none
  expect parse(each("*45f*", "*45*f", "*45t*", "*45n*", "*45*n", "*45n3*", "45n*3*")) is none
}

test "a printed locator reads back" (locator: Locator, style: RangeStyle) {
  expect parse(locator.printed(style)) == locator
}
