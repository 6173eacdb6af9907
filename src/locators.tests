fn reprinted(text: Str, style: RangeStyle) -> Text? { (try parse(text)).printed(style) }

test "a roman range prints whole in every style" {
  style = each(RangeStyle.all)
  expect reprinted(each("xxi-xxviii", "xxi–xxviii"), style) == "xxi–xxviii"
  expect reprinted("i-mmmcmxcix", style) == "i–mmmcmxcix"
}

test "a roman range has both ends whole and roman, with the end above the start" {
  expect parse(each("xxi-v", "v-v", "x-ix", "xii-14", "2-xiv", "i-", "-i", "i-ii-iii", "i -ii"))
    is none
}

test "a printed locator reads back" (locator: Locator, style: RangeStyle) {
  expect parse(locator.printed(style)) == locator
}
