fn merged(text: Str) -> Text {
  given = text.words().map(word => locators.parse(word) else panic("a bad test"))
  merge(given).map(locator => locator.printed(:full)).join(" ")
}

test merged {
  ""                      => ""
  "9 3 3 5"               => "3 5 9"
  "321-5 324-328 329"     => "321–328 329"
  "12-15 15-18 13 19 3 3" => "3 12–18 19"
  "1-2 3-4"               => "1–2 3–4"
  "1-2 5-6 3-4 2-5"       => "1–6"
  "1-999999 2-3 999999"   => "1–999999"
  "5 v 4-6 iv-vi vi-x xi" => "iv–x xi 4–6"
  "1 mmmcmxcix i 3999"    => "i mmmcmxcix 1 3999"
}
