fn merged(text: Str) -> Text {
  given = text.words().map(word => locators.parse(word) else panic("a bad test"))
  arrange(given).map(locator => locator.printed(:full)).join(" ")
}

test merged {
  ""                      => ""
  "9 3 3 5"               => "3 5 9"
  "321-5 324-328 329"     => "321–328 329"
  "12-15 15-18 13 19 3 3" => "3 12–18 19"
  "1-2 3-4"               => "1–2 3–4"
  "1-2 5-6 3-4 2-5"       => "1–6"
  "1-999999 2-3 999999"   => "1–999999"
  "5 v 4-6 iv-vi vi-x xi" => "iv–x xi 4–6"
  "1 mmmcmxcix i 3999"    => "i mmmcmxcix 1 3999"
}

test "each kind of place merges only with its own kind" {
  expect merged("1-2f 2-3t 2-4f 3-5t 5f 2") == "1–4f 2 2–5t 5f"
  expect merged("7n 8n 7n viin") == "viin 7n 8n"
  expect merged("7nn1-3 8nn3-5 viinn2-4 7n3 7nn3-4 7n5") == "viinn2–4 7nn1–4 7n5 8nn3–5"
  expect merged("999999n999999 999999n 999999t 999999f 999999 1f 1n1")
    == "1f 1n1 999999 999999f 999999t 999999n 999999n999999"
}

test "main pages are taken out of the plain locators" {
  expect merged("40-50 *41-46*") == "40 *41–46* 47–50"
  expect merged("5 *5* 7-9 *6-10*") == "*5* *6–10*"
  expect merged("1-3 4-6 7-9 *3-7*") == "1–2 *3–7* 8–9"
  expect merged("1-9 *2* *3* *5-6* *6-7*") == "1 *2* *3* 4 *5–7* 8–9"
  expect merged("1-999999 *1* *999999*") == "*1* 2–999998 *999999*"
  expect merged("i-mmmcmxcix *mmmcmxcix*") == "i–mmmcmxcviii *mmmcmxcix*"
}

test "main pages take nothing from the other numbering, or from what isn't text" {
  expect merged("iv-vi *5* 7-9 *viii*") == "iv–vi *viii* *5* 7–9"
  expect merged("4-6f 4-6t 5n 5nn4-6 *5*") == "4–6f 4–6t *5* 5n 5nn4–6"
}
