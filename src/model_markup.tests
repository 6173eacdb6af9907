// A slow, plain reader of the markup, written from the spec's words. It calls none of the
// program's code.

pub data Level { heading: Text, key: Text? }
pub data Span { first: Int, last: Int }
pub type Form = plain | main | figure | table | note | notes(Span)
pub data Locator { is_roman: Bool, pages: Span, form: Form }
pub type Content = pages(List<Locator>) | see(List<Text>) | see_also(List<Text>)
pub data Line { path: List<Level>, content: Content }
pub type Reading = ignored | malformed | line(Line)

data Malformed {}

// No line may hold a control character, so one can stand in for each escaped mark while the line
// is split. The backslash has to come first.
const stand_ins: List<(Text, Text)> = [
  (`\`, "\u{1}"),
  ("|", "\u{2}"),
  (">", "\u{3}"),
  ("@", "\u{4}"),
  ("#", "\u{5}"),
]

// Takes a line without its ending.
pub fn read_line(bytes: [u8]) -> Reading {
  var text = (bytes.utf8() else return :malformed).replace("\t", " ")
  if text.char_list().any(c => Int(c) < 0x20) { return :malformed }
  match text.trim().char_list() {
    [] | ['#', ' ' | '#', ..] => return :ignored
    ['#', ..] => return if text.contains("|") { :malformed } else { :ignored }
    else => {}
  }

  for (mark, stand_in) in stand_ins { text = text.replace(`\` + mark, stand_in) }
  [path, content] = text.split('|').list() else return :malformed
  line = (Line {
    path: levels(path).map(level => read_level(level)),
    content: read_content(content),
  }) catch _ {
    return :malformed
  }

  :line(line)
}

fn levels(path: Str) -> List<Str> {
  if path.count(">") >= 6 { fail Malformed {} }
  path.split('>').list()
}

fn read_level(text: Str) -> Level {
  match text.split('@').list() {
    [heading] => Level { heading: read_name(heading), key: none }
    [heading, key] if text.contains(" @ ") => Level {
      heading: read_name(heading),
      key: read_name(key),
    }
    else => fail Malformed {}
  }
}

fn read_name(text: Str) -> Text {
  var name = text.words().list().join(" ")
  if name == "" or name.contains(`\`) or name.contains("@") { fail Malformed {} }
  for (mark, stand_in) in stand_ins { name = name.replace(stand_in, mark) }
  name
}

fn read_content(text: Str) -> Content {
  words = text.words().list()
  match words {
    ["see", "also", ..] => :see_also(read_target(words[2..].join(" ")))
    ["see", ..] => :see(read_target(words[1..].join(" ")))
    _ if has_thousands_comma(text) => fail Malformed {}
    else => :pages(text.split(',').map(locator => read_locator(locator.trim())))
  }
}

// The shape has a 9 for each digit, a comma for each comma, and a dot for anything else.
pub fn has_thousands_comma(text: Str) -> Bool {
  shape = text.char_list().map(c => if c is '0'..='9' { "9" } else if c == ',' { "," } else { "." })
  ["9,999.", "9,999,"].any(part => "{shape.join("")}.".contains(part))
}

fn read_target(text: Str) -> List<Text> { levels(text).map(heading => read_name(heading)) }

fn read_locator(text: Str) -> Locator {
  (pages, form): (Str, Form) = match text.split('n').list() {
    [whole] if whole.split('*').list() is ["", inner, ""] => (inner, :main)
    [whole] if whole.ends_with("f") => (whole[..whole.size - 1], :figure)
    [whole] if whole.ends_with("t") => (whole[..whole.size - 1], :table)
    [whole] => (whole, :plain)
    [page, ""] if not has_dash(page) => (page, :note)
    [page, number] if not has_dash(text) => (page, :notes(read_span(number)))
    [page, "", range] if not has_dash(page) and has_dash(range) => (page, :notes(read_span(range)))
    else => fail Malformed {}
  }

  is_roman = pages.bytes.any(byte => "ivxlcdm".has(byte))
  Locator {
    is_roman,
    pages: if is_roman { read_roman_span(pages) } else { read_span(pages) },
    form,
  }
}

fn has_dash(text: Str) -> Bool { text.contains("-") or text.contains("–") }

fn read_roman_span(text: Str) -> Span {
  ends = text.replace("–", "-").split('-').map(end => roman_values.get(end) else fail Malformed {})
  match ends {
    [page] => Span { first: page, last: page }
    [first, last] if first < last => Span { first, last }
    else => fail Malformed {}
  }
}

fn read_span(text: Str) -> Span {
  match text.replace("–", "-").split('-').map(part => copy part) {
    [page] => Span { first: read_page(page), last: read_page(page) }
    [start, end] => {
      first = read_page(start)
      may_have_zero = start.size >= 3 and end.size == 2 and end.starts_with("0")
      var last = if may_have_zero { read_digit(end[1]) } else { read_page(end) }
      if end.size < start.size { last += first - first % 10.pow(end.size) }
      if last <= first { fail Malformed {} }
      Span { first, last }
    }
    else => fail Malformed {}
  }
}

fn read_digit(byte: u8) -> Int { "0123456789".find(byte) else fail Malformed {} }

fn read_page(digits: Str) -> Int {
  page = digits.to_int() else fail Malformed {}
  if digits != "{page}" or not 1 <= page <= 999_999 { fail Malformed {} }
  page
}

const roman_values: Map<Text, Int> =
  Map.of_pairs(List.filled_by(3999, at => (roman_numeral(at + 1), at + 1)))

const roman_amounts: List<(Int, Text)> = [
  (1000, "m"),
  (900, "cm"),
  (500, "d"),
  (400, "cd"),
  (100, "c"),
  (90, "xc"),
  (50, "l"),
  (40, "xl"),
  (10, "x"),
  (9, "ix"),
  (5, "v"),
  (4, "iv"),
  (1, "i"),
]

// The standard form takes the largest amount that fits, again and again.
pub fn roman_numeral(value: Int) -> Text {
  for (amount, letters) in roman_amounts {
    if amount <= value { return letters + roman_numeral(value - amount) }
  }

  ""
}
