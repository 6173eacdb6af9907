import ./model_markup { Reading, Span }
import ./pages { Page }

fn path_of(line: Str) -> List<Level> { (parse_line(line) else panic("it was ignored")).path }

fn content_of(line: Str) -> Content { (parse_line(line) else panic("it was ignored")).content }

fn plain(first: Page, last: Page) -> Locator {
  Locator { series: locators.Series {}, span: pages.Span { first, last } }
}

// ## The forms of a line

test "blank lines and comments are ignored, whatever marks they have" {
  expect parse_line(
    each("", " \t ", "#", " \t# a | 1", `# \x | > @`, "#\ta | 1", "##a | 1", `#a@b \x >`)
  ) is none
}

test "a # directly before anything else is malformed if its line has a bar, escaped or not" {
  expect parse_line(
    each("#a | 1", " \t#1 | see b", `#a \| b`, "#|", "#\u{a0}a | 1")
  ) fails Malformed {}
}

test "a path has levels, each with an optional key" {
  expect path_of("a\t@ k>b > c @ é|1")
    == [Level { heading: "a", key: "k" }, Level { heading: "b" }, Level { heading: "c", key: "é" }]
  expect path_of("1>2>3>4>5>6|1").size == 6
}

test "spaces and tabs are dropped around a name, and become one space inside it" {
  expect path_of("\t a \t b  c\t@ d\te | 1") == [Level { heading: "a b c", key: "d e" }]
}

test "a backslash makes a mark literal" {
  expect path_of(`\#a\\\|\>\@ #b\\ @ k\\>c\\|1`)
    == [Level { heading: `#a\|>@ #b\`, key: `k\` }, Level { heading: `c\` }]
}

test "locators are separated by commas" {
  expect content_of("a |\t9 ,321-8,\t2–3 ")
    == :locators([plain(9, 9), plain(321, 328), plain(2, 3)])
}

test "a comma is malformed between a digit and a run of exactly three, and only among locators" {
  expect parse_line(
    "a | " + each("1,234", "45,123", "1,234-8f", "7n3,123", "1, 2,345, 6", "1,234,5")
  ) fails Malformed {}
  expect content_of(
    "a | " + each("1, 234", "1 ,234", "1,\t234", "45,46", "1,2345", "45f,123", "1,*234*")
  ) is :locators([_, _])
  expect parse_line("1,234 @ 5,678 | see 1,234") == Line {
    path: [Level { heading: "1,234", key: "5,678" }],
    content: :reference(:see, ["1,234"]),
  }
}

test content_of {
  "a | see b"             => :reference(:see, ["b"])
  "a|see\t also \tb  c>d" => :reference(:see_also, ["b c", "d"])
  "a | see alsop"         => :reference(:see, ["alsop"])
  "a | see Also b"        => :reference(:see, ["Also b"])
  "a | see also>b"        => :reference(:see, ["also", "b"])
  "a | see also also"     => :reference(:see_also, ["also"])
  `a | see 1, \@2`        => :reference(:see, ["1, @2"])
}

test "a line that has none of the forms is malformed" {
  expect parse_line(
    each(
      "a",
      "a | 1 | 2",
      "a | see b | c",
      "a | See b",
      "a | seeb",
      "a | 1 2",
      "a | 1 # b",
      "a @ b @ c | 1",
      "a | see b @ c",
    )
  ) fails Malformed {}
}

test "an @ without a space or a tab on each side is malformed" {
  expect parse_line(
    each(
      "a@k | 1",
      "a @k | 1",
      "a@ k | 1",
      "a\u{a0}@\u{a0}k | 1",
      "a @ k@x | 1",
      "a > b@k | 1",
      `a\\@ k | 1`,
    )
  ) fails Malformed {}
}

test "nothing may be empty" {
  expect parse_line(
    each(
      "| 1",
      "a |",
      "a > | 1",
      "> a | 1",
      "a @ | 1",
      "@ k | 1",
      "a | 1,",
      "a | 1,,2",
      "a | see",
      "a | see also",
      "a | see also > b",
      "a | see b >",
    )
  ) fails Malformed {}
}

test "any other backslash is malformed" {
  expect parse_line(
    each(`a\b | 1`, `a\ | 1`, `a\é | 1`, `a \| 1`, `a | see b\`, `a | 1\,2`)
  ) fails Malformed {}
}

test "a seventh level is malformed, in a target too" {
  expect parse_line(each("1>2>3>4>5>6>7 | 1", "a | see 1>2>3>4>5>6>7")) fails Malformed {}
}

test "control characters and invalid UTF-8 are malformed, even in a comment" {
  byte: u8 = each(0, 0x0b, 0x0c, 0x0d, 0x1f, 0x80, 0xc3, 0xff)
  expect parse_line(concat([each("", "# ", "a | see b"), [byte]])) fails Malformed {}
}

// ## Every short text

// Returns each way to join up to `count` of the pieces, which may repeat.
fn texts_made_of(pieces: [Str], count: Int) -> List<Text> {
  var texts: List<Text> = [""]
  if count == 0 { return texts }
  for start in texts_made_of(pieces, count - 1) {
    for piece in pieces { texts.push(start + piece) }
  }

  texts
}

expect texts_made_of(["a", "b"], 2) == ["", "a", "b", "aa", "ab", "ba", "bb"]

// ## Nothing is misread

// What README.md tells an indexer to escape, since it gives no warning.
fn has_markup(heading: Str) -> Bool {
  [" @ ", ">", `\`].any(mark => heading.contains(mark))
    or heading.words().first() == "#"
    or heading.starts_with("##")
}

fn check_read_whole(typed: Str) {
  heading = typed.words().list().join(" ")
  if has_markup(heading) { return }
  for parent in ["", "p>"] {
    parsed = parse_line("{parent}{typed}| 4") catch _ { continue }
    expect (parsed?.path else []).last() == Level { heading }
  }
}

test "a heading that's typed as it stands is read whole, or refused" {
  character = "{Char(u8(each(0x21..0x7f)))}"
  for typed in texts_made_of([character, "é", " ", "\t"], 5) { check_read_whole(typed) }
}

type LongNumber = Int where 1000 <= it < 999_999

// N stands for the number, at each place that one can be in a locator.
test "a number with a thousands comma is refused, wherever it stands" (number: LongNumber) {
  for form in [
    "N", "*N*", "Nf", "Nt", "Nn", "Nn3", "Nnn3-5", "7nN", "vnN", "7nn1-N", "7nnN-999999", "1-N",
    "1-Nf", "N-999999t",
  ] {
    for line in ["a|{form}", "a | 5, {form}, ix", "a | iv,{form},7"] {
      expect content_of(line.replace("N", "{number}")) is :locators(_)
      expect parse_line(line.replace("N", number.with_commas())) fails Malformed {}
    }
  }
}

// ## Against the model

// What the program makes of a line, in the model's terms.
fn reading_of(bytes: [u8]) -> Reading {
  parsed = parse_line(bytes) catch _ { return :malformed }
  line = parsed else return :ignored
  :line(model_markup.Line {
    path: line.path.map(level => model_markup.Level { heading: level.heading, key: level.key }),
    content: match line.content {
      :locators(listed) => :pages(listed.map(locator => in_model_terms(locator)))
      :reference(:see, target) => :see(target)
      :reference(:see_also, target) => :see_also(target)
    },
  })
}

fn in_model_terms(locator: Locator) -> model_markup.Locator {
  span = Span { first: locator.span.first, last: locator.span.last }
  (pages, form): (Span, model_markup.Form) = match locator.series.kind {
    :plain => (span, :plain)
    :main => (span, :main)
    :figure => (span, :figure)
    :table => (span, :table)
    :note => (span, :note)
    :numbered_notes(page) => (Span { first: page, last: page }, :notes(span))
  }

  model_markup.Locator { is_roman: locator.series.numbering == :roman, pages, form }
}

// Tries each way to put up to `count` of the pieces between `before` and `after`.
fn check_all_fillings(before: Str, after: Str, pieces: [Str], count: Int) {
  for filling in texts_made_of(pieces, count) {
    line = before + filling + after
    expect (line, reading_of(line)) == (line, model_markup.read_line(line))
  }
}

test "every short path or target is read as the model reads it" {
  (before, after) = each(("", "|1"), ("a|see ", ""), ("1>2>3>4>5", "|see 1>2>3>4>5>6"))
  check_all_fillings(before, after, ["é", " ", "\t", `\`, "|", ">", "@", "#"], 5)
}

test "every short list of locators is read as the model reads it" {
  check_all_fillings("a|", "", ["0", "1", "28", "99999", "-", "–", ",", " ", "+"], 5)
}

test "every short run of digits and commas is read as the model reads it" {
  check_all_fillings(each("a|", "a|7n", "a|1-"), "", ["1", "23", ",", " ", "f", "*"], 6)
}

test "every short end of a range is read as the model reads it" {
  before = each("a|", "a|7nn") + each("4", "10", "99", "100", "104", "198", "1004", "999901") + "-"
  check_all_fillings(before, "", ["0", "1", "4", "9", "+", "f"], 4)
}

test "every short roman page or range is read as the model reads it" {
  check_all_fillings("a|", "", ["i", "v", "x", "l", "c", "d", "m", "X", "-", "1"], 5)
}

test "every short locator with marks is read as the model reads it" {
  check_all_fillings("a|", "", ["4", "v", "4-5", "iv–v", "-", "f", "t", "n", "*", " "], 5)
}

test "every short reference is read as the model reads it" {
  check_all_fillings("a|", "", ["see", "also", "See", " ", "\t", ">", "1"], 5)
}

test "each byte is read as the model reads it, wherever it stands" {
  sample = each(
    ` a b @ k>\#é | 7, 321–8 `,
    "a|see also b>c",
    "a|see b",
    " # c",
    " #c|1",
    "a|iv-xf,7t,in,4n2,4nn12-4,*2-3*",
  )
  for at in 0..=sample.size {
    for byte in 0..256 {
      line = concat([sample.bytes[..at], [u8(byte)], sample.bytes[at..]])
      expect (line, reading_of(line)) == (line, model_markup.read_line(line))
    }
  }
}
