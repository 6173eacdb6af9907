// Reads one line of the input (the three forms, and R1).
import ./locators { Locator }

const max_levels = 6
const blanks = ascii_set(" \t")
const digits = ascii_set("0123456789")

// A name can hold these only if they're escaped. A `#` needs that only at the start of a line.
const marks = ascii_set(`\|>@`)
const escapable = ascii_set_where(byte => marks.has(byte) or byte == '#')
const blanks_and_marks = ascii_set_where(byte => is_blank(byte) or marks.has(byte))

pub data Level { heading: Text, key: Text? = none }

pub table ReferenceKind | label: Str {
  see                   | "See"
  see_also              | "See also"
}

pub type Locators = List<Locator> where it.size > 0
pub type Content = locators(Locators) | reference(ReferenceKind, target: List<Text>)
pub data Line { path: List<Level>, content: Content }
pub data Malformed {}

// Takes a line without its ending. Returns none for a blank line or a comment.
pub fn parse_line(bytes: [u8]) -> Line? {
  if bytes.any(byte => byte < ' ' and byte != '\t') { fail Malformed {} }
  text = (bytes.utf8() else fail Malformed {}).trim_chars(blanks)
  if text.is_empty() or is_comment(text) { return none }
  if text.starts_with("#") { fail Malformed {} }

  (path, some(content)) = cut_unescaped(text, '|') else fail Malformed {}
  Line { path: split_path(path).map(level => parse_level(level)), content: parse_content(content) }
}

// A line such as `#MeToo | 4` isn't one. It may well be meant as an entry, and mustn't vanish.
fn is_comment(text: Str) -> Bool {
  rest = text.strip_prefix("#") else return false
  is_blank(rest.get(0)) or rest.starts_with("#") or not rest.has('|')
}

fn parse_level(text: Str) -> Level {
  (heading, some(key)) = cut_unescaped(text, '@') else return Level { heading: parse_name(text) }
  if not (is_blank(heading.bytes.last()) and is_blank(key.get(0))) { fail Malformed {} }
  Level { heading: parse_name(heading), key: parse_name(key) }
}

fn parse_content(text: Str) -> Content {
  after_see = strip_word(text, "see") else return :locators(parse_locators(text))
  if strip_word(after_see, "also") is some(target) {
    :reference(:see_also, parse_target(target))
  } else {
    :reference(:see, parse_target(after_see))
  }
}

fn parse_locators(text: Str) -> Locators {
  if has_thousands_comma(text) { fail Malformed {} }
  text.split(',').map(part => locators.parse(part.trim_chars(blanks)) else fail Malformed {})
}

// `1,234` could be one page or two, so it's read as neither.
fn has_thousands_comma(text: [u8]) -> Bool {
  for at in 1..text.size {
    if text[at] == ',' and digits.has(text[at - 1]) {
      digits_after = text[at + 1..].skip(0, digits)
      if digits_after == 3 { return true }
    }
  }

  false
}

fn parse_target(text: Str) -> List<Text> { split_path(text).map(heading => parse_name(heading)) }

// Reads a heading or a key: undoes its escapes, and leaves just one space between its words.
fn parse_name(written: Str) -> Text {
  var rest = written.trim_chars(blanks), name = ""
  if rest.is_empty() { fail Malformed {} }
  while rest.find_in(blanks_and_marks) is some(at) {
    name.add(rest[..at])
    if is_blank(rest[at]) {
      name.push(' ')
      rest = rest[at..].trim_start_chars(blanks)
    } else if rest[at] == '\\' and rest.get(at + 1) is some(next) and escapable.has(next) {
      name.add(rest[at + 1..at + 2])
      rest = rest[at + 2..]
    } else {
      fail Malformed {}
    }
  }

  name + rest
}

fn split_path(text: Str) -> List<Str> {
  var levels = List<Str>(), rest: Str? = text
  while rest is some(remaining) {
    if levels.size == max_levels { fail Malformed {} }
    (level, after) = cut_unescaped(remaining, '>')
    levels.push(level)
    rest = after
  }

  levels
}

// Returns what follows the text's first word, if that's `word`.
fn strip_word(text: Str, word: Str) -> Str? {
  rest = try text.trim_start_chars(blanks).strip_prefix(word)
  if rest.is_empty() or is_blank(rest[0]) { rest } else { none }
}

// Like `Str.cut`, but it passes over a mark that's escaped.
fn cut_unescaped(text: Str, mark: Ascii) -> (Str, Str?) {
  var at = 0
  while at < text.size {
    if text[at] == mark { return (text[..at], text[at + 1..]) }
    at += if text[at] == '\\' { 2 } else { 1 }
  }

  (text, none)
}

fn is_blank(byte: u8?) -> Bool { byte is some(found) and blanks.has(found) }
