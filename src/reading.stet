// Cuts the input into lines, and adds what each one says to an index.
import ./gathering { Index }
import ./markup
import ./meaning
import ./problems { Problem }

const byte_order_mark: Str = "\u{feff}"

pub fn read_index(input: [u8]) -> Index {
  spec texts = meaning.texts_of(input)
  spec lines = meaning.lines_of(input)
  claim if succeeds {
    result.lines == lines and result.is_unresolved() and not meaning.has_conflict(lines)
  }

  claim succeeds or fails Problem.malformed(_) or fails Problem.conflict(_)
  claim if fails Problem.conflict(line_number) { meaning.is_first_conflict(lines, line_number) }
  claim if fails Problem.malformed(line_number) {
    meaning.is_first_malformed(texts, line_number)
  } else {
    every text in texts { meaning.is_well_formed(text) }
  }

  var index = Index(), first_conflict: Int? = none
  var rest: [u8]? = input, line_number = 0
  while rest is some(unread) {
    invariant 0 <= line_number <= texts.size and texts[line_number..] == texts_left(rest)
    invariant every text in texts[..line_number] { meaning.is_well_formed(text) }
    invariant if first_conflict is some(number) {
      meaning.is_first_conflict(lines, number)
    } else {
      index.lines == lines[..line_number]
        and index.is_unresolved()
        and not meaning.has_conflict(index.lines)
    }

    decreases if rest is some(bytes) { bytes.size + 1 } else { 0 }

    (text, after) = cut_line(unread)
    spec at = line_number
    rest = after
    line_number += 1
    line = markup.parse_line(text) catch _ { fail Problem.malformed(line_number) }
    prove line == lines[at] and lines[..line_number] == lines[..at] + [line]

    // After a conflict the rest is still parsed, since a malformed line is reported ahead of it.
    if first_conflict is none and not index.add_line(line_number, line) {
      first_conflict = line_number
    }
  }

  if first_conflict is some(number) { fail Problem.conflict(number) }
  index
}

// Returns the first line without its leading byte order marks, and what follows its ending. A CR is
// part of that only before an LF.
fn cut_line(input: [u8]) -> ([u8], [u8]?) {
  claim texts_left(input) == [result.0] + texts_left(result.1)
  claim if result.1 is some(after) { after.size < input.size }

  var unmarked = input
  while unmarked.strip_prefix(byte_order_mark) is some(rest) {
    invariant texts_left(unmarked) == texts_left(input) and unmarked.size <= input.size
    decreases unmarked.size

    unmarked = rest
  }

  (line, some(after)) = unmarked.cut('\n') else return (unmarked, none)
  (line.strip_suffix("\r") else line, after)
}

spec fn texts_left(rest: [u8]?) -> [List<u8>] {
  if rest is some(unread) { meaning.texts_of(unread) } else { [] }
}
