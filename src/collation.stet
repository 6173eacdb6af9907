// The order of headings (R6 and R7).

pub type Order = word | letter

// These are below every byte that a word can have, so a part or a word sorts before any that it's a
// prefix of. The end of a part comes first, since that part has fewer words.
const part_break: u8 = 1
const word_break: u8 = 2

// Returns the sort form of a key or a heading, encoded so that comparing the bytes follows R7.
// UTF-8 bytes compare as their code points do.
pub fn sort_form(text: Str, order: Order) -> List<u8> {
  claim terminates
  claim never panics

  // A break is held back until something follows it, which drops empty words and parts.
  var form = List<u8>(), held_break: u8? = none
  for byte in text.bytes {
    match byte {
      ',' | '(' => held_break = part_break
      ' ' | '-' => if order == :word and held_break is none { held_break = word_break }
      '0'..='9' | 'A'..='Z' | 'a'..='z' | 0x80..=0xff => {
        if held_break.take() is some(mark) and not form.is_empty() { form.push(mark) }
        form.push(byte.lower_ascii())
      }
      else => {}
    }
  }

  form
}
