// These tests give whole inputs to `format`, so they try each of its stages too.
import random
import ./books
import ./model
import ./model_markup

fn index_of(input: [u8]) -> Text { format(input, Options { order: :word, ranges: :chicago }) }

test index_of {
  ""                                 => ""
  "\u{feff}"                         => ""
  "\n# nothing\r\n \t\n"             => ""
  "\u{feff}# note\r\nb | 2\r\na | 1" => "a, 1\nb, 2\n"
  "a | 1\n\u{feff}a | 2"             => "a, 1, 2\n"
  "tea | 321-5, 324-328, 329"        => "tea, 321–28, 329\n"
  "a>b>c>d>e>f | 1"                  => "a\n  b\n    c\n      d\n        e\n          f, 1\n"
}

// ## Lines

test "lines are numbered from 1, counting all of them" {
  expect index_of("\n# note\r\n\r\na | 1\nb\nc") fails Problem.malformed(5)
}

test "a CR ends a line only before an LF" {
  expect index_of(each("a | 1\r", "a | 1\r\r\n", "a | 1\rb | 2\n")) fails Problem.malformed(1)
}

test "a byte order mark is skipped whether or not its line comes first" {
  expect index_of(each("\u{feff}a | 2\na | 1", "a | 1\n\u{feff}a | 2")) == "a, 1, 2\n"
}

test "a joined file's last line, if it has no ending, runs into the next file's first" {
  expect index_of("a | 1\n# end" + "\u{feff}b | 2\nc | 3\n") == "a, 1\nc, 3\n"
  expect index_of("a | 1" + "b | 2\n") fails Problem.malformed(1)
}

test "a U+FEFF anywhere but at the start of a line is an ordinary character" {
  expect index_of("tea | 1\n \u{feff}tea | 2\nt\u{feff}ea | 3\n")
    == "tea, 1\nt\u{feff}ea, 3\n\u{feff}tea, 2\n"
  expect index_of("\u{feff}\t\u{feff}tea | 2") == "\u{feff}tea, 2\n"
  expect index_of("a >\u{feff}b | 1") == "a\n  \u{feff}b, 1\n"
  expect index_of(each(" \u{feff}", " \u{feff}# note", "a | 1\u{feff}")) fails Problem.malformed(1)
}

// ## Entries and keys

test "a key holds everywhere, even if it's given on an ancestor or a later line" {
  expect index_of("a | 1\nb | 2\na @ c > x | 3") == "b, 2\na, 1\n  x, 3\n"
  expect index_of("a @ k  k | 1\na @ k k | 2") == "a, 1, 2\n"
}

test "headings that only look alike are different entries" {
  expect index_of("a\u{a0}b | 1\na b | 2") == "a b, 2\na\u{a0}b, 1\n"
  expect index_of("\u{e9} | 1\ne\u{301} | 2") == "e\u{301}, 2\n\u{e9}, 1\n"
}

// ## Cross-references

test "targets print once each, in the order of their lines in the index" {
  expect index_of("x | see a\nx | see b > c\nx | see b\nx | see a\na @ z | 1\nb > c | 2")
    == "b\n  c, 2\nx. See b; b: c; a\na, 1\n"
}

test "an entry with see may have subentries, and chains print as written" {
  expect index_of("a | see b\nb | see a > c\na > c | 1") == "a. See b\n  c, 1\nb. See a: c\n"
}

test "a see can't go to a top-level entry whose first word is a lower-case also" {
  expect index_of("a | see also\nalso | 1") fails Problem.malformed(1)
  expect index_of("a | see also ran\nalso ran | 1") fails Problem.unknown_target(1)
  expect index_of(
    "a | see also>b\nalso > b | 1\n"
      + "Zarathustra | see Also sprach Zarathustra\nAlso sprach Zarathustra | 4\n"
  )
    == "a. See also: b\nalso\n  b, 1\n"
      + "Also sprach Zarathustra, 4\nZarathustra. See Also sprach Zarathustra\n"
}

test "a heading may hold the marks that join targets, and prints as written" {
  expect index_of("a: b | see a > b\na > b | 1") == "a\n  b, 1\na: b. See a: b\n"
  expect index_of("a | see x; y\nx; y | 1") == "a. See x; y\nx; y, 1\n"
}

test "the period before a reference goes by the end of the line, and not of the heading" {
  expect index_of("Jr. | see a\nSr. | 1\nSr. | see also a\na | see also Jr.\na | see also Sr.")
    == "a. See also Jr.; Sr.\nJr. See a\nSr., 1. See also a\n"
}

const endings: List<Text> = ["a", ".", "?", "!", "\"", "'", "”", "’", "“", "‘", "»", ")", "…", " "]

// The line above ends a sentence, which mustn't count for a heading that's all quotation marks.
test "every short heading gets the model's punctuation before a reference" {
  first = each(endings[..endings.size - 1])
  for second in endings {
    for third in endings {
      heading = first + second + third
      input =
        "z. > {heading} | see b\nb. | 1\nb. | see also z.\n{heading} @ b c | see also b\nb | 2"
      expect model.run(input, model.Options {}) == :printed(index_of(input))
    }
  }
}

// ## Circles

test "a loop through see also is circular only if it leads to no page" {
  expect index_of("a | see b\nb | see also a\nb | 1") == "a. See b\nb, 1. See also a\n"
  expect index_of("a | see b\nb | see also a") fails Problem.circular(["a", "b"])
}

test "circular entries are listed in index order, as targets" {
  expect index_of("a | see a") fails Problem.circular(["a"])
  expect index_of(
    "b | see c > d\nc > d | see a\na @ z | see b\na | see e\ne | 1\nf | see a"
  ) fails Problem.circular(["b", "c: d", "a"])
}

// ## Other problems

test "a conflict is reported at the line that first completes one" {
  (first, second) = each(
    ("a @ x | 1", "a @ X | 1"),
    ("a @ x > b | 1", "a @ y > c | 1"),
    ("a | see z", "a | 1"),
    ("a | 1", "a | see z"),
    ("a | see z", "a | see also z"),
    ("a | see also z", "a | see z"),
    ("a | 1", "a @ k > b | see also a>b"),
  )

  expect index_of("{first}\nz | 1\n{second}\nz | see a") fails Problem.conflict(3)
}

test "a target creates nothing" {
  expect index_of("a | see b\nb | see also a > c\nc | see d") fails Problem.unknown_target(2)
}

test "only the first kind of problem is reported, wherever its line is" {
  circular = "a | see a"
  unknown = "{circular}\nb | see nothing"
  conflict = "{unknown}\nb | 1"
  expect index_of(unknown) fails Problem.unknown_target(2)
  expect index_of(conflict) fails Problem.conflict(3)
  expect index_of("{conflict}\nb | 0") fails Problem.malformed(4)
}

// ## Promises that compare two runs

// Each copy of a line is written in a way of its own, so this tries R1 and R3 as well.
test "P5: shuffling or repeating valid lines never changes the output" (
  seed: u64,
  count: books.LineCount,
  options: Options,
) {
  var rng = random.new(seed), changed = List<model_markup.Line>()
  valid = books.random_book(edit rng, count, :valid)
  for line in valid { changed.grow_by(1 + rng.below(3), line) }
  rng.shuffle(edit changed)
  expect format(books.written(edit rng, changed), options)
    == format(books.written(edit rng, valid), options)
}

// This moves the written lines, so it takes along whatever they begin with, seen or not.
test "P5: a line means the same wherever it's moved or copied to" (
  seed: u64,
  count: books.LineCount,
  options: Options,
) {
  var rng = random.new(seed), changed = List<Text>()
  valid = books.random_book(edit rng, count, :valid)
  input = books.written(edit rng, valid)
  for line in input.split('\n') { changed.grow_by(1 + rng.below(3), "{line}\n") }
  rng.shuffle(edit changed)
  expect format(changed.join(""), options) == format(input, options)
}

fn without_digits_after_dashes(text: Str) -> Text {
  (first, some(rest)) = text.cut_text("–") else return text
  first + "–" + without_digits_after_dashes(rest.trim_start_chars(ascii_set("0123456789")))
}

test "P11: the style changes nothing but the digits after a range's dash" (
  seed: u64,
  count: books.LineCount,
  options: Options,
) {
  var rng = random.new(seed)
  valid = books.random_book(edit rng, count, :valid)
  input = books.written(edit rng, valid)
  expect without_digits_after_dashes(format(input, options))
    == without_digits_after_dashes(format(input, Options { ..options, ranges: :full }))
}

// ## What README.md says

test "README.md's example prints as shown" {
  input = """
    tea > green | 321-5, 324-328, 329
    chai | see tea
    tea | 7
    St. Ives @ Saint Ives | 12
    tea | see also sugar
    sugar | 45-8
    scones | 30

    """
  expected = """
    chai. See tea
    St. Ives, 12
    scones, 30
    sugar, 45–48
    tea, 7. See also sugar
      green, 321–28, 329

    """
  expect index_of(input) == expected
}

test "the limits that README.md gives have the ways round that it says" {
  expect index_of("tea @ five | 4\np > 0.05 | 4\n# of pages | 4\n##2 | 4")
    == "tea, 4\np\n  0.05, 4\n"
  expect index_of(`tea \@ five | 4` + "\n" + `p \> 0.05 | 4` + "\n" + `\# of pages | 4`)
    == "# of pages, 4\np > 0.05, 4\ntea @ five, 4\n"
  others = "Zola | 1\nOz | 1\nFrancophone | 1\n"
  expect index_of(others + "Émile | 2\nO’Brien | 2\nFranco–Prussian | 2")
    == "Francophone, 1\nFranco–Prussian, 2\nOz, 1\nO’Brien, 2\nZola, 1\nÉmile, 2\n"
  expect index_of(
    others + "Émile @ Emile | 2\nO’Brien @ OBrien | 2\nFranco–Prussian @ Franco-Prussian | 2"
  ) == "Émile, 2\nFranco–Prussian, 2\nFrancophone, 1\nO’Brien, 2\nOz, 1\nZola, 1\n"
  expect index_of(each("Apollo, 11 | 45", "Apollo | 11, 45")) == "Apollo, 11, 45\n"
}
