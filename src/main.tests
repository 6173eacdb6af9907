// These tests run the real main on a simulated machine.
import random
import server/scenarios { CommandResult, main_host, run_command, start_command }
import ./books
import ./model

const book: Str = """
  dogs > breeds > pugs | 8
  dogs | 12-15, 15-18, 13, 19, 3, 3
  cats | see also dogs > breeds
  cats | 5
  hounds | see dogs
  dogs | see also cats
  cats | see also dogs

  """

fn with_tool(scene: fn()) {
  scenarios.run(main, autostart: false, files: [("book.idx", book), ("folder/a", "")], scene)
}

fn prints(stdout: Str) -> CommandResult { CommandResult { stdout } }

fn refuses(exit_code: Int, message: Str) -> CommandResult {
  CommandResult { exit_code, stderr: "{message}\n" }
}

// ## Reading a line

test "a # begins a comment before a blank or another #, or on a line with no bar" with scenarios {
  with_tool(() => {
    expect run_command("", "# tea | 4\n## tea | 4\n#note to a@b\nb | 1\n") == prints("b, 1\n")
  })
}

test "a # that begins a heading has to be escaped" with scenarios {
  with_tool(() => {
    expect run_command("", "# tea | 4\n#note\n#MeToo | 4\nb | 1\n")
      == refuses(1, "malformed: line 3")
    expect run_command("", "# tea | 4\n## tea | 4\n#note\n\\#MeToo | 4\nb | 1\n")
      == prints("b, 1\n#MeToo, 4\n")
  })
}

test "an @ inside a heading has to be escaped" with scenarios {
  with_tool(() => {
    expect run_command("", "Folding | 9\nFolding@home | 4\n") == refuses(1, "malformed: line 2")
    expect run_command("", "Folding | 9\nFolding\\@home | 4\n")
      == prints("Folding, 9\nFolding@home, 4\n")
  })
}

test "a heading sorts by its key, or else without its escaped marks" with scenarios {
  input = "\\#MeToo | 4\nFolding\\@home | 45\n1,000 Days\t@\tthousand days | 1\n"
  with_tool(() => {
    expect run_command("", input) == prints("Folding@home, 45\n#MeToo, 4\n1,000 Days, 1\n")
  })
}

test "a page can't have a thousands comma, though a heading can" with scenarios {
  with_tool(() => {
    expect run_command("", "tea | 1, 234\ntea | 1,234\n") == refuses(1, "malformed: line 2")
    expect run_command("", "tea | 45,46\n1,000 Days | 1 ,234, 1,2345, 45f,123\n")
      == prints("1,000 Days, 1, 45f, 123, 234, 2345\ntea, 45, 46\n")
  })
}

test "a path may have six levels, and a target is escaped as a heading is" with scenarios {
  input = "a>b>c>d>e>f | 999999\n\t either\\|or \t gate >C:\\\\ |\t2 \n"
    + "z | see\talso  either\\|or gate>C:\\\\\n"
  expected = "a\n  b\n    c\n      d\n        e\n          f, 999999\neither|or gate\n"
    + "  C:\\, 2\nz. See also either|or gate: C:\\\n"
  with_tool(() => { expect run_command("", input) == prints(expected) })
}

// ## Joined files

test "chapter files that begin with byte order marks can be joined" with scenarios {
  with_tool(() => {
    expect run_command("", "\u{feff}tea | 1\nzoo | 3\n\u{feff}tea | 2\n")
      == prints("tea, 1, 2\nzoo, 3\n")
    expect run_command(
      "",
      "\u{feff}\u{feff}tea | 1\nzoo | 3\n\u{feff}\u{feff}\u{feff}  tea > green | 2\n",
    ) == prints("tea, 1\n  green, 2\nzoo, 3\n")
  })
}

test "a joined chapter may open with a comment or a blank line, or be empty" with scenarios {
  chapters = [
    "\u{feff}# chapter 1\r\ntea | 11-14\r\n",
    "\u{feff}# chapter 2\r\ntea | 14-16\r\n",
    "\u{feff}\r\nchai | see tea\r\n",
    "\u{feff}",
  ]

  with_tool(() => {
    scenarios.write_file("book.idx", chapters.join(""))
    expect run_command("book.idx") == prints("chai. See tea\ntea, 11–16\n")
  })
}

test "a conflict or a circle between joined chapters is reported" with scenarios {
  with_tool(() => {
    expect run_command("", "\u{feff}chai | see tea\ntea | 3\n\u{feff}chai | 9\n")
      == refuses(4, "conflict: line 3")
    expect run_command("", "\u{feff}a | see b\nb > c | 1\n\u{feff}b | see a\n")
      == refuses(4, "circular: a\ncircular: b")
  })
}

test "P7: byte order marks at the start of any lines never change the index or the failure" (
  seed: u64,
  change: books.Edit,
) with scenarios {
  var rng = random.new(seed)
  with_tool(() => {
    for worst in books.Worst.all {
      lines = books.random_book(edit rng, 12, worst)
      intact = books.written(edit rng, lines).into_bytes()
      for input in [copy intact, books.damaged(intact, change)] {
        marked = input.split('\n').map(line => concat([books.byte_order_marks(edit rng), line]))
        expect run_command("", marked.join("\n")) == run_command("", input)
      }
    }
  })
}

// ## Locators

test "front matter has roman pages, which print first" with scenarios {
  with_tool(() => {
    expect run_command("", "tea | 5, xii-xiv, ix, v, xiv–xix, xx, c, l, mmmcmxcix, 1\n")
      == prints("tea, v, ix, xii–xix, xx, l, c, mmmcmxcix, 1, 5\n")
    expect run_command("", "tea | xii-xiv\ntea | xii-14\n") == refuses(1, "malformed: line 2")
  })
}

test "figures, tables and notes follow the text of their first page" with scenarios {
  input = """
    kilns | 45n10, 45n, 45t, 45n9, 45f, 45, 44-47, 45n, 321-5t, 325-328t, 329t, 322f, viiif, vii-ixt, viiin2
    kilns | see also glazes
    glazes | 7f, 7-8f, 7n, 8n

    """
  expected = """
    glazes, 7–8f, 7n, 8n
    kilns, vii–ixt, viiif, viiin2, 44–47, 45f, 45t, 45n, 45n9, 45n10, 321–28t, 322f, 329t. See also glazes

    """
  with_tool(() => { expect run_command("", input) == prints(expected) })
}

test "a page's numbered notes merge, and are abbreviated in the chosen style" with scenarios {
  input = "salt | 45nn12-4, 45n13, 45nn14–18, 45n19, 46n13, 45nn8-10, xinn121-128, xxi-xxviii\n"
  with_tool(() => {
    expect run_command("--ranges minimal", input)
      == prints("salt, xinn121–8, xxi–xxviii, 45nn8–10, 45nn12–8, 45n19, 46n13\n")
    expect run_command("", "tea | 45nn3-5\ntea | iv\ntea | iiii\ntea | 45n3-5\n")
      == refuses(1, "malformed: line 3")
  })
}

test "main discussions are taken out of the plain pages" with scenarios {
  input = """
    tea | 40-50, 7, 98-112, 47f, 43t
    tea | *41-44*, *44-6*, *6-8*, *100*, *101*
    tea > green | 42, iv-x, *vi-ix*, 6
    M*A*S*H | *3*, 3
    M*A*S*H | see also tea

    """
  expected = """
    M*A*S*H, *3*. See also tea
    tea, *6–8*, 40, *41–46*, 43t, 47–50, 47f, 98–99, *100*, *101*, 102–12
      green, iv–v, *vi–ix*, x, 6, 42

    """
  with_tool(() => {
    expect run_command("", input) == prints(expected)
    expect run_command("", "tea | *45*, 45f\ntea | *45f*\n") == refuses(1, "malformed: line 2")
  })
}

// ## Range styles

test "the examples of each range style" with scenarios {
  with_tool(() => {
    expect run_command("", "a | 71-72, 100-104, 107-108, 321-8, 498-532, 998-1002, 1496-1500\n")
      == prints("a, 71–72, 100–104, 107–8, 321–28, 498–532, 998–1002, 1496–500\n")
    expect run_command("--ranges minimal", "a | 21-28, 100-104, 110-112, 195-203\n")
      == prints("a, 21–8, 100–4, 110–2, 195–203\n")
    input = "# note\r\nSt. Ives @ Saint Ives | 4\r\nsalt | 321-8\r\n\r\nA\\>B | 1\r\n"
      + "U.S. | see salt\r\nSt. Ives | 6"
    expect run_command("--ranges full", input)
      == prints("A>B, 1\nSt. Ives, 4, 6\nsalt, 321–328\nU.S. See salt\n")
  })
}

test "a two-digit end may begin with a zero, in any style and form" with scenarios {
  with_tool(() => {
    expect run_command("", "tea | 104-08, 200–04, *1003-05*, 301-03t, 45nn101-03\n")
      == prints("tea, 45nn101–3, 104–8, 200–204, 301–3t, *1003–5*\n")
    expect run_command("--ranges full", "tea | 104-08, 108-12, 100-01, 999901-09\n")
      == prints("tea, 100–101, 104–112, 999901–999909\n")
    expect run_command("", "a | 101-02\nb | 7\nc | 4-08\n") == refuses(1, "malformed: line 3")
  })
}

test "the examples of the two-digit style" with scenarios {
  with_tool(() => {
    input = "tea | 321-8, 3-7, 8-12, 45-8, 104-108, 200-204, 1003-1005, 1496-8, 77\n"
      + "coffee | 98-102, 110-9, 995-1004\n"
    expect run_command("--ranges two-digit", input) == prints(
      "coffee, 98–102, 110–19, 995–1004\n"
        + "tea, 3–7, 8–12, 45–48, 77, 104–08, 200–04, 321–28, 1003–05, 1496–98\n"
    )
    forms = "finches | 101-109, *103-6*, 200-2f, 301-3t, 412nn101-3, 45nn3-5, xii-xiv\n"
      + "finches | 202-207f\n"
    expect run_command("--order letter --ranges two-digit", forms) == prints(
      "finches, xii–xiv, 45nn3–5, 101–02, *103–06*, 107–09, 200–07f, 301–03t, 412nn101–03\n"
    )
    expect run_command("--ranges two-digit", "a | 104-08\nb | 104-04\n")
      == refuses(1, "malformed: line 2")
    expect run_command("--ranges two-digit", "a | 1004-08\nb | 1004-008\n")
      == refuses(1, "malformed: line 2")
  })
}

test "two-digit goes by the hundreds that a range has after merging and taking out" with scenarios {
  arguments = each("--ranges two-digit", "- --ranges two-digit")
  with_tool(() => {
    expect run_command(arguments, "a | 104-50, 150-208, 7nn198-202\nb | 104-208, *199-200*\n")
      == prints("a, 7nn198–202, 104–208\nb, 104–98, *199–200*, 201–08\n")
  })
}

// ## Order and layout

test "the examples of each order" with scenarios {
  input = "Newark | 4\nNew York | 9\nnewt | 2\nNew, Zoe | 7\nNew Deal | 3\n"
  with_tool(() => {
    expect run_command("", input)
      == prints("New, Zoe, 7\nNew Deal, 3\nNew York, 9\nNewark, 4\nnewt, 2\n")
    expect run_command("--order letter", input)
      == prints("New, Zoe, 7\nNewark, 4\nNew Deal, 3\nnewt, 2\nNew York, 9\n")
  })
}

test "digits, punctuation, case and accents sort as R6 and R7 say" with scenarios {
  input = "Zola | 1\nÉmile | 2\nus | 3\nU.S. | 4\nUS | 5\n9 lives | 6\n"
    + "10 Downing Street | 7\nre-entry | 8\nreed | 9\nre (note) | 10\n?! | 11\n"
  expected = "?!, 11\n10 Downing Street, 7\n9 lives, 6\nre (note), 10\nre-entry, 8\nreed, 9\n"
    + "U.S., 4\nUS, 5\nus, 3\nZola, 1\nÉmile, 2\n"
  with_tool(() => { expect run_command("", input) == prints(expected) })
}

test "the example of a nested index in a file" with scenarios {
  expected = """
    cats, 5. See also dogs; dogs: breeds
    dogs, 3, 12–18, 19. See also cats
      breeds
        pugs, 8
    hounds. See dogs

    """
  with_tool(() => { expect run_command("book.idx") == prints(expected) })
}

test "several see targets print once each, in the order that keys give" with scenarios {
  input = "x | see a\nx | see b > c\nx | see b\nx | see a\nx > old | 3\na | 1\n"
    + "a @ z > d | 4\nb > c | 2\n"
  expected = "b\n  c, 2\nx. See b; b: c; a\n  old, 3\na, 1\n  d, 4\n"
  with_tool(() => { expect run_command("", input) == prints(expected) })
}

test "See has no period after a heading that ends a sentence" with scenarios {
  input = """
    Who? | see b
    Oklahoma! | see also b
    “Inc.” @ Inc | see b
    “Raven” @ Raven | see b
    Apple (Inc.) | see b
    "Say 'Why?'" | see b
    b | 1
    Help! | 7
    Help! | see also b

    """
  expected = """
    Apple (Inc.). See b
    b, 1
    Help!, 7. See also b
    “Inc.” See b
    Oklahoma! See also b
    “Raven”. See b
    "Say 'Why?'" See b
    Who? See b

    """
  with_tool(() => { expect run_command("", input) == prints(expected) })
}

// ## Faults in the input

test "the examples of bad input" with scenarios {
  with_tool(() => {
    expect run_command("", "a | see b\nb | see c\nc | see b\n")
      == refuses(4, "circular: b\ncircular: c")
    expect run_command("", "tea | 3\nchai | see Tea\n") == refuses(4, "unknown target: line 2")
    expect run_command("", "chai | see tea\ntea | 3\nchai | 9\n") == refuses(4, "conflict: line 3")
    expect run_command("", "# pages\ntea | 98-2\n") == refuses(1, "malformed: line 2")
  })
}

test "every form of locator conflicts with see" with scenarios {
  with_tool(() => {
    for locator in ["xin", "xi", "*3*", "3f", "3t", "3n1", "3nn1-2"] {
      expect run_command("", "chai | see tea\ntea | *3*\nchai | {locator}\n")
        == refuses(4, "conflict: line 3")
    }
  })
}

test "keys that differ only in case conflict, ahead of an unknown target" with scenarios {
  input = "a @ x > b | 1\na @ x | 2\nc | see nothing\na @ X > d | 3\n"
  with_tool(() => {
    expect run_command("", input) == refuses(4, "conflict: line 4")
  })
}

test "a see also may go to the entry's parent, but not to itself" with scenarios {
  input = "a > b | 1\na > b | see also a\na > b | see also a>b\n"
  with_tool(() => {
    expect run_command("", input) == refuses(4, "conflict: line 3")
  })
}

test "a malformed line is reported ahead of faults on earlier lines" with scenarios {
  input = "a | see a\nb | see nothing\nb | 1\n\n1>2>3>4>5>6>7 | 1\n"
  with_tool(() => {
    expect run_command("", input) == refuses(1, "malformed: line 5")
  })
}

// ## Circles

test "a loop that leads to no page is circular, by subentries or see also too" with scenarios {
  with_tool(() => {
    expect run_command("", "a > x | see b\nb > y | see a\nc | see a\nd | 1\n")
      == refuses(4, "circular: a\ncircular: a: x\ncircular: b\ncircular: b: y")
    expect run_command("", "a | see also b\nb | see a\nc | see d\nd | see c\nd > e | 3\n")
      == refuses(4, "circular: a\ncircular: b\ncircular: c\ncircular: d")
  })
}

test "a loop with a way out to a page is printed, unless it's all see" with scenarios {
  input = """
    tea > green | see tea
    tea > black | 4f
    a | see also b
    b | see also a
    b | see also tea > green

    """
  with_tool(() => {
    expect run_command("", input)
      == prints("a. See also b\nb. See also a; tea: green\ntea\n  black, 4f\n  green. See tea\n")
  })
}

// ## Arguments, files and streams

test "arguments come in any order, and a dash is standard input" with scenarios {
  arguments = each("- --ranges full --order letter", "--order letter - --ranges full")
  with_tool(() => {
    expect run_command(arguments, "a c | 321-8\nab | 1") == prints("ab, 1\na c, 321–328\n")
  })
}

test "a wrong command line is reported before anything else" with scenarios {
  with_tool(() => {
    for arguments in [
      "--order page",
      "absent.idx --order",
      "--ranges",
      "--ranges Full",
      "--ranges two",
      "--ranges two_digit",
      "--order --ranges full",
      "--order word --order word",
      "--ranges full --ranges minimal",
      "--order=word",
      "--help",
      "-x",
      "-- book.idx",
      "book.idx book.idx",
      "- -",
      "- book.idx",
    ] {
      expect run_command(arguments, "bad") == refuses(2, "usage: backindex [options] [FILE]")
    }
  })
}

test "a file is missing or unreadable" with scenarios {
  with_tool(() => {
    expect run_command("absent.idx") == refuses(3, "missing: absent.idx")
    expect run_command("'no such é'") == refuses(3, "missing: no such é")
    expect run_command("''") == refuses(3, "missing: ")
    expect run_command("book.idx/a") == refuses(3, "missing: book.idx/a")
    expect run_command("folder") == refuses(3, "unreadable: folder")
    main_host().edit_disk(disk => { disk.denied = ["book.idx"] })
    expect run_command("book.idx") == refuses(3, "unreadable: book.idx")
  })
}

test "a reader that goes away ends the tool with 141" with scenarios {
  with_tool(() => {
    process = start_command("book.idx")
    process.close_output()
    expect process.wait_for_exit(1m) == 141
  })
}

// ## Against the model

// Runs the tool on standard input, and expects exactly what the model gives.
fn check_against_model(input: [u8], options: model.Options) {
  ranges = options.ranges.name.replace("_", "-")
  expect run_command("--order {options.order.name} --ranges {ranges}", input)
    == match model.run(input, options) {
      :printed(output) => prints(output)
      :malformed(line_number) => refuses(1, "malformed: line {line_number}")
      :conflict(line_number) => refuses(4, "conflict: line {line_number}")
      :unknown_target(line_number) => refuses(4, "unknown target: line {line_number}")
      :circular(names) => refuses(4, names.map(name => "circular: {name}").join("\n"))
    }
}

test "the whole result matches the model's" (
  seed: u64,
  count: books.LineCount,
  options: model.Options,
) with scenarios {
  var rng = random.new(seed)
  with_tool(() => {
    for worst in books.Worst.all {
      lines = books.random_book(edit rng, count, worst)
      check_against_model(books.written(edit rng, lines), options)
    }
  })
}

test "P13: just the model's entries are circular, among a few that refer to one another" (seed: u64)
    with scenarios {
  var rng = random.new(seed)
  input = books.tangled_book(edit rng)
  with_tool(() => check_against_model(input, model.Options {}))
}

test "P6: damaged input gives the model's index or failure" (edits: List<books.Edit>)
    with scenarios {
  var input = concat(["\u{feff}# é\r\nA\\>B @ k | 321–8\n", book])
  with_tool(() => {
    for change in edits {
      input = books.damaged(input, change)
      check_against_model(input, model.Options {})
    }
  })
}

// Edits that pile up soon hide behind the first malformed line, so here each stands alone.
test "P6: a book with one edit gives the model's index or failure" (
  seed: u64,
  worst: books.Worst,
  edits: List<(books.Removed, books.Insertion)>,
  options: model.Options,
) with scenarios {
  var rng = random.new(seed)
  lines = books.random_book(edit rng, 12, worst)
  input = books.written(edit rng, lines)
  with_tool(() => {
    for (removed, insertion) in edits {
      change = books.Edit { position: u16.wrap(rng.next()), removed, insertion }
      check_against_model(books.damaged(input, change), options)
    }
  })
}

test "P6: any bytes give the model's index or failure" (input: List<u8>) with scenarios {
  with_tool(() => check_against_model(input, model.Options {}))
}
