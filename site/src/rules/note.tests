import ./helpers { dots, glyphs, short_texts }

expect prepare("  It’s   me ").text == "It's me"
expect prepare("Bye... - Dad").text == "Bye... - Dad"

test "what the lessons can't braille is refused" {
  expect prepare(" ") fails Problem.empty
  expect prepare("Zoë") fails Problem.unknown('ë')
  for text in ["TVs", "OKay", "iOS", "McDONALD", "a PhDS"] {
    expect prepare(text) fails Problem.mixed_case
  }

  expect prepare("ZOË") fails Problem.unknown('Ë')
  expect prepare("what ?") fails Problem.loose_mark
  expect prepare("well-?") fails Problem.loose_mark
  expect prepare(".5") fails Problem.loose_mark
}

test "a note has up to 80 characters, and a word up to 28 cells with its signs" {
  expect prepare("{"a ".repeat(39)}ab").glyphs.size == 80
  expect prepare("{"a ".repeat(40)}a") fails Problem.too_long
  expect prepare("a".repeat(28)).glyphs.size == 28
  expect prepare("A{"a".repeat(27)}") fails Problem.long_word
  expect prepare("A".repeat(26)).glyphs.size == 26
  expect prepare("A".repeat(27)) fails Problem.long_word
}

test "a row is filled to its last cell before the next begins" {
  expect rows(glyphs("{"a".repeat(25)} bc")).size == 1
  expect rows(glyphs("{"a".repeat(25)} Bc"))[1][..4].map(spot => spot.cell)
    == [6, 12, 14, 0].map(dots)
}

test "the pair counts as two cells when a row is filled" {
  expect rows(glyphs("{"a".repeat(23)} OK")).size == 1
  expect rows(glyphs("{"a".repeat(24)} OK")).map(row => sketch(row))[1] == "##OK".pad_end(28)
}

test "the rows of any accepted note have all its cells, in order" (symbols: List<Symbol>) {
  line = prepare(symbols.map(symbol => symbol.print()).join("e")) catch _ { return }
  laid = rows(line.glyphs)
  expect laid.all(row => row.size == 28)
  written = line.glyphs.flat_map(glyph => glyph.cells()).filter(cell => cell != blank)
  expect laid.flat_map(row => row.map(spot => spot.cell)).filter(cell => cell != blank) == written
}

// A capital and a digit each take two cells.
table Start | print: Str | cells: Int {
  small     | "k"        | 1
  capital   | "K"        | 2
  digit     | "7"        | 2
}

type Rest = Int where 0 <= it <= 26

test "words are kept whole and a space apart, and go to a new row only if they must" (
  first: (Start, Rest),
  others: List<(Start, Rest)>,
) {
  var typed = List<Text>(), expected = List<Text>()
  for (start, rest) in [first] + others {
    typed.push("{start.print}{"x".repeat(rest)}")
    word = "{"#".repeat(start.cells - 1)}{typed[typed.size - 1]}"
    if expected.last() is some(row) and "{row} {word}".size <= 28 {
      expected[expected.size - 1].add(" {word}")
    } else {
      expected.push(word)
    }
  }

  expect rows(glyphs(typed.join(" "))).map(row => sketch(row))
    == expected.map(row => row.pad_end(28))
}

// A row's print, with a # for each sign.
fn sketch(row: [Spot]) -> Text {
  row
    .map(spot => if spot.cell == blank {
      Text(" ")
    } else if spot.print == "" {
      Text("#")
    } else {
      spot.print
    })
    .join("")
}

fn brailled(text: Str) -> Text {
  prepare(text).glyphs.flat_map(glyph => glyph.cells()).map(cell => "{cell.unicode()}").join("")
}

// The cells of a short text, if each capital had a sign of its own.
fn with_single_signs(text: Str) -> Text {
  var cells = "", in_number = false
  for char in text.chars {
    cells.add(match char {
      'A' => "⠠⠁"
      'a' => if in_number { "⠰⠁" } else { "⠁" }
      '1' => if in_number { "⠁" } else { "⠼⠁" }
      'k' => "⠅"
      '.' => "⠲"
      '-' => "⠤"
      else => "\u{2800}"
    })

    in_number = char == '1' or (in_number and char == '.')
  }

  cells
}

fn has_loose_mark(text: Str) -> Bool { " {text}".contains(" .") or text.contains("-.") }

test "every short note with no capitals in a row is accepted, with one sign for each capital" {
  for text in short_texts().filter(text => not text.contains("AA") and not has_loose_mark(text)) {
    expect (text, brailled(text)) == (text, with_single_signs(text))
  }
}

test "capitals in a row have the pair, or are refused if their run of letters has a small one" {
  for text in short_texts().filter(text => text.contains("AA") and not has_loose_mark(text)) {
    runs = text.replace("1", " ").replace(".", " ").replace("-", " ")
    if runs.words().list().any(run => run.contains("AA") and run != run.upper_ascii()) {
      expect prepare(text) fails Problem.mixed_case
      continue
    }

    var expected = with_single_signs(text)
    for size in reverse 2..=5 {
      expected = expected.replace("⠠⠁".repeat(size), "P{"⠁".repeat(size)}")
    }

    expect (text, brailled(text)) == (text, expected.replace("P", "⠠⠠"))
  }
}
