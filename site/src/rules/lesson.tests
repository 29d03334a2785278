import ./cell { blank }
import ./helpers { dots }
import ./symbol { Symbol, digits, marks, small_letters }

fn taught_in(symbol: Symbol) -> Lesson {
  match symbol {
    :small(letter) => Lesson.all[min(Int(letter) / 5, 4)]
    :capital(_) | :space => :capitals
    :digit(_) => :numbers
    :mark(_) => :punctuation
  }
}

fn symbols_in(lines: [Line]) -> List<Symbol> {
  lines.flat_map(line => line.glyphs.map(glyph => glyph.symbol))
}

fn cells_in(lines: [Line]) -> List<Cell> {
  lines.flat_map(line => line.glyphs.flat_map(glyph => glyph.cells()))
}

test "no lesson asks for what hasn't been taught" {
  for lesson in Lesson.all {
    used = symbols_in(lesson.lines() + [Line(lesson.opening)])
    expect used.filter(symbol => not lesson.includes(taught_in(symbol))) == []
  }
}

test "no lesson has a word in capitals" {
  for lesson in Lesson.all {
    for line in lesson.lines() + [Line(lesson.opening)] {
      expect line.glyphs.all(glyph => glyph.sign_count() <= 1)
    }
  }
}

test "the lesson that sets 8:15 says that its colon ends the number" {
  expect texts.of(:punctuation).has("At 8:15.")
  expect tip(:punctuation).contains("A colon ends a number")
}

test "the punctuation lesson sets 1,000 and 1.5 with one number sign, and says why" {
  expect tip(:punctuation).contains("A period or a comma inside a number doesn't end it")
  lines: List<(Text, List<Int>)> = [
    ("1,000 hugs!", [3456, 1, 2, 245, 245, 245, 0, 125, 136, 1245, 234, 235]),
    (
      "Only 1.5 miles.",
      [6, 135, 1345, 123, 13456, 0, 3456, 1, 256, 15, 0, 134, 24, 123, 15, 234, 256],
    ),
    ("At 8:15.", [6, 1, 2345, 0, 3456, 125, 25, 3456, 1, 15, 256]),
  ]

  for (text, cells) in lines {
    expect cells_in(Lesson.punctuation.lines().filter(line => line.text == text)) == cells.map(dots)
  }
}

test "where a word goes on past a number, a tip has said by then what that does to the signs" {
  var tips = ""
  for lesson in Lesson.all {
    tips.add(tip(lesson))
    for line in lesson.lines() + [Line(lesson.opening)] {
      for i, glyph in line.glyphs {
        if i == 0 or line.glyphs[i - 1].symbol is not :digit(_) { continue }
        goes_on = line.glyphs.get(i + 1)?.symbol is some(:digit(_) | :small(_))
        topic = match glyph.symbol {
          :mark(mark) if goes_on => mark.title
          :small(_) => "letter sign"
          else => continue
        }

        expect (line.text, topic, tips.contains(topic)) == (line.text, topic, true)
      }
    }
  }
}

test "every cell is shown in a warm-up before it's asked for" {
  var shown = Set.of([blank])
  for lesson in Lesson.all {
    for cell in cells_in([Line(lesson.opening)]) { _ = shown.add(cell) }
    expect cells_in(lesson.lines()).filter(cell => not shown.has(cell)) == []
  }
}

test "everything is practiced in the lesson that teaches it" {
  for symbol in small_letters + digits + marks {
    expect symbols_in(taught_in(symbol).lines()).has(symbol)
  }
}

test "a lesson has enough different lines for two rounds" {
  for lesson in Lesson.all { expect Set.of(texts.of(lesson)).size >= 2 * lesson.length }
}
