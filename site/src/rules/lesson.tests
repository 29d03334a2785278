import ./cell { blank }
import ./symbol { Symbol, digits, marks, small_letters }

fn taught_in(symbol: Symbol) -> Lesson {
  match symbol {
    :small(letter) => Lesson.all[min(Int(letter) / 5, 4)]
    :capital(_) | :space => :capitals
    :digit(_) => :numbers
    :mark(_) => :punctuation
  }
}

fn symbols_in(lines: [Line]) -> List<Symbol> {
  lines.flat_map(line => line.glyphs.map(glyph => glyph.symbol))
}

fn cells_in(lines: [Line]) -> List<Cell> {
  lines.flat_map(line => line.glyphs.flat_map(glyph => glyph.cells()))
}

test "no lesson asks for what hasn't been taught" {
  for lesson in Lesson.all {
    used = symbols_in(lesson.lines() + [Line(lesson.opening)])
    expect used.filter(symbol => not lesson.includes(taught_in(symbol))) == []
  }
}

test "the lesson that sets 8:15 says that its colon ends the number" {
  expect texts.of(:punctuation).has("At 8:15.")
  expect tip(:punctuation).contains("A colon ends a number")
}

test "where a word goes on past a number, a tip has said by then what that does to the signs" {
  var tips = ""
  for lesson in Lesson.all {
    tips.add(tip(lesson))
    for line in lesson.lines() + [Line(lesson.opening)] {
      for i, glyph in line.glyphs {
        if i == 0 or line.glyphs[i - 1].symbol is not :digit(_) { continue }
        goes_on = line.glyphs.get(i + 1)?.symbol is some(:digit(_) | :small(_))
        topic = match glyph.symbol {
          :mark(mark) if goes_on => mark.title
          :small(_) => "letter sign"
          else => continue
        }

        expect (line.text, topic, tips.contains(topic)) == (line.text, topic, true)
      }
    }
  }
}

test "every cell is shown in a warm-up before it's asked for" {
  var shown = Set.of([blank])
  for lesson in Lesson.all {
    for cell in cells_in([Line(lesson.opening)]) { _ = shown.add(cell) }
    expect cells_in(lesson.lines()).filter(cell => not shown.has(cell)) == []
  }
}

test "everything is practiced in the lesson that teaches it" {
  for symbol in small_letters + digits + marks {
    expect symbols_in(taught_in(symbol).lines()).has(symbol)
  }
}

test "a lesson has enough different lines for two rounds" {
  for lesson in Lesson.all { expect Set.of(texts.of(lesson)).size >= 2 * lesson.length }
}
