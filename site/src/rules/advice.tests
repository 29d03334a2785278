import ./attempt { Stroke }
import ./helpers { dots, glyphs, short_texts }
import ./lesson { Lesson }
import ./note { prepare }
import ./readback { read_back }
import ./sheet { Entry }

fn on_misreading(text: Str, answer: Str) -> Text {
  glyph = glyphs(text).last() else panic("no text")
  symbol = glyphs(answer)[0].symbol
  for_reading(mistake.in_reading(glyph, symbol), glyph, symbol)
}

test on_misreading {
  "p", "q"  => "This is “p”, not “q”. It doesn't have dot 5."
  "f", "h"  => "This is “f”, not “h”. It's the same shape, turned top to bottom."
  "12", "b" => "This is “2”, not “b”. After a number sign, a to j are digits until the number ends."
  "B", "b"  => "This is “B”, not “b”. The dot 6 before it is the capital sign."
  "1b", "2" => "This is “b”, not “2”. The dots 5-6 before it are the letter sign, which ends a number."
  "b", "2"  => "This is “b”, not “2”. That would take the number sign before it."
  "b", "B"  => "This is “b”, not “B”. That would take the capital sign before it."
}

// The line after these cells have been chorded, each on the heels of the one before.
fn after_cells(line: [Glyph], cells: [Cell]) -> Attempt {
  var attempt = Attempt(line)
  for cell in cells { _ = attempt.write(Stroke { cell, is_on_heels: true }) }
  attempt
}

fn advice_on(attempt: Attempt) -> Text { for_attempt(attempt) else panic("there was no mistake") }

test "a late finger's advice names the dot that was late" {
  late = after_cells(glyphs("d"), [dots(14), dots(5)])
  expect advice_on(late).starts_with("You had the right dots, but dot 5 landed after")
}

// The coach's first sentence, if a sign is chorded in place of the text's last cell.
fn on_extra_sign(text: Str, sign: Int) -> Text {
  cells = glyphs(text).flat_map(glyph => glyph.cells())
  advice_on(after_cells(glyphs(text), cells[..cells.size - 1] + [dots(sign)])).cut('.').0
}

test on_extra_sign {
  "1.5", 3456  => "A period doesn't end a number, so the first number sign still holds"
  "1,0", 3456  => "A comma doesn't end a number, so the first number sign still holds"
  "1,00", 3456 => "There's no call for the number sign here"
  "1.5", 6     => "There's no call for the capital sign here"
  "a.5", 3456  => "There's no call for the number sign here"
  "8:1", 3456  => "There's no call for the number sign here"
  "1.m", 3456  => "There's no call for the number sign here"
  "OK", 6      => "The two capital signs still hold"
  "OK", 3456   => "There's no call for the number sign here"
  "I'M", 6     => "There's no call for the capital sign here"
}

test "a second number sign is a sign too many, whichever digit is due" {
  for digit in 0..=9 {
    glyph = glyphs("1.{digit}")[2]
    expect mistake.in_writing(glyph, glyph.symbol.cell(), dots(3456)).kind == :needless_sign
  }
}

test "leaving out a sign of the pair is forgetting it, whichever letter is due" {
  for letter in "ABCDEFGHIJKLMNOPQRSTUVWXYZ".chars {
    line = glyphs("{letter}K")
    attempt = after_cells(line, [line[0].symbol.cell()])
    expect attempt.latest_slip?.kind is some(:no_capital_sign)
    expect advice_on(attempt).starts_with("A word in capitals takes two")
  }
}

// The name that the coach gives to a reading, if it gives one.
fn reading_in(advice: Str) -> Str? { (try advice.cut_text("reads as ").1).cut_text(" and not ").0 }

test "in every lesson and short note, a cell reads as it would on a sheet with those before it" {
  var lines = Lesson.messages.lines_so_far()
  for text in short_texts() {
    lines.push(prepare(text) catch _ { continue })
  }

  for line in lines {
    for at, glyph in line.glyphs {
      if glyph.sign_count() != 1 { continue }
      cells = line.glyphs[..at].flat_map(it => it.cells()) + [glyph.symbol.cell()]
      shown = read_back(cells.map(cell => Entry.cell(cell)))[at].print()
      said = advice_on(after_cells(line.glyphs, cells))
      expect (line.text, reading_in(said) else "nothing") == (line.text, "“{shown}”")
    }
  }
}
