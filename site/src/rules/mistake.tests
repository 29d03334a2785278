import ./helpers { dots, glyphs }
import ./symbol { small_letters }

fn letter_pairs(kind: Kind) -> Text {
  var pairs = List<Text>()
  for i, first in small_letters {
    for second in small_letters[i..] {
      if compare(first.cell(), second.cell()) == kind { pairs.push(first.print() + second.print()) }
    }
  }

  pairs.join(" ")
}

test "the letters that reflect are the ones that braille teachers warn of" {
  expect letter_pairs(:mirror) == "df ei hj rw"
  expect letter_pairs(:upside_down) == "dj fh mu nz pv"
}

test "a reflection that's off by a dot or by a row isn't a mirror image" {
  expect compare(dots(145), dots(1234)) == :other
  expect compare(dots(145), dots(235)) == :other
  expect compare(dots(145), dots(256)) == :row_shift
}

fn chorded(text: Str, given: Int) -> Kind {
  glyph = glyphs(text).last() else panic("no text")
  in_writing(glyph, glyph.cells()[0], dots(given)).kind
}

test "going straight to a symbol is forgetting its sign" {
  expect chorded("3", 14) == :no_number_sign
  expect chorded("M", 134) == :no_capital_sign
  expect chorded("7a", 1) == :no_letter_sign
  expect chorded("3", 345) == :incomplete
}

test "a sign that isn't wanted is needless, unless its dots say more" {
  expect chorded("12", 3456) == :needless_sign
  expect chorded("m", 6) == :needless_sign
  expect chorded("v", 3456) == :mirror
}

fn misread(text: Str, answer: Str) -> Kind {
  in_reading(glyphs(text).last() else panic("no text"), glyphs(answer)[0].symbol).kind
}

test "a misreading is judged by the dots of the answer" {
  expect misread("e", "i") == :mirror
  expect misread("5", "9") == :mirror
  expect misread(".", "d") == :row_shift
  expect misread("q", "p") == :incomplete
}

test "the right dots with the wrong meaning are about a sign" {
  expect misread("12", "b") == :no_number_sign
  expect misread("B", "b") == :no_capital_sign
  expect misread("1b", "2") == :no_letter_sign
  expect misread("b", "2") == :needless_sign
  expect misread("b", "B") == :needless_sign
}
