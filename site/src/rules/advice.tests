import ./helpers { dots, glyphs }

fn on_misreading(text: Str, answer: Str) -> Text {
  glyph = glyphs(text).last() else panic("no text")
  symbol = glyphs(answer)[0].symbol
  for_reading(mistake.in_reading(glyph, symbol), glyph, symbol)
}

test on_misreading {
  "p", "q"  => "This is “p”, not “q”. It doesn't have dot 5."
  "f", "h"  => "This is “f”, not “h”. It's the same shape, turned top to bottom."
  "12", "b" => "This is “2”, not “b”. After a number sign, a to j are digits until the number ends."
  "B", "b"  => "This is “B”, not “b”. The dot 6 before it is the capital sign."
  "1b", "2" => "This is “b”, not “2”. The dots 5-6 before it are the letter sign, which ends a number."
  "b", "2"  => "This is “b”, not “2”. That would take the number sign before it."
  "b", "B"  => "This is “b”, not “B”. That would take the capital sign before it."
}

test "a late finger's advice names the dot that was late" {
  d = glyphs("d")[0]
  late = mistake.in_writing(d, dots(145), dots(14)).joined_by(dots(5)) else panic("not joined")
  expect for_writing(late, d).starts_with("You had the right dots, but dot 5 landed after")
}
