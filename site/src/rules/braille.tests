import ./helpers { glyphs }

fn brailled(text: Str) -> Text {
  glyphs(text)
    .flat_map(glyph => glyph.cells())
    .map(cell => "{cell.unicode()}")
    .join("")
    .replace("\u{2800}", " ")
}

test "a capital that begins a word has one sign" { expect brailled("Hi, Dad") == "⠠⠓⠊⠂ ⠠⠙⠁⠙" }

expect print_of(glyphs("OK, 7am")) == "OK, 7am"

test "a run of two capitals or more has the pair, and a capital alone has one sign" {
  (text, cells) = each(
    ("OK", "⠠⠠⠕⠅"),
    ("I AM SO OK", "⠠⠊ ⠠⠠⠁⠍ ⠠⠠⠎⠕ ⠠⠠⠕⠅"),
    ("DON'T", "⠠⠠⠙⠕⠝⠄⠠⠞"),
    ("I'LL", "⠠⠊⠄⠠⠠⠇⠇"),
    ("TV's", "⠠⠠⠞⠧⠄⠎"),
    ("BYE-BYE", "⠠⠠⠃⠽⠑⠤⠠⠠⠃⠽⠑"),
    ("MP3s", "⠠⠠⠍⠏⠼⠉⠎"),
    ("7AM", "⠼⠛⠠⠠⠁⠍"),
    ("AB1CD", "⠠⠠⠁⠃⠼⠁⠠⠠⠉⠙"),
    ("I'M", "⠠⠊⠄⠠⠍"),
    ("U.S.", "⠠⠥⠲⠠⠎⠲"),
    ("McD", "⠠⠍⠉⠠⠙"),
  )
  expect brailled(text) == cells
}

test "one number sign covers a whole number, with its commas and its point" {
  expect brailled("12") == "⠼⠁⠃"
  expect brailled("1,000.50") == "⠼⠁⠂⠚⠚⠚⠲⠑⠚"
}

test "a space, a colon, a hyphen or a letter ends a number" {
  expect brailled("1 2") == "⠼⠁ ⠼⠃"
  expect brailled("7:30") == "⠼⠛⠒⠼⠉⠚"
  expect brailled("3-4") == "⠼⠉⠤⠼⠙"
  expect brailled("2x4") == "⠼⠃⠭⠼⠙"
}

test "a letter that would be read as a digit has the letter sign" {
  expect brailled("7am") == "⠼⠛⠰⠁⠍"
  expect brailled("4.b") == "⠼⠙⠲⠰⠃"
  expect brailled("7pm") == "⠼⠛⠏⠍"
  expect brailled("3B") == "⠼⠉⠠⠃"
}
