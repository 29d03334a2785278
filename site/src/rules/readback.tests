import ./helpers { dots, entries }
import ./note { prepare }

fn text_of(script: Str) -> Text { plain_text(read_back(entries(script))) }

fn reasons(script: Str) -> List<Reason> {
  read_back(entries(script))
    .filter_map(piece => if piece is :unread(_, reason) { some(reason) } else { none })
}

test "signs are obeyed, whether or not they were needed" {
  (script, text) = each(
    ("", ""),
    ("6 125 24 _ 6 145 1 145 235 / 24 _ 1 134 _ 3456 1245 256", "Hi Dad!\ni am 7."),
    ("3456 1 256 15", "1.5"),
    ("3456 1 256 3456 15", "1.5"),
    ("3456 1245 56 1 134", "7am"),
    ("3456 1245 1 134", "71m"),
    ("3456 125 25 1 15", "8:ae"),
    ("3456 1 / 12", "1\nb"),
    ("3456 1 13 1", "1ka"),
    ("56 1346 _ 6 135 6 13", "x OK"),
    ("36 36 1 256 256", "--a.."),
  )
  expect text_of(script) == text and reasons(script) == []
}

test "an unread cell stands as its braille character, and ends a number" {
  (script, text, reason) = each(
    ("2346 _ 14 1 2345", "⠮ cat", Reason.untaught),
    ("3456 13", "⠼k", Reason.stray_sign(:number)),
    ("1 6 _ 12", "a⠠ b", Reason.stray_sign(:capital)),
    ("236 125 24 236", "⠦hi?", Reason.loose_mark(:question)),
    ("3456 1 12346 12", "1⠯b", Reason.untaught),
    ("6 / 1", "⠠\na", Reason.stray_sign(:capital)),
    ("6 6 6 1", "⠠A", Reason.stray_sign(:capital)),
    ("6 6 1 2346 12", "A⠮b", Reason.untaught),
    ("3456 3456 1", "⠼1", Reason.stray_sign(:number)),
    ("6 56 1", "⠠a", Reason.stray_sign(:capital)),
    ("3456 1 56 256 1", "1⠰.a", Reason.stray_sign(:letter)),
    ("1 / 256", "a\n⠲", Reason.loose_mark(:period)),
    ("1 36 3", "a-⠄", Reason.loose_mark(:apostrophe)),
    ("2346 256", "⠮.", Reason.untaught),
    ("1 3456", "a⠼", Reason.waiting_sign(:number)),
  )
  expect text_of(script) == text and reasons(script) == [reason]
}

test "two capital signs hold up to the first cell that isn't a letter, needed or not" {
  (script, text) = each(
    ("6 6 1", "A"),
    ("6 6 1 12 _ 14", "AB c"),
    ("6 6 1 12 / 14", "AB\nc"),
    ("6 6 1 12 3 234", "AB's"),
    ("6 6 1 12 36 14", "AB-c"),
    ("6 6 1 12 256 14", "AB.c"),
    ("6 6 1 12 3456 14 13", "AB3k"),
    ("6 6 1 12 56 14 145", "ABcd"),
    ("6 6 1 12 6 14 145", "ABCd"),
    ("6 6 1 12 6 6 14 145", "ABCD"),
    ("1 6 6 12 14", "aBC"),
    ("3456 1245 6 6 1 12", "7AB"),
  )
  expect text_of(script) == text and reasons(script) == []
}

test "two capital signs wait at the very end, and are otherwise unread without a letter" {
  (stray, waiting) = (Reason.stray_sign(:capital), Reason.waiting_sign(:capital))
  expect reasons("1 6 6") == [waiting, waiting]
  expect reasons("6 6 6") == [stray, waiting, waiting]
  for rest in ["_ 1", "/", "/ 1", "256", "3456 1"] {
    expect reasons("6 6 {rest}") == [stray, stray]
  }
}

test "a note reads back as its words, from its cells and from the rows of its pattern" (
  symbols: List<Symbol>,
) {
  // Whatever would have the note refused is left out.
  var typed = "a"
  for symbol in symbols {
    _ = prepare("{typed}{symbol.print()}") catch _ { continue }
    typed.add(symbol.print())
  }

  line = prepare(typed)
  cells = line.glyphs.flat_map(glyph => glyph.cells())
  expect plain_text(read_back(cells.map(cell => Entry.cell(cell)))) == line.text
  rows =
    note.rows(line.glyphs).flat_map(row => row.map(spot => Entry.cell(spot.cell)) + [Entry.row_end])
  expect plain_text(read_back(rows)).words().list().join(" ") == line.text
}

// A reader of braille characters, which shares none of the page's tables.
fn model(cells: [Char]) -> Text {
  letters = "⠁⠃⠉⠙⠑⠋⠛⠓⠊⠚⠅⠇⠍⠝⠕⠏⠟⠗⠎⠞⠥⠧⠺⠭⠽⠵".chars.list()
  marks = "⠲⠂⠖⠦⠄⠒⠤".chars.list()
  var text = "", in_number = false, in_capitals = false
  for at, cell in cells {
    next = letters.find(cells.get(at + 1) else ' ')
    if cell == '⠠' and cells.get(at + 1) == '⠠' and letters.has(cells.get(at + 2) else ' ') {
      continue
    }

    if not letters.has(cell) {
      in_capitals = cell == '⠠' and cells.get(at - 1) == '⠠' and next is not none
    }

    if next is some(place) and (cell is '⠠' | '⠰' or (cell == '⠼' and place < 10)) {
      in_number = cell == '⠼'
      continue
    }

    is_after_word = not text.is_empty() and text[text.size - 1] is not ' ' | '\n' | '-'
    if letters.find(cell) is some(place) {
      in_number = in_number and place < 10
      first = if in_capitals or cells.get(at - 1) == '⠠' { u8('A') } else { u8('a') }
      text.push(if in_number { "1234567890"[place] } else { first + u8(place) })
    } else if marks.find(cell) is some(place) and (is_after_word or cell == '⠤') {
      in_number = in_number and place < 2
      text.push(".,!?':-"[place])
    } else {
      in_number = false
      text.push_char(if cell == '\u{2800}' { ' ' } else { cell })
    }
  }

  text
}

fn expect_as_model(written: [Entry]) {
  pieces = read_back(written)
  expect pieces.flat_map(piece => piece.entries()) == written
  expect plain_text(pieces)
    == model(written.map(entry => if entry is :cell(cell) { cell.unicode() } else { '\n' }))
}

test "any entries are read as the model reads them" (written: List<Entry>) {
  expect_as_model(written)
}

test "every short run of signs, letters and breaks is read as the model reads it" {
  var runs: List<List<Entry>> = [[]]
  for _ in 0..5 {
    runs = runs.flat_map(run => entries("6 3456 56 1 256 /").map(entry => run + [entry]))
    for run in runs { expect_as_model(run) }
  }
}

test "every pair of cells is read as the model reads it, at the start, in a word and in a number" {
  cells =
    List.filled_by(64, bits => Entry.cell(Cell.from_unicode(Char(0x2800 + bits)))) + [Entry.row_end]
  before = entries(each("", "1", "3456 1", "6", "6 6 1"))
  for first in cells {
    for second in cells { expect_as_model(before + [first, second] + entries("12")) }
  }
}
