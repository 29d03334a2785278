// Reads any cells back into print, by the page's rules for signs.
import ./braille { Glyph, Mode, Sign, mode_after }
import ./cell { Cell, blank }
import ./note { is_loose, prepare }
import ./reader
import ./sheet { Entry }
import ./symbol { Digit, Letter, Mark, Symbol }

// Why a cell is unread. A sign is waiting if it's at the very end, alone or in a pair.
pub type Reason = untaught | stray_sign(Sign) | waiting_sign(Sign) | loose_mark(Mark)

pub type Piece = character(Glyph) | unread(Cell, Reason) | row_end

pub fn Piece.entries(self) -> List<Entry> {
  match self {
    :character(glyph) => glyph.cells().map(cell => Entry.cell(cell))
    :unread(cell, _) => [Entry.cell(cell)]
    :row_end => [Entry.row_end]
  }
}

pub fn Piece.print(self) -> Text {
  match self {
    :character(glyph) => glyph.symbol.print()
    :unread(cell, _) => "{cell.unicode()}"
    :row_end => "\n"
  }
}

// What the piece acts as for those after it.
pub fn Piece.symbol(self) -> Symbol? {
  match self {
    :character(glyph) => glyph.symbol
    :unread(_, _) => none
    :row_end => Symbol.space
  }
}

pub fn plain_text(pieces: [Piece]) -> Text { pieces.map(piece => piece.print()).join("") }

// The same with one space between words, and none at either end.
pub fn words_of(pieces: [Piece]) -> Text { plain_text(pieces).words().list().join(" ") }

// The pieces that are wholly before the cursor.
pub fn before_cursor(pieces: [Piece], cursor: Int) -> [Piece] {
  var end = 0
  for at, piece in pieces {
    end += piece.entries().size
    if end > cursor { return pieces[..at] }
  }

  pieces
}

// The cell just before the cursor, if it's unread.
pub fn unread_at(pieces: [Piece], cursor: Int) -> (Cell, Reason)? {
  passed = before_cursor(pieces, cursor)
  :unread(cell, reason) = try passed.last() else return none
  if passed.sum(piece => piece.entries().size) == cursor { (cell, reason) } else { none }
}

// `previous` is the symbol before these entries, or none after an unread cell.
pub fn read_back(
  entries: [Entry],
  previous: Symbol? = Symbol.space,
  mode: Mode = :plain,
) -> List<Piece> {
  // Every cell is in one piece, in order, and so is either read or marked unread.
  claim result.flat_map(piece => piece.entries()) == entries

  // It's read exactly where a reader would read it, and as the same symbol.
  claim result.map(piece => piece.symbol()) == reader.reading(
    entries.map(entry => entry.as_cell()),
    reader.takes_punctuation(previous),
    mode,
  )

  first = entries.first() else return []
  piece = match first {
    :cell(cell) => read_cell(cell, entries[1..], previous, mode)
    :row_end => Piece.row_end
  }

  next = if piece is :character(glyph) {
    mode_after(glyph.sign, glyph.symbol, mode)
  } else {
    Mode.plain
  }

  [piece] + read_back(entries[piece.entries().size..], piece.symbol(), next)
}

// The cells of any note that the page accepts read back as exactly that note.
pub proof fn notes_read_back(typed: Str, entries: [Entry]) {
  claim if prepare(typed) returns line and read_back(entries) returns pieces {
    if entries.map(entry => entry.as_cell()) == line.glyphs.flat_map(glyph => glyph.cells()) {
      pieces.map(piece => piece.symbol()) == line.glyphs.map(glyph => some(glyph.symbol))
    }
  }

  if prepare(typed) returns line {
    cells = line.glyphs.flat_map(glyph => glyph.cells())
    reader.leaves_none_unread(cells, line.glyphs.map(glyph => glyph.symbol), false, :plain)
  }
}

fn read_cell(cell: Cell, rest: [Entry], previous: Symbol?, mode: Mode) -> Piece {
  if Sign.from_cell(cell) is some(single) {
    is_pair = single == :capital and rest.first() == Entry.cell(cell)
    sign = if is_pair { Sign.capital_pair } else { single }
    following = rest.get(sign.times - 1) else return :unread(cell, :waiting_sign(single))
    symbol = under_sign(sign, following.as_cell()) else return :unread(cell, :stray_sign(single))
    return :character(Glyph { sign, symbol })
  }

  symbol = unsigned(cell, mode) else return :unread(cell, :untaught)
  if symbol is :mark(mark) and previous is some(before) and is_loose(before, symbol) {
    return :unread(cell, :loose_mark(mark))
  }

  :character(Glyph { sign: none, symbol })
}

fn under_sign(sign: Sign, cell: Cell) -> Symbol? {
  match sign {
    :capital | :capital_pair => Symbol.capital(try Letter.from_cell(cell))
    :number => Symbol.digit(try Digit.from_cell(cell))
    :letter => Symbol.small(try Letter.from_cell(cell))
  }
}

fn unsigned(cell: Cell, mode: Mode) -> Symbol? {
  if cell == blank { return Symbol.space }
  if mode == :in_number and Digit.from_cell(cell) is some(digit) { return Symbol.digit(digit) }
  if Letter.from_cell(cell) is some(letter) {
    return if mode == :in_capitals { Symbol.capital(letter) } else { Symbol.small(letter) }
  }

  Symbol.mark(try Mark.from_cell(cell))
}
