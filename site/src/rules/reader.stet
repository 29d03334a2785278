// How a braille reader understands a run of cells. The page never runs this. It's what the
// translation and the reading back are proved against, so it spells out the signs and their effects
// for itself.
import ./cell { Cell, blank }
import ./symbol { Digit, Letter, Mark, Symbol }

// Whether the cells are read as exactly these symbols, with no sign that could have been left out.
pub spec fn reads(cells: [Cell], symbols: [Symbol], in_number: Bool) -> Bool {
  symbol = symbols.first() else return cells.is_empty()
  first = cells.first() else return false
  goes_on = symbol is :digit(_) or (in_number and symbol is :mark(:period) | :mark(:comma))

  if is_sign(first) {
    cells.size >= 2
      and after_sign(first, cells[1]) == symbol
      and alone(cells[1], in_number) != symbol
      and reads(cells[2..], symbols[1..], goes_on)
  } else {
    alone(first, in_number) == symbol and reads(cells[1..], symbols[1..], goes_on)
  }
}

pub spec fn is_sign(cell: Cell) -> Bool { cell.unicode() is '⠠' | '⠼' | '⠰' }

pub spec fn after_sign(sign: Cell, cell: Cell) -> Symbol? {
  match sign.unicode() {
    '⠠' => Symbol.capital(try Letter.from_cell(cell))
    '⠼' => Symbol.digit(try Digit.from_cell(cell))
    else => Symbol.small(try Letter.from_cell(cell))
  }
}

pub spec fn alone(cell: Cell, in_number: Bool) -> Symbol? {
  if cell == blank { return Symbol.space }
  if in_number and Digit.from_cell(cell) is some(digit) { return Symbol.digit(digit) }
  if Letter.from_cell(cell) is some(letter) { return Symbol.small(letter) }
  Symbol.mark(try Mark.from_cell(cell))
}

// What any cells say, with none for each that's unread. A sign is obeyed even if it wasn't needed.
pub spec fn reading(cells: [Cell], may_punctuate: Bool, in_number: Bool) -> [Symbol?] {
  if cells.is_empty() { return [] }
  symbol = first_symbol(cells, may_punctuate, in_number)
  size = if is_sign(cells[0]) and symbol is not none { 2 } else { 1 }
  goes_on = symbol is some(:digit(_)) or (in_number and symbol is some(:mark(:period | :comma)))
  [symbol] + reading(cells[size..], takes_punctuation(symbol), goes_on)
}

pub spec fn first_symbol(cells: [Cell], may_punctuate: Bool, in_number: Bool) -> Symbol? {
  first = try cells.first()
  if is_sign(first) { return after_sign(first, try cells.get(1)) }
  symbol = try alone(first, in_number)
  if needs_word(symbol) and not may_punctuate { none } else { symbol }
}

pub spec fn takes_punctuation(symbol: Symbol?) -> Bool {
  symbol is not some(:space | :mark(:hyphen))
}

pub spec fn needs_word(symbol: Symbol) -> Bool { symbol is :mark(mark) and mark != :hyphen }

// No punctuation but a hyphen is at the start, or just after a space or a hyphen.
pub spec fn is_punctuated(symbols: [Symbol], may_punctuate: Bool) -> Bool {
  every i, symbol in symbols {
    if needs_word(symbol) {
      if i == 0 { may_punctuate } else { takes_punctuation(symbols[i - 1]) }
    }
  }
}

pub proof fn leaves_none_unread(
  cells: [Cell],
  symbols: [Symbol],
  may_punctuate: Bool,
  in_number: Bool,
) {
  require reads(cells, symbols, in_number) and is_punctuated(symbols, may_punctuate)
  claim reading(cells, may_punctuate, in_number) == symbols.map(symbol => some(symbol))

  if symbols.first() is some(symbol) {
    goes_on = symbol is :digit(_) or (in_number and symbol is :mark(:period) | :mark(:comma))
    size = if is_sign(cells[0]) { 2 } else { 1 }
    leaves_none_unread(cells[size..], symbols[1..], takes_punctuation(symbol), goes_on)
  }
}
