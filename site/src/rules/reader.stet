// How a braille reader understands a run of cells. The page never runs this. It's what the
// translation and the reading back are proved against, so it spells out the signs and their effects
// for itself.
import ./braille { Mode }
import ./cell { Cell, blank }
import ./symbol { Digit, Letter, Mark, Symbol }

// Whether the cells are read as exactly these symbols, with no sign that could have been left out.
pub spec fn reads(cells: [Cell], symbols: [Symbol], mode: Mode) -> Bool {
  symbol = symbols.first() else return cells.is_empty()
  signs = leading_signs(cells)
  own = cells.get(signs) else return false
  is_read = if signs == 0 {
    alone(own, mode) == symbol
  } else {
    after_sign(cells[0], own) == symbol and alone(own, mode) != symbol
  }

  // One capital sign would do, unless the next letter is a capital too.
  is_read
    and (signs < 2 or symbols.get(1) is some(:capital(_)))
    and reads(cells[signs + 1..], symbols[1..], next_mode(signs, symbol, mode))
}

// How many signs the first character would have. Only the capital sign comes in pairs.
pub spec fn leading_signs(cells: [Cell]) -> Int {
  first = cells.first() else return 0
  if not is_sign(first) { return 0 }
  if first.unicode() == '⠠' and cells.get(1) == first { 2 } else { 1 }
}

// Two capital signs hold up to the first cell that isn't a letter, and a sign isn't one.
pub spec fn next_mode(signs: Int, symbol: Symbol, mode: Mode) -> Mode {
  match symbol {
    :digit(_) => :in_number
    :mark(:period | :comma) if mode == :in_number => :in_number
    :capital(_) if signs != 1 => :in_capitals
    else => :plain
  }
}

pub spec fn is_sign(cell: Cell) -> Bool { cell.unicode() is '⠠' | '⠼' | '⠰' }

pub spec fn after_sign(sign: Cell, cell: Cell) -> Symbol? {
  match sign.unicode() {
    '⠠' => Symbol.capital(try Letter.from_cell(cell))
    '⠼' => Symbol.digit(try Digit.from_cell(cell))
    else => Symbol.small(try Letter.from_cell(cell))
  }
}

pub spec fn alone(cell: Cell, mode: Mode) -> Symbol? {
  if cell == blank { return Symbol.space }
  if mode == :in_number and Digit.from_cell(cell) is some(digit) { return Symbol.digit(digit) }
  if mode == :in_capitals and Letter.from_cell(cell) is some(big) { return Symbol.capital(big) }
  if Letter.from_cell(cell) is some(letter) { return Symbol.small(letter) }
  Symbol.mark(try Mark.from_cell(cell))
}

// What any cells say, with none for each that's unread. A sign is obeyed even if it wasn't needed.
pub spec fn reading(cells: [Cell], may_punctuate: Bool, mode: Mode) -> [Symbol?] {
  if cells.is_empty() { return [] }
  symbol = first_symbol(cells, may_punctuate, mode)
  signs = if symbol is none { 0 } else { leading_signs(cells) }
  next = if symbol is some(known) { next_mode(signs, known, mode) } else { Mode.plain }
  [symbol] + reading(cells[signs + 1..], takes_punctuation(symbol), next)
}

pub spec fn first_symbol(cells: [Cell], may_punctuate: Bool, mode: Mode) -> Symbol? {
  first = try cells.first()
  if is_sign(first) {
    return after_sign(first, try cells.get(leading_signs(cells)))
  }

  symbol = try alone(first, mode)
  if needs_word(symbol) and not may_punctuate { none } else { symbol }
}

pub spec fn takes_punctuation(symbol: Symbol?) -> Bool {
  symbol is not some(:space | :mark(:hyphen))
}

pub spec fn needs_word(symbol: Symbol) -> Bool { symbol is :mark(mark) and mark != :hyphen }

// No punctuation but a hyphen is at the start, or just after a space or a hyphen.
pub spec fn is_punctuated(symbols: [Symbol], may_punctuate: Bool) -> Bool {
  every i, symbol in symbols {
    if needs_word(symbol) {
      if i == 0 { may_punctuate } else { takes_punctuation(symbols[i - 1]) }
    }
  }
}

pub proof fn leaves_none_unread(cells: [Cell], symbols: [Symbol], may_punctuate: Bool, mode: Mode) {
  require reads(cells, symbols, mode) and is_punctuated(symbols, may_punctuate)
  claim reading(cells, may_punctuate, mode) == symbols.map(symbol => some(symbol))

  if symbols.first() is some(symbol) {
    signs = leading_signs(cells)
    next = next_mode(signs, symbol, mode)
    leaves_none_unread(cells[signs + 1..], symbols[1..], takes_punctuation(symbol), next)
  }
}
