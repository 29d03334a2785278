// How a braille reader understands a run of cells. The page never runs this. It's what the
// translation is proved against, so it spells out the signs and their effects for itself.
import ./cell { Cell, blank }
import ./symbol { Digit, Letter, Mark, Symbol }

// Whether the cells are read as exactly these symbols, with no sign that could have been left out.
pub spec fn reads(cells: [Cell], symbols: [Symbol], in_number: Bool) -> Bool {
  symbol = symbols.first() else return cells.is_empty()
  first = cells.first() else return false
  goes_on = symbol is :digit(_) or (in_number and symbol is :mark(:period) | :mark(:comma))

  if is_sign(first) {
    cells.size >= 2
      and after_sign(first, cells[1]) == symbol
      and alone(cells[1], in_number) != symbol
      and reads(cells[2..], symbols[1..], goes_on)
  } else {
    alone(first, in_number) == symbol and reads(cells[1..], symbols[1..], goes_on)
  }
}

pub spec fn is_sign(cell: Cell) -> Bool { cell.unicode() is '⠠' | '⠼' | '⠰' }

pub spec fn after_sign(sign: Cell, cell: Cell) -> Symbol? {
  match sign.unicode() {
    '⠠' => Symbol.capital(try Letter.from_cell(cell))
    '⠼' => Symbol.digit(try Digit.from_cell(cell))
    else => Symbol.small(try Letter.from_cell(cell))
  }
}

pub spec fn alone(cell: Cell, in_number: Bool) -> Symbol? {
  if cell == blank { return Symbol.space }
  if in_number and Digit.from_cell(cell) is some(digit) { return Symbol.digit(digit) }
  if Letter.from_cell(cell) is some(letter) { return Symbol.small(letter) }
  Symbol.mark(try Mark.from_cell(cell))
}
