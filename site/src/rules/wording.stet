// How the page speaks of dots and cells.
import ./braille { Sign }
import ./cell { Cell, blank }
import ./symbol { Digit, Letter, Mark, Symbol }

// As in "dot 6" or "dots 1-4-5".
pub fn dot_list(cell: Cell) -> Text {
  numbers = cell.dots().map(dot => "{dot}")
  match numbers.size {
    0 => "no dots"
    1 => "dot {numbers[0]}"
    else => "dots {numbers.join("-")}"
  }
}

pub fn symbol_name(symbol: Symbol) -> Text {
  match symbol {
    :mark(mark) => "the {mark.title}"
    :space => "a space"
    else => "“{symbol.print()}”"
  }
}

// What the cell means, or else just its dots.
pub fn cell_name(cell: Cell, in_number: Bool = false) -> Text {
  if cell == blank { return symbol_name(:space) }
  if in_number and Digit.from_cell(cell) is some(digit) { return symbol_name(:digit(digit)) }
  if Letter.from_cell(cell) is some(letter) { return symbol_name(:small(letter)) }
  if Mark.from_cell(cell) is some(mark) { return symbol_name(:mark(mark)) }
  if Sign.all.first_where(it => it.cell() == cell) is some(sign) { return "the {sign.title}" }
  dot_list(cell)
}
