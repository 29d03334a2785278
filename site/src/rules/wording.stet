// How the page speaks of dots and cells.
import ./braille { Sign }
import ./cell { Cell, blank }
import ./mistake { Slip }
import ./symbol { Digit, Letter, Mark, Symbol }

// As in "dot 6" or "dots 1-4-5".
pub fn dot_list(cell: Cell) -> Text {
  numbers = cell.dots().map(dot => "{dot}")
  match numbers.size {
    0 => "no dots"
    1 => "dot {numbers[0]}"
    else => "dots {numbers.join("-")}"
  }
}

pub fn symbol_name(symbol: Symbol) -> Text {
  match symbol {
    :mark(mark) => "the {mark.title}"
    :space => "a space"
    else => "“{symbol.print()}”"
  }
}

// What the cell means, or else just its dots.
pub fn cell_name(cell: Cell) -> Text {
  if cell == blank { return symbol_name(:space) }
  if Letter.from_cell(cell) is some(letter) { return symbol_name(:small(letter)) }
  if Mark.from_cell(cell) is some(mark) { return symbol_name(:mark(mark)) }
  if Sign.from_cell(cell) is some(sign) { return "the {sign.title}" }
  dot_list(cell)
}

// The same, except that a to j go by their digits where a digit is due.
pub fn cell_name_at(cell: Cell, due: Symbol) -> Text {
  if due is :digit(_) and Digit.from_cell(cell) is some(digit) { return symbol_name(:digit(digit)) }
  cell_name(cell)
}

// What there is to practice after this slip. It names both cells only if they look alike.
pub fn trouble_name(slip: Slip) -> Text {
  match slip.kind {
    :mirror | :upside_down | :row_shift =>
      "telling {cell_name(slip.wanted)} from {cell_name(slip.given)}"
    :late_finger => "the timing of {cell_name(slip.wanted)}"
    else => "another go at {cell_name(slip.wanted)}"
  }
}
