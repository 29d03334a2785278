// Turns print into uncontracted braille, with the signs that a reader needs.
import ./cell { Cell }
import ./reader
import ./symbol { Digit, Symbol }

// The standard calls the letter sign the grade 1 indicator.
pub table Sign | pattern: Char | title: Str {
  capital      | '⠠'           | "capital sign"
  number       | '⠼'           | "number sign"
  letter       | '⠰'           | "letter sign"
}

pub fn Sign.cell(self) -> Cell { Cell.from_unicode(@pattern) }

pub fn Sign.from_cell(cell: Cell) -> Sign? { Sign.all.first_where(sign => sign.cell() == cell) }

// One print character as it's brailled: its own cell, after a sign if it needs one.
pub data Glyph { sign: Sign?, symbol: Symbol }

pub fn Glyph.cells(self) -> List<Cell> {
  if @sign is some(sign) { [sign.cell(), @symbol.cell()] } else { [@symbol.cell()] }
}

fn sign_before(symbol: Symbol, in_number: Bool) -> Sign? {
  match symbol {
    :capital(_) => Sign.capital
    :digit(_) if not in_number => Sign.number
    :small(_) if in_number and Digit.from_cell(symbol.cell()) is not none => Sign.letter
    else => none
  }
}

// A number runs on through periods and commas, as in 1,000.50.
pub table in_number_after(symbol: Symbol, in_number: Bool) -> Bool {
  :digit(_)                       | _    => true
  :mark(:period) or :mark(:comma) | true => true
  _                               | _    => false
}

// Someone who has only the cells reads just the symbols that were meant, and needs every sign.
pub spec fn is_signed(glyphs: [Glyph]) -> Bool {
  opaque

  reader.reads(glyphs.flat_map(glyph => glyph.cells()), glyphs.map(glyph => glyph.symbol), false)
}

pub fn translate(symbols: [Symbol], in_number: Bool = false) -> List<Glyph> {
  claim result.size == symbols.size
  claim every i, glyph in result { glyph.symbol == symbols[i] }

  // Someone who has only the cells reads just what was meant.
  claim reader.reads(result.flat_map(glyph => glyph.cells()), symbols, in_number)

  // Whatever the reader's model says, no capital or first digit can be taken for a small letter.
  claim every i, glyph in result {
    may_run_on = if i == 0 {
      in_number
    } else {
      symbols[i - 1] is :digit(_) | :mark(:period | :comma)
    }

    match symbols[i] {
      :capital(_) => glyph.sign == Sign.capital
      :digit(_) => may_run_on or glyph.sign == Sign.number
      else => true
    }
  }

  symbol = symbols.first() else return []
  glyph = Glyph { sign: sign_before(symbol, in_number), symbol }
  rest = translate(symbols[1..], in_number_after(symbol, in_number))
  proof glyph_reads_back(symbol, in_number)
  [glyph] + rest
}

proof fn glyph_reads_back(symbol: Symbol, in_number: Bool) {
  claim match sign_before(symbol, in_number) {
    some(sign) => reader.is_sign(sign.cell())
      and reader.after_sign(sign.cell(), symbol.cell()) == symbol
      and reader.alone(symbol.cell(), in_number) != symbol
    none => not reader.is_sign(symbol.cell()) and reader.alone(symbol.cell(), in_number) == symbol
  }
}
