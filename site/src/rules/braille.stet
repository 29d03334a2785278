// Turns print into uncontracted braille, with the signs that a reader needs.
import ./cell { Cell }
import ./reader
import ./symbol { Digit, Symbol }

// A sign is one cell, written `times` times. The standard calls the letter sign the grade 1
// indicator, and the pair the capitalized word indicator.
pub table Sign | pattern: Char | times: Int | title: Str {
  capital      | '⠠'           | 1          | "capital sign"
  number       | '⠼'           | 1          | "number sign"
  letter       | '⠰'           | 1          | "letter sign"
  capital_pair | '⠠'           | 2          | "two capital signs"
}

pub const single_signs: List<Sign> = Sign.all.filter(sign => sign.times == 1)

pub fn Sign.cell(self) -> Cell { Cell.from_unicode(@pattern) }

pub fn Sign.from_cell(cell: Cell) -> Sign? { single_signs.first_where(sign => sign.cell() == cell) }

// One print character as it's brailled: its own cell, after a sign if it needs one.
pub data Glyph { sign: Sign?, symbol: Symbol }

pub fn Glyph.cells(self) -> List<Cell> {
  match @sign {
    none => [@symbol.cell()]
    some(sign) if sign.times == 1 => [sign.cell(), @symbol.cell()]
    some(sign) => [sign.cell(), sign.cell(), @symbol.cell()]
  }
}

// How many of its cells come before its own.
pub fn Glyph.sign_count(self) -> Int { @sign?.times else 0 }

pub fn print_of(glyphs: [Glyph]) -> Text { glyphs.map(glyph => glyph.symbol.print()).join("") }

// What an earlier sign still does to a letter's cell.
pub type Mode = plain | in_number | in_capitals

fn sign_before(symbol: Symbol, next: Symbol?, mode: Mode) -> Sign? {
  match symbol {
    :capital(_) if mode == :in_capitals => none
    :capital(_) => if next is some(:capital(_)) { Sign.capital_pair } else { Sign.capital }
    // A note that would need this is refused before it's translated.
    :small(_) if mode == :in_capitals => panic("there's no sign to end a word's capitals")
    :digit(_) if mode != :in_number => Sign.number
    :small(_) if mode == :in_number and Digit.from_cell(symbol.cell()) is not none => Sign.letter
    else => none
  }
}

// A number runs on through periods and commas, as in 1,000.50. Capitals run on only through letters
// that have no sign of their own.
pub table mode_after(sign: Sign?, symbol: Symbol, mode: Mode) -> Mode {
  _                   | :digit(_)                       | _            => :in_number
  _                   | :mark(:period) or :mark(:comma) | :in_number   => :in_number
  some(:capital_pair) | _                               | _            => :in_capitals
  none                | :capital(_)                     | :in_capitals => :in_capitals
  _                   | _                               | _            => :plain
}

// Someone who has only the cells reads just the symbols that were meant, and needs every sign.
pub spec fn is_signed(glyphs: [Glyph]) -> Bool {
  opaque

  reader.reads(glyphs.flat_map(glyph => glyph.cells()), glyphs.map(glyph => glyph.symbol), :plain)
}

pub fn translate(symbols: [Symbol], mode: Mode = :plain) -> List<Glyph> {
  claim result.size == symbols.size
  claim every i, glyph in result { glyph.symbol == symbols[i] }

  // Someone who has only the cells reads just what was meant.
  claim reader.reads(result.flat_map(glyph => glyph.cells()), symbols, mode)

  // Whatever the reader's model says, no capital or first digit can be taken for a small letter.
  // Capitals in a row have the pair before the first and no other sign, and one alone has one sign.
  claim every i, glyph in result {
    may_run_on = if i == 0 {
      mode == :in_number
    } else {
      symbols[i - 1] is :digit(_) | :mark(:period | :comma)
    }

    follows_capital = if i == 0 { mode == :in_capitals } else { symbols[i - 1] is :capital(_) }

    match symbols[i] {
      :capital(_) if follows_capital => glyph.sign is none
      :capital(_) if symbols.get(i + 1) is some(:capital(_)) => glyph.sign == Sign.capital_pair
      :capital(_) => glyph.sign == Sign.capital
      :digit(_) => may_run_on or glyph.sign == Sign.number
      else => true
    }
  }

  symbol = symbols.first() else return []
  glyph = Glyph { sign: sign_before(symbol, symbols.get(1), mode), symbol }
  rest = translate(symbols[1..], mode_after(glyph.sign, symbol, mode))
  proof glyph_reads_back(symbol, symbols.get(1), mode)
  [glyph] + rest
}

proof fn glyph_reads_back(symbol: Symbol, next: Symbol?, mode: Mode) {
  require not (symbol is :small(_) and mode == :in_capitals)
  claim match sign_before(symbol, next, mode) {
    some(sign) => reader.is_sign(sign.cell())
      and reader.after_sign(sign.cell(), symbol.cell()) == symbol
      and reader.alone(symbol.cell(), mode) != symbol
    none => not reader.is_sign(symbol.cell()) and reader.alone(symbol.cell(), mode) == symbol
  }
}
