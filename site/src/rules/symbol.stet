// The print characters that the lessons cover, and their cells in Unified English Braille.
import ./cell { Cell, blank }

pub table Letter | pattern: Char {
  a              | '⠁'
  b              | '⠃'
  c              | '⠉'
  d              | '⠙'
  e              | '⠑'
  f              | '⠋'
  g              | '⠛'
  h              | '⠓'
  i              | '⠊'
  j              | '⠚'
  k              | '⠅'
  l              | '⠇'
  m              | '⠍'
  n              | '⠝'
  o              | '⠕'
  p              | '⠏'
  q              | '⠟'
  r              | '⠗'
  s              | '⠎'
  t              | '⠞'
  u              | '⠥'
  v              | '⠧'
  w              | '⠺'
  x              | '⠭'
  y              | '⠽'
  z              | '⠵'
}

pub table Digit | print: Str | letter: Letter {
  one           | "1"        | :a
  two           | "2"        | :b
  three         | "3"        | :c
  four          | "4"        | :d
  five          | "5"        | :e
  six           | "6"        | :f
  seven         | "7"        | :g
  eight         | "8"        | :h
  nine          | "9"        | :i
  zero          | "0"        | :j
}

pub table Mark | print: Str | pattern: Char | title: Str {
  period       | "."        | '⠲'           | "period"
  comma        | ","        | '⠂'           | "comma"
  exclamation  | "!"        | '⠖'           | "exclamation mark"
  question     | "?"        | '⠦'           | "question mark"
  apostrophe   | "'"        | '⠄'           | "apostrophe"
  colon        | ":"        | '⠒'           | "colon"
  hyphen       | "-"        | '⠤'           | "hyphen"
}

pub type Symbol = small(Letter) | capital(Letter) | digit(Digit) | mark(Mark) | space

pub const small_letters: List<Symbol> = Letter.all.map(letter => Symbol.small(letter))
pub const digits: List<Symbol> = Digit.all.map(digit => Symbol.digit(digit))
pub const marks: List<Symbol> = Mark.all.map(mark => Symbol.mark(mark))
const capitals: List<Symbol> = Letter.all.map(letter => Symbol.capital(letter))
const all_symbols: List<Symbol> = small_letters + capitals + digits + marks + [Symbol.space]

pub fn Symbol.cell(self) -> Cell {
  match self {
    :small(letter) | :capital(letter) => Cell.from_unicode(letter.pattern)
    :digit(digit) => Cell.from_unicode(digit.letter.pattern)
    :mark(mark) => Cell.from_unicode(mark.pattern)
    :space => blank
  }
}

pub fn Symbol.print(self) -> Text {
  match self {
    :small(letter) => letter.name
    :capital(letter) => letter.name.upper_ascii()
    :digit(digit) => digit.print
    :mark(mark) => mark.print
    :space => " "
  }
}

pub fn Symbol.from_print(print: Str) -> Symbol? {
  all_symbols.first_where(symbol => symbol.print() == print)
}

// Whether the text has a character for each of these symbols, and then the rest.
pub spec fn spells(text: Str, symbols: [Symbol], rest: Str) -> Bool {
  chars = text.chars.list()
  chars.size >= symbols.size
    and chars[symbols.size..] == rest.chars.list()
    and every i, symbol in symbols { Symbol.from_print("{chars[i]}") == symbol }
}

// This is none if the text has a character that the lessons don't cover.
pub fn parse(text: Str) -> List<Symbol>? {
  claim if result is some(symbols) { spells(text, symbols, "") }

  var symbols = List<Symbol>()
  for char in text.chars {
    invariant spells(text, symbols, _rest)

    symbols.push(try Symbol.from_print("{char}"))
  }

  symbols
}

pub fn Letter.from_cell(cell: Cell) -> Letter? {
  Letter.all.first_where(letter => Symbol.small(letter).cell() == cell)
}

pub fn Digit.from_cell(cell: Cell) -> Digit? {
  Digit.all.first_where(digit => Symbol.digit(digit).cell() == cell)
}

pub fn Mark.from_cell(cell: Cell) -> Mark? {
  Mark.all.first_where(mark => Symbol.mark(mark).cell() == cell)
}
