// A note in the learner's own words, and how it's set out for embossing.
import ./braille { Glyph }
import ./cell { Cell, blank }
import ./lesson { Line }
import ./reader
import ./symbol { Symbol, spells }

const longest_note = 80

// This many cells fit across a standard slate.
const slate_width = 28

pub type Problem = empty | too_long | unknown(Char) | all_capitals | loose_mark | long_word

pub fn Problem.message(self) -> Text {
  match self {
    :empty => "Type a few words first."
    :too_long => "Keep it to {longest_note} characters."
    :unknown(char) => "The lessons don't cover “{char}”. Use a to z, digits and . , ! ? ' : -"
    :all_capitals =>
      "Capitals in a row take a sign that the lessons don't cover. Capitalize only the first."
    :loose_mark =>
      "Put punctuation straight after a word. In front of one, it can mean something else."
    :long_word => "One word is too long for a row of {slate_width} cells."
  }
}

// Text that would take rules beyond the lessons is refused, so that it's never brailled wrongly.
pub fn prepare(typed: Str) -> Line {
  claim if succeeds {
    reader.is_punctuated(result.glyphs.map(glyph => glyph.symbol), false)
  }

  // Phones curl apostrophes as they're typed.
  straightened = typed.replace("’", "'")
  text = straightened.words().list().join(" ")
  if text.is_empty() { fail Problem.empty }
  if text.char_count() > longest_note { fail Problem.too_long }

  var previous = Symbol.space
  spec var seen = List<Symbol>()
  for char in text.chars {
    invariant spells(text, seen, _rest)
    invariant reader.is_punctuated(seen, false) and previous == (seen.last() else Symbol.space)

    symbol = Symbol.from_print("{char}") else fail Problem.unknown(char)
    if clash(previous, symbol) is some(problem) { fail problem }
    previous = symbol
    spec seen = seen + [symbol]
  }

  line = Line(text)
  if words(line.glyphs).any(word => word.size > slate_width) { fail Problem.long_word }
  line
}

table clash(previous: Symbol, symbol: Symbol) -> Problem? {
  :capital(_)              | :capital(_)    => Problem.all_capitals
  _                        | :mark(:hyphen) => none
  :space or :mark(:hyphen) | :mark(_)       => Problem.loose_mark
  _                        | _              => none
}

// Whether the symbol is punctuation that a note would refuse there.
pub fn is_loose(previous: Symbol, symbol: Symbol) -> Bool {
  clash(previous, symbol) == Problem.loose_mark
}

// A cell of the pattern, with its print to keep one's place by. A sign has no print.
pub data Spot { cell: Cell = blank, print: Text = "" }

fn spots(glyph: Glyph) -> List<Spot> {
  own = Spot { cell: glyph.symbol.cell(), print: glyph.symbol.print() }
  if glyph.sign is some(sign) { [Spot { cell: sign.cell() }, own] } else { [own] }
}

fn words(glyphs: [Glyph]) -> List<List<Spot>> {
  var found: List<List<Spot>> = [[]]
  for glyph in glyphs {
    if glyph.symbol == :space { found.push([]) } else { found[found.size - 1].append(spots(glyph)) }
  }

  found
}

// Breaks a prepared note between words, into rows that are filled out to the slate's width.
pub fn rows(glyphs: [Glyph]) -> List<List<Spot>> {
  var laid = List<List<Spot>>()
  for word in words(glyphs) {
    if laid.last() is some(row) and row.size + 1 + word.size <= slate_width {
      laid[laid.size - 1].append([Spot {}] + word)
    } else {
      laid.push(word)
    }
  }

  for edit row in laid { row.grow_by(slate_width - row.size, Spot {}) }
  laid
}

// A stylus punches from the back of the paper, where a row runs from right to left.
pub fn from_behind(row: [Spot]) -> List<Spot> {
  claim result.size == row.size
  claim every i, spot in row { result[row.size - 1 - i].cell.mirrored() == spot.cell }

  row.reversed().map(spot => Spot { ..spot, cell: spot.cell.mirrored() })
}
