// A note in the learner's own words, and how it's set out for embossing.
import ./braille { Glyph }
import ./cell { Cell, blank }
import ./lesson { Line }
import ./reader
import ./symbol { Symbol, spells }

const longest_note = 80

// This many cells fit across a standard slate.
const slate_width = 28

pub type Problem = empty | too_long | unknown(Char) | mixed_case | loose_mark | long_word

pub fn Problem.message(self) -> Text {
  match self {
    :empty => "Type a few words first."
    :too_long => "Keep it to {longest_note} characters."
    :unknown(char) => "The lessons don't cover “{char}”. Use a to z, digits and . , ! ? ' : -"
    :mixed_case => "A note has no rule for capitals in a row that touch a small letter, as in “TVs” or “iOS”. Put the whole word in capitals, or only its first letter."
    :loose_mark =>
      "Put punctuation straight after a word. In front of one, it can mean something else."
    :long_word => "One word is too long for a row of {slate_width} cells."
  }
}

// Text that would take rules that the page doesn't have is refused, so that it's never brailled
// wrongly.
pub fn prepare(typed: Str) -> Line {
  claim if succeeds {
    reader.is_punctuated(result.glyphs.map(glyph => glyph.symbol), false)
  }

  claim if succeeds {
    has_whole_words_in_capitals(result.glyphs.map(glyph => glyph.symbol))
  }

  // Phones curl apostrophes as they're typed.
  straightened = typed.replace("’", "'")
  text = straightened.words().list().join(" ")
  if text.is_empty() { fail Problem.empty }
  if text.char_count() > longest_note { fail Problem.too_long }

  var earlier = Symbol.space, previous = Symbol.space
  spec var seen = List<Symbol>()
  for char in text.chars {
    invariant spells(text, seen, _rest)
    invariant reader.is_punctuated(seen, false) and previous == (seen.last() else Symbol.space)
    invariant has_whole_words_in_capitals(seen)
    invariant earlier == (seen.get(seen.size - 2) else Symbol.space)

    symbol = Symbol.from_print("{char}") else fail Problem.unknown(char)
    if mixes_case(earlier, previous, symbol) { fail Problem.mixed_case }
    if is_loose(previous, symbol) { fail Problem.loose_mark }
    (earlier, previous) = (previous, symbol)
    spec seen = seen + [symbol]
  }

  line = Line(text)
  if words(line.glyphs).any(word => word.size > slate_width) { fail Problem.long_word }
  line
}

// No two capitals in a row have a small letter on either side of them.
spec fn has_whole_words_in_capitals(symbols: [Symbol]) -> Bool {
  every i in 1..symbols.size {
    if symbols[i - 1] is :capital(_) and symbols[i] is :capital(_) {
      symbols.get(i - 2) is not some(:small(_)) and symbols.get(i + 1) is not some(:small(_))
    }
  }
}

table mixes_case(first: Symbol, second: Symbol, third: Symbol) -> Bool {
  :capital(_) | :capital(_) | :small(_)   => true
  :small(_)   | :capital(_) | :capital(_) => true
  _           | _           | _           => false
}

// Whether the symbol is punctuation that a note would refuse there.
pub table is_loose(previous: Symbol, symbol: Symbol) -> Bool {
  _                        | :mark(:hyphen) => false
  :space or :mark(:hyphen) | :mark(_)       => true
  _                        | _              => false
}

// A cell of the pattern, with its print to keep one's place by. A sign has no print.
pub data Spot { cell: Cell = blank, print: Text = "" }

fn spots(glyph: Glyph) -> List<Spot> {
  var found = glyph.cells().map(cell => Spot { cell })
  found[glyph.sign_count()].print = glyph.symbol.print()
  found
}

fn words(glyphs: [Glyph]) -> List<List<Spot>> {
  var found: List<List<Spot>> = [[]]
  for glyph in glyphs {
    if glyph.symbol == :space { found.push([]) } else { found[found.size - 1].append(spots(glyph)) }
  }

  found
}

// Breaks a prepared note between words, into rows that are filled out to the slate's width.
pub fn rows(glyphs: [Glyph]) -> List<List<Spot>> {
  var laid = List<List<Spot>>()
  for word in words(glyphs) {
    if laid.last() is some(row) and row.size + 1 + word.size <= slate_width {
      laid[laid.size - 1].append([Spot {}] + word)
    } else {
      laid.push(word)
    }
  }

  for edit row in laid { row.grow_by(slate_width - row.size, Spot {}) }
  laid
}

// A stylus punches from the back of the paper, where a row runs from right to left.
pub fn from_behind(row: [Spot]) -> List<Spot> {
  claim result.size == row.size
  claim every i, spot in row { result[row.size - 1 - i].cell.mirrored() == spot.cell }

  row.reversed().map(spot => Spot { ..spot, cell: spot.cell.mirrored() })
}
