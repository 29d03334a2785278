// Names a mistake by comparing the dots that were wanted with the dots that were given.
import json { Json }
import ./braille { Glyph, Sign }
import ./cell { Cell, all_dots, blank }
import ./symbol { Symbol }

pub table Kind    | title: Str {
  mirror          | "Mirror image"
  upside_down     | "Upside down"
  row_shift       | "Row shift"
  incomplete      | "Incomplete cell"
  late_finger     | "Late finger"
  extra_dots      | "Extra dots"
  no_number_sign  | "Forgotten number sign"
  no_capital_sign | "Forgotten capital sign"
  no_letter_sign  | "Forgotten letter sign"
  needless_sign   | "A sign too many"
  spacing         | "Spacing"
  other           | "Different cell"
}

pub Kind is Json

pub type Slip { pub readonly wanted: Cell, pub readonly given: Cell, pub readonly kind: Kind }
  // A mistake is called a mirror image only when the dots reflect exactly.
  claim if @kind == :mirror { @wanted != @given and reflects(@wanted, @given) }

pub Slip is Json

// Dots 1, 2 and 3 face dots 4, 5 and 6 across the middle of the cell. Only claims use this.
fn reflects(a: Cell, b: Cell) -> Bool {
  every left in 1..=3 {
    a.has(left) == b.has(left + 3) and a.has(left + 3) == b.has(left)
  }
}

// Columns and rows count from 0. There are no dots above or below the cell.
spec fn is_raised(cell: Cell, column: Int, row: Int) -> Bool {
  0 <= column <= 1 and 0 <= row <= 2 and cell.has(3 * column + row + 1)
}

// Every dot of `high` is in `low`, in the same column and `rows` further down, and nothing else is.
spec fn slides(high: Cell, low: Cell, rows: Int) -> Bool {
  every column in 0..=1 {
    every row in -2..=2 {
      is_raised(high, column, row) == is_raised(low, column, row + rows)
    }
  }
}

spec fn is_shifted(a: Cell, b: Cell) -> Bool {
  slides(a, b, 1) or slides(a, b, 2) or slides(b, a, 1) or slides(b, a, 2)
}

// The cells reflect from top to bottom, so that rows whose numbers add up to `sum` face each other.
spec fn turns_over(a: Cell, b: Cell, sum: Int) -> Bool {
  every column in 0..=1 {
    every row in -2..=4 { is_raised(a, column, row) == is_raised(b, column, sum - row) }
  }
}

spec fn is_turned(a: Cell, b: Cell) -> Bool {
  any sum in 0..=4 { turns_over(a, b, sum) }
}

// Each of these names is given when that's how the two cells differ, and at no other time.
pub spec fn fits(kind: Kind, wanted: Cell, given: Cell) -> Bool {
  differ = wanted != given and wanted != blank and given != blank
  is_mirrored = reflects(wanted, given)
  is_shift = is_shifted(wanted, given)

  (kind == :mirror) == (wanted != given and is_mirrored)
    and (kind == :row_shift) == (differ and is_shift)
    and (kind == :upside_down)
      == (differ and is_turned(wanted, given) and not is_mirrored and not is_shift)
    and (kind == :incomplete) == (differ and given.is_within(wanted))
    and (kind == :extra_dots) == (differ and wanted.is_within(given))
    and (kind == :spacing) == (wanted != given and not differ)
}

// The sign that this kind of mistake says was forgotten.
spec fn blamed_sign(kind: Kind) -> Sign? {
  match kind {
    :no_capital_sign => Sign.capital
    :no_number_sign => Sign.number
    :no_letter_sign => Sign.letter
    else => none
  }
}

// Whether the slip is a true account of chording `given` in place of the glyph's cell `wanted`.
// Going straight to the symbol is forgetting its sign, and anything else is judged by its dots.
pub spec fn Slip.describes_chord(self, glyph: Glyph, wanted: Cell, given: Cell) -> Bool {
  skips_sign =
    glyph.sign?.cell() == wanted and given == glyph.symbol.cell() and not reflects(wanted, given)
  is_named = if skips_sign {
    blamed_sign(@kind)?.cell() == wanted
  } else {
    fits(@kind, wanted, given) and blamed_sign(@kind) is none
  }

  @wanted == wanted and @given == given and is_named and @kind != :late_finger
}

// The same for a misreading. If the answer has the right dots, the mistake is about a sign.
pub spec fn Slip.describes_answer(self, glyph: Glyph, answer: Symbol) -> Bool {
  (drawn, given) = (glyph.symbol.cell(), answer.cell())
  if drawn == given {
    return blamed_sign(@kind)?.cell() == @wanted or @kind == :needless_sign
  }

  @wanted == drawn
    and @given == given
    and fits(@kind, drawn, given)
    and blamed_sign(@kind) is none
    and @kind != :late_finger
}

// Whether the piece is all that an incomplete cell was missing.
pub spec fn Slip.lacks_just(self, piece: Cell) -> Bool {
  @kind == :incomplete and piece != blank and piece == @wanted.minus(@given)
}

pub fn compare(wanted: Cell, given: Cell) -> Kind {
  claim fits(result, wanted, given)

  proof shift_is_found(wanted, given)
  proof shift_is_found(wanted.flipped(), given)
  proof turn_is_flip_and_shift(wanted, given)
  if wanted == given { return :other }
  if wanted == blank or given == blank { return :spacing }
  if given == wanted.mirrored() { return :mirror }
  if wanted.rows_to(given) is not none { return :row_shift }
  if wanted.flipped().rows_to(given) is not none { return :upside_down }
  if given.is_within(wanted) { return :incomplete }
  if wanted.is_within(given) { return :extra_dots }
  :other
}

proof fn shift_is_found(a: Cell, b: Cell) {
  claim (a.rows_to(b) is not none) == (a == b or is_shifted(a, b))

  prove (a.lowered() == b) == slides(a, b, 1)
  prove (b.lowered() == a) == slides(b, a, 1)
  prove (a.lowered()?.lowered() == b) == slides(a, b, 2)
  prove (b.lowered()?.lowered() == a) == slides(b, a, 2)
}

proof fn turn_is_flip_and_shift(a: Cell, b: Cell) {
  claim is_turned(a, b) == (a.flipped() == b or is_shifted(a.flipped(), b)) by bits
}

pub table forgetting(sign: Sign) -> Kind {
  :capital or :capital_pair => :no_capital_sign
  :number                   => :no_number_sign
  :letter                   => :no_letter_sign
}

// What went wrong when `given` was chorded in place of `wanted`, which is one of the glyph's cells.
pub fn in_writing(glyph: Glyph, wanted: Cell, given: Cell) -> Slip {
  claim result.describes_chord(glyph, wanted, given)
  claim if glyph.cells().has(wanted) and wanted != given and reflects(wanted, given) {
    result.kind == :mirror
  }

  // The dots come first, since the number sign is also what a mirrored v looks like.
  kind = compare(wanted, given)
  if kind == :mirror { return Slip { wanted, given, kind } }

  if glyph.sign is some(sign) and wanted == sign.cell() and given == glyph.symbol.cell() {
    return Slip { wanted, given, kind: forgetting(sign) }
  }

  is_sign = Sign.all.any(sign => sign.cell() == given)
  Slip { wanted, given, kind: if kind == :other and is_sign { :needless_sign } else { kind } }
}

// What went wrong when the glyph was read as `answer`.
pub fn in_reading(glyph: Glyph, answer: Symbol) -> Slip {
  spec drawn = glyph.symbol.cell()
  claim result.describes_answer(glyph, answer)
  claim (result.kind == :mirror) == (drawn != answer.cell() and reflects(drawn, answer.cell()))

  (wanted, given) = (glyph.symbol.cell(), answer.cell())
  if wanted != given { return Slip { wanted, given, kind: compare(wanted, given) } }

  // The dots were read correctly, so it was a sign that was overlooked or imagined.
  match (glyph.symbol, answer) {
    (:digit(_), _) => overlooked(:number, given)
    (:capital(_), _) => overlooked(:capital, given)
    (_, :digit(_)) if glyph.sign == Sign.letter => overlooked(:letter, given)
    (_, :digit(_)) => Slip { wanted, given: Sign.number.cell(), kind: :needless_sign }
    else => Slip { wanted, given: Sign.capital.cell(), kind: :needless_sign }
  }
}

// The sign that an answer takes no account of, whether or not it has the right dots. The number
// sign governs a number's later digits too.
pub fn overlooked_sign(glyph: Glyph, answer: Symbol) -> Sign? {
  match (glyph.symbol, answer) {
    (:digit(_), :digit(_)) | (:capital(_), :capital(_)) => none
    (:small(_), :small(_) | :capital(_)) => none
    (:digit(_), :small(_) | :capital(_)) => Sign.number
    else => glyph.sign
  }
}

fn overlooked(sign: Sign, given: Cell) -> Slip {
  Slip { wanted: sign.cell(), given, kind: forgetting(sign) }
}

// A finger that lands after the others have lifted splits a chord in two, which is one mistake.
// This adds the late piece to an incomplete cell, or is none if it isn't a part that was missing.
pub fn Slip.joined_by(self, piece: Cell) -> Slip? {
  claim if result?.kind == Kind.late_finger { piece == @wanted.minus(@given) }
  claim if @given.is_within(@wanted) { (result?.kind == Kind.late_finger) == @lacks_just(piece) }

  // Until the last piece has come, it's still an incomplete cell.
  claim if result is some(joined) {
    is_growing = joined.kind == :incomplete and joined.given == @given.plus(piece)
    joined.wanted == @wanted and (joined.kind == :late_finger or is_growing)
  }

  if @kind != :incomplete or piece == blank { return none }
  if not piece.is_within(@wanted.minus(@given)) { return none }
  together = @given.plus(piece)
  if together == @wanted {
    Slip { ..self, kind: :late_finger }
  } else {
    Slip { ..self, given: together }
  }
}
