// Names a mistake by comparing the dots that were wanted with the dots that were given.
import json { Json }
import ./braille { Glyph, Sign }
import ./cell { Cell, all_dots, blank }
import ./symbol { Symbol }

pub table Kind    | title: Str {
  mirror          | "Mirror image"
  upside_down     | "Upside down"
  row_shift       | "Row shift"
  incomplete      | "Incomplete cell"
  late_finger     | "Late finger"
  extra_dots      | "Extra dots"
  no_number_sign  | "Forgotten number sign"
  no_capital_sign | "Forgotten capital sign"
  no_letter_sign  | "Forgotten letter sign"
  needless_sign   | "A sign too many"
  spacing         | "Spacing"
  other           | "Different cell"
}

pub Kind is Json

pub type Slip { pub readonly wanted: Cell, pub readonly given: Cell, pub readonly kind: Kind }
  // A mistake is called a mirror image only when the dots reflect exactly.
  claim if @kind == :mirror { @wanted != @given and reflects(@wanted, @given) }

pub Slip is Json

// Dots 1, 2 and 3 face dots 4, 5 and 6 across the middle of the cell. Only claims use this.
fn reflects(a: Cell, b: Cell) -> Bool {
  every left in 1..=3 {
    a.has(left) == b.has(left + 3) and a.has(left + 3) == b.has(left)
  }
}

// Every dot of `high` is in `low`, in the same column and `rows` further down, and nothing else is.
spec fn slides(high: Cell, low: Cell, rows: Int) -> Bool {
  every dot in all_dots {
    row = (dot - 1) % 3
    goes = any to in all_dots { to == dot + rows and row + rows <= 2 and low.has(to) }
    comes = any from in all_dots { from == dot - rows and row >= rows and high.has(from) }
    high.has(dot) == goes and low.has(dot) == comes
  }
}

pub fn compare(wanted: Cell, given: Cell) -> Kind {
  spec differ = wanted != given and wanted != blank and given != blank
  claim (result == :mirror) == (wanted != given and reflects(wanted, given))
  claim (result == :row_shift)
    == (differ and any rows in 1..=2 { slides(wanted, given, rows) or slides(given, wanted, rows) })
  claim (result == :incomplete) == (differ and given.is_within(wanted))
  claim (result == :extra_dots) == (differ and wanted.is_within(given))

  if wanted == given { return :other }
  if wanted == blank or given == blank { return :spacing }
  if given == wanted.mirrored() { return :mirror }
  if wanted.rows_to(given) is not none { return :row_shift }
  if wanted.flipped().rows_to(given) is not none { return :upside_down }
  if given.is_within(wanted) { return :incomplete }
  if wanted.is_within(given) { return :extra_dots }
  :other
}

table forgetting(sign: Sign) -> Kind {
  :capital => :no_capital_sign
  :number  => :no_number_sign
  :letter  => :no_letter_sign
}

// What went wrong when `given` was chorded in place of `wanted`, which is one of the glyph's cells.
pub fn in_writing(glyph: Glyph, wanted: Cell, given: Cell) -> Slip {
  claim result.wanted == wanted and result.given == given
  claim if glyph.cells().has(wanted) and wanted != given and reflects(wanted, given) {
    result.kind == :mirror
  }

  // The dots come first, since the number sign is also what a mirrored v looks like.
  kind = compare(wanted, given)
  if kind == :mirror { return Slip { wanted, given, kind } }

  if glyph.sign is some(sign) and wanted == sign.cell() and given == glyph.symbol.cell() {
    return Slip { wanted, given, kind: forgetting(sign) }
  }

  is_sign = Sign.all.any(sign => sign.cell() == given)
  Slip { wanted, given, kind: if kind == :other and is_sign { :needless_sign } else { kind } }
}

// What went wrong when the glyph was read as `answer`.
pub fn in_reading(glyph: Glyph, answer: Symbol) -> Slip {
  spec drawn = glyph.symbol.cell()
  claim (result.kind == :mirror) == (drawn != answer.cell() and reflects(drawn, answer.cell()))

  (wanted, given) = (glyph.symbol.cell(), answer.cell())
  if wanted != given { return Slip { wanted, given, kind: compare(wanted, given) } }

  // The dots were read correctly, so it was a sign that was overlooked or imagined.
  match (glyph.symbol, answer) {
    (:digit(_), _) => overlooked(:number, given)
    (:capital(_), _) => overlooked(:capital, given)
    (_, :digit(_)) if glyph.sign == Sign.letter => overlooked(:letter, given)
    (_, :digit(_)) => Slip { wanted, given: Sign.number.cell(), kind: :needless_sign }
    else => Slip { wanted, given: Sign.capital.cell(), kind: :needless_sign }
  }
}

fn overlooked(sign: Sign, given: Cell) -> Slip {
  Slip { wanted: sign.cell(), given, kind: forgetting(sign) }
}

// A finger that lands after the others have lifted splits a chord in two, which is one mistake.
// This adds the late piece to an incomplete cell, or is none if it isn't a part that was missing.
pub fn Slip.joined_by(self, piece: Cell) -> Slip? {
  claim if result?.kind == Kind.late_finger { piece == @wanted.minus(@given) }

  if @kind != :incomplete or piece == blank { return none }
  if not piece.is_within(@wanted.minus(@given)) { return none }
  together = @given.plus(piece)
  if together == @wanted {
    Slip { ..self, kind: :late_finger }
  } else {
    Slip { ..self, given: together }
  }
}
