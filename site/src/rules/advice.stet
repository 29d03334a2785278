// What the coach says about a mistake.
import ./attempt { Attempt }
import ./braille { Glyph, Sign }
import ./cell { Cell, blank }
import ./difference { Difference }
import ./mistake { Slip }
import ./readback { Reason, read_back }
import ./sheet { Entry }
import ./symbol { Symbol }
import ./wording { cell_name, cell_name_at, dot_list, symbol_name }

const pair_rule = "A word in capitals takes two capital signs."

// What to say about the mistake that was just made, if there was one.
pub fn for_attempt(attempt: Attempt) -> Text? {
  (slip, glyph) = (try attempt.latest_slip, try attempt.current())
  if attempt.latest_answer is some(answer) { return for_reading(slip, glyph, answer) }
  for_writing(slip, glyph, attempt)
}

fn for_writing(slip: Slip, glyph: Glyph, attempt: Attempt) -> Text {
  wanted = cell_name_at(slip.wanted, glyph.symbol)
  dots = dot_list(slip.wanted)
  missing = dot_list(slip.wanted.minus(slip.given))

  match slip.kind {
    :incomplete => "You left out {missing}. For {wanted}, press {dots}."
    :late_finger => "You had the right dots, but {missing} landed after the rest had lifted. Keep each key down until all your fingers have arrived."
    :extra_dots =>
      "You added {dot_list(slip.given.minus(slip.wanted))}. For {wanted}, press just {dots}."
    :no_number_sign | :no_capital_sign | :no_letter_sign =>
      about_forgotten_sign(slip, glyph, attempt)
    :needless_sign => "{why_needless(slip.given, glyph, attempt)} For {wanted}, press {dots}."
    :spacing => about_spacing(slip)
    else => "You wrote {cell_name_at(slip.given, glyph.symbol)} in place of {wanted}. {about_shapes(slip)}"
  }
}

fn about_forgotten_sign(slip: Slip, glyph: Glyph, attempt: Attempt) -> Text {
  (dots, meant) = (dot_list(slip.wanted), symbol_name(glyph.symbol))
  if glyph.sign == Sign.capital_pair {
    how_often = if attempt.signs_written == 0 { "twice" } else { "once more" }
    return "{pair_rule} Write {dots} {how_often}, and then {meant}."
  }

  misread = print_after(attempt.glyphs[..attempt.done.size], slip.given)
  "Without {cell_name(slip.wanted)}, that reads as “{misread}” and not {meant}. Write {dots} first."
}

// A digit or a capital that has no sign of its own is still under an earlier one.
fn why_needless(given: Cell, glyph: Glyph, attempt: Attempt) -> Text {
  previous = attempt.done.last()?.glyph.symbol
  match (Sign.from_cell(given), glyph.sign, glyph.symbol) {
    (some(:number), none, :digit(_)) if previous is some(:mark(mark)) =>
      "A {mark.title} doesn't end a number, so the first number sign still holds."
    (some(:capital), none, :capital(_)) => "The two capital signs still hold."
    else => "There's no call for {cell_name(given)} here."
  }
}

// What a sheet would show for the cell, if it came straight after these characters.
fn print_after(before: [Glyph], cell: Cell) -> Text {
  cells = before.flat_map(glyph => glyph.cells()) + [cell]
  pieces = read_back(cells.map(it => Entry.cell(it)))
  pieces[pieces.size - 1].print()
}

fn for_reading(slip: Slip, glyph: Glyph, answer: Symbol) -> Text {
  reason: Text = match slip.kind {
    :incomplete => "You overlooked {dot_list(slip.wanted.minus(slip.given))}."
    :extra_dots => "It doesn't have {dot_list(slip.given.minus(slip.wanted))}."
    :no_number_sign => "After a number sign, a to j are digits until the number ends."
    :no_capital_sign => "The dot 6 before it is the capital sign."
    :no_letter_sign => "The dots 5-6 before it are the letter sign, which ends a number."
    :needless_sign => "That would take {cell_name(slip.given)} before it."
    :spacing => about_spacing(slip)
    else => about_shapes(slip)
  }

  "This is {symbol_name(glyph.symbol)}, not {symbol_name(answer)}. {reason}"
}

pub fn for_unread(reason: Reason) -> Text {
  match reason {
    :untaught => "The lessons don't teach this cell. It may be a contraction or another symbol."
    :stray_sign(sign) => "The {sign.title} has to be just before {goes_with(sign)}."
    :waiting_sign(sign) => "The {sign.title} is waiting for {goes_with(sign)}."
    :loose_mark(mark) =>
      "This is the {mark.title} only straight after a word. Here it can mean something else."
  }
}

fn goes_with(sign: Sign) -> Str {
  if sign == :number { "one of a to j" } else { "a letter" }
}

// What to do about a difference between a copy and its note.
pub fn for_copy(difference: Difference) -> Text {
  width = difference.end - difference.start
  match difference.fix {
    :change(slip, glyph) => "Change {as_written(slip.given, width)} to {as_needed(slip.wanted, glyph)}.{why(slip.wanted, glyph)}"
    :put_in(cell, glyph) => "Put in {as_needed(cell, glyph)}.{why(cell, glyph)}"
    :take_out(cell) => "Take out {as_written(cell, width)}."
  }
}

// A wrong cell goes by its dots, since what it reads as depends on the cells before it.
fn as_written(cell: Cell, width: Int) -> Text {
  if cell != blank { return "the cell with {dot_list(cell)}" }
  if width == 1 { "the space" } else { "the whole space ({width} cells)" }
}

fn as_needed(cell: Cell, glyph: Glyph) -> Text {
  if cell == blank { return "a space" }
  name = "{cell_name_at(cell, glyph.symbol)} ({dot_list(cell)})"
  if cell == glyph.symbol.cell() { name } else { "{name} for {symbol_name(glyph.symbol)}" }
}

// A second capital sign would look like a mistake, if no reason came with it.
fn why(needed: Cell, glyph: Glyph) -> Text {
  if glyph.sign == Sign.capital_pair and needed == Sign.capital.cell() {
    " {pair_rule}"
  } else {
    ""
  }
}

fn about_spacing(slip: Slip) -> Text {
  if slip.wanted == blank {
    "An empty cell goes between words, so press the space bar."
  } else {
    "There's no space here."
  }
}

fn about_shapes(slip: Slip) -> Text {
  match slip.kind {
    :mirror => "The left and right columns have changed places."
    :upside_down => "It's the same shape, turned top to bottom."
    :row_shift => "It's the same shape, but yours is {distance(slip.wanted, slip.given)}."
    else => "Look for {dot_list(slip.wanted)}."
  }
}

fn distance(wanted: Cell, given: Cell) -> Text {
  rows = wanted.rows_to(given) else panic("not a row shift")
  count = if rows.abs() == 1 { "one row" } else { "two rows" }
  if rows > 0 { "{count} too low" } else { "{count} too high" }
}
