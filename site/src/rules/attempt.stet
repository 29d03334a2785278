// One line being written or read. It moves on only when the right answer is given.
import ./braille { Glyph }
import ./cell { Cell }
import ./mistake { Slip }
import ./symbol { Symbol }

// A finished chord. It's on the heels of the one before if it began too soon after that one to
// have been a second try.
pub data Stroke { cell: Cell, is_on_heels: Bool = false }

// How one character went. Only the first slip at each cell is kept, since later ones are guesses.
pub data Outcome { glyph: Glyph, slips: List<Slip> = [], was_shown: Bool = false }

pub fn Outcome.is_clean(self) -> Bool { @slips.is_empty() and not @was_shown }

pub type Attempt {
  pub readonly glyphs: List<Glyph>,
  pub readonly done: List<Outcome> = [],

  // The rest are about the character in hand.
  pub readonly has_sign: Bool = false,
  pub readonly is_shown: Bool = false,
  pub readonly latest_slip: Slip? = none,
  pub readonly latest_answer: Symbol? = none,
  slips: List<Slip> = [],
  is_latest_counted: Bool = false,
}

pub fn Attempt.new(take glyphs: List<Glyph>) -> Attempt {
  claim result.done.is_empty() and not result.has_sign

  Attempt { glyphs }
}

pub fn Attempt.current(self) -> Glyph? { @glyphs.get(@done.size) }

pub fn Attempt.is_finished(self) -> Bool { @current() is none }

// People end a word with a space out of habit, and by then the next line has begun.
pub fn Attempt.ignores_space(self) -> Bool { @done.is_empty() and not @has_sign }

// The next cell to write.
pub fn Attempt.wanted(self) -> Cell? {
  glyph = try @current()
  if glyph.sign is some(sign) and not @has_sign { sign.cell() } else { glyph.symbol.cell() }
}

pub fn Attempt.show(edit self) { @is_shown = true }

// Returns the character's outcome if this stroke finishes it.
pub fn Attempt.write(edit self, stroke: Stroke) -> Outcome? {
  claim @glyphs == old @glyphs
  claim @done.size == old @done.size + (if result is none { 0 } else { 1 })

  // A character is finished by its own cell, and only once any sign that it needs is written.
  claim if (old @glyphs).get(old @done.size) is some(due) {
    owes_sign = due.sign is not none and not old @has_sign
    finishes = not owes_sign and stroke.cell == due.symbol.cell()
    signs = due.sign?.cell() == stroke.cell
    (result is not none) == finishes and @has_sign == (not finishes and (signs or old @has_sign))
  }

  glyph = try @current()
  wanted = try @wanted()
  if stroke.cell != wanted {
    if not @join_late_finger(stroke) { @note(mistake.in_writing(glyph, wanted, stroke.cell)) }
    return none
  }

  if glyph.sign is none or @has_sign { return @finish(glyph) }
  @has_sign = true
  @latest_slip = none
  none
}

// Returns the character's outcome if this is what it says.
pub fn Attempt.answer(edit self, symbol: Symbol) -> Outcome? {
  claim (result is not none) == ((old @glyphs).get(old @done.size)?.symbol == symbol)
  claim @done.size == old @done.size + (if result is none { 0 } else { 1 })

  glyph = try @current()
  if symbol == glyph.symbol { return @finish(glyph) }
  @note(mistake.in_reading(glyph, symbol))
  @latest_answer = symbol
  none
}

fn Attempt.note(edit self, slip: Slip) {
  @is_latest_counted = not @slips.any(earlier => earlier.wanted == slip.wanted)
  if @is_latest_counted { @slips.push(slip) }
  @latest_slip = slip
}

// Returns false if the stroke is a mistake of its own, and not the rest of the one before.
fn Attempt.join_late_finger(edit self, stroke: Stroke) -> Bool {
  if not stroke.is_on_heels { return false }
  first = @latest_slip else return false
  joined = first.joined_by(stroke.cell) else return false
  if @is_latest_counted { @slips[@slips.size - 1] = joined }
  @latest_slip = joined
  true
}

fn Attempt.finish(edit self, glyph: Glyph) -> Outcome {
  outcome = Outcome { glyph, slips: @slips, was_shown: @is_shown }
  self = Attempt { glyphs: @glyphs, done: @done + [outcome] }
  outcome
}
