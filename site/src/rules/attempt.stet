// One line being written or read. It moves on only when the right answer is given.
import ./braille { Glyph, is_signed }
import ./cell { Cell, blank }
import ./mistake { Kind, Slip }
import ./symbol { Symbol }

// A finished chord. It's on the heels of the one before if it began too soon after that one to
// have been a second try.
pub data Stroke { cell: Cell, is_on_heels: Bool = false }

// How one character went. Only the first slip at each cell is kept, since later ones are guesses.
// A cell is missed if it wasn't right at the first try, or if a hint showed it.
pub data Outcome { glyph: Glyph, slips: List<Slip> = [], missed: List<Cell> = [] }

pub fn Outcome.is_clean(self) -> Bool { @missed.is_empty() }

pub type Attempt {
  pub readonly glyphs: List<Glyph>,
  pub readonly done: List<Outcome> = [],

  // The rest are about the character in hand.
  pub readonly signs_written: Int = 0,
  pub readonly is_shown: Bool = false,
  pub readonly latest_slip: Slip? = none,
  pub readonly latest_answer: Symbol? = none,
  slips: List<Slip> = [],
  missed: List<Cell> = [],
  is_latest_counted: Bool = false,
}
  // Whoever sets a line, in a lesson, a review or a note, can't leave out a sign.
  claim is_signed(@glyphs)
  // Characters are finished in order.
  claim @done.size <= @glyphs.size and every i, outcome in @done { outcome.glyph == @glyphs[i] }
  // No more signs are taken than the character has.
  claim 0 <= @signs_written <= (@current()?.sign_count() else 0)
  // At most one mistake is counted at each cell.
  claim every i, slip in @slips {
    every earlier in 0..i { @slips[earlier].wanted != slip.wanted }
  }
  // Neither a mistake nor a hint leaves its cell counted as right.
  claim every slip in @slips { @missed.has(slip.wanted) }
  claim if @is_shown and @current() is some(glyph) { @missed.has(glyph.symbol.cell()) }
  // Joining a late piece to the latest slip relies on these three.
  claim if @is_latest_counted or @latest_slip is not none { not @slips.is_empty() }
  claim if @is_latest_counted and @latest_slip is some(slip) { @slips.last() == slip }
  claim if @latest_slip is some(slip) { @could_be_latest(slip) }
  // Only a stroke supplies a sign, and only a stroke or an answer moves the line on. So neither a
  // hint nor a method that's added later can waive anything.
  claim every pub method { @glyphs == old @glyphs }
  claim every pub method except [write, answer] {
    @signs_written == old @signs_written and @done == old @done
  }
  // Nor can one name a mistake, or wipe out a mistake or a hint.
  claim every pub method except [write, answer] {
    @slips == old @slips and @latest_slip == old @latest_slip and (@is_shown or not old @is_shown)
  }
  claim every pub method except [write, answer] {
    every cell in old @missed { @missed.has(cell) }
  }

pub fn Attempt.new(take glyphs: List<Glyph>) -> Attempt {
  proved require is_signed(glyphs)
  claim result.glyphs == glyphs and result.done.is_empty() and result.signs_written == 0

  Attempt { glyphs }
}

pub fn Attempt.current(self) -> Glyph? { @glyphs.get(@done.size) }

pub fn Attempt.is_finished(self) -> Bool { @current() is none }

// People end a word with a space out of habit, and by then the next line has begun.
fn Attempt.ignores(self, cell: Cell) -> Bool {
  // The claims on writing and reading let off whatever is ignored, so this pins that down.
  claim result == (cell == blank and @done.size == 0 and @signs_written == 0)

  cell == blank and @done.is_empty() and @signs_written == 0
}

// Whether the line has yet to have a chord, an answer or a hint.
pub fn Attempt.is_untouched(self) -> Bool {
  @done.is_empty() and @signs_written == 0 and @missed.is_empty()
}

// The next cell to write.
pub fn Attempt.wanted(self) -> Cell? { (try @current()).cells()[@signs_written] }

pub fn Attempt.show(edit self) {
  claim @is_shown
  claim @is_finished() or not @is_untouched()

  if @current() is some(glyph) {
    if glyph.sign is some(sign) and @signs_written < sign.times { @miss(sign.cell()) }
    @miss(glyph.symbol.cell())
  }

  @is_shown = true
}

// A late piece is added to an incomplete cell, so that has to be a part of the cell that's wanted.
spec fn Attempt.could_be_latest(self, slip: Slip) -> Bool {
  is_about_wanted = @latest_answer is not none or slip.wanted == @wanted()
  slip.kind != :incomplete or (slip.given.is_within(slip.wanted) and is_about_wanted)
}

spec fn Attempt.has_slipped(self) -> Bool { @latest_slip is not none and not @slips.is_empty() }

// What a stroke or an answer does to the record. A finished character takes its mistakes and its
// hint along. Until then none is lost, and a mistake is recorded only as the coach has named it.
spec fn Attempt.follows(self, before: Attempt, finished: Outcome?) -> Bool {
  match finished {
    some(outcome) => @done == before.done + [outcome]
      and outcome.slips == before.slips
      and outcome.missed == before.missed
      and @slips.is_empty()
      and @missed.is_empty()
      and not @is_shown
    none => @done == before.done
      and @is_shown == before.is_shown
      and @slips.size >= before.slips.size
      and (every cell in before.missed { @missed.has(cell) })
      and every slip in @slips { before.slips.has(slip) or slip == @latest_slip }
  }
}

// A character whose hint was shown is never right at the first try, and its cell is missed.
spec fn Attempt.pays_for_hint(self, finished: Outcome?) -> Bool {
  if @is_shown and finished is some(outcome) {
    not outcome.is_clean() and outcome.missed.has(outcome.glyph.symbol.cell())
  } else {
    true
  }
}

// Returns the character's outcome if this stroke finishes it.
pub fn Attempt.write(edit self, stroke: Stroke) -> Outcome? {
  spec is_ignored = (old self).ignores(stroke.cell)
  spec due_glyph = if is_ignored { none } else { (old @glyphs).get(old @done.size) }
  spec due_cell = if is_ignored { none } else { (old self).wanted() }
  claim @follows(old self, result) and (old self).pays_for_hint(result)
  claim if is_ignored { identical(self, old self) } else { @is_finished() or not @is_untouched() }

  // A character is finished by its own cell, and only once every sign that it needs is written.
  claim if due_glyph is some(due) {
    owes_sign = old @signs_written < due.cells().size - 1
    finishes = not owes_sign and stroke.cell == due.symbol.cell()
    added = if owes_sign and due.sign?.cell() == stroke.cell { 1 } else { 0 }
    (result is not none) == finishes
      and @signs_written == (if finishes { 0 } else { old @signs_written + added })
  }

  // The right cell is never faulted, and a wrong one always is.
  claim if due_cell is some(right) {
    if stroke.cell == right { @latest_slip is none } else { @has_slipped() }
  }

  // A wrong cell is named by its dots, unless it's a late piece of the one before.
  claim if due_glyph is some(due) and due_cell is some(right) and @latest_slip is some(slip) {
    is_joined = stroke.is_on_heels and (old @latest_slip)?.joined_by(stroke.cell) == slip
    is_joined or slip.describes_chord(due, right, stroke.cell)
  }

  // A finger is late exactly when it's on the heels of a cell that lacked just its dots.
  claim if due_cell is some(right) and stroke.cell != right {
    completes = old @latest_slip is some(first) and first.lacks_just(stroke.cell)
    (@latest_slip?.kind == Kind.late_finger) == (stroke.is_on_heels and completes)
  }

  // However soon it comes, a reflection isn't taken for a late piece on a line that's being
  // written.
  claim if due_cell is some(right) and stroke.cell != right and old @latest_answer is none {
    (@latest_slip?.kind == Kind.mirror) == (stroke.cell == right.mirrored())
  }

  if @ignores(stroke.cell) { return none }
  glyph = try @current()
  wanted = try @wanted()
  if stroke.cell != wanted {
    if not @join_late_finger(stroke) { @note(mistake.in_writing(glyph, wanted, stroke.cell)) }
    return none
  }

  if @signs_written == glyph.sign_count() { return @finish(glyph) }
  @signs_written += 1
  @latest_slip = none
  none
}

// Returns the character's outcome if this is what it says.
pub fn Attempt.answer(edit self, symbol: Symbol) -> Outcome? {
  spec is_ignored = symbol == :space and (old self).ignores(blank)
  spec due_glyph = if is_ignored { none } else { (old @glyphs).get(old @done.size) }
  claim (result is not none) == (due_glyph?.symbol == symbol)
  claim @follows(old self, result) and (old self).pays_for_hint(result)
  claim if is_ignored { identical(self, old self) } else { @is_finished() or not @is_untouched() }
  claim @signs_written == (if result is none { old @signs_written } else { 0 })
  claim if result is none and due_glyph is some(due) {
    @has_slipped() and @latest_slip is some(slip) and slip.describes_answer(due, symbol)
  }

  if @ignores(symbol.cell()) { return none }
  glyph = try @current()
  if symbol == glyph.symbol { return @finish(glyph) }
  @latest_answer = symbol
  @note(mistake.in_reading(glyph, symbol))
  if mistake.overlooked_sign(glyph, symbol) is some(sign) { @miss(sign.cell()) }
  none
}

fn Attempt.note(edit self, slip: Slip) {
  proved require @could_be_latest(slip)

  @miss(slip.wanted)
  @is_latest_counted = not @slips.any(earlier => earlier.wanted == slip.wanted)
  if @is_latest_counted { @slips.push(slip) }
  @latest_slip = slip
}

fn Attempt.miss(edit self, cell: Cell) {
  if not @missed.has(cell) { @missed.push(cell) }
}

// Returns false if the stroke is a mistake of its own, and not the rest of the one before.
fn Attempt.join_late_finger(edit self, stroke: Stroke) -> Bool {
  if not stroke.is_on_heels { return false }
  first = @latest_slip else return false
  joined = first.joined_by(stroke.cell) else return false
  if @is_latest_counted { @slips[@slips.size - 1] = joined }
  @latest_slip = joined
  true
}

fn Attempt.finish(edit self, glyph: Glyph) -> Outcome {
  proved require @current() == glyph

  outcome = Outcome { glyph, slips: @slips, missed: @missed }
  self = Attempt { glyphs: @glyphs, done: @done + [outcome] }
  outcome
}
