// The fewest cells to change, put in or take out, for a copy of a note to be right.
import ./braille { Glyph, Sign }
import ./cell { Cell, blank }
import ./mistake { Kind, Slip }

// The glyph is the note's character that the cell is needed for.
pub type Fix = change(Slip, Glyph) | put_in(Cell, Glyph) | take_out(Cell)

// What to do about the copy's cells from `start` up to `end`. Those are one cell, a whole run of
// blank ones, or none if a cell is to be put in there.
pub data Difference { start: Int, end: Int, fix: Fix }

pub fn Fix.title(self) -> Str {
  match self {
    :change(slip, _) => slip.kind.title
    :put_in(cell, _) | :take_out(cell) if cell == blank => Kind.spacing.title
    :put_in(cell, _) if Sign.from_cell(cell) is some(sign) => mistake.forgetting(sign).title
    :take_out(cell) if Sign.from_cell(cell) is not none => Kind.needless_sign.title
    :put_in(_, _) => "Missing cell"
    :take_out(_) => "Extra cell"
  }
}

// The list is in order, and is empty if the copy is right.
pub fn differences(cells: [Cell], glyphs: [Glyph]) -> List<Difference> {
  note = glyphs.flat_map(glyph => glyph.cells())
  owners = glyphs.flat_map(glyph => glyph.cells().map(_ => glyph))
  end = if cells.find_last_where(cell => cell != blank) is some(last) { last + 1 } else { 0 }
  trace_back(cells, note, owners, count_fewest(cells, note), end, note.size)
}

// How many of the copy's cells and how many of the note's are still to be compared.
data Place { end: Int, size: Int }

// A step back through the copy, the note or both. It's free if there's nothing to list for it.
data Step { to: Place, is_free: Bool = false }

// For each place, the fewest differences that come before it.
fn count_fewest(cells: [Cell], note: [Cell]) -> List<List<Int>> {
  var fewest = List.filled(cells.size + 1, List.filled(note.size + 1, 0))
  for end in 0..=cells.size {
    for size in 0..=note.size {
      step = best_step(cells, note, fewest, Place { end, size }) else continue
      fewest[end][size] = step.total(fewest)
    }
  }

  fewest
}

fn Step.total(self, fewest: [List<Int>]) -> Int {
  fewest[@to.end][@to.size] + (if @is_free { 0 } else { 1 })
}

// Of steps that are as good, this goes on filling a gap, or else takes a free one, or else the
// first. It's none when only blank cells are left.
fn best_step(
  cells: [Cell],
  note: [Cell],
  fewest: [List<Int>],
  place: Place,
  is_in_gap: Bool = false,
) -> Step? {
  (end, size) = (place.end, place.size)
  put_in = Step { to: Place { end, size: size - 1 } }
  start = start_of_last(cells[..end]) else return if size > 0 { put_in } else { none }

  // A space doesn't count if it's left at an end, or beside another.
  given = cells[start]
  is_spare = given == blank and (size == 0 or size == note.size or note[size - 1] == blank)
  take_out = Step { to: Place { end: start, size }, is_free: is_spare }
  if size == 0 { return take_out }

  pair = Step { to: Place { end: start, size: size - 1 }, is_free: given == note[size - 1] }
  [pair, put_in, take_out].min_by(
    step => (step.total(fewest), not (is_in_gap and step == put_in), not step.is_free)
  )
}

// Where the last cell begins, if a run of blank ones is one space and those at the start are none.
fn start_of_last(cells: [Cell]) -> Int? {
  last = try cells.find_last_where(cell => cell != blank)
  if last == cells.size - 1 { last } else { last + 1 }
}

fn trace_back(
  cells: [Cell],
  note: [Cell],
  owners: [Glyph],
  fewest: [List<Int>],
  end: Int,
  size: Int,
  is_in_gap: Bool = false,
) -> List<Difference> {
  step = best_step(cells, note, fewest, Place { end, size }, is_in_gap) else return []
  (start, at) = (step.to.end, step.to.size)
  earlier = trace_back(cells, note, owners, fewest, start, at, is_in_gap: start == end)
  if step.is_free { return earlier }

  fix: Fix = if at == size {
    :take_out(cells[start])
  } else if start == end {
    :put_in(note[at], owners[at])
  } else {
    :change(mistake.in_writing(owners[at], note[at], cells[start]), owners[at])
  }

  earlier + [Difference { start, end, fix }]
}
