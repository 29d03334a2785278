// The fewest cells to change, put in or take out, for a copy of a note to be right.
import ./braille { Glyph, Sign }
import ./cell { Cell, blank }
import ./mistake { Kind, Slip }

// The glyph is the note's character that the cell is needed for.
pub type Fix = change(Slip, Glyph) | put_in(Cell, Glyph) | take_out(Cell)

// What to do about the copy's cells from `start` up to `end`. Those are one cell, a whole run of
// blank ones, or none if a cell is to be put in there.
pub data Difference { start: Int, end: Int, fix: Fix }

pub fn Fix.title(self) -> Str {
  match self {
    :change(slip, _) => slip.kind.title
    :put_in(cell, _) | :take_out(cell) if cell == blank => Kind.spacing.title
    :put_in(cell, _) if Sign.from_cell(cell) is some(sign) => mistake.forgetting(sign).title
    :take_out(cell) if Sign.from_cell(cell) is not none => Kind.needless_sign.title
    :put_in(_, _) => "Missing cell"
    :take_out(_) => "Extra cell"
  }
}

// Whether the cells are the first `size` of the note's, spaces apart. Each has to be the note's
// next, or else a blank one that's at an end or after a space.
pub spec fn is_copy(cells: [Cell], note: [Cell], size: Int) -> Bool {
  last = cells.last() else return size == 0
  before = cells[..cells.size - 1]
  (1 <= size <= note.size and last == note[size - 1] and is_copy(before, note, size - 1))
    or (last == blank and may_add_space(note, size) and is_copy(before, note, size))
}

spec fn may_add_space(note: [Cell], size: Int) -> Bool {
  size == 0 or size == note.size or note.get(size - 1) == blank
}

// The cells once just the listed changes are made.
spec fn mended(cells: [Cell], list: [Difference]) -> [Cell] {
  require is_list_for(cells, list)

  last = list.last() else return cells
  needed = match last.fix {
    :change(slip, _) => [slip.wanted]
    :put_in(cell, _) => [cell]
    :take_out(_) => []
  }

  mended(cells[..last.start], list[..list.size - 1]) + needed + cells[last.end..]
}

// The differences are in order, and each is true of the cells that it marks.
spec fn is_list_for(cells: [Cell], list: [Difference]) -> Bool {
  last = list.last() else return true
  0 <= last.start <= last.end <= cells.size
    and is_list_for(cells[..last.start], list[..list.size - 1])
    and match last.fix {
      :change(slip, glyph) => is_one(cells[last.start..last.end], slip.given)
        and slip.describes_chord(glyph, slip.wanted, slip.given)
      :put_in(_, _) => last.start == last.end
      :take_out(cell) => is_one(cells[last.start..last.end], cell)
    }
}

spec fn is_one(marked: [Cell], cell: Cell) -> Bool {
  (marked.size == 1 or (marked.size > 1 and cell == blank)) and every it in marked { it == cell }
}

pub spec fn makes_right(list: [Difference], cells: [Cell], glyphs: [Glyph]) -> Bool {
  note = glyphs.flat_map(glyph => glyph.cells())
  is_list_for(cells, list) and is_copy(mended(cells, list), note, note.size)
}

// The list is in order, and is empty if the copy is right.
pub fn differences(cells: [Cell], glyphs: [Glyph]) -> List<Difference> {
  claim makes_right(result, cells, glyphs)

  // A copy with a wrong, missing or extra dot anywhere is never called right.
  claim if result.is_empty() {
    cells.filter(cell => cell != blank)
      == glyphs.flat_map(glyph => glyph.cells()).filter(cell => cell != blank)
  }

  note = glyphs.flat_map(glyph => glyph.cells())
  owners = glyphs.flat_map(glyph => glyph.cells().map(_ => glyph))
  end = if cells.find_last_where(cell => cell != blank) is some(last) { last + 1 } else { 0 }
  list = trace_back(cells, note, owners, count_fewest(cells, note), end, note.size)
  proof adds_spaces(mended(cells[..end], list), cells[end..], note, note.size)
  proof has_the_same_dots(mended(cells, list), note, note.size)
  list
}

// How many of the copy's cells and how many of the note's are still to be compared.
data Place { end: Int, size: Int }

// A step back through the copy, the note or both. It's free if there's nothing to list for it.
data Step { to: Place, is_free: Bool = false }

// For each place, the fewest differences that come before it.
fn count_fewest(cells: [Cell], note: [Cell]) -> List<List<Int>> {
  var fewest = List.filled(cells.size + 1, List.filled(note.size + 1, 0))
  for end in 0..=cells.size {
    for size in 0..=note.size {
      step = best_step(cells, note, fewest, Place { end, size }) else continue
      fewest[end][size] = step.total(fewest)
    }
  }

  fewest
}

fn Step.total(self, fewest: [List<Int>]) -> Int {
  fewest[@to.end][@to.size] + (if @is_free { 0 } else { 1 })
}

// Of steps that are as good, this goes on filling a gap, or else takes a free one, or else the
// first. It's none when only blank cells are left.
fn best_step(
  cells: [Cell],
  note: [Cell],
  fewest: [List<Int>],
  place: Place,
  is_in_gap: Bool = false,
) -> Step? {
  (end, size) = (place.end, place.size)
  put_in = Step { to: Place { end, size: size - 1 } }
  start = start_of_last(cells[..end]) else return if size > 0 { put_in } else { none }

  // A space doesn't count if it's left at an end, or beside another.
  given = cells[start]
  is_spare = given == blank and (size == 0 or size == note.size or note[size - 1] == blank)
  take_out = Step { to: Place { end: start, size }, is_free: is_spare }
  if size == 0 { return take_out }

  pair = Step { to: Place { end: start, size: size - 1 }, is_free: given == note[size - 1] }
  [pair, put_in, take_out].min_by(
    step => (step.total(fewest), not (is_in_gap and step == put_in), not step.is_free)
  )
}

// Where the last cell begins, if a run of blank ones is one space and those at the start are none.
fn start_of_last(cells: [Cell]) -> Int? {
  last = try cells.find_last_where(cell => cell != blank)
  if last == cells.size - 1 { last } else { last + 1 }
}

fn trace_back(
  cells: [Cell],
  note: [Cell],
  owners: [Glyph],
  fewest: [List<Int>],
  end: Int,
  size: Int,
  is_in_gap: Bool = false,
) -> List<Difference> {
  proved require 0 <= end <= cells.size and 0 <= size <= note.size
  claim is_list_for(cells[..end], result) and is_copy(mended(cells[..end], result), note, size)

  step = best_step(cells, note, fewest, Place { end, size }, is_in_gap) else {
    proof adds_spaces([], cells[..end], note, 0)
    return []
  }

  (start, at) = (step.to.end, step.to.size)
  earlier = trace_back(cells, note, owners, fewest, start, at, is_in_gap: start == end)
  if step.is_free {
    spec done = mended(cells[..start], earlier)
    proof adds_spaces(done + [cells[start]], cells[start + 1..end], note, size)
    return earlier
  }

  fix: Fix = if at == size {
    :take_out(cells[start])
  } else if start == end {
    :put_in(note[at], owners[at])
  } else {
    :change(mistake.in_writing(owners[at], note[at], cells[start]), owners[at])
  }

  earlier + [Difference { start, end, fix }]
}

proof fn adds_spaces(cells: [Cell], spaces: [Cell], note: [Cell], size: Int) {
  require is_copy(cells, note, size) and every cell in spaces { cell == blank }
  require spaces.is_empty() or may_add_space(note, size)
  claim is_copy(cells + spaces, note, size)

  if not spaces.is_empty() { adds_spaces(cells, spaces[..spaces.size - 1], note, size) }
}

proof fn has_the_same_dots(cells: [Cell], note: [Cell], size: Int) {
  require 0 <= size <= note.size and is_copy(cells, note, size)
  claim cells.filter(cell => cell != blank) == note[..size].filter(cell => cell != blank)
}
