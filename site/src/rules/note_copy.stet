// The cells that were embossed for a note, as they're entered from the paper to be checked.
import ./braille { Glyph }
import ./difference { Difference, differences, makes_right }
import ./sheet { Command, Sheet }

// The verdict is none until the copy is checked, and has no differences if the copy is right.
pub type NoteCopy {
  pub readonly glyphs: List<Glyph>,
  pub readonly sheet: Sheet,
  pub readonly verdict: List<Difference>? = none,
}
  // A verdict is always about the cells that are on the sheet now.
  claim if @verdict is some(list) {
    makes_right(list, @sheet.entries.map(entry => entry.as_cell()), @glyphs)
  }

pub fn NoteCopy.new(take glyphs: List<Glyph>) -> NoteCopy { NoteCopy { glyphs, sheet: Sheet() } }

pub fn NoteCopy.apply(edit self, command: Command) {
  claim if @sheet.entries == old @sheet.entries {
    @verdict == old @verdict
  } else {
    @verdict is none
  }

  before = @sheet.entries
  @sheet.apply(command)
  if @sheet.entries != before { @verdict = none }
}

pub fn NoteCopy.check(edit self) { @verdict = differences(@sheet.cells(), @glyphs) }
