// The learner's own note. It may have cells that haven't been learned, so it isn't scored.
import json { Json }
import storage
import ../rules/attempt { Attempt, Stroke }
import ../rules/note { Problem, prepare }
import ../rules/note_copy { NoteCopy }
import ../rules/sheet { Command }

pub type Stage = drafting | chording | finished | checking

pub table Side | title: Str       | advice: Str {
  front        | "For a brailler" | "This is the front, as it will be felt. Ink can't be read by touch, so emboss these cells from left to right."
  back         | "For a slate"    | "This is the back of the paper, so every cell is mirrored. Punch from right to left, and then turn the sheet over."
}

pub Side is Json

live saved_draft = storage.slot("six-keys.note", Text(""))
pub live draft = @saved_draft.value

live saved_side = storage.slot("six-keys.side", Side.front)
pub live side = @saved_side.value

pub var stage = Stage.drafting
pub var problem: Problem? = none
pub var attempt = Attempt([])
pub var embossed = NoteCopy([])

pub fn set_draft(text: Str) {
  @saved_draft.set(text)
  @problem = none
}

pub fn begin() {
  line = prepare(@draft) catch found {
    @problem = found
    return
  }

  @attempt = Attempt(line.glyphs)
  @stage = :chording
}

pub fn write(stroke: Stroke) {
  _ = @attempt.write(stroke)
  if @attempt.is_finished() { finish() }
}

pub fn show_hint() { @attempt.show() }

pub fn finish() { @stage = :finished }

pub fn choose_side(chosen: Side) { @saved_side.set(chosen) }

pub fn redraft() { @stage = :drafting }

pub fn begin_copy() {
  @embossed = NoteCopy(@attempt.glyphs)
  @stage = :checking
}

pub fn apply_to_copy(command: Command) { @embossed.apply(command) }

pub fn check_copy() { @embossed.check() }
