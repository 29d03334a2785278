// Which screen is open, and the ways of getting to the desk.
import ../rules/lesson { Direction, Lesson }
import ./drill
import ./keys
import ./notepad

pub table Screen | title: Str {
  practice       | "Practice"
  progress       | "Cells and progress"
  note           | "Your note"
  read_back      | "Read it back"
}

pub var current = Screen.practice

// What's on the desk, which is what has the keys.
pub type Work = lesson(Direction) | note | note_copy | free_sheet

// There's none while the desk is put away.
pub live work: Work? = match @current {
  :practice if not drill.round.is_over() => Work.lesson(drill.round.direction)
  :note if notepad.stage == :chording => Work.note
  :note if notepad.stage == :checking => Work.note_copy
  :read_back => Work.free_sheet
  else => none
}

pub fn open(next: Screen) {
  keys.interrupt(:desk_changed)
  @current = next
}

pub fn start(lesson: Lesson, direction: Direction) {
  open(:practice)
  drill.start(lesson, direction)
  focus_desk()
}

pub fn review(direction: Direction) {
  open(:practice)
  drill.review(direction)
  focus_desk()
}

pub fn go_on() {
  if drill.next_step is some((lesson, direction)) {
    start(lesson, direction)
  } else {
    open(:progress)
  }
}

pub fn turn(direction: Direction) {
  if direction == drill.round.direction { return }
  if drill.round.is_review { review(direction) } else { start(drill.round.lesson, direction) }
}

pub fn begin_note() {
  keys.interrupt(:desk_changed)
  notepad.begin()
  focus_desk()
}

pub fn begin_copy() {
  keys.interrupt(:desk_changed)
  notepad.begin_copy()
  focus_desk()
}

// While a button has the focus, the space bar would press it and not write a space.
pub fn focus_desk() {
  if @work is not none { Window.focus("desk") }
}
