// Which screen is open, and the ways of getting to the desk.
import ../rules/lesson { Direction, Lesson }
import ./drill
import ./keys
import ./notepad

pub table Screen | title: Str {
  practice       | "Practice"
  progress       | "Cells and progress"
  note           | "Your note"
  read_back      | "Read it back"
}

pub var current = Screen.practice

pub live is_chording_note = @current == :note and notepad.stage == :chording
pub live is_on_sheet = @current == :read_back or (@current == :note and notepad.stage == :checking)

// What the keyboard is being used for, if anything.
pub live activity: Direction? = match @current {
  :practice if not drill.round.is_over() => drill.round.direction
  :note if @is_chording_note => Direction.writing
  _ if @is_on_sheet => Direction.writing
  else => none
}

pub fn open(next: Screen) {
  keys.interrupt(:desk_changed)
  @current = next
}

pub fn start(lesson: Lesson, direction: Direction) {
  open(:practice)
  drill.start(lesson, direction)
  focus_desk()
}

pub fn review(direction: Direction) {
  open(:practice)
  drill.review(direction)
  focus_desk()
}

pub fn go_on() {
  if drill.next_step is some((lesson, direction)) {
    start(lesson, direction)
  } else {
    open(:progress)
  }
}

pub fn turn(direction: Direction) {
  if direction == drill.round.direction { return }
  if drill.round.is_review { review(direction) } else { start(drill.round.lesson, direction) }
}

pub fn begin_note() {
  keys.interrupt(:desk_changed)
  notepad.begin()
  focus_desk()
}

pub fn begin_copy() {
  keys.interrupt(:desk_changed)
  notepad.begin_copy()
  focus_desk()
}

// While a button has the focus, the space bar would press it and not write a space.
pub fn focus_desk() {
  if @activity is not none { Window.focus("desk") }
}
