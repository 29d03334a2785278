// Decides what each key means, and sends finished chords where they belong.
import ../rules/attempt { Stroke }
import ../rules/chord { Holder, Key }
import ../rules/lesson { Direction, Lesson }
import ../rules/symbol { Symbol }
import ./drill
import ./keys
import ./notepad

pub table Screen | title: Str {
  practice       | "Practice"
  progress       | "Cells and progress"
  note           | "Your note"
}

pub var screen = Screen.practice

// What the keyboard is being used for, if anything.
live activity: Direction? = match @screen {
  :practice if not drill.round.is_over() => drill.round.direction
  :note if notepad.stage == :chording => Direction.writing
  else => none
}

pub fn open(next: Screen) {
  keys.cancel()
  @screen = next
}

pub fn start(lesson: Lesson, direction: Direction) {
  open(:practice)
  drill.start(lesson, direction)
  focus_desk()
}

pub fn review(direction: Direction) {
  open(:practice)
  drill.review(direction)
  focus_desk()
}

pub fn go_on() {
  if drill.next_step is some((lesson, direction)) {
    start(lesson, direction)
  } else {
    open(:progress)
  }
}

pub fn turn(direction: Direction) {
  if direction == drill.round.direction { return }
  if drill.round.is_review { review(direction) } else { start(drill.round.lesson, direction) }
}

pub fn begin_note() {
  keys.cancel()
  notepad.begin()
  focus_desk()
}

// The desk and the whole page both send their keys here, so that chords work wherever the focus is.
pub fn key_down(event: KeyEvent) {
  event.stop_propagation()

  // A shortcut is the browser's, and some systems never report a key that comes up during one.
  if event.ctrl or event.meta or event.alt or event.key == "Escape" { return keys.cancel() }

  direction = @activity else return

  // A control that has the focus keeps the keys that work it.
  if event.key is " " | "Enter" and not event.target_is_self { return }

  if event.key == "Enter" {
    if take_key(event) { show_hint() }
  } else if direction == :writing {
    chord_key_down(event)
  } else if Symbol.from_print(event.key) is some(symbol) {
    if take_key(event) { drill.answer(symbol) }
  }
}

pub fn show_hint() {
  if @screen == :note { notepad.show_hint() } else { drill.show_hint() }
  focus_desk()
}

fn chord_key_down(event: KeyEvent) {
  key = keys.key_at(event.code) else return
  if not take_key(event) { return }

  if keys.is_latching or keys.is_latched {
    tap(key, event.time_stamp)
  } else {
    keys.press(:keyboard(key), key, event.time_stamp)
  }
}

// Keeps a key from the browser. Returns false if it's only repeating because it's held down.
fn take_key(event: KeyEvent) -> Bool {
  event.prevent_default()
  focus_desk()
  not event.repeat
}

pub fn focus_desk() {
  if @activity is not none { Window.focus("desk") }
}

pub fn key_up(event: KeyEvent) {
  if keys.key_at(event.code) is some(key) { release(:keyboard(key), event.time_stamp) }
}

pub fn pointer_down(key: Key, event: PointerEvent) {
  if event.button != 0 { return }
  focus_desk()

  if event.touch and not keys.is_latching {
    keys.press(:finger(event.id), key, event.time_stamp)
  } else {
    tap(key, event.time_stamp)
  }
}

pub fn pointer_up(event: PointerEvent) { release(:finger(event.id), event.time_stamp) }

fn tap(key: Key, now_ms: F64) {
  if keys.tap(key, now_ms) is some(stroke) { write(stroke) }
}

fn release(holder: Holder, now_ms: F64) {
  if keys.release(holder, now_ms) is some(stroke) { write(stroke) }
}

fn write(stroke: Stroke) {
  // The desk may have been put away while the keys were down.
  if @activity != Direction.writing { return }
  if @screen == :note { notepad.write(stroke) } else { drill.write(stroke) }
}
