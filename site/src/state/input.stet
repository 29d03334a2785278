// Decides what each key means, and sends finished chords where they belong.
import ../rules/chord { Holder }
import ../rules/lesson { Direction }
import ./drill
import ./keys

pub table Screen | title: Str {
  practice       | "Practice"
  progress       | "Cells and progress"
}

pub var screen = Screen.practice

// What the keyboard is being used for, if anything.
live activity: Direction? = match @screen {
  :practice if not drill.round.is_over() => drill.round.direction
  else => none
}

pub fn open(next: Screen) {
  keys.cancel()
  @screen = next
}

pub fn key_down(event: KeyEvent) {
  // A shortcut is the browser's, and some systems never report a key that comes up during one.
  if event.ctrl or event.meta or event.alt or event.key == "Escape" { return keys.cancel() }

  if @activity != Direction.writing { return }
  key = keys.key_at(event.code) else return
  event.prevent_default()
  if not event.repeat { keys.press(:keyboard(key), key, event.time_stamp) }
}

pub fn key_up(event: KeyEvent) {
  if keys.key_at(event.code) is some(key) { release(:keyboard(key), event.time_stamp) }
}

fn release(holder: Holder, now_ms: F64) {
  if keys.release(holder, now_ms) is some(stroke) { drill.write(stroke) }
}
