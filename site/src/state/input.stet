// Decides what each key means, and sends finished chords where they belong.
import widgets/dialog
import ../rules/attempt { Stroke }
import ../rules/hands { Key }
import ../rules/lesson { Direction }
import ../rules/sheet { Command }
import ../rules/symbol { Symbol }
import ./drill
import ./free_sheet
import ./keys
import ./notepad
import ./screens { focus_desk }

// The desk and the whole page both send their keys here, so that chords work wherever the focus is.
pub fn key_down(event: KeyEvent) {
  event.stop_propagation()

  // A shortcut is the browser's, and some systems never report a key that comes up during one.
  if event.ctrl or event.meta or event.alt { return keys.interrupt(:shortcut) }
  if event.key == "Escape" { return keys.interrupt(:escape) }

  direction = screens.activity else return

  // A control that has the focus keeps the keys that work it.
  is_for_control = event.key is " " | "Enter" or event.key.starts_with("Arrow")
  if is_for_control and not event.target_is_self { return }

  if screens.is_on_sheet and command_of(event.key) is some(pressed) {
    use_key(event, () => command(pressed), repeats: event.key != "Enter")
  } else if event.key == "Enter" {
    press_enter(event)
  } else if direction == :writing {
    key = keys.key_at(event.code) else return
    use_key(event, () => if keys.key_down(key, event.time_stamp) is some(stroke) { write(stroke) })
  } else if Symbol.from_print(event.key) is some(symbol) {
    use_key(event, () => drill.answer(symbol))
  }
}

table command_of(key: Str) -> Command? {
  "Enter"      => Command.write(:row_end)
  "Backspace"  => Command.backspace
  "ArrowLeft"  => Command.move(:left)
  "ArrowRight" => Command.move(:right)
  "ArrowUp"    => Command.move(:up)
  "ArrowDown"  => Command.move(:down)
  else         => none
}

pub fn command(given: Command) {
  if not keys.hands.allows(given) { return }
  if screens.current == :note { notepad.apply_to_copy(given) } else { free_sheet.apply(given) }
}

pub action ask_to_clear() {
  skip if running

  keys.interrupt(:desk_changed)
  detail = "Every cell on it will be taken out."
  if await dialog.confirm(
    "Clear the sheet?",
    detail: detail,
    accept: "Clear it",
    is_destructive: true,
  ) {
    command(:clear)
  }

  focus_desk()
}

// The results send their Enter here too.
pub fn press_enter(event: KeyEvent) {
  use_key(event, () => {
    if screens.current == :note {
      notepad.show_hint()
    } else if drill.press_enter() {
      screens.go_on()
    }
  })
}

pub fn show_hint() {
  if screens.current == :note { notepad.show_hint() } else { drill.show_hint() }
  focus_desk()
}

// Keeps a key from the browser, and acts on it. One that's held down acts once, unless it
// `repeats`.
fn use_key(event: KeyEvent, act: fn(), repeats: Bool = false) {
  event.prevent_default()
  if repeats or not event.repeat { act() }
  focus_desk()
}

pub fn key_up(event: KeyEvent) {
  key = keys.key_at(event.code) else return
  if keys.key_up(key, event.time_stamp) is some(stroke) { write(stroke) }
}

// A click leaves the focus on whatever it hit, which would then keep the space bar and Enter. The
// tabs let no click through to the page, so this starts as the button comes up, and waits for the
// click to be over. It isn't for a touch, since moving the focus can scroll the page, which would
// pull the keys from under other fingers.
pub action return_to_desk() {
  restart if running

  await sleep(0s)
  focus_desk()
}

pub fn pointer_down(key: Key, event: PointerEvent) {
  if keys.pointer_down(key, event) is some(stroke) { write(stroke) }
}

pub fn pointer_up(key: Key, event: PointerEvent) {
  if keys.pointer_up(key, event) is some(stroke) { write(stroke) }
}

fn write(stroke: Stroke) {
  // The desk may have been put away while the keys were down.
  if screens.activity != Direction.writing { return }
  if screens.is_on_sheet {
    command(:write(:cell(stroke.cell)))
  } else if screens.current == :note {
    notepad.write(stroke)
  } else {
    drill.write(stroke)
  }
}
