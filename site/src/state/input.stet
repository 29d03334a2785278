// Decides what each key means, and sends finished chords where they belong.
import widgets/dialog
import ../rules/attempt { Stroke }
import ../rules/cell { blank }
import ../rules/chord { Holder, Key }
import ../rules/lesson { Direction }
import ../rules/sheet { Command }
import ../rules/symbol { Symbol }
import ./drill
import ./free_sheet
import ./keys
import ./notepad
import ./screens { focus_desk }

// The pointers that went down on a drawn key and are still on it. Each taps it as it comes up.
var tapping = Set<Int>()

// The desk and the whole page both send their keys here, so that chords work wherever the focus is.
pub fn key_down(event: KeyEvent) {
  event.stop_propagation()

  // A shortcut is the browser's, and some systems never report a key that comes up during one.
  if event.ctrl or event.meta or event.alt { return keys.lose_track() }
  if event.key == "Escape" { return keys.abandon() }

  direction = screens.activity else return

  // A control that has the focus keeps the keys that work it.
  is_for_control = event.key is " " | "Enter" or event.key.starts_with("Arrow")
  if is_for_control and not event.target_is_self { return }

  if screens.is_on_sheet and command_of(event.key) is some(pressed) {
    use_key(event, () => command(pressed), repeats: event.key != "Enter")
  } else if event.key == "Enter" {
    press_enter(event)
  } else if direction == :writing {
    key = keys.key_at(event.code) else return
    use_key(event, () => press_on_keyboard(key, event.time_stamp))
  } else if Symbol.from_print(event.key) is some(symbol) {
    use_key(event, () => drill.answer(symbol))
  }
}

table command_of(key: Str) -> Command? {
  "Enter"      => Command.write(:row_end)
  "Backspace"  => Command.backspace
  "ArrowLeft"  => Command.move(:left)
  "ArrowRight" => Command.move(:right)
  "ArrowUp"    => Command.move(:up)
  "ArrowDown"  => Command.move(:down)
  else         => none
}

// A chord that's under way lands where it was begun, so nothing else happens on a sheet until then.
pub fn command(given: Command) {
  if keys.chord.dots != blank { return }
  if keys.hands.is_abandoning and given is :write(_) { return }
  if screens.current == :note { notepad.apply_to_copy(given) } else { free_sheet.apply(given) }
}

pub action ask_to_clear() {
  skip if running

  keys.cancel()
  detail = "Every cell on it will be taken out."
  if await dialog.confirm(
    "Clear the sheet?",
    detail: detail,
    accept: "Clear it",
    is_destructive: true,
  ) {
    command(:clear)
  }

  focus_desk()
}

// The results send their Enter here too.
pub fn press_enter(event: KeyEvent) {
  use_key(event, () => {
    if screens.current == :note {
      notepad.show_hint()
    } else if drill.press_enter() {
      screens.go_on()
    }
  })
}

pub fn show_hint() {
  if screens.current == :note { notepad.show_hint() } else { drill.show_hint() }
  focus_desk()
}

// Keeps a key from the browser, and acts on it. One that's held down acts once, unless it
// `repeats`.
fn use_key(event: KeyEvent, act: fn(), repeats: Bool = false) {
  event.prevent_default()
  if repeats or not event.repeat { act() }
  focus_desk()
}

fn press_on_keyboard(key: Key, now_ms: F64) {
  keys.put_down(:keyboard(key))
  if keys.takes_taps { tap(key, now_ms) } else { keys.press(:keyboard(key), key, now_ms) }
}

pub fn key_up(event: KeyEvent) {
  key = keys.key_at(event.code) else return
  release(:keyboard(key), event.time_stamp)
  keys.lift(:keyboard(key))
}

// A click leaves the focus on whatever it hit, which would then keep the space bar and Enter. The
// tabs let no click through to the page, so this starts as the button comes up, and waits for the
// click to be over. It isn't for a touch, since moving the focus can scroll the page, which would
// pull the keys from under other fingers.
pub action return_to_desk() {
  restart if running

  await sleep(0s)
  focus_desk()
}

pub fn pointer_down(key: Key, event: PointerEvent) {
  keys.put_down(:finger(event.id))
  if event.touch and not keys.takes_taps {
    keys.press(:finger(event.id), key, event.time_stamp)
  } else if event.button == 0 {
    _ = @tapping.add(event.id)
  }
}

pub fn pointer_leave(event: PointerEvent) {
  _ = @tapping.swap_remove(event.id)
  keys.lift(:finger(event.id))
}

pub fn pointer_up(key: Key, event: PointerEvent) {
  if keys.chord.holders.has(:finger(event.id)) {
    release(:finger(event.id), event.time_stamp)
  } else if @tapping.swap_remove(event.id) {
    tap(key, event.time_stamp)
  }

  keys.lift(:finger(event.id))
}

fn tap(key: Key, now_ms: F64) {
  if keys.tap(key, now_ms) is some(stroke) { write(stroke) }
}

fn release(holder: Holder, now_ms: F64) {
  if keys.release(holder, now_ms) is some(stroke) { write(stroke) }
}

fn write(stroke: Stroke) {
  // The desk may have been put away while the keys were down.
  if screens.activity != Direction.writing { return }
  if screens.is_on_sheet {
    command(:write(:cell(stroke.cell)))
  } else if screens.current == :note {
    notepad.write(stroke)
  } else {
    drill.write(stroke)
  }
}
