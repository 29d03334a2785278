// Decides what each key means, and sends finished chords where they belong.
import widgets/dialog
import ../rules/attempt { Stroke }
import ../rules/hands { Key }
import ../rules/sheet { Command }
import ../rules/symbol { Symbol }
import ./drill
import ./free_sheet
import ./keys
import ./notepad
import ./screens { focus_desk }

// The desk and the whole page both send their keys here, so that chords work wherever the focus is.
pub fn key_down(event: KeyEvent) {
  event.stop_propagation()

  // A shortcut is the browser's, and some systems never report a key that comes up during one.
  if event.ctrl or event.meta or event.alt { return keys.interrupt(:shortcut) }
  if event.key == "Escape" { return keys.interrupt(:escape) }

  work = screens.work else return

  // A control that has the focus keeps the keys that work it.
  is_for_control = event.key is " " | "Enter" or event.key.starts_with("Arrow")
  if is_for_control and not event.target_is_self { return }

  match work {
    :lesson(_) if event.key == "Enter" => enter_in_round(event)
    :lesson(:reading) => if Symbol.from_print(event.key) is some(symbol) {
      use_key(event, () => drill.answer(symbol))
    }
    :note if event.key == "Enter" => use_key(event, () => notepad.show_hint())
    :note_copy | :free_sheet if command_of(event.key) is some(pressed) =>
      use_key(event, () => command(pressed), repeats: event.key != "Enter")
    else => if keys.key_at(event.code) is some(key) {
      use_key(event, () => write_if_ended(keys.key_down(key, event.time_stamp)))
    }
  }
}

table command_of(key: Str) -> Command? {
  "Enter"      => Command.write(:row_end)
  "Backspace"  => Command.backspace
  "ArrowLeft"  => Command.move(:left)
  "ArrowRight" => Command.move(:right)
  "ArrowUp"    => Command.move(:up)
  "ArrowDown"  => Command.move(:down)
  else         => none
}

pub fn command(given: Command) {
  if not keys.hands.allows(given) { return }
  match screens.work {
    some(:note_copy) => notepad.apply_to_copy(given)
    some(:free_sheet) => free_sheet.apply(given)
    else => {}
  }
}

pub action ask_to_clear() {
  skip if running

  keys.interrupt(:desk_changed)
  detail = "Every cell on it will be taken out."
  if await dialog.confirm(
    "Clear the sheet?",
    detail: detail,
    accept: "Clear it",
    is_destructive: true,
  ) {
    command(:clear)
  }

  focus_desk()
}

// The results send their Enter here too.
pub fn enter_in_round(event: KeyEvent) {
  use_key(event, () => if drill.press_enter() { screens.go_on() })
}

pub fn show_hint() {
  match screens.work {
    some(:lesson(_)) => drill.show_hint()
    some(:note) => notepad.show_hint()
    else => {}
  }

  focus_desk()
}

// Keeps a key from the browser, and acts on it. One that's held down acts once, unless it
// `repeats`.
fn use_key(event: KeyEvent, act: fn(), repeats: Bool = false) {
  event.prevent_default()
  if repeats or not event.repeat { act() }
  focus_desk()
}

pub fn key_up(event: KeyEvent) {
  key = keys.key_at(event.code) else return
  write_if_ended(keys.key_up(key, event.time_stamp))
}

// A click leaves the focus on whatever it hit, which would then keep the space bar and Enter. The
// tabs let no click through to the page, so this starts as the button comes up, and waits for the
// click to be over. It isn't for a touch, since moving the focus can scroll the page, which would
// pull the keys from under other fingers.
pub action return_to_desk() {
  restart if running

  await sleep(0s)
  focus_desk()
}

pub fn pointer_down(key: Key, event: PointerEvent) { write_if_ended(keys.pointer_down(key, event)) }

pub fn pointer_up(key: Key, event: PointerEvent) { write_if_ended(keys.pointer_up(key, event)) }

fn write_if_ended(chord: Stroke?) {
  if chord is some(stroke) { write(stroke) }
}

fn write(stroke: Stroke) {
  match screens.work {
    some(:lesson(:writing)) => drill.write(stroke)
    some(:note) => notepad.write(stroke)
    some(:note_copy | :free_sheet) => command(:write(:cell(stroke.cell)))

    // The desk may have been put away while the keys were down.
    else => {}
  }
}
