// The six keys and the space bar, on the keyboard and as they're drawn. Each event on them is one
// call here, which returns a stroke if it ends a chord.
import storage
import ../rules/attempt { Stroke }
import ../rules/cell { Dot, all_dots }
import ../rules/hands { Effect, Hands, Interruption, Key }

pub var hands = Hands()

// Some keyboards can't report six keys at once, and a phone has no room for six fingers.
var is_on_phone = Window.matches_media("(pointer: coarse) and (max-width: 600px)")
live saved_latching = storage.slot("six-keys.latching", @is_on_phone)

pub live is_latching = @saved_latching.value
pub live is_latched = @hands.is_in_chord(:latch)
pub live takes_taps = @is_latching or @is_latched

pub table cap(dot: Dot) -> Str {
  1    => "F"
  2    => "D"
  3    => "S"
  4    => "J"
  5    => "K"
  else => "L"
}

// Keys go by their place on the home row, whatever the keyboard's layout.
pub fn key_at(code: Str) -> Key? {
  if code == "Space" { return Key.space }
  Key.dot(try all_dots.first_where(dot => code == "Key{cap(dot)}"))
}

pub fn key_down(key: Key, now_ms: F64) -> Stroke? {
  @hands.put_down(:keyboard(key), key, if @takes_taps { :tap } else { :press }, now_ms)
}

pub fn key_up(key: Key, now_ms: F64) -> Stroke? { @hands.lift(:keyboard(key), key, now_ms) }

// A mouse can't hold a chord, so it always taps.
pub fn pointer_down(key: Key, event: PointerEvent) -> Stroke? {
  effect: Effect = if event.touch and not @takes_taps {
    :press
  } else if event.button == 0 {
    :tap_on_lift
  } else {
    :nothing
  }

  @hands.put_down(:pointer(event.id), key, effect, event.time_stamp)
}

pub fn pointer_up(key: Key, event: PointerEvent) -> Stroke? {
  @hands.lift(:pointer(event.id), key, event.time_stamp)
}

pub fn pointer_leave(event: PointerEvent) { @hands.leave_key(:pointer(event.id)) }

pub fn interrupt(cause: Interruption) { @hands.interrupt(cause) }

pub fn set_latching(is_on: Bool) {
  interrupt(:desk_changed)
  @saved_latching.set(is_on)
}

// A key that's let go in another window is never reported, and would hold the chord open for good.
task notice_leaving {
  loop {
    await Window.wait_for(["blur", "visibilitychange"])
    interrupt(:page_left)
  }
}

// The browser's menu takes the keyboard too, though the window keeps the focus. A drawn key opens
// no menu.
task notice_menu {
  loop {
    await Window.wait_for(["contextmenu"])
    if not @hands.is_watching_pointer() { interrupt(:browser_menu) }
  }
}
