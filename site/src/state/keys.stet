// The six keys and the space bar, and the chord that's being made on them.
import storage
import ../rules/attempt { Stroke }
import ../rules/cell { Dot, all_dots }
import ../rules/chord { Chord, Holder, Key }
import ../rules/hands { Hands }

// Nobody sees a mistake and starts a second try in less time than this.
const heels_ms = 300.0

pub var chord = Chord()
pub var hands = Hands()
var last_stroke_ms = 0.0
var is_on_heels = false

// Whatever is down on a drawn key, the mouse included.
live fingers = @hands.down.filter(holder => holder is :finger(_))

// Some keyboards can't report six keys at once, and a phone has no room for six fingers.
var is_on_phone = Window.matches_media("(pointer: coarse) and (max-width: 600px)")
live saved_latching = storage.slot("six-keys.latching", @is_on_phone)

pub live is_latching = @saved_latching.value
pub live is_latched = @chord.holders.has(:latch)
pub live takes_taps = @is_latching or @is_latched

pub table cap(dot: Dot) -> Str {
  1    => "F"
  2    => "D"
  3    => "S"
  4    => "J"
  5    => "K"
  else => "L"
}

// Keys go by their place on the home row, whatever the keyboard's layout.
pub fn key_at(code: Str) -> Key? {
  if code == "Space" { return Key.space }
  Key.dot(try all_dots.first_where(dot => code == "Key{cap(dot)}"))
}

pub fn put_down(holder: Holder) {
  // A key that goes down again must have come up, even if that was never reported.
  lift(holder)
  @hands.put_down(holder)
}

pub fn lift(holder: Holder) { @hands.lift(holder) }

pub fn press(holder: Holder, key: Key, now_ms: F64) {
  if @hands.is_abandoning { return }
  if @chord.holders.is_empty() { @is_on_heels = now_ms - @last_stroke_ms < heels_ms }
  @chord.press(holder, key)
}

pub fn release(holder: Holder, now_ms: F64) -> Stroke? {
  if @hands.is_abandoning { return none }
  cell = try @chord.release(holder)
  @last_stroke_ms = now_ms
  Stroke { cell, is_on_heels: @is_on_heels }
}

// With one key at a time, a dot's key latches down, and the space bar releases them all.
pub fn tap(key: Key, now_ms: F64) -> Stroke? {
  if @hands.is_abandoning { return none }
  if key is :dot(dot) {
    @is_on_heels = false
    @chord.toggle(dot)
    return none
  }

  press(:latch, key, now_ms)
  release(:latch, now_ms)
}

pub fn abandon() {
  @chord = Chord()
  @hands.abandon()
}

// For when the drawn keys may be put away, after which no finger on them is heard from again.
pub fn cancel() {
  @chord = Chord()
  for finger in copy @fingers { lift(finger) }
}

// For when any key may come up without being reported.
pub fn lose_track() {
  @chord = Chord()
  @hands = Hands()
}

pub fn set_latching(is_on: Bool) {
  cancel()
  @saved_latching.set(is_on)
}

// A key that's let go in another window is never reported, and would hold the chord open for good.
task cancel_when_away {
  loop {
    await Window.wait_for(["blur", "visibilitychange"])
    lose_track()
  }
}

// The browser's menu takes the keyboard too, though the window keeps the focus. A drawn key opens
// no menu.
task forget_keys_under_menu {
  loop {
    await Window.wait_for(["contextmenu"])
    if @fingers.is_empty() { @hands = Hands() }
  }
}
