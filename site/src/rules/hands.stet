// What's holding the keys down, and the chord that it's making. A chord gathers the dots of every
// key that goes down, and becomes a cell when the last comes up.
import ./attempt { Stroke }
import ./cell { Cell, Dot, blank }
import ./sheet { Command }

// Nobody sees a mistake and starts a second try in less time than this.
const heels_ms = 300.0

pub type Key = dot(Dot) | space

fn Key.cell(self) -> Cell {
  claim every dot: Dot { result.has(dot) == (self == :dot(dot)) }

  match self {
    :dot(dot) => Cell.of_dot(dot)
    :space => blank
  }
}

// What keeps a key down. A pointer is a finger or the mouse, on a drawn key. The latch holds keys
// for someone who taps them one at a time.
pub type Holder = keyboard(Key) | pointer(id: Int) | latch

// What's known of a holder. All three are false once it's up.
data Hold {
  // The chord isn't over until it comes up.
  is_in_chord: Bool = false,

  // It taps its key as it comes up.
  will_tap: Bool = false,

  // The page is sure to hear it come up, so Escape can wait for that.
  is_watched: Bool = false,
}

// What a holder does to the key that it goes down on.
pub type Effect = press | tap | tap_on_lift | nothing

// What each interruption takes away. A holder is unwatched wherever it could come up unreported, as
// a finger can once its drawn key has gone. Escape also starts the wait.
pub table Interruption | drops_chord: Bool | unwatches_keyboard: Bool | unwatches_pointers: Bool {
  escape               | true              | false                    | false
  desk_changed         | true              | false                    | true
  touch_canceled       | true              | false                    | true
  shortcut             | true              | true                     | true
  page_left            | true              | true                     | true
  browser_menu         | false             | true                     | false
}

fn Interruption.unwatches(self, holder: Holder) -> Bool {
  if holder is :pointer(_) { @unwatches_pointers } else { @unwatches_keyboard }
}

pub type Hands {
  holds: Map<Holder, Hold> = Map(),
  pub readonly dots: Cell = blank,

  // After Escape, the keys are dead until every holder that's watched is up.
  pub readonly is_waiting: Bool = false,
  last_stroke_ms: F64 = 0.0,
  is_on_heels: Bool = false,
}
  // No dot is left over to spoil the next chord.
  claim if not @has_chord() { @dots == blank }
  // The keys are never dead once they're all up, and while they're dead there's no chord to write.
  claim if @is_waiting { @is_watching() and not @has_chord() }
  // Until then, nothing brings them back to life, and only Escape starts the wait.
  claim every pub method except [put_down] {
    @is_waiting or not @is_watching() or not old @is_waiting
  }
  claim every pub method except [interrupt] { old @is_waiting or not @is_waiting }
  // Short of dropping the chord, only its release takes a key or a pointer out of it. So no other
  // method can end a chord early.
  claim every pub method except [lift, interrupt] {
    every holder: Holder {
      holder == :latch or @is_in_chord(holder) or not (old self).is_in_chord(holder)
    }
  }
  claim every pub method except [put_down, lift, interrupt] { @dots == old @dots }

pub fn Hands.new() -> Hands {
  claim not result.has_chord() and not result.is_watching()

  Hands {}
}

fn Hands.hold(self, holder: Holder) -> Hold { @holds.get(holder) else Hold {} }

pub fn Hands.is_in_chord(self, holder: Holder) -> Bool { @hold(holder).is_in_chord }

fn Hands.has_chord(self) -> Bool { @holds.any((_, hold) => hold.is_in_chord) }

fn Hands.is_watched(self, holder: Holder) -> Bool { @hold(holder).is_watched }

fn Hands.is_watching(self) -> Bool { @holds.any((_, hold) => hold.is_watched) }

pub fn Hands.is_watching_pointer(self) -> Bool {
  @holds.any((holder, hold) => hold.is_watched and holder is :pointer(_))
}

// A chord that's under way lands where it was begun, so nothing else happens on a sheet until then.
pub fn Hands.allows(self, command: Command) -> Bool {
  @dots == blank and not (@is_waiting and command is :write(_))
}

// Returns a stroke if this ends a chord, as a tap on the space bar does.
pub fn Hands.put_down(edit self, holder: Holder, key: Key, effect: Effect, now_ms: F64) -> Stroke? {
  spec has_others = any other: Holder { other != holder and (old self).is_watched(other) }
  claim @is_waiting == (old @is_waiting and has_others)
  claim if @is_waiting { result is none }
  claim if effect != :tap and holder != :latch { result is none and (old @dots).is_within(@dots) }
  claim every other: Holder {
    @is_watched(other) == (other == holder or (old self).is_watched(other))
  }

  // A key that goes down again must have come up, even if that was never reported.
  if not @holds.any((other, hold) => other != holder and hold.is_watched) { @is_waiting = false }
  @holds[holder] = Hold { ..@hold(holder), is_watched: true }

  match effect {
    :press => return @strike(holder, key, now_ms)
    :tap => return @strike(:latch, key, now_ms)
    :tap_on_lift => @holds[holder].will_tap = true
    :nothing => {}
  }

  none
}

// Returns a stroke if this ends a chord.
pub fn Hands.lift(edit self, holder: Holder, key: Key, now_ms: F64) -> Stroke? {
  claim if old @is_waiting { result is none }

  // Unless it's a tap, no dot is lost: they're all in the stroke, or all still in the chord.
  claim (old self).hold(holder).will_tap or (result?.cell else @dots) == old @dots
  claim every other: Holder {
    @is_watched(other) == (other != holder and (old self).is_watched(other))
  }

  claim every other: Holder {
    other == :latch or @is_in_chord(other) == (other != holder and (old self).is_in_chord(other))
  }

  is_tap = @hold(holder).will_tap and not @is_in_chord(holder)
  stroke = if is_tap { @strike(:latch, key, now_ms) } else { @release(holder, now_ms) }

  // This can end the wait, so it comes last. Otherwise a tap from during the wait would count.
  @leave_key(holder)
  stroke
}

// The holder is off its key, so it won't tap it, and isn't waited for.
pub fn Hands.leave_key(edit self, holder: Holder) {
  claim every other: Holder {
    @is_watched(other) == (other != holder and (old self).is_watched(other))
  }

  if @is_in_chord(holder) {
    @holds[holder] = Hold { is_in_chord: true }
  } else {
    @holds.swap_remove(holder)
  }

  if not @holds.any((_, hold) => hold.is_watched) { @is_waiting = false }
}

pub fn Hands.interrupt(edit self, cause: Interruption) {
  claim @is_waiting == ((cause == :escape or old @is_waiting) and @is_watching())
  claim @dots == (if cause.drops_chord { blank } else { old @dots })
  claim every holder: Holder {
    @is_in_chord(holder) == ((old self).is_in_chord(holder) and not cause.drops_chord)
      and @is_watched(holder) == ((old self).is_watched(holder) and not cause.unwatches(holder))
  }

  for holder, edit hold in @holds {
    if cause.drops_chord { hold.is_in_chord = false }
    if cause.unwatches(holder) { hold.is_watched = false }
  }

  @holds.retain((_, hold) => hold != Hold {})
  if cause.drops_chord { @dots = blank }
  @is_waiting = (cause == :escape or @is_waiting) and @holds.any((_, hold) => hold.is_watched)
}

// Every press and every tap comes through here. A tap on a dot's key latches it down, and one on
// the space bar lets go of them all.
fn Hands.strike(edit self, holder: Holder, key: Key, now_ms: F64) -> Stroke? {
  if @is_waiting { return none }
  if holder == :latch and key is :dot(dot) {
    @toggle(dot, now_ms)
  } else {
    @press(holder, key, now_ms)
  }

  if holder == :latch and key == :space { @release(:latch, now_ms) } else { none }
}

fn Hands.press(edit self, holder: Holder, key: Key, now_ms: F64) {
  proved require not @is_waiting
  claim @dots == (old @dots).plus(key.cell())
  claim every other: Holder {
    @is_in_chord(other) == (other == holder or (old self).is_in_chord(other))
  }

  if not @has_chord() { @is_on_heels = now_ms - @last_stroke_ms < heels_ms }
  @holds[holder] = Hold { ..@hold(holder), is_in_chord: true }
  @dots = @dots.plus(key.cell())
}

// Returns the chord's stroke if nothing else is in the chord.
fn Hands.release(edit self, holder: Holder, now_ms: F64) -> Stroke? {
  spec was_last = every other: Holder { (old self).is_in_chord(other) == (other == holder) }
  claim (result is not none) == was_last
  claim if was_last { result?.cell == old @dots } else { @dots == old @dots }
  claim every other: Holder {
    @is_in_chord(other) == (other != holder and (old self).is_in_chord(other))
  }

  if not @is_in_chord(holder) { return none }
  @holds[holder].is_in_chord = false
  if @holds.any((_, hold) => hold.is_in_chord) { return none }
  @last_stroke_ms = now_ms
  Stroke { cell: replace(edit @dots, blank), is_on_heels: @is_on_heels }
}

// Latches a dot's key down, or takes the dot back if it's in the chord already.
fn Hands.toggle(edit self, dot: Dot, now_ms: F64) {
  proved require not @is_waiting
  claim every other: Dot {
    @dots.has(other) == ((old @dots).has(other) != (other == dot))
  }

  // Only the latch can take hold, and it lets go only when there's no dot left to hold.
  claim every other: Holder {
    other == :latch or @is_in_chord(other) == (old self).is_in_chord(other)
  }

  claim @is_in_chord(:latch)
    == (@dots.has(dot) or (@dots != blank and (old self).is_in_chord(:latch)))

  if @dots.has(dot) {
    @dots = @dots.minus(Cell.of_dot(dot))
    if @dots == blank {
      @holds[:latch] = Hold { ..@hold(:latch), is_in_chord: false }
    }
  } else {
    @press(:latch, :dot(dot), now_ms)
  }

  // A dot that's tapped is never a late finger.
  @is_on_heels = false
}
