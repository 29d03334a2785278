// A chord gathers the dots of every key that goes down, and becomes a cell when the last comes up.
import ./cell { Cell, Dot, blank }

pub type Key = dot(Dot) | space

pub fn Key.cell(self) -> Cell {
  claim every dot: Dot { result.has(dot) == (self == :dot(dot)) }

  match self {
    :dot(dot) => Cell.of_dot(dot)
    :space => blank
  }
}

// What keeps a key down. A latch holds it for someone who can only press one key at a time, as
// with a mouse.
pub type Holder = keyboard(Key) | finger(id: Int) | latch

pub type Chord { pub readonly holders: List<Holder>, pub readonly dots: Cell }
  // No dot is left over to spoil the next chord.
  claim if @holders.is_empty() { @dots == blank }
  // Nothing but its release lets go of a key or a finger, so no other method can end a chord early.
  claim every pub method except [release] {
    every holder in old @holders { holder == :latch or @holders.has(holder) }
  }
  claim every pub method except [release, toggle] { (old @dots).is_within(@dots) }

pub fn Chord.new() -> Chord {
  claim result.holders.is_empty()

  Chord { holders: [], dots: blank }
}

pub fn Chord.press(edit self, holder: Holder, key: Key) {
  claim @dots == (old @dots).plus(key.cell())
  claim every other: Holder {
    @holders.has(other) == (other == holder or (old @holders).has(other))
  }

  if not @holders.has(holder) { @holders.push(holder) }
  @dots = @dots.plus(key.cell())
}

// Returns the chord's cell if nothing else is holding a key down.
pub fn Chord.release(edit self, holder: Holder) -> Cell? {
  spec was_last = (old @holders).has(holder) and every other in old @holders { other == holder }
  claim (result is not none) == was_last
  claim if was_last { result == old @dots } else { @dots == old @dots }
  claim every other: Holder {
    @holders.has(other) == (other != holder and (old @holders).has(other))
  }

  if not @holders.has(holder) { return none }
  @holders.retain(other => other != holder)
  if not @holders.is_empty() { return none }
  replace(edit @dots, blank)
}

// Latches a dot's key down, or takes the dot back if it's in the chord already.
pub fn Chord.toggle(edit self, dot: Dot) {
  claim every other: Dot {
    @dots.has(other) == ((old @dots).has(other) != (other == dot))
  }

  // Only the latch can take hold, and it lets go only when there's no dot left to hold.
  claim every holder in @holders { holder == :latch or (old @holders).has(holder) }
  claim @holders.has(:latch) == (@dots.has(dot) or (@dots != blank and (old @holders).has(:latch)))

  if not @dots.has(dot) { return @press(:latch, :dot(dot)) }
  @dots = @dots.minus(Cell.of_dot(dot))
  if @dots == blank { @holders.retain(holder => holder != :latch) }
}
