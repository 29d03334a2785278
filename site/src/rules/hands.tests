import ./helpers { dots }

fn Hands.down(edit self, dot: Dot) { _ = @put_down(:keyboard(:dot(dot)), :dot(dot), :press, 0.0) }
fn Hands.up(edit self, dot: Dot) -> Cell? { @lift(:keyboard(:dot(dot)), :dot(dot), 0.0)?.cell }

fn Hands.tap(edit self, key: Key) -> Cell? {
  stroke = @put_down(:keyboard(key), key, :tap, 0.0)
  _ = @lift(:keyboard(key), key, 0.0)
  stroke?.cell
}

test "a rolled chord keeps the dots of keys that have already come up" {
  var hands = Hands()
  hands.down(1)
  hands.down(4)
  expect hands.up(1) is none
  hands.down(5)
  expect hands.up(4) is none
  expect hands.up(5) == dots(145)
  expect hands.up(5) is none
}

test "a key under two fingers is down until both lift" {
  var hands = Hands()
  for id in [7, 8] { _ = hands.put_down(:pointer(id), :dot(2), :press, 0.0) }
  expect hands.lift(:pointer(7), :dot(2), 0.0) is none
  expect hands.lift(:pointer(8), :dot(2), 0.0)?.cell == dots(2)
}

test "the space bar alone makes a blank cell" {
  var hands = Hands()
  _ = hands.put_down(:keyboard(:space), :space, :press, 0.0)
  expect hands.lift(:keyboard(:space), :space, 0.0)?.cell == blank
}

test "a latched dot can be taken back, and taking back the last one leaves no chord" {
  var hands = Hands()
  for dot in [1, 2, 4, 2] { expect hands.tap(:dot(dot)) is none }
  expect hands.tap(:space) == dots(14)
  for dot in [3, 3] { expect hands.tap(:dot(dot)) is none }
  expect hands.release(:latch, 0.0) is none
}

test "each interruption drops the chord or leaves it, and decides what Escape can wait for" {
  (cause, keeps_chord, waits_for_key, waits_for_pointer) = each(
    (Interruption.escape, false, true, true),
    (Interruption.desk_changed, false, true, false),
    (Interruption.touch_canceled, false, true, false),
    (Interruption.shortcut, false, false, false),
    (Interruption.page_left, false, false, false),
    (Interruption.browser_menu, true, false, true),
  )
  for (holder, is_awaited) in [
    (Holder.keyboard(:dot(6)), waits_for_key),
    (Holder.pointer(7), waits_for_pointer),
  ] {
    var hands = Hands()
    _ = hands.put_down(holder, :dot(6), :press, 0.0)
    hands.interrupt(cause)
    expect hands.dots == (if keeps_chord { dots(6) } else { blank })
    hands.interrupt(:escape)
    expect hands.is_waiting == is_awaited
  }
}

test "a tap that ends the wait after Escape latches nothing" {
  var hands = Hands()
  _ = hands.put_down(:pointer(1), :dot(2), :tap_on_lift, 0.0)
  hands.interrupt(:escape)
  _ = hands.lift(:pointer(1), :dot(2), 0.0)
  expect hands.dots == blank and not hands.is_waiting
}

test "a key that goes down again is taken to have come up, which can end the wait" {
  var hands = Hands()
  hands.down(6)
  hands.interrupt(:escape)
  hands.down(6)
  expect hands.up(6) == dots(6)
}

test "a key that's let go unseen under the browser's menu holds its chord open until Escape" {
  var hands = Hands()
  hands.down(6)
  hands.interrupt(:browser_menu)
  hands.down(1)
  expect hands.up(1) is none
  hands.interrupt(:escape)
  hands.down(1)
  expect hands.up(1) == dots(1)
}
