import ./helpers { dots }

fn Chord.down(edit self, dot: Dot) { @press(:keyboard(:dot(dot)), :dot(dot)) }
fn Chord.up(edit self, dot: Dot) -> Cell? { @release(:keyboard(:dot(dot))) }

test "a rolled chord keeps the dots of keys that have already come up" {
  var chord = Chord()
  chord.down(1)
  chord.down(4)
  expect chord.up(1) is none
  chord.down(5)
  expect chord.up(4) is none
  expect chord.up(5) == dots(145)
  expect chord.up(5) is none
}

test "a key under two fingers is down until both lift" {
  var chord = Chord()
  chord.press(:finger(7), :dot(2))
  chord.press(:finger(8), :dot(2))
  expect chord.release(:finger(7)) is none
  expect chord.release(:finger(8)) == dots(2)
}

test "the space bar alone makes a blank cell" {
  var chord = Chord()
  chord.press(:keyboard(:space), :space)
  expect chord.release(:keyboard(:space)) == blank
}

test "a latched dot can be taken back, and taking back the last one writes nothing" {
  var chord = Chord()
  for dot in [1, 2, 4, 2] { chord.toggle(dot) }
  expect chord.release(:latch) == dots(14)
  for dot in [3, 3] { chord.toggle(dot) }
  expect chord.release(:latch) is none
}
