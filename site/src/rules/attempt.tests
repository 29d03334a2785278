import ./helpers { dots, glyphs }
import ./mistake { Kind }

fn after_chords(text: Str, chords: [Int], is_on_heels: Bool = false) -> Attempt {
  var attempt = Attempt(glyphs(text))
  for chord in chords { _ = attempt.write(Stroke { cell: dots(chord), is_on_heels }) }
  attempt
}

fn Attempt.kinds(self) -> List<Kind> { @done.flat_map(done => done.slips.map(slip => slip.kind)) }

test "a line is finished by its cells, signs and all" {
  expect after_chords("A 12", [6, 1, 0, 3456, 1, 12]).is_finished()
  expect after_chords("A 12", [1, 0, 1, 12]).done.is_empty()
}

test "a space is ignored until something of the line has been written or read" {
  expect after_chords("A", [0, 0]).is_untouched()
  expect after_chords("A", [6, 0, 1]).kinds() == [:spacing]
  var attempt = Attempt(glyphs("ab"))
  for symbol in [Symbol.space, :small(:a), :space, :small(:b)] { _ = attempt.answer(symbol) }
  expect attempt.done.map(outcome => outcome.is_clean()) == [true, false]
}

test "a word in capitals takes both its signs, and no third" {
  expect after_chords("OK", [6, 6, 135, 13]).is_finished()
  expect after_chords("OK", [6, 135, 13]).done.is_empty()
  expect after_chords("OK", [6, 135, 6, 135]).kinds() == [:no_capital_sign]
  expect after_chords("OK", [6, 6, 6, 135]).kinds() == [:needless_sign]
}

test "a hint between the two capital signs misses the sign, and one after them doesn't" {
  (chords, missed) = each((1, 2), (2, 1))
  var attempt = after_chords("OK", List.filled(chords, 6))
  attempt.show()
  for chord in [6, 6, 135][chords..] { _ = attempt.write(Stroke { cell: dots(chord) }) }
  expect attempt.done[0].missed.size == missed
}

test "a sign and its symbol each keep their first slip" {
  attempt = after_chords("5", [15, 1, 3456, 24, 1, 15])
  expect attempt.kinds() == [:no_number_sign, :mirror]
}

test "a chord that splits in two or three is one late finger" {
  expect after_chords("d", [14, 5, 145], is_on_heels: true).kinds() == [:late_finger]
  expect after_chords("d", [1, 4, 5, 145], is_on_heels: true).kinds() == [:late_finger]
}

test "the pieces of a split chord never count as the cell" {
  expect not after_chords("d", [14, 5], is_on_heels: true).is_finished()
}

test "a finger isn't late if it comes after a pause, or brings other dots" {
  expect after_chords("d", [14, 5, 145]).kinds() == [:incomplete]
  expect after_chords("d", [14, 15, 145], is_on_heels: true).kinds() == [:incomplete]
  expect after_chords("d", [14, 56, 145], is_on_heels: true).kinds() == [:incomplete]
}

test "a late finger on a second try doesn't rename the first mistake" {
  var attempt = after_chords("d", [14, 14])
  _ = attempt.write(Stroke { cell: dots(5), is_on_heels: true })
  expect attempt.latest_slip?.kind == Kind.late_finger
  _ = attempt.write(Stroke { cell: dots(145) })
  expect attempt.kinds() == [:incomplete]
}

test "a hint is about one character" {
  var attempt = Attempt(glyphs("ab"))
  attempt.show()
  expect attempt.answer(:small(:a))?.is_clean() == false
  expect attempt.answer(:small(:b))?.is_clean() == true
  expect attempt.answer(:small(:b)) is none
}
