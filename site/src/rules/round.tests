fn Round.read_line(edit self, roll: Size = 0) -> Text {
  symbols = @attempt.glyphs.map(glyph => glyph.symbol)
  for symbol in symbols { _ = @attempt.answer(symbol) }
  @advance(Progress {}, roll)
  symbols.map(symbol => symbol.print()).join("")
}

test "a round is a warm-up and then lines that all differ" (lesson: Lesson, roll: Size) {
  var round = Round(lesson, :reading, Progress {}, roll)
  expect round.read_line(roll) == lesson.opening
  var seen = Set<Text>()
  while not round.is_over() { _ = seen.add(round.read_line(roll)) }
  expect seen.size == lesson.length
}

test "the score leaves out the warm-up, and rounds down" {
  var round = Round(:a_to_e, :reading, Progress {}, 0)
  for text in ["abcde", "ace"] {
    _ = round.attempt.answer(:small(:z))
    expect round.read_line() == text
  }

  expect round.score() == Score { clean: 2, total: 3 } and round.score().percent() == 66
  expect round.slips().size == 1
}

test "a lesson that's been passed has no warm-up" {
  var progress = Progress {}
  progress.add_score(:a_to_e, :writing, 100)
  expect not Round(:a_to_e, :writing, progress, 0).is_warming_up
  expect Round(:a_to_e, :reading, progress, 0).is_warming_up
}

test "a review keeps to the lessons that have been reached" (roll: Size) {
  var round = Round.review(:reading, Progress { furthest: :f_to_j }, roll)
  while not round.is_over() {
    expect round.read_line(roll).bytes.all(byte => byte is 'a'..='j')
  }
}
