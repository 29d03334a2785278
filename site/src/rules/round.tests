import ./helpers { glyphs, slip }
import ./progress { MixUp }

fn Round.read_line(edit self, roll: Size = 0, progress: Progress = Progress {}) -> Text {
  symbols = @attempt.glyphs.map(glyph => glyph.symbol)
  for symbol in symbols { _ = @attempt.answer(symbol) }
  @advance(progress, roll)
  symbols.map(symbol => symbol.print()).join("")
}

test "a round is a warm-up and then lines that all differ" (lesson: Lesson, roll: Size) {
  var round = Round(lesson, :reading, Progress {}, roll)
  expect round.read_line(roll) == lesson.opening
  var seen = Set<Text>()
  while not round.is_over() { _ = seen.add(round.read_line(roll)) }
  expect seen.size == lesson.length
}

test "the score leaves out the warm-up, and rounds down" {
  var round = Round(:a_to_e, :reading, Progress {}, 0)
  for text in ["abcde", "ace"] {
    _ = round.attempt.answer(:small(:z))
    expect round.read_line() == text
  }

  expect round.score() == Score { clean: 2, total: 3 } and round.score().percent() == 66
  expect round.slips().size == 1
}

test "a lesson that's been passed has no warm-up" {
  var progress = Progress {}
  progress.add_score(:a_to_e, :writing, 100)
  expect not Round(:a_to_e, :writing, progress, 0).is_warming_up
  expect Round(:a_to_e, :reading, progress, 0).is_warming_up
}

test "a review keeps to the lessons that have been reached" (roll: Size) {
  var round = Round.review(:reading, Progress { furthest: :f_to_j }, roll)
  while not round.is_over() {
    expect round.read_line(roll).bytes.all(byte => byte is 'a'..='j')
  }
}

test "a review goes back to an earlier lesson for a mix-up's cell" (roll: Size) {
  mix_ups: List<MixUp> = [MixUp { slip: slip("3", "c"), times: 1, owed: 3 }]
  progress = Progress { mix_ups, furthest: :punctuation }
  var round = Round.review(:reading, progress, roll)
  while not round.is_over() {
    expect round.read_line(roll, progress).bytes.any(byte => byte.is_digit())
  }
}

// What comes after a round of 100 characters, for someone who has passed in the `passed`
// directions.
fn step_after(
  lesson: Lesson,
  direction: Direction,
  clean: Int,
  passed: [Direction],
) -> (Lesson, Direction)? {
  var progress = Progress {}
  for way in passed { progress.add_score(lesson, way, 100) }
  glyph = glyphs("a")[0]
  line =
    List.filled_by(100, i => Outcome { glyph, missed: if i < clean { [] } else { glyph.cells() } })
  Round { lesson, direction, length: 1, finished: [line], unused: [] }.next_step(progress)
}

test step_after {
  :a_to_e, :writing, 84, []                     => (Lesson.a_to_e, Direction.writing)
  :a_to_e, :writing, 85, [:writing]             => (Lesson.a_to_e, Direction.reading)
  :a_to_e, :reading, 85, [:reading]             => (Lesson.a_to_e, Direction.writing)
  :a_to_e, :writing, 85, [:writing, :reading]   => (Lesson.f_to_j, Direction.writing)
  :messages, :reading, 85, [:writing, :reading] => none
}
