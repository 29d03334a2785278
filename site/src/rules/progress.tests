import ./attempt { Attempt, Stroke }
import ./braille { Glyph, Sign }
import ./helpers { dots, glyphs, slip }
import ./symbol { Letter, Symbol, digits, marks, small_letters }

fn Progress.get_right(edit self, text: Str) {
  for glyph in glyphs(text) { @record(:a_to_e, Outcome { glyph }) }
}

fn slipped(glyph: Glyph, made: Slip) -> Outcome {
  Outcome { glyph, slips: [made], missed: [made.wanted] }
}

fn Progress.get_wrong(edit self, wanted: Str, given: Str) {
  @record(:a_to_e, slipped(glyphs(wanted)[0], slip(wanted, given)))
}

test "a mix-up clears after three clean tries in a row, and opens if it's made again" {
  var progress = Progress {}
  progress.get_wrong("e", "i")
  progress.get_right("eiie")
  expect progress.troubles() == [slip("e", "i")]
  progress.get_right("e")
  expect progress.troubles() == []
  progress.get_wrong("e", "i")
  expect progress.mix_ups == [MixUp { slip: slip("e", "i"), times: 2, owed: 3 }]
  expect progress.tallies.get(dots(15)) == Tally { clean: 3, tries: 5 }
}

test "a hint breaks the run" {
  var progress = Progress {}
  progress.get_wrong("e", "i")
  progress.get_right("ee")
  progress.record(:a_to_e, Outcome { glyph: glyphs("e")[0], missed: [dots(15)] })
  progress.get_right("ee")
  expect progress.troubles() == [slip("e", "i")]
}

test "overlooking the number sign in the middle of a number breaks the sign's run" {
  var progress = Progress {}
  progress.get_wrong("3", "c")
  progress.get_right("1 1")
  second_digit = glyphs("12")[1]
  misread = mistake.in_reading(second_digit, :small(:b))
  progress.record(:numbers, slipped(second_digit, misread))
  progress.get_right("1")
  expect progress.troubles() == [slip("3", "c"), misread]
}

test "the commonest trouble comes first, and spacing isn't one" {
  var progress = Progress {}
  for (wanted, given) in [("e", "i"), ("d", "f"), (" ", "a"), ("d", "f")] {
    progress.get_wrong(wanted, given)
  }

  expect progress.troubles() == [slip("d", "f"), slip("e", "i")]
}

test "a forgotten sign counts against the sign and not the digit" {
  var progress = Progress {}
  progress.get_wrong("3", "c")
  expect progress.tallies.get(dots(3456)) == Tally { clean: 0, tries: 1 }
  expect progress.tallies.get(dots(14)) == Tally { clean: 1, tries: 1 }
}

test "a pass takes 85%, is for one direction, and outlasts a bad round" {
  var progress = Progress {}
  progress.add_score(:numbers, :reading, 84)
  for percent in [85, 10] { progress.add_score(:numbers, :writing, percent) }
  expect progress.has_passed(:numbers, :writing) and not progress.has_passed(:numbers, :reading)
}

test "going back to an earlier lesson doesn't forget the furthest" {
  var progress = Progress {}
  progress.record(:numbers, Outcome { glyph: glyphs("1")[0] })
  progress.get_right("a")
  expect progress.furthest == :numbers
}

// In a history, a dot is a clean e, a question mark is an e after a hint, a dash is a clean i, and
// a letter was written in place of an e.
fn histories(length: Int) -> List<Text> {
  if length == 0 { return [""] }
  histories(length - 1).flat_map(start => [".", "?", "-", "i", "d"].map(step => "{start}{step}"))
}

test "a mix-up is open exactly until three clean tries in a row have followed it" {
  var outcomes = Map<u8, Outcome>()
  e = glyphs("e")[0]
  outcomes['.'] = Outcome { glyph: e }
  outcomes['?'] = Outcome { glyph: e, missed: [dots(15)] }
  outcomes['-'] = Outcome { glyph: glyphs("i")[0] }
  outcomes['i'] = slipped(e, slip("e", "i"))
  outcomes['d'] = slipped(e, slip("e", "d"))

  for history in histories(6) {
    var progress = Progress {}
    for step in history.bytes { progress.record(:a_to_e, outcomes[step]) }
    tries_at_e = history.replace("-", "")
    for letter in "id".bytes {
      is_open = tries_at_e.cut_last(letter).1 is some(since) and not since.contains("...")
      expect (history, progress.troubles().has(outcomes[letter].slips[0])) == (history, is_open)
    }
  }
}

type Credit = right | wrong | untouched

// What the character that was last finished does to an open mix-up about the cell.
fn credit(attempt: Attempt, cell: Cell) -> Credit {
  outcome = attempt.done.last() else panic("nothing was finished")
  mix_up = MixUp { slip: mistake.in_writing(outcome.glyph, cell, dots(123456)), times: 1, owed: 2 }
  var progress = Progress { mix_ups: [mix_up] }
  progress.record(:messages, outcome)
  owed = progress.mix_ups[0].owed
  if outcome.glyph.cells().has(cell) {
    expect progress.tallies.get(cell) == Tally { clean: if owed == 1 { 1 } else { 0 }, tries: 1 }
  }

  match owed {
    1 => :right
    2 => :untouched
    else => :wrong
  }
}

// Reads the text, with a first try at its last character.
fn read_after(text: Str, first_try: Symbol) -> Attempt {
  var attempt = Attempt(glyphs(text))
  for i, glyph in glyphs(text) {
    if i == text.size - 1 { _ = attempt.answer(first_try) }
    _ = attempt.answer(glyph.symbol)
  }

  attempt
}

const answers: List<Symbol> =
  small_letters + Letter.all.map(letter => Symbol.capital(letter)) + digits + marks + [Symbol.space]

test "in reading, a sign is right only if the first try is what that sign would make" {
  for answer in answers {
    print = answer.print()[0]
    is_letter = print is 'a'..='z' | 'A'..='Z'

    // Each comes second, since a space at the start of a line is no try at all.
    for (text, sign, is_right) in [
      ("aE", Sign.capital, print is 'A'..='Z'),
      ("a5", Sign.number, print.is_digit()),
      ("1e", Sign.letter, is_letter),
    ] {
      attempt = read_after(text, answer)
      expected = if is_right { Credit.right } else { Credit.wrong }
      expect (text, answer, credit(attempt, sign.cell())) == (text, answer, expected)
      if answer.cell() != dots(15) { expect credit(attempt, dots(15)) == :wrong }
    }

    // A later digit has no sign of its own, but a letter in its place overlooks the number's.
    later = if is_letter { Credit.wrong } else { Credit.untouched }
    expect (answer, credit(read_after("15", answer), dots(3456))) == (answer, later)
  }
}

type Try = hint | chord(Cell)

test "in writing, a cell is right only if it comes first, and before any hint" (
  at_sign: List<Try>,
  at_symbol: List<Try>,
) {
  for (text, sign) in [("aE", dots(6)), ("a5", dots(3456))] {
    var attempt = Attempt(glyphs(text)), has_seen_hint = false
    _ = attempt.write(Stroke { cell: dots(1) })
    var expected = List<Credit>()
    for (cell, tries) in [(sign, at_sign), (dots(15), at_symbol)] {
      wrong_tries = tries.filter(it => it != :chord(cell))
      for wrong in wrong_tries {
        match wrong {
          :hint => attempt.show()
          :chord(given) => _ = attempt.write(Stroke { cell: given })
        }
      }

      has_seen_hint = has_seen_hint or wrong_tries.has(:hint)
      expected.push(if wrong_tries.is_empty() and not has_seen_hint { :right } else { :wrong })
      _ = attempt.write(Stroke { cell })
    }

    expect [sign, dots(15)].map(cell => credit(attempt, cell)) == expected
  }
}

expect Tally { clean: 84, tries: 100 }.is_shaky() and not Tally { clean: 85, tries: 100 }.is_shaky()
