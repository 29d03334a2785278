import ./helpers { dots, glyphs, slip }

fn Progress.get_right(edit self, text: Str) {
  for glyph in glyphs(text) { @record(:a_to_e, Outcome { glyph }) }
}

fn Progress.get_wrong(edit self, wanted: Str, given: Str) {
  @record(:a_to_e, Outcome { glyph: glyphs(wanted)[0], slips: [slip(wanted, given)] })
}

test "a mix-up clears after three clean tries in a row, and opens if it's made again" {
  var progress = Progress {}
  progress.get_wrong("e", "i")
  progress.get_right("eiie")
  expect progress.troubles() == [slip("e", "i")]
  progress.get_right("e")
  expect progress.troubles() == []
  progress.get_wrong("e", "i")
  expect progress.mix_ups == [MixUp { slip: slip("e", "i"), times: 2, owed: 3 }]
  expect progress.tallies.get(dots(15)) == Tally { clean: 3, tries: 5 }
}

test "a hint breaks the run" {
  var progress = Progress {}
  progress.get_wrong("e", "i")
  progress.get_right("ee")
  progress.record(:a_to_e, Outcome { glyph: glyphs("e")[0], was_shown: true })
  progress.get_right("ee")
  expect progress.troubles() == [slip("e", "i")]
}

test "overlooking the number sign in the middle of a number breaks the sign's run" {
  var progress = Progress {}
  progress.get_wrong("3", "c")
  progress.get_right("1 1")
  second_digit = glyphs("12")[1]
  misread = mistake.in_reading(second_digit, :small(:b))
  progress.record(:numbers, Outcome { glyph: second_digit, slips: [misread] })
  progress.get_right("1")
  expect progress.troubles() == [slip("3", "c"), misread]
}

test "the commonest trouble comes first, and spacing isn't one" {
  var progress = Progress {}
  for (wanted, given) in [("e", "i"), ("d", "f"), (" ", "a"), ("d", "f")] {
    progress.get_wrong(wanted, given)
  }

  expect progress.troubles() == [slip("d", "f"), slip("e", "i")]
}

test "a forgotten sign counts against the sign and not the digit" {
  var progress = Progress {}
  progress.get_wrong("3", "c")
  expect progress.tallies.get(dots(3456)) == Tally { clean: 0, tries: 1 }
  expect progress.tallies.get(dots(14)) == Tally { clean: 1, tries: 1 }
}

test "a pass takes 85%, is for one direction, and outlasts a bad round" {
  var progress = Progress {}
  progress.add_score(:numbers, :reading, 84)
  for percent in [85, 10] { progress.add_score(:numbers, :writing, percent) }
  expect progress.has_passed(:numbers, :writing) and not progress.has_passed(:numbers, :reading)
}

test "going back to an earlier lesson doesn't forget the furthest" {
  var progress = Progress {}
  progress.record(:numbers, Outcome { glyph: glyphs("1")[0] })
  progress.get_right("a")
  expect progress.furthest == :numbers
}

// In a history, a dot is a clean e, a question mark is an e after a hint, a dash is a clean i, and
// a letter was written in place of an e.
fn histories(length: Int) -> List<Text> {
  if length == 0 { return [""] }
  histories(length - 1).flat_map(start => [".", "?", "-", "i", "d"].map(step => "{start}{step}"))
}

test "a mix-up is open exactly until three clean tries in a row have followed it" {
  var outcomes = Map<u8, Outcome>()
  e = glyphs("e")[0]
  outcomes['.'] = Outcome { glyph: e }
  outcomes['?'] = Outcome { glyph: e, was_shown: true }
  outcomes['-'] = Outcome { glyph: glyphs("i")[0] }
  outcomes['i'] = Outcome { glyph: e, slips: [slip("e", "i")] }
  outcomes['d'] = Outcome { glyph: e, slips: [slip("e", "d")] }

  for history in histories(6) {
    var progress = Progress {}
    for step in history.bytes { progress.record(:a_to_e, outcomes[step]) }
    tries_at_e = history.replace("-", "")
    for letter in "id".bytes {
      is_open = tries_at_e.cut_last(letter).1 is some(since) and not since.contains("...")
      expect (history, progress.troubles().has(outcomes[letter].slips[0])) == (history, is_open)
    }
  }
}

expect Tally { clean: 84, tries: 100 }.is_shaky() and not Tally { clean: 85, tries: 100 }.is_shaky()
