// Enter asks for a hint, but people also press it out of habit at the end of a line.
import json
import test_tabs { BrowserTab, css, open_tab }
import ./helpers {
  choose_lesson, chord, coach_says, done_count, open_with_progress, printed, read_line, type_keys,
  write,
}
import ./rules/attempt { Outcome }
import ./rules/helpers as rules
import ./rules/lesson { Direction }
import ./rules/progress { MixUp, Progress }

with test_tabs

fn line_of(tab: BrowserTab, direction: Direction) -> Text {
  if direction == :writing { printed(tab) } else { read_line(tab) }
}

fn give(tab: BrowserTab, direction: Direction, text: Str) {
  if direction == :writing { write(tab, text) } else { type_keys(tab, text) }
}

fn shows_hint(tab: BrowserTab) -> Bool {
  tab.count(css(".line .cell.guide")) > 0 or tab.texts(css(".line .print.guide")).join("") != ""
}

test "a perfect round scores 100% with an Enter after each line" {
  (direction, other) = each((Direction.reading, "Write"), (Direction.writing, "Read"))
  tab = open_tab("/")
  tab.click(direction.title)
  for _ in 0..7 {
    give(tab, direction, line_of(tab, direction))
    tab.press("enter")
    expect not shows_hint(tab)
  }

  expect tab.texts(css(".score, .summary header h3")) == ["100%", "Passed in {direction.name}"]
  expect tab.is_visible("Press Enter again to go on.")
  tab.press("enter")
  expect tab.is_visible("Warm-up") and tab.attribute(other, "aria-pressed") == "true"
  tab.click("Cells and progress")
  expect tab.count(css(".shaky")) == 0
}

// Starts a lesson or a review for someone who has an open mix-up, and returns their progress too.
fn open_round(direction: Direction, is_review: Bool) -> (BrowserTab, Progress) {
  progress = Progress { mix_ups: [MixUp { slip: rules.slip("d", "f"), times: 1, owed: 3 }] }
  tab = open_with_progress(progress)
  tab.click(direction.title)
  if is_review {
    for target in ["Cells and progress", "Practice my mix-ups"] { tab.click(target) }
  }

  (tab, progress)
}

fn hold_enter(tab: BrowserTab) {
  tab.key_down("enter")
  for _ in 0..2 { tab.key_repeat("enter") }
  tab.key_up("enter")
}

test "an Enter after each line, however long it's held, leaves no trace in what's saved" {
  set_time_limit(120s)
  (direction, is_review) = (each(Direction.all), each(false, true))
  (tab, before) = open_round(direction, is_review)
  var expected = before
  for number in (if is_review { 1 } else { 0 })..=6 {
    line = line_of(tab, direction)
    give(tab, direction, line)
    hold_enter(tab)
    if number == 0 { continue }
    for glyph in rules.glyphs(line) { expected.record(:a_to_e, Outcome { glyph }) }
  }

  if not is_review { expected.add_score(:a_to_e, direction, 100) }
  expect tab.texts(css(".score")) == ["100%"]
  expect tab.stored(:local, "six-keys.progress") == json.encode(expected)
}

type Step = enter | held_enter | space | right | wrong | show_me | rest_of_line
type Steps = List<Step> where it.size <= 8

// What the next Enter will do, in the words of README.md.
type NextEnter = is_passed_over | is_second | acts

test "whatever comes before it, only the first Enter after a finished line is passed over" (
  direction: Direction,
  is_review: Bool,
  steps: Steps,
) {
  set_time_limit(120s)
  (tab, _) = open_round(direction, is_review)
  if not is_review { give(tab, direction, "abcde") }
  var next = if is_review { NextEnter.acts } else { NextEnter.is_passed_over }
  var line = line_of(tab, direction), at = 0, lines = 0, total = 0, clean = 0
  var is_hinted = false, is_wrong = false

  // The last steps finish the round.
  for step in steps + List.filled(6, Step.rest_of_line) {
    match step {
      :enter | :held_enter => {
        if step == :enter { tab.press("enter") } else { hold_enter(tab) }
        is_hinted = is_hinted or next != :is_passed_over
        next = if next == :is_passed_over { :is_second } else { :acts }
      }
      :space => {
        tab.press("space")
        is_wrong = is_wrong or at > 0
      }
      :wrong => {
        give(tab, direction, "z")
        (is_wrong, next) = (true, :acts)
      }
      :show_me => if not is_hinted and not is_wrong {
        tab.click("Show me")
        (is_hinted, next) = (true, :acts)
      }
      :right | :rest_of_line => {
        count = if step == :right { 1 } else { line.size - at }
        give(tab, direction, line[at..at + count])
        clean += if is_hinted or is_wrong { count - 1 } else { count }
        (at, total, is_hinted, is_wrong, next) = (at + count, total + count, false, false, :acts)
      }
    }

    if at == line.size {
      lines += 1
      if lines == 6 { break }
      (line, at, next) = (line_of(tab, direction), 0, :is_passed_over)
    }

    expect shows_hint(tab) == is_hinted
    expect tab.is_visible("Press Enter again for a hint.") == (next == :is_second)
  }

  expect tab.texts(css(".summary hgroup p"))
    == ["{clean} of {total} characters were right at the first try, with no hint."]
}

test "a second Enter shows the hint, as Show me does at once, and it costs one character" {
  (tab, _) = open_round(:reading, false)
  for _ in 0..2 { type_keys(tab, read_line(tab)) }
  if each(true, false) {
    for key in ["space", "enter"] { tab.press(key) }
    expect coach_says(tab) == ["Press Enter again for a hint."] and not shows_hint(tab)
    tab.press("enter")
  } else {
    tab.click("Show me")
  }

  expect printed(tab) == read_line(tab)[..1]
  for _ in 0..5 { type_keys(tab, read_line(tab)) }
  total = tab.count(css(".summary .written"))
  expect tab.texts(css(".summary hgroup p"))
    == ["{total - 1} of {total} characters were right at the first try, with no hint."]
}

test "one Enter shows the hint after a line's first letter, or just its sign" {
  (lesson, opening) = each(("Letters a to e", "abcde"), ("Capitals", "Dad"))
  tab = open_tab("/")
  choose_lesson(tab, lesson)
  write(tab, opening)
  if opening == "Dad" { chord(tab, "6") } else { write(tab, printed(tab)[..1]) }
  tab.press("enter")
  expect tab.count(css(".current .cell.guide")) == 1
  expect done_count(tab) == if opening == "Dad" { 0 } else { 1 }
}

test "one Enter shows the hint at the start of a review or a note, even just after a lesson's line" {
  (tab, _) = open_round(:writing, false)
  write(tab, "abcde")
  for target in ["Your note", "I love you. Dad", "Braille it"] { tab.click(target) }
  tab.press("enter")
  expect shows_hint(tab)
  for target in ["Cells and progress", "Practice my mix-ups"] { tab.click(target) }
  expect not shows_hint(tab)
  tab.press("enter")
  expect shows_hint(tab)
}

test "a button that's been tabbed to keeps the first Enter after a line" {
  (tab, _) = open_round(:reading, false)
  type_keys(tab, "abcde")
  tab.press_in("Show me", "enter")
  expect shows_hint(tab)
  for _ in 0..6 { type_keys(tab, read_line(tab)) }
  tab.press_in(css(".summary .primary"), "enter")
  expect not tab.is_visible(css(".summary")) and tab.is_visible("Warm-up")
}

test "a second Enter that's held goes on from the results, and does no more" {
  // The lesson is passed first, so that a poor round leads to another with no warm-up.
  (tab, _) = open_round(:reading, false)
  for _ in 0..7 { type_keys(tab, read_line(tab)) }
  choose_lesson(tab, "Letters a to e")
  for _ in 0..6 { type_keys(tab, "z{read_line(tab)}") }
  for _ in 0..2 { hold_enter(tab) }
  expect tab.is_visible("Line 1 of 6") and not shows_hint(tab)
}
