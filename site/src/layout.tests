import json
import test_tabs { BrowserTab, css, open_blank_tab, open_tab }
import ./helpers {
  cells_of, choose_lesson, chord, coach_says, done_count, is_inside, open_sized, open_unlatched,
  printed, read_line, store_progress, tap_cell, type_keys, write,
}
import ./rules/braille { Glyph, single_signs }
import ./rules/lesson { Lesson }
import ./rules/mistake
import ./rules/progress { MixUp, Progress }
import ./rules/symbol { marks, small_letters }
import ./rules/wording { trouble_name }

with test_tabs

test "every screen fits a phone, where the keys start out latching" {
  tab = open_blank_tab()
  tab.add_touch_screen()
  tab.resize(360, 780)
  tab.visit("/")
  expect tab.is_checked("One key at a time") and tab.bounding_box("Dot 1").width >= 44.0
  expect tab.bounding_box("Space").y < 740.0
  for key in ["Dot 1", "Release"] { tab.tap(key) }
  expect tab.count(css(".line .done")) == 1
  for target in [
    css("#lesson-numbers"),
    "Read",
    css("#lesson-messages"),
    "Cells and progress",
    "Your note",
    "Look under your pillow!",
    "Braille it",
    "Skip to the pattern",
    "Read it back",
  ] {
    tab.click(target)
    expect not tab.overflows_horizontally(css("html"))
  }
}

test "on a phone, the latching can be turned off" {
  set_time_limit(120s)
  tab = open_sized(390, 664)
  tab.click("One key at a time")
  chord(tab, "1")
  expect done_count(tab) == 1
}

test "clicking and typing at random breaks nothing" {
  set_time_limit(120s)
  tab = open_tab("/")
  tab.run_random_steps(80)
  expect tab.texts(css("h1")) == ["Six Keys for Braille"]
}

test "on a phone, a lesson's keys stay put through a round" {
  set_time_limit(960s)
  (lesson, lines) = each(("Letters a to e", 7), ("Short messages", 4))
  tab = open_sized(390, 664)
  choose_lesson(tab, lesson)

  // Reaching a key scrolls the page, once.
  tab.tap("Space")
  keys = tab.bounding_box(css(".keys"))
  for _ in 0..lines {
    boxes = tab.bounding_boxes(css(".line, .word, .keys"))
    expect boxes.last() == keys and boxes[1..boxes.size - 1].all(word => is_inside(word, boxes[0]))
    for dots in cells_of(printed(tab)) { tap_cell(tab, dots) }
  }

  expect tab.count(css("#desk")) == 0
}

test "on a phone, no explanation moves a lesson's keys" {
  set_time_limit(240s)
  tab = open_unlatched(each(360, 390), 664)
  choose_lesson(tab, "Letters p to t")
  write(tab, "p")
  keys = tab.bounding_box(css(".keys"))

  // The last two are a late finger, which has the longest explanation.
  for wrong in ["12456", "123456", "6", "1", "2345"] {
    chord(tab, wrong, pause: 100ms)
    expect tab.bounding_box(css(".keys")) == keys
  }

  expect coach_says(tab)[0] == "Late finger"
}

test "on a phone, a long reason can be read in full, and leaves the keys where they were" {
  set_time_limit(240s)
  tab = open_sized(390, 664)
  choose_lesson(tab, "Capitals")
  for dots in cells_of("Dad") { tap_cell(tab, dots) }
  keys = tab.bounding_boxes(css(".dot"))
  for dots in ["3"] + cells_of(printed(tab)) { tap_cell(tab, dots) }
  expect tab.texts(css(".margin p"))
    == ["Line 2 of 6", "Chosen for telling the capital sign from the apostrophe"]
  expect not tab.overflows_horizontally(css("html, .reason"))
  expect is_inside(tab.bounding_box(css(".reason")), tab.bounding_box(css(".margin")))
  expect tab.bounding_boxes(css(".dot")) == keys
}

// Any two cells are mixed up, and more often the longer their reason is. So each line is chosen for
// the longest reason that it can have.
fn wordiest_progress() -> Progress {
  cells = (small_letters + marks).map(it => it.cell()) + single_signs.map(it => it.cell())
  unsigned = Glyph { sign: none, symbol: :space }
  slips = cells.filter_map(wanted => {
    others = cells.filter(given => given != wanted)
    others
      .map(given => mistake.in_writing(unsigned, wanted, given))
      .max_by(slip => trouble_name(slip).size)
  })

  mix_ups = slips.map(slip => MixUp { slip, times: trouble_name(slip).size, owed: 3 })
  Progress { mix_ups, furthest: :messages }
}

// Checks the lesson in a window of this width, and returns where on the page its keys are.
fn fit_lesson(tab: BrowserTab, width: Int) -> List<(F64, F64)> {
  tab.resize(width, 664)
  expect (width, tab.overflows_horizontally(css("html, .paper, .reason"))) == (width, false)
  boxes = tab.bounding_boxes(css(".margin, .margin p"))
  expect (width, boxes.filter(box => not is_inside(box, boxes[0]))) == (width, [])
  top = tab.bounding_box(css("h1")).y
  tab.bounding_boxes(css(".key")).map(key => (key.x, key.y - top))
}

// Besides a phone and a laptop, these are just past each width at which the layout changes.
const widths: List<Int> = [390, 481, 556, 661, 747, 901, 1024, 1366]

test "in any window, a lesson or a review fits with its whole reason, and its keys stay put" {
  set_time_limit(480s)
  title = each(Lesson.all.map(it => Text(it.title)) + ["Review"])
  direction = each("Write", "Read")
  tab = open_sized(1366, 664)
  tab.set_reduced_motion(true)
  store_progress(tab, json.encode(wordiest_progress()))
  if title == "Review" {
    for target in ["Cells and progress", "Practice my mix-ups"] { tab.click(target) }
  } else {
    choose_lesson(tab, title)
  }

  tab.click(direction)
  keys = widths.map(width => fit_lesson(tab, width))
  for _ in 0..2 {
    if direction == "Write" { write(tab, printed(tab)) } else { type_keys(tab, read_line(tab)) }
    expect tab.count(css(".reason")) == 1
    expect widths.map(width => fit_lesson(tab, width)) == keys
  }
}
