import test_tabs { css, open_blank_tab, open_tab }

with test_tabs

test "every screen fits a phone, where the keys start out latching" {
  tab = open_blank_tab()
  tab.add_touch_screen()
  tab.resize(360, 780)
  tab.visit("/")
  expect tab.is_checked("One key at a time") and tab.bounding_box("Dot 1").width >= 44.0
  expect tab.bounding_box("Space").y < 740.0
  for key in ["Dot 1", "Release"] { tab.tap(key) }
  expect tab.count(css(".line .done")) == 1
  for target in [
    css("#lesson-numbers"),
    "Read",
    css("#lesson-messages"),
    "Cells and progress",
    "Your note",
    "Look under your pillow!",
    "Braille it",
    "Skip to the pattern",
  ] {
    tab.click(target)
    expect not tab.overflows_horizontally(css("html"))
  }
}

test "clicking and typing at random breaks nothing" {
  set_time_limit(120s)
  tab = open_tab("/")
  tab.run_random_steps(80)
  expect tab.texts(css("h1")) == ["Six Keys for Braille"]
}
