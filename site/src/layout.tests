import test_tabs { css, open_blank_tab }

with test_tabs

test "the desk fits a phone, where the keys start out latching" {
  tab = open_blank_tab()
  tab.add_touch_screen()
  tab.resize(360, 780)
  tab.visit("/")
  expect tab.is_checked("One key at a time") and tab.bounding_box("Dot 1").width >= 44.0
  for key in ["Dot 1", "Release"] { tab.tap(key) }
  expect tab.count(css(".line .done")) == 1
  for target in [css("#lesson-numbers"), "Read", css("#lesson-messages")] {
    tab.click(target)
    expect not tab.overflows_horizontally(css("html"))
  }
}
