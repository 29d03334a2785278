// A sheet that has all the cells that it can hold, in small windows.
import test_tabs { css }
import ./helpers {
  chord, expect_sheet_in_view, is_inside, open_sized, sheet_text, store_sheet, tap_cell,
}

with test_tabs

// One is words, one has no place to wrap, and one is mostly row ends.
const fillings: List<Text> = ["6 125 24 _ 2346 ", "1 12 14 145 15 ", "1 / / / / "]

test "a full sheet says so, and has its cursor and its keys on the screen at either end" {
  set_time_limit(480s)
  (width, height) = each((390, 664), (1366, 650))
  filling = each(fillings)
  tab = open_sized(width, height)
  store_sheet(tab, filling.repeat(60))
  tab.click("Read it back")
  keys = tab.bounding_box(css(".keys"))
  text = sheet_text(tab)
  if width == 390 { tap_cell(tab, "13") } else { chord(tab, "13") }
  tab.press("enter")
  expect sheet_text(tab) == text
  expect tab.texts(css(".count p")) == ["The sheet is full."]
  expect_sheet_in_view(tab, width, height)
  expect is_inside(tab.bounding_box(css("#place-in-text")), tab.bounding_box(css(".plain-text")))

  tab.press("backspace")
  expect not tab.is_visible("The sheet is full.") and tab.is_visible("299 of 300")
  tab.click(css(".written:first-child .word:first-child .character:first-child .place:first-child"))
  tab.press("left")
  expect_sheet_in_view(tab, width, height)
  if width == 390 { tap_cell(tab, "13") } else { chord(tab, "13") }
  expect sheet_text(tab).starts_with("k{text[..1]}") and tab.is_visible("The sheet is full.")
  expect tab.bounding_box(css(".keys")) == keys

  for answer in ["Clear", "Cancel"] { tab.click(answer) }
  expect tab.count(css(".place .cell, .row-end")) == 300
}
