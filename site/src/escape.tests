// What the keys do after Escape has abandoned a chord.
import test_tabs { BrowserTab, css, open_tab }
import ./helpers { done_count, leave_window_and_return, sheet_cells }

with test_tabs

fn open_sheet() -> BrowserTab {
  tab = open_tab("/")
  tab.click("Read it back")
  tab
}

fn escape_with_l_down(tab: BrowserTab) {
  tab.key_down("l")
  tab.press("escape")
}

test "in a note, nothing is written or counted after Escape until every key is up" {
  tab = open_tab("/")
  tab.click("Your note")
  tab.type("What would you like to say?", "ab")
  tab.click("Braille it")
  escape_with_l_down(tab)
  tab.press("f")
  tab.key_up("l")
  expect done_count(tab) == 0 and tab.count(css(".coach h3")) == 0
  tab.press("f")
  expect done_count(tab) == 1 and tab.count(css(".slipped")) == 0
}

test "on a sheet, nothing is written after Escape until every key is up" {
  tab = open_sheet()
  escape_with_l_down(tab)
  tab.press("f")
  tab.key_up("l")
  expect sheet_cells(tab) == "|"
  tab.press("f")
  expect sheet_cells(tab) == "1 |"
}

test "a key that's let go in another window after Escape doesn't leave the keys dead" {
  tab = open_sheet()
  escape_with_l_down(tab)
  leave_window_and_return(tab)
  tab.press("f")
  expect sheet_cells(tab) == "1 |"
}
