// The free sheet, on Read it back.
import test_tabs { BrowserTab, css, open_tab }
import ./helpers { done_count, printed, sheet_cells, sheet_text, write, write_cells }

with test_tabs

fn open_sheet(script: Str = "") -> BrowserTab {
  tab = open_tab("/")
  tab.click("Read it back")
  write_cells(tab, script)
  tab
}

test "two rows are read back, outlast a reload, and leave the progress alone" {
  tab = open_tab("/")
  write(tab, "abcde")
  write(tab, printed(tab))
  progress = tab.stored(:local, "six-keys.progress")
  expect progress is not none
  tab.click("Read it back")
  write_cells(tab, "6")
  expect tab.count(css(".waiting [aria-label=Waiting]")) == 1 and sheet_text(tab) == "⠠"
  rest = "125 24 _ 6 145 1 145 235 / 24 _ 1 134 _ 3456 1245 256"
  write_cells(tab, rest)
  for _ in 0..2 {
    expect sheet_cells(tab) == "6 {rest} |" and sheet_text(tab) == "Hi Dad! i am 7."
    expect tab.texts(css(".written")) == ["H i D a d !", "i a m 7 ."]
    expect tab.count(css(".unread, .ringed")) == 0
    expect tab.stored(:local, "six-keys.progress") == progress
    tab.reload()
    tab.click("Read it back")
  }
}

test "the reading follows an edit, and a dot that's down holds off every other key" {
  tab = open_sheet("1 12 14")
  expect sheet_text(tab) == "abc"
  for _ in 0..3 { tab.press("left") }
  write_cells(tab, "3456")
  expect sheet_text(tab) == "123"
  tab.key_down("f")
  for key in ["backspace", "enter", "left", "right", "up", "down"] {
    tab.press(key)
    expect sheet_cells(tab) == "3456 | 1 12 14"
  }

  tab.key_up("f")
  expect sheet_text(tab) == "1123"
  for _ in 0..2 { tab.press("backspace") }
  expect sheet_text(tab) == "abc"
}

test "a space counts at the start, and two quick chords are two cells" {
  expect sheet_cells(open_sheet("_ 1 2 _ _")) == "_ 1 2 _ _ |"
}

test "the arrows and Backspace repeat while they're held, and Enter doesn't" {
  tab = open_sheet("1 12 14 145 15")
  for key in ["left", "backspace", "enter"] {
    tab.key_down(key)
    tab.key_repeat(key)
    tab.key_up(key)
  }

  expect sheet_cells(tab) == "1 / | 145 15"
  tab.press("up")
  expect sheet_cells(tab) == "| 1 / 145 15"
  for key in ["right", "down"] { tab.press(key) }
  expect sheet_cells(tab) == "1 / 145 | 15"
}

test "the tabs keep the arrow keys while they have the focus" {
  tab = open_sheet("1 12")
  tab.press_in("Read it back", "left")
  expect tab.is_focused("Your note")
  tab.press("right")
  expect sheet_cells(tab) == "1 12 |"
}

test "Enter and chords on the sheet reach neither a lesson nor a note" {
  tab = open_tab("/")
  write(tab, "abcde")
  for target in ["Your note", "I love you. Dad", "Braille it", "Read it back"] { tab.click(target) }
  write_cells(tab, "/ / 6 1 123456 /")
  for screen in ["Your note", "Practice"] {
    tab.click(screen)
    expect tab.is_visible("Show me") and done_count(tab) == 0
  }
}

test "two tabs write on one sheet, and neither loses the other's cells" {
  (first, second) = (open_sheet("1"), open_sheet())
  second.key_down("d")
  write_cells(first, "14")
  second.key_up("d")
  write_cells(first, "145")
  for tab in [first, second] { expect sheet_cells(tab) == "1 14 2 145 |" }
}

test "the sheet works when the browser has no room to save it" {
  tab = open_sheet("1")
  tab.set_storage_full(true)
  write_cells(tab, "12 14")
  expect sheet_text(tab) == "abc"
}
