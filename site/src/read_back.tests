// The free sheet, on Read it back.
import test_tabs { BrowserTab, css, open_tab }
import ./helpers {
  coach_says, done_count, open_note, open_sheet, printed, sheet_cells, sheet_text, write,
  write_cells,
}

with test_tabs

test "two rows are read back, outlast a reload, and leave the progress alone" {
  tab = open_tab("/")
  write(tab, "abcde")
  write(tab, printed(tab))
  progress = tab.stored(:local, "six-keys.progress")
  expect progress is not none
  tab.click("Read it back")
  write_cells(tab, "6")
  expect tab.count(css(".waiting [aria-label=Waiting]")) == 1 and sheet_text(tab) == "⠠"
  expect coach_says(tab) == ["Waiting: dot 6", "The capital sign is waiting for a letter."]
  rest = "125 24 _ 6 145 1 145 235 / 24 _ 1 134 _ 3456 1245 256"
  write_cells(tab, rest)
  for _ in 0..2 {
    expect sheet_cells(tab) == "6 {rest} |" and sheet_text(tab) == "Hi Dad! i am 7."
    expect tab.texts(css(".written")) == ["H i D a d !", "i a m 7 ."]
    expect tab.count(css(".unread, .ringed")) == 0
    expect tab.stored(:local, "six-keys.progress") == progress
    tab.reload()
    tab.click("Read it back")
  }
}

test "the reading follows an edit, and a dot that's down holds off every other key" {
  tab = open_sheet("1 12 14")
  expect sheet_text(tab) == "abc"
  for _ in 0..3 { tab.press("left") }
  write_cells(tab, "3456")
  expect sheet_text(tab) == "123"
  tab.key_down("f")
  for key in ["backspace", "enter", "left", "right", "up", "down"] {
    tab.press(key)
    expect sheet_cells(tab) == "3456 | 1 12 14"
  }

  tab.key_up("f")
  expect sheet_text(tab) == "1123"
  for _ in 0..2 { tab.press("backspace") }
  expect sheet_text(tab) == "abc"
}

test "a space counts at the start, and two quick chords are two cells" {
  expect sheet_cells(open_sheet("_ 1 2 _ _")) == "_ 1 2 _ _ |"
}

test "the arrows and Backspace repeat while they're held, and Enter doesn't" {
  tab = open_sheet("1 12 14 145 15")
  for key in ["left", "backspace", "enter"] {
    tab.key_down(key)
    tab.key_repeat(key)
    tab.key_up(key)
  }

  expect sheet_cells(tab) == "1 / | 145 15"
  tab.press("up")
  expect sheet_cells(tab) == "| 1 / 145 15"
  for key in ["right", "down"] { tab.press(key) }
  expect sheet_cells(tab) == "1 / 145 | 15"
}

test "the tabs keep the arrow keys while they have the focus" {
  tab = open_sheet("1 12")
  tab.press_in("Read it back", "left")
  expect tab.is_focused("Your note")
  tab.press("right")
  expect sheet_cells(tab) == "1 12 |"
}

test "Enter and chords on the sheet reach neither a lesson nor a note" {
  tab = open_tab("/")
  write(tab, "abcde")
  for target in ["Your note", "I love you. Dad", "Braille it", "Read it back"] { tab.click(target) }
  write_cells(tab, "/ / 6 1 123456 /")
  for screen in ["Your note", "Practice"] {
    tab.click(screen)
    expect tab.is_visible("Show me") and done_count(tab) == 0
  }
}

test "two tabs write on one sheet, and neither loses the other's cells" {
  (first, second) = (open_sheet("1"), open_sheet())
  second.key_down("d")
  write_cells(first, "14")
  second.key_up("d")
  write_cells(first, "145")
  for tab in [first, second] { expect sheet_cells(tab) == "1 14 2 145 |" }
}

test "erasing progress and reloading leave the sheet, its cursor, the latching and the draft" {
  tab = open_note("Hi")
  for target in ["Skip to the pattern", "Read it back"] { tab.click(target) }
  write_cells(tab, "1 12")
  tab.press("left")
  for target in ["One key at a time", "Cells and progress", "Erase my progress", "Erase"] {
    tab.click(target)
  }

  tab.reload()
  tab.click("Read it back")
  for key in ["f", "j", "space"] { tab.press(key) }
  expect sheet_text(tab) == "acb"
  tab.click("Your note")
  expect tab.value("What would you like to say?") == "Hi"
}

test "the sheet works when the browser has no room to save it" {
  tab = open_sheet("1")
  tab.set_storage_full(true)
  write_cells(tab, "12 14")
  expect sheet_text(tab) == "abc"
}

fn clear(tab: BrowserTab) {
  for target in ["Clear", "Clear it"] { tab.click(target) }
}

test "numbers are read by the lessons' rules, each on a cleared sheet" {
  tab = open_sheet()
  for (script, text) in [
    ("3456 1 256 15", "1.5"),
    ("3456 1 256 3456 15", "1.5"),
    ("3456 1245 56 1 134", "7am"),
    ("3456 1245 1 134", "71m"),
    ("3456 125 25 1 15", "8:ae"),
    ("3456 1 / 12", "1 b"),
  ] {
    clear(tab)
    write_cells(tab, script)
    expect sheet_text(tab) == text and tab.count(css(".unread")) == 0
  }

  expect tab.texts(css(".written")) == ["1", "b"]
}

test "an unread cell is marked, and the coach explains it only when the cursor is just after it" {
  untaught = "The lessons don't teach this cell. It may be a contraction or another symbol."
  loose = "This is the question mark only straight after a word. Here it can mean something else."
  (script, text, place, dots, reason) = each(
    ("2346 _ 14 1 2345", "⠮ cat", 1, "dots 2-3-4-6", untaught),
    ("3456 13", "⠼k", 1, "dots 3-4-5-6", "The number sign has to be just before one of a to j."),
    ("1 6 _ 12", "a⠠ b", 2, "dot 6", "The capital sign has to be just before a letter."),
    ("236 125 24 236", "⠦hi?", 1, "dots 2-3-6", loose),
    ("3456 1 12346 12", "1⠯b", 3, "dots 1-2-3-4-6", untaught),
    ("2346 6 1", "⠮A", 1, "dots 2-3-4-6", untaught),
  )
  tab = open_sheet(script)
  expect sheet_text(tab) == text and tab.count(css(".unread")) == 1
  expect tab.attribute(css(".unread .cell"), "aria-label") == dots
  expect tab.count(css(".unread [aria-label=Unread]")) == 1
  for cursor in reverse 0..=script.words().list().size {
    if cursor == place {
      expect coach_says(tab) == ["Unread: {dots}", reason]
    } else {
      expect tab.count(css(".coach h3")) == 0
    }

    tab.press("left")
  }
}

test "Clear asks first, and a key that's down when it asks writes nothing" {
  tab = open_sheet("1 / 12")
  tab.key_down("f")
  tab.click("Clear")
  tab.key_up("f")
  write_cells(tab, "14")
  expect tab.is_visible("Clear the sheet?")
  tab.click("Cancel")
  write_cells(tab, "_")
  expect sheet_cells(tab) == "1 / 12 _ |"
  clear(tab)
  tab.reload()
  tab.click("Read it back")
  expect sheet_cells(tab) == "|" and tab.is_visible("0 of 300")
}

test "two capital signs make a word of capitals, each on a cleared sheet" {
  tab = open_sheet()
  for (script, text) in [
    ("6 6 1346 135 1346 135 _ 145 1 145", "XOXO dad"),
    ("6 6 24", "I"),
    ("6 135 6 13", "OK"),
    ("6 24 _ 6 6 123 135 1236 15 _ 6 6 13456 135 136", "I LOVE YOU"),
    ("6 6 125 24 / 134 135 134", "HI mom"),
  ] {
    clear(tab)
    write_cells(tab, script)
    expect sheet_cells(tab) == "{script} |"
    expect sheet_text(tab) == text and tab.count(css(".unread")) == 0
  }

  expect tab.texts(css(".written")) == ["H I", "m o m"]
}

test "two capital signs both wait at the end, and a third is unread" {
  tab = open_sheet("6 6")
  expect tab.count(css(".waiting [aria-label=Waiting]")) == 2
  write_cells(tab, "_ 1")
  expect sheet_text(tab) == "⠠⠠ a" and tab.count(css(".unread [aria-label=Unread]")) == 2

  clear(tab)
  write_cells(tab, "6 6 6 125 24")
  expect sheet_text(tab) == "⠠HI" and tab.count(css(".unread")) == 1
  tab.press("up")
  for text in ["HI", "Hi"] {
    for key in ["right", "backspace"] { tab.press(key) }
    expect sheet_text(tab) == text and tab.count(css(".unread")) == 0
  }
}

test "a row is set out in whole words, so that it wraps only after a space" {
  tab = open_sheet("6 125 24 235 _ 3456 1 12 _ 2346 1 / 1 36 12")
  expect tab.texts(css(".word")) == ["H i !", "1 2", "a", "a - b"]
}
