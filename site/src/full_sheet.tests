// A sheet under fingers and the mouse, and in small windows.
import test_tabs { BoundingBox, BrowserTab, css }
import ./helpers {
  begin_copy, chord, coach_says, expect_sheet_in_view, is_inside, open_sized, open_unlatched,
  sheet_cells, sheet_text, store_sheet, tap_cell, write, write_cells,
}

with test_tabs

test "a sheet is written and edited by touch, but not while a dot is latched" {
  set_time_limit(240s)
  tab = open_sized(390, 664)
  tab.click("Read it back")
  for dots in ["1", "", "12"] { tap_cell(tab, dots) }
  for key in ["Enter", "Left", "Left", "Backspace", "Right"] { tab.tap(key) }
  expect sheet_cells(tab) == "1 12 | /"
  first = css(".cell[aria-label='dot 1']:not(.preview)")
  for target in ["Dot 3", "Enter", "Backspace", "Left", "Right", first] { tab.tap(target) }
  expect sheet_cells(tab) == "1 12 | /"
  for target in ["Release", first] { tab.tap(target) }
  expect sheet_cells(tab) == "1 | 12 3 /"
}

test "a click puts the cursor beside a cell, at the end of a row, or at the end of the sheet" {
  set_time_limit(240s)
  tab = open_sized(1366, 900)
  store_sheet(tab, "6 1 / 12")
  tab.click("Read it back")
  sign = css(".rows [aria-label='dot 6']")
  for (target, x, y, cells) in [
    (sign, 3.0, 20.0, "| 6 1 / 12"),
    (sign, 20.0, 20.0, "6 | 1 / 12"),
    (css(".written:last-child"), 10.0, 150.0, "6 1 / 12 |"),
    (css(".written:first-child"), 500.0, 40.0, "6 1 | / 12"),
  ] {
    tab.point_at(target, x, y)
    tab.pointer_down()
    tab.pointer_up()
    expect sheet_cells(tab) == cells
  }

  tab.press("space")
  expect sheet_cells(tab) == "6 1 _ | / 12"
}

// Clicks or taps whatever is at this point of the window.
fn press_at(tab: BrowserTab, x: F64, y: F64, is_touch: Bool = false) {
  rows = tab.bounding_box(css(".rows"))
  if is_touch {
    tab.finger_down(css(".rows"), x - rows.x, y - rows.y)
    tab.finger_up()
  } else {
    tab.point_at(css(".rows"), x - rows.x, y - rows.y)
    tab.pointer_down()
    tab.pointer_up()
  }
}

fn click_middle(tab: BrowserTab, target: Str) {
  box = tab.bounding_box(target)
  press_at(tab, box.x + box.width / 2.0, box.y + box.height / 2.0)
}

test "a click on a cell's print or its warning mark puts the cursor after that cell" {
  set_time_limit(240s)
  tab = open_sized(1366, 650)
  tab.click("Read it back")
  write_cells(tab, "2346 _ 14 1 2345")
  click_middle(tab, css("[aria-label=Unread]"))
  expect sheet_cells(tab) == "2346 | _ 14 1 2345" and coach_says(tab)[0] == "Unread: dots 2-3-4-6"
  click_middle(tab, css(".print", text: "c"))
  tab.press("backspace")
  expect sheet_text(tab) == "⠮ at"
}

test "a click or a tap anywhere above a cell or a gap does what one on it does" {
  set_time_limit(480s)
  (is_touch, is_copy) = (each(false, true), each(false, true))
  tab = open_unlatched(if is_touch { 390 } else { 1366 }, 1600)
  if is_copy { begin_copy(tab, "Ma OK 5") } else { tab.click("Read it back") }

  // The copy has one gap inside a character, and one between two.
  write_cells(tab, "6 1 _ 6 6 135 / 3456 15 2346 6")
  if is_copy { tab.click("Check") }
  expect [".cells > .gap", ".word > .gap"].all(gap => tab.is_visible(css(gap)) == is_copy)
  print = tab.bounding_boxes(css(".print"))[0]
  for box in tab.bounding_boxes(css(".place, .gap")) {
    for (across, up) in [(0.2, 0.2), (0.8, 0.8)] {
      x = box.x + across * box.width
      press_at(tab, x, box.y - up * print.height, is_touch)
      cursor = tab.bounding_box(css("#cursor"))
      press_at(tab, x, box.y + box.height / 2.0, is_touch)
      expect tab.bounding_box(css("#cursor")) == cursor
    }
  }
}

// One is words, one has no place to wrap, and one is mostly row ends.
const fillings: List<Text> = ["6 125 24 _ 2346 ", "1 12 14 145 15 ", "1 / / / / "]

test "a full sheet says so, and has its cursor and its keys on the screen at either end" {
  set_time_limit(480s)
  (width, height) = each((390, 664), (1366, 650))
  filling = each(fillings)
  tab = open_sized(width, height)
  store_sheet(tab, filling.repeat(60))
  tab.click("Read it back")
  keys = tab.bounding_box(css(".keys"))
  text = sheet_text(tab)
  if width == 390 { tap_cell(tab, "13") } else { chord(tab, "13") }
  tab.press("enter")
  expect sheet_text(tab) == text
  expect tab.texts(css(".count p")) == ["The sheet is full."]
  expect_sheet_in_view(tab, width, height)
  expect is_inside(tab.bounding_box(css("#place-in-text")), tab.bounding_box(css(".plain-text")))

  tab.press("backspace")
  expect not tab.is_visible("The sheet is full.") and tab.is_visible("299 of 300")
  tab.click(css(".written:first-child .word:first-child .character:first-child .place:first-child"))
  tab.press("left")
  expect_sheet_in_view(tab, width, height)
  if width == 390 { tap_cell(tab, "13") } else { chord(tab, "13") }
  expect sheet_text(tab).starts_with("k{text[..1]}") and tab.is_visible("The sheet is full.")
  expect tab.bounding_box(css(".keys")) == keys

  for answer in ["Clear", "Cancel"] { tab.click(answer) }
  expect tab.count(css(".place .cell, .row-end")) == 300
}

// This line of the plain text, counting from 0, is in sight. Scrolling the text to its top tells
// how far it had been scrolled.
fn expect_line_in_sight(tab: BrowserTab, width: Int, line: Int) {
  text = tab.bounding_box(css(".plain-text"))
  before = tab.bounding_box(css("#place-in-text")).y
  tab.scroll_by(css(".plain-text"), 0.0, -10_000.0)
  scrolled = tab.bounding_box(css("#place-in-text")).y - before
  height = if width == 390 { 20.8 } else { 26.0 }

  // The letters leave a little of a line empty, above and below them.
  y = text.y + F64(line) * height - scrolled
  expect is_inside(BoundingBox { ..text, y: y + 1.5, height: height - 3.0 }, text)
}

test "the plain text shows the row that's being written, and follows the cursor back up" {
  set_time_limit(480s)
  (width, height) = each((390, 664), (1366, 650))
  tab = open_unlatched(width, height)
  tab.click("Read it back")
  for row in ["Dear Dad,", "I love you", "see you at home"] {
    write(tab, row)
    tab.press("enter")
  }

  write(tab, "Mia!")
  expect sheet_text(tab) == "Dear Dad, I love you see you at home Mia!"
  expect_line_in_sight(tab, width, 3)
  for _ in 0..3 { tab.press("up") }
  expect_line_in_sight(tab, width, 0)
}

test "after every edit and move, on a sheet or a copy, the plain text shows the cursor's line" {
  set_time_limit(480s)
  (width, height) = each((390, 664), (1366, 650))
  tab = open_unlatched(width, height)
  if each(false, true) { begin_copy(tab, "Hi") } else { tab.click("Read it back") }

  // The rows begin and end with every kind of entry, and some are empty or blank.
  script = "2346 / / 6 1 _ / _ / / 1 / 6 1 /".words().list()
  for at, entry in script {
    write_cells(tab, entry)
    expect_line_in_sight(tab, width, script[..at + 1].count(it => it == "/"))
  }

  lines_back = List.filled_by(script.size, at => script[..at].count(it => it == "/")).reversed()
  lines_down = List.filled_by(7, line => line + 1)
  for (key, lines) in [("left", lines_back), ("down", lines_down), ("backspace", lines_back)] {
    for line in lines {
      tab.press(key)
      expect_line_in_sight(tab, width, line)
    }
  }
}

test "in a row that wraps, the plain text shows the line that has the cursor" {
  set_time_limit(480s)
  tab = open_sized(390, 664)
  words = "134 134 134 134 134 134 _ ".repeat(21)
  store_sheet(tab, "{words} 1346 {words} 1356")
  tab.click("Read it back")
  for (dots, print) in [("1-3-5-6", "z"), ("1-3-4-6", "x")] {
    tab.click(css(".rows [aria-label='dots {dots}']"))
    tab.press("left")
    expect tab.texts(css("#place-in-text")) == [print]
    expect is_inside(tab.bounding_box(css("#place-in-text")), tab.bounding_box(css(".plain-text")))
  }
}
