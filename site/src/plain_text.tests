// A sheet's plain text keeps up with the cursor.
import test_tabs { BoundingBox, BrowserTab, css }
import ./helpers {
  begin_copy, is_inside, open_sized, open_unlatched, sheet_text, store_sheet, write, write_cells,
}

with test_tabs

// This line of the plain text, counting from 0, is in sight. Scrolling the text to its top tells
// how far it had been scrolled.
fn expect_line_in_sight(tab: BrowserTab, width: Int, line: Int) {
  text = tab.bounding_box(css(".plain-text"))
  before = tab.bounding_box(css("#place-in-text")).y
  tab.scroll_by(css(".plain-text"), 0.0, -10_000.0)
  scrolled = tab.bounding_box(css("#place-in-text")).y - before
  height = if width == 390 { 20.8 } else { 26.0 }

  // The letters leave a little of a line empty, above and below them.
  y = text.y + F64(line) * height - scrolled
  expect is_inside(BoundingBox { ..text, y: y + 1.5, height: height - 3.0 }, text)
}

test "the plain text shows the row that's being written, and follows the cursor back up" {
  set_time_limit(480s)
  (width, height) = each((390, 664), (1366, 650))
  tab = open_unlatched(width, height)
  tab.click("Read it back")
  for row in ["Dear Dad,", "I love you", "see you at home"] {
    write(tab, row)
    tab.press("enter")
  }

  write(tab, "Mia!")
  expect sheet_text(tab) == "Dear Dad, I love you see you at home Mia!"
  expect_line_in_sight(tab, width, 3)
  for _ in 0..3 { tab.press("up") }
  expect_line_in_sight(tab, width, 0)
}

test "after every edit and move, on a sheet or a copy, the plain text shows the cursor's line" {
  set_time_limit(480s)
  (width, height) = each((390, 664), (1366, 650))
  tab = open_unlatched(width, height)
  if each(false, true) { begin_copy(tab, "Hi") } else { tab.click("Read it back") }

  // The rows begin and end with every kind of entry, and some are empty or blank.
  script = "2346 / / 6 1 _ / _ / / 1 / 6 1 /".words().list()
  for at, entry in script {
    write_cells(tab, entry)
    expect_line_in_sight(tab, width, script[..at + 1].count(it => it == "/"))
  }

  lines_back = List.filled_by(script.size, at => script[..at].count(it => it == "/")).reversed()
  lines_down = List.filled_by(7, line => line + 1)
  for (key, lines) in [("left", lines_back), ("down", lines_down), ("backspace", lines_back)] {
    for line in lines {
      tab.press(key)
      expect_line_in_sight(tab, width, line)
    }
  }
}

test "in a row that wraps, the plain text shows the line that has the cursor" {
  set_time_limit(480s)
  tab = open_sized(390, 664)
  words = "134 134 134 134 134 134 _ ".repeat(21)
  store_sheet(tab, "{words} 1346 {words} 1356")
  tab.click("Read it back")
  for (dots, print) in [("1-3-5-6", "z"), ("1-3-4-6", "x")] {
    tab.click(css(".rows [aria-label='dots {dots}']"))
    tab.press("left")
    expect tab.texts(css("#place-in-text")) == [print]
    expect is_inside(tab.bounding_box(css("#place-in-text")), tab.bounding_box(css(".plain-text")))
  }
}
