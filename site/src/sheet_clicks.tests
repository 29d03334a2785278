// A sheet under fingers and the mouse.
import test_tabs { BrowserTab, css }
import ./helpers {
  begin_copy, coach_says, open_sized, open_unlatched, sheet_cells, sheet_text, store_sheet,
  tap_cell, write_cells,
}

with test_tabs

test "a sheet is written and edited by touch, but not while a dot is latched" {
  set_time_limit(240s)
  tab = open_sized(390, 664)
  tab.click("Read it back")
  for dots in ["1", "", "12"] { tap_cell(tab, dots) }
  for key in ["Enter", "Left", "Left", "Backspace", "Right"] { tab.tap(key) }
  expect sheet_cells(tab) == "1 12 | /"
  first = css(".cell[aria-label='dot 1']:not(.preview)")
  for target in ["Dot 3", "Enter", "Backspace", "Left", "Right", first] { tab.tap(target) }
  expect sheet_cells(tab) == "1 12 | /"
  for target in ["Release", first] { tab.tap(target) }
  expect sheet_cells(tab) == "1 | 12 3 /"
}

test "a click puts the cursor beside a cell, at the end of a row, or at the end of the sheet" {
  set_time_limit(240s)
  tab = open_sized(1366, 900)
  store_sheet(tab, "6 1 / 12")
  tab.click("Read it back")
  sign = css(".rows [aria-label='dot 6']")
  for (target, x, y, cells) in [
    (sign, 3.0, 20.0, "| 6 1 / 12"),
    (sign, 20.0, 20.0, "6 | 1 / 12"),
    (css(".written:last-child"), 10.0, 150.0, "6 1 / 12 |"),
    (css(".written:first-child"), 500.0, 40.0, "6 1 | / 12"),
  ] {
    tab.point_at(target, x, y)
    tab.pointer_down()
    tab.pointer_up()
    expect sheet_cells(tab) == cells
  }

  tab.press("space")
  expect sheet_cells(tab) == "6 1 _ | / 12"
}

// Clicks or taps whatever is at this point of the window.
fn press_at(tab: BrowserTab, x: F64, y: F64, is_touch: Bool = false) {
  rows = tab.bounding_box(css(".rows"))
  if is_touch {
    tab.finger_down(css(".rows"), x - rows.x, y - rows.y)
    tab.finger_up()
  } else {
    tab.point_at(css(".rows"), x - rows.x, y - rows.y)
    tab.pointer_down()
    tab.pointer_up()
  }
}

fn click_middle(tab: BrowserTab, target: Str) {
  box = tab.bounding_box(target)
  press_at(tab, box.x + box.width / 2.0, box.y + box.height / 2.0)
}

test "a click on a cell's print or its warning mark puts the cursor after that cell" {
  set_time_limit(240s)
  tab = open_sized(1366, 650)
  tab.click("Read it back")
  write_cells(tab, "2346 _ 14 1 2345")
  click_middle(tab, css("[aria-label=Unread]"))
  expect sheet_cells(tab) == "2346 | _ 14 1 2345" and coach_says(tab)[0] == "Unread: dots 2-3-4-6"
  click_middle(tab, css(".print", text: "c"))
  tab.press("backspace")
  expect sheet_text(tab) == "⠮ at"
}

test "a click or a tap anywhere above a cell or a gap does what one on it does" {
  set_time_limit(480s)
  (is_touch, is_copy) = (each(false, true), each(false, true))
  tab = open_unlatched(if is_touch { 390 } else { 1366 }, 1600)
  if is_copy { begin_copy(tab, "Ma OK 5") } else { tab.click("Read it back") }

  // The copy has one gap inside a character, and one between two.
  write_cells(tab, "6 1 _ 6 6 135 / 3456 15 2346 6")
  if is_copy { tab.click("Check") }
  expect [".cells > .gap", ".word > .gap"].all(gap => tab.is_visible(css(gap)) == is_copy)
  print = tab.bounding_boxes(css(".print"))[0]
  for box in tab.bounding_boxes(css(".place, .gap")) {
    for (across, up) in [(0.2, 0.2), (0.8, 0.8)] {
      x = box.x + across * box.width
      press_at(tab, x, box.y - up * print.height, is_touch)
      cursor = tab.bounding_box(css("#cursor"))
      press_at(tab, x, box.y + box.height / 2.0, is_touch)
      expect tab.bounding_box(css("#cursor")) == cursor
    }
  }
}
