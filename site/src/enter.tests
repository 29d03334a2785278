// Enter asks for a hint, but people also press it out of habit at the end of a line.
import test_tabs { BrowserTab, css, open_tab }
import ./helpers { printed, read_line, type_keys, write }
import ./rules/lesson { Direction }

with test_tabs

fn line_of(tab: BrowserTab, direction: Direction) -> Text {
  if direction == :writing { printed(tab) } else { read_line(tab) }
}

fn give(tab: BrowserTab, direction: Direction, text: Str) {
  if direction == :writing { write(tab, text) } else { type_keys(tab, text) }
}

fn shows_hint(tab: BrowserTab) -> Bool {
  tab.count(css(".line .cell.guide")) > 0 or tab.texts(css(".line .print.guide")).join("") != ""
}

test "a perfect round scores 100% with an Enter after each line" {
  (direction, other) = each((Direction.reading, "Write"), (Direction.writing, "Read"))
  tab = open_tab("/")
  tab.click(direction.title)
  for _ in 0..7 {
    give(tab, direction, line_of(tab, direction))
    tab.press("enter")
    expect not shows_hint(tab)
  }

  expect tab.texts(css(".score, .summary header h3")) == ["100%", "Passed in {direction.name}"]
  expect tab.is_visible("Press Enter again to go on.")
  tab.press("enter")
  expect tab.is_visible("Warm-up") and tab.attribute(other, "aria-pressed") == "true"
  tab.click("Cells and progress")
  expect tab.count(css(".shaky")) == 0
}
