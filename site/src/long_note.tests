// A note of any length is chorded without scrolling.
import test_tabs { BrowserTab, css, open_blank_tab }

with test_tabs

const school_note =
  "Good luck at school today, Mia! I will pick you up at 3:15. I love you lots. Dad"

fn begin(text: Str, width: Int, height: Int) -> BrowserTab {
  tab = open_blank_tab()
  if width < 1000 { tab.add_touch_screen() }
  tab.resize(width, height)
  tab.visit("/")
  tab.click("Your note")
  tab.type("What would you like to say?", text)
  tab.click("Braille it")
  tab
}

test "the keys are on the screen at the start of a long note" {
  (width, height) = each((390, 664), (1366, 650))
  tab = begin(school_note, width, height)
  expect tab.bounding_boxes(css(".current, .key"))
    .all(box => box.y >= 0.0 and box.y + box.height <= F64(height))
}
