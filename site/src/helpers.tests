// Steps and questions that the page tests share.
import test_tabs { BrowserTab, css }

// The dots that a drawing shows as raised, as in "145", going by where its circles are.
pub fn drawn(tab: BrowserTab, selector: Str) -> Text {
  var numbers = ""
  for i, (x, y) in [(11, 12), (11, 30), (11, 48), (29, 12), (29, 30), (29, 48)] {
    raised = tab.count(css("{selector} .raised circle[cx='{x}'][cy='{y}']"))
    numbers.add("{i + 1}".repeat(raised))
  }

  numbers
}
