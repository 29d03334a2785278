import test_tabs { css, open_tab }
import ./helpers { drawn }

with test_tabs

test "the chart draws each cell beside its meaning" {
  tab = open_tab("/")
  tab.click("Cells and progress")
  for (place, meaning, dots) in [(4, "d 4", "145"), (18, "r", "1235"), (26, "w", "2456")] {
    entry = "[aria-label='Letters and digits'] li:nth-child({place})"
    expect tab.texts(css("{entry} span")) == [meaning] and drawn(tab, entry) == dots
  }
}
