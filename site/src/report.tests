import json
import test_tabs { BrowserTab, css, open_blank_tab, open_tab }
import ./helpers { drawn, printed, write }
import ./rules/helpers as rules
import ./rules/progress { MixUp, Progress }

with test_tabs

test "the chart draws each cell beside its meaning" {
  tab = open_tab("/")
  tab.click("Cells and progress")
  for (place, meaning, dots) in [(4, "d 4", "145"), (18, "r", "1235"), (26, "w", "2456")] {
    entry = "[aria-label='Letters and digits'] li:nth-child({place})"
    expect tab.texts(css("{entry} span")) == [meaning] and drawn(tab, entry) == dots
  }
}

fn open_with_mix_ups() -> BrowserTab {
  mix_ups: List<MixUp> = [
    MixUp { slip: rules.slip("d", "f"), times: 2, owed: 0 },
    MixUp { slip: rules.slip("q", "p"), times: 3, owed: 1 },
    MixUp { slip: rules.slip("r", "w"), times: 4, owed: 3 },
  ]

  tab = open_blank_tab()
  tab.store(:local, "six-keys.progress", json.encode(Progress { mix_ups, furthest: :u_to_z }))
  tab.visit("/")
  tab.click("Cells and progress")
  tab
}

test "mix-ups are listed with the open ones first, and added up by kind" {
  tab = open_with_mix_ups()
  expect tab.texts(css("tbody tr")) == [
    "“r” “w” Mirror image 4 0 of 3 right",
    "“q” “p” Incomplete cell 3 2 of 3 right",
    "“d” “f” Mirror image 2 Cleared",
  ]
  expect drawn(tab, "tbody tr:first-child > :nth-child(1)") == "1235"
  expect drawn(tab, "tbody tr:first-child > :nth-child(2)") == "2456"
  expect tab.texts(css(".kinds li")) == ["Mirror image 6", "Incomplete cell 3"]
  expect tab.count(css(".kinds li:last-child .length[style*='50%']")) == 1
}

test "the chart counts each try after the warm-up" {
  tab = open_tab("/")
  write(tab, "abcde")
  word = printed(tab)
  write(tab, "z{word}")
  tab.click("Cells and progress")
  for letter in "abcdez".bytes {
    tries = word.bytes.count(byte => byte == letter)
    clean = if letter == word[0] { tries - 1 } else { tries }
    shown = tab.texts(css(".chart li:nth-child({letter - 'a' + 1}) small")).join("")
    expect shown == (if tries == 0 { "" } else { "{clean} of {tries}" })
  }

  expect tab.count(css(".shaky")) == 1
}

test "saved progress that can't be read leaves a page that works" {
  tab = open_blank_tab()
  tab.store(:local, "six-keys.progress", `{"mix_ups": 7}`)
  tab.visit("/")
  expect printed(tab) == "abcde"
  tab.click("Cells and progress")
  expect tab.has_text(css("main"), "None so far.")
}
