import test_tabs { BrowserTab, css, open_tab }
import ./helpers {
  children, choose_lesson, chord, drawn, open_with_progress, open_with_saved, printed, read_line,
  type_keys, write,
}
import ./rules/helpers as rules
import ./rules/progress { MixUp, Progress }

with test_tabs

test "the chart draws each cell beside its meaning" {
  tab = open_tab("/")
  tab.click("Cells and progress")
  for (place, meaning, dots) in [(4, "d 4", "145"), (18, "r", "1235"), (26, "w", "2456")] {
    entry = "[aria-label='Letters and digits'] li:nth-child({place})"
    expect tab.texts(css("{entry} span")) == [meaning] and drawn(tab, entry) == dots
  }
}

test "the chart has the two capital signs, and says what they do" {
  tab = open_tab("/")
  tab.click("Cells and progress")
  expect children(tab, ".pair")[..2].map(cell => drawn(tab, cell)) == ["6", "6"]
  expect tab.count(css(".pair .cell")) == 2
  expect tab.has_text(css(".pair"), "they make capitals of all its letters")
  expect tab.texts(css("[aria-label='Signs and punctuation'] span"))[..4]
    == ["capital sign", "number sign", "letter sign", "."]
}

fn open_with_mix_ups() -> BrowserTab {
  mix_ups: List<MixUp> = [
    MixUp { slip: rules.slip("d", "f"), times: 2, owed: 0 },
    MixUp { slip: rules.slip("q", "p"), times: 3, owed: 1 },
    MixUp { slip: rules.slip("r", "w"), times: 4, owed: 3 },
  ]

  tab = open_with_progress(Progress { mix_ups, furthest: :u_to_z })
  tab.click("Cells and progress")
  tab
}

test "mix-ups are listed with the open ones first, and added up by kind" {
  tab = open_with_mix_ups()
  expect tab.texts(css("tbody tr")) == [
    "“r” “w” Mirror image 4 0 of 3 right",
    "“q” “p” Incomplete cell 3 2 of 3 right",
    "“d” “f” Mirror image 2 Cleared",
  ]
  expect drawn(tab, "tbody tr:first-child > :nth-child(1)") == "1235"
  expect drawn(tab, "tbody tr:first-child > :nth-child(2)") == "2456"
  expect tab.texts(css(".kinds li")) == ["Mirror image 6", "Incomplete cell 3"]
  expect tab.count(css(".kinds li:last-child .length[style*='50%']")) == 1
}

test "the chart counts each try after the warm-up" {
  tab = open_tab("/")
  write(tab, "abcde")
  word = printed(tab)
  write(tab, "z{word}")
  tab.click("Cells and progress")
  for letter in "abcdez".bytes {
    tries = word.bytes.count(byte => byte == letter)
    clean = if letter == word[0] { tries - 1 } else { tries }
    shown = tab.texts(css(".chart li:nth-child({letter - 'a' + 1}) small")).join("")
    expect shown == (if tries == 0 { "" } else { "{clean} of {tries}" })
  }

  expect tab.count(css(".shaky")) == 1
}

fn capital_sign_tally(tab: BrowserTab) -> List<Text> {
  tab.click("Cells and progress")
  tab.texts(css("[aria-label='Signs and punctuation'] li:first-child small"))
}

test "a capital that's read as some other small letter earns nothing for its sign" {
  tab = open_tab("/")
  tab.click("Read")
  choose_lesson(tab, "Capitals")
  type_keys(tab, "Dad")
  type_keys(tab, "x{read_line(tab)[..1]}")
  expect capital_sign_tally(tab) == ["0 of 1"]
}

test "a sign that was written before a hint was still right at the first try" {
  tab = open_tab("/")
  choose_lesson(tab, "Capitals")
  write(tab, "Dad")
  chord(tab, "6")
  tab.click("Show me")
  write(tab, printed(tab)[..1].lower_ascii())
  expect capital_sign_tally(tab) == ["1 of 1"]
}

test "a saved mirror image whose dots don't reflect is never shown" {
  // The cell that was needed is d. These are the bits of f, and of p.
  (given, rows) = each((11, 1), (15, 0))
  slip = `{"wanted": {"bits": 25}, "given": {"bits": GIVEN}, "kind": "mirror"}`.replace(
    "GIVEN",
    "{given}",
  )
  tab = open_with_saved(`{"mix_ups": [{"times": 1, "owed": 3, "slip": ` + slip + "}]}")
  tab.click("Cells and progress")
  expect tab.count(css("tbody tr")) == rows
}

test "a saved mix-up steers a passed lesson's first line, however that's opened" {
  var progress = Progress { mix_ups: [MixUp { slip: rules.slip("r", "w"), times: 1, owed: 3 }] }
  progress.add_score(:u_to_z, :writing, 100)
  tab = open_with_progress(progress)
  choose_lesson(tab, "Letters u to z")
  if each(true, false) { tab.reload() }
  expect tab.texts(css(".margin p")) == ["Line 1 of 7", "Chosen for telling “r” from “w”"]
  expect printed(tab).has('r') and printed(tab).has('w')
}

test "a review works through the open mix-ups, and passes no lesson" {
  tab = open_with_mix_ups()
  tab.click("Practice my mix-ups")
  expect printed(tab).has('r') and printed(tab).has('w')
  for _ in 0..6 { write(tab, printed(tab)) }
  expect tab.is_visible("Review finished") and tab.count(css("nav .passed")) == 0
  tab.click("Back to the lessons")
  expect printed(tab) == "abcde"
  tab.click("Cells and progress")
  expect tab.texts(css("tbody .badge")) == ["Cleared", "Cleared", "Cleared"]
  expect not tab.is_visible("Practice my mix-ups")
}

test "progress is erased only after a yes" {
  tab = open_with_mix_ups()
  for target in ["Erase my progress", "Cancel"] { tab.click(target) }
  expect tab.count(css("tbody tr")) == 3
  for target in ["Erase my progress", "Erase"] { tab.click(target) }
  tab.reload()
  tab.click("Cells and progress")
  expect tab.has_text(css("main"), "None so far.")
}

test "erasing starts the course again" {
  tab = open_tab("/")
  choose_lesson(tab, "Numbers")
  for target in ["Cells and progress", "Erase my progress", "Erase"] { tab.click(target) }
  expect printed(tab) == "abcde"
}

test "two tabs that practice in turn add to the same progress" {
  (first, second) = (open_tab("/"), open_tab("/"))
  var written = ""
  for tab in [first, second] { write(tab, "abcde") }
  for tab in [first, second, first] {
    written.add(printed(tab))
    write(tab, printed(tab))
  }

  second.click("Cells and progress")
  tries = written.bytes.count(byte => byte == 'a')
  expect second.texts(css(".chart li:first-child small")) == ["{tries} of {tries}"]
}
