// The example in README.md works as it's shown.
import test_tabs { open_tab }
import ./helpers { begin_note, chord, coach_says, done_count, first_row, printed }

with test_tabs

test "a first chord, a mistake, and a short note through to its pattern" {
  tab = open_tab("/")
  expect printed(tab) == "abcde"
  for dots in ["1", "12", "14", "124"] { chord(tab, dots) }
  expect coach_says(tab) == [
    "Mirror image",
    "You wrote “f” in place of “d”. The left and right columns have changed places.",
  ]
  chord(tab, "145")
  expect done_count(tab) == 4

  begin_note(tab, "Hi")
  for dots in ["6", "125", "24"] { chord(tab, dots) }
  expect first_row(tab)[..4] == ["6", "125", "24", ""]
  tab.click("For a slate")
  expect first_row(tab)[24..] == ["", "15", "245", "3"]
}
