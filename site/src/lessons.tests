import test_tabs { css, open_tab }
import ./helpers { choose_lesson, chord, coach_says, done_count, printed, type_keys, write }

with test_tabs

test "a digit isn't taken without its number sign, and one sign is enough" {
  tab = open_tab("/")
  choose_lesson(tab, "Numbers")
  chord(tab, "1")
  expect coach_says(tab) == [
    "Forgotten number sign",
    "Without the number sign, that reads as “a” and not “1”. Write dots 3-4-5-6 first.",
  ]
  expect done_count(tab) == 0
  for dots in ["3456", "1", "3456"] { chord(tab, dots) }
  expect coach_says(tab)
    == ["A sign too many", "There's no call for the number sign here. For “2”, press dots 1-2."]
  expect done_count(tab) == 1
}

test "a capital isn't taken without its sign, and the paper doesn't give that away" {
  tab = open_tab("/")
  choose_lesson(tab, "Capitals")
  chord(tab, "145")
  expect coach_says(tab)[0] == "Forgotten capital sign" and done_count(tab) == 0
  write(tab, "Dad")
  expect tab.count(css(".line .cell")) == tab.count(css(".line .character"))
}

test "a hint shows a sign, and doesn't write it" {
  (lesson, bare_cell, sign, title) = each(
    ("Capitals", "145", "6", "Forgotten capital sign"),
    ("Numbers", "1", "3456", "Forgotten number sign"),
  )
  tab = open_tab("/")
  choose_lesson(tab, lesson)
  tab.press("enter")
  expect tab.count(css(".current .embossed")) == 0
  chord(tab, bare_cell)
  expect coach_says(tab)[0] == title and done_count(tab) == 0
  chord(tab, sign)
  expect tab.count(css(".current .embossed")) == 1 and done_count(tab) == 0
  chord(tab, bare_cell)
  expect done_count(tab) == 1
}

test "signs count in reading too, and the Shift key lasts for one letter" {
  tab = open_tab("/")
  tab.click("Read")
  choose_lesson(tab, "Numbers")
  type_keys(tab, "1b")
  expect coach_says(tab)[0] == "Forgotten number sign"
  choose_lesson(tab, "Capitals")
  type_keys(tab, "d")
  expect coach_says(tab)[0] == "Forgotten capital sign"
  for key in ["Shift", "D", "a"] { tab.click(css(".key", text: key)) }
  expect done_count(tab) == 2
}

test "a digit that's read for a letter overlooks a capital sign, or imagines a number sign" {
  tab = open_tab("/")
  choose_lesson(tab, "Capitals")
  tab.click("Read")
  type_keys(tab, "4")
  expect coach_says(tab)
    == ["Forgotten capital sign", "This is “D”, not “4”. The dot 6 before it is the capital sign."]
  type_keys(tab, "D1")
  expect coach_says(tab)
    == ["A sign too many", "This is “a”, not “1”. That would take the number sign before it."]
}

test "a chord doesn't carry over into another lesson" {
  tab = open_tab("/")
  tab.key_down("l")
  choose_lesson(tab, "Capitals")
  tab.key_up("l")
  expect coach_says(tab)[0] == "For the capital sign, press dot 6 L"
}

test "the page opens where it was left" {
  tab = open_tab("/")
  choose_lesson(tab, "Letters k to o")
  tab.click("Read")
  tab.reload()
  expect printed(tab) == "klmno" and tab.attribute("Read", "aria-pressed") == "true"
}

test "a row shift says and shows which way the shape moved" {
  tab = open_tab("/")
  choose_lesson(tab, "Punctuation")
  chord(tab, "3")
  expect coach_says(tab)[1].ends_with("yours is two rows too low.")
  expect tab.name_of(css(".relation span")) == "moved down"
  write(tab, "aa")
  expect coach_says(tab)[1].ends_with("yours is one row too high.")
  expect tab.name_of(css(".relation span")) == "moved up"
}

test "a space between a line's first sign and its letter is a mistake" {
  tab = open_tab("/")
  choose_lesson(tab, "Capitals")
  tab.press("space")
  expect not tab.is_visible("Spacing")
  chord(tab, "6")
  tab.press("space")
  expect tab.is_visible("Spacing")
}

test "Shift doesn't stay down in a lesson that has no Shift key" {
  tab = open_tab("/")
  tab.click("Read")
  choose_lesson(tab, "Capitals")
  tab.click("Shift")
  choose_lesson(tab, "Letters a to e")
  tab.click(css(".bank .key:first-child"))
  expect done_count(tab) == 1
}

type Sequel = typed_answer | same_lesson | other_lesson

test "whatever ends a character or starts a round leaves the print keys as they'd be afresh" {
  (tab, fresh) = (open_tab("/"), open_tab("/", browser: "other"))
  sequel = each(Sequel.all)
  for one in [tab, fresh] {
    one.click("Read")
    choose_lesson(one, "Capitals")
    if one == tab { one.click("Shift") }
    match sequel {
      :typed_answer => type_keys(one, "D")
      :same_lesson => choose_lesson(one, "Capitals")
      :other_lesson => choose_lesson(one, "Letters f to j")
    }
  }

  expect tab.texts(css(".key")) == fresh.texts(css(".key"))
}
