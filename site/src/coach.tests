import test_tabs { BrowserTab, css, open_tab, wait }
import ./helpers { chord, coach_says, done_count, drawn, printed, write }

with test_tabs

fn open_at_d() -> BrowserTab {
  tab = open_tab("/")
  write(tab, "abc")
  tab
}

test "each kind of wrong chord is named, explained and drawn" {
  tab = open_at_d()
  for (dots, title, advice) in [
    (
      "124",
      "Mirror image",
      "You wrote “f” in place of “d”. The left and right columns have changed places.",
    ),
    (
      "245",
      "Upside down",
      "You wrote “j” in place of “d”. It's the same shape, turned top to bottom.",
    ),
    (
      "256",
      "Row shift",
      "You wrote the period in place of “d”. It's the same shape, but yours is one row too low.",
    ),
    ("14", "Incomplete cell", "You left out dot 5. For “d”, press dots 1-4-5."),
    ("1345", "Extra dots", "You added dot 3. For “d”, press just dots 1-4-5."),
    ("1246", "Different cell", "You wrote dots 1-2-4-6 in place of “d”. Look for dots 1-4-5."),
  ] {
    chord(tab, dots)
    expect coach_says(tab) == [title, advice] and done_count(tab) == 3
    expect drawn(tab, ".wanted") == "145" and drawn(tab, ".given") == dots
  }

  chord(tab, "145")
  expect coach_says(tab)[0] == "For “e”, press dots 1-5 F K"
  expect tab.texts(css(".ringed b")) == ["1", "5"]
}

test "a finger that lands just after the others lift is late" {
  tab = open_at_d()
  chord(tab, "14", pause: 80ms)
  chord(tab, "5")
  expect coach_says(tab)[0] == "Late finger" and done_count(tab) == 3
  expect tab.texts(css(".given .marked")) == ["5"]
}

test "the same finger after a pause is another try" {
  tab = open_at_d()
  chord(tab, "14", pause: 400ms)
  chord(tab, "5")
  expect coach_says(tab)[1] == "You left out dots 1-4. For “d”, press dots 1-4-5."
}

test "a finger is late for 300 ms, from the others lifting until it lands" {
  (gap, title) = each((0ms, "Late finger"), (299ms, "Late finger"), (301ms, "Incomplete cell"))
  tab = open_at_d()

  // Both pieces are held for longer than that, so timing any other two events would show.
  chord(tab, "14", hold: 1s, pause: gap)
  chord(tab, "5", hold: 1s)
  expect coach_says(tab)[0] == title and done_count(tab) == 3
}

test "a late piece is timed by its first finger" {
  tab = open_at_d()
  chord(tab, "1", pause: 200ms)
  tab.key_down("j")
  wait(200ms)
  chord(tab, "5")
  tab.key_up("j")
  expect coach_says(tab)[0] == "Late finger"
}

test "a dot that's latched is never late, however soon it comes" {
  tab = open_at_d()
  chord(tab, "14", pause: 50ms)
  for key in ["Dot 5", "Release"] { tab.click(key) }
  expect coach_says(tab)[1] == "You left out dots 1-4. For “d”, press dots 1-4-5."
}

test "a hint shows one character" {
  tab = open_tab("/")
  write(tab, "abcde")
  if each(true, false) {
    tab.click("Show me")
  } else {
    for _ in 0..2 { tab.press("enter") }
  }

  expect tab.count(css(".line .cell.guide")) == 1
  write(tab, printed(tab)[..1])
  expect tab.count(css(".line .cell.guide")) == 0
}

test "a space after a finished word isn't a mistake, but one inside a word is" {
  tab = open_tab("/")
  write(tab, "abcd")
  tab.press("space")
  expect coach_says(tab) == ["Spacing", "There's no space here."]
  write(tab, "e")
  tab.press("space")
  expect not tab.is_visible("Spacing")
}
