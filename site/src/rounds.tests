import test_tabs { css, open_tab }
import ./helpers {
  choose_lesson, chord, open_with_progress, printed, read_line, slip_at, type_keys, write,
}
import ./rules/helpers as rules
import ./rules/progress { MixUp, Progress }

with test_tabs

test "passing a lesson both ways leads to the next, and the passes are kept" {
  tab = open_tab("/")
  for _ in 0..7 { write(tab, printed(tab)) }
  tab.press("space")
  expect tab.texts(css(".summary .score, .summary header h3")) == ["100%", "Passed in writing"]
  expect tab.count(css("nav .passed")) == 1
  for _ in 0..2 { tab.press("enter") }
  for _ in 0..7 { type_keys(tab, read_line(tab)) }
  tab.click("Next: Letters f to j")
  tab.reload()
  expect printed(tab) == "fghij" and tab.attribute("Write", "aria-pressed") == "true"
  expect tab.count(css("nav .passed")) == 2 and tab.count(css("#lesson-a_to_e .passed")) == 2
}

test "the results count each character that went wrong once, and a poor round doesn't pass" {
  tab = open_tab("/")
  write(tab, "abcde")
  var total = 0
  for line in 0..6 {
    word = printed(tab)
    total += word.size
    match line {
      0 => tab.click("Show me")
      1 => chord(tab, "6")
      else => for dots in ["123456", "36"] { chord(tab, dots) }
    }

    write(tab, word)
  }

  expect tab.texts(css(".summary header :is(p, h3)")) == [
    "{(total - 6) * 100 / total}%",
    "A pass takes 85%",
    "{total - 6} of {total} characters were right at the first try, with no hint.",
  ]
  expect tab.texts(css(".kinds li")) == ["Extra dots 4", "A sign too many 1"]
  expect tab.count(css(".summary .slipped")) == 6 and tab.count(css("nav .passed")) == 0
  tab.click("Another round")
  expect tab.is_visible("Warm-up")
}

test "someone who knows braille gets full marks in the later lessons" {
  set_time_limit(120s)
  tab = open_tab("/")
  (lesson, lines) = each(("Numbers", 7), ("Punctuation", 7), ("Short messages", 4))
  choose_lesson(tab, lesson)
  for _ in 0..lines { write(tab, printed(tab)) }
  expect tab.texts(css(".score")) == ["100%"]
  tab.click("Now try reading")
  for _ in 0..lines { type_keys(tab, read_line(tab)) }
  expect tab.texts(css(".score")) == ["100%"]
}

test "1,000 and 1.5 come up in the punctuation lesson, and are right with one number sign" {
  set_time_limit(120s)

  // Only the lines that have numbers can help with this mix-up, so they're dealt first.
  mix_ups: List<MixUp> = [MixUp { slip: rules.slip("3", "c"), times: 1, owed: 9 }]
  tab = open_with_progress(Progress { mix_ups })
  is_reading = each(false, true)
  if is_reading { tab.click("Read") }
  choose_lesson(tab, "Punctuation")
  var lines = List<Text>()
  for _ in 0..4 {
    line = if is_reading { read_line(tab) } else { printed(tab) }
    if is_reading { type_keys(tab, line) } else { write(tab, line) }
    lines.push(line)
  }

  expect lines[1..].sorted() == ["1,000 hugs!", "At 8:15.", "Only 1.5 miles."]
  tab.click("Cells and progress")
  expect tab.count(css("tbody tr")) == 1
}

test "a mirrored letter brings a word with both letters, and the page says why" {
  tab = open_tab("/")
  choose_lesson(tab, "Letters f to j")
  write(tab, "fghij")
  expect tab.texts(css(".reason")) == []
  slip_at(tab, 'e', "24")
  expect tab.texts(css(".reason")) == ["Chosen for telling “e” from “i”"]
  expect printed(tab).has('e') and printed(tab).has('i')
}

test "a pass waits for the round's last character, and survives one mistake" {
  tab = open_tab("/")
  for _ in 0..6 { write(tab, printed(tab)) }
  last = printed(tab)
  write(tab, "z{last[..last.size - 1]}")
  expect tab.count(css("nav .passed")) == 0
  write(tab, last[last.size - 1..])
  expect tab.texts(css(".summary header h3")) == ["Passed in writing"]
  expect tab.count(css("nav .passed")) == 1 and tab.count(css(".score.passed")) == 1
}
