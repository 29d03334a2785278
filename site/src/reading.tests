import test_tabs { css, open_tab }
import ./helpers { coach_says, done_count, drawn, printed, read_line, type_keys }

with test_tabs

test "the warm-up shows its print, and the words after it are only drawn" {
  tab = open_tab("/")
  tab.click("Read")
  expect printed(tab) == "abcde" and read_line(tab) == "abcde"
  type_keys(tab, "abcde")
  expect printed(tab) == ""

  word = read_line(tab)
  tab.click("Show me")
  expect printed(tab) == word[..1]
  for letter in word.chars { tab.click(css(".key", text: "{letter}")) }
  expect tab.texts(css(".margin p")) == ["Line 2 of 6", "✓ {word}"]
}

test "a misreading is compared dot by dot" {
  tab = open_tab("/")
  tab.click("Read")
  type_keys(tab, "abcdi")
  expect coach_says(tab)
    == ["Mirror image", "This is “e”, not “i”. The left and right columns have changed places."]
  expect drawn(tab, ".wanted") == "15" and drawn(tab, ".given") == "24"
  type_keys(tab, "a")
  expect coach_says(tab) == ["Incomplete cell", "This is “e”, not “a”. You overlooked dot 5."]
}

test "a key that's held answers once, and choosing Read again loses nothing" {
  tab = open_tab("/")
  tab.click("Read")
  tab.key_down("a")
  tab.key_repeat("a")
  tab.key_up("a")
  tab.click("Read")
  expect done_count(tab) == 1 and coach_says(tab)[0] == "This is “b”"
}

test "a space after a finished word isn't a misreading, but one inside a word is" {
  tab = open_tab("/")
  tab.click("Read")
  type_keys(tab, "abcd ")
  expect tab.is_visible("Spacing")
  type_keys(tab, "e ")
  expect not tab.is_visible("Spacing")
}
