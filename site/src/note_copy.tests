// Checking the copy of a note that was embossed.
import test_tabs { BrowserTab, css, open_tab }
import ./helpers {
  begin_copy, coach_says, drawn, expect_sheet_in_view, open_unlatched, printed, school_note,
  sheet_cells, sheet_text, store_progress, write, write_cells,
}

with test_tabs

fn checked(note: Str, script: Str) -> BrowserTab {
  tab = open_tab("/")
  begin_copy(tab, note)
  write_cells(tab, script)
  tab.click("Check")
  tab
}

fn listed(tab: BrowserTab) -> List<Text> { tab.texts(css(".verdict .words > *")) }

fn has_verdict(tab: BrowserTab) -> Bool { tab.count(css(".verdict, .differs, .gap")) > 0 }

const careless = "12 15 _ 125 135 134 24 _ 1 2345 _ 15 256"

test "a copy's differences are listed and mended, which leaves the free sheet and the progress alone" {
  tab = open_tab("/")
  write(tab, "abcde")
  write(tab, printed(tab))
  tab.click("Read it back")
  write_cells(tab, "1 12")
  keys: List<Text> = ["six-keys.progress", "six-keys.sheet"]
  saved = keys.map(key => tab.stored(:local, key))
  expect not saved.has(none)

  begin_copy(tab, "Be home at 5.")
  expect tab.texts(css(".meant")) == ["Your note: Be home at 5."]
    and tab.count(css(".paper .cell")) == 0
  write_cells(tab, careless)
  expect not has_verdict(tab)
  tab.click("Check")
  expect tab.texts(css(".verdict hgroup > *")) == ["3 differences", "She'd read “be homi at e.”"]
  expect listed(tab) == [
    "1. Forgotten capital sign",
    "Put in the capital sign (dot 6) for “B”.",
    "2. Mirror image",
    "Change the cell with dots 2-4 to “e” (dots 1-5).",
    "3. Forgotten number sign",
    "Put in the number sign (dots 3-4-5-6) for “5”.",
  ]
  expect (drawn(tab, ".verdict .wanted"), drawn(tab, ".verdict .given")) == ("15", "24")
  expect tab.texts(css(".tag")) == ["1", "2", "3"] and drawn(tab, ".differs") == "24"
  expect tab.texts(css(".gap + .character")) == ["b", "e"]

  tab.click(css(".verdict button", showing: "Forgotten capital sign"))
  expect sheet_cells(tab) == "| {careless}" and has_verdict(tab)
  write_cells(tab, "6")
  expect not has_verdict(tab) and sheet_text(tab) == "Be homi at e."
  for _ in 0..7 { tab.press("right") }
  tab.press("backspace")
  write_cells(tab, "15")
  for _ in 0..4 { tab.press("right") }
  write_cells(tab, "3456")
  tab.click("Check")
  expect tab.texts(css(".verdict")) == ["Your copy is right."] and tab.count(css(".tag")) == 0

  expect keys.map(key => tab.stored(:local, key)) == saved
  tab.click("Read it back")
  expect sheet_cells(tab) == "1 12 |"
}

test "a run of blank cells and row ends is one space, and none at either end" {
  tab = checked("Be home at 5.", "_ 6 12 15 _ / 125 135 134 15 _ 1 2345 _ 3456 15 256 /")
  expect tab.texts(css(".verdict")) == ["Your copy is right."]
}

test "missing and extra cells, signs and spaces each have their name" {
  tab = checked("I love you", "6 24 _ 123 1236 15 _ 13456 135 136 1")
  expect listed(tab) == [
    "1. Missing cell",
    "Put in “o” (dots 1-3-5).",
    "2. Extra cell",
    "Take out the cell with dot 1.",
  ]
  expect drawn(tab, "li:first-child") == "135" and drawn(tab, "li:last-child") == "1"

  other = checked("cab 12", "36 1 12 _ 3456 1 3456 12")
  expect listed(other) == [
    "1. Row shift",
    "Change the cell with dots 3-6 to “c” (dots 1-4).",
    "2. A sign too many",
    "Take out the cell with dots 3-4-5-6.",
  ]

  spaced = checked("ab cd 12", "/ 1 _ / 12 _ 14 145 3456 1 /")
  expect spaced.is_visible("She'd read “a b cd1”")
  expect listed(spaced) == [
    "1. Spacing", "Take out the whole space (2 cells).",
    "2. Spacing", "Put in a space.",
    "3. Missing cell", "Put in “2” (dots 1-2).",
  ]
  expect spaced.texts(css(".tag")) == ["1", "1", "2", "3"]
}

test "a copy of a word in capitals needs both its signs" {
  right = checked("No TV", "6 1345 135 _ 6 6 2345 1236")
  expect right.texts(css(".verdict")) == ["Your copy is right."]

  tab = checked("No TV", "6 1345 135 _ 6 2345 1236")
  expect tab.texts(css(".verdict hgroup > *")) == ["1 difference", "She'd read “No Tv”"]
  expect listed(tab) == [
    "1. Forgotten capital sign",
    "Put in the capital sign (dot 6) for “T”. A word in capitals takes two capital signs.",
  ]
  tab.click(css(".verdict button", showing: "Forgotten capital sign"))
  write_cells(tab, "6")
  tab.click("Check")
  expect tab.texts(css(".verdict")) == ["Your copy is right."]

  expect listed(checked("OK", "6 3 15 13")) == [
    "1. Mirror image",
    "Change the cell with dot 3 to the capital sign (dot 6) for “O”. A word in capitals takes two capital signs.",
    "2. Incomplete cell",
    "Change the cell with dots 1-5 to “o” (dots 1-3-5).",
  ]
}

test "a copy of a letter after a digit needs the letter sign" {
  tab = checked("7am", "3456 1245 1 134")
  expect tab.texts(css(".verdict hgroup > *")) == ["1 difference", "She'd read “71m”"]
  expect listed(tab) == ["1. Forgotten letter sign", "Put in the letter sign (dots 5-6) for “a”."]
}

test "an empty copy lacks every cell" {
  tab = checked("Hi", "")
  expect tab.texts(css(".verdict hgroup > *")) == ["3 differences", "She'd have nothing to read."]
  expect tab.texts(css(".tag")) == ["1–3"]
}

test "any edit takes a verdict down, and nothing else does" {
  (keys, is_edit) = each(
    ("f", true),
    ("space", true),
    ("enter", true),
    ("backspace", true),
    ("left", false),
    ("up backspace", false),
    ("escape", false),
  )
  tab = checked("a", each("1", "12"))
  for key in keys.words() { tab.press(key) }
  expect has_verdict(tab) == not is_edit
  for target in ["Clear", "Clear it"] { tab.click(target) }
  expect not has_verdict(tab) and sheet_cells(tab) == "|"
}

test "the coach still explains an unread cell under a verdict" {
  expect coach_says(checked("a", "2346"))[0] == "Unread: dots 2-3-4-6"
}

test "a copy outlasts a look at another screen, and is empty each time that it's opened" {
  tab = checked("ab", "1")
  for target in ["Read it back", "Your note"] { tab.click(target) }
  expect sheet_cells(tab) == "1 |" and has_verdict(tab)
  for target in ["Dot 6", "Back to the pattern", "Check my copy"] { tab.click(target) }
  expect not has_verdict(tab)
  write_cells(tab, "_")
  expect sheet_cells(tab) == "_ |"
}

test "the longest note, its copy and its verdict leave the cursor and the keys on the screen" {
  set_time_limit(480s)
  (width, height) = each((390, 664), (1366, 650))
  tab = open_unlatched(width, height)
  begin_copy(tab, school_note)
  keys = tab.bounding_box(css(".keys"))
  write_cells(tab, "1 / 12 / 14 / 2346")
  expect_sheet_in_view(tab, width, height)
  tab.click("Check")
  expect_sheet_in_view(tab, width, height)

  // The notice of unread progress takes more of the room.
  store_progress(tab, "\{oops")
  expect tab.is_visible("Dismiss")
  expect_sheet_in_view(tab, width, height)
  write_cells(tab, "2346")
  expect_sheet_in_view(tab, width, height)
  expect tab.bounding_box(css(".keys")) == keys
}
