import test_tabs { BrowserTab, css, open_tab, role }
import ./helpers {
  begin_note, cells_of, children, chord, coach_says, done_count, draft_note, drawn, first_row,
  open_note, write, write_cells,
}
import ./state/screens { Screen }

with test_tabs

test "a note is chorded, and then drawn for a brailler and for a slate" {
  tab = open_note("Hi 5")
  write(tab, "Hi 5")
  expect first_row(tab)[..7] == ["6", "125", "24", "", "3456", "15", ""]
  tab.click("For a slate")
  expect first_row(tab)[21..] == ["", "24", "1236", "", "15", "245", "3"]
  expect tab.texts(css("figcaption")).join("") == "5iH"
  tab.click("Copy the braille")
  expect tab.copied() == "⠠⠓⠊\u{2800}⠼⠑"
}

test "Enter in the draft refuses a note or begins it, and then the desk has the keys" {
  tab = open_tab("/")
  draft_note(tab, "a & b")
  tab.press("enter")
  expect tab.has_text(role(:alert), "The lessons don't cover “&”.")
  draft_note(tab, "a b")
  tab.press("enter")
  expect tab.is_focused(css("#desk")) and tab.is_visible("Show me")
  write(tab, "a b")
  expect tab.is_visible("Print the pattern")
}

test "the coach helps with a note, which leaves the lesson and the progress alone" {
  tab = open_note("7am")
  write(tab, "7")
  chord(tab, "1")
  expect coach_says(tab)[1]
    == "Without the letter sign, that reads as “1” and not “a”. Write dots 5-6 first."
  for dots in ["56", "1"] { chord(tab, dots) }
  tab.click("Show me")
  expect coach_says(tab)[0] == "For “m”, press dots 1-3-4 S F J"
  tab.click("Practice")
  expect done_count(tab) == 0
  tab.click("Cells and progress")
  expect tab.has_text(css("main"), "None so far.")
}

test "a note that can't be brailled says why, and the draft outlasts a reload" {
  tab = open_note("dad & kids")
  expect tab.has_text(role(:alert), "The lessons don't cover “&”.")
  tab.reload()
  tab.click("Your note")
  expect tab.value("What would you like to say?") == "dad & kids"
}

test "a key that's still down when the note is left doesn't finish it" {
  tab = open_note("a")
  tab.key_down("f")
  tab.click("Change the words")
  tab.key_up("f")
  expect tab.is_visible("Braille it")
}

test "a dot that was left latched doesn't carry over into the next note" {
  tab = open_note("a")
  tab.click("Dot 6")
  expect drawn(tab, ".preview") == "6"
  for target in ["Change the words", "Braille it"] { tab.click(target) }
  write(tab, "a")
  expect tab.is_visible("Print the pattern")
}

test "a note can be written when the browser has no room to save it" {
  tab = open_tab("/")
  tab.set_storage_full(true)
  begin_note(tab, "hi")
  tab.click("Skip to the pattern")
  expect first_row(tab)[..2] == ["125", "24"]
}

test "a space before a note's first character is ignored" {
  tab = open_note("hi")
  tab.press("space")
  expect not tab.is_visible("Spacing")
  write(tab, "h ")
  expect tab.is_visible("Spacing")
}

test "a space is a mistake once a note's first sign is written" {
  tab = open_note("7am")
  tab.press("space")
  expect tab.count(css(".coach h3")) == 0
  chord(tab, "3456")
  tab.press("space")
  expect coach_says(tab) == ["Spacing", "There's no space here."]
}

test "a suggestion doesn't take the place of words that were typed" {
  tab = open_tab("/")
  for target in ["Your note", "I love you. Dad", "Only 3 more sleeps."] { tab.click(target) }
  expect tab.value("What would you like to say?") == "Only 3 more sleeps."
  tab.type("What would you like to say?", "Sleep well, Ava.")
  expect not tab.is_visible("I love you. Dad")
  tab.type("What would you like to say?", "")
  expect tab.is_visible("I love you. Dad")
}

test "no button at any stage of a note loses the words that were typed" {
  (words, steps) = each(("Zoë", 0), ("Hi Ava", 0), ("Hi Ava", 1), ("Hi Ava", 2))
  tab = open_tab("/")
  draft_note(tab, words)
  var at = 0
  loop {
    for target in ["Braille it", "Skip to the pattern"][..steps] { tab.click(target) }
    label = tab.texts(css(".note button:not(.key)")).get(at) else break
    tab.click(css(".note button", text: label))
    tab.reload()
    tab.click("Your note")
    expect (label, tab.value("What would you like to say?")) == (label, words)
    at += 1
  }

  expect at > 0
}

test "the space bar writes a space after a look at the chart" {
  tab = open_note("a b")
  write(tab, "a")
  for target in ["Cells and progress", "Your note"] { tab.click(target) }
  expect coach_says(tab) == ["Press the space bar."]
  tab.press("space")
  expect done_count(tab) == 2
}

test "the coach blames a second number sign on a period only if it follows one" {
  (text, reason) = each(
    ("1.5", "A period doesn't end a number, so the first number sign still holds."),
    ("15", "There's no call for the number sign here."),
  )
  tab = open_note(text)
  write(tab, text[..text.size - 1])
  chord(tab, "3456")
  expect coach_says(tab) == ["A sign too many", "{reason} For “5”, press dots 1-5."]
  chord(tab, "15")
  expect tab.is_visible("Print the pattern")
}

test "a word in capitals has its pair on both patterns, and in the braille that's copied" {
  tab = open_note("OK")
  write(tab, "OK")
  expect first_row(tab)[..5] == ["6", "6", "135", "13", ""]
  expect tab.texts(css("figcaption"))[..4] == ["", "", "O", "K"]
  tab.click("For a slate")
  expect first_row(tab).reversed()[..5] == ["3", "3", "246", "46", ""]
  tab.click("Copy the braille")
  expect tab.copied() == "⠠⠠⠕⠅"
}

test "each word in capitals takes its own pair, and a single capital keeps its one sign" {
  (text, script) = each(
    ("I LOVE YOU, Mia!", "6 24 _ 6 6 123 135 1236 15 _ 6 6 13456 135 136 2 _ 6 134 24 1 235"),
    ("Hi Dad", "6 125 24 _ 6 145 1 145"),
  )
  tab = open_note(text)
  write_cells(tab, script)
  expect first_row(tab).join(" ").trim() == script.replace("_", "")
}

test "the pair is two chords, and each is coached" {
  tab = open_note("OK")
  for (dots, title, done) in [
    ("135", "Forgotten capital sign", 0),
    ("6", "", 0),
    ("135", "Forgotten capital sign", 0),
    ("3", "Mirror image", 0),
    ("6", "", 0),
    ("135", "", 1),
    ("6", "A sign too many", 1),
  ] {
    chord(tab, dots)
    expect tab.texts(css(".coach h3")).join("") == title and done_count(tab) == done
  }

  chord(tab, "13")
  expect tab.is_visible("Print the pattern")
}

test "the line draws each sign of the pair as it's written, and gives away none that's due" {
  tab = open_note("OK")
  for written in 0..=2 {
    expect children(tab, ".current .cells").map(cell => drawn(tab, cell))
      == List.filled(written, Text("6")) + [""]
    chord(tab, "6")
  }
}

test "a slate's pattern is headed by the note, and its second row starts at the right too" {
  note = "Good luck at school today, Mia!"
  tab = open_note(note)
  for target in ["Skip to the pattern", "For a slate"] { tab.click(target) }
  expect tab.texts(css(".note h3")) == [note]
  rows = children(tab, ".pattern").map(row => children(tab, row).map(cell => drawn(tab, cell)))
  expect rows.map(row => row.size) == [28, 28]
  expect rows[1].reversed()[..5] == ["3", "146", "15", "4", "256"]
  expect rows[1][..23].all(dots => dots == "")
}

test "26 capitals fill one row, and one more is too long for it" {
  alphabet = "ABCDEFGHIJKLMNOPQRSTUVWXYZ"
  tab = open_note(alphabet)
  tab.click("Skip to the pattern")
  expect tab.count(css(".pattern > *")) == 1 and first_row(tab).size == 28
  expect first_row(tab) == cells_of(alphabet)
  expect open_note("{alphabet}A").texts(role(:alert))
    == ["One word is too long for a row of 28 cells."]
}

test "capitals in a row are refused where they touch a small letter" {
  tab = open_note(each("Two TVs", "McDONALD"))
  expect tab.has_text(role(:alert), "no rule for capitals in a row that touch a small letter")
}

test "the coach says that a word in capitals takes two signs, and how many are still due" {
  tab = open_note("OK")
  for how_often in ["twice", "once more"] {
    chord(tab, "135")
    expect coach_says(tab)[1]
      == "A word in capitals takes two capital signs. Write dot 6 {how_often}, and then “O”."
    chord(tab, "6")
  }

  for dots in ["135", "6"] { chord(tab, dots) }
  expect coach_says(tab)[1] == "The two capital signs still hold. For “k”, press dots 1-3."
}

test "a hint draws the pair, and asks for its signs one at a time" {
  tab = open_note("OK")
  tab.click("Show me")
  for written, (hint, dots) in [
    ("For the first of two capital signs, press dot 6 L", "6"),
    ("For the second capital sign, press dot 6 L", "6"),
    ("For “o”, press dots 1-3-5 S F K", "135"),
  ] {
    expect coach_says(tab)[0] == hint and tab.texts(css(".ringed b")).sorted().join("") == dots
    expect children(tab, ".current .cells").map(cell => drawn(tab, cell)) == ["6", "6", "135"]
    expect tab.count(css(".current .embossed")) == written
    chord(tab, dots)
  }

  tab.click("Show me")
  expect children(tab, ".current .cells").map(cell => drawn(tab, cell)) == ["13"]
}

test "a cell whose sign was forgotten is read after the cells before it" {
  (text, script, sign, reading, meant) = each(
    ("Room 4B", "6 1235 135 135 134 _ 3456 145 12", "capital", "2", "B"),
    ("5.A", "3456 15 256 1", "capital", "1", "A"),
    ("4K", "3456 145 13", "capital", "k", "K"),
    ("MP3", "6 6 134 1234 14", "number", "C", "3"),
    ("B4", "6 12 145", "number", "d", "4"),
  )
  tab = open_note(text)
  write_cells(tab, script)
  dots = if sign == "capital" { "dot 6" } else { "dots 3-4-5-6" }
  expect coach_says(tab) == [
    "Forgotten {sign} sign",
    "Without the {sign} sign, that reads as “{reading}” and not “{meant}”. Write {dots} first.",
  ]
}

// The choice, the cells and the advice all agree, for a note that begins with a capital.
fn expect_pattern_for(tab: BrowserTab, tool: Str) {
  row = first_row(tab)
  (ends, side) = if tool == "For a slate" { ("|3", "back") } else { ("6|", "front") }
  expect tab.texts(css(".segmented [aria-pressed=true]")) == [tool]
  expect "{row[0]}|{row[27]}" == ends and tab.has_text(css(".muted"), "This is the {side}")
}

test "the choice of a pattern outlasts a copy, another screen, a reload and another note" {
  tab = open_note("I love you")
  tab.click("Skip to the pattern")
  expect_pattern_for(tab, "For a brailler")
  for tool in ["For a slate", "For a brailler"] {
    for target in [tool, "Check my copy", "Back to the pattern"] { tab.click(target) }
    expect_pattern_for(tab, tool)
    for target in ["Practice", "Your note"] { tab.click(target) }
    expect_pattern_for(tab, tool)
    tab.reload()
    begin_note(tab, "Hi")
    tab.click("Skip to the pattern")
    expect_pattern_for(tab, tool)
  }
}

type Detour = to_copy | to_screen(Screen) | another_note | reload | erase | another_tab
type Visits = List<(Bool?, Detour)> where 1 <= it.size <= 4

test "wherever you go, the pattern is for the tool that you last chose" (visits: Visits) {
  set_time_limit(120s)
  var tab = open_note("A"), tool = "For a brailler"
  tab.click("Skip to the pattern")
  for (choice, detour) in visits {
    if choice is some(is_slate) {
      tool = if is_slate { "For a slate" } else { "For a brailler" }
      tab.click(tool)
    }

    match detour {
      :to_copy => for target in ["Check my copy", "Back to the pattern"] { tab.click(target) }
      :to_screen(screen) => tab.click(role(:tab, screen.title))
      :another_note => tab.click("Write another")
      :reload => tab.reload()
      :erase => for target in ["Cells and progress", "Erase my progress", "Erase"] {
        tab.click(target)
      }
      :another_tab => tab = open_tab("/")
    }

    tab.click(role(:tab, "Your note"))
    if detour is :another_note | :reload | :another_tab {
      for target in ["Braille it", "Skip to the pattern"] { tab.click(target) }
    }

    expect_pattern_for(tab, tool)
  }
}
