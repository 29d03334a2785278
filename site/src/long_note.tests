// A note of any length is chorded without scrolling.
import test_tabs { BoundingBox, BrowserTab, css, wait }
import ./helpers {
  begin_note, cells_of, chord, coach_says, is_inside, open_sized, open_unlatched, school_note,
  store_progress, tap_cell, write,
}

with test_tabs

// A key sinks while it's down, so this goes by what holds the keys.
fn place_of_keys(tab: BrowserTab) -> BoundingBox { tab.bounding_box(css(".keys")) }

// The current character, the coach and the keys are wholly on the screen, with none over another.
fn expect_in_view(tab: BrowserTab, width: Int, height: Int, keys: BoundingBox) {
  window = BoundingBox { x: 0.0, y: 0.0, width: F64(width), height: F64(height) }
  boxes = tab.bounding_boxes(css(".line, .current, .coach, .speech, .keys, .key"))
  [line, current, coach, speech, keys_now, ..] = boxes else panic("a part of the desk is missing")
  expect boxes.filter(box => not is_inside(box, window)) == []
  expect is_inside(current, line) and is_inside(speech, coach)
  expect not line.overlaps(coach) and not coach.overlaps(keys_now)
  expect keys_now == keys
}

test "a long note is written to its end with no scrolling, and the keys stay where they are" {
  set_time_limit(960s)
  (width, height) = each((390, 664), (1366, 650))
  tab = open_sized(width, height)
  begin_note(tab, school_note)
  keys = place_of_keys(tab)
  cells = cells_of(school_note)
  for at, dots in cells {
    // The capital sign is left out once, at "G" and at the "D" of "Dad".
    is_forgotten = at == 0 or at == cells.size - 4
    for given in if is_forgotten { [cells[at + 1], dots][..] } else { [dots][..] } {
      expect_in_view(tab, width, height, keys)
      if width == 390 { tap_cell(tab, given) } else { chord(tab, given) }
      if given != dots { expect coach_says(tab)[0] == "Forgotten capital sign" }
    }
  }

  expect tab.is_visible("Print the pattern")
}

// The first has the largest cells. The second has a word that outgrows its row, since each of its
// characters widens as its sign is written.
const odd_notes: List<Text> = ["q", "1a1a1a1a1a1a1a q and more rows"]

test "in any window that's large enough, neither a hint nor a mistake hides or moves anything" {
  set_time_limit(240s)
  (width, height) = each((390, 664), (560, 664), (820, 664), (1366, 650), (1920, 1080))
  note = each(odd_notes)
  tab = open_unlatched(width, height)
  begin_note(tab, note)
  keys = place_of_keys(tab)
  for dots in cells_of(note.cut('q').0) {
    tab.press("enter")
    expect_in_view(tab, width, height, keys)
    chord(tab, dots)
  }

  // The last two are a late finger, which has the longest explanation.
  for wrong in ["12456", "123456", "6", "1", "2345"] {
    chord(tab, wrong, pause: 100ms)
    expect_in_view(tab, width, height, keys)
  }

  expect coach_says(tab)[0] == "Late finger"
}

test "neither the hints for a word in capitals nor its mistakes hide or move anything" {
  set_time_limit(240s)
  (width, height) = each((390, 664), (1366, 650))
  note = each("OK", "ABCDEFGHIJKLMNOPQRSTUVWXYZ OK")
  tab = open_unlatched(width, height)
  begin_note(tab, note)
  keys = place_of_keys(tab)
  letter = cells_of(note)[2]
  tab.press("enter")
  for dots in [letter, "6", letter, "6", letter, "6"] {
    expect_in_view(tab, width, height, keys)
    chord(tab, dots)
  }

  expect_in_view(tab, width, height, keys)
  expect coach_says(tab)[0] == "A sign too many"
}

test "a note's rows start at one left edge" {
  (width, height) = each((390, 664), (1366, 650))
  tab = open_sized(width, height)
  begin_note(tab, school_note)
  characters = tab.bounding_boxes(css(".character"))
  var rows = 0
  for at, box in characters {
    if at > 0 and box.y == characters[at - 1].y { continue }
    expect box.x == characters[0].x
    rows += 1
  }

  expect rows > 2
}

test "a note shows as many rows as fit" {
  (width, height, rows) = each((390, 664, 2), (1366, 650, 2), (1366, 780, 4), (1920, 1080, 5))
  tab = open_sized(width, height)
  begin_note(tab, school_note)
  line = tab.bounding_box(css(".line"))
  shown = tab.bounding_boxes(css(".character")).filter(box => is_inside(box, line))
  expect shown.count(box => box.x == shown[0].x) == rows
}

test "a note says how far it's got, and keeps its place in a new window or after another screen" {
  set_time_limit(480s)
  tab = open_sized(1920, 1080)
  begin_note(tab, school_note)
  expect tab.texts(css(".how-far")) == ["0 of 80"]
  write(tab, "Good luck at school today, Mia! I")
  expect tab.texts(css(".how-far")) == ["33 of 80"]
  expect tab.count(css("progress[value='33'][max='80']")) == 1
  tab.resize(390, 664)
  wait(1s)
  keys = place_of_keys(tab)
  expect_in_view(tab, 390, 664, keys)
  for screen in ["Cells and progress", "Your note"] { tab.click(screen) }
  expect_in_view(tab, 390, 664, keys)
}

test "on a phone that's on its side, the keys stay where they were scrolled to" {
  set_time_limit(480s)
  tab = open_sized(844, 390)
  begin_note(tab, school_note)
  tab.click("One key at a time")
  keys = place_of_keys(tab)
  for dots in cells_of("Good luck at school today") {
    tap_cell(tab, dots)
    expect_in_view(tab, 844, 390, keys)
  }
}

test "the notice of unread progress leaves room for a note, and its going moves no key" {
  set_time_limit(480s)
  (width, height) = each((390, 664), (560, 664), (1366, 650))
  tab = open_unlatched(width, height)
  begin_note(tab, school_note)
  keys = place_of_keys(tab)
  store_progress(tab, "\{oops")
  write(tab, "Good luck at s")
  for piece in ["1", "4"] { chord(tab, piece, pause: 100ms) }
  expect coach_says(tab)[0] == "Late finger"
  expect_in_view(tab, width, height, keys)
  tab.click("Dismiss")
  expect_in_view(tab, width, height, keys)
}
