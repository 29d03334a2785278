import ./helpers { dots, entries, glyphs }

fn cells(script: Str) -> List<Cell> { entries(script).map(entry => entry.as_cell()) }

fn listed(note: Str, script: Str) -> Text {
  differences(cells(script), glyphs(note))
    .map(it => "{it.fix.title()} {it.start}..{it.end}")
    .join(", ")
}

test "each difference has its name and its place" {
  (note, script, list) = each(
    (
      "Be home at 5.",
      "12 15 _ 125 135 134 24 _ 1 2345 _ 15 256",
      "Forgotten capital sign 0..0, Mirror image 6..7, Forgotten number sign 11..11",
    ),
    ("Be home at 5.", "_ 6 12 15 _ / 125 135 134 15 _ 1 2345 _ 3456 15 256 /", ""),
    ("I love you", "6 24 _ 123 1236 15 _ 13456 135 136 1", "Missing cell 4..4, Extra cell 10..11"),
    ("cab 12", "36 1 12 _ 3456 1 3456 12", "Row shift 0..1, A sign too many 6..7"),
    ("7a", "3456 1245 1", "Forgotten letter sign 2..2"),
    ("OK", "135 13", "Forgotten capital sign 0..0, Forgotten capital sign 0..0"),
    ("OK", "6 6 6 135 6 13", "A sign too many 0..1, A sign too many 4..5"),
    ("OK", "6 135 6 13", "Forgotten capital sign 1..2, A sign too many 2..3"),
    ("SO OK", "6 6 234 135 _ 6 135 13", "Forgotten capital sign 5..5"),
    ("a b", "1 12", "Spacing 1..1"),
    ("ab", "_ 1 _ / _ 12", "Spacing 2..5"),
    ("abc", "1 / _ 14", "Spacing 1..3"),
    ("a b", "_ / 12", "Missing cell 2..2, Spacing 2..2"),
    ("a", "_ /", "Missing cell 0..0"),
  )
  expect listed(note, script) == list
}

test "a stray word costs only its own cells" {
  (script, list) = each(
    ("1346 _ 1 _ 12", "Extra cell 0..1"),
    ("1 _ 1346 _ 12", "Extra cell 2..3"),
    ("1 _ 12 _ 1346", "Extra cell 4..5"),
  )
  expect listed("a b", script) == list
}

test "from the end, a tie goes to leaving a cell, then changing it, putting one in and taking it out" {
  (note, script, list) = each(
    ("all", "1 123", "Missing cell 1..1"),
    ("al", "1 123 123", "Extra cell 1..2"),
    ("ei", "24 15", "Mirror image 0..1, Mirror image 1..2"),
    ("5", "24", "Forgotten number sign 0..0, Mirror image 0..1"),
    ("aba", "12 1 12", "Extra cell 0..1, Missing cell 3..3"),
  )
  expect listed(note, script) == list
}

test "cells that were left out together are put in together" {
  list = differences(cells("6 12 15 _ 125 135 134 15"), glyphs("Be home at 5."))
  expect list.map(it => it.start) == List.filled(7, 8)
}

// The model works on text, with a character for each cell.
fn spelled(written: [Cell]) -> Text {
  written.map(cell => if cell == blank { Text(" ") } else { "{cell.unicode()}" }).join("")
}

fn squeezed(text: Str) -> Text { text.words().list().join(" ") }

// Makes the listed changes, from the last to the first.
fn after_fixes(written: [Cell], list: [Difference]) -> Text {
  var kept = written.size, tail = ""
  for it in reverse list {
    expect it.start <= it.end <= kept
    wanted: List<Cell> = match it.fix {
      :change(slip, _) => [slip.wanted]
      :put_in(cell, _) => [cell]
      :take_out(_) => []
    }

    tail = spelled(wanted + written[it.end..kept]) + tail
    kept = it.start
  }

  spelled(written[..kept]) + tail
}

// Whether this many changes can make the copy right. It tries every one, at every place.
fn can_be_mended(done: Str, rest: [Char], note: Str, changes: Int) -> Bool {
  if rest.is_empty() and squeezed(done) == note { return true }
  if not note.starts_with(squeezed(done)) { return false }
  if rest.first() is some(first) and can_be_mended("{done}{first}", rest[1..], note, changes) {
    return true
  }

  if changes == 0 { return false }
  if not rest.is_empty() and can_be_mended(done, rest[1..], note, changes - 1) { return true }
  Set.of(note.chars.list()).any(
    char => can_be_mended("{done}{char}", rest, note, changes - 1)
      or (not rest.is_empty() and can_be_mended("{done}{char}", rest[1..], note, changes - 1))
  )
}

fn expect_fewest(written: [Cell], note: Str) {
  wanted = spelled(glyphs(note).flat_map(glyph => glyph.cells()))
  list = differences(written, glyphs(note))
  expect squeezed(after_fixes(written, list)) == wanted
  expect list.is_empty()
    or not can_be_mended("", squeezed(spelled(written)).chars.list(), wanted, list.size - 1)
}

test "for every short copy, the list makes it right, and no shorter one could" {
  set_time_limit(120s)
  note = each("a", "Ab", "a b", "ab a", "a a B", "AB")
  var copies: List<List<Cell>> = [[]]
  for _ in 0..=5 {
    for written in copies { expect_fewest(written, note) }
    copies = copies.flat_map(written => cells("_ 1 12 6").map(cell => written + [cell]))
  }
}

type Slips = List<(u8, Cell?, Bool)> where it.size <= 4

test "so it is for a message with a few slips in it" (slips: Slips) {
  note = "Hi! It's 9am, Al."
  var written = glyphs(note).flat_map(glyph => glyph.cells())
  for (place, added, is_removed) in slips {
    at = Int(place) % written.size
    if is_removed { _ = written.remove(at) }
    if added is some(cell) { written.insert(at, cell) }
  }

  expect_fewest(written, note)
}

test "a full sheet is compared with the longest note" {
  note = "1a1a1a1a1a1a1a ".repeat(5) + "1a1a1"
  expect differences(List.filled(300, dots(123456)), glyphs(note)).size == 300
  expect differences([], glyphs(note)).size == 155
}
