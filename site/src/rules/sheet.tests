import ./helpers { entries }

fn written(script: Str) -> Sheet {
  var sheet = Sheet()
  for entry in entries(script) { sheet.write(entry) }
  sheet
}

test "a cell goes in at the cursor, and Backspace takes out what's before it" {
  var sheet = written("1 12 /")
  for _ in 0..2 { sheet.move_cursor(:left) }
  sheet.write(:cell(blank))
  expect sheet.entries == entries("1 _ 12 /")
  for _ in 0..3 { sheet.backspace() }
  expect sheet.entries == entries("12 /") and sheet.cursor == 0
}

test "a sheet holds 300 cells, row ends included" {
  var sheet = written("1 / ".repeat(149) + "1")
  expect not sheet.is_full()
  for entry in entries("12 14 /") { sheet.write(entry) }
  expect sheet.is_full() and sheet.entries[298..] == entries("1 12")
}

test "the cursor keeps its column from row to row, and stays on the sheet" {
  (from, move, to) = each(
    (0, Move.left, 0),
    (3, Move.right, 4),
    (9, Move.right, 9),
    (2, Move.up, 0),
    (5, Move.up, 1),
    (6, Move.up, 4),
    (9, Move.up, 6),
    (1, Move.down, 5),
    (3, Move.down, 5),
    (5, Move.down, 6),
    (7, Move.down, 9),
  )
  var sheet = written("1 1 1 / 1 / / 1 1")
  sheet.move_cursor(:to(from))
  sheet.move_cursor(move)
  expect sheet.cursor == to
}

test "a saved sheet isn't loaded if its cursor is off it, or it's overfull" {
  sheet = written("1 / _")
  expect json.try_decode<Sheet>(json.encode(sheet)) == sheet
  expect json.try_decode<Sheet>(`{"entries":[],"cursor":1}`) is none
  for size in [300, 301] {
    rows = List.filled(size, json.encode(Entry.row_end)).join(",")
    expect (json.try_decode<Sheet>("\{\"entries\":[{rows}]}") is none) == (size == 301)
  }
}
