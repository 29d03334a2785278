import ./helpers { dots }

expect dots(145).unicode() == '⠙'
expect Cell.from_unicode('⠼').dots() == [3, 4, 5, 6]
expect dots(1235).mirrored() == dots(2456)
expect dots(1234).flipped() == dots(1236)

test "a shape moves by whole rows, and never wraps into the other column" {
  expect dots(145).rows_to(dots(256)) == 1
  expect dots(256).rows_to(dots(145)) == -1
  expect dots(14).rows_to(dots(36)) == 2
  expect dots(3).rows_to(dots(1)) == -2
  expect dots(3).rows_to(dots(4)) is none
  expect dots(123).rows_to(dots(23)) is none
}

test "mirroring or flipping a cell twice gives it back" (cell: Cell) {
  expect cell.mirrored().mirrored() == cell
  expect cell.flipped().flipped() == cell
}
