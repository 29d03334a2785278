import ./helpers { dots }

fn cells(text: Str) -> List<Cell> { (parse(text) else []).map(symbol => symbol.cell()) }

test "every symbol has the dots that the standard gives it" {
  expect cells("abcdefghij") == [1, 12, 14, 145, 15, 124, 1245, 125, 24, 245].map(dots)
  expect cells("klmnopqrst") == [13, 123, 134, 1345, 135, 1234, 12345, 1235, 234, 2345].map(dots)
  expect cells("uvwxyz") == [136, 1236, 2456, 1346, 13456, 1356].map(dots)
  expect cells("1234567890") == cells("abcdefghij")
  expect cells(".,!?':- ") == [256, 2, 235, 236, 3, 25, 36, 0].map(dots)
}

test "a symbol's print is read back as that symbol" (symbol: Symbol) {
  expect Symbol.from_print(symbol.print()) == symbol
}

expect parse("café") is none

test "a text is parsed into just its symbols" (symbols: List<Symbol>) {
  expect parse(symbols.map(symbol => symbol.print()).join("")) == symbols
}
