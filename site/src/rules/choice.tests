import ./helpers { slip }

fn chosen(troubles: [Slip], roll: Size) -> Text? {
  choose(["cab", "bed", "hide", "fig", "2 bags"].map(text => Line(text)), troubles, roll)?.line.text
}

test "a word with both of the confused cells is preferred" (roll: Size) {
  expect chosen([slip("e", "i")], roll) == "hide"
}

test "a trouble that no line can help with gives way to the next" (roll: Size) {
  expect chosen([slip("r", "w"), slip("f", "d"), slip("e", "i")], roll) == "fig"
}

test "a forgotten number sign brings a number" (roll: Size) {
  expect chosen([slip("3", "c")], roll) == "2 bags"
}

test "with no troubles, any line may come" {
  expect chosen([], 0) == "cab" and chosen([], 8) == "fig"
}
