expect spells("GRAND HOTEL", [0, 2, 8, 9], "GATE")
expect not spells("GRAND HOTEL", [6, 2, 8], "HAT")  // The letters are there, but out of order.
expect not spells("GRAND HOTEL", [8, 9, 9], "TEE")  // One tube can't burn twice.
expect not spells("GRAND HOTEL", [0, 2, 8, 9, 10], "GATE")

expect ways_to_spell("BALLROOMS", "LO", []) == [[2, 5], [2, 6], [3, 5], [3, 6]]
expect ways_to_spell("BALLROOMS", "LO", [6, 3]) == [[3, 6]]
expect ways_to_spell("BALLROOMS", "LO", [5, 6]).is_empty()
expect ways_to_spell("BALLROOMS", "SLAB", []).is_empty()

test "the search finds just the ways that trying every set of tubes finds" {
  sign = "TOOT TO"
  word = each("TO", "TOO", "TOT", "OTTO", "TOTOT")
  kept = each(0..sign.size)
  var expected = List<List<Int>>()
  for tubes in 0..(1 << sign.size) {
    lit = List.filled_by(sign.size, place => place).filter(place => ((tubes >> place) & 1) == 1)
    if spells(sign, lit, word) and lit.has(kept) { expected.push(lit) }
  }

  expect ways_to_spell(sign, word, [kept]).sorted() == expected.sorted()
}
