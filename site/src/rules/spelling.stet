// How a word is found in a sign. A letter is known by its place in the sign's text.

// Whether the places in `lit`, read from left to right, say exactly `word`.
pub fn spells(sign: Str, lit: [Int], word: Str) -> Bool {
  claim result
    == (lit.size == word.size
      and (every i in 0..lit.size { 0 <= lit[i] < sign.size and sign[lit[i]] == word[i] })
      and (every i in 1..lit.size { lit[i - 1] < lit[i] }))

  if lit.size != word.size { return false }
  for i, place in lit {
    if place < 0 or place >= sign.size or sign[place] != word[i] { return false }
    if i > 0 and lit[i - 1] >= place { return false }
  }

  true
}

// Lists every way to spell `word` that leaves all of the `kept` letters burning.
pub fn ways_to_spell(sign: Str, word: Str, kept: [Int]) -> List<List<Int>> {
  var ways: List<List<Int>> = [[]]
  for letter in word.bytes {
    ways = ways.flat_map(way => continuations(sign, way, letter))
  }

  ways.filter(way => kept.all(place => way.has(place)))
}

// Lists the ways to add `letter` after the places that are already lit.
fn continuations(sign: Str, lit: [Int], letter: u8) -> List<List<Int>> {
  var ways = List<List<Int>>()
  for place in (lit.last() else -1) + 1..sign.size {
    if sign[place] == letter { ways.push(lit + [place]) }
  }

  ways
}
