// How a word is found in a sign. A letter is known by its place in the sign's text.

// Whether the places in `lit`, read from left to right, say exactly `word`.
pub fn spells(sign: Str, lit: [Int], word: Str) -> Bool {
  claim result
    == (lit.size == word.size
      and (every i in 0..lit.size { 0 <= lit[i] < sign.size and sign[lit[i]] == word[i] })
      and (every i in 1..lit.size { lit[i - 1] < lit[i] }))

  if lit.size != word.size { return false }
  for i, place in lit {
    if place < 0 or place >= sign.size or sign[place] != word[i] { return false }
    if i > 0 and lit[i - 1] >= place { return false }
  }

  true
}

// Whether `lit` spells the word with all of the `kept` letters burning.
pub spec fn spells_keeping(sign: Str, lit: [Int], word: Str, kept: [Int]) -> Bool {
  opaque

  spells(sign, lit, word) and every place in kept { lit.has(place) }
}

pub spec fn can_spell(sign: Str, word: Str, kept: [Int]) -> Bool {
  opaque

  any lit: List<Int> { spells_keeping(sign, lit, word, kept) }
}

// Whether `lit` says the first `count` letters of the word.
spec fn begins(sign: Str, lit: [Int], word: Str, count: Int) -> Bool {
  lit.size == count <= word.size
    and (every i in 0..lit.size { 0 <= lit[i] < sign.size and sign[lit[i]] == word[i] })
    and (every i in 1..lit.size { lit[i - 1] < lit[i] })
}

// Lists every way to spell `word` that leaves all of the `kept` letters burning.
pub fn ways_to_spell(sign: Str, word: Str, kept: [Int]) -> List<List<Int>> {
  claim every lit in result { spells_keeping(sign, lit, word, kept) }
  claim every lit: List<Int> {
    if spells_keeping(sign, lit, word, kept) { result.has(lit) }
  }

  claim result.is_empty() == (not can_spell(sign, word, kept))

  var ways: List<List<Int>> = [[]]
  for done, letter in word.bytes {
    invariant every way in ways { begins(sign, way, word, done) }
    invariant every lit: List<Int> {
      if spells(sign, lit, word) { ways.has(lit[..done]) }
    }

    var longer = List<List<Int>>()
    for index, way in ways {
      invariant every lit: List<Int> {
        if spells(sign, lit, word) and ways[..index].has(lit[..done]) {
          longer.has(lit[..done + 1])
        }
      }

      longer.append(continuations(sign, way, letter))
    }

    ways = longer
  }

  ways.filter(way => kept.all(place => way.has(place)))
}

// Whether `way` is `lit` and then a later place that has this letter.
spec fn continues(sign: Str, lit: [Int], letter: u8, way: [Int]) -> Bool {
  way.size == lit.size + 1
    and way[..lit.size] == lit
    and (lit.last() else -1) < way[lit.size] < sign.size
    and sign[way[lit.size]] == letter
}

// Lists the ways to add `letter` after the places that are already lit.
fn continuations(sign: Str, lit: [Int], letter: u8) -> List<List<Int>> {
  proved require every place in lit { 0 <= place < sign.size }
  claim every way in result { continues(sign, lit, letter, way) }
  claim every way: List<Int> {
    if continues(sign, lit, letter, way) { result.has(way) }
  }

  var ways = List<List<Int>>()
  for place in (lit.last() else -1) + 1..sign.size {
    if sign[place] == letter { ways.push(lit + [place]) }
  }

  ways
}
