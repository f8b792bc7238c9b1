expect raised_by(1).text.replace("\n", " ") == "GRAND METROPOLITAN HOTEL AND WINTER BALLROOMS"
expect [raised_by(0), raised_by(2), raised_by(6)] == [Sign.dogwood, :kingfisher, :metropolitan]

expect Sign.metropolitan.places_by_word()[3] == [25, 26, 27]

// Only one word has the N of GRAND and then an O, and the sign has no C at all.
expect Sign.metropolitan.words(kept: [3, 10]) == [Word.noon]
expect not Sign.metropolitan.words().has(:cat)

test "every letter of every sign is in some word, so any of them can be kept" {
  for sign in Sign.all {
    for place, letter in sign.text.bytes {
      expect sign.words(kept: [place]).is_empty() == letter.is_space()
    }
  }
}

test "every sign has over twenty words, and every word has a sign" {
  expect Sign.all.all(sign => sign.words().size > 20)
  expect Word.all.all(word => Sign.all.any(sign => sign.words().has(word)))
}
