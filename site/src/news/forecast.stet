// What the paper can say about tomorrow, given the letters that are being kept.
import ../rules/chronicle { Chronicle }
import ../rules/requests { Obstacle }
import ../rules/signs { Sign }
import ../rules/spelling { ways_to_spell }
import ../rules/words { Word }
import ./prose { series }

pub fn forecast(chronicle: Chronicle, dropped: [Int]) -> Text {
  (sign, kept) = (chronicle.sign, chronicle.tomorrow.kept)
  if kept.is_empty() {
    return "Tap any letter of the sign to keep it burning tomorrow."
  }

  words = chronicle.prospects().map(word => "{word.text}")
  regret = if dropped.is_empty() {
    ""
  } else {
    " No word has them all, so we let go of {letters(sign, dropped)}."
  }

  "Keeping {letters(sign, kept)}, so tomorrow will be {series(words, "or")}.{regret}"
}

// Says why a word can't be asked for.
pub table excuse(word: Word, obstacle: Obstacle) -> Text {
  _ | :back_issue => "This is a back issue, so go back to tonight’s to ask for {word.text}."
  _ | :resting    => "{word.text} is resting for twelve nights, and on this sign its letters would bring a longer word instead."
  _ | :too_early  => "On this sign the letters of {word.text} may bring a longer word, so look again once tonight’s is spelled."
}

// Lists the places that could be kept as well, without letting any letter go.
pub fn companions(sign: Sign, kept: [Int]) -> List<Int> {
  ways = sign.words().flat_map(word => ways_to_spell(sign.text, word.text, kept))
  Set.of(ways.flat_map(way => way)).keys().filter(place => not kept.has(place)).sorted()
}

// Names a letter for someone who can't see where it is, as in "O 2 of METROPOLITAN".
pub fn letter_name(sign: Sign, place: Int) -> Text {
  start = (sign.text.bytes[..place].find_last_where(byte => byte.is_space()) else -1) + 1
  word = sign.text[start..].words().list()[0]
  letter = sign.text[place]
  if word.bytes.count(other => other == letter) == 1 { return "{Char(letter)} of {word}" }
  "{Char(letter)} {sign.text.bytes[start..=place].count(other => other == letter)} of {word}"
}

fn letters(sign: Sign, places: [Int]) -> Text {
  series(places.sorted().map(place => "{Char(sign.text[place])}"), "and")
}

expect letter_name(:metropolitan, 0) == "G of GRAND"
expect letter_name(:metropolitan, 12) == "O 2 of METROPOLITAN"
expect letter_name(:metropolitan, 25) == "A of AND"

// With G and W kept, GROW can use either R of the top row, and any O there.
expect companions(:metropolitan, [0, 29]) == [1, 9, 10, 12, 20]
