// Places in GRAND METROPOLITAN HOTEL AND WINTER BALLROOMS.
pub const g_of_grand = 0
const n_of_grand = 3
const first_space = 5
const d_of_and = 27
pub const w_of_winter = 29

pub fn after_nights(seed: u32, nights: Int) -> Chronicle {
  var chronicle = Chronicle(seed)
  for _ in 1..nights { chronicle.begin_next_night() }
  chronicle
}

// Makes a history in which the sign said these words.
pub fn spelling_out(words: [Word], seed: u32 = 1) -> Chronicle {
  sign = signs.raised_by(seed)
  issues = words.map(word => Issue {
    word,
    lit: spelling.ways_to_spell(sign.text, word.text, [])[0],
    kept: [],
  })

  Chronicle { seed, sign, issues, tomorrow: issues[0] }
}

fn Chronicle.words(self) -> List<Word> { @issues.map(issue => issue.word) }

expect after_nights(1, 3).words() == [Word.rain, :moon, :tide]
expect after_nights(6, 10).words() == after_nights(6, 10).words()
expect after_nights(6, 10).words() != after_nights(11, 10).words()

test "left alone, a sign gets through all of its words, and repeats none within twelve nights" {
  chronicle = after_nights(u32(each(1..=5)), 80)
  words = chronicle.words()
  expect chronicle.sign.words().all(word => words.has(word))
  for night, word in words { expect not words[max(night - 12, 0)..night].has(word) }
}

test "kept letters choose the word, for one night" {
  var chronicle = Chronicle(1)
  expect chronicle.keep(g_of_grand) and chronicle.keep(w_of_winter)
  chronicle.begin_next_night()
  expect chronicle.words() == [Word.rain, :grow]
  expect chronicle.tomorrow.kept.is_empty()
}

test "a TIDE that a kept letter brings early doesn't come again the next night" {
  var chronicle = Chronicle(1)
  expect chronicle.keep(d_of_and)
  chronicle.begin_next_night()
  expect chronicle.words() == [Word.rain, :tide] and chronicle.tomorrow.word != :tide
}

test "a letter that shares no word with the others takes over from them" {
  var chronicle = Chronicle(1)
  expect chronicle.keep(g_of_grand) and chronicle.keep(n_of_grand)
  expect chronicle.tomorrow.kept == [n_of_grand]
}

test "a space, or a place off the sign, can't be kept" {
  var chronicle = Chronicle(1)
  expect not chronicle.keep(each(first_space, -1, 999))
}

test "letting a letter go restores the night that was coming" {
  var chronicle = Chronicle(1)
  expect chronicle.keep(g_of_grand)
  chronicle.let_go(g_of_grand)
  expect chronicle == Chronicle(1)
}

test "whatever was tapped before, the last letter tapped burns" (seed: u32, taps: [u8; 4]) {
  var chronicle = Chronicle(seed)
  text = chronicle.sign.text
  places = taps.map(tap => Int(tap) % text.size).filter(place => not text[place].is_space())
  for place in places { expect chronicle.keep(place) }
  chronicle.begin_next_night()
  if places.last() is some(place) { expect chronicle.issues[1].lit.has(place) }
}

expect ["1", " 2 ", "03"].map(typed => after_nights(1, 3).night_numbered(typed))
  == [some(0), some(1), some(2)]

expect after_nights(1, 3)
    .night_numbered(each("", "0", "4", "-1", "+1", "1.0", "1e0", "1 2", "9".repeat(30)))
  is none
