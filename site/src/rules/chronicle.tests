// Places in GRAND METROPOLITAN HOTEL AND WINTER BALLROOMS.
pub const g_of_grand = 0
const n_of_grand = 3
const first_space = 5
const d_of_and = 27
pub const w_of_winter = 29

pub fn after_nights(seed: u32, nights: Int) -> Chronicle {
  var chronicle = Chronicle(seed)
  for _ in 1..nights { chronicle.begin_next_night() }
  chronicle
}

// Makes a history in which the sign said these words.
pub fn spelling_out(words: [Word], seed: u32 = 1) -> Chronicle {
  sign = signs.raised_by(seed)
  issues = words.map(word => Issue {
    word,
    lit: spelling.ways_to_spell(sign.text, word.text, [])[0],
    kept: [],
  })

  Chronicle { seed, sign, issues, tomorrow: issues[0] }
}

pub fn words_of(city: Chronicle) -> List<Word> { city.issues.map(issue => issue.word) }

// The words of a city's first nights, if no letter is ever kept.
pub fn left_alone(seed: u32, nights: Int) -> List<Word> { words_of(after_nights(seed, nights)) }

expect left_alone(1, 3) == [Word.rain, :moon, :tide]
expect left_alone(6, 10) == left_alone(6, 10)
expect left_alone(6, 10) != left_alone(11, 10)

test "left alone, a sign gets through all of its words, and repeats none within twelve nights" {
  chronicle = after_nights(u32(each(1..=5)), 80)
  words = words_of(chronicle)
  expect chronicle.sign.words().all(word => words.has(word))
  for night, word in words { expect not words[max(night - 12, 0)..night].has(word) }
}

test "kept letters choose the word, for one night" {
  var chronicle = Chronicle(1)
  expect chronicle.keep(g_of_grand) and chronicle.keep(w_of_winter)
  chronicle.begin_next_night()
  expect words_of(chronicle) == [Word.rain, :grow]
  expect chronicle.tomorrow.kept.is_empty()
}

test "a TIDE that a kept letter brings early doesn't come again the next night" {
  var chronicle = Chronicle(1)
  expect chronicle.keep(d_of_and)
  chronicle.begin_next_night()
  expect words_of(chronicle) == [Word.rain, :tide] and chronicle.tomorrow.word != :tide
}

test "a letter that shares no word with the others takes over from them" {
  var chronicle = Chronicle(1)
  expect chronicle.keep(g_of_grand) and chronicle.keep(n_of_grand)
  expect chronicle.tomorrow.kept == [n_of_grand]
}

test "a space, or a place off the sign, can't be kept" {
  var chronicle = Chronicle(1)
  expect not chronicle.keep(each(first_space, -1, 999))
}

test "letting a letter go restores the night that was coming" {
  var chronicle = Chronicle(1)
  expect chronicle.keep(g_of_grand)
  chronicle.let_go(g_of_grand)
  expect chronicle == Chronicle(1)
}

test "whatever was tapped before, the last letter tapped burns" (seed: u32, taps: [u8; 4]) {
  var chronicle = Chronicle(seed)
  text = chronicle.sign.text
  places = taps.map(tap => Int(tap) % text.size).filter(place => not text[place].is_space())
  for place in places { expect chronicle.keep(place) }
  chronicle.begin_next_night()
  if places.last() is some(place) { expect chronicle.issues[1].lit.has(place) }
}

expect ["1", " 2 ", "03"].map(typed => after_nights(1, 3).night_numbered(typed))
  == [some(0), some(1), some(2)]

expect after_nights(1, 3)
    .night_numbered(each("", "0", "4", "-1", "+1", "1.0", "1e0", "1 2", "9".repeat(30)))
  is none

// Every spelling of RAIN is part of TRAIN on the signs of seeds 3, 4 and 5.
fn asking_for_rain() -> Chronicle {
  var chronicle = spelling_out([:tea], seed: 3)
  expect chronicle.ask_for(:rain)
  chronicle
}

test "any word of any sign can be asked for, in place of what was kept, and for one night" {
  for seed in 1..=5 {
    var before = spelling_out([:tea], seed: u32(seed))
    expect before.keep(0)
    for word in Word.all {
      var chronicle = copy before
      expect chronicle.ask_for(word) == before.sign.words().has(word)
      if not before.sign.words().has(word) {
        expect chronicle == before
        continue
      }

      kept = copy chronicle.tomorrow.kept
      expect kept.map(place => "{Char(before.sign.text[place])}").join("") == word.text
      expect chronicle.prospects() == [word] and chronicle.issues == before.issues
      chronicle.begin_next_night()
      expect chronicle.issues == before.issues + [Issue { word, lit: kept, kept }]
      expect chronicle.tomorrow.kept.is_empty() and chronicle.prospects() == before.sign.words()
    }
  }
}

test "a word can be asked for again the night after, but for RAIN on three signs" {
  for seed in 1..=5 {
    for word in signs.raised_by(u32(seed)).words() {
      var chronicle = spelling_out([word], seed: u32(seed))
      expect chronicle.ask_for(word) == (word != :rain or seed < 3)
    }
  }
}

fn grants_rain(past: [Word], seed: u32) -> Bool {
  var chronicle = spelling_out(past, seed: seed)
  is_granted = chronicle.ask_for(:rain)
  expect is_granted or chronicle == spelling_out(past, seed: seed)
  is_granted
}

test "where RAIN is part of longer words, it rests twelve nights, unless they're resting too" {
  expect not grants_rain([Word.rain] + List.filled(11, Word.tea), 3)
  expect grants_rain([Word.rain] + List.filled(12, Word.tea), 3)
  expect not grants_rain([:train, :rain], 3) and grants_rain([:drain, :train, :rain], 3)

  // This sign has no DRAIN around its RAIN.
  expect grants_rain([:train, :rain], 4)
}

test "once a letter is changed, those that were asked for are like any that were tapped" {
  var asked = after_nights(u32(each(1, 3)), 1), tapped = copy asked
  expect asked.ask_for(each(Word.rain, :train))
  kept = copy asked.tomorrow.kept
  for place in kept { expect tapped.keep(place) }
  for place, letter in asked.sign.text.bytes {
    if letter.is_space() { continue }
    var one = copy asked, other = copy tapped
    if kept.has(place) {
      one.let_go(place)
      other.let_go(place)
    } else {
      expect one.keep(place) and other.keep(place)
    }

    expect one == other
  }
}

test "a request outlasts a tap that changes no letter" {
  var chronicle = asking_for_rain()
  for place in copy chronicle.tomorrow.kept { expect chronicle.keep(place) }
  chronicle.let_go(0)
  expect not chronicle.keep(-1) and chronicle == asking_for_rain()
}

test "a request is saved, and a city that was saved before there were any still opens" {
  expect json.decode<Chronicle>(json.encode(asking_for_rain())).prospects() == [Word.rain]
  older = json.decode<Chronicle>(
    `{"seed":1,"sign":"metropolitan","issues":[{"word":"rain","lit":[1,2,14,17],"kept":[]}],"tomorrow":{"word":"gale","lit":[0,2,13,22],"kept":[0]}}`
  )
  expect older.prospects() == [Word.gale, :gold, :grow, :giant]
}
