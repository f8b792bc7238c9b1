import ../picture/aftermath { flood_after }
import ../rules/chronicle { left_alone }
import ../rules/timetable { photographed, word_is_spelled }
import ../rules/traces { history }
import ../rules/words { Mark }

fn edition_after(words: [Word]) -> Edition {
  Edition(Annals(history(words)), photographed(words.size - 1))
}

expect [dateline(0), dateline(31), dateline(151)]
  == ["October 1, 1931", "November 1, 1931", "February 29, 1932"]

test "until it's spelled, the page is the same whatever the word will be" (
  past: List<Word>,
  a: Word,
  b: Word,
) {
  dusk = Instant { night: past.size, ms: word_is_spelled - 1 }
  expect Edition(Annals(history(past + [a])), dusk) == Edition(Annals(history(past + [b])), dusk)
}

test "a back issue isn't changed by what came after" (
  first: Word,
  past: List<Word>,
  later: List<Word>,
) {
  expect Edition(Annals(history([first] + past + later)), photographed(past.size))
    == edition_after([first] + past)
}

test "the story tells what tonight did to earlier marvels, and nothing older" {
  expect edition_after([:tide, :owl, :winter]).paragraphs[1]
    == "The flood has frozen solid. Commuters are skating to work. The owl has frozen over."
}

test "things that got the same mark share a sentence" {
  expect edition_after([:pear, :owl, :lion, :hats]).paragraphs[1]
    == "The lion is wearing a hat. The same goes for the owl and the pear."
}

test "a removal is announced on a relic's sixth night" {
  edition = edition_after([:pear, :owl, :lion, :door, :mail, :cat])
  expect edition.paragraphs[2] == "Public Works will remove the pear by morning."
  expect edition.listings.map(it => it.stay)[3..]
    == ["2 more nights", "1 more night", "goes at dawn"]
}

expect edition_after([:pear, :owl, :pear]).headline == "Another Pear, Making a Pair"

test "the story reports a call, and says nothing if there's none" {
  opening: List<Word> = [:rain, :moon, :tide, :giant, :train, :net]
  expect edition_after(opening + [Word.twin]).paragraphs[2]
    == "TWIN also called on the statue of the cloud, and left it with a double."
  expect edition_after(opening + [Word.noon]).paragraphs.all(text => not text.contains("statue"))
}

test "a call shares no three words running with anything else that its night's story could say" {
  for word in Word.all {
    reports = Word.all.filter_map(resident => encounter(word, resident)?.report.text)
    rest = "{story(word).report.text} {wording(word.mark).news} {reports.join(" ")}"
    call = wording(word.mark).call.words().list()
    expect call.size >= 3
    for end in 3..=call.size { expect not rest.contains(call[end - 3..end].join(" ")) }
  }
}

// No two marks are told alike.
expect Set.of(Mark.all.map(mark => wording(mark).call)).size == Mark.all.size

fn story_after(words: [Word]) -> Text { edition_after(words).paragraphs.join(" ") }

fn steamer_after(words: [Word]) -> Text? {
  edition_after(words).listings.first_where(it => it.word == :tide)?.state
}

fn tells_of_steamer_alone(words: [Word]) -> Bool {
  story_after(words).contains("the steamer") and not story_after(words).contains("flood")
}

test "when an old flood goes on falling, MOON and RAIN swell only the steamer" {
  asked = left_alone(1, 7) + [Word.moon]
  expect steamer_after(asked) == "upside down, swollen"
  for words in [asked, left_alone(4, 52), left_alone(4, 178)] {
    expect flood_after(words) < flood_after(words[..words.size - 1])
    expect tells_of_steamer_alone(words)
  }
}

test "a flood that has been drained makes no more news" {
  drained: List<Word> = [:rain, :moon, :tide, :drain]
  expect story_after(drained).contains("The flood has gone down the plughole")
  for (word, state) in [(Word.moon, "shrunken, swollen"), (:winter, "shrunken, frozen")] {
    expect steamer_after(drained + [word]) == state and tells_of_steamer_alone(drained + [word])
  }

  words = left_alone(36, 19)
  expect words[13..16].has(:drain) and words[16..] == [Word.gold, :winter, :rain]
  for number in 17..=19 { expect tells_of_steamer_alone(words[..number]) }
}

test "a fresh flood still rises with the moon, and freezes" {
  flooded: List<Word> = [:rain, :moon, :tide]
  expect story_after(flooded + [Word.moon])
    .contains("With a moon so near, the flood has risen three more floors.")
  expect flood_after(flooded + [Word.moon]) > flood_after(flooded) + 30.0
  expect story_after(flooded + [Word.winter])
    .contains("The flood has frozen solid. Commuters are skating to work.")
}

test "a tide isn't said to keep coming while the water falls" {
  expect story_after([:tide]).contains("The tide came in and kept coming. An ocean steamer")
  expect flood_after([:tide, :moon, :tide]) < flood_after([:tide, :moon])
  expect not story_after([:tide, :moon, :tide]).contains("kept coming")
}

// Lists what's wrong with a story's news of the water. It goes by the printed words, so it covers
// a sentence wherever that was written. Twelve units are three pixels of a print that's 300 wide.
fn misreports(story: Str, was: F64, depth: F64) -> List<Text> {
  story.split('.').list().map(sentence => "{sentence}").filter(sentence => {
    if ["has risen", "topped up", "kept coming"].any(it => sentence.contains(it)) {
      not (depth >= 12.0 and depth - was >= 12.0)
    } else if ["gone down", "dried up"].any(it => sentence.contains(it)) {
      not (was >= 4.0 and was - depth >= 4.0)
    } else if sentence.contains("harbor has dropped") {
      depth > -12.0
    } else {
      ["flood", "tide", "avenue", "streets"].any(it => sentence.contains(it)) and depth < 12.0
    }
  })
}

test "whatever has happened to the water, what any word's story says of it is true" {
  set_time_limit(240s)

  // One of each kind of word that moves the water, and one that doesn't, in every order.
  stirs: List<Word> = [:tide, :moon, :drain, :melt, :door]
  (oldest, second) = (stirs[each(0..5)], stirs[each(0..5)])
  for order in 0..125 {
    past = [oldest, second, stirs[order / 25], stirs[order / 5 % 5], stirs[order % 5]].list()
    was = flood_after(past)
    for word in Word.all {
      words = past + [word]
      (story, depth) = (story_after(words), flood_after(words))
      expect (words, misreports(story, was, depth)) == (words, [])

      // News that's true is still printed, and otherwise the steamer's mark is.
      expect word != :tide or story.contains("kept coming") == (depth - was >= 12.0)
      meeting = encounter(word, :tide) else continue
      standing = traces.standing(history(words), photographed(5))
      if standing.any(it => it.word == :tide and it.touches.last()?.night == 5) {
        is_true = misreports(meeting.report.text, was, depth).is_empty()
        expect if is_true { story.contains(meeting.report.text) } else { story.contains("steamer") }
      }
    }
  }
}

test "relics of one name that get the same mark are told together, with their number" {
  expect edition_after([:rain, :rain, :rain, :rain, :hats]).paragraphs[1]
    == "Four clouds are wearing hats."
  expect edition_after([:rain, :rain, :rain, :rain, :hats]).listings.map(it => it.name)
    == ["The top hat", "The cloud", "The cloud", "The cloud", "The cloud"]
  expect edition_after([:rain, :moon, :moon, :giant, :hats]).paragraphs[1]
    == "The giant is wearing a hat. The same goes for two moons and the cloud."
  expect story_after([:rain, :moon, :tide, :winter])
    .ends_with("The moon has frozen over. The same goes for the cloud.")
}

test "steamers are told together, when there's no flood to tell of" {
  expect edition_after([:tide, :tide, :drain, :winter]).paragraphs[1]
    == "The cold has frozen two steamers. The plug has frozen over."
}

test "whatever is standing, the story names each kind of relic once, and gives its number" {
  set_time_limit(240s)
  resident = Word.all[each(0..Word.all.size)]
  name = story(resident).relic
  for tonight in Word.all {
    if encounter(tonight, resident) is not none { continue }

    // Each of the last five nights was the resident's or another word's, in every way.
    other = if resident == :door { Word.train } else { :door }
    for pattern in 1..32 {
      past = List.filled_by(5, night => if (pattern >> night) & 1 == 1 { resident } else { other })
      words = past + [tonight]
      marked = traces.standing(history(words), photographed(5))
        .count(it => it.word == resident and it.touches.last()?.night == 5)
      news = edition_after(words).paragraphs[1].lower_ascii()
      singles = [" ", ",", "."].sum(end => news.split_text("the {name}{end}").list().size - 1)
      counted = ["two", "three", "four", "five"].filter(it => news.contains("{it} {name[..2]}"))
      expect (words, singles) == (words, if marked == 1 { 1 } else { 0 })
      expect marked < 2 or counted.has(["two", "three", "four", "five"][marked - 2])
    }
  }
}

expect [Word.winter, :wool, :fish, :twin, :grow].map(word => relics(word, 2))
  == ["two snowmen", "two sheep", "two fish", "two pairs of cherries", "two watering cans"]

test "a tide that's in already keeps its steamer's sentence and its second headline" {
  edition = edition_after([:rain, :tide, :moon, :tide])
  expect edition.headline == "Sea Pays Another Call Downtown"
  expect edition.paragraphs[0]
    == "Tonight the sign said TIDE. The tide was in already. An ocean steamer is now serving the crosstown route, and is reported to be on time."
}

test "with the flood drained, TEA, EELS and GOLD each have a sentence for the steamer" {
  drained: List<Word> = [:rain, :tide, :drain]
  expect edition_after(drained + [Word.tea]).paragraphs[1]
    == "There was nothing to put in the teacups but the steamer. The plug has been served in a cup."
  expect edition_after(drained + [Word.eels]).paragraphs[1]
    == "The eels have electrified the steamer. The plug is live, and should not be touched."
  expect edition_after(drained + [Word.gold]).paragraphs[1]
    == "Somebody has gilded the steamer. The plug is now solid gold. The same goes for the cloud."
}

test "with too little water left to go down, NOON and DRAIN shrink only the steamer" {
  shallow: List<Word> = [:rain, :tide, :melt, :door, :door]
  expect edition_after(shallow + [Word.noon]).paragraphs[1]
    == "The heat has shrunk the steamer. The door has caught the light, and wears a halo."
  expect edition_after(shallow + [Word.drain]).paragraphs[1]
    == "The suction has shrunk the steamer. The door is down to half its size."
}

test "two pairs of cherries drop off together, and five clouds dance" {
  expect edition_after([:rain, :twin, :twin, :dream]).paragraphs[1]
    == "Two pairs of cherries have dropped off. The same goes for the cloud."
  expect edition_after(List.filled(5, Word.rain) + [Word.piano]).paragraphs[1]
    == "Five clouds have started to dance."
}

test "an encounter's own sentence has no number, though a usual mark's news has" {
  washed = edition_after([:grow, :wool, :wool, :rain])
  expect washed.paragraphs[1]
    == "The sheep has shrunk in the wash. The watering can has been issued an umbrella."
  expect washed.listings.filter(it => it.word == :wool).map(it => it.state)
    == ["shrunken", "in a sweater, shrunken"]
  expect edition_after([:grow, :wool, :wool, :gold]).paragraphs[1]
    == "Two sheep are now solid gold. The same goes for the watering can."
}
