// The sign's taste in words. It only proposes, and the chronicle checks each proposal.
import random
import ./encounters { encounter }
import ./signs { Sign, first_seed }
import ./spelling { spells, spells_keeping, ways_to_spell }
import ./traces { nights_standing }
import ./words { Word }

const opening: List<Word> = [:rain, :moon, :tide]

// A word isn't repeated within this many nights, unless the kept letters leave no other.
const nights_of_rest = 12

// A word grows likelier with each night that it's away, up to this many.
const longest_absence = 60

spec fn is_recent(word: Word, past: [Word]) -> Bool {
  any night, said in past { said == word and past.size - night <= 12 }
}

// Picks the next word and the letters that spell it. The same arguments give the same answer.
pub fn propose(seed: u32, sign: Sign, past: [Word], kept: [Int]) -> (Word, List<Int>)? {
  claim (result is not none) == sign.can_keep(kept)
  claim if result is some((word, lit)) { spells_keeping(sign.text, lit, word.text, kept) }
  claim if result is some((word, _)) and is_recent(word, past) {
    every other in sign.words(kept: kept) { is_recent(other, past) }
  }

  var rng = random.stream(seed, past.size)
  choices = shortlist(seed, sign.words(kept: kept), past)
  if choices.is_empty() { return none }
  appeals = choices.map(choice => appeal(choice, past))
  word = choices[rng.weighted(appeals) else panic("every word has some appeal")]
  (word, try rng.choice(ways_to_spell(sign.text, word.text, kept)))
}

// Whether `word` is resting, and these kept letters leave another that isn't.
pub spec fn cuts_rest_short(word: Word, sign: Sign, past: [Word], kept: [Int]) -> Bool {
  is_recent(word, past) and any other in sign.words(kept: kept) { not is_recent(other, past) }
}

// Picks the letters to keep for a word that's asked for. They may all be part of a longer word, as
// RAIN's are of TRAIN on some signs, and then the word has to have its rest.
pub fn spelling_for(word: Word, sign: Sign, past: [Word]) -> List<Int>? {
  claim if result is some(lit) {
    spells(sign.text, lit, word.text) and not cuts_rest_short(word, sign, past, lit)
  } else {
    every lit: List<Int> {
      if spells(sign.text, lit, word.text) { cuts_rest_short(word, sign, past, lit) }
    }
  }

  ways_to_spell(sign.text, word.text, []).first_where(
    lit => is_rested(word, past) or not sign.words(kept: lit).any(other => is_rested(other, past))
  )
}

// No word on the latest night is harder on a request than the one that's asked for.
pub proof fn worst_is_itself(word: Word, sign: Sign, supposed: [Word], real: [Word]) {
  require 0 < supposed.size == real.size and supposed[supposed.size - 1] == word
  require every night in 0..real.size - 1 { supposed[night] == real[night] }
  claim every kept: List<Int> {
    if cuts_rest_short(word, sign, real, kept) { cuts_rest_short(word, sign, supposed, kept) }
  }
}

fn shortlist(seed: u32, possible: [Word], past: [Word]) -> List<Word> {
  claim result.is_empty() == possible.is_empty()
  claim every word in result { possible.has(word) }
  claim if any word in possible { not is_recent(word, past) } {
    every word in result { not is_recent(word, past) }
  }

  rested = possible.filter(word => is_rested(word, past))
  if seed == first_seed and opening.get(past.size) is some(word) and rested.has(word) {
    return [word]
  }

  if rested.is_empty() { possible } else { rested }
}

fn is_rested(word: Word, past: [Word]) -> Bool { nights_away(word, past) > nights_of_rest }

fn nights_away(word: Word, past: [Word]) -> Int {
  latest = past.find_last_where(other => other == word) else return longest_absence
  min(past.size - latest, longest_absence)
}

// The sign favors a word that has something to say to what's already in the city.
fn appeal(word: Word, past: [Word]) -> F64 {
  residents = past[max(past.size + 1 - nights_standing, 0)..]
  encounters = residents.count(resident => encounter(word, resident) is not none)
  F64(nights_away(word, past)).powi(2) * F64(1 + 3 * encounters)
}
