// The signs that seeds raise.
import json { Json }
import ./spelling { can_spell, ways_to_spell }
import ./words { Word }

pub const first_seed = 1

// Each sign has two rows, and is read as a page is.
pub table Sign | text: Str                                        | newspaper: Str {
  metropolitan | "GRAND METROPOLITAN HOTEL\nAND WINTER BALLROOMS" | "The Harbor Evening Ledger"
  kingfisher   | "KINGFISHER COSMOPOLITAN\nHOTEL AND WINTER GARDENS" | "The Port Halcyon Sentinel"
  wellington   | "WELLINGTON COMMODORE\nHOTEL AND MINERAL WATERS" | "The Saltmarket Courier"
  flamingo     | "FLAMINGO WATERFRONT\nHOTEL AND WINTER GARDENS"  | "The Esplanade Nightly Post"
  dogwood      | "DOGWOOD CENTRAL HOTEL\nAND MINERAL WATERS"      | "The Ferry Point Observer"
}

pub Sign is Json

pub fn raised_by(seed: u32) -> Sign { Sign.all[(Int(seed) - first_seed).floor_mod(Sign.all.size)] }

// Whether some word has all of these letters, however it might be found.
pub spec fn Sign.can_keep(self, kept: [Int]) -> Bool {
  any word: Word { can_spell(@text, word.text, kept) }
}

// Lists the words that the sign can spell with all of the `kept` letters burning.
pub fn Sign.words(self, kept: [Int] = []) -> List<Word> {
  claim every word: Word { result.has(word) == can_spell(@text, word.text, kept) }

  Word.all.filter(word => not ways_to_spell(@text, word.text, kept).is_empty())
}

// Lists the places of the letters in each of the sign's own words.
pub fn Sign.places_by_word(self) -> List<List<Int>> {
  var groups = List<List<Int>>(), start = 0
  for word in @text.words() {
    groups.push(List.filled_by(word.size, index => start + index))
    start += word.size + 1
  }

  groups
}
