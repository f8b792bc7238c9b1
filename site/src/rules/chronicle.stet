// The city's history, which is a list of the words that its sign has spelled. Everything that's
// drawn or printed is worked out from it. Nights are counted from 0.
import json { Json }
import ./oracle { cuts_rest_short }
import ./signs { Sign }
import ./spelling { can_spell, spells, spells_keeping }
import ./words { Word }

// `lit` has the places of the letters that survived, and `kept` those that the reader asked for.
pub data Issue { word: Word, lit: List<Int>, kept: List<Int> }
pub Issue is Json

// Tomorrow's issue is set in advance, so a letter is only ever promised along with a word for it.
pub type Chronicle {
  pub readonly seed: u32,
  pub readonly sign: Sign,
  pub readonly issues: List<Issue>,
  pub readonly tomorrow: Issue,
  // Whether tomorrow's word was asked for by name, which its letters alone can't always tell.
  pub readonly is_asked_for: Bool = false,
}
  claim @issues.size > 0
  // Every word comes from the sign's own letters, in their order.
  claim every issue in @issues { spells(@sign.text, issue.lit, issue.word.text) }
  claim spells(@sign.text, @tomorrow.lit, @tomorrow.word.text)
  // No letter that the reader kept goes dark.
  // allow(slow-guard): An issue keeps no more letters than its word has.
  claim every issue in @issues {
    every place in issue.kept { issue.lit.has(place) }
  }
  // allow(slow-guard): Nor does tomorrow's.
  claim every place in @tomorrow.kept { @tomorrow.lit.has(place) }
  // A history stays its own city's, and no issue changes once it's printed.
  claim every method except [catch_up] {
    @seed == old @seed and @sign == old @sign and @issues.starts_with(old @issues)
  }

pub Chronicle is Json

// Asks the oracle for the issue after `past`, and accepts it only if it keeps the rules.
fn plan(seed: u32, sign: Sign, past: [Issue], kept: [Int]) -> Issue? {
  claim (result is not none) == sign.can_keep(kept)
  claim if result is some(issue) {
    issue.kept == kept
      and spells(sign.text, issue.lit, issue.word.text)
      and every place in kept { issue.lit.has(place) }
  }

  (word, lit) = try oracle.propose(seed, sign, past.map(issue => issue.word), kept)
  if not spells(sign.text, lit, word.text) { return none }
  if not kept.all(place => lit.has(place)) { return none }
  Issue { word, lit, kept }
}

pub fn Chronicle.new(seed: u32) -> Chronicle {
  claim result.seed == seed and result.issues.size == 1 and result.tomorrow.kept.is_empty()

  sign = signs.raised_by(seed)
  first = plan(seed, sign, [], []) else panic("every sign spells something")
  tomorrow = plan(seed, sign, [first], []) else panic("every sign spells something")
  Chronicle { seed, sign, issues: [first], tomorrow }
}

pub fn Chronicle.tonight(self) -> Int { @issues.size - 1 }

// The night whose issue has this number on its front page, where they're counted from 1.
pub fn Chronicle.night_numbered(self, typed: Str) -> Int? {
  claim if result is some(night) { 0 <= night < @issues.size }

  number = try typed.trim().parse_digits(10)
  if 1 <= number <= @issues.size { number - 1 } else { none }
}

pub fn Chronicle.begin_next_night(edit self) {
  // What was promised is printed, and no back issue changes.
  claim @issues == old @issues + [old @tomorrow]
  claim @tomorrow.kept.is_empty() and not @is_asked_for

  @issues.push(@tomorrow)
  @tomorrow = plan(@seed, @sign, @issues, []) else panic("every sign spells something")
  @is_asked_for = false
}

// Lists the words that the paper names for tomorrow.
pub fn Chronicle.prospects(self) -> List<Word> {
  // So if it names just one, that's the one that comes.
  claim result.has(@tomorrow.word)

  if @is_asked_for { [@tomorrow.word] } else { @sign.words(kept: @tomorrow.kept) }
}

// Makes tomorrow this word, by keeping all the letters of one spelling and no others. Returns false
// if the sign can't spell it, or not without cutting its rest short.
pub fn Chronicle.ask_for(edit self, word: Word) -> Bool {
  claim @issues == old @issues
  claim if result {
    @tomorrow.word == word and @tomorrow.kept == @tomorrow.lit and @prospects() == [word]
  } else {
    self == old self
  }

  spec past = (old @issues).map(issue => issue.word)
  claim if result { not cuts_rest_short(word, @sign, past, @tomorrow.kept) }
  claim result or every lit: List<Int> {
    if spells(@sign.text, lit, word.text) { cuts_rest_short(word, @sign, past, lit) }
  }

  lit = oracle.spelling_for(word, @sign, @issues.map(issue => issue.word)) else return false
  @tomorrow = Issue { word, lit, kept: lit }
  @is_asked_for = true
  true
}

// Keeps a letter burning tomorrow. If no word has it along with the others that are kept, those are
// let go, oldest first, until one does. Returns false if no word has it at all, as with a space.
pub fn Chronicle.keep(edit self, place: Int) -> Bool {
  claim @issues == old @issues
  claim if result { @tomorrow.kept.has(place) } else { @tomorrow == old @tomorrow }
  claim result == @sign.can_keep([place])

  // The newest of the other letters stay, and no more of them could have.
  spec earlier = (old @tomorrow.kept).filter(other => other != place)
  claim if result {
    any gone in 0..=earlier.size {
      @tomorrow.kept == earlier[gone..] + [place]
        and every fewer in 0..gone { not @sign.can_keep(earlier[fewer..] + [place]) }
    }
  }

  // A letter that tomorrow's word already has costs the reader none of the others.
  claim if (old @tomorrow.lit).has(place) {
    result and every other in old @tomorrow.kept { @tomorrow.kept.has(other) }
  }

  // A request stands until the letters change, which they don't if a tab that had fallen behind
  // keeps one again.
  claim @is_asked_for == (old @is_asked_for and (not result or (old @tomorrow.kept).has(place)))
  claim if @is_asked_for { @tomorrow.word == old @tomorrow.word }

  others = @tomorrow.kept.filter(other => other != place)
  if @is_asked_for and @tomorrow.kept.has(place) {
    @tomorrow.kept = others + [place]
    return true
  }

  for dropped in 0..=others.size {
    invariant every fewer in 0..dropped { not @sign.can_keep(others[fewer..] + [place]) }
    invariant dropped == 0 or not @tomorrow.lit.has(place)

    wanted = others[dropped..] + [place]
    prove if @tomorrow.lit.has(place) {
      spells_keeping(@sign.text, @tomorrow.lit, @tomorrow.word.text, wanted)
    }

    prove if @tomorrow.lit.has(place) { can_spell(@sign.text, @tomorrow.word.text, wanted) }
    if plan(@seed, @sign, @issues, wanted) is some(issue) {
      @tomorrow = issue
      @is_asked_for = false
      return true
    }
  }

  false
}

pub fn Chronicle.let_go(edit self, place: Int) {
  claim @issues == old @issues
  claim @tomorrow.kept == (old @tomorrow.kept).filter(other => other != place)
  claim if (old @tomorrow.kept).has(place) { not @is_asked_for } else { self == old self }

  if not @tomorrow.kept.has(place) { return }
  others = @tomorrow.kept.filter(other => other != place)
  @tomorrow = plan(@seed, @sign, @issues, others) else panic("tomorrow's word has these letters")
  @is_asked_for = false
}

// Takes up the history that another tab has saved, unless this one is further on. Returns whether
// that brings a different night, which has yet to be spelled here.
pub fn Chronicle.catch_up(edit self, saved: Chronicle) -> Bool {
  claim @seed == old @seed and @issues.size >= old @issues.size
  claim if saved.seed == old @seed and saved.issues.size >= old @issues.size {
    self == saved
  } else {
    self == old self
  }

  claim result == (@issues != old @issues)

  if saved.seed != @seed or saved.tonight() < @tonight() { return false }
  is_another_night = saved.issues != @issues
  self = saved
  is_another_night
}
