// Every night's promenade. Each follows from the one before, so they're worked out once and kept.
import ./chronicle { Issue }
import ./statues { Promenade }
import ./timetable { Instant }
import ./words { Word }

pub type Annals { pub readonly issues: List<Issue> = [], pub readonly nights: List<Promenade> = [] }
  // What's kept is never out of date.
  claim @nights.size == @issues.size
  claim every night, promenade in @nights {
    eve_of(@nights, night).next(@issues[..=night]) returns _
      and identical(promenade, eve_of(@nights, night).next(@issues[..=night]))
  }

fn eve_of(nights: [Promenade], night: Int) -> Promenade {
  if night == 0 { Promenade {} } else { nights[night - 1] }
}

pub fn Annals.new(issues: [Issue]) -> Annals {
  claim result.issues == issues

  var annals = Annals {}
  annals.follow(issues)
  annals
}

// Takes up a history. Only the nights that are new to it cost anything.
pub fn Annals.follow(edit self, issues: [Issue]) {
  claim @issues == issues

  if not issues.starts_with(@issues) { self = Annals {} }
  for night in @issues.size..issues.size {
    @nights.push(eve_of(@nights, night).next(issues[..=night]))
    @issues.push(issues[night])
  }
}

// A night has no call until its word is spelled.
pub fn Annals.promenade(self, now: Instant) -> Promenade {
  require now.night < @issues.size

  // A word has one statue if it was spelled six or more nights ago, and otherwise none.
  claim every word: Word {
    (any statue in result.at_dusk { statue.word == word })
      == (any night in 0..now.night - 5 { @issues[night].word == word })
  }

  claim every i, statue in result.at_dusk {
    every other in result.at_dusk[..i] { other.word != statue.word }
  }

  proof one_statue_each(self, now.night)
  tonight = @nights[now.night]
  if now.is_spelled() { tonight } else { Promenade { at_dusk: tonight.at_dusk } }
}

proof fn one_statue_each(annals: Annals, night: Int) {
  require 0 <= night < annals.issues.size

  spec standing = annals.nights[night].at_dusk
  claim every statue in standing {
    any origin in 0..night - 5 { annals.issues[origin].word == statue.word }
  }

  claim every origin in 0..night - 5 {
    any statue in standing { annals.issues[origin].word == statue.word }
  }

  claim every later in 0..standing.size {
    every earlier in 0..later { standing[earlier].word != standing[later].word }
  }

  if night > 0 { one_statue_each(annals, night - 1) }
}

// The statues and the call depend on the words that have been spelled, and on nothing else: neither
// on those to come, nor on how the annals came by them.
pub proof fn depends_on_the_past(one: Annals, other: Annals, now: Instant) {
  require now.night < one.issues.size and now.night < other.issues.size
  require one.issues[..now.nights_spelled()] == other.issues[..now.nights_spelled()]
  claim identical(one.promenade(now), other.promenade(now))

  agree_before(one, other, now.nights_spelled())
}

pub proof fn agree_before(one: Annals, other: Annals, nights: Int) {
  require 0 <= nights <= one.issues.size and nights <= other.issues.size
  require one.issues[..nights] == other.issues[..nights]
  claim every night in 0..nights { identical(one.nights[night], other.nights[night]) }

  if nights > 0 { agree_before(one, other, nights - 1) }
}
