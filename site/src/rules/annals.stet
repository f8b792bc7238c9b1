// Every night's promenade. Each follows from the one before, so they're worked out once and kept.
import ./chronicle { Issue }
import ./statues { Promenade }
import ./timetable { Instant }
import ./words { Word }

pub type Annals { pub readonly issues: List<Issue> = [], pub readonly nights: List<Promenade> = [] }

pub fn Annals.new(issues: [Issue]) -> Annals {
  var annals = Annals {}
  annals.follow(issues)
  annals
}

// Takes up a history. Only the nights that are new to it cost anything.
pub fn Annals.follow(edit self, issues: [Issue]) {
  if not issues.starts_with(@issues) { self = Annals {} }
  for night in @issues.size..issues.size {
    @nights.push((@nights.last() else Promenade {}).next(issues[..=night]))
    @issues.push(issues[night])
  }
}

// A night has no call until its word is spelled.
pub fn Annals.promenade(self, now: Instant) -> Promenade {
  require now.night < @issues.size

  // A word has one statue if it was spelled six or more nights ago, and otherwise none.
  claim every word: Word {
    (any statue in result.at_dusk { statue.word == word })
      == (any night in 0..now.night - 5 { @issues[night].word == word })
  }

  claim every i, statue in result.at_dusk {
    every other in result.at_dusk[..i] { other.word != statue.word }
  }

  tonight = @nights[now.night]
  if now.is_spelled() { tonight } else { Promenade { at_dusk: tonight.at_dusk } }
}
