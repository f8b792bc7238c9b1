// Every night's promenade. Each follows from the one before, so they're worked out once and kept.
import ./chronicle { Issue }
import ./statues { Promenade }
import ./timetable { Instant }

pub type Annals { pub readonly issues: List<Issue> = [], pub readonly nights: List<Promenade> = [] }

pub fn Annals.new(issues: [Issue]) -> Annals {
  var annals = Annals {}
  annals.follow(issues)
  annals
}

// Takes up a history. Only the nights that are new to it cost anything.
pub fn Annals.follow(edit self, issues: [Issue]) {
  if not issues.starts_with(@issues) { self = Annals {} }
  for night in @issues.size..issues.size {
    @nights.push((@nights.last() else Promenade {}).next(issues[..=night]))
    @issues.push(issues[night])
  }
}

// A night has no call until its word is spelled.
pub fn Annals.promenade(self, now: Instant) -> Promenade {
  require now.night < @issues.size

  tonight = @nights[now.night]
  if now.is_spelled() { tonight } else { Promenade { at_dusk: tonight.at_dusk } }
}
