// Whether a word can be asked for, as far as the reader is able to know.
import ./chronicle { Chronicle }
import ./oracle { spelling_for, worst_is_itself }
import ./timetable { Instant }
import ./words { Word }

pub type Obstacle = back_issue | resting | too_early

pub fn obstacle_to(word: Word, chronicle: Chronicle, now: Instant) -> Obstacle? {
  require now.night < chronicle.issues.size
  claim (result == :back_issue) == (now.night < chronicle.tonight())

  // What's offered would be granted, and what's said to be resting wouldn't.
  spec said = chronicle.issues.map(issue => issue.word)
  claim if spelling_for(word, chronicle.sign, said) returns lit {
    match result {
      none => lit is not none
      some(:resting) => lit is none and now.is_spelled()
      some(:too_early) => not now.is_spelled()
      some(:back_issue) => true
    }
  }

  if now.night < chronicle.tonight() { return :back_issue }

  // At dusk the answer mustn't give tonight's word away, so it supposes the worst.
  var past = chronicle.issues[..now.nights_spelled()].map(issue => issue.word)
  if not now.is_spelled() {
    past.push(word)
    proof worst_is_itself(word, chronicle.sign, past, said)
  }

  if spelling_for(word, chronicle.sign, past) is not none { return none }
  if now.is_spelled() { :resting } else { :too_early }
}

// So the button's state doesn't give away a word that's still to come.
pub proof fn tells_no_secret(word: Word, one: Chronicle, other: Chronicle, now: Instant) {
  require now.night < one.issues.size == other.issues.size and one.sign == other.sign
  require one.issues[..now.nights_spelled()] == other.issues[..now.nights_spelled()]
  claim obstacle_to(word, one, now) == obstacle_to(word, other, now)
}
