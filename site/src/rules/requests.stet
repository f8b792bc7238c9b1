// Whether a word can be asked for, as far as the reader is able to know.
import ./chronicle { Chronicle }
import ./oracle { spelling_for }
import ./timetable { Instant }
import ./words { Word }

pub type Obstacle = back_issue | resting | too_early

pub fn obstacle_to(word: Word, chronicle: Chronicle, now: Instant) -> Obstacle? {
  require now.night < chronicle.issues.size
  claim (result == :back_issue) == (now.night < chronicle.tonight())

  if now.night < chronicle.tonight() { return :back_issue }

  // At dusk the answer mustn't give tonight's word away, so it supposes the worst: that it's this
  // one.
  var past = chronicle.issues[..now.nights_spelled()].map(issue => issue.word)
  if not now.is_spelled() { past.push(word) }
  if spelling_for(word, chronicle.sign, past) is not none { return none }
  if now.is_spelled() { :resting } else { :too_early }
}
