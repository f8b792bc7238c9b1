import ./chronicle { spelling_out }
import ./timetable { photographed }

fn is_granted(word: Word, take chronicle: Chronicle) -> Bool { chronicle.ask_for(word) }

// These are the words that bear on whether RAIN can be asked for in seed 3, and one that doesn't.
const bearing: List<Word> = [:rain, :train, :drain, :tea]

test "a file offers what would be granted, and at dusk what would be whatever tonight's word is" (
  picks: [u8; 3],
  quiet_nights: u8,
) {
  word = each(Word.rain, :train)
  past = picks.map(pick => bearing[pick % 4]) + List.filled(quiet_nights % 13, Word.tea)
  cities = bearing.map(tonight => spelling_out(past + [tonight], seed: 3))
  at_dusk: Obstacle? = if cities.all(city => is_granted(word, city)) { none } else { :too_early }
  for city in cities {
    once_spelled: Obstacle? = if is_granted(word, city) { none } else { :resting }
    expect obstacle_to(word, city, photographed(past.size)) == once_spelled
    expect obstacle_to(word, city, Instant { night: past.size, ms: 0 }) == at_dusk
    expect obstacle_to(word, city, photographed(past.size - 1)) == :back_issue
  }
}
