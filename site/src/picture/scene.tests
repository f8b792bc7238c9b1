import ../rules/timetable { photograph_is_taken }
import ../rules/traces { history }
import ../rules/words { Word }

// Makes the scene at some hour of the last of these nights.
pub fn scene_after(words: [Word], ms: Int = photograph_is_taken) -> Scene {
  Scene(1, :metropolitan, Annals(history(words)), Instant { night: words.size - 1, ms }, 0.0)
}
