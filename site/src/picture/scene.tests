import ../rules/timetable { photograph_is_taken }
import ../rules/traces { history }

// Makes the scene at some hour of the last of these nights.
pub fn scene_after(words: [Word], ms: Int = photograph_is_taken) -> Scene {
  staged(1, :metropolitan, history(words), Instant { night: words.size - 1, ms }, 0.0)
}
