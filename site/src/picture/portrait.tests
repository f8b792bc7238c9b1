import ../rules/chronicle { left_alone }
import ../rules/timetable { photograph_is_taken }
import ./scene { scene_after }

pub fn close_up(scene: Scene) -> Portrait { of_call(scene) else panic("there's a call") }

// The close-up in an issue of the first city, by the number on its front page.
pub fn close_up_in(number: Int, ms: Int = photograph_is_taken) -> Portrait {
  close_up(scene_after(left_alone(1, number), ms: ms))
}
