// The editor's blue pencil, which goes over the finished print.
import browser
import ../rules/timetable { marvel_begins, morning_begins, night_length, word_is_spelled }
import ./motion { frame_width }
import ./paint { Pen, black, color, faintly, segment, stroke }
import ./promenade { plinth_x, plinth_y }
import ./scene { Scene }

const blue_pencil = color(0.3, 0.82, 1.0)

// The notes are made once the word is spelled, and are rubbed out in the morning.
fn pressure(scene: Scene) -> F64 {
  scene.progress(word_is_spelled, marvel_begins)
    - scene.progress(morning_begins, night_length - 1000)
}

// Rings the statue that tonight calls on, and points to it from the middle of the picture.
pub fn ring_statue(pen: Pen, scene: Scene) {
  call = scene.promenade.call else return
  (x, y) = (plinth_x(call.plinth), plinth_y - 22.0)
  inward = if x < frame_width / 2.0 { 1.0 } else { -1.0 }
  faintly(pen, pressure(scene), () => {
    pen.begin_path()
    pen.ellipse(x, y, 38, 42, 0.3, -2.0, 4.1)
    pen.quadratic_curve_to(x + 14.0, y - 56.0, x + 30.0, y - 40.0)
    segment(pen, x + inward * 84.0, y - 48.0, x + inward * 46.0, y - 24.0)
    arrowhead(pen, x + inward * 46.0, y - 24.0, -inward * 38.0, 24.0)
    bear_down(pen)
  })
}

// Adds one to the current path, with its point at `x` and `y`.
fn arrowhead(pen: Pen, x: F64, y: F64, across: F64, down: F64) {
  heading = down.atan2(across)
  for barb in [heading - 0.6, heading + 0.6] {
    segment(pen, x - 19.0 * barb.cos(), y - 19.0 * barb.sin(), x, y)
  }
}

// A dark edge keeps the line clear of whatever is under it.
fn bear_down(pen: Pen) {
  stroke(pen, black.css(0.7), 9.0)
  stroke(pen, blue_pencil.css(), 5.0)
}
