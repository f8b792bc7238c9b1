// The editor's blue pencil, which goes over the finished print.
import browser
import ../rules/timetable { marvel_begins, morning_begins, night_length, word_is_spelled }
import ./motion { frame_width }
import ./neon { spelled_tubes }
import ./paint { Pen, aside, black, color, disc, faintly, segment, stroke }
import ./promenade { plinth_x, plinth_y }
import ./scene { Scene }
import ./tubes { Tube, first_row_y, letter_pitch, row_pitch }

const blue_pencil = color(0.3, 0.82, 1.0)

// The notes are made once the word is spelled, and are rubbed out in the morning.
fn pressure(scene: Scene) -> F64 {
  scene.now.progress(word_is_spelled, marvel_begins)
    - scene.now.progress(morning_begins, night_length - 1000)
}

// Rings the statue that tonight calls on, and points to it from the middle of the picture.
pub fn ring_statue(pen: Pen, scene: Scene) {
  call = scene.promenade.call else return
  (x, y) = (plinth_x(call.plinth), plinth_y - 22.0)
  inward = if x < frame_width / 2.0 { 1.0 } else { -1.0 }
  faintly(pen, pressure(scene), () => {
    pen.begin_path()
    pen.ellipse(x, y, 38, 42, 0.3, -2.0, 4.1)
    pen.quadratic_curve_to(x + 14.0, y - 56.0, x + 30.0, y - 40.0)
    segment(pen, x + inward * 84.0, y - 48.0, x + inward * 46.0, y - 24.0)
    arrowhead(pen, x + inward * 46.0, y - 24.0, -inward * 38.0, 24.0)
    bear_down(pen)
  })
}

// Each is 24 tall, about its center. No word has more than six letters.
table numeral(number: Int) -> Str {
  1    => "M-6-6L1-12V12"
  2    => "M-8-6C-6-16 12-13 6-2L-8 12H9"
  3    => "M-7-10C8-17 13-2-2-1C15-2 10 18-8 10"
  4    => "M4 12V-12L-10 5H10"
  5    => "M8-12H-5L-7-1C13-8 13 19-8 10"
  6    => "M5-12C-12-8-11 13 1 12C12 11 10-7-7 2"
  else => ""
}

// The eye reads across both rows at once, so the editor numbers the letters and joins them up.
pub fn number_letters(pen: Pen, scene: Scene) {
  letters = spelled_tubes(scene)
  faintly(pen, pressure(scene), () => {
    pen.begin_path()
    for at in 1..letters.size { lead_on(pen, letters[at - 1], letters[at]) }
    bear_down(pen)
    for at, tube in letters {
      aside(pen, () => {
        pen.translate(tube.x, tube.y + (if tube.y == first_row_y { -43.0 } else { 47.0 }))
        pen.fill_style = black.css(0.8)
        disc(pen, 0.0, 0.0, 18.0)
        pen.stroke_style = blue_pencil.css()
        pen.line_width = 5
        pen.stroke(Path2D(numeral(at + 1)))
      })
    }
  })
}

// Adds an arrow from one letter to the next to the current path, unless they're side by side.
fn lead_on(pen: Pen, from: Tube, to: Tube) {
  tip_x = to.x - 25.0
  between_rows = first_row_y + row_pitch / 2.0
  if from.y == to.y {
    if to.x - from.x < 1.5 * letter_pitch { return }
    pen.move_to(from.x + 25.0, from.y + 3.0)
    pen.quadratic_curve_to((from.x + to.x) / 2.0, from.y - 5.0, tip_x, to.y)
  } else if to.x - from.x > letter_pitch {
    pen.move_to(from.x, between_rows - 3.0)
    pen.quadratic_curve_to(from.x, to.y, tip_x, to.y)
  } else {
    // It doubles back between the rows, as a typewriter's carriage does.
    pen.move_to(from.x + 22.0, from.y + 6.0)
    pen.bezier_curve_to(
      from.x + 42.0,
      from.y + 14.0,
      from.x + 40.0,
      between_rows,
      from.x,
      between_rows,
    )
    pen.line_to(tip_x - 16.0, between_rows)
    pen.bezier_curve_to(tip_x - 50.0, between_rows, tip_x - 50.0, to.y, tip_x, to.y)
  }

  arrowhead(pen, tip_x, to.y, 1.0, 0.0)
}

// Adds one to the current path, with its point at `x` and `y`.
fn arrowhead(pen: Pen, x: F64, y: F64, across: F64, down: F64) {
  heading = down.atan2(across)
  for barb in [heading - 0.6, heading + 0.6] {
    segment(pen, x - 19.0 * barb.cos(), y - 19.0 * barb.sin(), x, y)
  }
}

// A dark edge keeps the line clear of whatever is under it.
fn bear_down(pen: Pen) {
  stroke(pen, black.css(0.7), 9.0)
  stroke(pen, blue_pencil.css(), 5.0)
}
