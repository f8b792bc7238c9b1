// Draws the sign. Its letters are bent from tubes, so they look the same whatever fonts there are.
import browser
import ../rules/signs { Sign }
import ./motion { frame_width, wave }
import ./paint { Pen, aside, black, color, glow, gray, segment, stroke }
import ./scene { Scene }
import ./skyline { hotel_roof_y }
import ./tubes { Tube, brightness, first_row_y, letter_pitch, row_pitch, tubes }

const neon = color(1.0, 0.3, 0.24)
const hot_core = color(1.0, 0.94, 0.86)

// The letters that will survive tonight. They'd give the word away, so no other file can read them.
pub type Neon { sign: Sign, lit: List<Int> }

pub fn Neon.new(sign: Sign, lit: [Int]) -> Neon { Neon { sign, lit } }

// Each letter is 28 wide and 52 tall, about its center. Only those on the signs are here.
table bends(letter: u8) -> Str {
  'A'  => "M-14 26L0-26L14 26M-9 10H9"
  'B'  => "M-12-2H1C18-2 18 26 1 26H-12V-26H0C15-26 15-2 0-2"
  'C'  => "M13-17C7-32-14-30-14 0S7 32 13 17"
  'D'  => "M-12-26V26H-3C19 26 19-26-3-26Z"
  'E'  => "M12-26H-11V26H12M-11-1H7"
  'F'  => "M12-26H-11V26M-11-1H7"
  'G'  => "M12-18C6-32-14-29-14 0C-14 34 14 32 14 3H2"
  'H'  => "M-12-26V26M12-26V26M-12-1H12"
  'I'  => "M0-26V26M-7-26H7M-7 26H7"
  'K'  => "M-11-26V26M12-26L-11 6M-3-5L13 26"
  'L'  => "M-10-26V26H12"
  'M'  => "M-15 26V-26L0 10L15-26V26"
  'N'  => "M-12 26V-26L12 26V-26"
  'O'  => "M0-26C-19-26-19 26 0 26S19-26 0-26"
  'P'  => "M-11 26V-26H0C18-26 18 4 0 4H-11"
  'R'  => "M-11 26V-26H0C17-26 17 2 0 2H-11M1 2L13 26"
  'S'  => "M11-19C5-32-15-26-11-11C-9-2 9-1 12 10C15 28-8 31-13 17"
  'T'  => "M-14-26H14M0-26V26"
  'W'  => "M-17-26L-9 26L0-12L9 26L17-26"
  else => ""
}

fn light_of(scene: Scene, tube: Tube) -> F64 {
  brightness(scene.neon.lit, scene.now, (scene.seconds * 1000.0).to_int_clamped(), tube.place)
}

// The letters that spell tonight's word, in its order. There are none until it has been spelled.
pub fn spelled_tubes(scene: Scene) -> List<Tube> {
  claim scene.now.is_spelled() or result.is_empty()

  if not scene.now.is_spelled() { return [] }
  tubes(scene.neon.sign).filter(tube => scene.neon.lit.has(tube.place))
}

// Draws the glow and the dead glass, which go through the halftone screen.
pub fn draw_glass(pen: Pen, scene: Scene) {
  all = tubes(scene.neon.sign)
  for tube in all {
    hum = 0.06 * wave(scene.seconds * 0.4 + F64(tube.place) * 0.37)
    radius = if scene.neon.lit.has(tube.place) { 62.0 + 50.0 * scene.darkness() } else { 62.0 }
    glow(pen, tube.x, tube.y, radius, neon, light_of(scene, tube) * (0.66 + hum))
  }

  for tube in all {
    trace_tube(pen, tube, black.css(), 13.0)
    trace_tube(pen, tube, gray(0.5).css(), 5.0)
  }
}

// Draws the burning tubes. They're printed over the dots, as a second color, so that they read
// well.
pub fn draw_burning_tubes(pen: Pen, scene: Scene) {
  for tube in tubes(scene.neon.sign) {
    light = light_of(scene, tube)
    if light <= 0.0 { continue }
    trace_tube(pen, tube, neon.css(light), 10.0)
    trace_tube(pen, tube, hot_core.css(light), 4.0)
  }
}

fn trace_tube(pen: Pen, tube: Tube, style: Str, width: F64) {
  aside(pen, () => {
    pen.translate(tube.x, tube.y)
    pen.stroke_style = style
    pen.line_width = width
    pen.stroke(Path2D(bends(tube.letter)))
  })
}

pub fn draw_ironwork(pen: Pen) {
  middle = frame_width / 2.0
  reach = letter_pitch * 12.0
  top = first_row_y - row_pitch / 2.0
  bottom = top + row_pitch * 2.0

  pen.begin_path()
  for y in [top, top + row_pitch, bottom, bottom + 14.0] {
    segment(pen, middle - reach, y, middle + reach, y)
  }

  for bay in -12..=12 {
    x = middle + F64(bay) * letter_pitch
    if bay % 3 == 0 { segment(pen, x, top, x, bottom + 14.0) }
    if bay < 12 {
      segment(pen, x, bottom + 14.0, x + letter_pitch / 2.0, bottom)
    }

    if bay > -12 {
      segment(pen, x, bottom + 14.0, x - letter_pitch / 2.0, bottom)
    }

    if bay.abs() <= 4 {
      segment(pen, x, bottom + 14.0, middle + F64(bay) * 10.0, hotel_roof_y)
    }
  }

  stroke(pen, black.css(), 3.0)
}
