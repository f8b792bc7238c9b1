// Draws the water, which mirrors whatever has been drawn above it.
import browser
import ./aftermath { water_level }
import ./motion { fraction, frame_height, frame_width, quay_y, scatter, wave }
import ./paint { Pen, black, disc, gray, segment, stroke, white }
import ./scene { Scene }
import ./stains { Stain, washes }

const strip_height = 3.0

// Reflections are shortened by this much, so that the water has room for the sky.
const foreshortening = 2.1

// `mirror` is a spare canvas of the same size as the pen's.
pub fn draw_water(pen: Pen, mirror: Pen, scene: Scene) {
  level = water_level(scene)
  frost = Stain.frost.amount(scene)
  if level > quay_y { draw_bare_quay(pen, level) }
  draw_reflection(pen, mirror, level, scene.seconds, 1.0 - frost)
  for (wash, opacity) in washes(scene) {
    pen.fill_style = wash.css(opacity)
    pen.fill_rect(0, level, frame_width, frame_height - level)
  }

  draw_glints(pen, level, scene.seconds)
  if frost > 0.0 { draw_skaters(pen, scene.seconds, frost) }
}

fn draw_bare_quay(pen: Pen, level: F64) {
  pen.fill_style = gray(0.5).css()
  pen.fill_rect(0, quay_y, frame_width, level - quay_y)
  pen.begin_path()
  for pile in 0..40 {
    segment(pen, F64(pile) * 31.0, quay_y, F64(pile) * 31.0, level)
  }

  stroke(pen, black.css(), 6.0)
}

fn draw_skaters(pen: Pen, seconds: F64, opacity: F64) {
  pen.fill_style = black.css(opacity)
  for skater in 0..16 {
    x = fraction(scatter(skater, 14) + seconds * (0.01 + 0.02 * scatter(skater, 15))) * frame_width
    y = quay_y + 20.0 + 70.0 * scatter(skater, 16)
    disc(pen, x + 9.0, y - 29.0, 4.5)
    pen.begin_path()
    segment(pen, x, y, x + 6.0, y - 22.0)
    segment(pen, x + 3.0, y - 13.0, x - 12.0, y - 7.0 + 5.0 * wave(seconds + scatter(skater, 14)))
    stroke(pen, black.css(opacity), 5.0)
  }
}

fn draw_reflection(pen: Pen, mirror: Pen, level: F64, seconds: F64, choppiness: F64) {
  zoom = F64(pen.canvas.width) / frame_width
  mirror.draw_image(pen.canvas, 0, 0, frame_width, frame_height)
  for strip in 0..((frame_height - level) / strip_height).ceil().to_int_clamped() {
    depth = F64(strip) * strip_height
    ripple = wave(depth.sqrt() * 0.9 - seconds * 0.4) + 0.6 * wave(depth * 0.13 + seconds * 0.3)
    shift = ripple * (1.5 + depth * 0.05) * choppiness
    source_y = max(level - (depth + strip_height) * foreshortening, 0.0)
    pen.draw_image(
      mirror.canvas,
      0,
      source_y * zoom,
      frame_width * zoom,
      strip_height * foreshortening * zoom,
      shift,
      level + depth,
      frame_width,
      strip_height + 1.0,
    )
  }
}

fn draw_glints(pen: Pen, level: F64, seconds: F64) {
  pen.begin_path()
  segment(pen, 0.0, level, frame_width, level)
  for glint in 0..44 {
    x = fraction(scatter(glint, 6) + seconds * 0.004) * frame_width
    y = level + scatter(glint, 7) * (frame_height - level)
    length = 24.0 * wave(seconds * 0.2 + scatter(glint, 8))
    if length > 0.0 { segment(pen, x - length, y, x + length, y) }
  }

  stroke(pen, white.css(0.5), 2.5)
}
