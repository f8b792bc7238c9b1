import browser
import ./aftermath
import ./motion { fraction, frame_height, frame_width, quay_y, scatter, wave }
import ./paint { Pen, aside, color, disc, glow, gray, white }
import ./scene { Scene }

pub fn draw_sky(pen: Pen, scene: Scene) {
  daylight = aftermath.daylight(scene)
  air = pen.create_linear_gradient(0, 0, 0, quay_y)
  air.add_color_stop(0, gray(0.14).toward(gray(0.36), daylight).css())
  air.add_color_stop(0.45, color(0.3, 0.31, 0.33).toward(gray(0.56), daylight).css())
  air.add_color_stop(1, gray(0.62).toward(color(0.95, 0.86, 0.76), daylight).css())
  pen.fill_style = air
  pen.fill_rect(0, 0, frame_width, frame_height)
  draw_haze(pen, scene.seconds)
}

pub fn draw_stars(pen: Pen, scene: Scene) {
  pen.fill_style = white.css(1.0 - aftermath.daylight(scene))
  for star in 0..46 {
    twinkle = wave(scene.seconds * 0.2 + scatter(star, 3))
    disc(pen, scatter(star, 1) * frame_width, scatter(star, 2) * 360.0, 1.5 + 0.6 * twinkle)
  }
}

// Thin cloud drifts by all night, so the dots of the sky are never still.
fn draw_haze(pen: Pen, seconds: F64) {
  for wisp in 0..6 {
    along = fraction(scatter(wisp, 4) + seconds * (0.004 + 0.005 * scatter(wisp, 5)))
    aside(pen, () => {
      pen.translate(along * (frame_width + 700.0) - 350.0, 170.0 + F64(wisp) * 42.0)
      pen.scale(1.0, 0.14)
      glow(pen, 0.0, 0.0, 340.0, white, 0.24)
    })
  }
}
