// Takes the photograph: draws a scene from back to front, and prints it in halftone.
import browser
import ./buildings
import ./halftone
import ./harbor
import ./motion { frame_height, frame_width }
import ./neon
import ./paint { Pen, scratch_pen }
import ./promenade
import ./relics { draw_relics }
import ./scene { Scene }
import ./sky
import ./skyline { Row }
import ./weather

const most_pixels_across = 2400

pub type Camera { pen: Pen, spare: Pen, screen: CanvasPattern }

// Sizes the canvas to the display's own pixels.
pub fn Camera.new(canvas: HTMLCanvasElement) -> Camera {
  width = pixels_across(canvas)
  canvas.width = width
  canvas.height = (F64(width) * frame_height / frame_width).round()
  pen = canvas.get_context("2d", alpha: false) else panic("a canvas has a 2D context")
  Camera { pen, spare: scratch_pen(width, canvas.height), screen: halftone.screen_for(pen, width) }
}

fn pixels_across(canvas: HTMLCanvasElement) -> Int {
  width = canvas.get_bounding_client_rect().width * window.device_pixel_ratio
  width.round().to_int_clamped(100, most_pixels_across)
}

pub fn Camera.fits(self) -> Bool { @pen.canvas.width == pixels_across(@pen.canvas) }

pub fn Camera.shoot(self, scene: Scene) {
  zoom = F64(@pen.canvas.width) / frame_width
  @pen.set_transform(zoom, 0, 0, zoom, 0, 0)
  @pen.line_cap = :round
  @pen.line_join = :round

  sky.draw_sky(@pen, scene)
  buildings.draw_row(@pen, scene, :far)
  relics.draw_floodlights(@pen, scene)
  draw_relics(@pen, scene, :wedged)
  neon.draw_ironwork(@pen)
  for row in [Row.hotel, :tall, :lot, :waterfront] { buildings.draw_row(@pen, scene, row) }
  draw_relics(@pen, scene, :sky)
  draw_relics(@pen, scene, :roof)
  draw_relics(@pen, scene, :street)
  neon.draw_glass(@pen, scene)
  harbor.draw_water(@pen, @spare, scene)
  draw_relics(@pen, scene, :harbor)
  weather.draw_weather(@pen, scene)
  promenade.draw_promenade(@pen, scene)
  halftone.print(@pen, @spare, @screen)
  promenade.draw_statues(@pen, scene)
  neon.draw_burning_tubes(@pen, scene)
}
