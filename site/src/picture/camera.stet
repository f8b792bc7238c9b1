// Takes the photograph: draws a scene from back to front on a plate, and prints that in halftone.
import browser
import ./buildings
import ./halftone
import ./harbor
import ./motion { frame_height, frame_width }
import ./neon
import ./paint { Pen, scratch_pen }
import ./pencil
import ./planes { draw_plane }
import ./promenade { Figure }
import ./relics
import ./scene { Scene }
import ./sky
import ./skyline { Row }
import ./weather

const most_pixels_across = 2400

// The dots hide fine detail, so the plate needn't be as sharp as the display. The sky has none.
const most_plate_pixels = 1000
const sky_pixels = 200

pub type Camera {
  print: Pen,
  screen: CanvasPattern,
  plate: Pen,
  backdrop: Pen,
  mirror: Pen,

  // Most statues stay the same all night, so they're kept ready drawn.
  retouching: Pen,
  figures: List<Figure> = [],
}

// Sizes the canvas to the display's own pixels.
pub fn Camera.new(canvas: HTMLCanvasElement) -> Camera {
  Camera.sized(canvas, pixels_across(canvas))
}

pub fn Camera.sized(canvas: HTMLCanvasElement, width: Int) -> Camera {
  print =
    framed(canvas.get_context("2d", alpha: false) else panic("a canvas has a 2D context"), width)
  Camera {
    print,
    screen: halftone.screen_for(print, width),
    plate: framed(scratch_pen(1, 1), min(width, most_plate_pixels)),
    backdrop: framed(scratch_pen(1, 1), sky_pixels),
    mirror: framed(scratch_pen(1, 1), min(width, most_plate_pixels)),
    retouching: framed(scratch_pen(1, 1), width),
  }
}

// Gives a canvas the photograph's shape, and has its pen draw in the photograph's units.
pub fn framed(pen: Pen, width: Int, height: F64 = frame_height) -> Pen {
  pen.canvas.width = width
  pen.canvas.height = (F64(width) * height / frame_width).round()
  pen.scale(F64(width) / frame_width, F64(pen.canvas.height) / height)
  pen.line_cap = :round
  pen.line_join = :round
  pen
}

pub fn pixels_across(canvas: HTMLCanvasElement) -> Int {
  width = canvas.get_bounding_client_rect().width * window.device_pixel_ratio
  width.round().to_int_clamped(100, most_pixels_across)
}

// A camera has to be replaced once its canvas is resized, or the browser has wiped any of its
// sheets, as it does when the graphics driver restarts.
pub trait Perishable { is_usable(self) -> Bool }

pub Camera is Perishable {
  fn is_usable(self) -> Bool {
    are_usable(@print, [@plate, @backdrop, @mirror, @retouching])
  }
}

// Wiping undoes what `framed` did to a pen.
pub fn are_usable(print: Pen, sheets: [Pen]) -> Bool {
  print.canvas.width == pixels_across(print.canvas)
    and print.line_cap == :round
    and sheets.all(pen => pen.line_cap == :round)
}

pub fn Camera.shoot(edit self, scene: Scene) { @shoot_with(scene, promenade.figures(scene)) }

pub fn Camera.shoot_with(edit self, scene: Scene, figures: [Figure]) {
  if @figures != figures {
    promenade.retouch(@retouching, @figures, figures)
    @figures = figures
  }

  @expose(scene)
  halftone.print(@print, @plate.canvas, @screen)
  lay(@retouching, @print)
  pencil.ring_statue(@print, scene)
  pencil.number_letters(@print, scene)
  neon.draw_burning_tubes(@print, scene)
}

fn Camera.expose(self, scene: Scene) {
  sky.draw_sky(@backdrop, scene)
  relics.draw_floodlights(@backdrop, scene)
  lay(@backdrop, @plate)

  sky.draw_stars(@plate, scene)
  buildings.draw_row(@plate, scene, :far)
  draw_plane(@plate, scene, :behind_towers)
  neon.draw_ironwork(@plate)
  for row in [Row.hotel, :tall, :lot, :waterfront] { buildings.draw_row(@plate, scene, row) }
  draw_plane(@plate, scene, :city)
  neon.draw_glass(@plate, scene)
  harbor.draw_water(@plate, @mirror, scene)
  promenade.draw_shadow(@plate)
  draw_plane(@plate, scene, :water)
  weather.draw_weather(@plate, scene)
  promenade.draw_promenade(@plate, scene)
}

fn lay(sheet: Pen, onto: Pen) {
  onto.draw_image(sheet.canvas, 0, 0, frame_width, frame_height)
}
