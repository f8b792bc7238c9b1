// Turns a smooth picture into newsprint dots, as a process camera did: lay a screen of soft spots
// over it, and raise the contrast until only ink and paper are left. Blend modes do all of that, so
// no pixel is ever read back.
import browser
import math { tau }
import ./paint { Pen, aside, gray, scratch_pen }

const paper = "#f3ecd9"
const ink = "#17151a"

// Tones this close to the middle stay gray, which smooths the edge of each dot.
const softness = 0.085

// This much of the smooth picture is laid back over the dots, to save details smaller than one.
const show_through = 0.26

// Makes the screen for a canvas of this many pixels across. Its tile is a whole number of pixels,
// or the dots would beat against the display's own grid.
pub fn screen_for(pen: Pen, pixels_across: Int) -> CanvasPattern {
  size = max(2 * ((pixels_across + 160) / 320), 4)
  tile = scratch_pen(size, size)
  for y in 0..size {
    for x in 0..size {
      tile.fill_style = gray(spot(F64(x) / F64(size), F64(y) / F64(size))).css()
      tile.fill_rect(x, y, 1, 1)
    }
  }

  pen.create_pattern(tile.canvas, "repeat") else panic("the tile isn't empty")
}

// Each tile has two dots, which sets the rows at the traditional 45 degrees.
fn spot(x: F64, y: F64) -> F64 { 0.5 + 0.5 * (tau * x).cos() * (tau * y).cos() }

pub fn print(pen: Pen, plate: HTMLCanvasElement, screen: CanvasPattern) {
  darkest = 0.5 - softness
  aside(pen, () => {
    pen.reset_transform()
    pen.draw_image(plate, 0, 0, pen.canvas.width, pen.canvas.height)
    pen.global_alpha = 0.5
    pen.fill_style = screen
    pen.fill_rect(0, 0, pen.canvas.width, pen.canvas.height)
    pen.global_alpha = 1

    // The burn takes the darker half to black, and the dodge takes the lighter half to white.
    wash(pen, :color_burn, gray(1.0 - darkest).css())
    wash(pen, :color_dodge, gray(1.0 - 2.0 * softness / (1.0 - darkest)).css())
    pen.global_composite_operation = :source_over
    pen.global_alpha = show_through
    pen.draw_image(plate, 0, 0, pen.canvas.width, pen.canvas.height)
    pen.global_alpha = 1

    wash(pen, :screen, ink)
    wash(pen, :multiply, paper)
  })
}

fn wash(pen: Pen, mode: GlobalCompositeOperation, style: Str) {
  pen.global_composite_operation = mode
  pen.fill_style = style
  pen.fill_rect(0, 0, pen.canvas.width, pen.canvas.height)
}
