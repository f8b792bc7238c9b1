// Colors, and the few shapes that every drawing uses.
import browser
import math { tau }
import ../rules/easing { blend }

pub type Pen = CanvasRenderingContext2D

// Each part runs from 0 to 1.
pub data Color { r: F64, g: F64, b: F64 }

pub fn color(r: F64, g: F64, b: F64) -> Color { Color { r, g, b } }
pub fn gray(level: F64) -> Color { color(level, level, level) }

pub const black = gray(0.04)
pub const slate = gray(0.3)
pub const silver = gray(0.66)
pub const white = gray(1.0)
pub const cream = color(1.0, 0.96, 0.8)
pub const gold = color(0.98, 0.76, 0.38)
pub const red = color(0.9, 0.3, 0.27)
pub const pink = color(1.0, 0.66, 0.7)
pub const green = color(0.42, 0.64, 0.42)
pub const blue = color(0.42, 0.58, 0.76)
pub const ice = color(0.8, 0.89, 1.0)
pub const brown = color(0.6, 0.46, 0.34)

pub fn Color.toward(self, other: Color, amount: F64) -> Color {
  color(blend(@r, other.r, amount), blend(@g, other.g, amount), blend(@b, other.b, amount))
}

pub fn Color.css(self, opacity: F64 = 1.0) -> Text {
  "rgb({byte(@r)} {byte(@g)} {byte(@b)} / {(opacity * 100.0).to_int_clamped(0, 100)}%)"
}

fn byte(part: F64) -> Int { (part * 255.0).to_int_clamped(0, 255) }

// Runs `draw`, and then puts the pen's transform, clip and styles back as they were.
pub fn aside(pen: Pen, draw: fn()) {
  pen.save()
  draw()
  pen.restore()
}

// Does the same, with all that's drawn thinned to this opacity.
pub fn faintly(pen: Pen, opacity: F64, draw: fn()) {
  if opacity <= 0.0 { return }
  aside(pen, () => {
    pen.global_alpha = pen.global_alpha * opacity
    draw()
  })
}

pub fn disc(pen: Pen, x: F64, y: F64, radius: F64) {
  pen.begin_path()
  pen.arc(x, y, radius, 0, tau)
  pen.fill()
}

// Adds a line to the current path.
pub fn segment(pen: Pen, x: F64, y: F64, to_x: F64, to_y: F64) {
  pen.move_to(x, y)
  pen.line_to(to_x, to_y)
}

pub fn stroke(pen: Pen, style: Str, width: F64) {
  pen.stroke_style = style
  pen.line_width = width
  pen.stroke()
}

pub fn glow(pen: Pen, x: F64, y: F64, radius: F64, light: Color, opacity: F64) {
  if opacity < 0.01 or radius <= 0.0 { return }
  falloff = pen.create_radial_gradient(x, y, 0, x, y, radius)
  falloff.add_color_stop(0, light.css(opacity))
  falloff.add_color_stop(0.45, light.css(opacity * 0.4))
  falloff.add_color_stop(1, light.css(0.0))
  pen.fill_style = falloff
  pen.fill_rect(x - radius, y - radius, radius * 2.0, radius * 2.0)
}

pub fn scratch_pen(width: Int, height: Int) -> Pen {
  canvas = document.create_element("canvas")
  canvas.width = width
  canvas.height = height
  canvas.get_context("2d") else panic("a new canvas has a 2D context")
}
