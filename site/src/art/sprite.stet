// A sprite is a stack of SVG paths that fits a square from -100 to 100, with y running downward.
import browser
import ../picture/motion { wave }
import ../picture/paint { Color, Pen, aside, black, gray, white }

// A body is shaded and outlined, and a patch is flat.
type Kind = body | patch | line(width: F64)

// The layer rocks about a point by this many degrees each way.
data Swing { x: F64, y: F64, degrees: F64, per_second: F64 }

pub type Layer { kind: Kind, color: Color, path: Text, swing: Swing? = none, opacity: F64 = 1.0 }

// `crown` is where a hat would go, and `foot` is the height of what it stands on.
pub data Sprite { layers: List<Layer>, crown: (F64, F64), foot: F64 }

// A color to blend toward, and how far, from 0 to 1.
pub data Tint { color: Color, amount: F64 }

pub const untinted = Tint { color: white, amount: 0.0 }

// How a sprite's own colors have been changed. A rounded one gets shadows and the `overlay` on each
// of its bodies, which is too slow for small things that come in dozens.
pub data Finish {
  is_rounded: Bool = false,
  grayness: F64 = 0.55,
  tint: Tint = untinted,
  overlay: List<Layer> = [],
  overlay_tint: Tint = untinted,
}

pub fn Sprite.new(
  take layers: List<Layer>,
  crown: (F64, F64) = (0.0, -90.0),
  foot: F64 = 100.0,
) -> Sprite {
  Sprite { layers, crown, foot }
}

pub fn body(color: Color, path: Str) -> Layer { Layer { kind: :body, color, path } }
pub fn patch(color: Color, path: Str) -> Layer { Layer { kind: :patch, color, path } }

pub fn line(color: Color, width: F64, path: Str) -> Layer {
  Layer { kind: :line(width), color, path }
}

pub fn Layer.swinging(self, x: F64, y: F64, degrees: F64, per_second: F64 = 0.3) -> Layer {
  Layer { ..self, swing: Swing { x, y, degrees, per_second } }
}

pub fn Layer.thinned(self, opacity: F64) -> Layer { Layer { ..self, opacity } }

pub fn oval(x: Int, y: Int, across: Int, down: Int) -> Text {
  half = "A{across} {down} 0 1 1"
  "M{x - across} {y}{half} {x + across} {y}{half} {x - across} {y}Z"
}

pub fn circle(x: Int, y: Int, radius: Int) -> Text { oval(x, y, radius, radius) }

pub fn dots(radius: Int, centers: [(Int, Int)]) -> Text {
  centers.map(((x, y)) => circle(x, y, radius)).join("")
}

// Makes a ring of rounded points, as for a mane, a sun or a daisy.
pub fn rosette(x: Int, y: Int, points: Int, inner: F64, outer: F64) -> Text {
  step = 360.0 / F64(points)
  reach = inner + (outer - inner) * 4.0 / 3.0
  var path = "M{around(x, y, 0.0, inner)}"
  for point in 0..points {
    start = F64(point) * step
    path.add("C{around(x, y, start + step * 0.1, reach)} {around(x, y, start + step * 0.9, reach)}")
    path.add(" {around(x, y, start + step, inner)}")
  }

  path
}

fn around(x: Int, y: Int, degrees: F64, radius: F64) -> Text {
  angle = degrees.to_radians()
  "{(F64(x) + radius * angle.cos()).to_fixed(1)} {(F64(y) + radius * angle.sin()).to_fixed(1)}"
}

// Makes a drawing of just its edges and lines, in white.
pub fn Sprite.ghost(self) -> Sprite {
  edged = @layers.filter(layer => layer.kind is not :patch)
  Sprite { ..self, layers: edged.map(layer => Layer { ..layer, kind: :line(4.0), color: white }) }
}

pub fn Sprite.draw(self, pen: Pen, seconds: F64, finish: Finish = Finish {}) {
  for layer in @layers { aside(pen, () => layer.draw(pen, seconds, finish)) }
}

// Draws it with the middle of its foot at a point.
pub fn Sprite.stand(
  self,
  pen: Pen,
  x: F64,
  y: F64,
  size: F64,
  seconds: F64,
  finish: Finish = Finish {},
) {
  aside(pen, () => {
    pen.transform(size, 0, 0, size, x, y - @foot * size)
    @draw(pen, seconds, finish: finish)
  })
}

fn Layer.draw(self, pen: Pen, seconds: F64, finish: Finish) {
  if @swing is some(swing) {
    pen.translate(swing.x, swing.y)
    pen.rotate((swing.degrees * wave(seconds * swing.per_second)).to_radians())
    pen.translate(-swing.x, -swing.y)
  }

  if @opacity < 1.0 { pen.global_alpha = pen.global_alpha * @opacity }
  shape = Path2D(@path)
  shade = finish.applied_to(@color)
  match @kind {
    :body => draw_body(pen, shape, shade, finish)
    :patch => {
      pen.fill_style = shade.css()
      pen.fill(shape)
    }
    :line(width) => outline(pen, shape, shade.css(), width)
  }
}

// Black is left alone, so that a gilded face still has its eyes.
fn Finish.applied_to(self, color: Color) -> Color {
  if color == black { return black }
  lightness = 0.3 * color.r + 0.6 * color.g + 0.1 * color.b
  color.toward(gray(lightness), @grayness).toward(@tint.color, @tint.amount)
}

fn draw_body(pen: Pen, shape: Path2D, shade: Color, finish: Finish) {
  light = pen.create_radial_gradient(-40, -55, 10, -20, -30, 190)
  light.add_color_stop(0, shade.toward(white, 0.3).css())
  light.add_color_stop(0.4, shade.css())
  light.add_color_stop(1, shade.toward(black, 0.6).css())
  outline(pen, shape, black.css(0.7), 3.0)
  pen.fill_style = light
  pen.fill(shape)
  if not finish.is_rounded { return }
  pen.clip(shape)
  for layer in finish.overlay {
    aside(pen, () => layer.draw(pen, 0.0, Finish { tint: finish.overlay_tint }))
  }

  // Its own outline, moved toward the light, leaves a soft shadow inside the far edge.
  pen.translate(-5, -5)
  for width in [10.0, 20.0, 34.0] { outline(pen, shape, black.css(0.11), width) }
}

fn outline(pen: Pen, shape: Path2D, style: Str, width: F64) {
  pen.stroke_style = style
  pen.line_width = width
  pen.stroke(shape)
}

expect circle(10, 20, 5) == "M5 20A5 5 0 1 1 15 20A5 5 0 1 1 5 20Z"
