// Prints whole photographs for the tests, which can otherwise only read a canvas a pixel at a time.
// They're made by the page's own camera, and never shown.
import browser
import ./picture/camera { Camera }
import ./picture/portrait { Portrait, PortraitCamera }
import ./picture/promenade { Figure }
import ./picture/scene { Scene }
import ./rules/annals { Annals }
import ./rules/chronicle { Issue }
import ./rules/signs { first_seed, raised_by }
import ./rules/timetable { Instant }
import ./rules/traces { Trace }

// A moment in a city. `traces` are given apart, and the statues' `figures` can be, so that a test
// can leave something out.
pub data Negative {
  issues: List<Issue>,
  now: Instant,
  traces: List<Trace>,
  width: Int,
  seed: u32 = first_seed,
  figures: List<Figure>? = none,
  seconds: F64 = 0.0,
}

pub port Darkroom {
  next_negative() -> Negative?

  // It comes with the width to print it at.
  next_portrait() -> (Portrait, Int)?

  // Each pixel has four bytes: red, green, blue and alpha.
  hang_up(pixels: [u8])
}

// A reader's page has nothing to print.
pub data Closed {}

pub Closed is Darkroom {
  fn next_negative(self) -> Negative? { none }
  fn next_portrait(self) -> (Portrait, Int)? { none }
  fn hang_up(self, _pixels: [u8]) {}
}

task print_negatives {
  while Darkroom.next_negative() is some(negative) {
    canvas = document.create_element("canvas")
    var camera = Camera.sized(canvas, negative.width)
    whole = Scene(
      negative.seed,
      raised_by(negative.seed),
      Annals(negative.issues),
      negative.now,
      negative.seconds,
    )
    scene = Scene { ..whole, traces: negative.traces }
    camera.shoot_with(scene, negative.figures else promenade.figures(scene))
    dry(canvas)
  }

  while Darkroom.next_portrait() is some((sitter, width)) {
    canvas = document.create_element("canvas")
    PortraitCamera.sized(canvas, width).shoot(sitter)
    dry(canvas)
  }
}

fn dry(canvas: HTMLCanvasElement) {
  print = canvas.get_context("2d") else panic("a canvas has a 2D context")
  Darkroom.hang_up(print.get_image_data(0, 0, canvas.width, canvas.height).data.list())
}
