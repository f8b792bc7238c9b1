// Photographs one statue close up, for the front page or for its word's file.
import browser
import ../art/sprite { Finish, Tint }
import ../rules/easing { blend }
import ../rules/statues { Statue }
import ../rules/words { Word }
import ./camera { Perishable, are_usable, framed, pixels_across }
import ./halftone
import ./marks { Marking, extent }
import ./motion { frame_width }
import ./paint { Pen, aside, glow, gray, scratch_pen, white }
import ./promenade { draw_statue, marble }
import ./scene { Scene }
import ./staging { staging }

const portrait_height = 900.0
const margin = 30.0

// This much of the plinth is shown, in the statue's own units.
const plinth_shown = 80.0

// The camera comes no closer than this, so that a shrunken statue still looks small on its plinth.
const closest = 4.6

// From this close, the marble shows all of its carving.
const carved = Finish { grayness: 0.9, tint: Tint { ..marble.tint, amount: 0.3 } }

pub data Portrait { word: Word, markings: List<Marking>, size: F64 }

pub fn of_statue(statue: Statue) -> Portrait {
  markings = statue.marks.map(touch => Marking { mark: touch.mark, amount: 1.0, prominence: 1.0 })
  Portrait { word: statue.word, markings, size: fit(statue.word, markings) }
}

// The statue that tonight calls on, as it gets its mark.
pub fn of_call(scene: Scene) -> Portrait? {
  figure = try promenade.called(scene)
  var markings = figure.markings

  // The new mark is prominent. So is any fading, so that the statue keeps its edges.
  for at, edit marking in markings {
    if at == figure.markings.size - 1 or marking.mark == :faded {
      marking.prominence = 1.0
    } else {
      marking = marking.letting_up(1.0)
    }
  }

  // The lens mustn't undo a change of size. It leaves room for a statue to grow, and follows one
  // that shrinks only halfway.
  (worn, new) = (markings[..markings.size - 1], markings[markings.size - 1])
  following = blend(fit(figure.word, worn), fit(figure.word, markings), 0.5)
  size = min(following, fit(figure.word, worn + [Marking { ..new, amount: 1.0 }]))
  Portrait { word: figure.word, markings, size }
}

fn fit(word: Word, markings: [Marking]) -> F64 {
  (reach, height) = extent(staging(word).relic, markings)
  across = (frame_width / 2.0 - margin) / reach
  min(min(across, (portrait_height - margin) / (height + plinth_shown)), closest)
}

pub type PortraitCamera { print: Pen, screen: CanvasPattern, plate: Pen }

pub fn PortraitCamera.new(canvas: HTMLCanvasElement) -> PortraitCamera {
  PortraitCamera.sized(canvas, pixels_across(canvas))
}

pub fn PortraitCamera.sized(canvas: HTMLCanvasElement, width: Int) -> PortraitCamera {
  pen = canvas.get_context("2d", alpha: false) else panic("a canvas has a 2D context")
  print = framed(pen, width, height: portrait_height)
  PortraitCamera {
    print,
    screen: halftone.screen_for(print, width),
    plate: framed(scratch_pen(1, 1), width, height: portrait_height),
  }
}

pub PortraitCamera is Perishable {
  fn is_usable(self) -> Bool { are_usable(@print, [@plate]) }
}

pub fn PortraitCamera.shoot(self, portrait: Portrait) {
  @plate.fill_style = gray(0.2).css()
  @plate.fill_rect(0, 0, frame_width, portrait_height)
  glow(@plate, frame_width / 2.0, portrait_height / 2.0, 760.0, white, 0.3)
  aside(@plate, () => {
    @plate.translate(frame_width / 2.0, portrait_height - plinth_shown * portrait.size)
    draw_statue(@plate, portrait.word, portrait.markings, portrait.size, carved)
  })

  halftone.print(@print, @plate.canvas, @screen)
}
