// The near shore, where people come to watch and each marvel ends up as a statue.
import browser
import ../art/sprite { Finish, Tint }
import ../rules/easing { ramp }
import ../rules/statues { Statue }
import ../rules/traces { Trace }
import ../rules/wear { amount_made, departure }
import ../rules/words { Word }
import ./marks { Marking, draw_marked }
import ./motion { dissolve, frame_height, frame_width, scatter, wave }
import ./paint { Pen, aside, black, color, disc, faintly }
import ./scene { Scene }
import ./staging { staging }

// There's room for every word of the wordiest sign.
const plinths = 31

pub const plinth_y = 696.0
pub const statue_size = 0.2

// No statue gets this far from the middle of its plinth, whatever it wears.
const widest_reach = 68.0

// A statue keeps the pose that its relic had at this second, when a dancer is in mid-step.
const sitting = 0.4

pub const marble = Finish { tint: Tint { color: color(0.84, 0.81, 0.73), amount: 0.75 } }

// Striding twelve plinths at a time spreads the statues out, and reaches each plinth once.
pub fn plinth_x(index: Int) -> F64 {
  (F64((index * 12 + 15) % plinths) + 0.5) * frame_width / F64(plinths)
}

// The water is darker under the sea wall, which sets off the statues and their marks.
pub fn draw_shadow(pen: Pen) {
  shade = pen.create_linear_gradient(0, plinth_y - 40.0, 0, plinth_y - 14.0)
  shade.add_color_stop(0, black.css(0.0))
  shade.add_color_stop(1, black.css(0.45))
  pen.fill_style = shade
  pen.fill_rect(0, plinth_y - 40.0, frame_width, frame_height)
}

pub fn draw_promenade(pen: Pen, scene: Scene) {
  pen.fill_style = black.css()
  pen.fill_rect(0, frame_height - 10.0, frame_width, 10)
  for onlooker in 0..34 { draw_onlooker(pen, onlooker, scene.seconds) }
}

fn draw_onlooker(pen: Pen, onlooker: Int, seconds: F64) {
  x = scatter(onlooker, 11) * frame_width + 9.0 * wave(seconds * 0.03 + scatter(onlooker, 12))
  head_y = frame_height - 30.0 - 14.0 * scatter(onlooker, 13)
  disc(pen, x, head_y, 5.5)
  pen.begin_path()
  pen.round_rect(x - 9.0, head_y + 6.0, 18, 40, 7)
  if onlooker % 3 > 0 { pen.rect(x - 9.0, head_y - 4.0, 18, 3) }
  pen.fill()
}

// How a statue looks at one moment.
pub data Figure { plinth: Int, word: Word, markings: List<Marking>, opacity: F64 = 1.0 }

// Lists them from back to front. A plinth has two while a relic is handing down its marks.
pub fn figures(scene: Scene) -> List<Figure> {
  standing = scene.promenade.at_dusk
  var all = List.filled_by(standing.size, plinth => figure_of(standing[plinth].value, plinth))
  if called(scene) is some(figure) { all[figure.plinth] = figure }
  relic = scene.traces.first_where(trace => unveiling(scene, trace) > 0.0) else return all
  plinth = statues.plinth_for(standing, relic.word)
  if edit all.get(plinth) is some(former) {
    former.opacity = dissolve(1.0 - unveiling(scene, relic))
  }

  heir = figure_of(statues.heir(standing, relic), plinth)
  all.insert(min(plinth + 1, all.size), Figure {
    ..heir,
    opacity: dissolve(unveiling(scene, relic)),
  })

  all
}

// Runs from 0 to 1 over the last moments of a relic's departure.
pub fn unveiling(scene: Scene, trace: Trace) -> F64 { ramp(departure(scene.now, trace), 0.85, 1.0) }

pub fn figure_of(statue: Statue, plinth: Int) -> Figure {
  markings = statue.marks.map(touch => Marking { mark: touch.mark, amount: 1.0 })
  Figure { plinth, word: statue.word, markings }
}

// The statue that tonight calls on. Its new mark is last, and comes as any that it loses goes.
pub fn called(scene: Scene) -> Figure? {
  call = try scene.promenade.call
  given = call.statue.marks.last() else panic("a call leaves a mark")
  var figure = figure_of(scene.promenade.at_dusk[call.plinth].value, call.plinth)
  for edit marking in figure.markings {
    if not call.statue.value.wears(marking.mark) {
      marking.amount = 1.0 - amount_made(scene.now, given)
    }
  }

  figure.markings.push(Marking { mark: given.mark, amount: amount_made(scene.now, given) })

  figure
}

// The statues are too small to survive the halftone screen, so a retoucher paints them over it.
// They take too long to paint in every frame, so this redoes just the stretch where two lists
// differ.
pub fn retouch(pen: Pen, painted: [Figure], wanted: [Figure]) {
  changed = (
    painted.filter(it => not wanted.has(it)) + wanted.filter(it => not painted.has(it))
  ).map(figure => plinth_x(figure.plinth))
  if changed.is_empty() { return }
  zoom = F64(pen.canvas.width) / frame_width
  aside(pen, () => {
    // The stretch is cut between whole pixels, or it would leave a seam.
    pen.begin_path()
    aside(pen, () => {
      pen.reset_transform()
      for x in changed {
        (left, right) = (((x - widest_reach) * zoom).floor(), ((x + widest_reach) * zoom).ceil())
        pen.rect(left, 0, right - left, pen.canvas.height)
      }
    })

    pen.clip()
    pen.clear_rect(0, 0, frame_width, frame_height)
    for figure in wanted {
      x = plinth_x(figure.plinth)
      if changed.all(other => (other - x).abs() > 2.0 * widest_reach) { continue }
      faintly(pen, figure.opacity, () => {
        pen.translate(x, plinth_y)
        draw_statue(pen, figure.word, figure.markings.map(at_a_distance), statue_size, marble)
      })
    }
  })
}

// A statue is small enough already, so from across the promenade it never shrinks or melts by much.
fn at_a_distance(marking: Marking) -> Marking {
  if marking.mark is not :shrunken | :melted { return marking }
  Marking { ..marking, amount: 0.4 * marking.amount }
}

// Draws it on its plinth, with the middle of its foot at the origin.
pub fn draw_statue(pen: Pen, word: Word, markings: [Marking], size: F64, stone: Finish) {
  pen.fill_style = color(0.52, 0.5, 0.46).css()
  pen.fill_rect(-60.0 * size, 0, 120.0 * size, 80.0 * size)
  draw_marked(pen, staging(word).relic, size, markings, stone, sitting)
}
