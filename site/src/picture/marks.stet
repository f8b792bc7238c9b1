// Draws a relic or a statue with all that later nights have done to it. Any mark fits any of them.
import browser
import ../art/objects
import ../art/sprite { Finish, Layer, Sprite, Tint, dots, untinted }
import ../art/trimmings
import ../rules/easing { blend }
import ../rules/words { Mark }
import ./motion { wave }
import ./paint { Color, Pen, aside, faintly, gold, gray, ice }

type Change =
  | tint(Color)
  | pattern(List<Layer>)
  | behind(Sprite)
  | in_front(Sprite)
  | on_top(Sprite)
  | underfoot(Sprite)
  | stretch(across: F64, up: F64)
  | turn(degrees: F64)
  | upend
  | lift
  | dance
  | fade
  | bite
  | double

table changes(mark: Mark) -> List<Change> {
  :sheltered   => [:on_top(trimmings.umbrella)]
  :haloed      => [:behind(trimmings.halo)]
  :weedy       => [:in_front(trimmings.kelp)]
  :askew       => [:turn(-28.0)]
  :frozen      => [:tint(ice), :on_top(trimmings.icicles)]
  :melted      => [:stretch(1.15, 0.55), :underfoot(trimmings.puddle)]
  :gilded      => [:tint(gold)]
  :flowering   => [:in_front(trimmings.posies)]
  :overgrown   => [:in_front(trimmings.ivy)]
  :swollen     => [:stretch(1.45, 1.3)]
  :upended     => [:upend]
  :nibbled     => [:bite]
  :hatted      => [:on_top(objects.top_hat)]
  :dancing     => [:dance, :on_top(trimmings.tune)]
  :sooty       => [:tint(gray(0.5)), :pattern(trimmings.smudges)]
  :steeped     => [:underfoot(trimmings.teacup)]
  :nested      => [:underfoot(trimmings.nest)]
  :clawed      => [:pattern(trimmings.claw_marks)]
  :electrified => [:in_front(trimmings.sparks)]
  :hoisted     => [:lift, :on_top(trimmings.balloons)]
  :tenanted    => [:in_front(trimmings.lodgings)]
  :parceled    => [:pattern(trimmings.ribbon), :in_front(trimmings.bow)]
  :knitted     => [:pattern(trimmings.stripes), :in_front(trimmings.scarf)]
  :ringed      => [:behind(trimmings.far_ring), :in_front(trimmings.near_ring)]
  :asleep      => [:on_top(trimmings.nightcap), :in_front(trimmings.snore)]
  :shrunken    => [:stretch(0.5, 0.5)]
  :doubled     => [:double]
  :faded       => [:fade]
  :netted      => [:pattern(trimmings.mesh)]
}

// A topper is anything that goes on top of a relic, such as a hat, an umbrella or icicles.
const topper_size = 0.42
const topper_spacing = 24.0
const twins_apart = 58.0

// A prominent topper is at least this big in the photograph, however small its wearer.
const least_prominent_topper = 0.55

// The same goes for flowers, a scarf or the like, which are otherwise as big as their wearer.
const least_prominent_trimming = 0.75

// How a mark looks at one moment. `amount` runs from 0 to 1 while it's being made. `prominence` is
// its wearer's while the mark is new, and makes it bigger, brighter and more solid.
pub data Marking { mark: Mark, amount: F64, prominence: F64 = 0.0 }

// Some marks leave little of their wearer to see, so they let up while a newer one is prominent.
pub fn Marking.letting_up(self, prominence: F64) -> Marking {
  Marking { ..self, amount: @amount * (1.0 - respite(@mark) * prominence) }
}

table respite(mark: Mark) -> F64 {
  :faded               => 0.7
  :shrunken or :melted => 0.4
  else                 => 0.0
}

// One of a mark's changes, with its marking's amount and prominence.
data Worn { change: Change, amount: F64, prominence: F64 }

// All that a relic wears, oldest first.
type Outfit = List<Worn>

// Draws the relic at this size, with the middle of its foot at the origin.
pub fn draw_marked(
  pen: Pen,
  relic: Sprite,
  size: F64,
  markings: [Marking],
  base: Finish,
  seconds: F64,
) {
  outfit = outfit_of(markings)
  finish = finish_of(outfit, base, plating_of(markings))
  posed(
    pen,
    relic,
    size,
    outfit,
    seconds,
    () => draw_dressed(pen, relic, size, outfit, finish, seconds),
  )
}

// Draws just what's prominent on the relic's head or under its foot, where `draw_marked` puts it.
pub fn draw_prominent_trimmings(
  pen: Pen,
  relic: Sprite,
  size: F64,
  markings: [Marking],
  seconds: F64,
) {
  outfit = outfit_of(markings)
  full_color = Finish { grayness: 0.0 }
  posed(pen, relic, size, outfit, seconds, () => {
    for at, worn in outfit {
      if worn.change is :in_front(_) { continue }
      faintly(
        pen,
        worn.prominence,
        () => draw_trimming(pen, relic, size, outfit, at, seconds, full_color),
      )
    }
  })
}

// Calls `draw` with the pen set for the relic's pose, and again if it has a double.
fn posed(pen: Pen, relic: Sprite, size: F64, outfit: Outfit, seconds: F64, draw: fn()) {
  parting = amount_of(outfit, :double)
  sides: List<F64> = if parting > 0.0 { [1.0, -1.0] } else { [0.0] }
  for side in sides {
    aside(pen, () => {
      pen.scale(size, size)
      pen.translate(side * parting * twins_apart, -relic.foot)
      for worn in outfit { strike_pose(pen, relic, worn.change, worn.amount, seconds) }
      for worn in outfit {
        :turn(degrees) = worn.change else continue

        // A round relic looks much the same when it's turned, so it reels from the knock as well.
        pen.translate(0.7 * degrees * worn.amount * worn.prominence, 0)
        turn(pen, relic, degrees * worn.amount)
      }

      turn(pen, relic, upending(outfit))
      draw()
    })
  }
}

fn outfit_of(markings: [Marking]) -> Outfit {
  markings
    .filter(marking => marking.amount > 0.0)
    .flat_map(marking => changes(marking.mark).map(change => {
      Worn { change, amount: marking.amount, prominence: marking.prominence }
    }))
}

// The room that it needs at size 1: to either side of its foot, and above it.
pub fn extent(relic: Sprite, markings: [Marking]) -> (F64, F64) {
  var reach = 150.0, height = relic.foot + 112.0, pile = relic.foot - relic.crown.1 + 54.0
  var across = 1.0, up = 1.0, sideways = 0.0, upward = 0.0
  for worn in outfit_of(markings) {
    amount = worn.amount
    match worn.change {
      :stretch(wider, taller) => {
        across *= blend(1.0, wider, amount)
        up *= blend(1.0, taller, amount)
      }
      :behind(_) => height += 16.0 * amount
      :on_top(_) => pile += topper_spacing * amount
      :turn(_) | :dance => {
        reach += 30.0 * amount
        upward += 24.0 * amount
      }
      :lift => upward += 42.0 * amount
      :double => sideways += twins_apart * amount
      else => {}
    }
  }

  (reach * across + sideways, max(height, pile) * up + upward * max(up, 1.0))
}

// How much a prominent topper is scaled from side to side.
pub fn prominent_topper_width(size: F64, markings: [Marking]) -> F64 {
  max(topper_size * size, least_prominent_topper) * widening(outfit_of(markings))
}

fn widening(outfit: Outfit) -> F64 {
  var width = 1.0
  for worn in outfit {
    if worn.change is :stretch(across, _) { width *= blend(1.0, across, worn.amount) }
  }

  width
}

fn amount_of(outfit: Outfit, change: Change) -> F64 {
  outfit.first_where(worn => worn.change == change)?.amount else 0.0
}

fn strike_pose(pen: Pen, relic: Sprite, change: Change, amount: F64, seconds: F64) {
  pen.translate(0, relic.foot)
  match change {
    :stretch(across, up) => pen.scale(blend(1.0, across, amount), blend(1.0, up, amount))
    :lift => pen.translate(0, amount * (6.0 * wave(seconds * 0.2) - 36.0))
    :dance => {
      pen.translate(0, -14.0 * amount * wave(seconds * 0.6).abs())
      pen.rotate(0.16 * amount * wave(seconds * 0.6))
    }
    else => {}
  }

  pen.translate(0, -relic.foot)
}

// Turns it about its middle, so that upside down it stands on its crown.
fn turn(pen: Pen, relic: Sprite, degrees: F64) {
  middle = (relic.crown.1 + relic.foot) / 2.0
  pen.translate(0, middle)
  pen.rotate(degrees.to_radians())
  pen.translate(0, -middle)
}

// How many degrees it has gone toward being upside down.
fn upending(outfit: Outfit) -> F64 { 180.0 * amount_of(outfit, :upend) }

fn finish_of(outfit: Outfit, base: Finish, plating: Tint) -> Finish {
  var finish = Finish { ..base, is_rounded: true, overlay_tint: plating }
  for worn in outfit {
    if worn.change is :tint(color) {
      under = copy finish.tint
      finish.tint = Tint {
        color: if under.amount > 0.0 { under.color.toward(color, worn.amount) } else { color },
        amount: max(under.amount, 0.8 * worn.amount),
      }
    }

    // Under plating a pattern is fainter, or it would flatten the shape that the gold brings out.
    if worn.change is :pattern(layers) {
      opacity = worn.amount * (1.0 - 0.7 * plating.amount)
      finish.overlay.append(layers.map(layer => layer.thinned(opacity)))
    }
  }

  finish
}

// A prominent gilding covers the patterns and trimmings that were there before it, and not just
// their wearer.
fn plating_of(markings: [Marking]) -> Tint {
  newest = markings.last() else return untinted
  if newest.mark != :gilded { return untinted }
  Tint { color: gold, amount: 0.8 * newest.amount * newest.prominence }
}

fn draw_dressed(pen: Pen, relic: Sprite, size: F64, outfit: Outfit, finish: Finish, seconds: F64) {
  solidity = 1.0 - 0.6 * amount_of(outfit, :fade)
  for worn in outfit {
    :behind(sprite) = worn.change else continue
    trim(pen, worn, solidity, finish.overlay_tint, trimmed => {
      sprite.stand(pen, 0.0, sprite.foot * worn.amount, worn.amount, seconds, finish: trimmed)
    })
  }

  faintly(pen, solidity, () => {
    for worn in outfit {
      if worn.change is :bite { pen.clip(Path2D(unbitten(worn.amount)), :evenodd) }
    }

    relic.draw(pen, seconds, finish: finish)
  })

  // One that has only just faded keeps its edges, or the fog would leave nothing to tell it by.
  for worn in outfit {
    if worn.change is :fade {
      faintly(pen, worn.amount * worn.prominence, () => relic.ghost().draw(pen, seconds))
    }
  }

  for at, worn in outfit {
    trim(pen, worn, solidity, finish.overlay_tint, trimmed => {
      draw_trimming(pen, relic, size, outfit, at, seconds, trimmed)
    })
  }
}

// Draws one of an outfit's changes, if it's something that goes over the relic.
fn draw_trimming(
  pen: Pen,
  relic: Sprite,
  size: F64,
  outfit: Outfit,
  at: Int,
  seconds: F64,
  finish: Finish,
) {
  worn = outfit[at]
  match worn.change {
    :in_front(sprite) => {
      enlarged = max(1.0, least_prominent_trimming / (size * widening(outfit)))
      fit = worn.amount * blend(1.0, enlarged, worn.prominence)
      sprite.stand(pen, 0.0, sprite.foot * fit, fit, seconds, finish: finish)
    }
    :underfoot(sprite) => sprite.stand(pen, 0.0, relic.foot, worn.amount, seconds, finish: finish)
    :on_top(sprite) => {
      // Toppers go one on another, at whichever end is up, since the other may be under water.
      pile =
        outfit[..at].filter(it => it.change is :on_top(_)).sum(it => topper_spacing * it.amount)
      turn(pen, relic, -upending(outfit))
      enlarged = max(topper_size, least_prominent_topper / size)
      fit = worn.amount * blend(topper_size, enlarged, worn.prominence)
      sprite.stand(pen, relic.crown.0, relic.crown.1 - pile, fit, seconds, finish: finish)
    }
    else => {}
  }
}

// Calls `draw` with a trimming's finish. A prominent one is in full color, and is solid even if its
// wearer has faded.
fn trim(pen: Pen, worn: Worn, solidity: F64, plating: Tint, draw: fn(Finish)) {
  finish = Finish { tint: plating, grayness: blend(Finish {}.grayness, 0.0, worn.prominence) }
  faintly(pen, blend(solidity, 1.0, worn.prominence), () => draw(finish))
}

fn unbitten(amount: F64) -> Text {
  radius = (15.0 * amount).to_int_clamped(1, 15)
  "M-400-400H400V400H-400Z"
    + dots(2 * radius, [(72, -36), (-76, 50), (84, 26)])
    + dots(radius + radius / 4, [(-24, -14), (18, 30), (-20, 70), (16, -50), (-62, -24), (44, 74)])
}

test "every mark changes the picture, each in its own way" {
  for mark in Mark.all {
    expect not changes(mark).is_empty()
    expect Mark.all.count(other => changes(other) == changes(mark)) == 1
  }
}
