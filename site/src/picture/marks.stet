// Draws a relic or a statue with all that later nights have done to it. Any mark fits any of them.
import browser
import ../art/objects
import ../art/sprite { Finish, Layer, Sprite, dots }
import ../art/trimmings
import ../rules/easing { blend }
import ../rules/words { Mark }
import ./motion { wave }
import ./paint { Color, Pen, aside, faintly, gold, gray, ice }

type Change =
  | tint(Color)
  | pattern(List<Layer>)
  | behind(Sprite)
  | in_front(Sprite)
  | on_top(Sprite)
  | underfoot(Sprite)
  | stretch(across: F64, up: F64)
  | turn(degrees: F64)
  | upend
  | lift
  | dance
  | fade
  | bite
  | double

table changes(mark: Mark) -> List<Change> {
  :sheltered   => [:on_top(trimmings.umbrella)]
  :haloed      => [:behind(trimmings.halo)]
  :weedy       => [:in_front(trimmings.kelp)]
  :askew       => [:turn(-28.0)]
  :frozen      => [:tint(ice), :on_top(trimmings.icicles)]
  :melted      => [:stretch(1.15, 0.55), :underfoot(trimmings.puddle)]
  :gilded      => [:tint(gold)]
  :flowering   => [:in_front(trimmings.posies)]
  :overgrown   => [:in_front(trimmings.ivy)]
  :swollen     => [:stretch(1.45, 1.3)]
  :upended     => [:upend]
  :nibbled     => [:bite]
  :hatted      => [:on_top(objects.top_hat)]
  :dancing     => [:dance, :on_top(trimmings.tune)]
  :sooty       => [:tint(gray(0.5)), :pattern(trimmings.smudges)]
  :steeped     => [:underfoot(trimmings.teacup)]
  :nested      => [:underfoot(trimmings.nest)]
  :clawed      => [:pattern(trimmings.claw_marks)]
  :electrified => [:in_front(trimmings.sparks)]
  :hoisted     => [:lift, :on_top(trimmings.balloons)]
  :tenanted    => [:in_front(trimmings.lodgings)]
  :parceled    => [:pattern(trimmings.ribbon), :in_front(trimmings.bow)]
  :knitted     => [:pattern(trimmings.stripes), :in_front(trimmings.scarf)]
  :ringed      => [:behind(trimmings.far_ring), :in_front(trimmings.near_ring)]
  :asleep      => [:on_top(trimmings.nightcap), :in_front(trimmings.snore)]
  :shrunken    => [:stretch(0.5, 0.5)]
  :doubled     => [:double]
  :faded       => [:fade]
  :netted      => [:pattern(trimmings.mesh)]
}

const hat_size = 0.42
const hat_spacing = 24.0
const twins_apart = 58.0

// A hat that's being shown off is at least this big in the photograph, however small its wearer.
const least_new_hat = 0.55

// The same goes for flowers, a scarf or the like, which are otherwise as big as their wearer.
const least_new_trimming = 0.75

// `amount` runs from 0 to 1 while the mark is being made, and `emphasis` while it's being shown
// off.
pub data Marking { mark: Mark, amount: F64, emphasis: F64 }

// The changes to make, each with its amount and its emphasis.
type Outfit = List<(Change, F64, F64)>

// Draws the relic at this size, with the middle of its foot at the origin.
pub fn draw_marked(
  pen: Pen,
  relic: Sprite,
  size: F64,
  markings: [Marking],
  base: Finish,
  seconds: F64,
) {
  outfit = outfit_of(markings)
  finish = finish_of(outfit, Finish { ..base, plating: plating(markings) })
  posed(
    pen,
    relic,
    size,
    outfit,
    seconds,
    () => draw_dressed(pen, relic, size, outfit, finish, seconds),
  )
}

// Draws just what's being shown off on the relic's head or under its foot, where `draw_marked` puts
// it.
pub fn draw_new_trimmings(pen: Pen, relic: Sprite, size: F64, markings: [Marking], seconds: F64) {
  outfit = outfit_of(markings)
  posed(pen, relic, size, outfit, seconds, () => {
    for at, (change, _, emphasis) in outfit {
      if change is :in_front(_) { continue }
      faintly(pen, emphasis, () => draw_trimming(pen, relic, size, outfit, at, seconds, Finish {
        grayness: 0.0,
      }))
    }
  })
}

// Calls `draw` with the pen set for the relic's pose, and again if it has a double.
fn posed(pen: Pen, relic: Sprite, size: F64, outfit: Outfit, seconds: F64, draw: fn()) {
  parting = amount_of(outfit, :double)
  sides: List<F64> = if parting > 0.0 { [1.0, -1.0] } else { [0.0] }
  for side in sides {
    aside(pen, () => {
      pen.scale(size, size)
      pen.translate(side * parting * twins_apart, -relic.foot)
      for (change, amount, _) in outfit { strike_pose(pen, relic, change, amount, seconds) }
      for (change, amount, emphasis) in outfit {
        :turn(degrees) = change else continue

        // A round relic looks much the same when it's turned, so it reels from the knock as well.
        pen.translate(0.7 * degrees * amount * emphasis, 0)
        turn(pen, relic, degrees * amount)
      }

      turn(pen, relic, upending(outfit))
      draw()
    })
  }
}

fn outfit_of(markings: [Marking]) -> Outfit {
  markings
    .filter(marking => marking.amount > 0.0)
    .flat_map(
      marking => changes(marking.mark).map(change => (change, marking.amount, marking.emphasis))
    )
}

// The room that it needs at size 1: to either side of its foot, and above it.
pub fn extent(relic: Sprite, markings: [Marking]) -> (F64, F64) {
  var reach = 150.0, height = relic.foot + 112.0, pile = relic.foot - relic.crown.1 + 54.0
  var across = 1.0, up = 1.0, sideways = 0.0, upward = 0.0
  for (change, amount, _) in outfit_of(markings) {
    match change {
      :stretch(wider, taller) => {
        across *= blend(1.0, wider, amount)
        up *= blend(1.0, taller, amount)
      }
      :behind(_) => height += 16.0 * amount
      :on_top(_) => pile += hat_spacing * amount
      :turn(_) | :dance => {
        reach += 30.0 * amount
        upward += 24.0 * amount
      }
      :lift => upward += 42.0 * amount
      :double => sideways += twins_apart * amount
      else => {}
    }
  }

  (reach * across + sideways, max(height, pile) * up + upward * max(up, 1.0))
}

// How much an umbrella or the like is scaled from side to side, while it's being shown off.
pub fn new_hat_width(size: F64, markings: [Marking]) -> F64 {
  max(hat_size * size, least_new_hat) * widening(outfit_of(markings))
}

fn widening(outfit: Outfit) -> F64 {
  var width = 1.0
  for (change, amount, _) in outfit {
    if change is :stretch(across, _) { width *= blend(1.0, across, amount) }
  }

  width
}

fn amount_of(outfit: Outfit, wanted: Change) -> F64 {
  outfit.first_where(((change, _, _)) => change == wanted)?.1 else 0.0
}

fn strike_pose(pen: Pen, relic: Sprite, change: Change, amount: F64, seconds: F64) {
  pen.translate(0, relic.foot)
  match change {
    :stretch(across, up) => pen.scale(blend(1.0, across, amount), blend(1.0, up, amount))
    :lift => pen.translate(0, amount * (6.0 * wave(seconds * 0.2) - 36.0))
    :dance => {
      pen.translate(0, -14.0 * amount * wave(seconds * 0.6).abs())
      pen.rotate(0.16 * amount * wave(seconds * 0.6))
    }
    else => {}
  }

  pen.translate(0, -relic.foot)
}

// Turns it about its middle, so that upside down it stands on its crown.
fn turn(pen: Pen, relic: Sprite, degrees: F64) {
  middle = (relic.crown.1 + relic.foot) / 2.0
  pen.translate(0, middle)
  pen.rotate(degrees.to_radians())
  pen.translate(0, -middle)
}

// How many degrees it has gone toward being upside down.
fn upending(outfit: Outfit) -> F64 { 180.0 * amount_of(outfit, :upend) }

fn finish_of(outfit: Outfit, base: Finish) -> Finish {
  var finish = Finish { ..base, is_rounded: true }
  for (change, amount, _) in outfit {
    if change is :tint(color) {
      finish.tint = if finish.amount > 0.0 { finish.tint.toward(color, amount) } else { color }
      finish.amount = max(finish.amount, 0.8 * amount)
    }

    // Under plating a pattern is fainter, or it would flatten the shape that the gold shows off.
    if change is :pattern(layers) {
      finish.overlay.append(layers.map(layer => layer.thinned(amount * (1.0 - 0.7 * base.plating))))
    }
  }

  finish
}

// A gilding that's being shown off covers all that the relic wears, and not just the relic.
fn plating(markings: [Marking]) -> F64 {
  newest = markings.last() else return 0.0
  if newest.mark == :gilded { 0.8 * newest.amount * newest.emphasis } else { 0.0 }
}

fn draw_dressed(pen: Pen, relic: Sprite, size: F64, outfit: Outfit, finish: Finish, seconds: F64) {
  solidity = 1.0 - 0.6 * amount_of(outfit, :fade)
  for (change, amount, emphasis) in outfit {
    if change is :behind(sprite) {
      trim(
        pen,
        solidity,
        emphasis,
        finish,
        tint => sprite.stand(pen, 0.0, sprite.foot * amount, amount, seconds, finish: tint),
      )
    }
  }

  faintly(pen, solidity, () => {
    for (change, amount, _) in outfit {
      if change is :bite { pen.clip(Path2D(unbitten(amount)), :evenodd) }
    }

    relic.draw(pen, seconds, finish: finish)
  })

  // One that has only just faded keeps its edges, or the fog would leave nothing to tell it by.
  for (change, amount, emphasis) in outfit {
    if change is :fade {
      faintly(pen, amount * emphasis, () => relic.ghost().draw(pen, seconds))
    }
  }

  for at, (_, _, emphasis) in outfit {
    trim(
      pen,
      solidity,
      emphasis,
      finish,
      tint => draw_trimming(pen, relic, size, outfit, at, seconds, tint),
    )
  }
}

// Draws one of an outfit's changes, if it's something that goes over the relic.
fn draw_trimming(
  pen: Pen,
  relic: Sprite,
  size: F64,
  outfit: Outfit,
  at: Int,
  seconds: F64,
  tint: Finish,
) {
  (change, amount, emphasis) = outfit[at]
  match change {
    :in_front(sprite) => {
      fit = amount * blend(1.0, max(1.0, least_new_trimming / (size * widening(outfit))), emphasis)
      sprite.stand(pen, 0.0, sprite.foot * fit, fit, seconds, finish: tint)
    }
    :underfoot(sprite) => sprite.stand(pen, 0.0, relic.foot, amount, seconds, finish: tint)
    :on_top(sprite) => {
      // Hats go one on top of another, at whichever end is up, since the other may be under water.
      pile = outfit[..at].filter(worn => worn.0 is :on_top(_)).sum(worn => hat_spacing * worn.1)
      turn(pen, relic, -upending(outfit))
      fit = blend(hat_size, max(hat_size, least_new_hat / size), emphasis)
      sprite.stand(pen, relic.crown.0, relic.crown.1 - pile, fit * amount, seconds, finish: tint)
    }
    else => {}
  }
}

// A trimming that's being shown off is in full color, and solid even if its wearer has faded.
fn trim(pen: Pen, solidity: F64, emphasis: F64, wearer: Finish, draw: fn(Finish)) {
  finish = Finish { ..wearer.of_clothes(), grayness: blend(Finish {}.grayness, 0.0, emphasis) }
  faintly(pen, blend(solidity, 1.0, emphasis), () => draw(finish))
}

fn unbitten(amount: F64) -> Text {
  radius = (15.0 * amount).to_int_clamped(1, 15)
  "M-400-400H400V400H-400Z"
    + dots(2 * radius, [(72, -36), (-76, 50), (84, 26)])
    + dots(radius + radius / 4, [(-24, -14), (18, 30), (-20, 70), (16, -50), (-62, -24), (44, 74)])
}

test "every mark changes the picture, each in its own way" {
  for mark in Mark.all {
    expect not changes(mark).is_empty()
    expect Mark.all.count(other => changes(other) == changes(mark)) == 1
  }
}
