// Draws a relic with all that later nights have done to it. Any mark fits any relic.
import browser
import ../art/objects
import ../art/sprite { Finish, Layer, Sprite, dots }
import ../art/trimmings
import ../rules/words { Mark }
import ./motion { blend, wave }
import ./paint { Color, Pen, aside, gold, gray, ice }

type Change =
  | tint(Color)
  | pattern(List<Layer>)
  | behind(Sprite)
  | in_front(Sprite)
  | on_top(Sprite)
  | underfoot(Sprite)
  | stretch(across: F64, up: F64)
  | turn(degrees: F64)
  | upend
  | lift
  | dance
  | fade
  | bite
  | double

table changes(mark: Mark) -> List<Change> {
  :sheltered   => [:on_top(trimmings.umbrella)]
  :haloed      => [:behind(trimmings.halo)]
  :weedy       => [:in_front(trimmings.kelp)]
  :askew       => [:turn(-28.0)]
  :frozen      => [:tint(ice), :on_top(trimmings.icicles)]
  :melted      => [:stretch(1.15, 0.55), :underfoot(trimmings.puddle)]
  :gilded      => [:tint(gold)]
  :flowering   => [:in_front(trimmings.posies)]
  :overgrown   => [:in_front(trimmings.ivy)]
  :swollen     => [:stretch(1.45, 1.3)]
  :upended     => [:upend]
  :nibbled     => [:bite]
  :hatted      => [:on_top(objects.top_hat)]
  :dancing     => [:dance, :on_top(trimmings.tune)]
  :sooty       => [:tint(gray(0.5)), :pattern(trimmings.smudges)]
  :steeped     => [:underfoot(trimmings.teacup)]
  :nested      => [:underfoot(trimmings.nest)]
  :clawed      => [:pattern(trimmings.claw_marks)]
  :electrified => [:in_front(trimmings.sparks)]
  :hoisted     => [:lift, :on_top(trimmings.balloons)]
  :tenanted    => [:in_front(trimmings.lodgings)]
  :parceled    => [:pattern(trimmings.ribbon), :in_front(trimmings.bow)]
  :knitted     => [:pattern(trimmings.stripes)]
  :ringed      => [:behind(trimmings.far_ring), :in_front(trimmings.near_ring)]
  :asleep      => [:on_top(trimmings.nightcap), :in_front(trimmings.snore)]
  :shrunken    => [:stretch(0.5, 0.5)]
  :doubled     => [:double]
  :faded       => [:fade]
  :netted      => [:pattern(trimmings.mesh)]
}

const hat_size = 0.42

// `depth` runs from 0 to 1 while the mark is being made.
pub data Marking { mark: Mark, depth: F64 }

// The changes to make, each with its depth.
type Outfit = List<(Change, F64)>

// Draws the relic with the middle of its foot at the origin.
pub fn draw_marked(pen: Pen, relic: Sprite, markings: [Marking], grayness: F64, seconds: F64) {
  outfit: Outfit = markings
    .filter(marking => marking.depth > 0.0)
    .flat_map(marking => changes(marking.mark).map(change => (change, marking.depth)))
  parting = outfit.first_where(((change, _)) => change is :double)?.1 else 0.0
  sides: List<F64> = if parting > 0.0 { [1.0, -1.0] } else { [0.0] }
  for side in sides {
    aside(pen, () => {
      pen.translate(side * parting * 58.0, -relic.foot)
      for (change, depth) in outfit { strike_pose(pen, relic, change, depth, seconds) }
      for (change, depth) in outfit {
        if change is :turn(degrees) { turn(pen, relic, degrees * depth) }
      }

      turn(pen, relic, upending(outfit))
      draw_dressed(pen, relic, outfit, finish_of(outfit, grayness), seconds)
    })
  }
}

fn strike_pose(pen: Pen, relic: Sprite, change: Change, depth: F64, seconds: F64) {
  pen.translate(0, relic.foot)
  match change {
    :stretch(across, up) => pen.scale(blend(1.0, across, depth), blend(1.0, up, depth))
    :lift => pen.translate(0, depth * (6.0 * wave(seconds * 0.2) - 36.0))
    :dance => {
      pen.translate(0, -14.0 * depth * wave(seconds * 0.6).abs())
      pen.rotate(0.16 * depth * wave(seconds * 0.6))
    }
    :fade => pen.global_alpha = pen.global_alpha * (1.0 - 0.6 * depth)
    else => {}
  }

  pen.translate(0, -relic.foot)
}

// Turns it about its middle, so that upside down it stands on its crown.
fn turn(pen: Pen, relic: Sprite, degrees: F64) {
  middle = (relic.crown.1 + relic.foot) / 2.0
  pen.translate(0, middle)
  pen.rotate(degrees.to_radians())
  pen.translate(0, -middle)
}

// How many degrees it has gone toward being upside down.
fn upending(outfit: Outfit) -> F64 {
  180.0 * (outfit.first_where(((change, _)) => change is :upend)?.1 else 0.0)
}

fn finish_of(outfit: Outfit, grayness: F64) -> Finish {
  var finish = Finish { is_rounded: true, grayness }
  for (change, depth) in outfit {
    if change is :tint(color) {
      finish.tint = if finish.amount > 0.0 { finish.tint.toward(color, depth) } else { color }
      finish.amount = max(finish.amount, 0.8 * depth)
    }

    if change is :pattern(layers) {
      finish.overlay.append(layers.map(layer => layer.thinned(depth)))
    }
  }

  finish
}

fn draw_dressed(pen: Pen, relic: Sprite, outfit: Outfit, finish: Finish, seconds: F64) {
  for (change, depth) in outfit {
    if change is :behind(sprite) { sprite.stand(pen, 0.0, sprite.foot * depth, depth, seconds) }
  }

  aside(pen, () => {
    for (change, depth) in outfit {
      if change is :bite { pen.clip(Path2D(unbitten(depth)), :evenodd) }
    }

    relic.draw(pen, seconds, finish: finish)
  })

  // Hats go one on top of another, at whichever end is up, since the other may be under water.
  var pile_y = relic.crown.1
  for (change, depth) in outfit {
    match change {
      :in_front(sprite) => sprite.stand(pen, 0.0, sprite.foot * depth, depth, seconds)
      :underfoot(sprite) => sprite.stand(pen, 0.0, relic.foot, depth, seconds)
      :on_top(sprite) => {
        aside(pen, () => {
          turn(pen, relic, -upending(outfit))
          sprite.stand(pen, relic.crown.0, pile_y, hat_size * depth, seconds)
        })

        pile_y -= 24.0
      }
      else => {}
    }
  }
}

fn unbitten(depth: F64) -> Text {
  radius = (15.0 * depth).to_int_clamped(1, 15)
  "M-400-400H400V400H-400Z"
    + dots(2 * radius, [(72, -36), (-76, 50), (84, 26)])
    + dots(radius, [(-24, -14), (18, 30), (-20, 70), (16, -50), (-62, -24), (44, 74)])
}

test "every mark changes the picture, each in its own way" {
  for mark in Mark.all {
    expect not changes(mark).is_empty()
    expect Mark.all.count(other => changes(other) == changes(mark)) == 1
  }
}
