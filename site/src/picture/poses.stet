// Where a relic is at each moment: it arrives, dwindles night by night, and leaves for its plinth.
import ../rules/easing { blend, ramp }
import ../rules/statues
import ../rules/traces { Trace, nights_standing }
import ../rules/wear { age, arrival, departure }
import ./aftermath { water_level }
import ./motion { frame_width, quay_y, wave }
import ./promenade { plinth_x, plinth_y, statue_size }
import ./scene { Scene }
import ./skyline { lot_roof_y, lot_x }
import ./staging { Entrance, is_wedged, staging }

// By its last night, a relic is down to this share of its first size.
const dwindled = 0.55

// Lots that are this close have only a tower between them.
const next_door = 170.0

const frame_margin = 6.0

// `x` and `y` are the middle of its foot.
pub data Pose { x: F64, y: F64, size: F64 }

fn Pose.toward(self, other: Pose, amount: F64) -> Pose {
  Pose {
    x: blend(@x, other.x, amount),
    y: blend(@y, other.y, amount),
    size: blend(@size, other.size, amount),
  }
}

pub fn pose(scene: Scene, trace: Trace) -> Pose {
  settled = at_rest(scene, trace)
  plinth = statues.plinth_for(scene.promenade.at_dusk, trace.word)
  on_plinth = Pose { x: plinth_x(plinth), y: plinth_y, size: statue_size }
  in_the_wings(settled, staging(trace.word).entrance)
    .toward(settled, arrival(scene.now, trace))
    .toward(on_plinth, departure(scene.now, trace))
}

// Runs from 0 to 1 over the first moments of a relic's departure.
pub fn casting_off(scene: Scene, trace: Trace) -> F64 {
  ramp(departure(scene.now, trace), 0.0, 0.2)
}

pub fn at_rest(scene: Scene, trace: Trace) -> Pose {
  plan = staging(trace.word)
  wear = ramp(age(scene.now, trace), 0.0, F64(nights_standing - 1))
  (x, size) = in_frame(
    lot_x(trace.night) + sidestep(scene, trace),
    plan.perch.size * blend(1.0, dwindled, wear),
    plan.reach,
  )
  bob = wave(scene.seconds * 0.13 + F64(trace.night) * 0.3)

  // A prominent relic rises clear of the flood, or if it's wedged and small, of the roof in front.
  prominence = scene.prominence(trace)
  y = match plan.perch {
    :wedged => blend(520.0, min(520.0, 380.0 + plan.relic.foot * size), prominence)
    :sky => 305.0 + plan.relic.foot * size + 7.0 * bob
    :roof => lot_roof_y
    :street => blend(quay_y, min(water_level(scene), quay_y), prominence)
    :harbor => min(water_level(scene), quay_y) + 72.0 + 3.0 * bob
  }

  Pose { x, y, size }
}

// Gives the place and size of a relic that may be too wide for an outer lot. It loses what would
// overhang the frame, and its other side stays put, so that it hides no more of its neighbor.
fn in_frame(x: F64, size: F64, reach: F64) -> (F64, F64) {
  overhang = max(reach * size + frame_margin - min(x, frame_width - x), 0.0)
  (x + (frame_width / 2.0 - x).sign() * overhang / 2.0, size - overhang / 2.0 / reach)
}

pub fn are_next_door(one: Trace, other: Trace) -> Bool {
  (lot_x(one.night) - lot_x(other.night)).abs() <= next_door
}

// A prominent relic that's next door to tonight's marvel moves aside, so as not to upstage it. A
// wedged one can't move, so its neighbors make room for it.
fn sidestep(scene: Scene, trace: Trace) -> F64 {
  if is_wedged(trace.word) { return 0.0 }
  var shift = 0.0
  for other in scene.traces {
    gap = lot_x(trace.night) - lot_x(other.night)
    if not are_next_door(trace, other) { continue }
    if other.night == scene.now.night {
      shift += gap.sign() * scene.prominence(trace)
    } else if is_wedged(other.word) {
      shift += gap.sign() * scene.prominence(other)
    }
  }

  45.0 * shift
}

fn in_the_wings(settled: Pose, entrance: Entrance) -> Pose {
  match entrance {
    :descends => Pose { ..settled, y: -40.0 }
    :sprouts => Pose { ..settled, size: 0.0 }
    :crosses => Pose { ..settled, x: frame_width + 130.0 * settled.size }
    :surfaces => Pose { ..settled, y: max(settled.y, quay_y) + 215.0 * settled.size }
  }
}
