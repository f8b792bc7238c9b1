// What the marvels do to the city as a whole, and how it recovers.
import ../rules/easing { blend }
import ../rules/timetable { marvel_begins, morning_begins, night_length }
import ../rules/wear { arrival, flood_depth, lingering, strength }
import ./motion { quay_y, scatter, wave }
import ./poses
import ./scene { Scene }
import ./skyline { Tower, lot_x }
import ./staging { is_wedged }

// How hard tonight's marvel is blowing, from 0 to 1. It's over by dawn.
pub fn fury(scene: Scene) -> F64 {
  scene.now.progress(marvel_begins, marvel_begins + 2000)
    - scene.now.progress(morning_begins, night_length)
}

pub fn water_level(scene: Scene) -> F64 { quay_y - flood_depth(scene.now, scene.traces) }

// Runs from 0 to 1. NOON's light is the first of all effects to wear off.
pub fn daylight(scene: Scene) -> F64 {
  max(1.0 - scene.darkness(), min(lingering(scene.now, scene.traces, :noon), 1.0).powi(6))
}

// The share of the windows that are lit. From 1 up, it's all of them.
pub fn share_lit(scene: Scene) -> F64 {
  awake = 1.0 - min(lingering(scene.now, scene.traces, :dream), 1.0)
  usual = (0.42 - 0.32 * daylight(scene) + 0.6 * lingering(scene.now, scene.traces, :eels)) * awake

  // Until their first morning, the eels outdo both sleep and daylight.
  eels = scene.traces.first_where(it => it.word == :eels and it.night == scene.now.night)
    else return usual
  max(usual, arrival(scene.now, eels) - scene.now.progress(morning_begins, night_length))
}

// The hotel has the sign to hold up, and the lots have the relics, so those keep their shapes.
pub fn warped(scene: Scene, tower: Tower) -> Tower {
  if tower.row is :hotel | :lot { return tower }
  now = scene.now
  standing = scene.traces
  quirk = scatter(tower.id, 21)
  melt = min(lingering(now, standing, :melt), 1.0)
  beat = lingering(now, standing, :piano) * wave(scene.seconds * 0.6 + F64(tower.id % 2) * 0.5)
  stretch = 1.0 + (0.2 + 0.3 * quirk) * (lingering(now, standing, :grow) - melt) + 0.08 * beat
  lean = melt * (quirk - 0.5) * 0.9
    - lingering(now, standing, :gale) * (0.2 + 0.04 * wave(scene.seconds * 0.4 + quirk))
    + shouldered_aside(scene, tower)
  Tower {
    ..tower,
    height: tower.height * stretch,
    width: tower.width * (1.0 + 0.2 * melt),
    lean: giving_way(scene, tower, lean),
  }
}

// Whatever else has bent it, a tower leans just enough to hold the rim of a wedged relic that's
// prominent. One that has the moon on one side and the sun on the other splits the difference.
fn giving_way(scene: Scene, tower: Tower, lean: F64) -> F64 {
  var away = 0.0, need = 0.0
  for trace in scene.traces {
    gap = tower.x - lot_x(trace.night)
    if not is_wedged(trace.word) or tower.row != :tall or gap.abs() >= 160.0 { continue }

    // The relic's middle is about 200 above the quay, and a twinned tower is twice as wide.
    room = gap.abs() - (1.0 + lingering(scene.now, scene.traces, :twin)) * tower.width / 2.0
    away += gap.sign() * min((80.0 * poses.at_rest(scene, trace).size - room) / 200.0, 0.25)
    need = max(need, scene.prominence(trace))
  }

  blend(lean, away, need)
}

// The moon is a tight fit.
fn shouldered_aside(scene: Scene, tower: Tower) -> F64 {
  var lean = 0.0
  for trace in scene.traces {
    gap = tower.x - lot_x(trace.night)
    if trace.word == :moon and tower.row == :tall and gap.abs() < 160.0 {
      lean += 0.22 * gap.sign() * strength(scene.now, trace)
    }
  }

  lean
}
