// Which relic is in front of which. The camera draws three planes, and each plane in three passes.
import ../rules/traces { Trace }
import ../rules/wear { arrival }
import ./motion { dissolve }
import ./paint { Pen, faintly }
import ./poses { are_next_door, casting_off }
import ./promenade { unveiling }
import ./relics
import ./scene { Scene }
import ./staging { Perch, staging }

// These run from back to front. The water reflects the first two.
pub type Plane = behind_towers | city | water

// So do these, on each plane. A relic dissolves from the first pass to the second as it becomes
// prominent. The third draws its new umbrella, nest or the like once more, over all its neighbors.
type Pass = ordinary | prominent | new_trimmings

// The planes that a pass draws a relic on, until it leaves. The sun and the moon stay wedged when
// they're prominent, and only their trimmings come out in front of the towers. One that's
// overshadowed comes in front of the water too, and stays in the city so as to be reflected.
table homes(pass: Pass, perch: Perch, is_overshadowed: Bool) -> List<Plane> {
  :ordinary or :prominent      | :wedged | _    => [:behind_towers]
  :prominent or :new_trimmings | :roof   | true => [:city, :water]
  _                            | :harbor | _    => [:water]
  _                            | _       | _    => [:city]
}

// A newer relic in the harbor is tall enough to hide one on the roof next door.
fn is_overshadowed(scene: Scene, trace: Trace) -> Bool {
  scene.traces.any(other => {
    other.night > trace.night and are_next_door(trace, other) and perch_of(other) == :harbor
  })
}

fn perch_of(trace: Trace) -> Perch { staging(trace.word).perch }

// One drawing of a relic, or of its new trimmings.
data Appearance { trace: Trace, pass: Pass, opacity: F64 }

pub fn draw_plane(pen: Pen, scene: Scene, plane: Plane) {
  for it in back_to_front(scene, plane) {
    faintly(pen, it.opacity, () => match it.pass {
      :ordinary => relics.draw_behind_scaffold(pen, scene, it.trace)
      :prominent => relics.draw_before_scaffold(pen, scene, it.trace)
      :new_trimmings => relics.draw_new_trimmings(pen, scene, it.trace)
    })
  }
}

fn back_to_front(scene: Scene, plane: Plane) -> List<Appearance> {
  ordinary = appearances(scene, plane, :ordinary).sorted_by(it => Int(perch_of(it.trace)))

  // The oldest are the smallest, so they go in the front row.
  prominent = appearances(scene, plane, :prominent).reversed()

  // The widest go first, as two can fall in the same place. A hat takes its chances in the crowd.
  trimmings = appearances(scene, plane, :new_trimmings)
    .filter(it => it.trace.touches.last()?.mark != :hatted)
    .sorted_by(it => -relics.topper_width(scene, it.trace))
  ordinary + prominent + trimmings
}

// Lists what one pass can show on a plane, oldest first.
fn appearances(scene: Scene, plane: Plane, pass: Pass) -> List<Appearance> {
  var seen = List<Appearance>()
  for trace in scene.traces {
    solidity = solidity_in(pass, scene.prominence(trace))
    if solidity == 0.0 { continue }
    opacity = presence(scene, trace, plane, pass) * solidity
    if opacity > 0.0 { seen.push(Appearance { trace, pass, opacity }) }
  }

  seen
}

fn solidity_in(pass: Pass, prominence: F64) -> F64 {
  match pass {
    :ordinary => dissolve(1.0 - prominence)
    :prominent => dissolve(prominence)
    :new_trimmings => prominence
  }
}

// How much of a relic is on a plane. One that's leaving comes to the front, on its way over the
// water, and then gives way to its statue.
fn presence(scene: Scene, trace: Trace, plane: Plane, pass: Pass) -> F64 {
  if arrival(scene.now, trace) == 0.0 { return 0.0 }
  is_home = homes(pass, perch_of(trace), is_overshadowed(scene, trace)).has(plane)
  at_home = if is_home { 1.0 - casting_off(scene, trace) } else { 0.0 }
  under_way = if plane == :water { casting_off(scene, trace) } else { 0.0 }
  dissolve(at_home + under_way) * dissolve(1.0 - unveiling(scene, trace))
}
