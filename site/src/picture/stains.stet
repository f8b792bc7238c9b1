// The water's color. Three of the marks that a steamer can get also stain its flood.
import ../rules/traces { Trace }
import ../rules/wear { amount_made, departure, lingering }
import ../rules/words { Mark }
import ./paint { Color, color, gold, ice }
import ./scene { Scene }

const sea = color(0.2, 0.27, 0.33)
const assam = color(0.7, 0.42, 0.2)

// Each is laid over those before it. One that `clears_others` has the water to itself on its own
// night, while the steamer is prominent. Ice has no need to, since it's on top.
pub table Stain | mark: Mark | color: Color | opacity: F64 | clears_others: Bool {
  gilding       | :gilded    | gold         | 0.5          | true
  tea           | :steeped   | assam        | 0.55         | true
  frost         | :frozen    | ice          | 0.6          | false
}

// The colors to wash the water with, from the bottom up, each with its opacity.
pub fn washes(scene: Scene) -> List<(Color, F64)> {
  paleness = 0.14 * lingering(scene.now, scene.traces, :tide)
  [(sea, 0.3), (ice, paleness)].list() + Stain.all.map(stain => {
    (stain.color, stain.opacity * stain.amount(scene) * (1.0 - stain.clearing(scene)))
  })
}

// How far the water has taken it on, from 0 to 1.
pub fn Stain.amount(self, scene: Scene) -> F64 {
  var most = 0.0
  for trace in scene.traces {
    if trace.word == :tide { most = max(most, @amount_in(scene, trace)) }
  }

  most
}

// It stays in a flood until that's melted, drained or cleared away.
fn Stain.amount_in(self, scene: Scene, flood: Trace) -> F64 {
  var amount = 0.0
  for touch in flood.touches {
    if touch.mark == @mark { amount = amount_made(scene.now, touch) }
    if touch.mark is :melted | :shrunken { amount *= 1.0 - amount_made(scene.now, touch) }
  }

  amount * (1.0 - departure(scene.now, flood))
}

// How far it has let up for another stain, which tonight has made.
fn Stain.clearing(self, scene: Scene) -> F64 {
  for trace in scene.traces {
    touch = trace.touches.last() else continue
    if trace.word != :tide or touch.night != scene.now.night or touch.mark == @mark { continue }
    if Stain.all.any(other => other.mark == touch.mark and other.clears_others) {
      return amount_made(scene.now, touch) * scene.prominence(trace)
    }
  }

  0.0
}
