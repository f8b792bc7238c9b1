// What a marvel leaves on the roofs. The city clears them one by one.
import ../art/creatures
import ../art/nature
import ../art/objects
import ../art/sprite { Sprite }
import ../art/trimmings
import ../rules/easing { ramp }
import ../rules/wear { strength }
import ../rules/words { Word }
import ./motion { scatter }
import ./scene { Scene }
import ./skyline { Tower }

// `size` is 1 for something as wide as the roof.
pub data Litter { sprite: Sprite, size: F64 }

// A word's litter, and the share of the roofs that get it.
table scattered(word: Word) -> (Sprite, F64)? {
  :winter => (trimmings.snowdrift, 1.3)
  :hats   => (objects.top_hat, 1.0)
  :trees  => (nature.oak, 1.0)
  :bloom  => (nature.flower, 0.7)
  :rain   => (trimmings.umbrella, 0.3)
  :mail   => (objects.envelope, 0.3)
  :tea    => (trimmings.teacup, 0.6)
  :owl    => (creatures.owl, 0.4)
  :cat    => (creatures.cat, 0.4)
  :pear   => (nature.pear, 0.3)
  :wool   => (creatures.sheep, 0.3)
  :ants   => (creatures.ant, 0.4)
  :melt   => (objects.candle, 0.5)
  else    => none
}

// A roof has room for one thing, and the newest marvel has first choice.
pub fn litter_on(scene: Scene, tower: Tower) -> Litter? {
  if tower.row is not :tall | :waterfront { return none }
  for trace in reverse scene.traces {
    (sprite, share) = scattered(trace.word) else continue
    turn = scatter(tower.id, trace.night)
    size = ramp(share * strength(scene.now, trace).powi(2), turn, turn + 0.05)
    if size > 0.0 { return Litter { sprite, size } }
  }

  none
}
