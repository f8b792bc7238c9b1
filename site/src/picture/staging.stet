// What each word leaves in the city, where it stands, and how it gets there.
import ../art/creatures
import ../art/nature
import ../art/objects
import ../art/sprite { Sprite }
import ../rules/words { Word }

// These run from the back of the picture to the front. `size` is that of a relic on its first
// night.
pub table Perch | size: F64 {
  wedged        | 1.6
  sky           | 1.45
  roof          | 1.35
  street        | 1.85
  harbor        | 1.7
}

pub type Entrance = descends | sprouts | crosses | surfaces

// `reach` is the farthest that the relic gets from its middle at size 1, however it sways.
pub data Staging { relic: Sprite, perch: Perch, entrance: Entrance, reach: F64 }

fn staged(relic: Sprite, perch: Perch, entrance: Entrance, reach: F64) -> Staging {
  Staging { relic, perch, entrance, reach }
}

pub table staging(word: Word) -> Staging {
  :rain   => staged(nature.cloud, :sky, :crosses, 106.0)
  :moon   => staged(nature.moon, :wedged, :descends, 102.0)
  :tide   => staged(objects.steamer, :harbor, :crosses, 116.0)
  :gale   => staged(nature.pinwheel, :roof, :crosses, 84.0)
  :winter => staged(nature.snowman, :street, :sprouts, 104.0)
  :melt   => staged(objects.candle, :roof, :sprouts, 90.0)
  :gold   => staged(objects.crown, :roof, :descends, 106.0)
  :bloom  => staged(nature.flower, :roof, :sprouts, 78.0)
  :trees  => staged(nature.oak, :street, :sprouts, 98.0)
  :grow   => staged(objects.watering_can, :sky, :crosses, 120.0)
  :giant  => staged(creatures.giant, :street, :surfaces, 62.0)
  :moths  => staged(creatures.moth, :sky, :crosses, 120.0)
  :hats   => staged(objects.top_hat, :roof, :descends, 102.0)
  :piano  => staged(objects.piano, :roof, :descends, 102.0)
  :train  => staged(objects.locomotive, :roof, :crosses, 116.0)
  :tea    => staged(objects.teapot, :roof, :descends, 116.0)
  :owl    => staged(creatures.owl, :roof, :descends, 68.0)
  :lion   => staged(creatures.lion, :street, :crosses, 130.0)
  :eels   => staged(creatures.eel, :harbor, :surfaces, 112.0)
  :hand   => staged(creatures.hand, :sky, :descends, 84.0)
  :door   => staged(objects.door, :sky, :sprouts, 72.0)
  :mail   => staged(objects.envelope, :roof, :descends, 98.0)
  :wool   => staged(creatures.sheep, :street, :crosses, 114.0)
  :planet => staged(nature.planet, :sky, :descends, 128.0)
  :noon   => staged(nature.sun, :wedged, :surfaces, 106.0)
  :dream  => staged(objects.bed, :sky, :crosses, 106.0)
  :broom  => staged(objects.broom, :street, :crosses, 84.0)
  :drain  => staged(objects.plug, :harbor, :surfaces, 92.0)
  :twin   => staged(objects.cherries, :roof, :sprouts, 94.0)
  :pear   => staged(nature.pear, :street, :descends, 70.0)
  :whale  => staged(creatures.whale, :harbor, :surfaces, 120.0)
  :fog    => staged(objects.lighthouse, :street, :surfaces, 114.0)
  :comet  => staged(nature.comet, :sky, :crosses, 128.0)
  :kites  => staged(objects.kite, :sky, :surfaces, 62.0)
  :cat    => staged(creatures.cat, :roof, :descends, 108.0)
  :fish   => staged(creatures.fish, :sky, :crosses, 120.0)
  :ants   => staged(creatures.ant, :street, :crosses, 116.0)
  :net    => staged(objects.net, :sky, :crosses, 108.0)
}

pub fn is_wedged(word: Word) -> Bool { staging(word).perch == :wedged }

test "no two words leave the same relic" {
  for word in Word.all {
    expect Word.all.count(other => staging(other).relic == staging(word).relic) == 1
  }
}
