// What each word leaves in the city, where it stands, and how it gets there.
import ../art/creatures
import ../art/nature
import ../art/objects
import ../art/sprite { Sprite }
import ../rules/words { Word }

// These run from the back of the picture to the front. `size` is that of a relic on its first
// night.
pub table Perch | size: F64 {
  wedged        | 1.6
  sky           | 1.45
  roof          | 1.35
  street        | 1.85
  harbor        | 1.7
}

pub type Entrance = descends | sprouts | crosses | surfaces

pub data Staging { relic: Sprite, perch: Perch, entrance: Entrance }

fn staged(relic: Sprite, perch: Perch, entrance: Entrance) -> Staging {
  Staging { relic, perch, entrance }
}

pub table staging(word: Word) -> Staging {
  :rain   => staged(nature.cloud, :sky, :crosses)
  :moon   => staged(nature.moon, :wedged, :descends)
  :tide   => staged(objects.steamer, :harbor, :crosses)
  :gale   => staged(nature.pinwheel, :roof, :crosses)
  :winter => staged(nature.snowman, :street, :sprouts)
  :melt   => staged(objects.candle, :roof, :sprouts)
  :gold   => staged(objects.crown, :roof, :descends)
  :bloom  => staged(nature.flower, :roof, :sprouts)
  :trees  => staged(nature.oak, :street, :sprouts)
  :grow   => staged(objects.watering_can, :sky, :crosses)
  :giant  => staged(creatures.giant, :street, :surfaces)
  :moths  => staged(creatures.moth, :sky, :crosses)
  :hats   => staged(objects.top_hat, :roof, :descends)
  :piano  => staged(objects.piano, :roof, :descends)
  :train  => staged(objects.locomotive, :roof, :crosses)
  :tea    => staged(objects.teapot, :roof, :descends)
  :owl    => staged(creatures.owl, :roof, :descends)
  :lion   => staged(creatures.lion, :street, :crosses)
  :eels   => staged(creatures.eel, :harbor, :surfaces)
  :hand   => staged(creatures.hand, :sky, :descends)
  :door   => staged(objects.door, :sky, :sprouts)
  :mail   => staged(objects.envelope, :roof, :descends)
  :wool   => staged(creatures.sheep, :street, :crosses)
  :planet => staged(nature.planet, :sky, :descends)
  :noon   => staged(nature.sun, :wedged, :surfaces)
  :dream  => staged(objects.bed, :sky, :crosses)
  :broom  => staged(objects.broom, :street, :crosses)
  :drain  => staged(objects.plug, :harbor, :surfaces)
  :twin   => staged(objects.cherries, :roof, :sprouts)
  :pear   => staged(nature.pear, :street, :descends)
  :whale  => staged(creatures.whale, :harbor, :surfaces)
  :fog    => staged(objects.lighthouse, :street, :surfaces)
  :comet  => staged(nature.comet, :sky, :crosses)
  :kites  => staged(objects.kite, :sky, :surfaces)
  :cat    => staged(creatures.cat, :roof, :descends)
  :fish   => staged(creatures.fish, :sky, :crosses)
  :ants   => staged(creatures.ant, :street, :crosses)
  :net    => staged(objects.net, :sky, :crosses)
}

pub fn is_wedged(word: Word) -> Bool { staging(word).perch == :wedged }

test "no two words leave the same relic" {
  for word in Word.all {
    expect Word.all.count(other => staging(other).relic == staging(word).relic) == 1
  }
}
