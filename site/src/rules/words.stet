// The words that can be staged, and what each one does to the things that it finds in the city.
import json { Json }

pub type Mark =
  | sheltered
  | haloed
  | weedy
  | askew
  | frozen
  | melted
  | gilded
  | flowering
  | overgrown
  | swollen
  | upended
  | nibbled
  | hatted
  | dancing
  | sooty
  | steeped
  | nested
  | clawed
  | electrified
  | hoisted
  | tenanted
  | parceled
  | knitted
  | ringed
  | asleep
  | shrunken
  | doubled
  | faded
  | netted

// A widespread word marks everything that's standing. Any other marks what last night left, and
// whatever it has an encounter with.
pub table Word | text: Str | mark: Mark   | is_widespread: Bool {
  rain         | "RAIN"    | :sheltered   | true
  moon         | "MOON"    | :haloed      | false
  tide         | "TIDE"    | :weedy       | false
  gale         | "GALE"    | :askew       | true
  winter       | "WINTER"  | :frozen      | true
  melt         | "MELT"    | :melted      | true
  gold         | "GOLD"    | :gilded      | true
  bloom        | "BLOOM"   | :flowering   | true
  trees        | "TREES"   | :overgrown   | false
  grow         | "GROW"    | :swollen     | false
  giant        | "GIANT"   | :upended     | false
  moths        | "MOTHS"   | :nibbled     | false
  hats         | "HATS"    | :hatted      | true
  piano        | "PIANO"   | :dancing     | true
  train        | "TRAIN"   | :sooty       | false
  tea          | "TEA"     | :steeped     | false
  owl          | "OWL"     | :nested      | false
  lion         | "LION"    | :clawed      | false
  eels         | "EELS"    | :electrified | false
  hand         | "HAND"    | :hoisted     | false
  door         | "DOOR"    | :tenanted    | false
  mail         | "MAIL"    | :parceled    | false
  wool         | "WOOL"    | :knitted     | true
  planet       | "PLANET"  | :ringed      | false
  noon         | "NOON"    | :haloed      | false
  dream        | "DREAM"   | :asleep      | true
  broom        | "BROOM"   | :askew       | false
  drain        | "DRAIN"   | :shrunken    | false
  twin         | "TWIN"    | :doubled     | false
  pear         | "PEAR"    | :swollen     | false
  whale        | "WHALE"   | :sheltered   | false
  fog          | "FOG"     | :faded       | true
  comet        | "COMET"   | :sooty       | false
  kites        | "KITES"   | :hoisted     | false
  cat          | "CAT"     | :upended     | false
  fish         | "FISH"    | :nibbled     | false
  ants         | "ANTS"    | :nibbled     | false
  net          | "NET"     | :netted      | false
}

pub Word is Json

expect Word.all.all(word => word.text == word.name.upper_ascii())
