// What happens when particular marvels meet, however many nights apart they came.
import ./reports { Proviso, Report, only_if, steamers }
import ./words { Mark, Word }

pub data Encounter { mark: Mark, report: Report }

fn met(mark: Mark, text: Str, proviso: Proviso? = none) -> Encounter? {
  Encounter { mark, report: Report { text, proviso } }
}

pub table encounter(newcomer: Word, resident: Word) -> Encounter? {
  :rain                            | :tide                               => met(:swollen, "The rain has topped up the flood, which did not need it.", proviso: only_if(:risen, "The rain has swollen {steamers}."))
  :rain                            | :trees or :bloom or :pear           => met(:swollen, "The rain has been good for the vegetation. Too good.")
  :rain                            | :wool                               => met(:shrunken, "The sheep has shrunk in the wash.")
  :moon                            | :tide                               => met(:swollen, "With a moon so near, the flood has risen three more floors.", proviso: only_if(:risen, "The pull of the moon has swollen {steamers}."))
  :moon                            | :moths                              => met(:dancing, "The moth has seen the moon, and is beside itself.")
  :tide                            | :moon                               => met(:weedy, "The moon, still wedged, is hung with kelp and reflected in every avenue.")
  :tide                            | :whale or :fish or :eels            => met(:dancing, "The sea life is delighted with the new streets.")
  :gale                            | :fog or :rain                       => met(:shrunken, "Most of the earlier weather has been blown out to sea.")
  :gale                            | :kites                              => met(:dancing, "The kite is having the night of its life.")
  :winter                          | :tide                               => met(:frozen, "The flood has frozen solid. Commuters are skating to work.", proviso: only_if(:in_the_streets, "The cold has frozen {steamers}."))
  :winter                          | :bloom or :trees                    => met(:frozen, "Frost has got the vegetation, as gardeners said it would.")
  :melt or :noon or :tea or :comet | :winter                             => met(:melted, "The warmth has cleared the roofs, and the snowman is not himself.")
  :noon                            | :moon                               => met(:faded, "The moon has gone pale at being seen in daylight.")
  :noon                            | :owl                                => met(:asleep, "The owl took one look at the sun and went to bed.")
  :noon                            | :fog                                => met(:shrunken, "The sun has dried up most of the damp.")
  :noon                            | :tide                               => met(:shrunken, "The sun has dried up most of the damp.", proviso: only_if(:fallen, "The heat has shrunk {steamers}."))
  :gold                            | :tide                               => met(:gilded, "The flood has turned to gold. The banks describe themselves as liquid.", proviso: only_if(:in_the_streets, "Somebody has gilded {steamers}."))
  :tea                             | :tide                               => met(:steeped, "The flood has been left to steep, and is now a decent Assam.", proviso: only_if(:in_the_streets, "There was nothing to put in the teacups but {steamers}."))
  :drain                           | :tide                               => met(:shrunken, "The flood has gone down the plughole, counterclockwise.", proviso: only_if(:fallen, "The suction has shrunk {steamers}."))
  :broom                           | :winter or :mail or :bloom or :ants => met(:shrunken, "Much of the recent mess has been swept under the harbor.")
  :grow                            | :trees or :bloom or :pear           => met(:swollen, "The vegetation was watered too, against advice.")
  :grow                            | :giant                              => met(:swollen, "The giant has had a growth spurt.")
  :moths                           | :wool or :hats or :giant            => met(:nibbled, "The moths have found the woolens.")
  :ants                            | :pear or :tea                       => met(:nibbled, "The ants have located the refreshments.")
  :ants or :moths                  | :moon                               => met(:nibbled, "The moon has been sampled, and is not cheese.")
  :cat or :owl or :whale           | :fish                               => met(:nibbled, "Part of the fish is missing. There is one suspect.")
  :cat                             | :tea or :piano                      => met(:upended, "The cat looked the Mayor in the eye and pushed something over.")
  :lion                            | :wool                               => met(:asleep, "The lion has lain down with the lamb. Clergy are cautious.")
  :net                             | :fish or :whale or :eels or :moon   => met(:netted, "The net has made a catch well over the legal size.")
  :hand                            | :piano                              => met(:dancing, "The hand has found the piano, and knows one tune.")
  :hand                            | :hats                               => met(:hoisted, "The hand has raised the hat. The city nodded back.")
  :owl                             | :trees                              => met(:nested, "The owl has taken a long lease on the oak.")
  :twin                            | :moon                               => met(:doubled, "There are two moons. The almanac is being revised.")
  :eels                            | :tide                               => met(:electrified, "The eels have got into the flood. Rubber boots are advised.", proviso: only_if(:in_the_streets, "The eels have electrified {steamers}."))
  _                                | _                                   => none
}
