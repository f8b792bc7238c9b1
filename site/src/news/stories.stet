// What the paper has to say about each word and each mark.
import ../rules/reports { Proviso, Report, only_if }
import ../rules/words { Mark, Word }

// `relic` names what's left behind, and `sequel` is the headline when the word comes back.
pub data Story { relic: Text, headline: Text, sequel: Text, report: Report }

fn told(relic: Str, headline: Str, sequel: Str, text: Str, proviso: Proviso? = none) -> Story {
  Story { relic, headline, sequel, report: Report { text, proviso } }
}

const crosstown =
  "An ocean steamer is now serving the crosstown route, and is reported to be on time."

pub table story(word: Word) -> Story {
  :rain   => told("cloud", "Rain Follows Sign; Coincidence, Says Mayor", "Rain Again, Which Proves Nothing", "It began to rain shortly afterward. The Weather Bureau points out that it has often rained before, though seldom from one cloud, parked.")
  :moon   => told("moon", "Moon Somewhat Closer Than Usual", "Moon Is Back; Towers Asked to Breathe In", "The moon has settled between two office towers and cannot be shifted. Tenants of the upper floors are asked not to touch it.")
  :tide   => told("steamer", "Avenues Navigable, Officials Stress", "Sea Pays Another Call Downtown", "The tide came in and kept coming. {crosstown}", proviso: only_if(:risen, "The tide was in already. {crosstown}"))
  :gale   => told("pinwheel", "Breeze Noted; Skyline Now in Italics", "Fresh Air Returns in Quantity", "A wind has bent every tall building but the hotel. It appears to come from a pinwheel, which experts say is the wrong way round.")
  :winter => told("snowman", "Winter Arrives All at Once, Saving Time", "Another Winter; Calendar Not to Blame", "The entire season fell between nine and ten o’clock. Nobody admits to building the snowman, who is thirty stories tall.")
  :melt   => told("candle", "Buildings Described as Relaxed", "Architecture Softens Its Position", "A candle was lit downtown, and the towers have gone soft. Elevators are running, as are the walls.")
  :gold   => told("crown", "City Turns to Gold; Rents Unaffected, Nearly", "More Gold; Public Urged to Bear It", "Every wall in town has been assayed at 24 karats. A crown was also found, and may be claimed at the precinct by anyone it fits.")
  :bloom  => told("flower", "Roofs in Flower; Pollen Count Withheld", "Second Flowering Called Premature", "The rooftops came into blossom without a permit. The largest specimen turns to face the sign, which botanists call rude.")
  :trees  => told("oak", "Parks Department Exceeds Its Target", "Forest Resumes; Follow Marked Trails", "A mature oak wood has come up through the business district. Its rings suggest that it has always been there.")
  :grow   => told("watering can", "City Reports Healthy Growth", "Growth Continues, Chiefly Upward", "The towers were watered at dusk, and have put out several new floors. The new floors came with tenants.")
  :giant  => told("giant", "Tall Visitor Is Here on Business", "Tall Visitor Forgot Something", "A man of some four hundred feet has waded ashore with a briefcase. He says that he is early, and is happy to wait.")
  :moths  => told("moth", "Sign Attracts Some Interest From Moths", "Moths Return for Second Course", "They came for the light, and the smallest is the size of a taxi. Residents in wool are advised to remain indoors.")
  :hats   => told("top hat", "Skyline Dresses for Dinner", "Hats Are Being Worn High Again", "Hats fell steadily all evening, and the buildings have kept them on. Milliners concede that the fit is excellent.")
  :piano  => told("piano", "Buildings Not Dancing, Merely Settling", "Piano Takes an Unrequested Encore", "A grand piano was lowered from nowhere and struck up a foxtrot. Engineers say that the towers are designed to sway, if not in time.")
  :train  => told("locomotive", "Express Arrives at Unscheduled Altitude", "Rooftop Service Now Fairly Regular", "The 9:14 has pulled in on the roof of a savings bank. The railroad regrets the absence of track, and of a way down.")
  :tea    => told("teapot", "Situation Calls for Tea; Tea Provided", "City Is Offered Another Cup", "A pot holding nine million cups has been set down in the garment district. The Council is in session on the question of milk.")
  :owl    => told("owl", "Owl Is Only Looking, Police Say", "Owl Has Further Questions", "A very large owl has alighted downtown with its staff. It has asked one question, repeatedly, and no one has come forward.")
  :lion   => told("lion", "Lion on Waterfront Has Probably Eaten", "Lion Back; Walk, Do Not Scamper", "A lion three blocks long is lying on the quay while its family takes the air. The zoo has counted its own twice.")
  :eels   => told("eel", "Power Supply Improves for Some Reason", "Eels Renew Their Utility Contract", "Electric eels have entered the harbor, and every lamp in town is on. The switches have been tried.")
  :hand   => told("hand", "Hand Is Not Pointing at Anyone in Particular", "Hand Reappears; Try to Look Busy", "A hand has come down from above, in a good cuff. Several aldermen have resigned as a precaution.")
  :door   => told("door", "Door in Sky Causes Slight Draft", "Someone Has Left the Sky Open Again", "A door stands ajar over the city, with a light on behind it. The Fire Marshal notes that it is not a marked exit.")
  :mail   => told("letter", "Post Office Clears Its Backlog", "Further Correspondence Received", "Every letter that was ever lost has been delivered at once. The largest is addressed to Occupant.")
  :wool   => told("sheep", "City Wrapped Up Warm, Like It or Not", "Sheep Back; Do Not Count Them", "A flock has come down the waterfront behind a ewe the size of the opera house. Whatever stood still has been knitted for.")
  :planet => told("planet", "Planet Is Just Passing Through", "Planet Making a Habit of It", "A ringed planet is hanging over midtown with its moons. The Observatory, which was looking the other way, has no comment.")
  :noon   => told("sun", "Midnight Unusually Bright and Warm", "Noon Falls Late Once More", "The sun came up behind the gasworks at eleven at night, looking pleased. Employers say that lunch may be taken.")
  :dream  => told("bed", "City Asleep; Nothing to Report", "City Has That Dream Again", "Every light went out, and the beds rose gently from the windows. This article was written by a man who is not awake.")
  :broom  => told("broom", "Sweeping Changes Downtown", "Broom Missed a Spot", "A broom is doing the waterfront by itself. The Sanitation Department has filed a grievance.")
  :drain  => told("plug", "Harbor Found to Have a Plug", "Plug Out Again; Nobody Owns Up", "The harbor has dropped three fathoms with a long gurgle. The Port Authority had always wondered about the chain.")
  :twin   => told("pair of cherries", "No Cause for Alarm, No Cause for Alarm", "It Has Happened Again, Again", "Most of the city's buildings now stand beside themselves. Residents should go home to whichever family seems more pleased.")
  :pear   => told("pear", "Pear Blocks Traffic; Is Not Yet Ripe", "Another Pear, Making a Pair", "A pear of eleven thousand tons has landed on the quay. Grocers expect it to be perfect for about ten minutes on Thursday.")
  :whale  => told("whale", "Whale Docks Without Paperwork", "Whale Returns to Its Usual Berth", "A whale has surfaced off Pier Nine and is spouting over the whole town. It has nothing to declare.")
  :fog    => told("lighthouse", "City Believed to Be Still There", "City Mislaid Again", "A fog has come in so thick that it brought its own lighthouse. Our photographer assures us that the view was remarkable.")
  :comet  => told("comet", "Comet Expected to Miss, Mostly", "Comet Is 76 Years Early", "A comet has stopped just short of the roofs, with its young. It is not thought to portend anything further.")
  :kites  => told("kite", "Kites Aloft; No One Holding Them", "Kites Up Again, No Strings Attached", "Kites have risen from the harbor in their hundreds. Police followed one string for a mile, and found another kite.")
  :cat    => told("cat", "Cat Has Chosen the City", "Cat Wishes to Come In Again", "An enormous cat has sat down on the one building that was needed. The Fire Department has declined to fetch it.")
  :fish   => told("fish", "Fish Observed Slightly Above Sea Level", "Air Once More Well Stocked", "A school of herring is passing between the towers at about the twentieth floor. A license is still required.")
  :ants   => told("ant", "Ants Praised for Orderly Conduct", "Ants Back, With a List", "A column of ants is moving along the quay at the size of streetcars, and with better headway. Please do not picnic.")
  :net    => told("net", "City Caught, but Expects to Be Thrown Back", "Net Gain for Someone", "A net has been lowered over the entire municipality. The Mayor urges citizens not to flutter.")
}

// Names some of a word's relics, as in "the moon" or "two moons". A night marks five at the most.
pub fn relics(word: Word, count: Int) -> Text {
  require 1 <= count <= 5

  if count == 1 { return "the {story(word).relic}" }
  "{["two", "three", "four", "five"][count - 2]} {plural(word)}"
}

table plural(word: Word) -> Text {
  :winter        => "snowmen"
  :twin          => "pairs of cherries"
  :wool or :fish => story(word).relic
  else           => "{story(word).relic}s"
}

// `news` follows a relic's name on the night, and `news_of_several` follows "two clouds" or the
// like. `state` describes the relic afterward. `call` is what a caller did to a statue, in other
// words, since a story usually has both that and the news.
pub data Wording { news: Text, news_of_several: Text, state: Text, call: Text }

fn worded(news: Str, news_of_several: Str, state: Str, call: Str) -> Wording {
  Wording { news, news_of_several, state, call }
}

pub table wording(mark: Mark) -> Wording {
  :sheltered   => worded("has been issued an umbrella", "have been issued umbrellas", "under an umbrella", "left its umbrella behind")
  :haloed      => worded("has caught the light, and wears a halo", "have caught the light, and wear halos", "haloed", "awarded it a halo")
  :weedy       => worded("is hung with kelp", "are hung with kelp", "hung with kelp", "left kelp all over it")
  :askew       => worded("has been knocked askew", "have been knocked askew", "askew", "left it somewhat askew")
  :frozen      => worded("has frozen over", "have frozen over", "frozen", "left it frozen stiff")
  :melted      => worded("has begun to run", "have begun to run", "half melted", "stayed until it had half melted")
  :gilded      => worded("is now solid gold", "are now solid gold", "gilded", "had it gilded")
  :flowering   => worded("has come into flower", "have come into flower", "in flower", "brought it flowers, which have taken root")
  :overgrown   => worded("is covered in ivy", "are covered in ivy", "overgrown", "trained ivy up it")
  :swollen     => worded("has ripened to an awkward size", "have ripened to an awkward size", "swollen", "left it badly swollen")
  :upended     => worded("was picked up and put back upside down", "were picked up and put back upside down", "upside down", "stood it on its head")
  :nibbled     => worded("has been partly eaten", "have been partly eaten", "nibbled", "stayed for a nibble")
  :hatted      => worded("is wearing a hat", "are wearing hats", "in a hat", "fitted it with a hat")
  :dancing     => worded("has started to dance", "have started to dance", "dancing", "left it dancing")
  :sooty       => worded("is blotched with soot", "are blotched with soot", "sooty", "tracked soot all over it")
  :steeped     => worded("has been served in a cup", "have been served in cups", "in a teacup", "sat it in a teacup")
  :nested      => worded("has been taken for an egg, and given a nest", "have been taken for eggs, and given nests", "in a nest", "built a nest around it")
  :clawed      => worded("has been used as a scratching post", "have been used as scratching posts", "clawed", "left claw marks")
  :electrified => worded("is live, and should not be touched", "are live, and should not be touched", "electrified", "had it wired for electricity")
  :hoisted     => worded("has been lifted, and left hanging from balloons", "have been lifted, and left hanging from balloons", "on balloons", "sent it up on balloons")
  :tenanted    => worded("has acquired a front door and lodgers", "have acquired front doors and lodgers", "let to lodgers", "let it to lodgers")
  :parceled    => worded("has been tied up for posting", "have been tied up for posting", "parceled", "made a parcel of it")
  :knitted     => worded("has been given a striped sweater", "have been given striped sweaters", "in a sweater", "knitted it a sweater")
  :ringed      => worded("has picked up a ring", "have picked up rings", "ringed", "presented it with a ring")
  :asleep      => worded("has dropped off", "have dropped off", "asleep", "stayed until it fell asleep")
  :shrunken    => worded("is down to half its size", "are down to half their size", "shrunken", "left it rather shrunken")
  :doubled     => worded("has been joined by another just like it", "have been joined by others just like them", "doubled", "left it with a double")
  :faded       => worded("can now be seen through", "can now be seen through", "faded", "left it badly faded")
  :netted      => worded("is tangled in the mesh", "are tangled in the mesh", "netted", "threw a net over it")
}
