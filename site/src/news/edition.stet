// Writes the front page for a moment in the city's history. It never names a word before the sign
// does.
import time
import ../rules/annals { Annals, depends_on_the_past }
import ../rules/chronicle { Issue }
import ../rules/encounters { encounter }
import ../rules/files { Line }
import ../rules/reports { steamers }
import ../rules/statues { Statue }
import ../rules/timetable { Instant }
import ../rules/traces { Touch, Trace, nights_standing }
import ../rules/words { Mark, Word }
import ./flood { Flood }
import ./prose { capitalized, series }
import ./stories { relics, story, wording }

const dusk_headlines: List<Text> = [
  "Hotel Sign Flickers; No Cause for Concern",
  "Sign Has Been Repaired, Management Says",
  "Quiet Night Expected",
  "Electrician Is Confident This Time",
  "Citizens Asked Not to Read the Sign",
  "All Letters Present at Time of Going to Press",
  "Worst Is Over, Says Same Official",
]

const first_date = time.Date.parse("1931-10-01") else panic("that's a date")

const months =
  "January February March April May June July August September October November December"

// Something that's still standing, with what has been done to it.
pub data Listing { key night: Int, word: Word, name: Text, state: Text, stay: Text }

pub data Edition { headline: Text, caption: Text, paragraphs: List<Text>, listings: List<Listing> }

pub fn Edition.new(annals: Annals, now: Instant) -> Edition {
  issues = annals.issues
  standing = traces.standing(issues, now)
  listings = standing.reversed().map(trace => listing(trace, now.night))
  if not now.is_spelled() {
    return Edition {
      headline: dusk_headlines[now.night % dusk_headlines.size],
      caption: "Dusk over the harbor. The sign is beginning to stutter.",
      paragraphs: [
        "The hotel’s sign was lit at the usual hour. Some of its letters appear to be failing, and a small crowd has gathered on the promenade to see which.",
      ],
      listings,
    }
  }

  word = issues[now.night].word
  water = Flood(issues[..=now.night])
  report = water.truthful(story(word).report)
  aftermath = news_of(standing, now.night, water)
  var paragraphs: List<Text> = ["Tonight the sign said {word.text}. {report}"]
  if not aftermath.is_empty() { paragraphs.push(aftermath) }
  if annals.promenade(now).call?.statue is some(statue) {
    paragraphs.push(
      "{word.text} also called on the statue of the {story(statue.word).relic}, and {wording(word.mark).call}."
    )
  }

  if nights_left(standing[0], now.night) == 0 {
    paragraphs.push("Public Works will remove the {story(standing[0].word).relic} by morning.")
  }

  Edition {
    headline: headline(issues, now.night),
    caption: "The city from the promenade, with the sign reading {word.text}.",
    paragraphs,
    listings,
  }
}

// So no word is given away early, and no back issue is changed by what came after it.
pub proof fn reports_only_what_was_spelled(one: Annals, other: Annals, now: Instant) {
  require now.night < one.issues.size and now.night < other.issues.size
  require one.issues[..now.nights_spelled()] == other.issues[..now.nights_spelled()]
  claim if Edition(one, now) returns page {
    if Edition(other, now) returns other_page { page == other_page }
  }

  depends_on_the_past(one, other, now)
  prove identical(traces.standing(one.issues, now), traces.standing(other.issues, now))
}

// A word that keeps coming back takes its two headlines in turn.
pub fn headline(issues: [Issue], night: Int) -> Text {
  word = issues[night].word
  visits = issues[..night].count(issue => issue.word == word)
  if visits % 2 == 0 { story(word).headline } else { story(word).sequel }
}

pub fn dateline(night: Int) -> Text {
  date = first_date.plus_days(night) else panic("nobody has watched for that long")
  "{months.words().list()[date.month - 1]} {date.day}, {date.year}"
}

// Some relics that one word left, and that tonight marks.
data Group { word: Word, count: Int }

fn Group.name(self) -> Text { relics(@word, @count) }

// Says what this night does to the older relics. Encounters come first.
fn news_of(standing: [Trace], night: Int, water: Flood) -> Text {
  tonight = standing[standing.size - 1].word
  groups = marked_on(night, standing)
  others = groups.filter(group => encounter(tonight, group.word) is none)
  (encounter_news(tonight, groups, water) + usual_news(tonight.mark, others)).join(" ")
}

// The group that has the newest relic comes first.
fn marked_on(night: Int, standing: [Trace]) -> List<Group> {
  var counts = Map<Word, Int>()
  for trace in reverse standing {
    if trace.touches.any(it => it.night == night) { counts.get_or_insert(trace.word, 0) += 1 }
  }

  counts.map((word, count) => Group { word, count })
}

// Two groups can have the same report, and then it's printed once.
fn encounter_news(tonight: Word, groups: [Group], water: Flood) -> List<Text> {
  reports = groups.filter_map(group => {
    water.truthful((try encounter(tonight, group.word)).report).replace(steamers, group.name())
  })

  Set.of(reports).keys()
}

// The first group is told of in full, and the rest share a sentence.
fn usual_news(mark: Mark, groups: [Group]) -> List<Text> {
  first = groups.first() else return []
  news = if first.count == 1 { wording(mark).news } else { wording(mark).news_of_several }
  opening = "{capitalized(first.name())} {news}."
  rest = groups[1..].map(group => group.name())
  if rest.is_empty() { [opening] } else { [opening, "The same goes for {series(rest, "and")}."] }
}

fn nights_left(trace: Trace, night: Int) -> Int { trace.night + nights_standing - 1 - night }

fn listing(trace: Trace, night: Int) -> Listing {
  left = nights_left(trace, night)
  Listing {
    night: trace.night,
    word: trace.word,
    name: "The {story(trace.word).relic}",
    state: state_of(trace.touches),
    stay: if left == 0 { "goes at dawn" } else { left.with_noun("more night", "more nights") },
  }
}

pub fn statue_caption(statue: Statue) -> Text {
  "The statue of the {story(statue.word).relic}: {state_of(statue.marks)}."
}

// Says what a line of a word's file records.
pub fn line_text(word: Word, line: Line) -> Text {
  var sentences = List<Text>()
  if line.by == word { sentences.push("The sign said {word.text}.") }
  if line.on_relic is some(mark) {
    which = if line.by == word { "an earlier" } else { "the" }
    sentences.push("{line.by.text} marked {which} {story(word).relic}: {wording(mark).state}.")
  }

  if line.on_statue is some(mark) {
    sentences.push("{line.by.text} called on the statue: {wording(mark).state}.")
  }

  sentences.join(" ")
}

fn state_of(touches: [Touch]) -> Text {
  states = touches.map(touch => wording(touch.mark).state)
  if states.is_empty() { "as it came" } else { states.join(", ") }
}
