// The front page.
import icons { Icon }
import widgets/shortcuts { Command }
import ./archive { BackIssueNotice, LeafButtons }
import ./classifieds { OtherCities, Vocabulary }
import ./closeup { CloseUp }
import ./darkroom { Darkroom }
import ./letters { Forecast, LetterTray }
import ./mishaps { Mishaps, NoMishaps }
import ./morgue { OpenFile }
import ./news/edition { dateline }
import ./newsroom
import ./photograph { Photograph }
import ./rules/chronicle { Chronicle }
import ./rules/library { Library }

with Darkroom = darkroom.Closed {}, Mishaps = NoMishaps {}

// These cover every handler and task. Only the clock and "Next night" add to a history, and only
// the letters' own controls and a file's button choose what's kept.
claim never uses Chronicle.begin_next_night except [newsroom.keep_time, newsroom.next_night]
claim never uses Chronicle.keep except [newsroom.toggle_letter]
claim never uses Chronicle.let_go except [newsroom.toggle_letter, newsroom.let_all_go]
claim never uses Chronicle.ask_for except [newsroom.ask_for]

// A city starts afresh only if it has no saved history, and a saved one is taken up only on
// arriving in its city, or to follow another tab.
claim never uses Chronicle.new except [Library.city]

claim never uses Library.city except [
  newsroom.opening_city,
  newsroom.follow_address,
  newsroom.follow_other_tab,
]

// Everything that's saved goes through one function, which shelves the city that's open.
claim never uses Storage.set except [newsroom.save]

type Shortcut = earlier | later | pause | hurry | next_night | files

const commands: List<Command<Shortcut>> = [
  Command { id: :earlier, label: "Earlier issue", keys: "left" },
  Command { id: :later, label: "Later issue", keys: "right" },
  Command { id: :pause, label: "Pause", keys: "p" },
  Command { id: :hurry, label: "Hurry", keys: "h" },
  Command { id: :next_night, label: "Next night", keys: "n" },
  Command { id: :files, label: "The words’ files", keys: "f" },
]

var listener = shortcuts.Listener()

fn obey(key: KeyEvent) {
  shortcut = @listener.press(key, commands) else return
  if key.repeat and shortcut is not :earlier | :later { return }
  match shortcut {
    :earlier => newsroom.leaf(-1)
    :later => newsroom.leaf(1)
    :pause => newsroom.toggle_pace(:paused)
    :hurry => newsroom.toggle_pace(:hurried)
    :next_night => newsroom.next_night()
    :files => Window.focus_match(".vocabulary button", 0)
  }
}

view Page() {
  <div id="paper" class="paper light" on.keydown={obey(event)}>
    <header class="masthead">
      <p class="ear">"“All the News That’s Fit to Spell”"</p>
      <h1>{newsroom.chronicle.sign.newspaper}</h1>
      <p class="ear">"Tonight’s weather:"<br/>"see sign."</p>
    </header>
    <div class="folio">
      <LeafButtons/>
      <p class="dateline">
        "No. {newsroom.press_time.night + 1} · {dateline(newsroom.press_time.night)}"
      </p>
      <PaceButtons/>
    </div>
    <main>
      <h2 id="headline" class="headline" tabindex="-1" aria-live="polite">
        <span>{newsroom.front_page.headline}</span>
      </h2>
      <div class="spread">
        <div class="picture">
          <Photograph/>
          if newsroom.back_issue is none {
            // The notice grows and shrinks, so it goes below every letter that can be tapped.
            <LetterTray/>
            <Forecast/>
          } else {
            <BackIssueNotice/>
          }
        </div>
        <div class="column">
          <article class="story">
            for paragraph in newsroom.front_page.paragraphs { <p>{paragraph}</p> }
          </article>
          if newsroom.promenade.call is some(call) { <CloseUp statue={call.statue.value}/> }
          // Like any paper, it fills a short column with an advertisement.
          <Advertisement/>
        </div>
        <StillStanding/>
      </div>
    </main>
    <footer class="classifieds">
      <Vocabulary/>
      <OtherCities/>
      <section><h3>"For typists"</h3><shortcuts.Sheet commands={commands}/></section>
    </footer>
    if newsroom.file is some(file) { <OpenFile file={file}/> }
  </div>
}

view PaceButtons() {
  <div class="buttons" role="group" aria-label="The pace of the nights">
    <button aria-pressed={newsroom.pace == :paused} on.click={newsroom.toggle_pace(:paused)}>
      <Icon name={icons.pause}/>"Pause"
    </button>
    <button aria-pressed={newsroom.pace == :hurried} on.click={newsroom.toggle_pace(:hurried)}>
      <Icon name={icons.fast_forward}/>"Hurry"
    </button>
    <button disabled={newsroom.back_issue is not none} on.click={newsroom.next_night()}>
      <Icon name={icons.skip_forward}/>"Next night"
    </button>
  </div>
}

view StillStanding() {
  <section class="standing">
    <h3>"Still with us"</h3>
    if newsroom.front_page.listings.is_empty() { <p>"Nothing unusual, so far."</p> }
    <ul class="listings">
      for listing in newsroom.front_page.listings {
        <li>
          <button class="plain" on.click={newsroom.open_file(listing.word)}>
            <b>{listing.name}</b>" "<small>{listing.stay}</small>" "<i>{listing.state}</i>
          </button>
        </li>
      }
    </ul>
  </section>
}

view Advertisement() {
  <aside class="advertisement">
    <b>{newsroom.chronicle.sign.text}</b>
    <i>"Rooms from $3, all with a view. The management is not responsible for the view."</i>
  </aside>
}
