// The foot of the page: the words seen so far, and the way to other cities.
import router
import ./newsroom
import ./rules/signs { Sign, first_seed }

pub view Vocabulary() {
  live words = newsroom.chronicle.sign.words().sorted_by(word => word.text)
  live seen = Set.of(
    newsroom.chronicle.issues[..newsroom.press_time.nights_spelled()].map(issue => issue.word)
  )

  <section>
    <h3 id="tally">"Words on record: {@seen.size} of {@words.size}"</h3>
    if not @seen.is_empty() {
      <p class="hint">"Tap a word, a statue or a relic to see its file."</p>
    }
    <ul class="vocabulary">
      for word in @words {
        if @seen.has(word) {
          <li class="seen">
            <button class="plain" on.click={newsroom.open_file(word)}>{word.text}</button>
          </li>
        } else {
          <li>"{word.text[..1]}{"·".repeat(word.text.size - 1)}"</li>
        }
      }
    </ul>
  </section>
}

pub view OtherCities() {
  var seed: u32? = none

  <section>
    <h3>"Out-of-town papers"</h3>
    <ol class="papers">
      for index, sign in Sign.all key index {
        <li><a href="?seed={first_seed + index}">{sign.newspaper}</a></li>
      }
    </ol>
    <form class="buttons" on.submit={if @seed is some(chosen) { router.push("?seed={chosen}") }}>
      <input
        aria-label="Seed"
        placeholder="Or any seed number"
        inputmode="numeric"
        value={edit @seed}
      />
      <button disabled={@seed is none}>"Visit"</button>
    </form>
  </section>
}
