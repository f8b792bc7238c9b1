// The paper's files on the words, and the statues that open them. "The morgue" is what a newspaper
// calls the room where it keeps its clippings, filed by subject.
import browser
import icons { Icon }
import widgets/dialog
import ./closeup { sit_for }
import ./news/edition { line_text, statue_caption }
import ./news/forecast { excuse }
import ./news/stories { story }
import ./newsroom
import ./picture/motion { frame_width }
import ./picture/portrait
import ./picture/promenade { plinth_x }
import ./rules/files { File }
import ./rules/words { Word }

// A statue takes a tap from this far to either side, unless another is nearer.
const widest_miss = 70.0

data Spot { key word: Word, x: F64 }

// The statues, from left to right.
live spots = {
  standing = newsroom.promenade.at_dusk
  List
    .filled_by(standing.size, plinth => Spot { word: standing[plinth].word, x: plinth_x(plinth) })
    .sorted_by(spot => spot.x.to_int_clamped())
}

// Lays a clear button over each statue in the photograph.
pub view StatueButtons() {
  <div class="statue-buttons" role="group" aria-label="The statues on the promenade">
    for at, spot in @spots {
      left = max(spot.x - widest_miss, (spot.x + (@spots.get(at - 1)?.x else -spot.x)) / 2.0)
      right = min(
        spot.x + widest_miss,
        @spots.get(at + 1).map(next => (spot.x + next.x) / 2.0) else frame_width,
      )
      name = "The statue of the {story(spot.word).relic}"
      <button
        aria-label={name}
        title={name}
        style.left="{100.0 * left / frame_width}%"
        style.width="{100.0 * (right - left) / frame_width}%"
        on.click={newsroom.open_file(spot.word)}
      ></button>
    }
  </div>
}

// A file is often opened from the foot of the page, where the issue couldn't be seen.
action turn_to(night: Int) {
  restart if running

  newsroom.open_issue(night)
  await next_draw()
  Window.focus("headline")
  Window.scroll_to("paper")
}

action ask_for(word: Word) {
  restart if running

  if not newsroom.ask_for(word) { return }
  newsroom.close_file()
  await next_draw()
  Window.focus("tomorrow")

  // Coming from the top leaves the sign and its kept letters in sight too, if there's room.
  Window.scroll_to("paper")
  Window.scroll_into_view("tomorrow")
}

pub view OpenFile(file: File) {
  <dialog.Dialog class="file" aria-labelledby="file-title" on.close={newsroom.close_file()}>
    <header class="folio">
      <h2 id="file-title">"The file on {file.word.text}"</h2>
      <button on.click={newsroom.close_file()}>"Close"</button>
    </header>
    if file.statue is some(statue) {
      <figure>
        <Neighbor word={file.word} step={-1}/>
        <canvas
          class="portrait"
          role="img"
          aria-labelledby="file-caption"
          on.mount={
            await sit_for(element, () => portrait.of_statue((try newsroom.file?.statue).value))
          }
        ></canvas>
        <Neighbor word={file.word} step={1}/>
        <figcaption id="file-caption">{statue_caption(statue.value)}</figcaption>
      </figure>
    } else {
      <p class="no-statue">"The {story(file.word).relic} has no statue yet."</p>
    }
    <Request word={file.word}/>
    <ol class="lines">
      for line in file.lines row_height 40 {
        <li>
          <button on.click={turn_to(line.night)}>
            <b>"No. {line.night + 1}"</b>" "<span>{line_text(file.word, line)}</span>
          </button>
        </li>
      }
    </ol>
  </dialog.Dialog>
}

view Request(word: Word) {
  live obstacle = newsroom.obstacle(word)

  <div class="request">
    <button disabled={@obstacle is not none} on.click={ask_for(word)}>"Ask for it tomorrow"</button>
    if @obstacle is some(obstacle) { <p role="status">{excuse(word, obstacle)}</p> }
  </div>
}

// On a phone a statue is narrower than a finger, so its file leads on to those on either side.
view Neighbor(word: Word, step: Int) {
  live neighbor = @spots
    .find_where(spot => spot.word == word)
    .map(at => @spots[(at + step).floor_mod(@spots.size)])

  <button
    aria-label={if step < 0 { "Next statue to the left" } else { "Next statue to the right" }}
    disabled={@spots.size < 2}
    on.click={if @neighbor is some(spot) { newsroom.open_file(spot.word) }}
  >
    if step < 0 { <Icon name={icons.chevron_left}/> } else { <Icon name={icons.chevron_right}/> }
  </button>
}
