// The controls for keeping letters burning.
import ./news/forecast { companions, letter_name }
import ./newsroom
import ./picture/motion { frame_height, frame_width }
import ./picture/tubes { letter_pitch, row_pitch, tubes }

live sign = newsroom.chronicle.sign
live kept = newsroom.chronicle.tomorrow.kept
live suggested: List<Int> = if @kept.is_empty() { [] } else { companions(@sign, @kept) }

// Lays a clear button over each letter in the photograph.
pub view SignButtons() {
  <div class="sign-buttons" role="group" aria-label="Letters to keep burning tomorrow">
    for tube in tubes(@sign) key tube.place {
      <LetterButton
        place={tube.place}
        style.left="{100.0 * (tube.x - letter_pitch / 2.0) / frame_width}%"
        style.top="{100.0 * (tube.y - row_pitch / 2.0) / frame_height}%"
        style.width="{100.0 * letter_pitch / frame_width}%"
        style.height="{100.0 * row_pitch / frame_height}%"
      />
    }
  </div>
}

// On a phone the sign's letters are smaller than a finger, so they're set out again below it.
pub view LetterTray() {
  <div class="tray" role="group" aria-label="The same letters, larger">
    for index, places in @sign.places_by_word() key index {
      <span>
        for place in places { <LetterButton place={place}/> }
      </span>
    }
  </div>
}

view LetterButton(place: Int, ...button) {
  <button
    aria-label={letter_name(@sign, place)}
    aria-pressed={@kept.has(place)}
    class.suggested={@suggested.has(place)}
    on.click={newsroom.toggle_letter(place)}
    ...
  >
    "{Char(@sign.text[place])}"
  </button>
}

pub view Forecast() {
  <div id="tomorrow" class="notice" tabindex="-1">
    <b>"Tomorrow"</b>
    <p role="status">{forecast.forecast(newsroom.chronicle, newsroom.dropped)}</p>
    if not @suggested.is_empty() {
      <small class="wide-only">"Underlined letters can join in."</small>
    }
    if not @kept.is_empty() { <button on.click={newsroom.let_all_go()}>"Let go"</button> }
  </div>
}
