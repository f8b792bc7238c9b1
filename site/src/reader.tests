// What the page's tests share: the ways to open the paper, to work its controls, and to read it.
import test_tabs { BrowserTab, css, open_blank_tab, open_tab, wait }
import ./picture/motion { frame_width }
import ./picture/tubes { tubes }
import ./rules/chronicle { Chronicle }
import ./rules/library { saved_text }
import ./rules/signs { Sign }

// A wait has to run every frame, so the tabs get few of them.
const slow_frame_rate = 4

pub const invitation = "Tap any letter of the sign to keep it burning tomorrow."
pub const ask_button = "Ask for it tomorrow"

pub fn open_paper(address: Str = "/") -> BrowserTab {
  tab = open_tab(address)
  tab.set_frame_rate(slow_frame_rate)
  tab
}

// Opens the page on these saved cities, paused at the first one's finished photograph.
pub fn open_still(cities: [Chronicle]) -> BrowserTab {
  tab = still_tab()
  tab.store(:local, "library", saved_text(cities))
  tab.visit("/?seed={cities[0].seed}")
  tab
}

// Opens a new city on a touch screen, paused at its first photograph.
pub fn open_phone(width: Int, height: Int, seed: u32 = 1) -> BrowserTab {
  tab = still_tab()
  tab.add_touch_screen()
  tab.resize(width, height)
  tab.visit("/?seed={seed}")
  tab
}

// Opens a saved city at the dusk of its last night, with the clock running.
pub fn open_at_dusk(city: Chronicle, frame_rate: Int = slow_frame_rate) -> BrowserTab {
  tab = open_still([city])
  tab.set_reduced_motion(false)
  tab.set_frame_rate(frame_rate)
  tab.reload()
  tab
}

// A blank tab, in which the page will open paused.
fn still_tab() -> BrowserTab {
  tab = open_blank_tab()
  tab.set_frame_rate(slow_frame_rate)
  tab.set_reduced_motion(true)
  tab
}

// Saves a history as another tab would. This one doesn't hear of it if it's asleep.
pub fn save_elsewhere(tab: BrowserTab, theirs: Chronicle, is_heard: Bool = true) {
  tab.store(:local, "library", saved_text([theirs]), is_heard: is_heard)
}

// Pauses, and turns to the finished photograph of a night, counting from the one that's showing.
pub fn step_through(tab: BrowserTab, nights: Int) {
  tab.click("Pause")
  for _ in 0..nights { tab.click("Next night") }
  wait(500ms)
}

// Opens a word's file, and asks for that word tomorrow.
pub fn request(tab: BrowserTab, word: Str) {
  tab.click(css(".vocabulary button", text: word))
  tab.click(ask_button)
  wait(500ms)
}

pub fn text_of(tab: BrowserTab, selector: Str) -> Text { tab.texts(css(selector)).join(" | ") }

pub fn notice(tab: BrowserTab) -> Text { text_of(tab, ".notice p") }

// How many of the screen's pixels there are to one of the photograph's units.
pub fn zoom_of(tab: BrowserTab) -> F64 { tab.bounding_box(css("#photograph")).width / frame_width }

// Reads the sign from the canvas's own pixels, by looking for a tube's core in each letter's cell.
pub fn sign_reads(tab: BrowserTab, sign: Sign = :metropolitan) -> Text {
  zoom = zoom_of(tab)
  lit = tubes(sign).filter(tube => {
    (x, y) = point_on(tube.letter)
    tab.color_at(css("#photograph"), (tube.x + x) * zoom, (tube.y + y) * zoom).r > 250
  })

  lit.map(tube => "{Char(tube.letter)}").join("")
}

table point_on(letter: u8) -> (F64, F64) {
  'H' or 'K' or 'L' or 'N' => (-11.0, 0.0)
  'M' or 'W'               => (-15.0, -20.0)
  else                     => (0.0, -25.0)
}

// Averages a small patch of the photograph, so that the dots even out. It runs from 0 to 255.
pub fn lightness(tab: BrowserTab, x: F64, y: F64) -> Int {
  zoom = zoom_of(tab)
  samples = List.filled_by(
    18,
    i => tab.color_at(css("#photograph"), x * zoom + F64(i % 6), y * zoom + F64(i / 6)).g,
  )
  samples.sum() / samples.size
}

pub fn is_penciled(tab: BrowserTab, x: F64, y: F64) -> Bool {
  zoom = zoom_of(tab)
  pixel = tab.color_at(css("#photograph"), x * zoom, y * zoom)
  pixel.b > 200 and pixel.r < 110
}
