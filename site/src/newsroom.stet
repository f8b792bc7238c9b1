// The page's state: one city's chronicle, the hour, and how fast the hours go by.
import router
import storage
import ./news/edition { Edition }
import ./picture/scene { Scene }
import ./rules/annals { Annals }
import ./rules/chronicle { Chronicle }
import ./rules/files { file_on }
import ./rules/library { Library }
import ./rules/requests { Obstacle, obstacle_to }
import ./rules/signs { first_seed }
import ./rules/timetable {
  Instant, morning_begins, night_length, photograph_is_taken, photographed, stutter_begins,
  word_is_spelled,
}
import ./rules/words { Word }

// A hidden tab gets no frames, and the city waits for it.
const longest_frame_ms = 250

// "Next night" runs the clock this fast rather than jumping, so no word goes unseen.
const rush_speed = 16

pub table Pace | speed: Int {
  paused       | 0
  steady       | 1
  hurried      | 4
}

live seed = u32.of(router.query("seed")?.to_int() else first_seed) else first_seed

live saved = storage.slot(
  "library",
  Library(),
  from_text: library.from_saved,
  on.outside_change: follow_other_tab(),
)

pub var chronicle = opening_city()
pub var annals = Annals(@chronicle.issues)
pub var pace = if prefers_stillness() { Pace.paused } else { Pace.steady }
var ms = if prefers_stillness() { photograph_is_taken } else { 0 }
var nights_to_rush = 0
var seconds = 0.0
var last_stutter: F64? = none

// Whatever changes the issues starts a night, and that brings the annals up to date.
tested claim @annals.issues == @chronicle.issues

// The letters that the latest tap put out, because no word had room for them.
pub var dropped: List<Int> = []

// The night that's being read about, if it isn't tonight.
pub var back_issue: Int? = none
pub var is_rack_open = false
var looked_up: Word? = none

live now = @back_issue.map(photographed) else Instant { night: @chronicle.tonight(), ms: @ms }

// The words on the page change just twice a night, so they follow this and not every frame.
pub live press_time = if @now.is_spelled() {
  photographed(@now.night)
} else {
  Instant { ..@now, ms: 0 }
}

pub live front_page = Edition(@annals, @press_time)
pub live promenade = @annals.promenade(@press_time)

// The word's file that's open.
pub live file = if @looked_up is some(word) { file_on(word, @annals, @press_time) } else { none }

fn opening_city() -> Chronicle { @saved.value.city(@seed) }

fn prefers_stillness() -> Bool { Window.matches_media("(prefers-reduced-motion: reduce)") }

pub fn scene() -> Scene {
  Scene(@chronicle.seed, @chronicle.sign, @annals, @now, @seconds)
}

// Changes to this pace, or back to a steady one if it's already chosen.
pub fn toggle_pace(chosen: Pace) {
  @pace = if @pace == chosen { :steady } else { chosen }
  @nights_to_rush = 0
}

// While paused, this turns to a finished photograph: tonight's, if its word has yet to be spelled.
pub fn next_night() {
  if @back_issue is not none { return }
  if @pace != :paused {
    @nights_to_rush += 1
    return
  }

  if @now.is_spelled() { begin_next_night() } else { @ms = photograph_is_taken }
}

pub fn open_issue(night: Int) {
  @back_issue = if night < @chronicle.tonight() { night } else { none }
  @nights_to_rush = 0
  close_rack()
  close_file()
}

pub fn open_rack() { @is_rack_open = true }
pub fn close_rack() { @is_rack_open = false }

pub fn open_file(word: Word) { @looked_up = word }
pub fn close_file() { @looked_up = none }

pub fn leaf(nights: Int) { open_issue(max(@now.night + nights, 0)) }

pub fn toggle_letter(place: Int) {
  // A tap means what it looked like to the reader, whatever another tab has done since.
  looked_kept = @chronicle.tomorrow.kept.has(place)
  read_storage_again()
  before = copy @chronicle.tomorrow.kept
  if looked_kept { @chronicle.let_go(place) } else { _ = @chronicle.keep(place) }
  @dropped = before.filter(other => other != place and not @chronicle.tomorrow.kept.has(other))
  save()
}

pub fn let_all_go() {
  read_storage_again()
  for place in copy @chronicle.tomorrow.kept { @chronicle.let_go(place) }
  @dropped = []
  save()
}

// Says what stands in the way of asking for a word, if anything does.
pub fn obstacle(word: Word) -> Obstacle? { obstacle_to(word, @chronicle, @press_time) }

// Returns false if there's an obstacle, which a tab that has slept may only now find.
pub fn ask_for(word: Word) -> Bool {
  read_storage_again()
  if obstacle(word) is not none or not @chronicle.ask_for(word) { return false }
  @dropped = []
  save()
  true
}

task keep_time {
  run while @pace != :paused

  var last_frame = (await Window.next_frame()).round()
  loop {
    frame = (await Window.next_frame()).round()
    pass((frame - last_frame).to_int_clamped(0, longest_frame_ms))
    last_frame = frame
  }
}

fn pass(elapsed_ms: Int) {
  @seconds += F64(elapsed_ms) / 1000.0
  if @back_issue is not none or @is_rack_open or @file is not none { return }
  later = @ms + elapsed_ms * speed()
  if @ms < word_is_spelled and later >= stutter_begins { @last_stutter = @seconds }
  if later < night_length { @ms = later } else { begin_next_night() }
}

fn speed() -> Int {
  // Another tab can cut a night short. Two nights' flashes mustn't then fall in the same second.
  if @ms < stutter_begins and @last_stutter is some(last) and @seconds - last < 1.0 { return 1 }
  if @nights_to_rush > 0 { rush_speed } else { @pace.speed }
}

fn begin_next_night() {
  if not @now.is_spelled() { panic("a night ends only after its word has been spelled") }
  ending = copy @chronicle.issues
  read_storage_again()
  if @chronicle.issues != ending { return }  // Another tab's night has begun instead.
  @chronicle.begin_next_night()
  start_night()
  save()
}

fn start_night() {
  // The word is still to be spelled, or else it's burning in a still photograph.
  claim @ms < word_is_spelled or (@pace == :paused and @ms <= morning_begins)

  @annals.follow(@chronicle.issues)
  @dropped = []
  @ms = if @pace == :paused { photograph_is_taken } else { 0 }
  @nights_to_rush = max(@nights_to_rush - 1, 0)
}

fn save() {
  claim Library.shelve called

  latest = copy @chronicle
  if not @saved.change(it => it.shelve(latest)) { follow_other_tab() }
}

// A tab that has been frozen wasn't told what the others saved, so it looks before each change.
fn read_storage_again() {
  @saved.read_again()
  follow_other_tab()
}

// Tabs on the same city share its history. Whichever reaches a night first begins it for them all.
fn follow_other_tab() {
  claim after Chronicle.catch_up returned true { start_night called }

  promised = copy @chronicle.tomorrow
  if @chronicle.catch_up(@saved.value.city(@chronicle.seed)) { start_night() }
  if @chronicle.tomorrow != promised { @dropped = [] }

  // The other tab's history may never have spelled the word that's being looked up.
  if @file is none { close_file() }
}

task follow_address {
  restart on @seed

  if @seed == @chronicle.seed { return }
  @chronicle = @saved.value.city(@seed)
  open_issue(@chronicle.tonight())
  start_night()
  Window.scroll_to("paper")
}
