// The page's state: one city's chronicle, and the hour.
import ./picture/scene { Scene }
import ./rules/chronicle { Chronicle }
import ./rules/signs { first_seed }
import ./rules/timetable { Instant, night_length }

// A hidden tab gets no frames, and the city waits for it.
const longest_frame_ms = 250

pub var chronicle = Chronicle(first_seed)
var ms = 0
var seconds = 0.0

pub live now = Instant { night: @chronicle.tonight(), ms: @ms }

pub fn scene() -> Scene { Scene(@chronicle, @now, @seconds) }

task keep_time {
  var last_frame = (await Window.next_frame()).round()
  loop {
    frame = (await Window.next_frame()).round()
    pass((frame - last_frame).to_int_clamped(0, longest_frame_ms))
    last_frame = frame
  }
}

fn pass(elapsed_ms: Int) {
  @seconds += F64(elapsed_ms) / 1000.0
  if @ms + elapsed_ms >= night_length { @chronicle.begin_next_night() }
  @ms = (@ms + elapsed_ms) % night_length
}
