// Keeps a canvas showing its subject, for as long as it's on the page.
import browser
import ./picture/camera { Perishable }

// Shoots the subject whenever it changes. A camera that has been spoiled is replaced by `set_up`.
pub fn keep_shooting<C: Perishable, S: Equal>(
  set_up: fn() -> C,
  subject: fn() -> S,
  shoot: fn(edit C, S),
  shortest_frame_ms: F64 = 0.0,
) {
  var looked_at = -shortest_frame_ms
  loop {
    var camera = set_up()
    var printed = subject()
    shoot(edit camera, printed)
    loop {
      frame = await Window.next_frame()
      if not camera.is_usable() { break }
      if frame - looked_at < shortest_frame_ms { continue }
      looked_at = frame
      latest = subject()
      if printed != latest { shoot(edit camera, latest) }
      printed = latest
    }
  }
}
