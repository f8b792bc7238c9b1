// The living photograph.
import browser
import ./letters { SignButtons }
import ./morgue { StatueButtons }
import ./newsroom
import ./picture/camera { Camera }

// The page may be left on for hours, so it prints about thirty frames a second on any display.
const shortest_frame_ms = 28.0

fn film(canvas: HTMLCanvasElement) {
  var printed_at = -shortest_frame_ms
  loop {
    var camera = Camera(canvas)
    var printed = newsroom.scene()
    camera.shoot(printed)
    loop {
      frame = await Window.next_frame()
      if not camera.is_usable() { break }
      if frame - printed_at < shortest_frame_ms { continue }
      printed_at = frame
      latest = newsroom.scene()
      if printed != latest { camera.shoot(latest) }
      printed = latest
    }
  }
}

pub view Photograph() {
  <figure>
    <canvas
      id="photograph"
      role="img"
      aria-labelledby="caption"
      on.mount={await film(element)}
    ></canvas>
    if newsroom.back_issue is none { <SignButtons/> }
    <StatueButtons/>
    <figcaption id="caption">{newsroom.front_page.caption}</figcaption>
  </figure>
}
