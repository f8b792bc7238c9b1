// The small photographs of statues.
import browser
import ./newsroom
import ./picture/portrait { Portrait, PortraitCamera }

// Keeps a canvas showing its subject, for as long as it's on the page.
pub fn sit_for(canvas: HTMLCanvasElement, subject: fn() -> Portrait?) {
  loop {
    var camera = PortraitCamera(canvas)
    var printed: Portrait? = none
    while camera.is_usable() {
      latest = subject()
      if printed != latest and latest is some(sitter) { camera.shoot(sitter) }
      printed = latest
      _ = await Window.next_frame()
    }
  }
}

pub view CloseUp(caption: Str) {
  <figure class="close-up">
    <canvas
      id="close-up"
      class="portrait"
      role="img"
      aria-labelledby="close-up-caption"
      on.mount={await sit_for(element, () => portrait.of_call(newsroom.scene()))}
    ></canvas>
    <figcaption id="close-up-caption">{caption}</figcaption>
  </figure>
}
