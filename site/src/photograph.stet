// The living photograph.
import browser
import ./letters { SignButtons }
import ./newsroom
import ./picture/camera { Camera }
import ./picture/scene { Scene }

fn film(canvas: HTMLCanvasElement) {
  loop {
    camera = Camera(canvas)
    var printed: Scene? = none
    while camera.fits() {
      latest = newsroom.scene()
      if printed != latest { camera.shoot(latest) }
      printed = latest
      _ = await Window.next_frame()
    }
  }
}

pub view Photograph() {
  <figure>
    <canvas
      id="photograph"
      role="img"
      aria-labelledby="caption"
      on.mount={await film(element)}
    ></canvas>
    if newsroom.back_issue is none { <SignButtons/> }
    <figcaption id="caption">{newsroom.front_page.caption}</figcaption>
  </figure>
}
