import browser
import ./newsroom
import ./picture/camera { Camera }

fn film(canvas: HTMLCanvasElement) {
  var camera = Camera(canvas)
  loop {
    if not camera.fits() { camera = Camera(canvas) }
    camera.shoot(newsroom.scene())
    _ = await Window.next_frame()
  }
}

pub view Photograph() {
  <canvas id="photograph" role="img" aria-label="The sign" on.mount={await film(element)}></canvas>
}
