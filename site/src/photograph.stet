// The living photograph.
import browser
import ./letters { SignButtons }
import ./morgue { StatueButtons }
import ./newsroom
import ./picture/camera { Camera }
import ./tripod { keep_shooting }

// The page may be left on for hours, so it prints about thirty frames a second on any display.
const shortest_frame_ms = 28.0

fn film(canvas: HTMLCanvasElement) {
  await keep_shooting(
    () => Camera(canvas),
    () => newsroom.scene(),
    (edit camera, scene) => camera.shoot(scene),
    shortest_frame_ms: shortest_frame_ms,
  )
}

pub view Photograph() {
  <figure>
    <canvas
      id="photograph"
      role="img"
      aria-labelledby="caption"
      on.mount={await film(element)}
    ></canvas>
    if newsroom.back_issue is none { <SignButtons/> }
    <StatueButtons/>
    <figcaption id="caption">{newsroom.front_page.caption}</figcaption>
  </figure>
}
