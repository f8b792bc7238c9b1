// The small photographs of statues.
import browser
import ./news/edition { statue_caption }
import ./newsroom
import ./picture/portrait { Portrait, PortraitCamera }
import ./rules/statues { Statue }
import ./tripod { keep_shooting }

pub fn sit_for(canvas: HTMLCanvasElement, subject: fn() -> Portrait?) {
  await keep_shooting(() => PortraitCamera(canvas), subject, (edit camera, latest) => {
    if latest is some(sitter) { camera.shoot(sitter) }
  })
}

pub view CloseUp(statue: Statue) {
  <figure class="close-up">
    <button class="plain" on.click={newsroom.open_file(statue.word)}>
      <canvas
        id="close-up"
        class="portrait"
        role="img"
        aria-labelledby="close-up-caption"
        on.mount={await sit_for(element, () => portrait.of_call(newsroom.scene()))}
      ></canvas>
    </button>
    <figcaption id="close-up-caption">{statue_caption(statue)}</figcaption>
  </figure>
}
