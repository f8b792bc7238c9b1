// The back issues: buttons to leaf through them, and a rack to pick one from.
import browser
import icons { Icon }
import widgets/dialog
import ./news/edition { headline }
import ./newsroom
import ./picture/camera { Camera }
import ./picture/scene { Scene }
import ./rules/timetable { photographed }
import ./tripod { keep_shooting }

const issues_per_rack = 9

pub view LeafButtons() {
  <div class="buttons" role="group" aria-label="Leaf through the issues">
    <button
      aria-label="Earlier issue"
      disabled={newsroom.press_time.night == 0}
      on.click={newsroom.leaf(-1)}
    >
      <Icon name={icons.chevron_left}/>
    </button>
    <button on.click={newsroom.open_rack()}><Icon name={icons.newspaper}/>"Back issues"</button>
    <button
      aria-label="Later issue"
      disabled={newsroom.back_issue is none}
      on.click={newsroom.leaf(1)}
    >
      <Icon name={icons.chevron_right}/>
    </button>
  </div>
  if newsroom.is_rack_open { <Rack on.close={newsroom.close_rack()}/> }
}

pub view BackIssueNotice() {
  <div class="notice">
    <b>"Back issue"</b>
    <p>"The city is waiting until you have finished reading."</p>
    <button on.click={newsroom.open_issue(newsroom.chronicle.tonight())}>"Back to tonight"</button>
  </div>
}

view Rack(on.close) {
  // A night that another tab begins mustn't move the covers from under the pointer.
  var printed = newsroom.chronicle.tonight()
  var skipped = 0
  live end = @printed - @skipped

  <dialog.Dialog class="rack" aria-label="The rack of back issues" on.close={on.close()}>
    <header class="folio">
      <h2>"From the files"</h2>
      <div class="buttons">
        <button disabled={@skipped == 0} on.click={@skipped -= issues_per_rack}>"Newer"</button>
        <button disabled={@end <= issues_per_rack} on.click={@skipped += issues_per_rack}>
          "Older"
        </button>
        <button on.click={on.close()}>"Close"</button>
      </div>
    </header>
    <IssueFinder/>
    if @printed == 0 {
      <p>"This is our first issue. It will be filed here in the morning."</p>
    }
    <div class="covers">
      for night in reverse max(@end - issues_per_rack, 0)..@end {
        <Cover night={night} on.click={newsroom.open_issue(night)}/>
      }
    </div>
  </dialog.Dialog>
}

view IssueFinder() {
  var typed = ""
  var is_refused = false

  fn find() {
    night = newsroom.chronicle.night_numbered(@typed) else {
      @is_refused = true
      return
    }

    newsroom.open_issue(night)
  }

  <form class="finder" on.submit={find()}>
    <input
      aria-label="Issue number"
      placeholder="Issue number"
      inputmode="numeric"
      value={edit @typed}
      on.input={@is_refused = false}
    />
    <button>"Open"</button>
    <p role="alert">
      if @is_refused {
        "We have no such issue. Ask for a number from 1 to {newsroom.chronicle.issues.size}."
      }
    </p>
  </form>
}

view Cover(night: Int, ...button) {
  <button class="cover" ...>
    <canvas aria-hidden="true" on.mount={await develop(element, night)}></canvas>
    <small>"No. {night + 1} · {newsroom.chronicle.issues[night].word.text}"</small>
    <b>{headline(newsroom.chronicle.issues, night)}</b>
  </button>
}

fn develop(canvas: HTMLCanvasElement, night: Int) {
  claim before Scene.new(_, _, _, now, _) { now.night == night }

  // The canvas has no size until its dialog has opened.
  _ = await Window.next_frame()
  (seed, sign) = (newsroom.chronicle.seed, newsroom.chronicle.sign)
  scene = Scene(seed, sign, newsroom.annals, photographed(night), 0.0)

  // A cover's subject is its night, which never changes, and is quicker to compare than a scene.
  await keep_shooting(() => Camera(canvas), () => night, (edit camera, _) => camera.shoot(scene))
}
