// Stages the mishaps that a test has no step for.
import browser

// A browser wipes every canvas, and resets its pen, when the graphics driver restarts. And a device
// that has none of the banner's narrow fonts falls back on one of its own.
pub type Mishap = wiped_canvases | fallback_font(Text)

pub port Mishaps {
  next() -> Mishap?
}

// A reader's page is left in peace.
pub data NoMishaps {}

pub NoMishaps is Mishaps {
  fn next(self) -> Mishap? { none }
}

// They come a second apart, counting from when the page loads.
task stage_mishaps {
  while Mishaps.next() is some(mishap) {
    await sleep(1s)
    match mishap {
      :wiped_canvases => for canvas in document.query_selector_all("canvas") {
        canvas.width = canvas.width
      }
      :fallback_font(name) => document.element("body").style.set_property("--font-banner", name)
    }
  }
}
