@import "stet/look";

@palette { color: #b3261a; gray: warm; buttons: ink }

/* Newsprint is the same color by day and by night. The photograph uses this paper and ink too. */
:root {
  --paper: #f3ecd9;
  --ink: #17151a;
  --faint-ink: #5d564c;
  --red-ink: #b3261a;
  --pencil: #ffc94d;
  --radius: 0px;
  --font-sans: "Iowan Old Style", Georgia, "Liberation Serif", "Times New Roman", serif;
  --font-heading: var(--font-sans);
  --font-banner: "Franklin Gothic Medium Cond", "Avenir Next Condensed", "Arial Narrow",
    "Liberation Sans Narrow", sans-serif-condensed, sans-serif;
}

/* In a window that the page just fits, a longer notice would bring a scroll bar, and that would move
   the sign's letters. */
@media (min-height: 900px) {
  html { scrollbar-gutter: stable; }
}

body { background: #26221f; color: var(--ink); }

.paper {
  max-width: 1240px;
  min-height: 100dvh;
  margin: 0 auto;
  padding: 8px clamp(10px, 2.2vw, 28px) 24px;
  background: var(--paper);
  box-shadow: inset 0 0 70px #b8a06a40, 0 0 40px #000;
  container-type: inline-size;
}

h1, h2, h3, p, figure, ul { margin: 0; }

h3 {
  padding: 4px 0;
  border-top: 3px solid var(--ink);
  font: 700 0.95rem var(--font-banner);
  letter-spacing: 0.08em;
  text-transform: uppercase;
}

button {
  min-height: 30px;
  padding: 0 10px;
  border: 1px solid var(--ink);
  background: none;
  box-shadow: none;
  color: var(--ink);
  font: 700 0.85rem var(--font-banner);
  letter-spacing: 0.06em;
  text-transform: uppercase;
}
button:hover:enabled { background: #17151a18; }
button[aria-pressed="true"]:enabled { background: var(--ink); color: var(--paper); }

/* Words or a picture that can be tapped, and look as they did. */
button.plain, .lines button {
  display: block;
  width: 100%;
  height: auto;
  padding: 0;
  border: 0;
  color: inherit;
  font: inherit;
  letter-spacing: inherit;
  text-align: left;
  text-transform: none;
  white-space: normal;
}
.listings b, .seen button, .lines b {
  text-decoration: underline dotted;
  text-underline-offset: 3px;
}

.masthead {
  display: grid;
  grid-template-columns: 10rem 1fr 10rem;
  align-items: center;
  padding-bottom: 4px;
  border-bottom: 4px double var(--ink);
  text-align: center;
}
.masthead h1 {
  font: 700 clamp(1.5rem, 4.4cqw, 3.2rem) / 1.1 var(--font-heading);
  font-variant: small-caps;
  letter-spacing: 0;
}
.ear {
  padding: 4px 8px;
  border: 1px solid var(--ink);
  font-size: 0.8rem;
  font-style: italic;
  line-height: 1.2;
}

.folio {
  display: flex;
  flex-wrap: wrap;
  gap: 5px 20px;
  align-items: center;
  justify-content: space-between;
  padding: 5px 0;
  border-bottom: 1px solid var(--ink);
}
.buttons { display: flex; gap: 5px; align-items: center; }
.dateline { font-size: 0.9rem; letter-spacing: 0.1em; text-transform: uppercase; }

/* The banner's height is fixed, so that the photograph doesn't jump when the headline changes. */
.headline {
  display: grid;
  place-content: center;
  height: 1.4em;
  font: 700 4.05cqw / 1 var(--font-banner);
  /* Whichever font the device has is scaled to the width of Arial Narrow. */
  font-size-adjust: ch-width 0.456;
  letter-spacing: -0.01em;
  text-align: center;
  text-transform: uppercase;
}

.spread { display: grid; grid-template: auto 1fr / minmax(0, 1fr) 26%; gap: 16px 22px; }

canvas { display: block; width: 100%; aspect-ratio: 5 / 3; background: var(--ink); }
canvas.portrait { aspect-ratio: 4 / 3; }
figcaption { padding: 3px 0 8px; font-size: 0.88rem; font-style: italic; }

/* Where some words' captions take two lines, they all do, so that the tray doesn't jump. */
.picture { container-type: inline-size; }
@container (max-width: 26rem) {
  .picture figcaption { box-sizing: content-box; min-height: 2lh; }
}

figure { position: relative; }
.sign-buttons, .statue-buttons { position: absolute; top: 0; width: 100%; aspect-ratio: 5 / 3; }
.statue-buttons { pointer-events: none; }
.statue-buttons button { bottom: 0; height: max(12%, 36px); pointer-events: auto; }
.sign-buttons button, .statue-buttons button {
  position: absolute;
  min-width: 0;
  min-height: 0;
  padding: 0;
  border: 2px solid transparent;
  border-radius: 5px;
  font-size: 0;
}
:is(.sign-buttons, .statue-buttons) button:hover:enabled {
  border-color: var(--paper);
  background: #ffffff20;
}
:is(.sign-buttons, .statue-buttons) button:focus-visible { outline: 3px solid var(--paper); }
.sign-buttons button.suggested { border-bottom-color: var(--pencil); border-radius: 0; }
.sign-buttons button[aria-pressed="true"]:enabled {
  border-color: var(--pencil);
  background: #ffc94d38;
  box-shadow: 0 0 12px var(--pencil);
}

.notice {
  display: flex;
  gap: 12px;
  align-items: center;
  min-height: 46px;
  padding: 4px 10px;
  border: 2px solid var(--ink);
  line-height: 1.2;
  scroll-margin: 8px;
}
.notice b {
  color: var(--red-ink);
  font-family: var(--font-banner);
  letter-spacing: 0.08em;
  text-transform: uppercase;
}
.notice p { flex: 1; }

.tray { display: none; flex-wrap: wrap; gap: 4px 14px; justify-content: center; padding-bottom: 8px; }
.tray span { display: flex; gap: 1px; max-width: 100%; }
.tray button { flex-shrink: 1; width: 27px; min-width: 0; padding: 0; font-size: 1.05rem; }
.tray button.suggested { box-shadow: inset 0 -5px var(--pencil); }
.tray button[aria-pressed="true"]:enabled { background: var(--pencil); color: var(--ink); }

.story { min-height: 17rem; padding-bottom: 12px; line-height: 1.32; font-size: 1.03rem; }
.story p + p { text-indent: 1.2em; }
.story p:first-child::first-letter {
  float: left;
  padding-right: 4px;
  font-size: 3em;
  font-weight: 700;
  line-height: 0.85;
}

.standing { min-height: 8.2rem; }
.listings {
  display: grid;
  grid-template-columns: repeat(auto-fill, minmax(15rem, 1fr));
  column-gap: 22px;
  padding: 0;
  list-style: none;
}
.listings button { padding: 5px 0; }
.listings li { border-top: 1px solid #17151a40; line-height: 1.25; }
.listings small { float: right; color: var(--faint-ink); }
.listings i { display: block; }

.column { display: flex; flex-direction: column; grid-row: span 2; }
.advertisement {
  display: grid;
  flex: 1;
  place-content: center;
  padding: 10px;
  border: 4px double var(--ink);
  text-align: center;
}
.advertisement b {
  display: block;
  font-family: var(--font-banner);
  letter-spacing: 0.1em;
  white-space: pre-line;
}

.classifieds {
  display: grid;
  grid-template-columns: 3fr 2fr 26%;
  gap: 16px 22px;
  padding-top: 22px;
}
.vocabulary {
  columns: 4.6rem;
  padding: 0;
  list-style: none;
  color: var(--faint-ink);
  letter-spacing: 0.1em;
}
.vocabulary li { margin: 0; break-inside: avoid; line-height: 26px; }
.vocabulary button { min-height: 0; }
.hint { color: var(--faint-ink); font-size: 0.88rem; font-style: italic; }
.vocabulary .seen { color: var(--red-ink); font-weight: 700; }
.papers { margin: 0 0 8px; padding-left: 1.3em; }
.papers a { color: inherit; }
.classifieds form { flex-flow: row; }
.classifieds input, .finder input {
  min-width: 0;
  min-height: 30px;
  padding-block: 0;
  background: none;
}

dialog.rack {
  width: min(1000px, 94vw);
  max-width: none;
  padding: 10px 20px 20px;
  background: var(--paper);
  color: var(--ink);
}
.finder { display: flex; flex-flow: row wrap; gap: 5px; align-items: center; margin-block: 8px; }
.finder input { width: 9rem; }
.finder button { margin: 0; }
.finder p { color: var(--red-ink); }
.covers { display: grid; grid-template-columns: repeat(auto-fill, minmax(250px, 1fr)); gap: 6px; }
button.cover {
  display: flex;
  flex-direction: column;
  gap: 2px;
  justify-content: start;
  height: auto;
  padding: 6px;
  border: 0;
  font-size: 1rem;
  letter-spacing: 0;
  white-space: normal;
}
.cover small { color: var(--red-ink); }

dialog.file {
  width: min(560px, 94vw);
  max-width: none;
  max-height: 94dvh;
  /* It hangs from the top, so that its arrows stay put as one file follows another. */
  margin-top: 3dvh;
  padding: 0 clamp(10px, 3vw, 20px) 14px;
  background: var(--paper);
  color: var(--ink);
  overscroll-behavior: contain;
  scroll-padding-top: 60px;
}
.file > * { margin-block: 0; }
.file header { position: sticky; z-index: 1; top: 0; padding-top: 10px; background: var(--paper); }
.file h2 { font-size: 1.35rem; }
.file figure {
  display: grid;
  /* On a short screen, the statue leaves room for the button that's under it. */
  grid-template-columns: auto minmax(0, min(72dvh, (94dvh - 145px) * 4 / 3)) auto;
  gap: 0 5px;
  align-items: center;
  justify-content: center;
  padding-top: 10px;
}
.file figure button { min-height: 44px; padding: 0 6px; }
.file figcaption { grid-column: 1 / -1; font-size: 1rem; text-align: center; }
.no-statue { padding: 24px 0; font-style: italic; text-align: center; }
.request {
  display: flex;
  flex-wrap: wrap;
  gap: 5px 12px;
  align-items: center;
  justify-content: center;
  padding-bottom: 8px;
}
.request p { flex: 1 1 16rem; font-size: 0.88rem; line-height: 1.2; }
.request button:enabled { border-color: var(--red-ink); color: var(--red-ink); }
.lines { padding: 0; list-style: none; }
.lines li { margin: 0; }
.lines button {
  display: flex;
  gap: 10px;
  justify-content: start;
  min-height: 40px;
  padding: 4px 0;
  border-top: 1px solid #17151a40;
  line-height: 1.2;
}
.lines b { flex: none; min-width: 4.4em; color: var(--red-ink); }

@media (max-width: 860px), (min-width: 501px) and (max-height: 500px) {
  .masthead, .spread, .classifieds { grid-template-columns: minmax(0, 1fr); }
  .ear { display: none; }
  .folio { justify-content: center; }
  .dateline { order: -1; width: 100%; text-align: center; }
  .headline { height: 2.4em; font-size: 6.6cqw; }
  .story { min-height: 0; }
  /* The advertisement holds the close-up's place, so the page moves less at a call. */
  .close-up, .advertisement { width: 100%; max-width: 340px; margin-inline: auto; }
  .advertisement { aspect-ratio: 8 / 7; }
  .close-up + .advertisement { display: none; }
  .notice { min-height: 66px; }
  .notice b { display: none; }
  .tray { display: flex; }
  button { min-height: 36px; }
  .vocabulary li { line-height: 36px; }
}

/* On a phone that's held sideways, the banner and the photograph have the whole height of the
   screen, and the masthead and its buttons go beside them. */
@media (min-width: 501px) and (max-height: 500px) {
  .paper {
    display: grid;
    grid-template:
      "headline headline" auto
      "picture  masthead" auto
      "picture  folio" auto
      "picture  column" 1fr
      "standing column" auto
      "foot     foot" auto
      / minmax(0, calc((100svh - 5.5vw - 10px) * 5 / 3)) minmax(12.9rem, 1fr);
    column-gap: 14px;
    padding-top: 2px;
  }
  main, .spread { display: contents; }
  .headline { grid-area: headline; height: 1.4em; font-size: 4.05cqw; }
  .picture { grid-area: picture; }
  .masthead { grid-area: masthead; }
  .masthead h1 { font-size: 1.2rem; }
  .paper > .folio { grid-area: folio; }
  .paper > .folio .buttons { flex-wrap: wrap; justify-content: center; }
  .dateline { font-size: 0.8rem; letter-spacing: 0.04em; }
  .column { grid-area: column; padding-top: 8px; }
  .advertisement { flex: none; }
  .standing { grid-area: standing; margin-top: 16px; }
  .classifieds { grid-area: foot; }
}
