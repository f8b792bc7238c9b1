# The City Obeys the Sign

Each night a failing hotel sign spells a word with its surviving letters, and that word happens to
the city below. You watch it in the halftone photograph on the front of a newspaper that is trying
to stay calm. There are 38 words and five signs.

It's a web page, written in Stet and drawn on a 2D canvas. Stet's pages are experimental, and this
one has only been tried in Chromium.

    stet run --watch    # serves the page, and prints its address
    stet test           # needs Node 22.15 or later, and Chromium
    stet prove
    stet release        # writes the site to site/dist

## Using it

- **Watch.** A night lasts 26 seconds. The first city begins with RAIN, MOON and TIDE.
- **Tap a letter** of the sign to keep it burning tomorrow, and again to let it go. Keep several to
  narrow down the word. If no word has them all, the oldest are let go, and the paper says so.
- **Pause, Hurry** or go to the **Next night**, with those buttons or P, H and N.
- **Leaf through back issues** with the arrows or the rack of covers. The city waits while you read.
- **Visit another city** at the foot of the page, or with `?seed=7`. A seed picks the sign, the
  skyline and the order of the words.

Each city's history is saved in the browser and shared by its tabs. A reload starts the current
night again from dusk. If your device asks for reduced motion, the page opens paused.

## How the city gathers a history

A marvel leaves a relic, such as the moon or a steamer, and many also flood, bend or litter the city.
The next night always marks that relic, perhaps with a hat, a frost or a nest. Some words mark all
that's standing, and some pairs have an encounter of their own, as when WINTER freezes the flood.
The damage wears away over six nights, and then the relic becomes a statue on the promenade.

## The rules

These are proved, about the history that the picture and the stories are made from:

- **Every word is spelled by the sign's own letters, in their order.** A search proposes each word,
  and a proved check accepts it or not. A saved history is checked as it's read.
- **A letter that's being kept is part of tomorrow's word,** and the next night is that word.
- **No relic stands, and no mark is on one, unless its word has been spelled by that moment.** A word
  has a statue exactly when it was spelled six or more nights ago.
- **Each of the last six nights has left one relic** once its word is spelled, and each but the newest
  has a mark from the night after it.
- **Keeping a letter or starting a night changes no back issue.** Filing a city to be saved never
  drops another, or replaces its own history with a shorter one.

These are only tested:

- The search always finds a word, any letter of any sign can be kept, and the other kept letters
  stay when they can.
- The canvas shows what the history says. Page tests read back the neon, the dots, the rain, the
  moon, its reflection, a mark and a statue. The other drawings were checked by eye, and tests only
  see that each word is drawn without a panic.
- Which mark a word makes, how the flood and the towers recover, and what the paper prints, which
  gives no word away early.
- The buttons, the keys, saving, two tabs at once, and a phone's layout.

## The code

In site/src, `rules/` has the history and its claims, `news/` writes the stories, `art/` has the
sprites, and `picture/` stages and prints them, starting from camera.stet. newsroom.stet holds the
state, and the files beside it are the views.

The page uses Stet's look, icons, dialog and shortcuts. It leaves out three parts that might have fit:

- extra/data_table, since "Still with us" is a short list with nothing to sort or filter.
- extra/zoomable, since the dots are matched to the display's pixels, and a tap belongs to a letter.
- toasts, since the one notice, about tomorrow, has to stay for as long as it's true.
