# The City Obeys the Sign

Each night a failing hotel sign spells a word with its surviving letters, and that word happens to
the city below. You watch it in the halftone photograph on the front of a newspaper that is trying
to stay calm, and you can steer it by keeping letters alight. There are 38 words and five signs.

## Running it

It's a web page, written in Stet and drawn on a 2D canvas. Stet's pages are experimental, and this
one has only been tried in Chromium.

    stet run --watch

Open the address that this prints. A city is saved in the browser, so use a private window if you
have been there before.

1. Wait five seconds. The sign dies down to RAIN, and the headline becomes "Rain Follows Sign;
   Coincidence, Says Mayor". Tap **Pause**.
2. On the sign, tap the **G** of GRAND and then the **W** of WINTER. The notice under the photograph
   says "Keeping G and W, so tomorrow will be GROW."
3. Tap **Next night**. The headline is "City Reports Healthy Growth", a watering can hangs over the
   towers, and the story says "The cloud has ripened to an awkward size."

Left alone, a night lasts 26 seconds, and the first city begins with RAIN, MOON and TIDE. You can
also do these things:

- **Pause, Hurry** or go to the **Next night**, with those buttons or with P, H and N.
- **Leaf through back issues** with the arrows or the rack of covers, which also takes a number.
- **Open a word's file** by tapping the word on record, its statue, or its relic in "Still with us".
  F takes the keyboard to the words, and a file's arrows lead to the statues on either side.
- **Ask for a word** with "Ask for it tomorrow" in its file.
- **Visit another city** at the foot of the page, or with `?seed=7`. A seed picks the sign, the
  skyline and the order of the words.

`stet prove` checks the claims, and `stet test` runs the tests, which need Chromium and Node 22.15
or later. `stet release` writes the site to site/dist.

## What is proved, and what is only tested

The proofs are about the history and what's worked out from it, and don't cover code that panics.
These things are proved:

- Every word is spelled by the sign's own letters, in order, and they alone burn from then until
  morning. From dusk until morning, no tube goes dark more than three times in a second, at any
  pace.
- No relic, mark, story or call depends on a word that's still to come. So later nights change
  neither a back issue's stories, nor what the camera is told of its city, nor its lines in a file.
- Each of the last six nights has left one relic once its word is spelled, and each but the newest
  has been marked by the night after it. A word that was spelled before those has one statue. The
  camera is told that just the relics that tonight marks are prominent.
- A statue has at most three marks, all different, and each has a line in its word's file. A file
  lists just the nights that spelled its word or marked its relic or statue. There's a call just
  when some statue lacks the word's mark and has no relic standing, and it goes to such a statue.
- A kept letter is part of tomorrow's word, and is refused only if no word has it. Others are let go
  oldest first, and only as needed. A word that a file offers is granted, and becomes tomorrow's.
  Tomorrow's word is among those that the notice is given to name, and is the next to be printed.
  The choice of a word respects its rest, given the right history.
- A new night adds one issue, and nothing changes a printed one except taking up another tab's
  history, which is never shorter. Saving one city keeps the others, and reads back the same. Once
  damaged text has been split into cities, each that's sound is kept.

The compiler also checks which functions may begin a night, keep a letter or save. The page checks,
each time that it ends a night, that the word has been spelled.

The rest is only tested. That includes whether the page hands those rules the right history and
hour, the flashes between one night and the next, which mark a word makes, all of the wording and
whether it's true of the photograph, the buttons, keys and layout, and how tabs share a city. That a
statue keeps its newest marks, and that a call goes to the one that's due, are tested against a slow
model. Whatever is said below about pixels is tested on chosen histories, mostly in the first city.
What the drawings look like, and whether a reader can tell one from another, is only checked by eye.
That a long notice brings no scroll bar to move the letters is only checked by hand.

## The rules

### The sign and the clock

Every word is spelled by the sign's own letters, in their order, and nothing happens unless it was
spelled first. Until then, neither the city, the story nor the list of words on record gives it
away. Once it's spelled, a blue pencil numbers its letters and joins them with arrows.

As the nights run, no letter goes dark more than three times in a second of the reader's own time,
even if another window cuts a night short. Leafing through photographs is as quick as the reader
makes it.

The night waits while it's paused, while a back issue, the rack or a file is open, and while the tab
is hidden. It goes on while the photograph is scrolled off the screen. A reload starts the night
again from dusk. If your device asks for reduced motion, the page opens paused.

### What comes tomorrow

A letter that's being kept burns tomorrow, and a second tap lets it go. If no word has all the kept
letters, the oldest are let go until one does, and the paper says so. Asking for a word keeps the
letters of one spelling in place of any others, and tomorrow is that word. Change a letter, and
they're just kept letters again. Either way, the choice lasts for one night, and doesn't change the
pace or any printed issue. When the notice names just one word, that word comes, unless the letters
are changed first.

A word rests for twelve nights, unless every word that has the kept letters is resting. So keeping
all of a word's letters, or asking for it, can usually bring it straight back. If a word can't be
asked for, as in a back issue, its file says why.

- Limit: RAIN can't always be asked for on the Wellington, Flamingo and Dogwood signs (seeds 3, 4
  and 5). There its letters are always part of TRAIN, and on two of them of DRAIN too, so it's
  refused while it's resting and one of those isn't. At dusk it always counts as resting, so that
  its file doesn't give tonight's word away.

### Relics and their marks

A marvel leaves a relic, such as the moon or a steamer, and many also flood, bend or litter the
city. The next night always marks that relic, perhaps with a hat, a frost or a nest. Some words mark
all that's standing, and some pairs have an encounter of their own, as when WINTER freezes the
flood. The relic stays in sight for six nights while the damage wears away, and then becomes a
statue on the promenade. On its own night it's wholly inside the frame.

A mark that the paper reports on a relic can be seen in tonight's photograph. That is, it changes at
least 50 pixels of a print that's 300 wide. To that end its relic is prominent until morning, though
the moon and the sun stay wedged behind the towers. A new gilding turns all that the relic wears to
gold for that night, as it does in a statue's close-up.

- Limit: in a crowd, a hat can be lost behind an older relic or against another hat, and can be
  wholly hidden. One is in seed 5, after TREES, HATS, GOLD, GROW, GOLD, OWL, HATS, TREES, WOOL,
  WOOL, RAIN and HATS. A survey of cities that were left alone found 2 such hats in 21,851 marks.
- Limit: a rare crowd may hide some other mark, though a survey of 66,608 marks in steered cities
  found none.
- Limit: a neighbor can stand in front of part of tonight's relic. On later nights a mark may be
  covered again, and one such as a halo can run off the edge.

### Statues and files

A relic's marks pass to its word's statue, on every visit. A statue wears its three newest different
marks, by the night that each was made. Each shows on the promenade, and comes and goes by degrees.

Each night also calls on one statue, and gives it the word's usual mark. It passes over any that
wears that mark already, or whose word has a relic standing. Of the rest, it takes the one that this
word has called on least often, then the one that has waited longest, and then the older. The pencil
rings that statue. A second photograph shows all of it close up, and there the new mark is plain by
the same 50 pixels.

A word's file has its statue, and a line for each issue in which the word was spelled, or its relic
or statue was marked, newest first. Each line opens its issue, and later nights only add lines. None
of this is saved, since it all follows from the words. So the same history gives the same statues,
calls and files, whether it was watched, hurried, reloaded or followed from another window.

### The stories

What a story says of the flood or the lamps is true in that issue's photograph. The flood is said to
rise only if it's 12 units deeper than in the issue before, and over the quay by as much. That's
three pixels of a print that's 300 wide. It's said to go down only if it was a pixel deep, and has
lost one. Any other news of it needs 12 units in the streets. Otherwise the story tells of the
steamer's mark instead, or on TIDE's own night, that the tide "was in already". A flood that has
just turned to gold or tea shows that until morning, over any older ice or stain. EELS lights every
window until morning, whatever came before, and DREAM puts them all out.

Relics of one name that get the same mark are told together, as in "Four clouds are wearing hats."
An encounter's own sentence is printed once, however many relics it marks, and has no number. A call
on a statue is told in other words than the same mark on a relic.

### The page

A back issue and its cover show their own night. Every photograph comes back if the browser wipes
its canvas. A phone that's held sideways shows the headline and the whole photograph without
scrolling. From 320 pixels wide, keeping or letting go of a letter never moves a letter on the
screen, since the notice is below them all and grows to fit its words. At 10,000 nights, a file was
measured to open in about a twentieth of a second.

- Limit: on a short screen, the end of the notice can need scrolling to. Asking for a word from its
  file scrolls the page to the notice, on purpose.

### Saving

Each city's history is saved in the browser and shared by its tabs. A history only grows, and saving
one city never drops another. A tab that has slept reads what's saved before it keeps a letter or
begins a night. If two tabs print different words for one night, the first that's saved stands, and
the other tab starts the night again with that word.

A damaged city starts again, and the next save sets the old text aside as `library.replaced`. If the
text isn't a list of cities at all, they all start again, and it's kept as `library.unread`.

- Limit: any window on a city may begin a night, even while another is paused or in the back issues.
  That one can then miss a word.
- Limit: a browser has no lock on its storage, so if two windows save at almost the same moment, one
  save can be lost, even if they're on different cities. That moment is a few hundredths of a
  second, and over a tenth at 50,000 nights. A lost night is saved again with the next, but letters
  that were kept or asked for are let go without a notice.
- Limit: no issue is ever dropped to make room. Storage fills after about 110,000 nights, or a month
  of watching, and by then each save stalls the page for most of a second. The nights then go on
  unsaved, with a notice. If another tab saves meanwhile, this one can't until it's reloaded, which
  loses them.
- Limit: saved text that's been edited has no further guard. If a history is given another city's
  seed, and is the longer, it takes that city's place and no copy is kept.

## The code

Everything is in site/src. Begin with the comment at the top of rules/traces.stet, which says how a
trace, a relic, a touch, a mark and a marking relate.

- `rules/` has the history, all that follows from it, and most of the claims. Its wear.stet says how
  a marvel comes on and wears away, for both the stories and the picture.
- `news/` writes the stories, starting from edition.stet. The wording is in stories.stet, and an
  encounter's is beside its mark in rules/encounters.stet.
- `art/` has the sprites, and `picture/` stages and prints them, starting from camera.stet.
  planes.stet says which relic is in front of which, and `Scene.prominence` leads to all that's done
  to bring out a new mark.
- newsroom.stet holds the state. app.stet has the front page and the claims about every handler.
- The other views are in photograph.stet, letters.stet, closeup.stet, classifieds.stet, archive.stet
  for the back issues, and morgue.stet for the words' files. tripod.stet keeps their canvases
  printed.
- darkroom.stet prints whole photographs for the tests, and mishaps.stet wipes a canvas or takes a
  font away. Neither does anything for a reader.

Most tests are beside the file that they test. The helpers that open and read the page are in
reader.tests. The tests of whole photographs are in `prints/`, and their tools in darkroom.tests.

The page uses Stet's look, icons, dialog and shortcuts. It leaves out four parts that might have
fit:

- extra/data_table, since "Still with us" and a word's file are lists in one fixed order, with
  nothing to sort or filter. A long file draws only the lines in sight, by Stet's `row_height`.
- extra/zoomable, since the dots are matched to the display's pixels, and a tap belongs to a letter.
- tooltips, since a statue's name is for a mouse alone, and the browser's own title does that.
- toasts, since the one notice, about tomorrow, has to stay for as long as it's true.
