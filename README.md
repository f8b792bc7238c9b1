# The City Obeys the Sign

Each night a failing hotel sign spells a word with its surviving letters, and that word happens to
the city below. You watch it in the halftone photograph on the front of a newspaper that is trying
to stay calm. There are 38 words and five signs.

It's a web page, written in Stet and drawn on a 2D canvas. Stet's pages are experimental, and this
one has only been tried in Chromium.

    stet run --watch    # serves the page, and prints its address
    stet test           # needs Node 22.15 or later, and Chromium
    stet prove
    stet release        # writes the site to site/dist

## Using it

- **Watch.** A night lasts 26 seconds. The first city begins with RAIN, MOON and TIDE.
- **Tap a letter** of the sign to keep it burning tomorrow, and again to let it go. Keep several to
  narrow down the word. If no word has them all, the oldest are let go, and the paper says so.
- **Pause, Hurry** or go to the **Next night**, with those buttons or P, H and N.
- **Leaf through back issues** with the arrows or the rack of covers, or type an issue's number in
  the rack. The city waits while you read.
- **Open a word's file** by tapping the word on record, its statue, or its relic in "Still with us".
  F takes the keyboard to the words. On a phone a statue is narrower than a finger, so a file's
  arrows lead to those on either side. The city waits while a file is open.
- **Ask for a word** with "Ask for it tomorrow" in its file. That keeps all the letters of one
  spelling in place of any others, and tomorrow is that word. Change a letter, and they're just
  kept letters again. If a word can't be asked for, as in a back issue, its file says why.
- **Visit another city** at the foot of the page, or with `?seed=7`. A seed picks the sign, the
  skyline and the order of the words.

Each city's history is saved in the browser and shared by its tabs. A reload starts the current
night again from dusk. If your device asks for reduced motion, the page opens paused.

## How the city gathers a history

A marvel leaves a relic, such as the moon or a steamer, and many also flood, bend or litter the
city. The next night always marks that relic, perhaps with a hat, a frost or a nest. Some words mark
all that's standing, and some pairs have an encounter of their own, as when WINTER freezes the
flood. The damage wears away over six nights, and then the relic becomes a statue on the promenade.

The relic's marks pass to its word's statue, on every visit. A statue wears its three newest
different marks, by the night that each was made.

Each night also calls on one statue, and gives it the word's usual mark. It passes over any that
wears that mark already, or whose word has a relic standing. Of the rest, it takes the one that this
word has called on least often, then the one that has waited longest, and then the older. The story
reports the call, in other words than it uses for a relic. A blue pencil rings the statue, and a
second photograph shows it close up.

A word's file has its statue, and a line for each issue in which the word was spelled, or its relic
or statue was marked. None of this is saved, since it all follows from the words.

## The rules

The proofs are about the history and what's worked out from it. That the page hands those rules the
right history and hour, and then draws and prints their answers, is only tested. No proof covers
code that panics. Below, "the camera" is the code that draws the photograph.

**Every word is spelled by the sign's own letters, in their order.**

- Proved of every history, and checked at run time as a saved one is read. From the moment that a
  word is spelled until morning, its letters are at full brightness and the rest at none.
- Only tested: where the tubes hang, and that the canvas shows them.

**As the nights run, no letter goes dark more than three times in a second** of the reader's own
time.

A failing tube strikes on a beat that no pace speeds up. If another window cuts a night short, the
new one goes at a steady pace until a second after the last flash. Leafing through photographs,
while paused or in the back issues, is as quick as the reader makes it.

- Proved, from dusk until morning, at any paces and frame rates: a tube takes over a second and a
  quarter to drop below half brightness four times.
- Only tested: the change from one night to the next, that the tubes are given the reader's time,
  that the canvas shows them, and that the sign still stutters at a steady pace.

**Nothing happens unless it was spelled first.**

- Proved: no relic stands, and no mark is on one, unless its word has been spelled by that moment.
  The stories and the calls don't depend on a word that's still to come. Nor does anything that the
  camera is told, apart from the sign's surviving letters, which until then only the sign's own
  drawing can read.
- Checked each time that a tab ends a night: its word has been spelled.
- Only tested: a millisecond before the word is spelled, the city's pixels are the same for all 38
  words. The list of words on record waits for the sign too.

**The night waits** while it's paused, while a back issue, the rack or a file is open, and while the
tab is hidden. That's only tested. It goes on while the photograph is scrolled off the screen.

**A word rests for twelve nights,** unless every word that has the kept letters is resting. So
keeping all of a word's letters, or asking for it, can usually bring it straight back.

- Proved of a word that's asked for, and of the function that picks any other. That this function is
  given the right history is only tested.

**Each marvel leaves a trace, and later nights visibly act on it.**

- Proved: each of the last six nights has left one relic once its word is spelled, and each but the
  newest has a mark from the night after it. A word has one statue if it was spelled six or more
  nights ago, and otherwise none. The camera is given just those relics and statues.
- Only tested, on the first city's skyline: every word's relic is in sight on each of its six
  nights, every word's mark shows on a relic of each kind of perch, and all 31 statues show. So do
  each word's weather, litter and damage. Also which mark a word makes, and how the flood, the
  towers and the snow recover.
- Only tested, on other skylines: the towers leave a gap above each lot, and in six of those cities
  the moon is seen through it at every age.
- Only checked by eye: what the drawings look like, and how they move.

**What a story says of the flood or the lamps is true in that issue's photograph.**

The flood is said to rise only if it's 12 units deeper than in the issue before, and over the quay
by as much. That's three pixels of a print that's 300 wide. It's said to go down only if it was a
pixel deep, and has lost one. Any other news of it needs 12 units in the streets. Otherwise the
story tells of the steamer's mark instead, or on TIDE's own night, that the tide "was in already".
A flood that has just turned to gold or tea shows that until morning, over any older ice or stain.

EELS lights every window until morning, whatever came before, and DREAM puts them all out.

- Only tested: every word's story after 3,125 histories of the water, and the windows after 1,368
  histories. On a few prints, also the water's depth and color, and 18 of the hotel's windows.

**Relics of one name that get the same mark are told together,** as in "Four clouds are wearing
hats." An encounter's own sentence is printed once, however many relics it marks, and has no number.

- Only tested: one to five of each word's relics, under each word that has no encounter with them.

**A mark that the paper reports on a relic can be seen in tonight's photograph,** but for a hat in a
crowd. That is, it changes at least 50 pixels of a print that's 300 wide. On later nights it may be
covered again.

As the marvel arrives, each relic that it will mark steps forward until morning. It comes in front
of its neighbors and its scaffold, rises clear of the flood, and moves aside from the marvel. If it
had shrunk, melted or faded, that partly lets up. Its new trimmings are solid and in full color, and
its hat, flowers or scarf are oversized if it's small. The moon and the sun stay wedged behind the
towers, which lean just enough to hold them by the rim. A new nest, umbrella or the like is drawn in
front of the towers and the neighbors, though a hat isn't. A new gilding turns all that the relic
wears to gold too, as it does in a statue's close-up.

- Proved: the camera is told to bring forward just the relics that tonight marks.
- Only tested, by taking away the mark alone and leaving its relic in front: all 430 marks of the
  first city's first 180 nights, a fortnight under each other sign, and each word's mark on eight
  relics that are shrunken, faded, flooded and in scaffolding. Also that the moon stays wedged, that
  four crowded marvels stay two thirds in sight, and that nothing jumps on the way.
- Only tested, in the same way: each word's mark on the sun and the moon between twinned towers, the
  widespread marks in five crowds, and that three relics look gold over each other mark.
- Only checked by eye: that a reader can tell which relic wears the mark, and that a nest looks like
  one.
- Measured by hand: in 19,221 random steered histories, none ending in HATS, each of 66,608 marks
  changed 70 pixels or more. That's a sample, and a rare crowd may still fall short. The closest
  that's known is two umbrellas that fall in almost the same place, at 58.
- Limit: in a crowd, a hat can be lost behind an older relic or against another hat, and can be
  wholly hidden. One is in seed 5, after TREES, HATS, GOLD, GROW, GOLD, OWL, HATS, TREES, WOOL,
  WOOL, RAIN and HATS. It's rare in a city that's left alone: an earlier survey of the first 180
  nights of seeds 1 to 50 found 2 of 21,851 marks short, both hats in seed 43.

**A statue wears its three newest different marks, and each night calls on the statue that's due.**

- Proved: a statue has at most three marks, all different and oldest first.
- Proved: there's a call just when some statue lacks the word's mark and has no relic standing. It
  goes to such a statue, and adds no mark but the word's usual one.
- Only tested, against a slow model that forgets nothing: that a statue gets every mark of its
  relics and calls, that it keeps the newest three from night to night, and that the call goes to
  the one that's due. Two steps of that are proved: adding one mark to a list keeps the newest, and
  the search finds the statue that's due, if the counts of calls and waits are right.
- Only tested: each mark shows on the promenade, and comes and goes by degrees. There, a shrunken or
  melted statue keeps most of its size, or it would be lost.

**A call's mark is plain in its close-up,** by the same 50 pixels of a print that's 300 wide.

- Only tested: all the calls of the first city's first 180 nights, each mark on four slight statues,
  and every statue in two bulky outfits. Also that the frame cuts none of them off, and that the
  pencil rings the right plinth.
- Only checked by eye: that a reader can recognize the statue.

**A statue wears only marks that its file accounts for,** and each line of a file opens an issue
where that happened.

- Proved: each mark that a statue wears has a line, with its night and the word that made it. A
  night's line has just the marks that its issue shows as new, on the word's relics and by its call.
  A file has every such line and every night that spelled its word, newest first, up to the last
  word that has been spelled.
- Only tested: the lines' wording, and that each opens its issue.

**Later nights only add to a file.** The same history gives the same statues, calls and files,
whether it was watched, hurried, reloaded or followed from another window.

- Proved: a night's statues, call and lines depend only on the issues up to that night, whether
  they're worked out afresh or remembered.
- Only tested, though after every event of every test: they're worked out from the history that's on
  the page.
- Measured by hand, at 10,000 nights: a frame takes no longer than it did without the marks, and a
  file opens in about a twentieth of a second. The page and the rack each take a tenth of a second
  longer to open.

**The photograph can be read by itself.** Once the word is spelled, the pencil numbers its letters
and joins them with arrows. Tonight's relic is wholly inside the frame. A phone that's held sideways
shows the headline and the whole photograph without scrolling.

- Proved: the pencil is given no letters until the word is spelled.
- Only tested: the numerals of two issues, every word's relic on both outer lots, and five sizes of
  phone.
- Limit: a neighbor can still stand in front of part of tonight's relic, and on later nights a mark
  such as a halo can run off the edge.

**A letter that's being kept burns tomorrow.**

- Proved: it's part of tomorrow's word, and the next night is that word. The search misses no word,
  so a letter is refused only if no word has it. Other letters are let go oldest first, and only
  until some word has all that are left.
- Only tested, though for every case: each letter of each sign is in some word.
- Only tested: a tab that has slept reads what's saved before it keeps a letter or begins a night.

**Keeping or letting go of a letter never moves a letter on the screen,** from 320 pixels wide. The
notice is below the tray, and grows to fit its words.

- Only tested: two taps on each letter of the first sign at three sizes of phone, and random taps on
  every sign, over six screens. Also that the caption doesn't move the tray as the night goes on.
- Only checked by hand: that a longer notice doesn't bring a scroll bar that moves the letters.
- Limit: on a short screen, the end of the notice can need scrolling to. Asking for a word from its
  file scrolls the page to the notice, on purpose.

**A word that's asked for comes tomorrow,** and asking changes no issue that has been printed. A
request lasts for one night, and neither changes the pace nor begins a night.

RAIN can't always be asked for on the Wellington, Flamingo and Dogwood signs (seeds 3, 4 and 5).
There its letters are always part of TRAIN, and on two of them of DRAIN too. So it's refused while
it's resting and one of those isn't. At dusk it always counts as resting, so that its file doesn't
give tonight's word away.

- Proved: a request that's granted makes tomorrow that word, keeps just the letters of one spelling,
  and leaves it the only word for the notice to name. The next night prints it and keeps nothing. No
  request changes an issue, and one that's refused changes nothing at all.
- Proved: if a file offers its word, the request is granted. A back issue offers none, and no offer
  gives away a word that's still to come.
- Proved, once tonight's word is spelled: one of the sign's words is refused only if it's resting,
  and each spelling of it is part of another word that isn't.
- Only tested: that no word but RAIN is refused for that reason, and that a word can be asked for at
  dusk.
- Only tested: the button, its sentences, the pace, saving and sharing, and that after a change of
  letter they act just as tapped ones do. Also that the button and then the notice are in sight, on
  three sizes of phone.

**When the notice names one word for tomorrow, that word comes,** unless the kept letters are
changed first.

- Proved: tomorrow's word is always among those that the notice is given to name, and the next night
  is that word. A request stands until a kept letter changes.
- Only tested: the notice's wording, and that it holds with two windows that ask and tap at random.
- Limit: kept letters can be lost if two windows save at almost the same moment, as is told below.

**A back issue shows its own night.**

- Proved: later nights change neither its stories nor what the camera is told of its city. A cover
  in the rack asks the camera for its own night.
- Only tested: the covers and the front page show that photograph, at 150 points of each, and get
  it back if the browser wipes their canvases.

**A history only grows.**

- Proved: a new night adds one issue, and nothing changes a printed one except taking up another
  tab's history. That one is never shorter, and if its issues differ, the night starts again.
- Checked by the compiler: only the clock and `next_night` begin a night, and only `toggle_letter`,
  `let_all_go` and `ask_for` keep or let go. A saved history is taken up only on arriving in a city
  or to follow another tab, and a new one is begun only after looking for a saved one.
- Only tested, with two tabs making random moves: which controls do those things, and that the page
  never goes back to an older copy of its history.
- Limit: windows on one city share its history, and any of them may begin a night, even while
  another is paused or in the back issues. That one can then miss a word.
- Limit: no issue is ever dropped to make room. Storage fills after about 110,000 nights, or a month
  of watching, and by then each save stalls the page for most of a second. The nights then go on
  unsaved, with a notice. If another tab saves meanwhile, this one can't until it's reloaded, which
  loses them.

**Saving one city never drops another.**

- Proved: adding a city to the saved ones keeps all the others. It's accepted if it carries on from
  that city's saved history, and saved issues give way only to a longer history. What's saved reads
  back the same, and a city opens on its longest history.
- Proved: once damaged text has been split into cities, each that's sound is kept.
- Only tested: that splitting, and that a save changes nothing else.
- A damaged city starts again, and the next save sets the old text aside as `library.replaced`. If
  the text isn't a list of cities at all, they all start again, and it's kept as `library.unread`.
- Limit: saved text that's been edited has no further guard. If a history is given another city's
  seed, and is the longer, it takes that city's place and no copy is kept.
- If two tabs print different words for one night, the first that's saved stands.
- Limit: a browser has no lock on its storage, so if two windows save at almost the same moment, one
  save can be lost, even if they're on different cities. That moment is a few hundredths of a
  second, and over a tenth at 50,000 nights. A lost night is saved again with the next, but letters
  that were kept or asked for are let go without a notice.

The buttons, the keys and the layout are only tested.

## The code

In site/src, `rules/` has the history and its claims, `news/` writes the stories, `art/` has the
sprites, and `picture/` stages and prints them, starting from camera.stet. newsroom.stet holds the
state, and the files beside it are the views, with the words' files in morgue.stet. The claims about
every handler are in app.stet. darkroom.stet prints whole photographs and stages mishaps for the
tests, and does nothing for a reader.

The page uses Stet's look, icons, dialog and shortcuts. It leaves out four parts that might have
fit:

- extra/data_table, since "Still with us" and a word's file are lists in one fixed order, with
  nothing to sort or filter. A long file draws only the lines in sight, by Stet's `row_height`.
- extra/zoomable, since the dots are matched to the display's pixels, and a tap belongs to a letter.
- tooltips, since a statue's name is for a mouse alone, and the browser's own title does that.
- toasts, since the one notice, about tomorrow, has to stay for as long as it's true.
