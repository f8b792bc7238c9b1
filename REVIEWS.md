# Reviews

## 2027-01-08, at 9fdf7af

Two bugs, both in what the paper prints. No request went wrong in a single window, and no history was
lost outside the limits that README.md names.

### What was tried

All of it was in Chromium, and none on a real phone.

- Asking for every word of every sign, two nights running, and then turning to that night.
- The button and the notice at 18 sizes of screen. A double click or double tap on the button doesn't
  reach the control behind it. The keys, with a file or the rack open, and Tab through a long file.
- Two windows, on one city and on two. Full storage, saved text that's cut short and then put back,
  and odd seeds.
- Histories of 3,300 to 110,000 nights. Opening the page took about a second at the most, and so did
  asking.
- The 50-pixel rule, on histories that asking now makes easy: each word twice, six times, and
  repeated before HATS or DREAM. Also every close-up in the first 180 nights of seeds 2 to 5. None
  was short.

### Bugs

**1. The story says that the flood has risen, when the photograph shows that it has fallen or gone.**

- Input: in a new seed 1, pause on No. 7, ask for MOON, and go to the next night.
- Right answer: the water is higher than in No. 7, or the story doesn't say that it is. SPEC.md has
  later nights *visibly* act on a trace, and a story shouldn't contradict its own photograph.
- What it did: No. 8 says "With a moon so near, the flood has risen three more floors." The water is
  lower than in No. 7, and the streets are dry. A new flood is 62 units deep, and this one went from
  12 to 2. Only the steamer grew.
- It's plainer after DRAIN. In No. 3, keep the D of GRAND, the R and A of METROPOLITAN, and the I and
  N of WINTER. No. 4 says that the flood has gone down the plughole. Ask for MOON. No. 5 says that
  it has risen three more floors, over a harbor so low that the quay's piles are bare.
- It also happens untouched. See No. 178 of seed 4, and No. 52, where "The rain has topped up the
  flood, which did not need it" and there's none.

**2. A story lists one name over and over, when a word has several relics standing.** This is minor.

- Input: in a new seed 1, ask for RAIN in Nos. 1, 2 and 3. In No. 4, keep the H of HOTEL, the A of
  AND, the T of WINTER and the S of BALLROOMS, and go to the next night.
- Right answer: a sentence that a paper could print, such as one about four clouds. Asking for a
  word again is now two taps, so readers will meet this.
- What it did: No. 5 says "The cloud is wearing a hat. The same goes for the cloud, the cloud and
  the cloud."

### For the owner to decide

README.md names each of these, and each was seen.

- **RAIN often can't be asked for in seeds 3, 4 and 5,** though the ticket says that tomorrow is then
  the file's word. Try No. 9 of seed 3. Left alone for 180 nights, those cities would refuse it on
  28% to 46% of the nights after its first, and at 61% to 77% of the dusks. Every other word can
  come two nights running. Should a request outrank the rest?
- **A request can vanish without a word if another window saves just after it,** even a window on
  another city. It was lost with the two presses 15 ms apart in a city of 20 nights, 30 ms apart at
  3,300 nights, and 120 ms apart at 50,000. README.md said "a few milliseconds".
- **Nights that were watched while storage was full can be lost after there's room again.** Fill the
  storage at No. 20, go on five nights, free it, and let a window on another city save. The first
  window goes on saying that it can't save, and a reload takes it from No. 27 back to No. 20.
- **Saved text that's cut short starts every city again, and the page doesn't say so.** The old text
  is kept as `library.unread`, but a reader has no way to get at it.
- **"The city waits" holds only for one window.** With a second on Hurry, a paused window went from
  No. 20 to No. 22 under an open file.
- **In No. 16 of seed 43, the sheep is said to wear a hat,** and its head and hat are behind the cat.

## 2027-01-08, a second look, at f1f7774

Three more bugs. None loses any history. The code hasn't changed since the review above, so its two
bugs are still open.

### What was tried

All of it was in Chromium, and the phones were emulated.

- The 50-pixel rule on 11,400 random histories that a reader might steer, under all five signs,
  leaning on the words that flood, resize or mark everything. A scratch copy of the page measured
  them as the tests do. Of 31,759 marks on relics, 11 were short. None of 9,323 close-ups was.
- Words that work against an earlier one, with each story read against its photograph.
- A touch on each letter of the tray, at five sizes of phone. Turning a phone with a file open, and
  reaching the oldest line of a long file whose lines wrap.
- Storage that's blocked, or cleared under an open window. The browser's Back, from another page and
  with a file open. Asking while presses of "Next night" are still to run.
- A real crash of the graphics process, zoom from 25% to 500%, large type, dark mode and high
  contrast. Odd issue numbers, and the keys after the focused button has gone.
- 150 rushed nights in a row, over which the script's memory stayed under 5 MB.

### Bugs

To get a word below, pause, keep its letters, and go to the next night. At each letter, take the
first one on the sign that comes after the last.

**1. After DREAM, EELS says that every lamp is on, over a city that's blacked out.**

- Input: in a new seed 1, get DREAM and then EELS. Or leave seed 1 untouched until No. 178.
- Right answer: the windows are lit, as they are for EELS after MOON, or the story doesn't say that
  they are. SPEC.md says that the night's word happens to the city.
- What it did: No. 3 says "Power Supply Improves for Some Reason" and "every lamp in town is on".
  Only a handful of windows are lit, far fewer than on an ordinary night, and No. 178 has next to
  none. This is like the flood's bug above, but here it's tonight's own marvel that doesn't show.

**2. A nest or a gilding that the paper reports can't be seen in that night's photograph.**

- Input: in a new seed 1, get TWIN, NOON and OWL. In a new seed 5, get GOLD, DRAIN, WOOL and GOLD.
- Right answer: each mark changes at least 50 pixels of a print that's 300 wide, as README.md says.
  The only exception that it names is a hat in a crowd.
- What it did: No. 4 of seed 1 says that the sun has been "given a nest". Towers hide all but a
  sliver of it, which is 26 pixels. With MOON in place of NOON it's 49, and after seed 4's opening
  GOLD, the same two runs give 26 and 38.
- No. 5 of seed 5 says "The sheep is now solid gold. The same goes for the plug and the crown." The
  plug and the older crown are still in red and white stripes, and the crown changes by 35 pixels.
- The survey's 11 were six hats, three gildings, a nest and a dance.

**3. On a phone, tapping a letter again can keep a different one, since the tray has moved.**

- Input: in a new seed 1 at 390 by 844, tap the middle of the tray's A of AND. Tap the same spot
  again.
- Right answer: nothing is kept. README.md says to tap a letter "again to let it go".
- What it did: the first tap made the notice taller, and the tray moved down 23 pixels. The second
  kept the L of METROPOLITAN, from the row above: "Keeping L, so tomorrow will be GALE, MELT, GOLD,
  LION or PLANET." Two of the 40 letters move out from under the finger at that size, 4 at 360 by
  640, and 11 at 320 by 568, where the tray moves by up to 42 pixels.

### For the owner to decide

- **A hat can be wholly hidden,** where README.md's worst is 39 pixels. In seed 5, with a saved
  history of TREES, HATS, GOLD, GROW, GOLD, OWL, HATS, TREES, WOOL, WOOL, RAIN and HATS, the newer
  sheep's hat is behind the oak, and changes no pixel.
- **The night doesn't wait for a photograph that's scrolled off the screen,** though README.md says
  that it "waits while it's out of sight". It waits for a back issue, the rack, a file and a hidden
  tab. On a phone, 56 seconds at the foot of the page put three words on record unseen. Is that
  wanted?
