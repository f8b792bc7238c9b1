# Reviews

## 2027-01-08, at 9fdf7af

Two bugs, both in what the paper prints. No request went wrong in a single window, and no history was
lost outside the limits that README.md names.

### What was tried

All of it was in Chromium, and none on a real phone.

- Asking for every word of every sign, two nights running, and then turning to that night.
- The button and the notice at 18 sizes of screen. A double click or double tap on the button doesn't
  reach the control behind it. The keys, with a file or the rack open, and Tab through a long file.
- Two windows, on one city and on two. Full storage, saved text that's cut short and then put back,
  and odd seeds.
- Histories of 3,300 to 110,000 nights. Opening the page took about a second at the most, and so did
  asking.
- The 50-pixel rule, on histories that asking now makes easy: each word twice, six times, and
  repeated before HATS or DREAM. Also every close-up in the first 180 nights of seeds 2 to 5. None
  was short.

### Bugs

**1. The story says that the flood has risen, when the photograph shows that it has fallen or gone.**

- Input: in a new seed 1, pause on No. 7, ask for MOON, and go to the next night.
- Right answer: the water is higher than in No. 7, or the story doesn't say that it is. SPEC.md has
  later nights *visibly* act on a trace, and a story shouldn't contradict its own photograph.
- What it did: No. 8 says "With a moon so near, the flood has risen three more floors." The water is
  lower than in No. 7, and the streets are dry. A new flood is 62 units deep, and this one went from
  12 to 2. Only the steamer grew.
- It's plainer after DRAIN. In No. 3, keep the D of GRAND, the R and A of METROPOLITAN, and the I and
  N of WINTER. No. 4 says that the flood has gone down the plughole. Ask for MOON. No. 5 says that
  it has risen three more floors, over a harbor so low that the quay's piles are bare.
- It also happens untouched. See No. 178 of seed 4, and No. 52, where "The rain has topped up the
  flood, which did not need it" and there's none.

**2. A story lists one name over and over, when a word has several relics standing.** This is minor.

- Input: in a new seed 1, ask for RAIN in Nos. 1, 2 and 3. In No. 4, keep the H of HOTEL, the A of
  AND, the T of WINTER and the S of BALLROOMS, and go to the next night.
- Right answer: a sentence that a paper could print, such as one about four clouds. Asking for a
  word again is now two taps, so readers will meet this.
- What it did: No. 5 says "The cloud is wearing a hat. The same goes for the cloud, the cloud and
  the cloud."

### For the owner to decide

README.md names each of these, and each was seen.

- **RAIN often can't be asked for in seeds 3, 4 and 5,** though the ticket says that tomorrow is then
  the file's word. Try No. 9 of seed 3. Left alone for 180 nights, those cities would refuse it on
  28% to 46% of the nights after its first, and at 61% to 77% of the dusks. Every other word can
  come two nights running. Should a request outrank the rest?
- **A request can vanish without a word if another window saves just after it,** even a window on
  another city. It was lost with the two presses 15 ms apart in a city of 20 nights, 30 ms apart at
  3,300 nights, and 120 ms apart at 50,000. README.md said "a few milliseconds".
- **Nights that were watched while storage was full can be lost after there's room again.** Fill the
  storage at No. 20, go on five nights, free it, and let a window on another city save. The first
  window goes on saying that it can't save, and a reload takes it from No. 27 back to No. 20.
- **Saved text that's cut short starts every city again, and the page doesn't say so.** The old text
  is kept as `library.unread`, but a reader has no way to get at it.
- **"The city waits" holds only for one window.** With a second on Hurry, a paused window went from
  No. 20 to No. 22 under an open file.
- **In No. 16 of seed 43, the sheep is said to wear a hat,** and its head and hat are behind the cat.
