# Reviews

## 9 January 2027, at d46a73c

I played the built site in Chromium, from a subfolder, by mouse, touch and keys, in windows from 320
to 1920 pixels wide. I tried a whole run by the hints, odd links, Back and Forward with the real
cache, two tabs asking at once, full and refused storage, midnight, seven time zones, a change of
zone, held keys, and double presses of the buttons that start, leave or continue a hunt. I found one
bug. Tiles are numbered as on the page.

### Bug: a double click on a dialog's button spends a question, and can end the run

**Input.** In a window of 1280 by 800, on 1 March 2027, press "Today's run" and ask tiles 1 and 3 to
12, which leaves 1 in the purse. Reload on 2 March. At "Give up run 270301?", double-click the middle
of "Keep my run", with 200 ms between the clicks.

**The right answer.** The run is kept with 1 in the purse, as it is after a single click. The player
has just said to keep it, and chose no tile. The page already keeps a double press from asking on a
small tile and at "Next fish", and run_view.tests says why: "the second click of two could spend a
question".

**What it did.** It asked tile 2, which was hidden behind the button, and charged for it. The purse
went to 0, and the page said "The fish got away". Nothing refunds that, and starting the number
again is practice.

The other dialogs do it too, wherever the button lies over a tile that's large enough to ask:

| Window | Steps | Button pressed twice | What it did |
|-|-|-|-|
| 1280 by 800 | `?run=7`, ask tile 1, "New run" | "Keep my run" | Asked tile 2: purse 10, not 11 |
| 390 by 750, by touch | `?run=7`, ask tile 1, open `?run=8` | "Keep my run" | Asked tile 16: purse 10, not 11 |
| 1920 by 1080 | Today's run, ask tile 1, reload the next day | "Start today's run" | Asked tile 11 in the new run: purse 11, not 12, with 50 to 300 ms between the clicks |
| 1920 by 1080 | `?run=7`, "How to play" | "Back to the pond" | Asked tile 49: purse 11, not 12 |
| 1280 by 800 | `?pond=pool&fish=7`, ask tile 1, open `?pond=pond&fish=7` | "Keep looking" | Asked tile 2, a second question against the heron |

### For the owner to decide

I saw each of these, and don't count them as bugs.

- **Yesterday's unfinished run asks before it gives way.** The ticket says that a reload starts
  today's in its place. The page keeps the older rule, that a run under way is never lost without a
  yes, and asks again at every reload.
- **A broken link holds off today's run.** After `?run=270301.`, even with its notice dismissed, a
  reload on 2 March still shows 270301, since the broken link stays in the address.
- **A second tab beats the heron.** Ask two hints in `?pond=pool&fish=7`, then open that link in
  another tab and ask tile 60. The score takes it as a win, 1 to 3, with a best of 1 for good.
- **A practice run's challenge doesn't say that it was practice.** It copies "I caught 4 fish in this
  run. Can you do better?", though the player may have seen those fish before.
- **A damaged save of the run loses the best without a word.** I had to edit the save by hand. The
  page said nothing, and starting a run then wrote a best of 0 over the 9, and kept no copy.

### What the proofs allow

None of these slips is in the program. I planted them in a copy, and `stet prove` still passed, so
README.md no longer calls them ruled out by proof.

- A run's link gives up a run that's under way, with no yes. A test catches it.
- Midnight starts the new day's run. A test catches it.
- The date is the one on which the page was opened. A test catches it.
- Choosing a pond while a run is shown looks at the run's hunt, and not the tab's own, to decide
  whether to ask. **All 228 tests pass too.** Open `?pond=lake&fish=7`, ask tile 1, press "Today's
  run" and then "Marsh": the copy loses the lake's clue with no yes, where the program rightly asks.

## 9 January 2027, a second look, at 3ccada1

I played the built site in Chromium, looking where the first review didn't, and found one small bug.
The first review's bug hasn't been fixed. I found nothing wrong with these:

- **The answers.** Through 2,252 random moves in pairs of tabs, with drags, reloads and resizes, I
  compared the page with a model of the four ponds that I wrote apart from it. The counts of lit
  tiles, the bars, the mark, the prices and the routes' lengths all agreed.
- **The largest input.** A save of 1,624 clues in the lake reloads in under a second. I also tried
  64-bit fish numbers, windows from 1 to 3840 pixels wide, and a processor six times slower.
- **The date.** The button follows the browser's calendar either side of midnight in all 418 zones.
- **The real worker,** under the release's content policy, and when its file can't be fetched.
- **Slips of the hand.** A double tap on "New run" doesn't answer the dialog, even on a phone on its
  side, where the yes opens under the finger. Nor does a held Enter. I also tried triple taps, A
  with a modifier, drags that end off the pond, and double taps as the page shortens and scrolls.

### Bug: the pond stays blank after the browser resets its graphics, and a tap on it is charged

**Input.** In a window of 390 by 750, by touch, open `?run=7`, tap tile 1, and let the ripple fade.
Have the browser lose its graphics, as it does when a driver resets or its GPU process is ended. I
sent DevTools' `Browser.crashGpuProcess` to a Chromium that was started with
`--use-angle=swiftshader --enable-unsafe-swiftshader --ignore-gpu-blocklist
--enable-gpu-rasterization`. Both canvases got `contextlost` and then `contextrestored`. Then tap
the disk 83 pixels to the right of its middle.

**The right answer.** The pond is shown again once the browser gives the canvas back, with its clue
and its 56 lit tiles, since SPEC.md has the highlighted tiles be precisely those that agree with the
answers. A tile that can't be seen isn't asked: README.md spares even one that's only too small.

**What it did.** The pond was an empty black disk, with no message, and still was 70 seconds later.
The tap asked the unseen tile 2, and the purse went from 11 to 10. That brought the picture back, as
does a drag. At 1280 by 800 it goes blank too, until the mouse moves to another tile.

### For the owner to decide

I saw each of these, and don't count them as bugs.

- **A crash takes back moves, as README.md warns, and the best goes with them.** I caught the first
  fish of run 7 and killed the browser 22 seconds later. It came back with no clue, no catch and a
  best of 0, and wasn't practice, though I'd seen the fish. After 72 seconds, nothing was lost.
- **A finger that rests on a tile asks it as it lifts.** Holding tile 1 for 2.5 seconds cost a
  question, though someone on a phone might do that to see its price. So did a pinch with one finger
  still on the tile and the other moving on the panel.
- **The letter keys do nothing on a Russian or Greek layout.** I tried the keys in the places of A
  and H. Those two have buttons, but N and C have none.
- **With forced colors, as in Windows' high contrast, the chart has no bars.** Its numbers remain.
