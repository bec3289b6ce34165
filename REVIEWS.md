# Reviews

## 2027-01-09, at 85fb4bd

### Bugs

**1. A match can be lost while a pin is being dragged in another window.**

- Input: open the page in two windows, side by side. In the first, drag the Triangle's pin C to the
  top peg, and press Let it hop. In the second, open the Sketchbook, and keep dragging pin A until
  the first window's run has ended. Let go, and then press Undo there once.
- Right: the Triangle is sealed in both windows, and still is after a reload. One Undo puts pin A
  back where it was. The README says that matches are kept, and that a whole drag is one step.
- Seen: the first window said "A match!" every time, and then one of two things went wrong, with no
  warning. Either the Triangle had no seal in either window, even after a reload, or it had its seal
  and the drag took more than one Undo.
- How often: in 12 tries, the seal was lost once and the drag was split 9 times. With Skip to the end
  pressed by a timer during the drag, the seal was lost in 9 of 20 tries, and the drag was split in
  the other 11. The seal was kept in 3 of 3 tries with no drag, and the drag was one step in 3 of 3
  in which the run was a miss. These were two real Chromium windows, with a mouse move every 8 to
  16 ms or so.

### For the owner to decide

The README allows each of these, but they could hurt a user.

- **A held arrow on a slider can use up all of Undo.** Each notch is a step, though an arrow that's
  held on a pin is just one. Make a sketch, press Surprise me, and hold an arrow to take Turn from
  -180° to 180° and back to 0°. That's over 100 steps, so the sketch can't be brought back.
- **A killed browser loses the latest work.** A card that was added two seconds before was gone.
- **One damaged step loses all of that plate's steps,** with no message. I had to damage it by hand.
- **A fast flea can drop a pick without a word.** With the Star's answer, 6 of 12 presses of A
  stopped the flea and didn't play A, since the hop that landed forbade it.
- **The right cards can miss a dare.** The worst that I found miss about 1 run in 40 to 50. One is
  `?cards=6&dare=00093d011101d100a5010323019e025800dc020a120270018400aa03063d014602bb00c3040d2b012d02d500af050e1f0254016500c3`,
  which missed 5 of 200. The friend is told "Not yet", as for wrong cards.
- **A link that's cut before the end of the word `dare` gets no warning.** `?cards=7` just opens the
  usual plate. Links that are cut later do say that they aren't a puzzle.

### What else I tried, and found nothing wrong with

- In Chromium, 40 random decks with widths, mirrors, bans and missing letters. I compared 545 picks
  with a model of my own, for the flea's place, the counts and the disabled buttons. The finished
  counts added up, no trail showed a forbidden pair, and a dead end refused every key.
- Keys with Caps Lock, with Alt, behind the help, on a slider, and after the focused button was
  disabled. Drags that end off the sheet, with a right click or with an Undo in the middle. Sliders
  dragged away and back. Touch. Full storage. Getting a sketch back after surprises and a reload.
- Seven cards in the Sketchbook from 320 to 1280 pixels wide, and on a dare at 1280 by 800. Pins in
  the corners, a flea far off the sheet, dark mode, and links with capitals or with junk at the end.
- In tests that aren't committed, each plate's answer matched in 300 of 300 runs, and 500 surprises
  could all be sent. Of 1,200 random decks, 984 could be sent, and all but the one above matched in
  15 of 15 runs.

I didn't try another browser, or a tab with the page from before widths, which the ticket accepts.

## 2027-01-09, second review, at 0d6d59e

I looked where the review above didn't, using the released page in Chromium. The code hasn't changed
since then, and I didn't try that review's bug again.

### Bugs

**1. The page's pop-up messages are all but invisible, so a refused dare gives no readable reason.**

- Input: in a new Sketchbook, set card A to 1/10 of the way and 135° clockwise, and press Dare a
  friend to match it. Or just open `?cards=4&dare=000c00`.
- Right: a message that can be read. It's the only sign that no link was copied and why, or that a
  friend's link is broken and the plate on show isn't the dare.
- Seen: a cream box that looks almost blank. Its words are #efe6d2 on #fef3d7, a contrast of 1.12
  to 1, where 4.5 to 1 is the usual least. That's so for all four refusals and for the broken link.
  "Link copied" is the same cream on white, at 1.24 to 1, so a refusal looks much like a success.
- How often: every time, in light and dark mode, and 390 pixels wide too.

**2. On a dare with bans, the tracing paper can make the right cards look wrong.**

- Input: open this dare, which Surprise me can deal:
  `?cards=6&dare=00082601f4005000b401080d035f012200b402081a035f02c600b403083401f4039800b4040829008902c600b40508130089012200b4`.
  Give it its answer, which is only bans. Forbid B, C and F after A; A, C and D after B; B, D and E
  after C; C, E and F after D; A, D and F after E; and A, B and E after F. Open card A.
- Right: A's tracing lies on the target. These are the cards that drew it, and Skip to the end scores
  100% on both counts. The help says to match a plate by finding each card's copy in it, and the
  ticket on widths (c6270aa) says that the tracing "leaves out what a ban rules out".
- Seen: a tenth of the tracing is off the target, in whole branches where the picture is bare. One
  ends at 414, 230, over 35 units from any of the target. The other five cards spill as much.
- How often: 35 of 120 surprises had bans. With their own cards, 21 of those had a tracing that was
  over 3% off the target, and the worst was 16%. No card of the nine plates' answers spills.

**3. On a phone, scrolling to the report swaps the footprint that was tapped for another.**

- Input: on a touch screen 390 by 750, open the Lace and skip to the end. Tap the stray at 100, 100.
  The report is about 1,000 pixels below the sheet, so swipe up to reach it, starting on the sheet
  at about 300, 800.
- Right: the report tells of the stray that was tapped, which came by A, A, A, A. A scroll isn't a tap.
- Seen: it tells of whichever footprint was under the finger as the scroll began, here one that came
  by D, A, C, D. The trail on the sheet changes too. And after Next stray, a scroll that begins on a
  bare part of the sheet clears the trail that one was scrolling back to see.
- How often: 6 of 6 swipes, with Chromium's emulated touch.

**4. A held arrow on a pin is two Undo steps if Shift is let go during it.** This one is small.

- Input: on a new Triangle, click pin C. Hold Shift and the left arrow for four moves, let go of
  Shift alone, and keep the arrow down for five more. The pin is at 550, 300. Press Undo once.
- Right: the pin is back at 800, 300. The README says that an arrow that's held on a pin is one step.
- Seen: it's at 600, 300, in 4 of 4 tries. With Shift held throughout, one Undo takes it all back.

### For the owner to decide

- **On a phone, a scroll that begins on a slider changes the card and sweeps the dust.** On a new
  Triangle, skip to the end, and swipe straight up from a fifth of the way along the first slider.
  A goes from 1/2 to 1/4 of the way, and the report is gone. A plain slider in Chromium moves like
  that too, but here three of them lie between the sheet and a miss's report. Undo brings back the
  card, and not the run.
- **With dark forced colors, as in Windows' high contrast, the target is nearly black on black.** A
  forbidden card's round button also looks just like an allowed one's. I emulated that mode.
- **The keys A to G go by the letter that's typed.** With a Russian layout, the A key plays nothing.

### What else I tried, and found nothing wrong with

- Going Back to the page, with and without the browser's cache of pages, and after the cards and
  seals had changed meanwhile. The sliders that the browser restores changed no card. A frozen tab
  that wakes after another's changes. Undo after quitting the browser and starting it again.
- Storage that's blocked, which gives a notice and still lets Undo work. A save that's cut short by
  hand, which opens as new and is kept aside. A clipboard that refuses. The saved picture's file.
- A card's key with the focus on a switch, a ban, the hint, a tab or a pin, and with a French layout.
  Scrolling with the wheel during a drag. A whole run at its own pace, which took 15 seconds.
- 500 strays of a wild Triangle. The arrow and the words about being off the sheet always came
  together, and no letter covered the arrow's middle.
- Five more window sizes from 768 to 1920 pixels wide, none of which scrolled sideways. The contrast
  of the other text on a missed plate and in the help. I read the hints against the answers.

I didn't try a real phone, a screen reader or another browser.
