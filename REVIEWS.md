# Reviews

## 2027-01-09, at 85fb4bd

### Bugs

**1. A match can be lost while a pin is being dragged in another window.**

- Input: open the page in two windows, side by side. In the first, drag the Triangle's pin C to the
  top peg, and press Let it hop. In the second, open the Sketchbook, and keep dragging pin A until
  the first window's run has ended. Let go, and then press Undo there once.
- Right: the Triangle is sealed in both windows, and still is after a reload. One Undo puts pin A
  back where it was. The README says that matches are kept, and that a whole drag is one step.
- Seen: the first window said "A match!" every time, and then one of two things went wrong, with no
  warning. Either the Triangle had no seal in either window, even after a reload, or it had its seal
  and the drag took more than one Undo.
- How often: in 12 tries, the seal was lost once and the drag was split 9 times. With Skip to the end
  pressed by a timer during the drag, the seal was lost in 9 of 20 tries, and the drag was split in
  the other 11. The seal was kept in 3 of 3 tries with no drag, and the drag was one step in 3 of 3
  in which the run was a miss. These were two real Chromium windows, with a mouse move every 8 to
  16 ms or so.

### For the owner to decide

The README allows each of these, but they could hurt a user.

- **A held arrow on a slider can use up all of Undo.** Each notch is a step, though an arrow that's
  held on a pin is just one. Make a sketch, press Surprise me, and hold an arrow to take Turn from
  -180° to 180° and back to 0°. That's over 100 steps, so the sketch can't be brought back.
- **A killed browser loses the latest work.** A card that was added two seconds before was gone.
- **One damaged step loses all of that plate's steps,** with no message. I had to damage it by hand.
- **A fast flea can drop a pick without a word.** With the Star's answer, 6 of 12 presses of A
  stopped the flea and didn't play A, since the hop that landed forbade it.
- **The right cards can miss a dare.** The worst that I found miss about 1 run in 40 to 50. One is
  `?cards=6&dare=00093d011101d100a5010323019e025800dc020a120270018400aa03063d014602bb00c3040d2b012d02d500af050e1f0254016500c3`,
  which missed 5 of 200. The friend is told "Not yet", as for wrong cards.
- **A link that's cut before the end of the word `dare` gets no warning.** `?cards=7` just opens the
  usual plate. Links that are cut later do say that they aren't a puzzle.

### What else I tried, and found nothing wrong with

- In Chromium, 40 random decks with widths, mirrors, bans and missing letters. I compared 545 picks
  with a model of my own, for the flea's place, the counts and the disabled buttons. The finished
  counts added up, no trail showed a forbidden pair, and a dead end refused every key.
- Keys with Caps Lock, with Alt, behind the help, on a slider, and after the focused button was
  disabled. Drags that end off the sheet, with a right click or with an Undo in the middle. Sliders
  dragged away and back. Touch. Full storage. Getting a sketch back after surprises and a reload.
- Seven cards in the Sketchbook from 320 to 1280 pixels wide, and on a dare at 1280 by 800. Pins in
  the corners, a flea far off the sheet, dark mode, and links with capitals or with junk at the end.
- In tests that aren't committed, each plate's answer matched in 300 of 300 runs, and 500 surprises
  could all be sent. Of 1,200 random decks, 984 could be sent, and all but the one above matched in
  15 of 15 runs.

I didn't try another browser, or a tab with the page from before widths, which the ticket accepts.
