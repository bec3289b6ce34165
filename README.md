# Instructions for a Flea

This page is a puzzle about the chaos game. You write a few hop cards, an inky flea plays them at
random 40,000 times, and its footprints should make the picture that was asked for. There are nine
of those pictures, called plates, from Sierpiński's triangle to Barnsley's spleenwort. You can also
draw your own in the Sketchbook, and save it as a picture or send it to a friend as a dare.

## Match the Triangle

You need Stet, and Node 22.15 or later. Run this in the project's folder:

    stet run --watch

1. Open http://127.0.0.1:8080. On a first visit, the page shows the Triangle.
2. Drag pin C until it snaps onto the dotted peg at the top of the gray triangle.
3. Press **Let it hop**, and watch for about 15 seconds, or press **Skip to the end**.

The page says "A match!", puts a seal on the Triangle, and offers **On to the Snowflake**. Later
plates need the cards' sliders and bans too. Each has a **Hint**, and **How it works** lists the keys.

## What is proved, and what is only tested

    stet prove           # proves the claims
    stet test            # runs the tests, some of them in Chromium
    stet test --scripts  # also runs the scripts in test/, and needs Python 3.10
    stet release         # writes the site to site/dist

### Proved

These hold for any cards. Distances are in units, and the sheet is 1,000 units wide.

- **Bans hold.** No card is played straight after one that forbids it, whether it's drawn or picked.
  Setting a ban changes no other.
- **Dead ends are caught.** The cards to flag are exactly those that forbid every card, and a run is
  refused just when there's one. A flea that has started never gets stuck, and hopping never panics.
- **No allowed card is forgotten.** The draw is a raffle whose tickets follow the odds given below,
  so an allowed card holds at least 1 ticket in 163.
- **Every hop shrinks distances.** Each footprint is where its card carries the one before. The same
  hop leaves two spots at most 0.906 times as far apart, plus a tenth of a unit for rounding.
- **A hop goes as far as its card says.** Up to rounding, it narrows and mirrors first, and ends at
  the right distance from the pin. At full width and unmirrored, it only scales and turns.
- **The counts add up.** Each card's count is the number of its footprints, and the counts add up to
  the hops made. Hopping on changes no earlier footprint.
- **A picked hop is a real hop,** with one footprint and one count. A run refuses a pick just when
  the card is missing or forbidden, and the other proofs cover runs with picks too.
- **Edits stay where they're made.** Editing, adding or removing a card leaves the others alone,
  except that bans on a removed card go too. Same hop for all and Add a card copy the whole hop, with
  its width and mirror.
- **Old dust is swept away.** Each of today's ways to change the cards or the plate clears the run
  and the verdict, and the next run starts with the cards on show.
- **Judging follows its rules.** A target comes from a longer run of the answer's cards. The strays,
  gaps, scores and match are as given under Judging, and a seal takes a verdict that's a match.
- **Trails are true.** A trail has the hops that led to its footprint, in order and joined up. Its
  letters stand at least 39 units from each other and from the footprint. Each stray is blamed on
  its own last two cards, and the times that this pair was played are counted right.
- **A dare is tried before it's sent.** A sketch passes the check just when its runs go as given
  under Surprises and dares, and only then is a link copied. Only cards that win the three trials
  open from a link. Those that pass the check always do, if their number is the link's and the
  slider can set their turns. The friend starts at full width and unmirrored.
- **Steps stay in order.** In a list of steps, a change adds the cards from before it, keeps the last
  100, and drops what could have been redone, unless it ends as it began. Undo and Redo each move by
  one step if there is one, and lose or reorder none. Beginning, undoing or redoing a step touches no
  other plate's saved cards or steps.

Apart from the one about hopping, the proofs say nothing of a call that panics, and none covers two
tabs that save at once. Those about sweeping rest on Stet's experimental model of a page's vars.
Those about distances rest on a table of sines and cosines, which is checked as it's built. They
hold within fifty sheets of the corner, which the flea is proved never to leave.

### Only tested

No proof says that the buttons and keys use those rules, or that the page shows their answers. The
pace, gestures, tracing, colors, surprises, saving and writing and reading of links are also only
tested, and so are these:

- The flea draws by the tickets, and each is as likely as any other. A hop turns as much as its card
  says, and each slider's notch is the amount on its label.
- Picks are offered and land at the right times, and a run with none goes as it always did. The
  first seven plates and old links keep their pictures.
- A run is judged against the open plate's target, and only that plate is sealed.
- The report shows the right four pairs, with totals that leave out the warm-up, and the pointer
  finds the right footprint. A trail's letters are near their hops, and 39 units keeps them clear.
- A dare's trials differ from one another, later runs match too, and the friend gets none of the hops.
- Each change is one step on the open plate, and the steps are saved and read back whole.
- The flags, the run, the verdict, the cards and what's saved go on agreeing. The `tested claim`s in
  site/src/state check that after every event of a page test.
- Each plate can be matched with the page's controls. Its answer stops matching if a slider is a
  notch off, a mirror is turned off or a ban is lifted, but the Spleenwort's stalk may be a notch
  longer.

The page tests change the cards in every way that the page offers, and play long sessions against a
plain model, in one tab and in two. The tracing is tried on the plates and 100 surprises. Scripts
check the words' contrast, trails at the sheet's edge, a gliding page and two real windows.

### Where things are

In site/src, rules/ has plain functions and their claims, state/ has the vars, and views/ draws
them. Tests lie beside their code, or in a file that's named for their subject if it spans several,
such as state/undo.tests. They share helpers.tests and rules/fixtures.tests.

The page uses Stet's look, icons, tabs, dialog, toasts and shortcuts, and leaves out four parts. The
steps of extra/undo can't be saved. Panning with extra/zoomable would clash with dragging pins, and
enlarged dust shows nothing new. The report's four pairs give extra/data_table nothing to sort or
filter. Tooltips aren't needed, since every button has its name or its letter written on it.

## The rules

### Cards

- There are one to seven cards. A hop goes from a tenth to nine tenths of the way to its card's pin,
  in fifteen notches, and turns in steps of 5°.
- A card's width is flat, 1/4, 1/2, 3/4 or full, and it can be mirrored. A hop first multiplies the
  flea's distance to the left or right of the pin by the width, and a mirror swaps the two sides.
  Then it goes its part of the way, turns, and leaves one footprint. Cards are dealt at full width
  and unmirrored.
- A card can ban any cards from following it. One that bans them all is flagged as a dead end, and
  stops the flea from starting, even if no card leads to it.
- A card's diagram has a flag, which flies the other way in a mirrored copy. The diagram is drawn
  smaller when the copy swings off the sheet, so that it stays clear of the writing.

### Hopping and picking

- You can let the flea hop, take one hop at a time, or skip to the end.
- Changing a card sweeps the dust away, so the counts always belong to the cards on show.
- The flea draws among the allowed cards in proportion to the areas of their copies of the picture,
  which the width multiplies. With even odds, a fern would never grow its tip. A copy counts as at
  least 3% of the picture, so flat cards get played.
- You can pick its next card with a lettered button. That card takes the place of the one that was
  drawn, for one hop at the pace of One hop, and then the flea waits. Picking changes no card, and a
  run with picks is judged like any other.
- A hop that's in the air lands before a pick, even if it's paused there, so it's that hop's bans
  that count. If it's the run's last hop, the pick isn't played.
- The button of a card that may not come next is disabled, and its key does nothing, unless the flea
  is too fast to follow. With a dead end, or once the run is over, nothing can be picked.

### Judging

- The first 40 hops are a warm-up, since the flea starts off the picture. They're counted and inked,
  but not judged.
- A footprint is a stray unless the target is within 3 to 6 units of it. A spot of the target is a
  gap unless a footprint is within 6 to 9. Those distances are taken across and down, on a grid, and
  nothing off the sheet is close to anything.
- A match needs 99.5% of the footprints on the target, and 99.5% of the target covered. Scores are
  rounded down. Any cards that reach both will do.

### Reading the dust

- Strays are red, and gaps are yellow. Pick a pair of cards in the report to see the strays that it
  made.
- Point at a footprint to see its trail, which is the last four hops that led to it, or all of them
  if there were fewer.
- A trail stops at the sheet's edge. If its footprint is off the sheet, an arrow inside the nearest
  edge points toward it, and the report says so. A flea whose run ends off the sheet isn't drawn.
- A trail's letters and its ring lie on top of its lines, the pins and the flea. A letter that would
  touch the ring or another letter moves to a clear spot close by.

### The tracing paper

- The tracing shows where the open card would carry the picture, and never looks at the answer's
  cards. It leaves out the spots that only a card that bans this one could have left. Where copies
  overlap, so that an allowing card could have too, a short run of your own cards decides.
- With the cards that drew the picture, at least 99% of each card's tracing is on the target, and
  together they cover at least 99% of it. A wrong card's tracing still spills.
- The paper is lifted once the flea has started. Its caption then says that it comes back when a
  card is changed, whether its switch is on or off.

### Pointers, keys and messages

- A press on a pin is a tap, which only opens its card, until the pointer is 5 screen pixels from
  where it went down. From then on it's a drag, even if it comes back. So a swipe that starts on a
  pin drags the pin.
- Scrolling changes nothing but which part of the page is seen. A finger or a pen chooses a
  footprint as it lifts from a tap. It changes a slider's card as it lifts too, or once it has gone
  16 pixels further sideways than up or down. Until then only the thumb moves, and that goes back if
  the page scrolls.
- The keys A to G pick a card. H, which starts and pauses the flea, acts once for each press, and
  the other keys repeat while they're held.
- The arrow keys move a pin. After a run, Tab goes past the pins to a magnifying glass, which they
  move over the footprints. Both leave an arrow with Alt, Control or Meta to the browser.
- Every message has a contrast of at least 4.5 to 1, in light and dark mode.

### Undo and saving

- The browser keeps your cards and seals, and the last 100 steps to undo and redo on each plate,
  each dare and the Sketchbook. Tabs that are open on one plate share its cards and its steps.
- Undo takes back the latest change to the open plate, whichever tab made it. A change that's made
  after an Undo drops the steps that could have been redone.
- A whole drag, or an arrow that's held on a pin, is one step. If the cards end as they began, Undo
  and Redo are left as they were.
- A match that's been shown is kept, whatever is being dragged in another window, and that drag is
  still one step.

### Surprises and dares

- Each surprise in the Sketchbook is drawn afresh. Nearly half have a narrowed or mirrored card, and
  about half of those are ferns with stalks.
- A dare gives a friend the picture and the pins, and none of the hops.
- A sketch is sent only if its own cards match it in three trial runs, and score at least 99.6% on
  both counts in a run that opens with each card. Last of all, it's refused if the cards that the
  friend would be dealt match it in one run.
- A link says how many cards it has, so one that's cut short is refused.

### Old saves and links

- Of the checks on a sketch, a link is held only to the three trials, so that old ones go on
  opening. So do those that don't say how many cards they have.
- Cards from before there were widths open at full width and unmirrored, and keep their pictures.
  Such a card is still saved and sent just as it was then.
- Seals are saved apart from the cards, but those that an older page saved with them still count.

## Known limits

### Playing

- A flea that's too fast to follow has all its lettered buttons enabled. If a pick turns out to be
  forbidden, the flea lands and waits without playing it, and nothing says why.
- The right cards can miss a dare, since its check is only trial runs, and the friend is then told
  "Not yet". An old link may need a few tries. The worst dare known that can be sent today misses
  about 1 run in 25:
  `?cards=6&dare=00093d011101d100a5010323019e025800dc020a120270018400aa03063d014602bb00c3040d2b012d02d500af050e1f0254016500c3`.
- On a hand-made dare with bans, a right card's tracing can be over 1% off the target. That takes a
  picture that runs a little off the sheet, or a card that's played in under about 1 hop in 250. It
  was so for 19 of 825 random decks that could be sent, and for none of 1,675 surprises.
- A link that's cut before the end of the word "dare" gets no warning, and opens the usual plate. An
  old link that has no number of cards opens as a smaller puzzle if it's cut between two cards.

### Keeping your work

- A browser that's killed can lose the last minute of what was saved.
- If one saved step is damaged, all of that plate's steps are dropped, with no message.
- Each notch of an arrow that's held on a slider is an Undo step, so a long hold can use up all 100.
  Letting go of Shift while an arrow is held on a pin splits its step in two.
- Two windows that edit at the same instant can write over each other's cards and steps, even on
  different plates, and opening a plate counts as an edit. If both match at the same instant, one
  seal can be lost.
- A tab that still runs an older page doesn't see new seals. One from before widths can't read a
  narrowed or mirrored card, so it refuses such a link, and its next change to such a plate replaces
  the cards and drops the steps.

### Browsers, colors and keyboards

- Stet's pages are experimental, and this one has been tried only in Chromium, with emulated touch.
  It hasn't been tried with a real phone, a pen or a screen reader.
- Dark forced colors, as in Windows' high contrast, all but hide the target, and make a banned
  card's round button look just like an allowed one's.
- The inks of cards C and E have a contrast of 4.3 and 4.4 to 1 on paper, a little under 4.5 to 1.
- The keys A to G go by the letter that's typed, so they play nothing with a Russian layout.
