# Instructions for a Flea

A puzzle about the chaos game. You write a few hop cards, an inky flea plays them at random 40,000
times, and its footprints should make the picture that was asked for: a triangle, a snowflake, an
ammonite, lace, a star, a fern, a dragon, Koch's coast, or Barnsley's spleenwort with its stalk.

- **Write the cards.** Drag a card's pin, set how far it hops and turns, narrow or mirror it, and
  tap the cards that may not follow it. The tracing paper shows where the open card would carry the
  picture.
- **Let it hop,** or take one hop at a time, or skip to the end.
- **Pick its next card** yourself, with the lettered buttons under those, or the keys A to G.
- **Read the dust.** Strays are red and gaps are yellow. Point at a footprint to see the last four
  cards that put it there, or pick a pair of cards to see the strays that it made. With a keyboard,
  Tab past the pins to a magnifying glass, and move that with the arrow keys.
- **Draw your own** in the Sketchbook, save it as a picture, or send it to a friend as a puzzle.

Your cards and matches are kept in the browser, and so are the last 100 steps to undo and redo on
each plate, each dare and the Sketchbook. Tabs that are open on one plate share its cards and its
steps. A browser that's killed can lose the last minute of what was saved.

The page is written in Stet, whose pages are experimental, and it has been tried only in Chromium.

    stet run --watch     # serves it at http://127.0.0.1:8080, and needs Node 22.15 or later
    stet prove           # proves the claims
    stet test            # runs the tests, some of them in Chromium
    stet test --scripts  # also checks colors, flicks and two windows, and needs Python 3.10
    stet release         # writes the site to site/dist

In site/src, rules/ has plain functions and their claims, state/ has the vars, and views/ draws them.

## The rules, and how they're kept

The proofs are about the rules behind the page, for any cards. That the buttons and keys use those
rules, and that the page shows their answers, is only tested. So are the pace, taps and drags,
scrolling, the tracing, the messages' colors, saving and surprises. Distances are in units, and the
sheet is 1,000 units wide.

| Rule | What's proved | What else is only tested |
|-|-|-|
| The flea chooses only among the cards allowed. | No card is ever played straight after one that forbids it, whether it's drawn or picked. Setting a ban changes no other. | |
| A picked hop is a real hop. | A run refuses a pick just when it has no such card, or the card before forbids it. The hop leaves one footprint, where that card carries the flea, and adds one to that card's count alone. The other rules hold for runs with picks too. | When a pick is offered, that a hop in the air lands first, and that the flea then waits. That picking edits nothing, and that a run with no picks goes as it always did. |
| Each allowed card gets its share. | The draw is a raffle. A card holds a ticket for each thousandth of the picture's area in its copy, and at least 30. So an allowed card always holds at least 1 ticket in 163. | That the flea draws by those tickets, and that each is as likely as any other. |
| A card with no successor is flagged before starting. | The cards to flag are exactly those that forbid every card, and a run is refused just when there's one. A flea that has started never gets stuck, and hopping never panics. | |
| Every hop shrinks distances. | Each footprint is where its card carries the one before. The same hop from two spots leaves them at most 0.906 times as far apart, plus a tenth of a unit for rounding. The flea ends as far from the pin as the card's width and part of the way say, up to rounding. | That a hop turns as much as its card says, and that each slider's notch is the amount that its label says. |
| A hop narrows and mirrors first. | A hop lands as if the flea had first been moved across by the width and the mirror, and had then made a plain hop, up to rounding. A plain hop, at full width and unmirrored, only scales and turns. Same hop for all and Add a card copy both settings. | That the first seven plates and old links keep their pictures. |
| The counts add up to the hops made. | Each card's count is the number of footprints that it made, and the counts add up to the number of hops. Hopping on changes no earlier footprint. | |
| The counts and the verdict belong to the cards on show. | Each of today's ways to change the cards or the plate clears the run and the verdict. The next run starts with the cards on show. Editing, adding or removing one card leaves the others alone, except that bans on a removed card go too. | That the cards, the run and the verdict go on agreeing after that, as they must after Hop again. |
| Strays reveal the cards that put them there. | A footprint's trail is the last four hops that led to it, in order and joined up, or all of them if there were fewer. Each stray is blamed on its own last two cards, and the times that this pair was played are counted right. A trail's letters are placed at least 39 units from each other and from the footprint. | Which four pairs the report shows, that their totals leave out the warm-up, and which footprint the pointer finds. That each letter is near its hop, and that 39 units keeps letters and ring from touching. |
| The dust is compared with the target. | A target is the dust of a longer run of the cards that it's made from. After the first 40, a footprint is a stray just when none of that dust is close. A gap is a spot of the pictured target with no judged footprint close. Scores are rounded down, and it's a match just when both reach 99.5%. Sealing a plate takes a verdict that's a match. | That the finished run is judged against the open plate's target, and that this plate, and no other, gets the seal. |
| A dare has been tried before it's sent. | A sketch passes the check just when its cards match it in three trial runs, they score at least 99.6% on both counts in a run that opens with each card, and the friend's starting cards miss it in one run. A link is copied only after the check has passed. Only cards that win the three trials open from a link, and cards that pass the check always do, if their number is the link's and the slider can set their turns. The friend starts at full width and unmirrored. | Writing and reading the link, so that it holds the cards that were checked and is refused if it's cut short. That the trials differ from one another, and that later runs match too. That the friend gets the pins and none of the hops. |
| Undo brings back the cards that this plate had, and never another's. | In a list of steps, a change adds the cards from before it, keeps the last 100, and drops what could have been redone. One that ends as it began leaves Undo and Redo as they were. Undo and Redo each move by one step if there is one, and lose or reorder none. Beginning, undoing or redoing a step touches no other plate's saved cards or steps. | That each change is one step on the open plate, and that the list is saved and read back whole, after a reload or in another tab. If one saved step can't be read, all of that plate's steps are dropped. |

No proof covers two tabs that save at the same moment (Known limits, below). Apart from the one
about hopping, the proofs say nothing of a call that panics. Those about clearing the run rest on
Stet's model of a page's vars, which is experimental. Those about distances rest on a table of sines
and cosines, which is checked as it's built, and hold within fifty sheets of the corner, which the
flea is proved never to leave.

Tests check that each plate can be matched with the page's controls, and that its answer stops
matching if one slider is a notch off, a mirror is turned off or any ban is lifted. The one
exception is the Spleenwort's stalk, which may be a notch longer.

The page tests change the cards in every way that the page offers, and play long sessions against a
plain model, in one tab and in two that take turns. After every event, the `tested claim`s in state/
check that the flags, the run, the verdict, the cards and what's saved agree. Those aren't proved.

These rules are tested, and not proved:

- **Every message can be read,** with a contrast of at least 4.5 to 1 in light and dark mode. A script
  brings up each one, and measures the words in a picture of the window.
- **Scrolling changes nothing but which part of the page is seen.** A test swipes from every control
  and the sheet, and a script stops a gliding page with a finger. Both use Chromium's emulated touch.
- **The right cards' tracings look right.** With the cards that drew the picture, at least 99% of each
  card's tracing is on the target, and together they cover at least 99% of it. That's tested for the
  plates and 100 surprises, and so is that wrong cards still spill. Known limits has the exceptions.
- **A match that's been shown is kept, whatever is being dragged in another window,** and the drag is
  still one step. That's tested with the two saves in either order, and in two real windows.

## Known limits

- Two windows that both edit at the same instant can write over each other's cards and steps, even on
  different plates. Opening a plate counts as an edit. If both match at the same instant, one seal
  can be lost.
- On a hand-made dare with bans, a right card's tracing can be over 1% off the target in two cases.
  One is a picture that runs a little off the sheet. The other is a deck with a card that's seldom or
  never played, under about 1 hop in 250, since the target has too little of its copy to go by. That
  was so for 19 of 825 random decks that could be sent, and for none of 1,675 surprises.
- Each notch of an arrow that's held on a slider is an Undo step.
- Letting go of Shift while an arrow is held on a pin splits its step in two.
- Dark forced colors, as in Windows' high contrast, hide the target.
- The keys A to G go by the letter that's typed, so they play nothing with a Russian layout.
- A link that's cut before the end of the word "dare" gets no warning, and opens the usual plate.

## What the brief left open

- A hop goes from a tenth to nine tenths of the way, in fifteen notches, and turns in steps of 5°.
  There are one to seven cards.
- A card's width is flat, 1/4, 1/2, 3/4 or full, and it can be mirrored. A hop first multiplies the
  flea's distance to the left or right of the pin by the width, and a mirror swaps the two sides.
  Then it goes its part of the way and turns, and leaves one footprint. Cards are dealt at full
  width and unmirrored, and so are those in older saves and links.
- The flea picks among the allowed cards in proportion to the areas of their copies of the picture,
  which the width multiplies. There's a floor for the smallest, which counts as 3% of the picture,
  so flat cards get played. With even odds, a fern would never grow its tip.
- Any dead end stops the flea from starting, even one that no card leads to.
- A picked card takes the place of the one that the flea had drawn, for one hop at the pace of One
  hop, and then the flea waits. A hop that's in the air lands first, even one that's paused there.
  If that's the run's last hop, the run ends and the picked card isn't played. Picking changes no
  card, and a run with picks is judged like any other.
- **Bans and dead ends hold for picks too.** The button of a card that may not come next is disabled,
  and its key does nothing. While a hop is in the air, it's that hop's bans that count. A flea that's
  too fast to follow has all its buttons enabled, and if the pick turns out to be forbidden, it lands
  and waits without playing it. With a dead end, or once the run is over, nothing can be picked.
- The first 40 hops are counted and inked but not judged, since the flea starts off the picture.
- A match needs 99.5% of the footprints on the target, and 99.5% of the target covered. A footprint
  is on the target within 0.3% to 0.6% of the sheet's width, and covers it within 0.6% to 0.9%. Those
  distances are taken across and down, on a grid, and nothing off the sheet is close to anything.
  Any cards that do that will do.
- Changing a card sweeps the dust away, so the counts always belong to the cards on show.
- A card's diagram has a flag on the sheet, which flies the other way in a mirrored copy. It's drawn
  smaller when the copy swings off the sheet, so that it stays clear of the writing.
- A card's tracing leaves out the spots that only a card that forbids it could have left. Where copies
  overlap, so that an allowing card could have too, a short run of the player's own cards decides.
  The tracing never looks at the answer's cards.
- The tracing paper is lifted once the flea has started. Its caption then says that it comes back
  when a card is changed, whether its switch is on or off.
- Each surprise is drawn afresh. Nearly half have a narrowed or mirrored card, and about half of
  those are ferns with stalks.
- A trail stops at the sheet's edge. If its footprint is off the sheet, an arrow inside the nearest
  edge points toward it, and the report says so. A flea whose run ends off the sheet isn't drawn.
- A trail's letters and its ring lie on top of its lines, the pins and the flea. A letter that would
  touch the ring or another letter moves to a clear spot close by.
- A press on a pin is a tap, which only opens its card, until the pointer is 5 screen pixels from
  where it went down. From then on it's a drag, even if it comes back.
- A finger or a pen chooses a footprint as it lifts from a tap. It changes a slider's card as it lifts
  too, or once it has gone 16 pixels further sideways than up or down. Until then only the thumb
  moves, and that goes back if the page scrolls. A swipe that starts on a pin drags the pin.
- H acts once for each press, and the other keys repeat while they're held. An arrow with Alt,
  Control or Meta is left to the browser by the pins and the magnifying glass.
- Undo takes back the latest change to the open plate, whichever tab made it. A whole drag, or
  an arrow that's held on a pin, is one step, or none if the cards end as they began. A change that's
  made after an Undo drops the steps that could have been redone.
- A sketch can be sent as a puzzle only if its own cards match it with a little to spare, whichever
  is played first. Those are trial runs, so the right cards can still miss once in a while. A link
  is held to less, so that old ones go on opening, and those may need a few tries.
- A sketch isn't sent if the cards that the friend would be dealt match it in one trial run. That's
  asked last, after the other refusals, and isn't asked of a link.
- A link says how many cards it has, so one that's cut short is refused. Older links don't, and one
  of those that's cut between two cards opens as a smaller puzzle.
- A card at full width and unmirrored is saved and sent just as it was before there were widths. A
  tab that still runs the page from before them can't read any other card, so it refuses such a
  link, and its next change to such a plate replaces the cards and drops the steps.
- Seals are saved apart from the cards. Those that an older page saved with them still count, but a
  tab that still runs that page doesn't see new ones.

## Stet's parts

The page uses the starter's look, icons, tabs, dialog, toasts and shortcuts. It leaves these out:

- extra/undo, since its steps can't be saved, and so can't outlast a reload or reach another tab.
- extra/zoomable, since dragging on the sheet already moves pins, and 40,000 grains of dust show
  nothing new when they're enlarged.
- extra/data_table, since the four pairs that stray most are a list of buttons, with nothing to
  sort or filter.
- Tooltips, since every button has its name or its card's letter written on it.
