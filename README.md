# Instructions for a Flea

A puzzle about the chaos game. You write a few hop cards, an inky flea plays them at random 40,000
times, and its footprints should make the picture that was asked for: a triangle, a snowflake, an
ammonite, lace, a star, a fern or a dragon.

- **Write the cards.** Drag a card's pin, set how far it hops and turns, and tap the cards that may
  not follow it. The tracing paper shows where the open card would carry the picture.
- **Let it hop,** or take one hop at a time, or skip to the end.
- **Read the dust.** Strays are red and gaps are yellow. Point at a footprint to see the last four
  cards that put it there, or pick a pair of cards to see the strays that it made.
- **Draw your own** in the Sketchbook, save it as a picture, or send it to a friend as a puzzle.

Your cards and matches are kept in the browser. The page is written in Stet, whose pages are
experimental, and it has been tried only in Chromium.

    stet run --watch    # serves it at http://127.0.0.1:8080, and needs Node 22.15 or later
    stet prove          # proves the claims
    stet test           # runs the tests, some of them in Chromium
    stet release        # writes the site to site/dist

In site/src, rules/ has plain functions and their claims, state/ has the vars, and views/ draws them.

## The rules, and how they're kept

| Rule | Proved, for every deck | Only tested |
|-|-|-|
| The flea chooses only among the cards allowed. | No card is ever played straight after one that forbids it. | That the buttons set the right bans, and that every card that's allowed does get played. |
| A card with no successor is flagged before starting. | The dead ends found are exactly the cards that forbid every card, and a run is refused just when there's one. A flea that has started always has a card that it may play. | The flag on the card, and the disabled buttons. |
| Every hop shrinks distances. | Two spots end up at most 0.906 times as far apart, give or take a ten-thousandth of the sheet for rounding. That holds within fifty sheets of the corner, which the flea never leaves. It rests on a table of sines and cosines, which is checked as it's built. | That a hop goes just as far, and turns just as much, as its card says. |
| The counts add up to the hops made. | Each card's count is the number of footprints that it made, and their sum is the number of hops. | That the cards and the tally show those counts. |
| Strays reveal the cards that put them there. | A footprint's trail has the last four cards played, in order, or all of them if there were fewer. After the warm-up, a footprint is a stray just when the target doesn't cover it. | What the target covers, the two scores, the ranking of pairs, and which footprint the pointer finds. |

All that's drawn is only tested, and so are the pace, undo, saving and links. Tests also check that
each plate can be matched with the page's controls, and that its answer stops matching if one slider
is a notch off or a ban is lifted.

## What the brief left open

- A hop goes from a tenth to nine tenths of the way, in fifteen notches, and turns in steps of 5°.
  There are one to seven cards.
- The flea picks among the allowed cards in proportion to the areas of their copies of the picture,
  with a floor for the smallest. With even odds, a fern would never grow its tip.
- Any dead end stops the flea from starting, even one that no card leads to.
- The first 40 hops are counted and inked but not judged, since the flea starts off the picture.
- A match needs 99.5% of the footprints on the target, and 99.5% of the target covered. A footprint
  is on the target within 0.3% to 0.6% of the sheet's width, and covers it within 0.6% to 0.9%. Any
  cards that do that will do.
- Changing a card sweeps the dust away, so the counts always belong to the cards on show.
- A sketch can be sent as a puzzle only if three trial runs of its own cards match it.

## Stet's parts

The page uses the starter's look, icons, tabs, dialog, toasts, shortcuts and extra/undo. It leaves
these out:

- extra/zoomable, since dragging on the sheet already moves pins, and 40,000 grains of dust show
  nothing new when they're enlarged.
- extra/data_table, since the four pairs that stray most are a list of buttons, with nothing to
  sort or filter.
- Tooltips, since every button has its name written on it.
