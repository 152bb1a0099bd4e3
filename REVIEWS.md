# Reviews

## 2027-01-08: edition 3, at ac752e0

Two bugs, both in what a returning player is told about their save. None in the water or the money.

### What was tried

All of it was on the built page, in Chromium.

- 24 whole decades (960 nights), with every kind of order, beside a copy of the rules in JavaScript.
  The till, reputation, receipts, water figures, survey's sum and valuation always agreed. No drip
  was drawn in a wrong place, and no night cost more than its survey.
- The ticket's seven cases, ruin, debt, and a save of 2,000 moves, where a click took 24 ms.
- Double clicks, held keys, keys behind a dialog, a drag from a bucket's spot, two tabs, full
  storage, a killed browser, old and damaged saves, and touch screens from 320 pixels wide.

A save below is the text in localStorage under `stet-account/:unsent/diary`.

### Bugs

**1. On a short phone screen, an old game is carried on without the player seeing that the rules
have changed.**
- Input: on a touch screen of 390 × 664, open the save of the ticket's case 7:
  `{"seed":1871,"edition":2,"moves":[{"order":{"place_bucket":10}},"open_doors"]}`.
  Without scrolling, tap "Open for the night".
- Right answer: the player sees the notice before they can play on. README.md says that a game
  played by other rules "is never carried on without the player being told".
- What it did: the first screen has the cutaway, the new till of £105 and "Open for the night", but
  no word of the notice, which is behind the desk's buttons. The tap plays the night and saves it as
  edition 3, and the notice is gone for good.
- The same happens at 360 × 640 and 375 × 629. At 320 × 568 and 844 × 390 the notice is below the
  screen, while the cutaway takes orders. At 390 × 740 it can be read.

**2. A save that can't be read is replaced with no warning, if an earlier release's finished game is
still in the browser.** This is rare, since it takes both.
- Input: under the earlier releases' key, `diary`, put `{"seed":1871,"moves":[…]}` with thirteen
  `"open_doors"`, which is a game that ended in ruin. As the save, put what a rollback could leave:
  `{"seed":5,"moves":["open_doors","a_later_release_has_this"],"edition":4}`. Open the page, and
  click "Inherit it again".
- Right answer: "Your saved game couldn't be read", as without the older game. README.md says that
  "a save that can't be read is reported".
- What it did: it showed the older game's verdict, under "The rules have changed, and your game has
  been replayed by the new ones". So the player is told that their game ended in ruin, and never
  that it couldn't be read. The click replaced the save. Its text was left under `diary.unread`,
  which the page doesn't offer.
- There's no warning either if the older game was left in the morning, as
  `{"seed":1871,"moves":["open_doors"],"has_news":true}`. If it was left by day there is one, but it
  calls the older game "this new one".

### For the owner to decide

- **Should slates say that they'll shed a patch's water, on the day before they let it in?** In the
  first game, set buckets over the east sides of Coot and Otter and both sides of Swan, hire a
  porter, and play a night. Book East slates 5, and play eight more. Inspect, and patch East slates
  4. East slates 5 are blue, and say "Tight. They shed the rain, and any that a patch sends down."
  That night they wear loose, the patch's water gets in there, and Teal is soaked, for £9. A survey
  does draw that route, and names Teal. Without one nothing warns of it, and the morning never says
  that slates have come loose. A test shows that the rule is meant, but the words promise more.
- **Should a shut room be marked "At risk"?** On the first day, refurnish Swan and shut it. Its label
  says only "Shut", and the desk names Otter, Coot and Perch. That night its £35 of furniture is
  ruined. The survey foresaw that, but shows it only by the drip and the label's color.
- **May a damp guest get back more than they paid?** README.md's question is still open. The page
  stops at the rent, as SPEC.md says.

## 2027-01-08: edition 3 again, at fe6878a

Two new bugs, and a wider case of the first one above. The code hasn't changed, so both of those
are still open.

### What was tried

This looked where the review above didn't, on the built page in Chromium unless it says otherwise.

- Where a click or a tap lands, for every slate, timber, bucket and room of a late game by mouse,
  and for the first day's red slates by finger. See bug 1.
- Changing one thing and comparing the night: a porter more, or a bucket fewer, on each of 1,317
  days in 50 games, by `stet eval`. See bug 2.
- These all behaved: sorting the books, with debts in them; taps outside a dialog; keys with
  modifiers, or after a button has gone; tooltips in the pointer's way; a pinch that starts on two
  buckets' spots; Back to a page that was left in a storm; reloading or closing just after a move;
  blocked storage; dark mode; and short, wide windows.

### Bugs

**1. Picking red slates often picks a timber, and on a phone it usually does.**
- Input: open a new game on a touch screen of 390 × 740. Do as the welcome says, and tap the red of
  West slates 1, at (191, 215). Or tap West slates 5 at (104, 273), or East slates 4 at (265, 258).
- Right answer: those slates, with "Lay new slates" and "Patch with tar". The welcome says "Pick any
  red slates", and README.md asks for zooming only "to reach the timbers".
- What it did: it picked East rafter 1, West rafter 5 and the East strut, and offered to replace
  each, which stops no leak. Of 159 taps spread over the red of the four leaking runs, 44 picked
  the slates that were tapped, and the rest picked timbers. At full zoom, 46 still missed.
- With a mouse, the lower third of each of the house's slates picks a timber. At 1366 × 768, a click
  on the red at (272, 255) picks West rafter 5.

**2. Hiring another porter can wet a guest who would have stayed dry.** This is rare: refunds rose
with one more porter 6 times in those 1,317 days, once from £20 to £34.
- Input: open this save, which has two porters. Hire a third, and play the night.
  ```
  {"seed":1885,"edition":3,"moves":[{"order":{"place_bucket":3}},{"order":{"place_bucket":5}},
  {"order":{"place_bucket":10}},{"order":{"place_bucket":11}},{"order":"hire_porter"},
  "open_doors","open_doors","open_doors","open_doors","open_doors","open_doors","open_doors",
  {"order":{"place_bucket":7}},{"order":"hire_porter"}]}
  ```
- Right answer: "No complaints", as with two porters or with four. No written rule promises this,
  but the rain and the buckets are the same, and three porters can do all that two did.
- What it did: Heron took 2 pints, and its guest got £4 back, on top of the third porter's £9.
  There's no survey that day, so nothing warned of it.
- It happens in the first game's weather too. Set buckets over the east sides of Coot and Otter and
  both sides of Swan, hire a porter, and play five nights. Patch East slates 1, set buckets over
  both sides of the Royal Suite, hire a second, and play two. Set one over the east side of Heron,
  and play two more. On the next night, Heron is damp with two porters (5 pints, £10), and soaked
  with three (7 pints, £13).

**The first bug of the review above also hides "Your saved game couldn't be read".**
- Input: at 360 × 640, 375 × 629 or 320 × 568, open the save
  `{"seed":5,"moves":["open_doors","x"],"edition":4}`, and tap a bucket's spot without scrolling.
- Right answer: the warning is seen first. README.md says that such a save "is reported".
- What it did: the warning was behind the desk's buttons or below the screen. The tap replaced the
  save, and the warning was gone.

### For the owner to decide

- **Should a porter who's hired by day empty the full buckets before the rain?** In the first game,
  set a bucket over the east side of Coot, play a night, and hire a porter. "Pick it up" is refused,
  since "only a porter can carry that down", while the desk shows "1 porter". The bucket is still
  full when the rain begins, and Coot gets wet. The ticket's case 5 expects that night, but nothing
  on the page says why the porter didn't help.
- **Should the page warn that another bucket can make a night worse?** It takes a share of the
  porters' time, whatever room is under it. Taking one bucket away lowered the refunds 48 times in
  those 1,317 days, once from £34 to £13. Only a survey shows it.
- **Should picking something on a phone move the page under the finger?** At 667 × 375, scroll until
  Swan is at the bottom of the screen, and tap it twice, half a second apart. The page jumps to the
  desk, and the second tap plays the night, which can't be undone. Quicker double taps are ignored.
- **Should a screen reader be told which spots have buckets, and which slates leak?** A bare spot
  and one with a bucket are both "Bucket over the west side of Swan", and pressing the bare one
  spends £3. Worn slates give their wear, but broken ones say nothing until they're picked.
