# Reviews

## 2027-01-08: edition 3, at ac752e0

Two bugs, both in what a returning player is told about their save. None in the water or the money.

### What was tried

All of it was on the built page, in Chromium.

- 24 whole decades (960 nights), with every kind of order, beside a copy of the rules in JavaScript.
  The till, reputation, receipts, water figures, survey's sum and valuation always agreed. No drip
  was drawn in a wrong place, and no night cost more than its survey.
- The ticket's seven cases, ruin, debt, and a save of 2,000 moves, where a click took 24 ms.
- Double clicks, held keys, keys behind a dialog, a drag from a bucket's spot, two tabs, full
  storage, a killed browser, old and damaged saves, and touch screens from 320 pixels wide.

A save below is the text in localStorage under `stet-account/:unsent/diary`.

### Bugs

**1. On a short phone screen, an old game is carried on without the player seeing that the rules
have changed.**
- Input: on a touch screen of 390 × 664, open the save of the ticket's case 7:
  `{"seed":1871,"edition":2,"moves":[{"order":{"place_bucket":10}},"open_doors"]}`.
  Without scrolling, tap "Open for the night".
- Right answer: the player sees the notice before they can play on. README.md says that a game
  played by other rules "is never carried on without the player being told".
- What it did: the first screen has the cutaway, the new till of £105 and "Open for the night", but
  no word of the notice, which is behind the desk's buttons. The tap plays the night and saves it as
  edition 3, and the notice is gone for good.
- The same happens at 360 × 640 and 375 × 629. At 320 × 568 and 844 × 390 the notice is below the
  screen, while the cutaway takes orders. At 390 × 740 it can be read.

**2. A save that can't be read is replaced with no warning, if an earlier release's finished game is
still in the browser.** This is rare, since it takes both.
- Input: under the earlier releases' key, `diary`, put `{"seed":1871,"moves":[…]}` with thirteen
  `"open_doors"`, which is a game that ended in ruin. As the save, put what a rollback could leave:
  `{"seed":5,"moves":["open_doors","a_later_release_has_this"],"edition":4}`. Open the page, and
  click "Inherit it again".
- Right answer: "Your saved game couldn't be read", as without the older game. README.md says that
  "a save that can't be read is reported".
- What it did: it showed the older game's verdict, under "The rules have changed, and your game has
  been replayed by the new ones". So the player is told that their game ended in ruin, and never
  that it couldn't be read. The click replaced the save. Its text was left under `diary.unread`,
  which the page doesn't offer.
- There's no warning either if the older game was left in the morning, as
  `{"seed":1871,"moves":["open_doors"],"has_news":true}`. If it was left by day there is one, but it
  calls the older game "this new one".

### For the owner to decide

- **Should slates say that they'll shed a patch's water, on the day before they let it in?** In the
  first game, set buckets over the east sides of Coot and Otter and both sides of Swan, hire a
  porter, and play a night. Book East slates 5, and play eight more. Inspect, and patch East slates
  4. East slates 5 are blue, and say "Tight. They shed the rain, and any that a patch sends down."
  That night they wear loose, the patch's water gets in there, and Teal is soaked, for £9. A survey
  does draw that route, and names Teal. Without one nothing warns of it, and the morning never says
  that slates have come loose. A test shows that the rule is meant, but the words promise more.
- **Should a shut room be marked "At risk"?** On the first day, refurnish Swan and shut it. Its label
  says only "Shut", and the desk names Otter, Coot and Perch. That night its £35 of furniture is
  ruined. The survey foresaw that, but shows it only by the drip and the label's color.
- **May a damp guest get back more than they paid?** README.md's question is still open. The page
  stops at the rent, as SPEC.md says.
