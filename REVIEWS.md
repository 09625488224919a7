# Reviews

## 2027-01-09, of 74abc89

**One small bug,** which a player is unlikely to meet. This review looked where the one below didn't, again on the built page in Chromium.

### The bug

**A tab that's duplicated before its first order can enter the same race twice.**

- **Input.** With an empty book, open the page in a new tab and duplicate it at once. (The copy was made by `window.open`, which copies the tab's storage as Duplicate does.) In each tab, give Kettle pressure 1, and before Mad Jack answers, press New race and choose a rival.
- **Right answer.** One race, and "0 won, 1 lost". README.md says that a duplicated tab "adds its own only if it ends with other turns", as the form book's ticket did. The page does give that answer if a rival was chosen by New race before the tab was duplicated.
- **What it did.** It listed Race 1 and Race 2, each "Gave up" with the same single turn, and "0 won, 2 lost".

### What was tried

- The search, against a separate model that doesn't round: 90 races, 3,406 turns and 29,010 options, read from their reviews. Every expected margin was within 0.1 lengths, and every cost and luck within 0.2. The odds, the sure wins and the account's sums were exact. The model takes its rule of thumb from estimate.stet, so that rule wasn't checked.
- 80 choices by each of the three rivals, all of which agreed with the model.
- The book's pages, with 51 races: each page size, choosing a rival, coming back from a review, and another tab clearing the book while the last page was open.
- A frozen tab, and one that Back revives, while another tab clears the book and adds to it. Also going offline, plain HTTP, clearing the site's data under an open tab, and 30 quick restarts in the middle of a turn.
- Caps Lock, the number pad, AZERTY, keys after a horse goes home, and double clicks on "Got it", Cancel, "Back to the race" and "Clear the book" at eight window sizes.
- The three screens at 320 and 761 pixels, on a phone held sideways, and in high contrast.

### For the owner to decide

The four cases in the review below are still open. README.md's rules allow the first two of these.

1. **The move with the best chance of winning can be called a Mistake.** Against Mad Jack: Kettle 3; Cinder 4; Piston 4; Rivet 4; Kettle 2; Cinder 4; Kettle vents; Rivet 4, hiccup; Kettle 4; Cinder 4, hiccup; Piston vents; Cinder vents; Piston 4; Cinder 4; Kettle 4; Cinder 4, hiccup; Piston 3; Cinder 4; Piston vents; Rivet 4; Piston 2; Rivet vents; Piston 1. The review calls that last order a Mistake: "Piston, pressure 3 was worth 3.5 lengths more." With best play by both sides, the model has pressure 1 winning 99.3% of the time, and pressure 3 about 97%. Neither win is certain, so looking further for sure wins wouldn't change this. Should the chance of winning count?
2. **Passing up a sure win can be praised as "Good call, bad spin".** Against Mad Jack: Kettle 3; Cinder 4; Kettle 1; Rivet 4; Kettle 4; Cinder 4; Kettle 4; Rivet 4; Piston 4; Cinder 4; Piston 4; Cinder vents; Piston 4; Cinder 4; Piston 1, hiccup. That highlight opens turn 15, a 50% gamble whose finding is "Piston, vent was a sure win." Should such a turn be left out of the highlight?
3. **A light high-contrast theme hides parts of the page.** With forced colors, the Sound button is invisible while the sound is on, and so are the heat gauges and the legend's marks for Judgment and Luck. The chosen highlight's second line is white on cream. Racing still works, and nothing promises this mode.

## 2027-01-09, of d8bbdfb

**No bug found.** Everything here was tried on the built page, in Chromium.

### What was tried

- Random play in up to four tabs, against a model written from README.md: about 1,400 orders, 100 practices, 200 reviews and 66 entries in the book. It mixed in reloads during a turn, Back, duplicated tabs, giving up, resuming and clearing. The places, the odds, each practice's start, and the book's rows and totals all agreed with the model or the reviews.
- 2,219 turns in races against The Engine had 603 hiccups, with 605.3 expected. The Engine was always graded best, the sure wins were the model's, and reversing a spin changed no grade in 68 tries. The search's expected margins weren't worked out again.
- Double clicks on "Ride again from here" and on a rival, a held Enter, keys with modifiers, sorting by each column, and a phone's width.
- Full and forbidden storage, a refused entry, a restart, a race of 315 turns and a book of 2,000 races.

### For the owner to decide

README.md names the first three.

1. **A certain win that's five turns off can be called a Mistake.** Against Mad Jack: Piston 1; Cinder 4; Kettle 3; Rivet 4; Piston 1; Cinder 4, hiccup; Kettle 3; Rivet 4, hiccup; Kettle vents; Cinder 4, hiccup; Piston 1; Cinder vents; Kettle 4; Cinder 4, hiccup; Kettle 1; Cinder 4; Kettle 3; Cinder 4; Piston 3; Cinder vents; Piston 2; Cinder 4; Piston vents; Rivet 4. Piston is now cold at 16, and Rivet is at 6. Pressure 1, a vent and pressure 1 win with no risk. The review calls that first order a Mistake: "Piston, pressure 2 was worth 1.9 lengths more." Pressure 2 can hiccup, and go on to lose. Random play turned up ten more such Mistakes. Should the stewards look further for sure wins?
2. **A reload can undo spins, and enter one race twice, if the tab's storage is full.** Race A was taken up at turn 17 and finished, reloaded and finished again. The book had both "Won by 10" and "Won by 15". The page had said that changes couldn't be saved.
3. **Closing the tab dodges a loss.** Race B was closed two turns from its end, and never reached the book. New race would have entered it as a loss.
4. **A tab that clears the book while the site's local storage is full hides other tabs' new races.** It said "Your changes couldn't be saved on this device", and emptied the book. A race that another tab then gave up was listed there, but the first tab said "No races here yet" until it was reloaded. Nothing was lost. The page keeps only a few bytes in that storage, so this takes something else on the same site to fill it.

### What README.md called proved

These four slips were made together in a scratch copy, and `stet prove` still passed. The committed code has none of them. README.md now says where those proofs stop.

- Saving a practice also writes it over the tab's own race.
- Every entry gets the same key, so the book keeps only one race.
- Storing a review's figures empties the book, without asking.
- "Back to the race" gives an order.
