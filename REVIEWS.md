# Reviews

## 2027-01-09, of d8bbdfb

**No bug found.** Everything here was tried on the built page, in Chromium.

### What was tried

- Random play in up to four tabs, against a model written from README.md: about 1,400 orders, 100 practices, 200 reviews and 66 entries in the book. It mixed in reloads during a turn, Back, duplicated tabs, giving up, resuming and clearing. The places, the odds, each practice's start, and the book's rows and totals all agreed with the model or the reviews.
- 2,219 turns in races against The Engine had 603 hiccups, with 605.3 expected. The Engine was always graded best, the sure wins were the model's, and reversing a spin changed no grade in 68 tries. The search's expected margins weren't worked out again.
- Double clicks on "Ride again from here" and on a rival, a held Enter, keys with modifiers, sorting by each column, and a phone's width.
- Full and forbidden storage, a refused entry, a restart, a race of 315 turns and a book of 2,000 races.

### For the owner to decide

README.md names the first three.

1. **A certain win that's five turns off can be called a Mistake.** Against Mad Jack: Piston 1; Cinder 4; Kettle 3; Rivet 4; Piston 1; Cinder 4, hiccup; Kettle 3; Rivet 4, hiccup; Kettle vents; Cinder 4, hiccup; Piston 1; Cinder vents; Kettle 4; Cinder 4, hiccup; Kettle 1; Cinder 4; Kettle 3; Cinder 4; Piston 3; Cinder vents; Piston 2; Cinder 4; Piston vents; Rivet 4. Piston is now cold at 16, and Rivet is at 6. Pressure 1, a vent and pressure 1 win with no risk. The review calls that first order a Mistake: "Piston, pressure 2 was worth 1.9 lengths more." Pressure 2 can hiccup, and go on to lose. Random play turned up ten more such Mistakes. Should the stewards look further for sure wins?
2. **A reload can undo spins, and enter one race twice, if the tab's storage is full.** Race A was taken up at turn 17 and finished, reloaded and finished again. The book had both "Won by 10" and "Won by 15". The page had said that changes couldn't be saved.
3. **Closing the tab dodges a loss.** Race B was closed two turns from its end, and never reached the book. New race would have entered it as a loss.
4. **A tab that clears the book while the site's local storage is full hides other tabs' new races.** It said "Your changes couldn't be saved on this device", and emptied the book. A race that another tab then gave up was listed there, but the first tab said "No races here yet" until it was reloaded. Nothing was lost. The page keeps only a few bytes in that storage, so this takes something else on the same site to fill it.

### What README.md called proved

These four slips were made together in a scratch copy, and `stet prove` still passed. The committed code has none of them. README.md now says where those proofs stop.

- Saving a practice also writes it over the tab's own race.
- Every entry gets the same key, so the book keeps only one race.
- Storing a review's figures empties the book, without asking.
- "Back to the race" gives an order.
