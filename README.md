# The Hiccuping Horse Race

This game helps you to tell a good decision from good luck. You race two steam horses round a narrow track, and every order shows its odds of misfiring. Afterward the stewards grade each choice by what was known at the time, and chart how much ground you gained through judgment and how much through luck.

It's a web page of HTML and SVG, written in Stet. Stet's pages are experimental, and this one has only been tried in Chromium.

## Ride your first race

You need Stet, and Node 22.15 or later. Run this in the project's folder, and open http://127.0.0.1:8080.

    stet run --watch

1. Your horses are the blue ones, Kettle and Piston, and your rival is Mad Jack. Point at Kettle's "Pressure 1" to see its stride chalked on the track, and then press it. It has a 0% chance of a hiccup, so the commentary says "Kettle trots to 3."
2. Mad Jack answers. Kettle is warmer now, and the same button says "5% hiccup".
3. Give any order that you like on each of your turns, until one stable has both horses home. The keys 1 to 5 give Kettle's orders, and Q to T give Piston's.
4. Press "Ask the stewards". Their review has a headline, a chart and an account of your margin.
5. Drag the slider under the chart back to turn 1. It's graded Sound, with "Kettle, pressure 4 was worth 0.4 lengths more." and "No luck came into it."

From there, "Ride again from here" lets you try another order, "New race" offers three rivals, and "Form book" shows your record.

## The rules

### The race

You go first, and each turn is one order to one horse. The first stable to get both horses round the 20 lengths wins.

- **Pressure** 1, 2, 3 or 4 strides 3, 4, 5 or 6 lengths. A cold horse hiccups 0%, 5%, 15% or 25% of the time, as a wheel of 20 slots decides.
- **Heat** rises by the pressure of each attempt, up to 10. Each mark adds 5 points to the odds.
- **A hiccup** goes nowhere, and kicks the nearest horse within 4 lengths behind, friend or rival, back as far as the pressure.
- **Venting** takes a turn and clears a horse's heat, if it has any. It blows rivals within 2 lengths onto the verge, where their next stride is 2 shorter.
- **A horse is jostled** back to the next free place if it's landed on, or kicked onto another.
- **A horse is safe** from the others' moves in the gate, at home and on the verge.

### The review

The stewards search four turns ahead, over every choice and both results of every spin, and estimate the rest. That gives each move an expected winning margin. Sure wins aside, the best move has the best margin, which isn't always the best chance of winning, and the foot of every review says so.

- **A choice costs** whatever it falls short of the best one by. Up to 0.5 lengths is sound, and 1.5 or more is a mistake.
- **A sure win** comes first, for either rider. That's a move whose rider can win within the four turns, counting that one, however the wheel falls and whatever the other side does. Every sure win is best and costs nothing, and the options list it first, marked "sure win". Any other move on that turn costs what its margin falls short of the highest sure win's, but at least 0.1 lengths, and its finding names that win. A certain win that's further off isn't recognized, and can be marked down.
- **The Engine** uses the same search, and plays the highest sure win if it has one.
- **Judgment** is what the rival's choices cost, less what yours did.
- **Luck** is what each spin was worth, less what its odds promised.
- **Unforeseen** is the rest of the real margin: going first, what lay beyond the search, and any gap that a sure win opens between a move's cost and its margin.
- **The headline** credits whichever of those three did most for the winner. If Unforeseen is strictly the greatest, it's "The stewards are baffled", and the summary adds what you gained or lost by it. A race that you gave up says so instead, and its summary has only judgment and luck.
- **Each highlight** is your strongest turn of its kind, if you had one. A turn that passed up a sure win never counts for "Good call, bad spin".
- **The chart** numbers every tenth turn, or each one if there are fewer than ten.

### The form book

Every tab shares the book, without a reload and even if local storage is full, and it outlasts the browser. Nothing in it changes a race, and keys give no orders there. A rival who was thinking still takes that turn, as under the rules dialog.

- **A race is entered once, with its last spin,** whatever you reload. New race gives up an unfinished one that has any turns, which is entered as a loss with your lead as its margin.
- **A duplicated tab** adds a race only if it ends with other turns: another move, another stop of the wheel, or more or fewer of them. That holds even if it's duplicated before the first order. Tabs that were opened separately always make separate races.
- **The rows** are newest first, and are numbered from the oldest, whichever rival you choose. Each opens its whole review. Given away is what your own choices cost, divided by your turns.
- **The totals, the chart and "the latest ten"** cover the reviewed races, against the rival that you choose or all three. Figures are added up first and rounded once, with halves going up.
- **The stewards** go through the book while it's open and after a race has ended, but never while a race or a practice is being run with the book shut.
- **"Clear the book"** asks first, and then empties it for every rival and tab, for good. A race that's under way is still entered when it ends, even if a copy of it was given up and cleared.

### Practice

In any review, each of your own turns offers "Ride again from here".

- **A practice starts from that turn's field,** with the same rival, earlier turns and spins. It's your move, and the wheel is spun afresh.
- **A label** such as "Practice from turn 9" stands over its track and its review. That review goes from turn 1, and you can ride again from it too.
- **It never counts in the form book,** whether you finish it or leave it.
- **A tab has one practice,** which another practice or a new race ends.
- **A race that's under way waits** just as it was. "Resume your race" ends the practice and goes back to it. New race gives it up, and warns you first.

### Saving, and its limits

- Each tab keeps its own race and practice, which outlast a reload but not the tab. An unfinished race whose tab is closed isn't entered.
- A spin is saved before it's shown, so neither a reload nor Back takes it back. A saved race is checked against the rules as it's loaded, but someone who edits it can choose their own spins.
- If the browser refuses a turn, the page says so and the race goes on, but a reload loses that turn. If that reopens a race that had ended, ending it another way enters it again.
- If it refuses an entry, the page says so and racing goes on. The entry is listed only in its own tab until it can be stored, which is tried again at the next entry or reload.
- If it refuses a clear, the page says so and nothing changes in any tab.
- An entry that can't be read, or whose turns break the rules, is left out and takes no number. The book says how many were. Damaged figures are worked out again.
- A finished race from before the form book is entered once its tab can store it anew. Two copies of one that were made back then count as two races.

### What you see

- Each button says whom it jostles or may kick, in red if that's your own horse. The letter keys need a Latin layout, but the buttons work on any.
- A horse's tag gives its name, heat and place. A horse on the verge is drawn smaller and tethered to a peg at its place, since it may have to stand a little way off. Once they're at rest, neither covers a horse, a tag or any words, apart from the numbers on the track.
- A high-contrast theme, light or dark, is followed everywhere but on the track and the horses. Marks then differ by shape: lit heat is filled, Luck's line is dashed, a hiccup is a ring, and a warning about your own horse is on a filled label.

## What is proved, and what is only tested

    stet prove           # proves the claims
    stet test --scripts  # runs the tests, which need Chromium and Python 3

### Proved

The proofs hold for every call that returns. They cover what the page works out, and stop short of what it draws and of the browser's storage.

- **Hiccups follow the odds, for both sides.** A move's percentage is exactly the share of the slots that make it hiccup. Each turn has one spin, drawn from all 20, and it stands. A stride fails only when it hiccups, so one at 0% never does.
- **The rival never sees a result in advance.** The wheel is only spun once a move has been chosen, and the rival can't try one move and take another. Nothing stands in for the wheel, and nothing else draws a random number, apart from the browser's making an id for each race.
- **The track follows the rules of the race,** with the numbers above. Positions and pressure are whole numbers, and no two horses share a place on the rail. More pressure is always a longer stride and worse odds, and less heat is better odds.
- **An unlucky spin never makes a mistake.** A decision gets the same grade, cost and judgment whichever slot comes up. Every allowed move is weighed, and costs and grades follow from the expected margins by the rules above.
- **The stewards find every sure win,** call nothing else one, and list them first. A sure win is always graded best, and passing them all up never is.
- **The Engine's choice is always graded best,** and is the highest sure win if there is one. Every rival has a move until the race is over.
- **No choice can earn luck.** A move's luck averages to within 0.05 lengths of zero over the 20 slots, and a move with no risk has none.
- **The review agrees with itself.** The chart's points and the account's totals are sums of the turns, each gain goes to the right side and line, and the margin is the real one. The headline, the summary's figures and the highlights follow their rules. Unforeseen is whatever is left, so no proof says that it's small.
- **A saved race comes back as it was.** Each turn is sent to be saved before it's shown, with the rival and every earlier turn.
- **A race is handed to the book with its last spin, or when it's given up after a turn or more.** Its entry holds just the turns that were run. Every stored entry is listed once, with its own result and numbered by its time, unless it's cleared or can't be read. A clear does nothing until you agree.
- **The book's figures are the reviews',** added up and rounded as above. A race is a win only if both of your horses got home.
- **The book's own screens can't start a race or give an order,** and nor can a key while it's open.
- **A practice starts from its turn's field,** with the same earlier moves and spins. Beginning, riding or leaving one hands nothing to the book. New race only gives up the tab's own race, and starts the next with no turns.
- **No sound is started while the sound is off.** One that has begun plays out, within about a second.

### Only tested

- **The search's expected margins** are compared with endings worked by hand, and with slow models that go two and four turns deep. The estimate at the end of the search is a rule of thumb, which the models share.
- **How Mad Jack and Miss Pym choose** is tested, as is that the page plays the choice of the rival that you picked.
- **All that the page shows** is read back by tests, which also cover the keyboard, narrow screens and crowds on the track. That includes who beat whom, the words for a race that you gave up, that a review is of the right race, and that "Ride again from here" is offered on your turns and uses the turn on show.
- **All that's stored** is tested for being written to the right place, left alone and read back, even if an earlier version wrote it. So it's only tested that each race gets one entry with the right time and figures, that an old save is entered, that a clear reaches every tab or none, that nothing else removes an entry, and that the book and a practice leave your race as it was. The tests cover reloads, several tabs, damaged saves and a full browser.
- **What needs a real browser** is tried in Chromium by the scripts in test/. They cover Back, tabs that act at once, a restart, that sounds do start, and that the moves and the review are the same without a worker. They measure contrast in Chromium's own two forced themes at a laptop's width, and in no real system's. They also time a book of 500 races, which opens in about a tenth of a second.

That the browser's random numbers are even is taken on trust, and nothing tests how the sounds sound.

## The code

`stet release` writes the site to site/dist.

| In site/src | What it has |
|-|-|
| app.stet | The page, and the claims about who may spin, save, enter, clear or make a sound |
| rules/ | The race, the search and the review, with their claims. It has no vars or views |
| saved.stet, practice.stet | The forms in which a race and a practice are stored |
| game/ | The tab's own race and its practice, which of them is on the track, and the ways to change them |
| track/, play/ | The drawing of the course, and the race screen with its controls |
| review/ | The stewards and their review |
| book/ | The form book. entry, listing and tally are its rules, and shelf, outbox and volume store it |
| report/ | The plot, the sums and the figures that the review and the book both draw |
| background.stet, speaker.stet | The only places that use a worker, and that play a sound |
| testing/ | The races, steps and readings that the tests share |

Spec functions, field_laws.stet, the tests' slow models and the numbers in claims repeat the code on purpose. Keep them apart from it, so that one slip can't change both.

The page uses Stet's look, icons, dialog, shortcuts and data_table. It leaves out the shortcuts' help sheet, since each key is printed on its button, and tooltips, since a move's odds have to be in sight on a touch screen too. A turn's choices are a small chart, and the account and the totals are sums, so none of those is a data_table.
