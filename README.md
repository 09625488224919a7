# The Hiccuping Horse Race

Race two steam horses round a narrow track, at openly stated odds. Afterward the stewards chart how much ground you gained through judgment, and how much through luck.

It's a web page of HTML and SVG, written in Stet. Stet's pages are experimental, and this one has only been tried in Chromium.

    stet run --watch    # serves it at http://127.0.0.1:8080, and needs Node 22.15 or later
    stet test --scripts # runs the tests, which need Chromium and Python 3
    stet prove          # proves the claims
    stet release        # writes the site to site/dist

## How to play

On each turn, press one order for one of your two blue horses, or use the keys 1 to 5 and Q to T. Each button says whom it jostles or may kick, in red if that's your own horse. Point at an order to see it chalked on the track. The first stable to get both horses round the 20 lengths wins. You go first, and New race offers three rivals.

- **Pressure** 1, 2, 3 or 4 strides 3, 4, 5 or 6 lengths. A cold horse hiccups 0%, 5%, 15% or 25% of the time.
- **Heat.** Each attempt adds its pressure to the horse's heat, up to 10. Each mark of heat adds 5 points to the odds.
- **A hiccup** goes nowhere, and kicks the nearest horse within 4 lengths behind, friend or rival, back as far as the pressure.
- **Venting** takes a turn and clears a horse's heat. It blows rivals within 2 lengths onto the verge, where nothing can hit them, but their next stride is 2 shorter.
- **Jostling.** A horse that's landed on, or kicked onto another, drops back to the next free place. Horses in the gate or at home are safe from everything.

A horse's tag gives its name, its heat and its place. One on the verge is drawn smaller, and tethered to a peg at its place, since in a crowd it may have to stand a little way off.

A high-contrast theme that forces its own colors, light or dark, is followed everywhere but on the track and the horses. Marks then differ by shape: a lit mark of heat is filled, Luck's line is dashed, a hiccup is a ring, and a warning about your own horse is on a filled label.

Each tab keeps its own race, which outlasts a reload but not the tab. A spin is saved before it's shown, so neither reloading nor Back takes it back. If the browser refuses to store it, the page says so and the race goes on.

## The form book

"Form book" in the header opens a record of your races, which every tab shares and which outlasts the browser. Keys give no orders there. A rival who was thinking still takes that turn, as under the rules dialog.

- **A race is entered with its last spin.** Starting a new race gives up an unfinished one that has any turns. That's entered as a loss, with your lead at that moment as its margin.
- **Each race is entered once,** whatever you reload. A duplicated tab adds its own only if it ends with other turns: another move, another stop of the wheel, or more or fewer of them. So if one copy finishes and the other gives up, both are entered. A new tab's race is saved as the page opens, so this holds before the first order too. Tabs that were opened separately make separate races, even with the same turns.
- **Every tab lists the same races,** with no reload, even if something else has filled the site's local storage.
- **The rows** are newest first, and numbered from the oldest. Pressing one opens its whole review. **Given away** is what your own choices cost, divided by your turns.
- **The totals and the chart** are of the races that the stewards have finished with, against the rival that you choose or all three. So are "the latest ten". Figures are added up first and rounded once, with halves going up.
- **The stewards** go through the book while it's open, and after a race has ended, but never while a race or a practice is being run with the book shut.
- **Clear the book** empties it for every rival and tab, for good. If the browser won't store that, nothing changes in any tab, and the page says that the book couldn't be cleared. A race that's under way is entered when it ends, even if a copy of it was given up at the same turn and then cleared.
- **An entry that can't be read,** or whose turns break the rules, is left out and takes no number. The book says how many were. If the browser won't store an entry, the page says so and racing goes on. The tab tries again at its next entry or reload, and until that works no other tab lists it.

## Practice

In any review, each of your own turns offers "Ride again from here", which takes you to the track for a practice.

- **It starts from the field that the review showed,** with that review's rival and the earlier turns with their spins. It's your move, and from there the wheel is spun afresh.
- **"Practice from turn 9"** stands over the track, and over the practice's own review, which goes from turn 1. You can ride again from that too.
- **It's never entered in the form book,** finished or not, and changes no figure there. Leaving one is no loss.
- **A tab has one practice,** which outlasts a reload. Another practice or a new race ends it.
- **A race that's under way waits for you,** just as it was. Starting a practice never gives it up. "Resume your race" ends the practice and goes back to it. New race gives that race up, and warns you first.

## Limits

- An unfinished race whose tab is closed isn't entered in the form book.
- A reload loses any turns that the browser wouldn't store. If that reopens a race that had ended, ending it another way enters it again.
- A finished race from before the form book is only entered once its tab can store it anew. Two copies of one that were made back then count as two races.
- A saved race is checked against the rules as it's loaded, but someone who edits it can choose their own spins.
- The letter keys need a Latin layout. The buttons work on any.

## How the review works

The stewards search four turns ahead, over every choice and both results of every spin, and then estimate the rest. That gives each move an expected winning margin, in lengths.

- **Judgment** is what the rival's choices gave away, less what yours did. A choice gives away whatever it falls short of the best one by. Up to 0.5 lengths is sound, and 1.5 or more is a mistake.
- **Luck** is what each spin was worth, less what its odds promised.
- **Unforeseen** is the remainder of the real margin: the worth of going first, what lay beyond the search, and any gap that a sure win opens between a move's cost and its margin.

The chart numbers every tenth turn, or each one if there are fewer than ten.

The headline credits whichever of the three did most for the winner. If Unforeseen is strictly greater than each of the others, it's "The stewards are baffled", and the summary adds what you gained or lost by it.

A move is a **sure win** if its rider can win within those four turns, counting that one, however the wheel falls and whatever the other side does. For either rider, every sure win is best and costs nothing. Any other move on that turn costs what its expected margin falls short of the highest among the sure wins, but at least 0.1 lengths. The options list the sure wins first, marked "sure win", and if the rider passed them up, the finding names the first. Such a turn is never highlighted as "Good call, bad spin", however little it cost. That goes to the strongest of your other turns that qualify, if there is one.

On other turns, "best" means the best expected margin that the search found, rather than the best chance of winning, and the foot of every review says so. A certain win that's further off isn't recognized, and so can still be marked down. The Engine uses the same search, and plays a sure win with the highest expected margin if it has one, so it's always graded best.

## The rules that it keeps

These are proved, for every call that returns, apart from what's said to be tested. Two gaps run through them all. The proofs cover what the page works out, and not what it draws. They also stop short of the browser's storage, so it's only tested that a race, a practice or an entry is written to the right place, isn't overwritten, and is read back.

### The race

- **Hiccups follow the odds, for both sides.** A move's percentage is exactly the share of the wheel's 20 slots that make it hiccup. Each turn has one spin, drawn from all 20, and that spin stands. A stride fails to gain ground only when it hiccups, so one at 0% never fails. That the browser's random numbers are even is taken on trust.
- **The rival never sees a result in advance.** The wheel is only spun to take a turn, once the move has been chosen, and the rival can't try one move and then take another. Nothing else draws random numbers, apart from the browser's making an id for each race, and nothing can stand in for the wheel.
- **The track follows How to play,** with the numbers that are given there: the strides, the odds, the heat, which orders are allowed, whom a hiccup kicks and how far, who is jostled and where to, whom a vent blows aside, and who wins. Nobody else's move touches a horse in the gate, at home or on the verge.
- **Positions and pressure are whole numbers,** and no two horses share a place on the rail.
- **More pressure is a longer stride and worse odds.** Less heat is better odds, and a vent leaves none.
- **A saved race comes back as it was,** with the same moves and spins. Each turn is sent to be saved before it's shown, along with the rival and every earlier turn.
- **Sound off means silence.** No sound is started while it's off. One that has begun plays out, within about a second.

### The review

- **An unlucky spin never makes a mistake.** The same decision gets the same grade, cost and judgment whichever slot comes up. Every allowed move is weighed, and costs and grades follow How the review works. The expected margins that they start from are only tested.
- **A sure win is always graded best, and passing them all up never is.** The stewards find every sure win, call nothing else one, and list them first.
- **The Engine's choice is always graded best.** If it has sure wins, it plays one with the highest expected margin. Every rival has a move until the race is over. That the page plays the choice of the rival that you picked is only tested.
- **No choice can earn luck.** Over the 20 slots, a move's luck averages to within 0.05 lengths of zero. A move with no risk has none.
- **The chart and the account agree.** Each of the chart's points is the sum of the turns so far, and the account's two totals are the sums of them all. Each gain goes to the right side and the right line, and the margin is the real one. Unforeseen is whatever is left, so no proof says that it's small.
- **The headline never contradicts the account,** about who won, which way judgment and luck went, or which of the three did most.
- **The summary never contradicts the account.** It says which way judgment and luck each went and how far, and adds Unforeseen just when the stewards are baffled. The sentence on who beat whom is only tested, as is giving the shorter summary to a race that was given up.
- **Each highlight** is your own strongest turn of its kind, and is left out only if you had none. A turn that passed up a sure win is never the good call.

### The book and practice

- **A race is handed to the form book as it ends:** with its last spin, or when New race gives it up with at least one turn taken. An entry that's made from a race holds just the turns that were run.
- **Each race is in the book once, until you clear it.** The proved part is that every stored entry is listed once, with its own result, unless it's cleared or can't be read. They're numbered in order of their recorded times, and keep those numbers when you choose a rival. "Clear the book" does nothing until you agree. The rest is only tested: that different races get separate entries and the right times, that an old save is entered, that a reload or a duplicated tab adds no repeat, that a clear reaches every tab or none, and that nothing else removes an entry.
- **The book's figures are the reviews'.** A race has its review's judgment, luck, Unforeseen, margin, cost and hiccups, and is a win only if both of your horses got home. The totals, the latest ten and each of the chart's points are sums of the reviewed races. Given away and the hiccups expected are rounded to the nearest, with halves going up. That the figures are kept with the right race, and that damaged ones are worked out again, is only tested.
- **Nothing in the book changes a race.** The proved part is that the book's own screens can't start a race or give an order, and that a key gives none while the book is open. That opening it, leaving it or riding again leaves your race as it was is only tested, as is hiding the order buttons there.
- **A practice starts from the field of the turn that it's made from,** with the same earlier moves and spins. That the button is only on your own turns, and uses the race, the rival and the turn that the review shows, is only tested.
- **No practice is entered in the form book.** The proved part is that beginning one, taking a turn in one or leaving one hands nothing to the book. New race only gives up the tab's own race, and starts the next with no turns. It's only tested that a practice is stored apart from that race, that an old save is entered by its own turns, and that the book's figures stay the same.

### Only tested

- The search's expected margins, which are compared with endings worked by hand, two turns deep with a slow model that spins every slot, and four turns deep with one that weighs both results. The estimate at the end of the search is a rule of thumb, which the models share.
- How Mad Jack and Miss Pym choose.
- That a review is of the race that was just run. Tests check that after every event.
- All that the page shows: the odds and warnings on the buttons, the wheel, the horses' places, the commentary, the headline and the summary, the chart's lines, the account with its counts, each turn's options, and the table. Page tests read these back, for a race that's won and in part for one that's lost. They also count each side's hiccups over 100 turns, and cover reloads, second tabs, damaged saves and interrupted turns.
- All that the form book shows, and that clearing it reaches every tab and lasts. Page tests read back the owner's eight cases, and cover the keyboard, narrow screens and a full browser. They also have two tabs enter, clear and reload in shuffled order, and duplicate a tab that has given no order. test/shared_book.py tries tabs that end races at once, a duplicated tab, full local storage, a restart, Back and a browser that refuses the book, in Chromium. test/long_book.py times it with 500 races, which open in about a tenth of a second.
- All that a practice shows, and that it outlasts a reload. Page tests read back the owner's six cases, and cover a race that waits, the keyboard, narrow screens, a damaged save and a full browser. test/pressable.py checks in Chromium that a race in the book is styled like a turn in a review.
- That the page is plain to see with forced colors. test/high_contrast.py measures the owner's two cases in pictures from Chromium, light and dark. test/high_contrast_sweep.py measures one of each kind of part on each screen, apart from the track and the horses, at a laptop's width. Both use Chromium's own two themes, and no real system's.
- That no tag, and no horse on the verge, covers a horse, a tag or the page's words once they've come to rest. Random crowds are tried all round the track, and measured in Chromium on both bends at three widths. They can still cover a number that's painted on the track.
- That a page which Back revives shows the tab's race or practice as it is now. A test tab can't revive one, so test/back.py does it in Chromium.
- That the rival's moves and the review are the same when the browser won't start a worker. Each search is written once for both, and the compiler checks that only background.stet uses a worker. test/no_worker.py tries it in Chromium, with workers that are missing, forbidden or fail to load.
- That sounds do start while the sound is on, and again when it's turned back on. test/sound.py counts them in Chromium.

Nothing tests how the sounds sound.

## The code

| In site/src | What it has |
|-|-|
| rules/ | The race, the search and the review, with their claims. It has no vars or views |
| app.stet | The page, and the claims about who may spin the wheel and when a sound may start |
| game.stet, saved.stet, practice.stet | The race or practice that's being run and how it's kept, with their claims |
| background.stet | Runs a search in a worker, or on the page if there's none |
| sounds.stet, speaker.stet | The race's noises, and the one place that plays them |
| track/ | The drawing of the course, the horses and the wheel, finding room in a crowd, and a turn's animation |
| play/ | The race screen and its controls |
| review/ | The review screen, and the claims about its headline and summary |
| book/ | The form book. entry, listing and tally are its rules, with their claims, shelf stores it, bell tells other tabs, and clerk has its races reviewed |

The page uses Stet's look, icons, dialog, shortcuts and data_table. It leaves out the shortcuts' help sheet, since each key is printed on its button, and tooltips, since a move's odds and effects have to be in sight on a touch screen too. A turn's choices are a small chart, and the account and the book's totals are sums, so none of those is a data_table.
