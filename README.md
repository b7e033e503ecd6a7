# Building Water Tally

This page is for someone who reads the water meters in apartment buildings. It takes each home's use
from the main meter's, and calls what's left the **gap**. If the gap looks wrong, it suggests which
meters to read again before she leaves. It runs on a phone with no server, and keeps her buildings
from month to month. Once a released copy has been loaded, it opens offline.

It's written in Stet. To start it, run the first command, and open http://127.0.0.1:8080.

    stet run --watch       # serves it, and needs Node 22.15 or later
    stet test --scripts    # needs Chromium too
    stet prove
    stet release           # writes the site to site/dist

## A first month

1. **Add Mill Yard.** Press "Add a building". Give the name `Mill Yard`, an allowed gap of `1.0`,
   and this list, which has each meter's label, last reading and usual monthly use. Press "Add".

       Main, 01000.0, 30.0
       1A, 0100.0, 10.0
       1B, 995.0, 8.2
       2A, 0300.0, 12.0

2. **Read it.** Press "Mill Yard". Type all of each meter's digits, with no point, and press
   "Enter". Main is `010310`, and 1A is `01110`. 1B has dials, so press "Keys" and type `0034`. 2A
   shows 0311.5, but slip and type `03151`. The gap goes from 31.0 to 20.0, 11.6 and −3.5.
3. **Recheck the slip.** The result is "Recheck needed", and suggests that "2A 0315.1 may be
   0311.5". Press "Recheck 2A → Main → 1B", and enter `03115`. The gap is now 0.1, so the other
   stops fall away. A changed reading needs one more look, so press "Recheck 2A", and enter `03115`
   again.
4. **Copy the report.** Press "Copy report", and you have this to send to the office.

       Mill Yard: Balanced
       The gap of 0.1 m³ is within what’s allowed.

       Main: 01000.0 → 01031.0, 31.0 m³
       1A: 0100.0 → 0111.0, 11.0 m³
       1B: 995.0 → 003.4, 8.4 m³
       2A: 0300.0 → 0311.5, 11.5 m³

       Homes 30.9 + gap 0.1 = main 31.0 m³

       1B is below its last reading, which counts as a rollover.
       2A was corrected from 0315.1 to 0311.5.
       2A read the same twice.

5. **Close the month.** Press "Close the month", and then "Yes, close it". Month 2 begins at Main,
   which says "Last 01031.0". On the street, which is the list of buildings, "Reports" has month
   1's.

Five made-up buildings come after yours, with allowed gaps of 1 to 2 m³. Their meters are drawn for
you to copy, and after the main one, "Rush the rest" lets a careless reader fill in those that have
no entry. They have no months, and the skyline shows only them.

## The rules

### Adding a building

A name has 1 to 30 characters, and can't be another building's, whatever its case. The list has
Main, and then 1 to 30 homes in walking order, with commas or tabs between the fields. Labels have 1
to 4 characters and all differ, if only by case. A reading has all of its register's 4 (dials), 5 or
6 digits, with a point before the last. Other numbers are from 0 to 999.9, with one decimal at most.
Anything else is refused by its field or its first bad line, counting blank ones, and her text is
kept.

### Reading

- Main comes first. After that, the lamps go to any meter, and the flag to the result and the
  **ledger**, which has a line for each meter in walking order. At dials she can drag the four hands
  to match, and each may be 0.4 of a number out.
- A reading that's up to 50.0 m³ **behind** the last one, through zero too, counts as that much
  negative water, and the screen and the report say so. Anything further behind is a rollover. This
  goes for every register, old or new, in every building.
- A negative use is a **credit**. In the bar it takes no room, and adds to the water that the other
  homes have to explain. If Main is behind, the bar starts below zero.
- A use that's under half or over twice the usual is **unusual**, as every credit is. It's flagged,
  but never refused. The usual use is the average of the five months in the meter's history.
- "Undo" exactly takes back an entry, an estimate, a new meter, a rush or "Start this building
  over", one at a time. Starting over takes away the month's entries and new meters, and is offered
  once there's either.
- A keyboard has the digits, Backspace, Enter and Ctrl+Z, and the arrows on a dial. While there's a
  reading on the pad, Enter enters it if it's whole, unless she has since gone by the keyboard to a
  control that isn't a dial. A held Ctrl+Z undoes one step.

### Rechecking

- A meter is **confirmed** when its last two looks agree. An unconfirmed reading is **doubtful** if
  it's unusual, or differs from her first entry, which the report keeps.
- A finished building is "Balanced" when its gap is allowed and no reading is doubtful. At "Recheck
  needed", she's offered a **walk** of up to four stops, at meters that are read and unconfirmed.
  While the gap is allowed, only doubtful meters are stops, and any others fall away.
- While the gap is too wide, the page searches for a slip that would close it. It tries one wrong
  digit or dial hand, two adjacent digits swapped, and neighbors exchanged or read twice. Neighbors
  are homes that are next in the list, with the same kind of register. If no likely slip will do, it
  tries two at once, at meters that look odd. Unusual readings and Main fill the rest of the walk.
- A guess that would leave a use unusual, and no nearer to the usual, is a long shot. Long shots get
  a walk once nothing likelier is left, and the meters that no guess points at come last.
- Once every reading is confirmed, a gap that's still too wide is a "Possible leak". If the homes
  add up to more than Main, it's a "Possible meter fault", since a leak can't make water.
- A suggestion never changes a reading. A stop starts blank, and the ledger hides its entry until
  she has read it, it has fallen away, or she has given up the walk by going to the result.

### Locked homes

- "Locked" charges the usual use, as an **estimate**, at a home that has no entry. A made-up
  cupboard offers "Use the estimate". If she gets in later that month, her reading replaces it as a
  first look.
- An estimated home keeps its last real reading. When it's next read, its use is the water since
  then, less the estimates that it was charged, so no water is charged twice or lost. That's its
  **catch-up**. A home that's locked again gets just this month's estimate.
- An estimate or a catch-up is marked ≈, and so is every total that it touches. Each estimate widens
  the allowed gap by a quarter of itself, rounded down to a tenth. It does so in its own month, and
  again once its catch-up is entered.

### New meters

- "New meter" is offered at any meter of hers that she can read and that has no reading, even if
  it's Main or is estimated. It takes two figures from the fitter's tag: the old meter's final
  reading, on the old register, and the new one's first, whose digits give its register. They're
  written and refused as the list's readings are, the final one first. Spaces round them don't
  count.
- The month's water is what both meters counted, and the home keeps its history and its estimates.
  If it stays locked, the old meter's water is **brought forward** to its catch-up.
- Saving the form drops any digits on the pad. Opening it again that month shows her figures, to
  correct. Once the month is closed, the new meter is an ordinary one.
- A final reading waits for a yes if the old meter counted less than nothing, or over twice the
  usual use for this month and for each that was estimated since its last real reading. After a no,
  she's back at the form with her text. A yes saves nothing if another tab has read or changed that
  meter.

### Closing a month

- A month can be closed at "Balanced", "Possible leak" or "Possible meter fault". Its report is kept
  under its number, and never changes. The next month starts unread, with nothing to undo.
- Each reading becomes its meter's last. Each use replaces the oldest month of its meter's history,
  unless it's marked ≈ or is a credit.
- Closing, "Remove" and "Clear the round" wait for a yes, and can't be undone. Clearing takes away
  every building's entries and new meters, but no closed month. A yes closes nothing if another tab
  has changed the month.

### Saving

- Every step is saved in the browser, with its undo steps. Each of her buildings is saved by itself,
  and the made-up ones together, as the **round**. What earlier releases saved still opens.
- After a failed save, every screen warns her, and the tab keeps its entries for its next save. But
  if another tab saves that building first, even just a move to another meter, that tab wins. This
  one then shows what's saved, and says that its entries were dropped until she dismisses that or
  reloads.
- One of her buildings that can't be read is never written over. The street says so, and a tab that
  has unsaved entries for it goes on warning.
- If the round can't be read, a fresh one begins, and every screen says so until she dismisses that
  or clears the round. The next save copies the old text to "round.unread", unless it's in the place
  where earlier releases kept it.

### The screen

On a phone, the gap, the register, her entry and the keys are in view with no scrolling, and keys
are 44 pixels or more each way. The panel closes up under 640 pixels high, and sideways it has the
keys beside the meter, on the side of her thumb. With over eight homes, the lamps scroll and the
flag stays put. The ledger scrolls with the result, or beside the panel in a wide window.

## What is proved, and what is only tested

A proof holds for any building and any readings. It says that a step is right if it finishes, and
not that it will. The proofs are about the rules, so **it's only tested that the page hands them the
right meter, and draws and words their answers rightly.**

| Subject | Proved | Only tested |
|-|-|-|
| The sum | The homes' use plus the gap is always the main meter's use. | The ledger lists each meter once, and its lines add up, for 1 to 30 homes. |
| Adding a building | An accepted building has 1 to 30 homes, an allowed gap in range, readings that fit their registers, and nothing charged. | The right lists are accepted, and are read as the right figures. |
| Reading | No home comes before Main. An entry lands on its own meter and changes no other, and a rush touches only meters with no entry. A full row of digits, or of roughly set hands, gives the right number. Readings are behind, and uses are unusual, exactly as the rules say. | A key adds its digit, a drag sets its hand, and digits never move to another meter. Enter goes where it should. |
| Undo | It gives back the whole visit, and moving between meters adds no step. Only the top bar and the keyboard can undo, and only the top bar can start over. | It works after a reload. |
| Verdicts | A meter is confirmed, and a building is balanced, exactly as the rules say. A correction keeps the first entry. A leak or a fault is reported only if the gap is too wide that way, and every reading is confirmed. | Careful rechecks reach the true verdict after any single slip that starts a walk in the made-up buildings, and clear a sound building after several. |
| Walks | A walk has one to four different stops, at the meters that the rules allow, and they fall away only as the rules say. Each right look brings the end nearer, and no meter needs more than two. Starting or giving up a walk changes no reading, and only Enter, an estimate's key or a rush can make an entry. | The stops are those of the suggestions shown, and their entries are hidden. |
| The search | At unconfirmed meters, it finds every single slip of the listed kinds that would close the gap, if a dial's other hands are exact. The gap that a guess "would leave" is the true one. That it's allowed is checked on every call. | It finds two slips at once, and puts the likeliest first. |
| Locked homes | The estimate, the allowed gap and the totals' marks are as the rules say, and an estimate never replaces an entry. Between two real readings, a meter's uses add up to the water that passed, through any estimates, credits and new meters. That assumes right figures, and that no register goes back by over 50.0 m³ or comes within 50.0 of a whole turn. | The marks reach the bar, the advice, the ledger, the report and the street. |
| New meters | Only the form makes one, and its figures fit their registers. It changes no entry and no other meter. Entries, moves and walks leave it in place, and starting over takes it away. No final reading outside the bounds is saved without a yes. | The right figures are accepted, those within the bounds are saved at once, and clearing the round takes them away. |
| Closing a month | It closes at just those three verdicts, moves each meter on as the rules say, and changes no earlier report. Closing, removing and clearing wait for a yes. | The kept report is the one that she could copy, and two tabs can't close a month twice. |
| Saving | Given what's saved, a tab's unsaved change is kept if it began from that copy, and otherwise gives way. | All the rest is tested, through reloads, full storage, damaged saves, two tabs, a frozen tab, a killed browser and no network. |
| The screen | Nothing is proved. | A meter's screen fits eight phone sizes, with either hand. Thirty homes, the notices and the question about a final reading are tried at 375×553 and 760×360. A result for 30 homes takes under a second, and an idle page stops drawing. |

A few rules are checked as each value is made: a building's labels all differ, Main has no
estimates, no home has over a million, and a saved tally has Main first. The claims about the page's
controls rest on Stet's experimental model of a page.

## Limits

**What the tally can miss or get wrong**

- A slip that looks ordinary and leaves an allowed gap is accepted, and can hide a leak. Juniper
  Mansions is "Balanced" with 2A as 1194.3 for 1184.3.
- A walk may not include the true slip, and a real leak takes a second look at every meter.
- A true use within 50.0 m³ of a whole turn is taken for a credit, which on dials is 950.0 or more.
  A register that goes all the way round while its home is locked can't be told from one that
  didn't.
- A bad estimate can raise a false alarm in its own month, and the other way when it's caught up.
- A catch-up's allowed gap has no ceiling. After six locked months at 10.0, a leak of 15.0 passes.
- The fitter's figures aren't searched for slips, so a wrong one can be reported as a leak or a
  fault. Once that meter has a reading, she has to undo back to before it, or start over. At a
  locked home, the mistake shows only at the catch-up, when it's too late to correct.
- A wrong charge in a closed month can stay in the history for five readings.

**What she can't do**

- A building can't be edited or backed up, and an unreadable one can't be removed. Her buildings are
  only in this browser, and go if its site data is cleared.
- A leading zero that's dropped from the list changes the meter's register, so `100.0` makes dials.
- A home that's locked by the time of its recheck can't be estimated.
- There's no redo. Digits that she hasn't entered go at a reload, or when she types at another
  meter. A list that she's still typing goes at a reload too.

**Rough edges**

- A copied report doesn't name its month, and a right-to-left label draws its line backwards.
- With nothing on the pad, Enter presses the control that she last clicked, Undo too.
- A tab of an older release may say that it can't save, when it needs a reload.
- If two tabs save one building within a few milliseconds, the later save wins.
- The form for a new meter has a phone's full keyboard, since some decimal ones have no point.
- Stet's pages are experimental. This one has been tried only in Chromium, and not on a real phone.

## The code

The files are in site/src, with each one's tests beside it or under their subject's name. The
scripts in site/test drive the built site in Chromium.

- rules/ has the arithmetic, the search, the verdict, undo and the months, with no vars or views.
  Start at meter.stet. suspicion.stet, rechecking.stet and billing.stet never run, and say what the
  search finds, why the walks end and why the bills add up. They and the tests' models repeat the
  code on purpose, so keep them apart from it.
- round.stet has her steps. shelf.stet saves her own buildings, and made_up_shelf.stet the round.
- situation.stet says what she can do at a meter, notepad.stet holds the reading on the pad, and
  keyboard.stet decides where Enter goes.
- street.stet has the made-up buildings' records, and basement.stet what their meters really show,
  which the rules never see.
- wording.stet, remarks.stet and report.stet put the results into words. Most other files are views.

From Stet's parts it uses the look, data_table, dialog, menus, toasts, shortcuts and icons. It
leaves:

- extra/undo, since the history here is saved with the tally, and is covered by the claims.
- tabs, since the lamps are steps that advance by themselves, and the choice of keys or dials is one
  key under the thumb, with no room for a row of tabs.
- toasts for the notices about saving, since a toast would cover the keys.
- tooltips, since a thumb can't hover.
