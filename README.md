# Building Water Tally

A phone tally that checks apartment water readings against the main meter, and suggests which to
reread before you leave the building. It keeps a reader's own buildings from month to month, and has
five made-up ones to try.

1. Pick a building. Its main meter appears in your torch's beam. Type every digit that it shows.
2. Do the same for each home, and watch the bar of unexplained water shrink. At a dial meter, drag
   the four hands to match, or press Keys. At a locked cupboard, use the estimate.
3. If the gap is too wide, the page lists the likeliest slips that would explain it, and offers a
   short walk to read those meters again. A gap that survives is reported as a possible leak.
4. Even with an allowed gap, a doubtful reading needs another look before the building balances.

To see the search at work, read a main meter and press **Rush the rest**, which lets a careless
reader finish. The lamps go to any meter, and the flag to the result and the ledger. On a keyboard,
use the digits, Backspace, Enter and Ctrl+Z, and the arrows on a dial. The round and its undo steps
are saved in the browser, and a released page opens offline once it has been loaded.

It's written in Stet, whose pages are experimental. It has been tried only in Chromium, and not on
a real phone.

    stet run --watch       # serves it
    stet test --scripts    # needs Node 22.15 or later, and Chromium
    stet prove
    stet release           # writes the site to site/dist

## Her own buildings

**Add a building**, on the street, takes a name of 1 to 30 characters that isn't in use, an allowed
gap, and a list with a line for each meter: its label, last reading and usual monthly use.

    Main, 01000.0, 30.0
    1A, 0100.0, 10.0
    1B, 995.0, 8.2

Commas or tabs separate the fields. Main comes first, then 1 to 30 homes in walking order, with
distinct labels of 1 to 4 characters. A reading has all of its register's 4 (dials), 5 or 6 digits,
with a point before the last. Other numbers are 0 to 999.9, with one decimal at most. Anything else
is refused, by its field or its first bad line, and her text is kept.

Her buildings are listed first, and have no pretend register and no "Rush the rest". She can remove
one, after a yes. "Clear the round" clears only their open months.

- **Locked** uses the estimate, at any home with no entry. If she gets in later, her reading
  replaces it, as a first look. Each is one undo step.
- **New meter** is offered at any meter that has no reading, Main too. At an estimated home, the
  estimate stays until she reads the meter. It takes two figures from the fitter's tag: the old
  meter's final reading, with all of the old register's digits, and the new one's first, whose 4
  (dials), 5 or 6 digits give its register. Each has a point before its last digit. Anything else is
  refused, by its field, and her text is kept. The month's use is what the old meter counted plus
  what the new one has, and the usual use stays as it was. It's one undo step, and using it again
  there that month corrects both figures. Starting the building over, or clearing the round, takes
  it away. Once the month is closed, the new meter is an ordinary one.
- **A wild final reading waits for a yes.** That's one where the old meter counted less than nothing,
  or over twice the usual use for this month and for each month estimated since its last real
  reading. The question gives what it counted and the usual use, and says to check the tag. After a
  no, nothing has changed, and she's back at the form with her text.
- **Close the month** is offered at "Balanced", "Possible leak" and "Possible meter fault". It waits
  for a yes, and can't be undone. The report is kept under the month's number, and never changes.
  Each reading becomes its meter's last, and each use without ≈ replaces the oldest month of its
  history, unless it's a credit. An estimated home keeps its last real reading, and remembers each
  estimate since.
- **Catching up.** When that home is next read, its use is the water since its last real reading,
  less those estimates, so no water is charged twice or lost. The use is marked ≈, and is a credit
  if it's negative. Once it's entered, the allowed gap grows by a quarter of each of those
  estimates. A home that's locked again gets just this month's estimate, and its quarter.

**A bad estimate can raise a false alarm twice:** in its own month, and the other way when it's
caught up, since the main meter counted that water in the month when it flowed.

**A wrong figure within those bounds still passes,** and so does any first reading. The fitter's
figures aren't searched for slips, so one can survive every recheck, and be reported as a possible
leak or meter fault. To correct it once that meter has a reading, she has to undo back to before the
reading, or start the building over. At a locked home, a wrong one doesn't show in the gap until the
catch-up. By then its month is closed, and it can't be corrected.

## The rules, and how they're checked

The proofs hold for any building and any readings. Nearly all are about the rules in site/src/rules,
and they leave out three things:

- **The screen.** That the page hands the rules the right building and meter, and draws their answer,
  is only tested. The tests read back the figures, the bar, the dials and the report.
- **Saving.** That her work is kept through reloads and between tabs is only tested. The browser has
  no lock for it, so if two tabs save one building within a few milliseconds, the later save wins.
- **Crashes.** A proof says that a step is right if it finishes, and not that it will.

| Rule | Proved | Only tested |
|-|-|-|
| The homes' use plus the gap is the main meter's use | Always, even if a reading is wrong, since the gap is whatever is left over | The printed digits |
| The ledger has each meter once, Main first and then the homes in walking order | | At every size from 1 to 30 homes, with unread meters, estimates, catch-ups and a walk. Unless a walk is hiding a stop, the homes' lines add up to the total under them. With 30 homes, scrolling alone reaches every line and then the sum, at 375×553, 760×360 and 1280×800 |
| No water is charged twice or lost | From one real reading to any later one, a meter's monthly uses add up to the water that passed, through any estimates, rollovers, credits and new meters. This assumes that from each figure to the next, hers or the fitter's, a register goes back by 50.0 m³ at most, and doesn't come within 50.0 of a whole turn forward | The "already charged" and "brought forward" figures, and a credit's words and bar |
| A reading just behind the last isn't a rollover | It's behind exactly when it's 0.1 to 50.0 m³ short of the last one, through zero too, and then counts as that much negative water. A negative use is never ordinary, and never joins the history | That the screen and the report say so, and the bar when Main is behind |
| Closing a month | A month closes exactly at "Balanced", "Possible leak" or "Possible meter fault". The next has no entries, no undo steps and no meter that's new. Each reading becomes its meter's last. A use replaces the oldest month of history, unless it's marked ≈ or is a credit. Closing, and removing a building, wait for a yes | That two tabs can't close a month twice |
| A closed month's report never changes | Closing puts the report under its month's number, and changes no earlier one | That it's the report she could copy then, and outlasts reloads, "Clear the round" and a tab whose save failed |
| A bad list is refused | A building that's accepted has 1 to 30 homes, an allowed gap of at most 999.9, last readings that its registers can show, and nothing charged | Which lists are accepted, what they're read as, and each refusal's words |
| A new meter | Only the form makes one, at any meter that she can read and that has no reading, even if it's estimated. Its figures fit their registers, and replace any that she gave there earlier in the month. It changes no entry and no other meter, and keeps the home's history and estimates. Entries, moves and walks leave it in place, and starting over takes it away | Which figures are accepted, what they're read as, and each refusal's words. Where the key is offered, that cancelling changes nothing, that clearing the round takes it away, and how the screen, the ledger and the report show it |
| A wild final reading is questioned | No final reading outside the bounds above is saved without a yes, and the form's test for one is true of just those | The question's words, that one within the bounds is saved at once, that a no keeps her text, and that the question fits 375×553 and 760×360 |
| A reading lands on its own meter | A reading or an estimate goes to the meter that it's for, and changes no other. "Rush the rest" touches only meters with no entry, once each. A full row of typed digits gives the number that it spells | That a key adds its digit, and that digits don't linger on the pad or move to another meter |
| A correction keeps the first reading | No later entry changes it. A meter is confirmed exactly when its last two looks agree | The report's "corrected from" |
| Estimates stay marked | The homes' total, the gap, the allowed gap and the gap that a suggestion would leave are marked exactly when a home is estimated or its catch-up is entered, and a marked amount prints with ≈. An estimate is the average of five months, is made for just the one home, and never replaces an entry | The marks in the bar, the advice, the suggestions, the ledger, the report and the street |
| The allowed gap | It's the building's own, plus a quarter of each estimate that's made or caught up this month, each rounded down to a tenth. No reading this month can widen it by being large. An earlier month's can, by raising a home's estimate | |
| Suggestions never change a reading | Starting or giving up a walk leaves the tally as it was. The search can't change the tally. Only the Enter key, on the screen or the keyboard, the dial pad, a locked cupboard, the Locked key and a rush can make an entry. Only the top bar and the keyboard can undo, and only the top bar can start over | That a recheck starts blank, and that the page doesn't show the entry of a stop that's ahead |
| Enter is for the reading | | While there's a reading on the pad, Enter enters it or does nothing, after a click on any control at a meter. One that she then reaches by Tab, or a menu item by the arrows, still works by Enter |
| Undo is exact | Undo after an entry, an estimate, a new meter, a rush or a fresh start gives back the whole visit, with its new meters and its earlier steps. Moving between meters changes neither the tally nor those steps. "Clear the round", which has no undo, waits for a yes | Undo after a reload, and that a held Ctrl+Z undoes one step |
| The main meter comes first | No home has an entry until the main has a reading, and after that any meter can be read | |
| A doubtful reading never balances a building | A building is balanced exactly when it's complete, its gap is allowed and no reading is doubtful. While the gap is allowed, a walk is offered only to doubtful meters. An entry takes just its own stop off the walk, unless it leaves the gap allowed. Then only the doubtful stops remain | That the result, the street and the report say so, for saved rounds too, and the reason that's given for each stop |
| A gap that survives rechecking is a possible leak | A leak is reported only if more water is missing than is allowed, and a meter fault only if the homes are over by more. Neither is reported until every meter that isn't estimated has read the same twice | That careful rechecks reach the true verdict after any single slip that starts a walk, in all five buildings, and clear a sound building after slips at several homes |
| A walk is short | It has one to four stops, all different, at meters that are read and not yet confirmed | That its stops are those of the suggestions shown |
| Reading every stop rightly ends the walks | Each stop that she reads rightly brings the end one look nearer, and no meter needs more than two looks | Whole runs of walks, from the first offer to the verdict |
| The search finds the slip | At unconfirmed meters, it finds each slip of these kinds that would close the gap by itself, however unusual the true use: one digit wrong, two adjacent digits swapped, one dial hand misplaced while the others are exact, and neighbors exchanged or read twice. Neighbors are homes that are next to each other in the list, with the same kind of register | Which of them she's shown, in what order and with what titles. A walk shows four at most, so the true slip may not be among them. Finding two slips at once |
| A suggested slip explains the gap | Each slip that the search finds is at unconfirmed meters, and the gap that it "would leave" is the one that correcting it gives. That gap is allowed, which the search checks on every call | That a walk suggests only slips that the search found |
| Dials forgive a thumb | Hands that are each within 0.4 of a number of their true places give the exact reading | Turning a drag into a hand's place |
| A small screen needs no scrolling | | On eight phone screens, among them 375×553 and 760×360, with either hand: the gap, the whole register, her entry and the keys or dials are in view and uncovered, and keys are 44 pixels or more each way. On those two, so are the current lamp and "Locked" in a building of 30 homes, and "New meter" and "Locked" before a replacement and after one. On all eight, so are "New meter" and the estimate at an estimated home |
| A result comes within a second | | site/test/largest.mjs times four buildings of 30 homes, whose readings are all far from usual. In one, every meter is new |
| An idle page stops drawing | | site/test/idle.mjs finds no endless animation in the style sheets, and sees the street, a meter, the result and a walk come to rest |
| The page opens offline | | site/test/offline.mjs loads a build of the site, stops the server, restarts Chromium and finishes a building. own_building.mjs adds one of her own offline, closes a month, replaces a meter, and finds it all after Chromium is killed |
| Entries aren't lost | | site/test/killed.mjs kills Chromium two seconds after an entry, and finds the tally and its undo steps. Every screen warns while a save has failed. A building that was saved before "New meter" existed opens with its month, undo steps and reports |
| What another tab has saved wins | Given what's saved, a tab's unsaved change is kept if that's a copy which it began from, and otherwise gives way | That it's checked before each save, and the notices. Two tabs are compared with a model, through drawn readings, closed months, removals and failed saves. site/test/frozen_tab.mjs has a tab that never hears of the other's save |
| A lost round is announced | | For several kinds of damaged save, at the street and at a building, through entries, reloads, a second tab and failed saves |

Some things are checked as values are made: that no two of a building's meters share a label, that
its main meter has no estimates and no home has over a million, and that a saved tally has its main
meter first. The claims about the page's controls, in app.stet, rest on Stet's experimental model of
a page.

## What was decided

- **If the homes still add up to more than the main** after rechecking, the report says "possible
  meter fault". The brief calls any surviving gap a possible leak, but a leak can't make water.
- Each building allows a gap of 1 to 2 m³ either way. An estimate is the average of the last five
  months, and adds a quarter of itself to that.
- **A reading that's up to 50.0 m³ behind the last one,** through zero too, counts as that much
  negative water, and the screen and the report say that it's behind. That goes for Main, a fitter's
  final reading, and a reading behind a new meter's first, in every building. Anything further behind
  is a rollover. So **a true use within 50.0 m³ of a whole turn is taken for a credit,** which on
  dials is 950.0 or more.
- A negative use is a **credit**. It's unusual, stays out of the history, and has ≈ only if it rests
  on estimates. A use under half or over twice the usual is flagged, but never refused.
- A reading is **doubtful** if it isn't confirmed, and either its use is flagged or it differs from
  her first entry for that meter. An estimate never is. With an allowed gap and a doubtful reading,
  the result is "Recheck needed", and the walk goes to just those meters, four at a time. An unusual
  reading that reads the same twice is accepted, and keeps its remark.
- **A slip that looks ordinary and leaves an allowed gap is accepted,** since it can't be told from a
  true reading. It can hide a leak: Juniper Mansions is "Balanced" with 2A as 1194.3 for 1184.3.
- The search tries two adjacent digits swapped, one digit or dial hand misread, neighbors exchanged,
  and a neighbor read twice. If no likely one will do, it tries two at once, at meters that look
  odd. Odd readings and the main meter fill the rest of the walk.
- A guess that would leave a meter's use unusual, and no nearer to its usual, is a long shot. Long
  shots get a walk of their own once nothing likelier is left to recheck, since a home may really
  have been away or had guests.
- A meter is cleared when two looks in a row agree. While the gap is too wide, walks are offered
  until every meter is cleared, with those that no guess points at coming last. So a real leak, as
  at Juniper Mansions, takes a second look at every meter that isn't estimated. That can be a long
  way to walk, but a false report costs more.
- There's no redo, so an undone reading has to be typed again. Digits that haven't been entered
  aren't saved, and go at a reload, or when she types at another meter.
- The ledger has no pages. It scrolls with the result on a phone, and beside the panel in a wide
  window.
- In a wide window, the ledger hides a stop's reading and use until she has read it, it has fallen
  away, or she has given up the walk by going to the result. The totals stay.
- When the saved round can't be read, a fresh one begins, and every screen says so until she
  dismisses the notice or clears the round. When the round is next saved, the old text is copied to
  "round.unread". If it's from a release that kept the round elsewhere, it's left where it was.
- Each of her own buildings is saved by itself, with its open month and its reports, so a lost round
  doesn't touch it. One that can't be read is left as it was, and the street says so. **They're only
  in this browser,** and go if its site data is cleared.
- **After a failed save,** a tab keeps its entries, and its next save includes them. But if another
  tab saves that building first, even just a move to another meter, that one wins. The tab that's
  behind then shows the saved building, or the street if it was removed, and says that its unsaved
  entries were dropped, until she dismisses that or reloads. This goes for made-up buildings too. If
  it can't read what's saved for one of hers, it goes on warning, and writes nothing over it.
- A name is in use whatever its case, and the made-up names count. Labels that differ in case are
  distinct. Blank lines count toward a bad line's number.
- "Locked" makes the estimate in one press. A yes closes nothing if another tab has changed the
  month since she was asked, and saves no final reading if that has read or changed the meter.
- A catch-up is unusual or not by its use after the estimates, so a credit always needs a second
  look. It's called a rollover only if the reading is over 50.0 behind the last real one. A register
  that goes all the way round while its home is locked can't be told from one that didn't.
- **A home can get a new meter and then be locked.** It's charged just its estimate, and once the
  month is closed nothing calls its meter new. What the old meter counted is **brought forward**,
  and is part of the catch-up when the home is next read, since that water would otherwise be lost.
- A home that's catching up can get a new meter too. Its estimates come off what both counted.
- "New meter" opens with her earlier figures when she's correcting them, and otherwise blank. Spaces
  round a figure don't count, and if both are bad the final reading is refused first. Saving drops
  any digits on the pad. The form has a phone's full keyboard, since in some countries the decimal
  one has no point.
- A building can be started over once it has a new main meter, even if nothing has been read.
- In the bar, a credit takes no room, and adds to the water that the other homes have to explain. If
  Main is behind, the bar starts below zero.
- With over eight homes, the lamps scroll sideways and the flag stays put. The skyline draws only
  the made-up buildings.
- On a screen under 640 pixels high, the panel closes up. Held sideways, it has the keys beside the
  meter, on the side of her thumb.

## The code

site/src/rules has the arithmetic, the search, the verdict, undo, her typed list and fitter's tag
(listing.stet) and the months (book.stet), with no vars or views. A month's new meters are kept with
her visit, so that undo covers them, and `Book.standing` puts them in place. suspicion.stet,
rechecking.stet and billing.stet never run. They say what the search finds, why the walks end, and
why the bills add up.
street.stet has the office's records, and basement.stet what the meters really show, which the rules
never see. round.stet and notepad.stet hold the state, shelf.stet saves her buildings, and most other
files are views.

From Stet's parts it uses the look, data_table, dialog, menus, toasts, shortcuts and icons. It leaves:

- extra/undo, since the history here is saved with the tally, and is covered by the claims.
- tabs, since the lamps are steps that advance by themselves, and the choice of keys or dials is one
  key under the thumb, with no room for a row of tabs.
- toasts for the notices about saving, since a toast would cover the keys.
- tooltips, since a thumb can't hover.
