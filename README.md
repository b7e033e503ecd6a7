# Building Water Tally

A phone tally that checks apartment water readings against the main meter, and suggests which to
reread before you leave the building. It follows a reader through five made-up buildings.

1. Pick a building. Its main meter appears in your torch's beam. Type every digit that it shows.
2. Do the same for each home, and watch the bar of unexplained water shrink. At a dial meter, drag
   the four hands to match, or press Keys. At a locked cupboard, use the estimate.
3. If the gap is too wide, the page lists the slips that would explain it, and offers a short walk
   to read those meters again. A gap that survives is reported as a possible leak.

To see the search at work, read a main meter and press **Rush the rest**, which lets a careless
reader finish. The lamps go to any meter, and the flag to the result and the ledger. On a keyboard,
use the digits, Backspace, Enter and Ctrl+Z, and the arrows on a dial. The round and its undo steps
are saved in the browser, and a released page opens offline once it has been loaded.

It's written in Stet, whose pages are experimental. It has been tried only in Chromium, and not on
a real phone.

    stet run --watch    # serves it
    stet test           # needs Node 22.15 or later, and Chromium
    stet prove
    stet release        # writes the site to site/dist

## The rules, and how they're checked

The proofs are about the code in site/src/rules. That the page calls it rightly, and draws what it
returns, is only tested, by page tests that read back the figures, the bar, the dials and the report.

| Rule | Proved | Only tested |
|-|-|-|
| The homes' use plus the gap is the main meter's use | For every tally. A meter's use is also the water that really passed, through a rollover or a replacement, if no register went all the way round | |
| Estimates stay marked | The homes' total, the gap and the allowed gap are marked exactly when a home is estimated, and a marked amount prints with ≈. An estimate never replaces an entry | The estimate's value, and the marks in the bar, the suggestions, the ledger, the report and the street |
| Suggestions never change a reading | Starting or giving up a walk leaves the tally as it was, and recording a reading changes only that meter's entry. The compiler holds the search to reading the tally | That a recheck starts blank |
| Undo is exact | Undo after an entry, an estimate, a rush or a fresh start gives back the whole visit, with its earlier steps. Moving between meters changes neither the tally nor those steps | Undo after a reload |
| The main meter comes first | No home has an entry until the main has a reading | |
| A gap that survives rechecking is a possible leak | A leak is reported only if more water is missing than is allowed, and the main read the same twice. A building is balanced exactly when it's complete and its gap is allowed. A walk has one to four stops | The size of the allowed gap, that suspect homes are rechecked first, and that rechecking ends in a report |
| A suggested slip explains the gap | Each would bring the gap within what's allowed. The search ensures that by trying each one, on every call | That it finds the real slip, and the order of its guesses |
| Dials forgive a thumb | Hands that are each within 0.4 of a number of their true places give the exact reading | Turning a drag into a hand's place |

## What was decided

- **If the homes still add up to more than the main** after rechecking, the report says "possible
  meter fault". The brief calls any surviving gap a possible leak, but a leak can't make water.
- Each building allows a gap of 1 to 2 m³ either way. An estimate is the average of the last five
  months, and adds a quarter of itself to that.
- A reading below the last one counts as a rollover. A use under half or over twice the usual is
  flagged, but never refused.
- The search tries two adjacent digits swapped, one digit or dial hand misread, neighbors exchanged,
  and a neighbor read twice. If none will do, it tries two at once, at meters that look odd. Odd
  readings and the main meter fill the rest of the walk.
- A meter is cleared when two looks in a row agree. If suspects are left after a walk, another is
  offered. A slip that leaves the gap within what's allowed starts no walk.

## The code

site/src/rules has the arithmetic, the search, the verdict and undo, with no vars or views.
street.stet has the office's records, and basement.stet what the meters really show, which the rules
never see. round.stet and notepad.stet hold the state, and most other files are views.

From Stet's parts it uses the look, data_table, dialog, menus, toasts, shortcuts and icons. It leaves:

- extra/undo, since the history here is saved with the tally, and is covered by the claims.
- tabs, since the lamps are steps that advance by themselves, and the choice of keys or dials is one
  key under the thumb, with no room for a row of tabs.
- tooltips, since a thumb can't hover.
