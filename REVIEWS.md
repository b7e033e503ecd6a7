# Reviews

## 2027-01-08, at 1ca8246

I tried the built site in Chromium:

- 1,350 random steps over 52 months, with new meters, locked homes, catch-ups, rollovers, undo,
  starting over and reloads. The gauge, the ledger and the verdict always matched a separate model,
  and no closed report changed.
- Odd names, labels and numbers, double taps, a keyboard, plain http, 375×553 and 760×360.
- A second tab that was frozen, one that came back by Back, and one whose save had failed.
- Thirty homes for twelve months, and the widest searches, of which the slowest took 0.5 s.

Each case below is in a fresh Mill Yard, with an allowed gap of 1.0. Readings are in walking order.

    Main, 01000.0, 30.0
    1A, 0100.0, 10.0
    1B, 995.0, 8.2
    2A, 0300.0, 12.0

### Bugs

**1. A tab whose save once failed erases the months that were closed since in another tab.**

1. In tab A, read Main as 01031.0.
2. Let storage fill up, and read 1A as 0111.0. The page says "This browser can’t save. Keep the page
   open." Keep it open, and free the storage.
3. Open Mill Yard in tab B. Read 0111.0, 003.4 and 0311.5 for the homes, and close month 1. Read
   01061.0, 0121.0, 011.6 and 0323.0, and close month 2. The street says "Month 3".
4. Go back to tab A, which still shows month 1. Read 1B as 003.4, or just tap a lamp.

Right: the building stays in month 3, with both reports. "A closed month's report never changes"
(README.md and the ticket), and only "Remove" erases one, after a yes.

Seen: in every tab, and after a reload, Mill Yard is back in month 1, and has no "Reports". Both
reports and both months' readings are gone. Tab A's warning disappears, and nothing tells her of the
loss. I saw it with Chromium's own quota, and in a page test with `set_storage_full`.

**2. A right-to-left label makes its line of the report read backwards.** This one is minor.

Label the first home `א`, read it as 0111.0, close the month, and open "Reports".

Right: the line reads like the others, with 0100.0 → 0111.0 and then 11.0 m³, since the list allows
any label of 1 to 4 characters.

Seen: from left to right, it's drawn as `11.0 ,0111.0 → 0100.0 :`, the label, and `m³`. So the meter
seems to have gone from 0111.0 to 0100.0. The saved text is in the right order.

### For the owner to decide

These follow from rules in README.md or the ticket, but could hurt a user. I saw each one.

1. **Should a fitter's figure be questioned at a locked home?** Read Main as 01031.0. At 1A, give a
   final 0016.0 (for 0106.0) and a first 0000.5, and press "Locked". With 003.4 and 0311.5 the result
   is "Balanced", and no recheck is asked for. The screen and a remark give 9916.0 m³ for the old
   meter, but call it neither unusual nor a rollover. Once the month is closed it can't be corrected.
   Next month, 1A at 0015.5 is charged ≈ 9921.0 m³, and the result is "Possible meter fault".
2. **Should she be able to correct a last reading?** Enter 1A as 0111.5 for 0111.0, with 01031.0,
   003.4 and 0311.5. That's "Balanced", so close it. If 1A is then empty for a month, its true 0111.0
   is a rollover of 9999.5 m³, and the month can only close with that charge, or a false entry. Its
   usual use becomes 2008.2, which is what "Locked" would then charge.
3. **Should "New meter" be offered at a home that's only estimated?** If she presses "Locked" at 1A,
   finishes, and then gets in and finds a new meter at 0004.0, the key isn't there. Her reading is
   charged 9904.0 m³. The way out is to undo every entry since, and there's no redo.
4. **Should a walk check the fitter's figures?** A final 0160.0 for 0106.0 at 1A, with 01031.0,
   0005.5, 003.4 and 0311.5, has her reread every meter, and ends in "Possible meter fault … have the
   meters tested". Nothing suggests looking at the tag again.
5. **Should a catch-up's allowed gap have a ceiling?** Lock 1A for six months. In the seventh, with
   every meter read, ≈ 16.0 is allowed. So a leak of 15.0, a third of the main's 45.0, is "Balanced".
6. **Is a false alarm twice acceptable?** If 1A is locked and really uses nothing, month 1 is a
   "Possible meter fault", and its catch-up in month 2 is a "Possible leak" of ≈ 10.3. The advice is
   to have the meters tested and the pipes inspected, though both are sound.
7. **Is it acceptable that an ordinary-looking slip can hide a leak?** As README.md says, Juniper
   Mansions is "Balanced" with 2A as 1194.3.

## 2027-01-08, a second review, at 5d857a8

The code is as it was in the review above, so its two bugs and seven questions stand. I tried the
built site in Chromium, where that review didn't look:

- 240 random buildings of 1 to 30 homes, with one to three planted slips, and some with a leak or a
  fault, followed through every walk. Each verdict, and each of 260 "would leave" figures, matched a
  separate sum. No leak or fault was reported while a slip remained.
- 90 dial readings, dragged by touch, on six screens down to 320×568 and 568×320. All were exact.
- A mouse and a keyboard together, Ctrl+Z behind a dialog, and Back while it waits for a yes.
- A new release over the one before "New meter", then offline, and with a tab of the old one open.
  Also a server that never answers, and an address that ends in index.html.
- A month closed while storage was full, storage that wouldn't open, and a browser killed just after
  a month was closed or the round was cleared. No saved work was lost.
- 200 buildings of 30 homes, one of them for 36 months. The street opened in 0.7 s, and a reading
  took under 0.1 s.

Mill Yard is as above.

### Bug

**3. After a click on "Undo", Enter on a reading that's a digit short erases another meter's
reading.** It takes a mouse and a keyboard, so it's minor on a phone.

1. In Alder Court, type 128759, 04657, 13034 and 08937 on the keyboard, each with Enter.
2. The last was a slip, so click "Undo". She's back at 2A, and 1B has 1303.4.
3. Type 8397, forgetting the leading zero, and press Enter.

Right: nothing is entered or undone, and the pad still asks for all 5 digits. That's what happens if
she undoes by Ctrl+Z in step 2. README.md gives Enter as the key that enters a reading, and she asked
for just one undo.

Seen: 1B's reading is erased, her digits go, and the panel moves to 1B, with no message. There's no
redo, so 1B has to be read again. If she takes it for a refusal and types 08397, that lands on 1B, as
a use of 9547.9 m³. Her own buildings do the same: in Mill Yard, 1B's 003.4 went, and was still gone
after a reload.

### For the owner to decide

I saw each of these too.

8. **What should she do at a recheck that she can't get into?** Read 01024.0, 0104.0, 003.4 and
   0311.5. 1A's use is unusual, so she's sent back to it. If the tenant has gone out by then, there's
   no "Locked" there, and no "Close the month" or "Copy report". She can come back another day, or
   undo every entry from 1A on, or type 0104.0 unseen, which is reported as "read the same twice".
9. **Should her buildings have a backup?** README.md says that they go if the site's data is cleared,
   and they did, with no notice. Only reports can be copied out, and nothing can be read back in. The
   page never asks the browser to keep its storage, so a browser may also clear it unasked.
10. **Should a building's list be open to correction?** `1A, 100.0, 10.0`, as from a spreadsheet that
    dropped the leading zero, is accepted as a dial meter. Its 0111.0 then goes in as 011.1, a use of
    911.1 m³. To mend the list she has to remove the building and give it all again. A list that she's
    still typing also goes at a reload, with no warning.
11. **Should a copied report name its month?** It begins "Mill Yard: Balanced", and has no month, no
    date and no figure for the allowed gap. The office can only order two reports by their readings.
12. **Should a tab of an older release tell her to reload?** Leave a tab of 7b2cf92 open, and do the
    ticket's case 1 in a new one. The old tab shows 1A as 9905.5 m³, with no warning. At her first tap
    it says "This browser can’t save. Keep the page open." The saved building is safe, but what she
    enters in that tab isn't saved, and keeping it open doesn't help.
