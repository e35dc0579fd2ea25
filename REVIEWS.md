# Reviews

## January 9, 2027, at 0333618

One small bug was found, in the Logbook's order. No clock, recall or clean day went against the
rules, nothing was lost, and nothing panicked.

All of this was tried on the built page, in Chromium:

- 700 generated rooms, against a new model written from README.md and the tickets. Every card's
  column, badge and ready day agreed, and so did every tank's flag and clean day.
- Late clearances beside nets, newcomers and recalls, and mending their dates.
- Dragging, double clicks, keys inside forms and menus, Undo while a card is lifted, odd names and
  numbers, and 57 runs of random steps.
- Midnight, two far time zones, a leap day, two tabs and a phone's width.
- Files that were empty, cut short, doubled or edited, and replacing a room and getting it back.
- Rooms with up to three years of lines, 36 tanks and 961 groups, and an illness that never ends.

Each case below starts from the sample, saved on March 1, 2027.

### Bugs

**1. Sorted oldest first, the Logbook lists each day's lines backward.**

- Input: move the Day octopus to Q8, and then to Q6. Open the Logbook, and press Day to sort it
  ascending.
- Right: "went into Q8" and then "went into Q6", as the group's sheet has them. A day's moves count
  in the order that they were logged, and only the Logbook shows that order across groups and tanks.
- Seen: the days run forward, but March 1 reads "went into Q6" and then "went into Q8", so the
  octopus seems to end in the wrong tank. Likewise, lose the Clownfish, disinfect Hospital and put
  the octopus there. It reads as if the octopus went in beside the sick fish, before the
  disinfection. The board itself is right, and so is the Logbook's default order.

### For the owner to decide

These follow the rules as they're written, but could hurt. The worst comes first.

1. **Whether a group is recalled depends on which late news is typed first.** On Mar 4, log the Bat
   stars' clearance for Mar 2, and then a net from Hospital to Q7 on Mar 1: they're recalled, with
   the banner. Log the net first, and the clearance is refused. They stay in Q7 on the board with no
   warning, and read "Ready to clear" on Mar 22, after 20 days in the research tanks. Mending a
   date does the same: recall the Staghorn frags by a net from Q1 to Q8 on Feb 23, and strike out
   their clearance. The banner goes, and Feb 26 is refused. Should such a clearance be accepted, as
   a recall?
2. **Nothing warns of the research tanks once a group is back in a tank.** Move the frags to Q8
   today, and then log that net of Feb 23. They spent four days in the research tanks as carriers,
   but the preview says "No delay", and there's no banner or warning on their sheet.
3. **A lost group's warning is easy to miss.** Lose the frags, and log that net. After the preview,
   "Research tanks at risk" is only on their sheet. They have no card, and the Timeline just says
   "Gone".
4. **A late move on the day of a clearance counts as a return.** Log that the frags went into Q1 on
   Feb 25, the morning before they were cleared. They're shown in Q1, Exposed, with no recall.
5. **An old recovery ends an illness that's dated before it.** Log the Moon jellies as sick from
   Feb 20 to Feb 21. Then they sicken again, and are reported "Sick since" Feb 18, as the earliest
   day that they could have been infectious. That's accepted with "No clock would change", and they
   aren't Sick. They keep "Ready Mar 14". Nothing says that the old recovery ended it.
6. **Water can be clean on the day that a carrier leaves it.** Give the Hermit crabs 60 days, and on
   Mar 18 move them to Q8, which turns suspect. Loop A, which they've just left, is clean, and the
   octopus goes into Q2 with no illness risk.
7. **A tank that changes hands in one day refuses the late clearance, and doesn't say why.** On
   Mar 4, log the octopus into Q7 on Mar 2, and then the Bat stars' clearance for Mar 2. It says
   "They hadn't completed their days by then". The way around that is only in README.md.
8. **Comparing the tanks freezes a large room.** With 36 tanks, lifting a card took 3 seconds after
   one year (331 groups), and 10 to 13 after three (961 groups). With 12 tanks it took 0.3 to 2.

## January 9, 2027, again, at c3bf762

Two bugs were found, both in how a move is entered. Each can save a line that the person didn't
mean. Every board was right for the lines that it had, and no saved work was lost. The code hasn't
changed since the review above, so its bug and its eight cases still stand.

This one looked where that one didn't, again on the built page in Chromium:

- Dates typed key by key, cards let go beside their targets, and a drag by touch.
- 1,572 generated rooms, for what the page explains. The Timeline's sick and exposed days, each
  tank's clean day and "Doesn't count" all agreed with a new model. Of 6,690 chains, none went back
  in time, named the wrong group, offered the wrong net to strike out, or ended on the wrong day.
  Some arrows were missing, as in case 4.
- The Logbook's search and pages, and mending the dates of illnesses and recoveries.
- Storage that's blocked, or full and then freed, a clock that's set back, four other browser
  languages, and another tab changing the room while a card is lifted.
- Shipments of 24 groups onto one loop in a day, with an illness. Nothing took over 1.5 seconds.

Each case below starts from the sample, saved on March 1, 2027.

### Bugs

**1. In "Choose a tank", the date field loses the keyboard while it's being typed in, so the wrong
day or tank can be saved.** It happens once a tank is picked, as it is after a drop, when a key
turns a date that's incomplete or refused into one that's allowed.

- Input: on Mar 16, drag the Day octopus into Q8. Click the day in "Moved on", press Backspace, type
  `15`, and press "Put them in Q8".
- Right: they go in on Mar 15, and read "Ready Apr 5". That's what happens without the Backspace,
  and the forms for a net, an illness, shared water and an arrival all take these keys as Mar 15.
- Seen: after the `1`, the focus jumps to the tank, and the `5` is lost. The field is left at Mar 1,
  and that's saved. They read "Ready Mar 22", and on that day they're "Ready to clear", after 7 of
  their 21 days.
- The arrow keys change the tank instead. On Mar 1, drag the Bat stars into Q8, click the day, and
  press Up, Down, Down and Enter. The second Down picks Q6, so they go in with the Moon jellies.

**2. A ready card that just misses a tank is cleared for the research tanks.**

- Input: in a window 1280 pixels wide, drag the Bat stars up to the rack, and let go in the gap
  between Q8 and Hospital. Or let go 3 pixels to the right of Hospital, on "Add tank", or on "New
  arrival". At 1920 pixels, it happens beside Hospital and on "Add tank" too.
- Right: the form for the nearest tank opens, or nothing happens, as in the gap between Q7 and Q8.
  README.md has a card cleared by dropping it in Cleared, and this one was never over that column.
- Seen: no form opens, a clearance is written, and they read "Cleared Mar 1". Q7 then shows as
  empty, though they were only being moved, perhaps to Hospital. The signs are a gap that opens in
  Cleared during the drag, and the usual toast. Undo takes it back.

### For the owner to decide

These follow the rules as they're written, but could hurt. The worst comes first.

1. **A group that was cleared without ever being in a tank isn't recalled.** Strike out the Staghorn
   frags' move into Q8. Their clearance of Feb 25 still stands in the Logbook, so they're in the
   research tanks with no days served. The preview says "No delay", they go to Arrival with "No tank
   yet", and there's no banner. Should that be a recall?
2. **Mending a date can end an illness, or reopen one,** since the new line comes last in its day.
   Log that the Clownfish recovered on Feb 25, and fell sick again on Feb 27. Mend the recovery to
   Feb 27: they're no longer Sick, and read "Ready Mar 20". Or log the Moon jellies as sick from
   Feb 26 to Feb 27, and mend the first date to Feb 27: they're Sick today, though their recovery
   stands. The previews show both, but README.md's limits only warn of the order of a day's moves.
3. **A form's preview doesn't say in words that a group would be exposed.** Put the octopus in Q8,
   and fill in a net from Hospital to Q8 today. Its row reads "Ready Mar 22" and "No delay". Once
   that's saved, it's Exposed. "Choose a tank" does say "and exposed".
4. **The Timeline can leave out a net from suspect water,** if the group is also sick or exposed in
   another way that day. Log nets from Hospital to Q8 on Feb 26, and from Q8 to Q6 on Feb 27. Two
   arrows lead from the Clownfish to the Moon jellies. Report the jellies as sick since Feb 27, and
   both arrows go, so the illness seems to come from nowhere.
5. **A water's lane is named by today's plumbing.** Log nets from Hospital to Q8 on Feb 26, and from
   Q8 to Q7 on Feb 27, and put Q8 on Loop B today. The Timeline has the Bat stars exposed by "Water
   in Loop B", which lent them no net. Only a small "Q8" under the lane says otherwise.
6. **Two groups with one name read alike in the Logbook and in previews.** Add a second "Bat stars"
   today, and put them in Q8. Nothing in a line says which group it's about, so the wrong one could
   be struck out.
7. **Searching the Logbook for "Feb 27" finds every line of February,** since "27" is in "2027".
   "2027-02-27" finds just that day.
8. **A device whose clock has reset to 1999 gets a blank page,** and a panic in the console. The
   saved room is kept.
