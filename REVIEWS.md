# Reviews

## January 9, 2027, at 0333618

One small bug was found, in the Logbook's order. No clock, recall or clean day went against the
rules, nothing was lost, and nothing panicked.

All of this was tried on the built page, in Chromium:

- 700 generated rooms, against a new model written from README.md and the tickets. Every card's
  column, badge and ready day agreed, and so did every tank's flag and clean day.
- Late clearances beside nets, newcomers and recalls, and mending their dates.
- Dragging, double clicks, keys inside forms and menus, Undo while a card is lifted, odd names and
  numbers, and 57 runs of random steps.
- Midnight, two far time zones, a leap day, two tabs and a phone's width.
- Files that were empty, cut short, doubled or edited, and replacing a room and getting it back.
- Rooms with up to three years of lines, 36 tanks and 961 groups, and an illness that never ends.

Each case below starts from the sample, saved on March 1, 2027.

### Bugs

**1. Sorted oldest first, the Logbook lists each day's lines backward.**

- Input: move the Day octopus to Q8, and then to Q6. Open the Logbook, and press Day to sort it
  ascending.
- Right: "went into Q8" and then "went into Q6", as the group's sheet has them. A day's moves count
  in the order that they were logged, and only the Logbook shows that order across groups and tanks.
- Seen: the days run forward, but March 1 reads "went into Q6" and then "went into Q8", so the
  octopus seems to end in the wrong tank. Likewise, lose the Clownfish, disinfect Hospital and put
  the octopus there. It reads as if the octopus went in beside the sick fish, before the
  disinfection. The board itself is right, and so is the Logbook's default order.

### For the owner to decide

These follow the rules as they're written, but could hurt. The worst comes first.

1. **Whether a group is recalled depends on which late news is typed first.** On Mar 4, log the Bat
   stars' clearance for Mar 2, and then a net from Hospital to Q7 on Mar 1: they're recalled, with
   the banner. Log the net first, and the clearance is refused. They stay in Q7 on the board with no
   warning, and read "Ready to clear" on Mar 22, after 20 days in the research tanks. Mending a
   date does the same: recall the Staghorn frags by a net from Q1 to Q8 on Feb 23, and strike out
   their clearance. The banner goes, and Feb 26 is refused. Should such a clearance be accepted, as
   a recall?
2. **Nothing warns of the research tanks once a group is back in a tank.** Move the frags to Q8
   today, and then log that net of Feb 23. They spent four days in the research tanks as carriers,
   but the preview says "No delay", and there's no banner or warning on their sheet.
3. **A lost group's warning is easy to miss.** Lose the frags, and log that net. After the preview,
   "Research tanks at risk" is only on their sheet. They have no card, and the Timeline just says
   "Gone".
4. **A late move on the day of a clearance counts as a return.** Log that the frags went into Q1 on
   Feb 25, the morning before they were cleared. They're shown in Q1, Exposed, with no recall.
5. **An old recovery ends an illness that's dated before it.** Log the Moon jellies as sick from
   Feb 20 to Feb 21. Then they sicken again, and are reported "Sick since" Feb 18, as the earliest
   day that they could have been infectious. That's accepted with "No clock would change", and they
   aren't Sick. They keep "Ready Mar 14". Nothing says that the old recovery ended it.
6. **Water can be clean on the day that a carrier leaves it.** Give the Hermit crabs 60 days, and on
   Mar 18 move them to Q8, which turns suspect. Loop A, which they've just left, is clean, and the
   octopus goes into Q2 with no illness risk.
7. **A tank that changes hands in one day refuses the late clearance, and doesn't say why.** On
   Mar 4, log the octopus into Q7 on Mar 2, and then the Bat stars' clearance for Mar 2. It says
   "They hadn't completed their days by then". The way around that is only in README.md.
8. **Comparing the tanks freezes a large room.** With 36 tanks, lifting a card took 3 seconds after
   one year (331 groups), and 10 to 13 after three (961 groups). With 12 tanks it took 0.3 to 2.
