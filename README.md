# Aquarium Quarantine Board

This board is for the technician of an aquarium room, where new animals have to spend a set time
apart before they join the research tanks. You log where each group goes, which tanks share water,
which nets are borrowed and who falls sick. The board follows those contacts forward in time,
restarts the clocks of the groups that were exposed, and tells you when each can be cleared. Before
you put a group in a tank, it shows how much that would delay the animals already there.

## Running it

The board is a web page with no server, and it keeps your room in your browser. It's written in
Stet, whose pages are experimental. Run this in the project's folder, with Node 22.15 or later, and
then open http://127.0.0.1:8080.

    stet run --watch

To put it on a web host, run `stet release`, which writes the site to site/dist.

## A first try

A first visit opens on a sample room, a week into an outbreak. The Clownfish are sick, and are in
the tank called Hospital. The sample is dated back from the day that it's loaded, so these steps go
the same way on any day. If you've used the page before, save a copy of your room from the ⋯ menu,
and then choose "Load the sample room" there.

1. **Give a new group a tank.** Press "Choose a tank" on the Day octopus's card. Q8 is empty, so it
   comes first, with "No delay". Q6 reads "+16 days", because new company would restart the Moon
   jellies. Pick Q8, and press "Put them in Q8". The octopus now reads "0 of 21 days".
2. **Log a contact.** The Moon jellies read "16 of 21 days". Press "Borrowed net", and say that it
   was used first in Hospital and then in Q6, leaving the date as today. The form shows that this
   costs the jellies "+16 days". Press "Log the net". They're now Exposed, and read "0 of 21 days".
3. **Correct a mistake.** Open the Logbook, press "Strike out" on that net's line, and then press
   "Strike it out". Back on the Board, the jellies read "16 of 21 days" again.
4. **Clear a group.** The Bat stars read "21 of 21 days". Press "Clear" on their card, and they move
   to the Cleared column.

When you're ready for your own animals, choose "Start an empty room" from the ⋯ menu.

## Using it

- **Lift a card,** and every tank shows how much that choice would delay the animals already there.
  Drop it in a tank to start its clock, and in Cleared when its days are done. The keys work too,
  and so do the buttons.
- **Log shared water, a borrowed net or an illness,** dated back to when it happened. Each form
  shows whose clock and which water would change before you save it.
- **Press a group's name** for its sheet, which has the chain of contacts that set its clock. From
  there you can edit the group, or log a move, a recovery or a loss. If it's in a tank but left
  while nobody was at the board, you can log an earlier clearance.
- **Open a tank's menu** to see why its water is suspect, or to log a disinfection.
- **Open the Timeline** to see every group's days, with arrows for how an illness traveled. Water
  that has exposed a group gets its own lane, in the weeks when the illness went through it.
- **Open the Logbook** to strike out a mistake. To mend a date, strike the line out and log it
  again.
- **Use the ⋯ menu** to set how long water stays suspect, to save a copy to a file, or to open one.

## The rules

These four always hold.

1. Exposure only travels forward in time, along recorded contacts.
2. No group is cleared until it has completed its full number of days since its latest exposure.
3. Striking out a mistaken contact gives the same board as if it had never been entered.
4. A suspect tank only turns clean when its full days are up, or by a disinfection while no animals
   were on its water.

Rules 1 and 3 hold for water as they do for groups, and no exposure of either is missed.

The brief leaves the rest open, so the rules below were decided here. A veterinarian should read
them before anyone relies on the board. In them, *a water* is a loop with all its tanks, or a tank
on its own.

### Clocks

- Each group has its own number of days, which is 21 unless it's changed. The day of an exposure is
  day 0, so a group that's exposed on March 1 can be cleared on March 22, at any hour.
- A clock starts when its group enters a tank from outside the room, even if it only left that day.
- When two groups begin to share a water, both start again, even if nobody is sick. Two that began
  the day on the same water, and have stayed in the room, aren't new to each other.
- A group whose clock has restarted that day restarts everyone on the water that it rejoins, and
  they do the same in turn. That alone is no illness risk. A visit to empty water restarts nobody.

### Illness and nets

- A sick group exposes itself and everyone on its water, on each day that it's sick.
- An exposed group is a *carrier* for its own number of days, and passes that on by any net or new
  company. It doesn't go on exposing the tankmates that it already has, or none of them could ever
  be cleared.
- A net goes one way, from all the water of one tank to all the water of the other. It carries
  nothing while its two tanks share water.
- Nothing is traced inside the research tanks.

### Suspect water

- Empty or not, a water turns suspect when a group on it is sick or is exposed, when a carrier comes
  to share it, or when a net comes from other water that's suspect or has a carrier. It also does
  when it's joined to suspect water, which starts one count for both.
- That day is its day 0. It's clean on day 21, or on the room's own number, from 1 to 365.
- A tank that leaves a loop keeps the loop's count. A loop with no tanks carries nothing, so the
  first tank to go onto one keeps its own count too.
- A group is exposed when it comes onto water that's already suspect, even water that it left that
  day, or when its water is joined to such water or gets a net from it.
- Suspect water doesn't go on exposing the groups that stay on it, and they can be cleared. A
  carrier that moves to clean, empty water keeps its clock, and a move within one loop exposes
  nobody.

### Disinfection

- A disinfection cleans a whole water, and undoes no earlier exposure. It's refused for one tank of
  a loop, for water with animals on it, and for a future day.
- If another line or a correction shows animals there, or that tank on a loop, the disinfection
  cleans nothing and the Logbook marks it "Doesn't count". No line is refused for its sake, and a
  struck one can always be restored.

### The order of a day

- A day's moves, clearances, losses, changes of loop and disinfections count in the order that they
  were logged. So a line that's logged late gives the same board as if it had been logged last thing
  on its own day, and a newcomer that's logged first has met that day's leaver.
- A net counts for its whole day, so it can carry illness in or out on the day of a disinfection.
- Sorted oldest first, the Logbook has each day's lines in the order that they were logged. Newest
  first is the exact reverse.

### Clearances

- A group has to be in a tank as the day of its clearance ends.
- A clearance for today needs the days complete, whether it's made by a button, a drag or the form.
  The buttons and a drag are always for today, and have no form.
- A clearance for an earlier day doesn't need the days complete. It's refused if the group has a
  move, another clearance or a loss on a later day, unless that's struck out. What reached the tank
  since doesn't count against the group.
- A dragged card is only cleared if you let go over the Cleared column, heading included. Anywhere
  else, nothing is logged without a form.
- A cleared group's card is put away after 30 days. The column still counts it, and can show it.

### Recalls

- A cleared group is recalled to Observation if its days weren't complete when it left, or if it has
  fallen sick since. That's so whether the clearance or the bad news was logged first, so late news
  of a net and a clearance gives the same board in either order. Correcting the mistake behind a
  recall lifts it.
- A group is judged by the clearance that took it out of its tank. A later one with no move between
  changes nothing.
- A recalled group reads "Waits for a tank", even if it's sick, and can't be cleared. Its bar reads
  0 days, since its clock starts again when it enters a tank.
- If its clock ran from the day that it went into a tank, its card and its sheet say how far it got,
  as in "Left Feb 25, after 22 of 30 days". Otherwise the card names what restarted it.

### Losses

- A loss ends a group's story. No line, new or restored, may have the group here on a later day, or
  put it back in a tank later that day. To log a move on that day, strike the loss out first.
- A lost group has no card, but its name is still on the Timeline. If it would otherwise stand
  recalled, there's no banner, but its sheet says "Research tanks at risk".

### Previews and choosing a tank

- Tanks are ranked by illness, then recalls, then delay.
- A tank's delay adds up the days that the other groups would lose. A move that's dated back can
  also give days back to some, and those are listed but aren't taken off.
- A recall is shown beside the delay. A recalled group's wait counts as its full days, as if it came
  back today.
- A change that leaves a lost group's sheet with "Research tanks at risk" says so in its preview,
  and that includes the loss of a recalled group. It ranks as a recall, and adds no days.
- Suspect water is an illness risk to a group that would come onto it, even one that's sick or has
  been exposed since. Only turning water suspect is no risk, and adds no days.

### Forms, edits and saved rooms

- In every form, the keyboard stays in its field until you move it.
- Two tanks can't have the same name, and nor can two groups that arrived on the same day.
- An edit writes no line in the logbook. Editing a group's days also changes how long it's a
  carrier. So that form, like the one for the days that water stays suspect, shows whose clock,
  exposure or recall would change.
- An edit is refused if another tab has changed that group, tank or number since the form opened.
- A room that was saved without the days that water stays suspect opens with 21. One that was edited
  by hand so that it has no ids left still opens, but refuses additions.
- If the browser's room can't be read, a warning offers to save its text to a file, exactly as it
  was. The warning stays until you dismiss it and confirm, which erases that text.

## Limits

### What the board doesn't warn of

- Once a group is back in a tank, nothing warns that it had gone to the research tanks too soon.
- A lost group's warning is easy to miss, since after the preview it's only on that group's sheet.
- If a cleared group's only move is struck out, it goes back to Arrival and isn't recalled.
- A carrier with more days than its water can leave that water on a day when it counts as clean.
- Water stays suspect for one number of days, whatever the illness. Changing that number judges the
  room's whole past again.
- Nobody is infectious before their first sick day. The form asks for the earliest day that they
  could have been.

### What's awkward to log

- If a newcomer took a tank on the day of a late clearance and was logged first, the group that left
  is recalled. A disinfection that's logged after that day's newcomer is refused, even if it was
  done first. In either case, strike the move out, and log the two again in their order.
- A move that's logged late for the day of a clearance counts as a return from the research tanks.
- Mending a date puts the new line last in its day, which can end an illness or reopen one.
- The page can't know whether an illness that's dated before a recovery is the old one or a new one.
  It's accepted, and the first later recovery ends it, so the group may not show as Sick. The form
  warns of that and gives the day. Report a new illness from that day on.
- A group that left today before its days were complete can't be logged as cleared until tomorrow.
- A move is of one group. If two carriers go to the same clean tank, the second comes onto water
  that the first has made suspect, so both start again.

### What the page shows

- A form's preview doesn't say in words that a group would be exposed. Only "Choose a tank" does.
- The chain for a group or a tank shows one way that it was exposed, where there may be several. So
  striking out a net in it may only bring up another chain.
- The Timeline can leave out a net from suspect water, if the group that got it was also sick or
  exposed in another way that day.
- A water's lane on the Timeline is named by today's plumbing, and not by that of the days drawn.
- Two groups with one name read alike in the Logbook and in previews.
- Searching the Logbook for "Feb 27" finds every line of February 2027. To find one day, type it as
  "2027-02-27".
- A gap may open in Cleared during a near miss, though letting go outside that column logs nothing.

### The browser and the device

- Comparing the tanks freezes a large room. With three busy years in the logbook (220 groups and 12
  tanks), it took about 0.4 seconds, or 1 with long illnesses on two large loops. With 961 groups
  and 36 tanks, it took 10 to 13.
- A browser that's killed can lose its last saves. Only a saved copy covers that.
- A device whose clock has reset to before 2000 gets a blank page. The saved room is kept.
- An earlier version of the page can't read a room that has a disinfection in it.

## What's proved

A proof covers every possible room, where a test only covers the rooms that it tries.

Only the groups, the tanks, the logbook and the days that water stays suspect are saved. Each board
is worked out afresh from them, by the code in site/src/rules. The proofs run from the lines of the
logbook to each group's clock and stage, and each tank's clean day. Reading today's date, saving the
room, and what the page draws and says are only tested. Nor is it proved that the page never panics.

Below, a *chain* is a run of logged contacts that leads from a sick group to a group or a tank.

- **The lines that count** are those up to today that aren't struck out. They're taken by day, and
  then in the order that they were logged.
- **Rule 1.** Whatever a group or a tank caught came down a chain. No link goes back in time, or
  comes from a carrier whose days were up, or from water that was clean again. No chain is missed,
  however long it is.
- **Rule 2.** A clock runs from the latest day on which its group was sick, came into a tank from
  outside, had new company, was restarted by a tankmate or was reached by a chain. A group in
  Cleared had completed its days since then by the time that it left its tank. Only a group in a
  tank can be cleared. One that's sick today isn't in Cleared, and can't be cleared.
- **Rule 3.** A room with a struck line gives the same board as one that never had that line,
  whatever was logged before or since.
- **Rule 4.** A tank that a chain reached is suspect for its full days from then, unless its whole
  water has been disinfected since with no animals on it. That includes every tank of the water that
  a sick group was on. No other tank is suspect, and none for longer. A group that comes onto such
  water serves its full days from then.
- **Groups that share water** have clocks that run from the same day. Tanks that share it are all
  clean, or have the same clean day.
- **The research tanks.** If a group last left its tank by a clearance, it's recalled just if that
  came too soon or it has fallen sick since. If it's lost, it's marked as a risk instead, and a
  group that was never cleared never is. Only that last clearance is judged: once a group is back in
  a tank, nothing warns that it had left too soon.
- **A group's status** has it in the tank where the logbook last put it, and as sick or on hold just
  when the logbook says so. A group in a tank or in Cleared always has a clock. Its badge only says
  Ready if it's in a tank with its days complete.
- **A clearance is accepted** just if its day has come, and the group was in a tank as that day
  ended. The group has to have arrived by then, and not been lost earlier. For today, its days have
  to be complete, and for an earlier day, it can have no later move.
- **An earlier clearance,** once it's written for a group that isn't lost, has that group in Cleared
  from that day if its days were complete, and recalled if they weren't or it has fallen sick since.
- **A line that's logged late,** once it's accepted, gives the same board as if it had been logged
  last thing on its own day. A net and an earlier clearance are each accepted or refused alike,
  whichever is logged first. So if they're for different days, either order gives the same board.
  That it does when they're for the same day is only tested.
- **A reported illness** has its group sick once it's written, unless the group is lost or has a
  recovery on a later day that isn't struck out. The day that's found for the form's warning is that
  of the first such recovery, and none is found if there's none.
- **Refusals.** A refused line changes nothing. A net between two of the room's tanks is never
  refused for a day that has come. checks.stet and clearances.stet say just when each other line is
  refused.
- **The logbook.** A line can always be struck out, and is never erased or rewritten. Every new or
  restored line is checked, and none can have a group here on a day after its loss. Undo, Redo,
  opening a copy and starting over replace the whole room without those checks, but the four rules
  hold for any room.
- **An edit** changes just the one group, tank or number, and only if that hasn't changed since its
  form opened.
- **Adding** a group or a tank never panics. Once its form has accepted it, it only fails if the
  room has no id left.
- **A preview** of a line, a correction, an edit or a move has each group's status and delay as
  they'll be once that's saved. It lists just the tanks whose clean day would change, with that day.
- **Choosing a tank.** Every tank is offered but the one that the group was in. A tank's delay is at
  least what any one other group would lose, and is 0 just if none would lose a day. A tank that
  shows a delay, an illness risk or a recall never comes ahead of one that shows none. The exact
  total, which tanks show an illness risk, and the rest of the order are only tested.
- **Dismissing** an unread room only erases it after a yes. That nothing else loses it is only
  tested.

Most of these are stated in site/src/rules/promises, and the rest beside the code that they judge.
They take three files as given, so read those against the rules above. facts.stet says who was in
which water, who was sick, what a contact is, and which disinfections count. chains.stet says when a
contact passes an illness on, and relays.stet when a group restarts a tankmate. None of those
definitions calls the code that it judges.

## What's only tested

- The whole board is compared with a separate slow model on generated logbooks, which have struck
  lines, disinfections, and different numbers of days for each group and for water (model.tests).
  That checks facts.stet and chains.stet a second way. It's also all that checks the date of a
  group's latest illness, which line wins when it has been both cleared and lost, and which
  disinfections are marked "Doesn't count". Each day's clean days are compared with the next day's.
- On those logbooks, every tank's preview is compared with the model and with the board once the
  move is saved. That covers the tanks' totals, their illness risks and recalls, and their full
  order. A clearance that's written is seen to stand, with its own date, unless it came too soon
  or its group has fallen sick since. A saved room is seen to read back the same.
- After generated runs of writing, striking out and restoring, each living group's illness or
  recovery can be logged, a due clearance is accepted, and no lost group is sick.
- Which lines can be restored, which reason a refusal gives, the chain that's picked for a group or
  a tank, the other badges, the reason on a card, which warning a sheet gives, and the timeline are
  compared with answers worked out by hand.
- Page tests cover what's drawn and said, which groups a form lists, that it saves what it
  previewed, today's date, names, dragging, Undo, files, unreadable rooms, full storage, two tabs at
  once, a tab that missed a save, and a phone's width. They're all that checks that the keyboard
  stays in each field, where a card has to be let go, the days that a recalled group is said to have
  served, the Logbook's order, and that the cards fit at each width. They've been run in Chromium
  and in Stet's simulated browser, and in no other.

A room that's read from storage or a file is checked as it's read, for ids that repeat or are
missing. That's a check at run time.

## Working on it

`stet test` runs the tests, some of which need Chromium, and `stet prove` checks the proofs. The
code is in site/src.

| Where | What's there |
|-|-|
| rules/ | These files work the board out from the logbook, and decide what the page has to say. |
| rules/promises/ | Each of the four rules has a file of claims, and so do clocks, refusals, late news and warnings. |
| words.stet | This puts what the rules decide into sentences. |
| views/, dialogs/ | These draw the screens and the forms. |
| store.stet | This keeps the room in the browser. |
| *.tests | Each file tests the page on one subject, and steps.tests has the steps that they share. |

facts.stet, chains.stet, relays.stet, the other spec functions and model.tests check the code by
saying it a second way. Never merge them with the code that they check.

### Stet's parts

It uses the look, icons, sortable, data_table, undo, dialog, toasts, tabs, menus, tooltips and
shortcuts. Three that might have fitted were left out:

- combobox, since a plain select is enough for a room's tanks, and puts the groups that are in
  quarantine first
- zoomable, since the timeline fits its width and turns pages by whole weeks
- tree_view, since the chain that explains a clock never branches
