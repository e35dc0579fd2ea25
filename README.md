# Aquarium Quarantine Board

A board that moves sea creatures toward release from quarantine, and restarts the right clocks when
tanks turn out to have shared water or nets. It runs in the browser with no server, and keeps its
room there. It's written in Stet, whose pages are experimental.

    stet run --watch    # serves it at http://127.0.0.1:8080, with Node 22.15 or later
    stet test           # some tests need Chromium
    stet prove
    stet release        # writes the site to site/dist

## Limits

- Water stays suspect for one number of days, whatever the illness. Changing that number judges the
  room's whole past again.
- A day's moves, changes of loop and disinfections count in the order that they were logged. So a
  disinfection that's logged after that day's newcomer is refused, even if it was done first. Strike
  the move out, and log the two again in their order.
- A move is of one group. If two carriers go to the same clean tank, the second comes onto water
  that the first has made suspect, so both start again.
- Nobody is infectious before their first sick day. The form asks for the earliest day that they
  could have been.
- The chain for a group or a tank shows one way that it was exposed, where there may be several. So
  striking out a net in it may only bring up another chain.
- An earlier version of the page can't read a room that has a disinfection in it.
- A clearance comes after the moves that are already logged for its day. So if a newcomer took the
  tank that day and was logged first, the two have met, and the group that left is recalled. Strike
  the move out, and log it again after the clearance.
- A group that left today before its days were complete can't be logged as cleared until tomorrow.
- The page can't know whether an illness that's dated before a recovery is the old one or a new one.
  It's accepted, and the first later recovery ends it, so the group may not show as Sick. The form
  warns of that and gives the day. Report a new illness from that day on.
- A browser that's killed can lose its last saves. Only a saved copy covers that.

## Using it

A first visit opens on a sample room, a week into an outbreak.

- **Lift a card,** and every tank shows how much that choice would delay the animals already there.
  Drop it in a tank to start its clock, and in Cleared when its days are done. It's only cleared if
  you let go over that column, heading included, and anywhere else nothing is logged without a form.
  The keys work too, and so do the buttons.
- **Log shared water, a borrowed net or an illness,** dated back to when it happened. Each form
  shows whose clock and which water would change before you save it. In every form, the keyboard
  stays in its field until you move it.
- **Press a group's name** for its sheet, which has the chain of contacts that set its clock, and
  logs a recovery or a loss. The **Timeline** draws every group's days, with arrows for how an
  illness traveled.
- **Log an earlier clearance** from the sheet of a group that's in a tank, if it left while nobody
  was at the board. If that was too soon, the preview shows a recall. The Clear buttons and dragging
  to Cleared are for today, and have no form.
- **A tank's menu** says why its water is suspect, and logs a disinfection. Water that has exposed a
  group gets its own lane on the Timeline, in the weeks when the illness went through it.
- **Strike out a mistake** in the **Logbook**. To mend a date, strike the line out and log it again.
  Oldest first, a day's lines are in the order that they were logged, and newest first is the exact
  reverse. A group that's lost has no card, but its name is still on the Timeline.
- The ⋯ menu sets how long water stays suspect, saves a copy to a file, opens one, and starts an
  empty room.
- If the browser's room can't be read, a warning offers to save its text to a file, exactly as it
  was. The warning stays until you dismiss it and confirm, which erases that text.

## The rules

1. Exposure only travels forward in time, along recorded contacts.
2. No group is cleared until it has completed its full number of days since its latest exposure.
3. Striking out a mistaken contact gives the same board as if it had never been entered.
4. A suspect tank only turns clean when its full days are up, or by a disinfection while no animals
   were on its water.

Rules 1 and 3 hold for water as they do for groups, and no exposure of either is missed.

The brief leaves the rest open, so these were decided here. A veterinarian should read them before
anyone relies on the board.

- Each group has its own number of days, which is 21 unless it's changed. The day of an exposure is
  day 0, so a group that's exposed on March 1 can be cleared on March 22, at any hour.
- A clock starts when its group enters a tank from outside the room, even if it only left that day.
  When two groups begin to share a tank or a loop, both start again, even if nobody is sick. Two
  that began the day on the same water, and have stayed in the room, aren't new to each other.
- A group whose clock has restarted that day restarts everyone on the water that it rejoins, and
  they do the same in turn. That alone is no illness risk. A visit to empty water restarts nobody.
- A sick group exposes itself and everyone on its water, on each day that it's sick. An exposed
  group is a carrier for its own number of days, and passes that on by any net or new company. It
  doesn't go on exposing the tankmates that it already has, or none of them could ever be cleared.
- A net goes one way, from all the water of one tank to all the water of the other. It counts for
  its whole day, while the moves of a day count in the order that they were logged. It carries
  nothing while its two tanks share water.
- A water is a loop with all its tanks, or a tank on its own. Empty or not, it turns suspect when a
  group on it is sick or is exposed, when a carrier comes to share it, when a net comes from other
  water that's suspect or has a carrier, and when it's joined to suspect water, which starts one
  count for both. That day is its day 0. It's clean on day 21, or on the room's own number, from 1
  to 365.
- A tank that leaves a loop keeps the loop's count. A loop with no tanks carries nothing, so the
  first tank to go onto one keeps its own count too.
- A group is exposed when it comes onto water that's already suspect, even water that it left that
  day, or when its water is joined to such water or gets a net from it. Suspect water doesn't go on
  exposing the groups that stay on it, and they can be cleared. A carrier that moves to clean, empty
  water keeps its clock, and a move within one loop exposes nobody.
- A disinfection cleans a whole loop, or a tank on its own water, and undoes no earlier exposure. It
  takes its place among its day's moves, so a net can still carry illness in or out on that day.
  It's refused for one tank of a loop, for water with animals on it, and for a future day.
- If another line or a correction shows animals there, or that tank on a loop, the disinfection
  cleans nothing and the Logbook marks it "Doesn't count". No line is refused for its sake, and a
  struck one can always be restored.
- A clearance can be logged for an earlier day, and gives the same board as if it had been logged
  last thing on that day. The group has to have been in a tank as that day ended. What reached the
  tank since doesn't count against it. If its days weren't complete, or it has fallen sick since,
  the clearance is accepted and the group is recalled. So late news of a net and a clearance gives
  the same board in either order.
- An earlier clearance is refused if the group has a move on a later day that isn't struck out.
  Another clearance or a loss is a move too. One for today needs the days complete, whether it's
  made by a button, a drag or the form.
- Nothing is traced inside the research tanks.
- If late news shows that a group was cleared too soon, or it falls sick afterward, it's recalled to
  Observation. It reads "Waits for a tank", even if it's sick, and can't be cleared. Its clock
  starts when it enters a tank, and a preview counts its wait as its full days, as if it came back
  today.
- If a recalled group's clock ran from the day that it went into a tank, its card and its sheet say
  how far it got, as in "Left Feb 25, after 22 of 30 days". Otherwise the card names what restarted
  it.
- A group is judged by the clearance that took it out of its tank. A later one with no move between
  changes nothing. Correcting the mistake behind a recall lifts it.
- A lost group that would otherwise stand recalled has no card or banner, but its sheet says
  "Research tanks at risk". So does the preview of a change that brings this about, including the
  loss of a recalled group. That ranks as a recall, and adds no days.
- A tank's delay adds up the days that the other groups would lose. A move that's dated back can
  also give days back to some, and those are listed but aren't taken off. It can recall a group
  too, which is shown beside the delay. Tanks are ranked by illness, then recalls, then delay.
- Suspect water is an illness risk to a group that would come onto it, even one that's sick or has
  been exposed since. Only turning water suspect is no risk, and adds no days.
- A loss ends a group's story. No line, new or restored, may have the group here on a later day, or
  put it back in a tank later that day. To log a move on that day, strike the loss out first.
- A room that was edited by hand so that it has no ids left still opens, but refuses additions.
- Two tanks can't have the same name, and nor can two groups that arrived on the same day.
- Editing a group's days also changes how long it's a carrier, so the Edit form shows whose clock,
  exposure or recall would change. An edit writes no line in the logbook.
- The days that water stays suspect are edited in the same way. A room that was saved without that
  number opens with 21.
- An edit is refused if another tab has changed that group, tank or number since the form opened.

## What's proved

Only the groups, the tanks, the logbook and the days that water stays suspect are saved. Each board
is worked out afresh from them, by the code in site/src/rules. The proofs run from the lines of the
logbook to each group's clock and stage, and each tank's clean day. Reading today's date, saving the
room, and what the page draws and says are only tested. Nor is it proved that the page never panics.

Below, a *chain* is a run of logged contacts that leads from a sick group to a group or a tank.

- **The lines that count** are those up to today that aren't struck out. They're taken by day, and
  then in the order that they were logged.
- **Rule 1.** Whatever a group or a tank caught came down a chain. No link goes back in time, or
  comes from a carrier whose days were up, or from water that was clean again. No chain is missed,
  however long it is.
- **Rule 2.** A clock runs from the latest day on which its group was sick, came into a tank from
  outside, had new company, was restarted by a tankmate or was reached by a chain. A group in
  Cleared had completed its days since then by the time that it left its tank. Only a group in a
  tank can be cleared. One that's sick today isn't in Cleared, and can't be cleared.
- **Rule 3.** A room with a struck line gives the same board as one that never had that line,
  whatever was logged before or since.
- **Rule 4.** A tank that a chain reached is suspect for its full days from then, unless its whole
  water has been disinfected since with no animals on it. That includes every tank of the water that
  a sick group was on. No other tank is suspect, and none for longer. A group that comes onto such
  water serves its full days from then.
- **Groups that share water** have clocks that run from the same day. Tanks that share it are all
  clean, or have the same clean day.
- **The research tanks.** If a group last left its tank by a clearance, it's recalled just if that
  came too soon or it has fallen sick since. If it's lost, it's marked as a risk instead, and a
  group that was never cleared never is. Only that last clearance is judged: once a group is back in
  a tank, nothing warns that it had left too soon.
- **A group's status** has it in the tank where the logbook last put it, and as sick or on hold just
  when the logbook says so. A group in a tank or in Cleared always has a clock. Its badge only says
  Ready if it's in a tank with its days complete.
- **A clearance is accepted** just if its day has come, and the group was in a tank as that day
  ended. The group has to have arrived by then, and not been lost earlier. For today, its days have
  to be complete, and for an earlier day, it can have no later move.
- **An earlier clearance,** once it's written for a group that isn't lost, has that group in Cleared
  from that day if its days were complete, and recalled if they weren't or it has fallen sick since.
- **A line that's logged late,** once it's accepted, gives the same board as if it had been logged
  last thing on its own day. A net and an earlier clearance are each accepted or refused alike,
  whichever is logged first. So if they're for different days, either order gives the same board.
  That it does when they're for the same day is only tested.
- **A reported illness** has its group sick once it's written, unless the group is lost or has a
  recovery on a later day that isn't struck out. The day that's found for the form's warning is that
  of the first such recovery, and none is found if there's none.
- **Refusals.** A refused line changes nothing. A net between two of the room's tanks is never
  refused for a day that has come. checks.stet says just when each other line is refused.
- **The logbook.** A line can always be struck out, and is never erased or rewritten. Every new or
  restored line is checked, and none can have a group here on a day after its loss. Undo, Redo,
  opening a copy and starting over replace the whole room without those checks, but the four rules
  hold for any room.
- **An edit** changes just the one group, tank or number, and only if that hasn't changed since its
  form opened.
- **Adding** a group or a tank never panics. Once its form has accepted it, it only fails if the
  room has no id left.
- **A preview** of a line, a correction, an edit or a move has each group's status and delay as
  they'll be once that's saved. It lists just the tanks whose clean day would change, with that day.
- **Choosing a tank.** Every tank is offered but the one that the group was in. A tank's delay is at
  least what any one other group would lose, and is 0 just if none would lose a day. A tank that
  shows a delay, an illness risk or a recall never comes ahead of one that shows none. The exact
  total, which tanks show an illness risk, and the rest of the order are only tested.
- **Dismissing** an unread room only erases it after a yes. That nothing else loses it is only
  tested.

Most of these are stated in promises.stet and water_promises.stet. They take three files as given,
so read those against the rules above. facts.stet says who was in which water, who was sick, what a
contact is, and which disinfections count. chains.stet says when a contact passes an illness on, and
relays.stet when a group restarts a tankmate. None of those definitions calls the code that it judges.

## What's only tested

- The whole board is compared with a separate slow model on generated logbooks, which have struck
  lines, disinfections, and different numbers of days for each group and for water (model.tests).
  That checks facts.stet and chains.stet a second way. It's also all that checks the date of a
  group's latest illness, which line wins when it has been both cleared and lost, and which
  disinfections are marked "Doesn't count". Each day's clean days are compared with the next day's.
- On those logbooks, every tank's preview is compared with the model and with the board once the
  move is saved. That covers the tanks' totals, their illness risks and recalls, and their full
  order. A clearance that's written is seen to stand, with its own date, unless it came too soon
  or its group has fallen sick since. A saved room is seen to read back the same.
- After generated runs of writing, striking out and restoring, each living group's illness or
  recovery can be logged, a due clearance is accepted, and no lost group is sick.
- Which lines can be restored, which reason a refusal gives, the chain that's picked for a group or
  a tank, the other badges and the timeline are compared with answers worked out by hand.
- Page tests cover what's drawn and said, which groups a form lists, that it saves what it
  previewed, today's date, names, dragging, Undo, files, unreadable rooms, full storage, two tabs at
  once, a tab that missed a save, and a phone's width. They're all that checks that the keyboard
  stays in each field, where a card has to be let go, the days that a recalled group is said to have
  served, the Logbook's order, and that the cards fit at each width. They've been run in Chromium
  and in Stet's simulated browser, and in no other.

A room that's read from storage or a file is checked as it's read, for ids that repeat or are
missing. That's a check at run time.

With three busy years in the logbook (220 groups and 12 tanks), comparing the tanks took about 0.4
seconds, or 1 with long illnesses on two large loops. That grows with the logbook and the tanks: it
took 10 to 13 seconds with 961 groups and 36 tanks.

## Stet's parts

It uses the look, icons, sortable, data_table, undo, dialog, toasts, tabs, menus, tooltips and
shortcuts. Three that might have fitted were left out:

- combobox, since a plain select is enough for a room's tanks, and puts the groups that are in
  quarantine first
- zoomable, since the timeline fits its width and turns pages by whole weeks
- tree_view, since the chain that explains a clock never branches
