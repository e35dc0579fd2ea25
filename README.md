# Aquarium Quarantine Board

A board that moves sea creatures toward release from quarantine, and restarts the right clocks when
tanks turn out to have shared water or nets. It runs in the browser with no server, and keeps its
room there. It's written in Stet, whose pages are experimental.

    stet run --watch    # serves it at http://127.0.0.1:8080, with Node 22.15 or later
    stet test           # some tests need Chromium
    stet prove
    stet release        # writes the site to site/dist

## Using it

A first visit opens on a sample room, a week into an outbreak.

- **Lift a card,** and every tank shows how much that choice would delay the animals already there.
  Drop it in a tank to start its clock, and in Cleared when its days are done. The keys work too,
  and so do the buttons.
- **Log shared water, a borrowed net or an illness,** dated back to when it happened. Each form
  shows whose clock would change before you save it.
- **Press a group's name** for the chain of contacts that set its clock, and to log a recovery or a
  loss. The **Timeline** draws every group's days, with arrows for how an illness traveled.
- **Strike out a mistake** in the **Logbook**. To mend a date, strike the line out and log it again.
- The ⋯ menu saves a copy to a file, opens one, and starts an empty room.

## The rules

1. Exposure only travels forward in time, along recorded contacts.
2. No group is cleared until it has completed its full number of days since its latest exposure.
3. Striking out a mistaken contact gives the same board as if it had never been entered.

The brief leaves the rest open, so these were decided here. A veterinarian should read them before
anyone relies on the board.

- Each group has its own number of days, which is 21 unless it's changed. The day of an exposure is
  day 0, so a group that's exposed on March 1 can be cleared on March 22, at any hour.
- A clock starts when its group enters a tank from outside the room, even if it only left that day.
  When two groups begin to share a tank or a loop, both start again, even if nobody is sick. Two
  that began the day on the same water, and have stayed in the room, aren't new to each other.
- A sick group exposes itself and everyone on its water, on each day that it's sick. An exposed
  group is a carrier for its own number of days, and passes that on by any net or new company. It
  doesn't go on exposing the tankmates that it already has, or none of them could ever be cleared.
- A net goes one way, from all the water of one tank to all the water of the other. It counts for
  its whole day, while the moves of a day count in the order that they were logged.
- Water with no animals in it carries nothing. Nothing is traced inside the research tanks.
- If late news shows that a group was cleared too soon, or it falls sick afterward, it's recalled to
  Observation. It has to be cleared again by hand.

## What's proved

Only the groups, the tanks and the logbook are saved. Each board is worked out afresh from them, by
the code in site/src/rules. That first replays the logbook, to find who was in which water and who
was sick at each time. **The replay is only tested.** Given what it finds, these are proved for
every board that's worked out. Most are stated in promises.stet.

- The contacts are exactly the shared water and the nets that the replay shows.
- Whatever a group caught came by one of those contacts, from a group that was sick or exposed no
  later. Every contact that could carry an exposure has been followed. That `carries` picks just
  the contacts that the rules above describe is partly proved below, and otherwise only tested.
- A clock runs from its group's latest exposure. A group in Cleared had completed its days since
  then by the day that it was cleared, and a clearance is only recalled if it hadn't.
- A group that's sick today isn't in Cleared, and can't be cleared. A cleared group served its full
  days after any contact from a sick group, and after any net or new company from a group that had
  been exposed on an earlier day and was still a carrier.
- A room with a struck line gives the same board as one that never had that line, whatever was
  written before or since. This doesn't rest on the replay being right.

## What's only tested

- The replay, and the whole board with it, is compared with a separate slow model on generated
  logbooks (model.tests).
- The previews work out the board that a change would give, by the same code as the real one. Their
  delays, the forms' refusals and the timeline are compared with answers worked out by hand.
- Page tests cover what's drawn and said, dragging, Undo, files, two tabs at once and a phone's
  width. They've been run in Chromium and in Stet's simulated browser, and in no other.

It isn't proved that the page never panics. With three busy years in the logbook (220 groups and 12
tanks), comparing the tanks took about 0.7 seconds, and that grows with the logbook.

## Stet's parts

It uses the look, icons, sortable, data_table, undo, dialog, toasts, tabs, menus, tooltips and
shortcuts. Three that might have fitted were left out:

- combobox, since a plain select is enough for a room's tanks, and puts the groups that are in
  quarantine first
- zoomable, since the timeline fits its width and turns pages by whole weeks
- tree_view, since the chain that explains a clock never branches
