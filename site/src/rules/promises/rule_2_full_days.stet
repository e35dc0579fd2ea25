// Rule 2: no group is cleared until it has completed its full number of days since its latest
// exposure. `every_exposure_is_served` is the claim to trust, and `days_are_served_in_a_tank` adds
// where they're served. clocks.stet has the converse, that nobody waits for nothing.
import ../board { Board, Status }
import ../chains { Route }
import ../contacts { Contact }
import ../evidence
import ../facts
import ../illness { Spell }
import ../logbook { Day, Entry, GroupId, Line }
import ../origins
import ../relays
import ../room { Room }
import ../scenes { Net, Time }
import ../tracing { Exposure }
import ./rule_1_forward

// No group is cleared until it has completed its days since each exposure that the logbook gives.
pub proof fn every_exposure_is_served(room: Room, board: Board, status: Status, day: Day) {
  require board.is_of(room) and board.statuses.has(status) and day <= board.today()
  require is_restarted(board.record.history, room, status.group.id, day)
  claim serves_from(status, day)

  spec record = board.record
  spec id = status.group.id
  spec is_listed = any it in record.exposures { it.host == :group(id) and it.time.day == day }
  evidence.sick_days_are_as_logged(record, id, Time { day, turn: 0 })
  prove every time: Time {
    if time.day == day and facts.has_entered(record.history, time, id) { is_listed }
  } by {
    evidence.entrances_are_as_logged(record, id, time)
  }

  prove every route: Route {
    if route.chain.last() is some(contact)
        and contact.to == :group(id)
        and contact.time.day == day
        and relays.is_relay(record.history, route.chain) {
      is_listed
    }
  } by {
    relays.every_relay_is_followed(record, route.chain)
  }

  prove every route: Route {
    if route.chain.last() is some(contact)
        and contact.to == :group(id)
        and contact.time.day == day
        and chains.is_chain(record.history, room, route.first_day, route.chain) {
      is_listed
    }
  } by {
    rule_1_forward.every_chain_is_followed(room, board, route.first_day, route.chain)
  }

  // Whichever kind it was, the record lists it, and a clock runs from the latest that's listed.
  prove is_listed
}

// By the logbook, something happened to the group on this day that restarts a clock. It was sick,
// came into the room, had new company or rejoined a group that had, or was at the end of a chain of
// contacts from the sick.
pub spec fn is_restarted(history: [Entry], room: Room, id: GroupId, day: Day) -> Bool {
  facts.is_sick_on(history, id, day)
    or (any time: Time { time.day == day and facts.has_entered(history, time, id) })
    or (any route: Route {
      route.chain.last() is some(contact)
        and contact.to == :group(id)
        and contact.time.day == day
        and relays.is_relay(history, route.chain)
    })
    or any route: Route {
      route.chain.last() is some(contact)
        and contact.to == :group(id)
        and contact.time.day == day
        and chains.is_chain(history, room, route.first_day, route.chain)
    }
}

// The group's clock runs from this day or a later one. So it isn't in Cleared, and can't be put
// there, for any day before its full number have passed.
pub spec fn serves_from(status: Status, day: Day) -> Bool {
  ready = day + status.group.details.days
  status.start is some(start)
    and start >= day
    and (if status.standing is :cleared(on) { on >= ready })
    and every on: Day {
      if status.can_be_cleared(on) { on >= ready }
    }
}

// Days in the research tanks never count. A group in Cleared had served its days since each
// exposure by the time that it last left a tank, and only one that's in a tank can be cleared.
pub proof fn days_are_served_in_a_tank(room: Room, board: Board, status: Status, day: Day) {
  require board.is_of(room) and board.statuses.has(status) and day <= board.today()
  require is_restarted(board.record.history, room, status.group.id, day)

  spec (history, id) = (board.record.history, status.group.id)
  claim if status.standing is :cleared(_) {
    facts.last_exit(history, id) is some(exit) and exit.day - day >= status.group.details.days
  }

  claim if status.can_be_cleared(board.today()) { facts.tank_after(history, id) is not none }

  every_exposure_is_served(room, board, status, day)
}

// The rest are single cases, in words that don't lean on what a chain is.

// A group that's sick today is never shown as cleared, and can't be cleared.
pub proof fn the_sick_stay_in(board: Board, status: Status, spell: Spell) {
  require board.statuses.has(status) and board.record.spells.has(spell)
  require spell.group == status.group.id and spell.covers(board.today())
  claim status.standing is not :cleared(_)
  claim not status.can_be_cleared(board.today())

  spec sick = Exposure {
    host: :group(spell.group),
    time: Time { day: board.today(), turn: 0 },
    cause: :sick,
  }

  prove origins.is_sick_day(sick, spell, board.today())
}

// An illness that's written down always counts, whatever else the logbook says.
pub proof fn a_logged_illness_is_served(room: Room, board: Board, status: Status, line: Line) {
  require board.is_of(room) and board.statuses.has(status)
  require room.lines.has(line) and not line.is_struck and line.entry.day <= board.today()
  require line.entry.event == :fell_sick(status.group.id)
  claim serves_from(status, line.entry.day)

  evidence.history_is_as_written(board.record.history, room.lines, board.today(), line.entry)
  every_exposure_is_served(room, board, status, line.entry.day)
}

// So does a net that's written down, if at any turn of its day there was a sick group in the one
// tank and this group in the other.
pub proof fn a_logged_net_is_served(
  room: Room,
  board: Board,
  status: Status,
  line: Line,
  sick: GroupId,
  time: Time,
) {
  require board.is_of(room) and board.statuses.has(status)
  require room.lines.has(line) and not line.is_struck and line.entry.day <= board.today()
  require time.day == line.entry.day and facts.is_a_turn(board.record.history, time)
  require facts.is_sick_on(board.record.history, sick, time.day)

  spec entries = facts.turns_by(board.record.history, time)

  require line.entry.event is :net(from, to)
    and facts.tank_after(entries, sick) == from
    and facts.tank_after(entries, status.group.id) == to

  claim serves_from(status, time.day)

  :net(from, to) = line.entry.event else return
  evidence.history_is_as_written(board.record.history, room.lines, board.today(), line.entry)
  if sick != status.group.id {
    // A net within one water carries nothing, but then the two groups share that water.
    spec water = facts.water_in(entries, to)
    spec by_net = Contact {
      time,
      from: :group(sick),
      to: :group(status.group.id),
      via: :net(Net { from, to }),
    }

    spec as_new = Contact { ..by_net, via: :new_water(water) }
    spec contact = if facts.water_in(entries, from) != water {
      by_net
    } else if facts.is_contact(board.record.history, as_new) {
      as_new
    } else {
      Contact { ..by_net, via: :same_water(water) }
    }

    rule_1_forward.giver_is_known(room, board, contact)
    spec route = Route { first_day: time.day, chain: [contact] }
    prove chains.is_chain(board.record.history, room, route.first_day, route.chain)
  }

  every_exposure_is_served(room, board, status, time.day)
}
