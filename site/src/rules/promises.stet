// What the people who rely on the board are promised, said from their side. Nothing here is run.
import ./board { Board, Standing, Status }
import ./contacts { Contact }
import ./chains { Route }
import ./checks
import ./evidence
import ./facts
import ./illness { Spell }
import ./lateness
import ./logbook { Day, Entry, GroupId, Line }
import ./promises/rule_1_forward
import ./relays
import ./room { Group, Room }
import ./scenes { Net, Time }
import ./tracing { Exposure }
import ./origins

// A group that's sick today is never shown as cleared, and can't be cleared.
pub proof fn the_sick_stay_in(board: Board, status: Status, spell: Spell) {
  require board.statuses.has(status) and board.record.spells.has(spell)
  require spell.group == status.group.id and spell.covers(board.today())
  claim status.standing is not :cleared(_)
  claim not status.can_be_cleared(board.today())

  spec sick = Exposure {
    host: :group(spell.group),
    time: Time { day: board.today(), turn: 0 },
    cause: :sick,
  }

  prove origins.is_sick_day(sick, spell, board.today())
}

// The group's clock runs from this day or a later one. So it isn't in Cleared, and can't be put
// there, for any day before its full number have passed.
pub spec fn serves_from(status: Status, day: Day) -> Bool {
  ready = day + status.group.details.days
  status.start is some(start)
    and start >= day
    and (if status.standing is :cleared(on) { on >= ready })
    and every on: Day {
      if status.can_be_cleared(on) { on >= ready }
    }
}

// By the logbook, something happened to the group on this day that restarts a clock. It was sick,
// came into the room, had new company or rejoined a group that had, or was at the end of a chain of
// contacts from the sick.
spec fn is_restarted(history: [Entry], room: Room, id: GroupId, day: Day) -> Bool {
  facts.is_sick_on(history, id, day)
    or (any time: Time { time.day == day and facts.has_entered(history, time, id) })
    or (any route: Route {
      route.chain.last() is some(contact)
        and contact.to == :group(id)
        and contact.time.day == day
        and relays.is_relay(history, route.chain)
    })
    or any route: Route {
      route.chain.last() is some(contact)
        and contact.to == :group(id)
        and contact.time.day == day
        and chains.is_chain(history, room, route.first_day, route.chain)
    }
}

// No group is cleared until it has completed its days since each exposure that the logbook gives.
pub proof fn every_exposure_is_served(room: Room, board: Board, status: Status, day: Day) {
  require board.is_of(room) and board.statuses.has(status) and day <= board.today()
  require is_restarted(board.record.history, room, status.group.id, day)
  claim serves_from(status, day)

  spec record = board.record
  spec id = status.group.id
  spec is_listed = any it in record.exposures { it.host == :group(id) and it.time.day == day }
  evidence.sick_days_are_as_logged(record, id, Time { day, turn: 0 })
  prove every time: Time {
    if time.day == day and facts.has_entered(record.history, time, id) { is_listed }
  } by {
    evidence.entrances_are_as_logged(record, id, time)
  }

  prove every route: Route {
    if route.chain.last() is some(contact)
        and contact.to == :group(id)
        and contact.time.day == day
        and relays.is_relay(record.history, route.chain) {
      is_listed
    }
  } by {
    relays.every_relay_is_followed(record, route.chain)
  }

  prove every route: Route {
    if route.chain.last() is some(contact)
        and contact.to == :group(id)
        and contact.time.day == day
        and chains.is_chain(record.history, room, route.first_day, route.chain) {
      is_listed
    }
  } by {
    rule_1_forward.every_chain_is_followed(room, board, route.first_day, route.chain)
  }

  // Whichever kind it was, the record lists it, and a clock runs from the latest that's listed.
  prove is_listed
}

// Days in the research tanks never count. A group in Cleared had served its days since each
// exposure by the time that it last left a tank, and only one that's in a tank can be cleared.
pub proof fn days_are_served_in_a_tank(room: Room, board: Board, status: Status, day: Day) {
  require board.is_of(room) and board.statuses.has(status) and day <= board.today()
  require is_restarted(board.record.history, room, status.group.id, day)

  spec (history, id) = (board.record.history, status.group.id)
  claim if status.standing is :cleared(_) {
    facts.last_exit(history, id) is some(exit) and exit.day - day >= status.group.details.days
  }

  claim if status.can_be_cleared(board.today()) { facts.tank_after(history, id) is not none }

  every_exposure_is_served(room, board, status, day)
}

// And no group is kept waiting for nothing: the logbook gives an exposure on its clock's day.
pub proof fn every_clock_has_a_reason(room: Room, board: Board, status: Status) {
  require board.is_of(room) and board.statuses.has(status)
  claim if status.start is some(day) {
    day <= board.today() and is_restarted(board.record.history, room, status.group.id, day)
  }

  spec record = board.record
  at = record.exposures.find_where(
    it => it.host == :group(status.group.id) and it.time.day == status.start
  ) else return
  spec latest = record.exposures[at]
  match latest.cause {
    :sick => evidence.sick_days_are_as_logged(record, status.group.id, latest.time)
    :entered => evidence.entrances_are_as_logged(record, status.group.id, latest.time)
    :mixed(_) | :rejoined(_, _) => {
      relays.only_relays_are_followed(record, at)
      evidence.exposures_are_in_scenes(record, latest)
      spec route = Route {
        first_day: latest.time.day,
        chain: relays.relay_behind(record.exposures, at),
      }

      prove relays.is_relay(record.history, route.chain)
    }
    :caught(contact, _) => {
      rule_1_forward.only_chains_are_followed(room, board, at)
      evidence.contacts_are_as_logged(record, contact)

      // The chain is found by following each exposure back to its giver's.
      spec route = Route {
        first_day: rule_1_forward.first_day_behind(record.exposures, at),
        chain: rule_1_forward.chain_behind(record.exposures, at),
      }

      // That's the route which `is_restarted` asks for.
      prove chains.is_chain(record.history, room, route.first_day, route.chain)
    }
  }
}

// No group sits in a tank without a clock, which would leave it there for ever.
pub proof fn a_group_in_a_tank_has_a_clock(room: Room, board: Board, status: Status) {
  require board.is_of(room) and board.statuses.has(status) and status.standing is :observed(_)
  claim status.start is not none

  spec (history, id) = (board.record.history, status.group.id)
  prove every entry in history { entry.day <= board.today() }

  evidence.moves_place_groups(history, id, board.today() + 1)
  evidence.has_an_entrance(history, id, board.today() + 1)
  prove every time: Time {
    if time.day <= board.today() and facts.has_entered(history, time, id) {
      status.start is not none
    }
  } by {
    evidence.entrances_are_as_logged(board.record, id, time)
  }
}

// Groups that share water have clocks that run from the same day.
pub proof fn shared_water_has_one_clock(room: Room, board: Board, one: Status, other: Status) {
  require board.is_of(room) and board.statuses.has(one) and board.statuses.has(other)
  require facts.share_water(board.record.history, one.group.id, other.group.id)
  claim one.start == other.start

  clock_is_no_older(room, board, one.group.id, other.group.id)
  clock_is_no_older(room, board, other.group.id, one.group.id)
}

proof fn clock_is_no_older(room: Room, board: Board, id: GroupId, mate: GroupId) {
  require board.is_of(room) and facts.share_water(board.record.history, id, mate)

  spec record = board.record
  claim if record.latest_exposure(id) is some(day) {
    record.latest_exposure(mate) is some(other) and other >= day
  }

  if id == mate { return }
  given = record.exposures.first_where(
    it => it.host == :group(id) and it.time.day == record.latest_exposure(id)
  ) else return

  // To share water now is to share it as tomorrow begins.
  evidence.moves_give_water(record.history, id, record.today + 1)
  evidence.moves_give_water(record.history, mate, record.today + 1)
  evidence.exposures_are_in_scenes(record, given)
  relays.tankmate_keeps_up(record, given, id, mate, record.today + 1)
}

// An illness that's written down always counts, whatever else the logbook says.
pub proof fn a_logged_illness_is_served(room: Room, board: Board, status: Status, line: Line) {
  require board.is_of(room) and board.statuses.has(status)
  require room.lines.has(line) and not line.is_struck and line.entry.day <= board.today()
  require line.entry.event == :fell_sick(status.group.id)
  claim serves_from(status, line.entry.day)

  evidence.history_is_as_written(board.record.history, room.lines, board.today(), line.entry)
  every_exposure_is_served(room, board, status, line.entry.day)
}

// So does a net that's written down, if at any turn of its day there was a sick group in the one
// tank and this group in the other.
pub proof fn a_logged_net_is_served(
  room: Room,
  board: Board,
  status: Status,
  line: Line,
  sick: GroupId,
  time: Time,
) {
  require board.is_of(room) and board.statuses.has(status)
  require room.lines.has(line) and not line.is_struck and line.entry.day <= board.today()
  require time.day == line.entry.day and facts.is_a_turn(board.record.history, time)
  require facts.is_sick_on(board.record.history, sick, time.day)

  spec moves = facts.moves_by(board.record.history, time)

  require line.entry.event is :net(from, to)
    and facts.tank_after(moves, sick) == from
    and facts.tank_after(moves, status.group.id) == to

  claim serves_from(status, time.day)

  :net(from, to) = line.entry.event else return
  evidence.history_is_as_written(board.record.history, room.lines, board.today(), line.entry)
  if sick != status.group.id {
    // A net within one water carries nothing, but then the two groups share that water.
    spec water = facts.water_in(moves, to)
    spec by_net = Contact {
      time,
      from: :group(sick),
      to: :group(status.group.id),
      via: :net(Net { from, to }),
    }

    spec as_new = Contact { ..by_net, via: :new_water(water) }
    spec contact = if facts.water_in(moves, from) != water {
      by_net
    } else if facts.is_contact(board.record.history, as_new) {
      as_new
    } else {
      Contact { ..by_net, via: :same_water(water) }
    }

    rule_1_forward.giver_is_known(room, board, contact)
    spec route = Route { first_day: time.day, chain: [contact] }
    prove chains.is_chain(board.record.history, room, route.first_day, route.chain)
  }

  every_exposure_is_served(room, board, status, time.day)
}

// A clearance for today is refused until the days are complete since each exposure that the logbook
// gives. `board` is the room today.
pub proof fn an_early_clearance_is_refused(
  room: Room,
  board: Board,
  group: Group,
  exposed_on: Day,
  entry: Entry,
) {
  require Board(room, entry.day) returns _ and identical(board, Board(room, entry.day))
  require room.groups.has(group) and entry.event == :cleared(group.id)
  require is_restarted(board.record.history, room, group.id, exposed_on)
  require exposed_on <= entry.day < exposed_on + group.details.days
  claim checks.refusal(room, entry, entry.day) is not none

  prove every status in board.statuses {
    if status.group.id == group.id { status.group == group and serves_from(status, exposed_on) }
  } by {
    every_exposure_is_served(room, board, status, exposed_on)
  }
}

// A group that was in a tank as a day ended can be cleared for that day if its days were complete
// since every such exposure. That's still so on any later day, as long as it hasn't moved since.
pub proof fn a_due_clearance_is_written(room: Room, board: Board, status: Status, today: Day) {
  require Board(room, board.today()) returns _ and identical(board, Board(room, board.today()))
  require board.statuses.has(status) and checks.is_here(room, status.group.id, board.today())
  require status.standing is :observed(_) and status.start is not none
  require every day: Day {
    if day <= board.today() and is_restarted(board.record.history, room, status.group.id, day) {
      day + status.group.details.days <= board.today()
    }
  }

  require today == board.today()
    or (today > board.today() and checks.stays_put_after(room, status.group.id, board.today()))

  claim checks.refusal(room, Entry { day: board.today(), event: :cleared(status.group.id) }, today)
    is none

  every_clock_has_a_reason(room, board, status)
}

// Bad news is never turned away, however late it comes. A net between two of the room's tanks can
// always be written, and so can an illness, unless the logbook has that group sick already. So can
// the news that a group left its tank on an earlier day, however few of its days it had served.
pub proof fn bad_news_is_written(room: Room, entry: Entry, today: Day) {
  require entry.day <= today

  spec tanks = room.tanks.map(tank => tank.id)
  claim if entry.event is :net(from, to) and from != to and tanks.has(from) and tanks.has(to) {
    checks.refusal(room, entry, today) is none
  }

  claim if entry.event is :fell_sick(id) and checks.is_here(room, id, entry.day) {
    if logbook.history(room.entries(), entry.day) returns history {
      checks.refusal(room, entry, today) is none or facts.is_sick_on(history, id, entry.day)
    }
  }

  claim if entry.event is :cleared(id)
      and entry.day < today
      and checks.is_here(room, id, entry.day)
      and checks.stays_put_after(room, id, entry.day) {
    if logbook.history(room.entries(), entry.day) returns history {
      checks.refusal(room, entry, today) is none or facts.tank_after(history, id) is none
    }
  }
}

// Striking out a line gives the same board as if it had never been entered, whatever was written
// before it or since.
pub proof fn a_struck_line_leaves_no_trace(
  corrected: Room,
  never_entered: Room,
  position: Size,
  today: Day,
) {
  require position < corrected.lines.size and corrected.lines[position].is_struck
  require never_entered.lines == corrected.lines[..position] + corrected.lines[position + 1..]
  require never_entered.groups == corrected.groups
  require never_entered.suspect_days == corrected.suspect_days
  claim if Board(corrected, today) returns shown {
    if Board(never_entered, today) returns expected { identical(shown, expected) }
  }

  prove corrected.entries() == never_entered.entries()
}

// A clearance that's logged late gives the same board as if it had been logged last thing on its
// own day, and so does any other line. `since` has the lines that were written in between.
pub proof fn a_late_line_gives_the_same_board(
  late: Room,
  on_time: Room,
  before: [Line],
  since: [Line],
  line: Line,
  today: Day,
) {
  require late.lines == before + since + [line] and on_time.lines == before + [line] + since
  require every it in since { it.is_struck or it.entry.day != line.entry.day }
  require late.groups == on_time.groups and late.suspect_days == on_time.suspect_days
  claim if Board(late, today) returns shown {
    if Board(on_time, today) returns expected { identical(shown, expected) }
  }

  if Board(late, today) returns shown {
    if Board(on_time, today) returns expected {
      lateness.history_is_the_same(
        shown.record.history, expected.record.history, before, since, line, today,
      )
    }
  }
}

// Whether late news of a net or a clearance is accepted doesn't depend on which is typed first.
pub proof fn late_news_is_taken_in_either_order(
  room: Room,
  with_net: Room,
  with_clearance: Room,
  net: Entry,
  clearance: Entry,
  today: Day,
) {
  require net.event is :net(_, _) and clearance.event is :cleared(_) and clearance.day < today
  require has_one_more_line(with_net, room, net)
  require has_one_more_line(with_clearance, room, clearance)
  require logbook.history(room.entries(), clearance.day) returns _
  require logbook.history(with_net.entries(), clearance.day) returns _
  claim (checks.refusal(with_net, clearance, today) is none)
    == (checks.refusal(room, clearance, today) is none)
  claim (checks.refusal(with_clearance, net, today) is none)
    == (checks.refusal(room, net, today) is none)

  :cleared(id) = clearance.event else return
  spec history = logbook.history(room.entries(), clearance.day)
  spec extended = logbook.history(with_net.entries(), clearance.day)
  lateness.goes_last_in_its_day(history, extended, room.lines, net, clearance.day)
  lateness.a_net_moves_nobody(history, net, id)
}

spec fn has_one_more_line(saved: Room, room: Room, entry: Entry) -> Bool {
  saved.lines == room.lines + [Line { entry }]
    and saved.groups == room.groups
    and saved.tanks == room.tanks
}

// Once an earlier clearance is accepted, it's what took its group out of the room. So the group is
// recalled from that day just if its days weren't complete, and is otherwise in Cleared.
pub proof fn leaving_too_soon_is_a_recall(
  room: Room,
  saved: Room,
  board: Board,
  status: Status,
  entry: Entry,
) {
  spec (id, today) = (status.group.id, board.today())

  require entry.event == :cleared(id) and entry.day < today
  require checks.refusal(room, entry, today) is none and has_one_more_line(saved, room, entry)
  require board.is_of(saved) and board.statuses.has(status)
  require every line in room.lines { line.is_struck or line.entry.event != :gone(id) }
  require logbook.history(room.entries(), entry.day) returns _
  require logbook.history(room.entries(), today) returns _

  claim status.standing
    == if status.start is some(start) and entry.day - start >= status.group.details.days {
      Standing.cleared(entry.day)
    } else {
      Standing.recalled(entry.day)
    }

  spec then = logbook.history(room.entries(), entry.day)
  spec now = logbook.history(room.entries(), today)
  lateness.goes_last_in_its_day(now, board.record.history, room.lines, entry, today)
  lateness.begins_with_the_earlier(then, now, room.lines, entry.day, today)
  spec since = now.filter(it => it.day > entry.day)
  prove every it in now { room.lines.has(Line { entry: it }) } by {
    evidence.history_is_as_written(now, room.lines, today, it)
  }

  lateness.stays_the_last_exit(then, entry, since, id)
  prove board.record.history == then + [entry] + since
  prove facts.last_exit(board.record.history, id) == entry
  prove every it in board.record.history { it.event != :gone(id) }
  is_judged_by_its_exit(board, status, entry)
}

proof fn is_judged_by_its_exit(board: Board, status: Status, exit: Entry) {
  spec (history, id) = (board.record.history, status.group.id)

  require board.statuses.has(status) and every it in history { it.event != :gone(id) }
  require facts.last_exit(history, id) == exit and exit.event == :cleared(id)

  claim status.standing
    == if status.start is some(start) and exit.day - start >= status.group.details.days {
      Standing.cleared(exit.day)
    } else {
      Standing.recalled(exit.day)
    }

  evidence.an_exit_follows_a_move(history, id)
}

// An illness never ends unannounced as it's reported. If the form has no recovery to warn of, then
// a group that hasn't been lost is sick once that line is written.
pub proof fn an_illness_shows_or_is_warned_of(
  room: Room,
  saved: Room,
  board: Board,
  status: Status,
  entry: Entry,
) {
  spec (id, today) = (status.group.id, board.today())

  require entry.event == :fell_sick(id) and entry.day <= today
  require has_one_more_line(saved, room, entry)
    and board.is_of(saved)
    and board.statuses.has(status)
  require every line in room.lines { line.is_struck or line.entry.event != :gone(id) }
  require logbook.history(room.entries(), today) returns _

  claim status.is_sick or illness.next_recovery(room.lines, id, entry.day) is not none

  if illness.next_recovery(room.lines, id, entry.day) is not none { return }
  spec now = logbook.history(room.entries(), today)
  lateness.goes_last_in_its_day(now, board.record.history, room.lines, entry, today)
  prove every it in now { room.lines.has(Line { entry: it }) } by {
    evidence.history_is_as_written(now, room.lines, today, it)
  }

  lateness.stays_sick(
    now.filter(it => it.day <= entry.day),
    entry,
    now.filter(it => it.day > entry.day),
    id,
  )
}
