// Rule 4: a suspect tank only turns clean when its full days are up, or by a disinfection while no
// animals were on its water. `suspect_water_stays_suspect` is the claim to trust, and
// `suspect_water_has_a_reason` is its converse.
import ../board { Board, Status }
import ../chains { Route }
import ../contacts { Contact }
import ../evidence
import ../facts
import ../logbook { Entry, GroupId, TankId }
import ../record { Record }
import ../room { Room }
import ../scenes { Time }
import ../tracing { Exposure }
import ./rule_1_forward
import ./rule_2_full_days

// A chain of logged contacts from a sick group reached this tank at this time.
spec fn is_reached(history: [Entry], room: Room, tank: TankId, time: Time, route: Route) -> Bool {
  route.chain.last() is some(contact)
    and contact.to == :tank(tank)
    and contact.time == time
    and chains.is_chain(history, room, route.first_day, route.chain)
}

// The tank is shown as suspect for its full days from this time, unless they're up, or its whole
// water has been disinfected since with no animals on it.
spec fn is_counted_from(room: Room, board: Board, tank: TankId, since: Time) -> Bool {
  full = since.day + room.suspect_days
  (board.clean_day(tank) is some(clean) and clean >= full)
    or board.today() >= full
    or any time: Time {
      (since.day, since.turn) < (time.day, time.turn)
        and time.day <= board.today()
        and facts.is_cleaned_at(board.record.history, tank, time)
    }
}

// Nothing else turns a tank clean: not a loss, a recovery, a move or a change of plumbing.
pub proof fn suspect_water_stays_suspect(
  room: Room,
  board: Board,
  tank: TankId,
  since: Time,
  route: Route,
) {
  require board.is_of(room) and since.day <= board.today()
  require is_reached(board.record.history, room, tank, since, route)
  claim is_counted_from(room, board, tank, since)

  rule_1_forward.every_chain_is_followed(room, board, route.first_day, route.chain)
  if board.record.exposures.first_where(it => it.host == :tank(tank) and it.time == since)
      is some(given) {
    evidence.disinfections_are_as_logged(board.record, given, Time.end_of(board.today()))
  }
}

// And no tank is suspect for nothing, or for a day longer than its count.
pub proof fn suspect_water_has_a_reason(room: Room, board: Board, tank: TankId) {
  require board.is_of(room)

  spec history = board.record.history
  claim if board.clean_day(tank) is some(clean) {
    any route: Route {
      route.chain.last() is some(contact)
        and is_reached(history, room, tank, contact.time, route)
        and contact.time.day + room.suspect_days == clean
        and chains.stays_suspect(history, room, tank, contact.time, Time.end_of(board.today()))
    }
  }

  spec record = board.record
  at = record.exposures.find_where(it => {
    record.is_kept_suspect(tank, record.today, it)
      and board.clean_day(tank) == it.time.day + room.suspect_days
  }) else return

  spec latest = record.exposures[at]

  // A tank is never sick, and has no clock to restart.
  prove latest.cause is :caught(_, _)
  rule_1_forward.only_chains_are_followed(room, board, at)
  evidence.disinfections_are_as_logged(record, latest, Time.end_of(record.today))
  spec route = Route {
    first_day: rule_1_forward.first_day_behind(record.exposures, at),
    chain: rule_1_forward.chain_behind(record.exposures, at),
  }

  prove is_reached(history, room, tank, latest.time, route)
}

// Illness outlasts its animals. Every tank of the water that a sick group was on is counted from
// then, whatever became of the group.
pub proof fn the_sick_leave_their_water_suspect(
  room: Room,
  board: Board,
  sick: GroupId,
  tank: TankId,
  time: Time,
) {
  require board.is_of(room) and time.day <= board.today()

  spec history = board.record.history

  require facts.is_a_turn(history, time) and facts.is_sick_on(history, sick, time.day)

  spec water = facts.water_in(facts.turns_by(history, time), tank)

  require facts.water_of(facts.turns_by(history, time), sick) == water

  claim is_counted_from(room, board, tank, time)

  spec stay = Contact { time, from: :group(sick), to: :tank(tank), via: :stay(water) }
  suspect_water_stays_suspect(room, board, tank, time, Route { first_day: time.day, chain: [stay] })
}

// A group that comes onto the water of a tank that's still suspect serves its full days from then,
// whether it was moved there or the two waters were joined.
pub proof fn coming_onto_suspect_water_is_served(
  room: Room,
  board: Board,
  status: Status,
  tank: TankId,
  since: Time,
  route: Route,
  time: Time,
) {
  require board.is_of(room) and board.statuses.has(status) and time.day <= board.today()

  spec (history, id) = (board.record.history, status.group.id)

  require is_reached(history, room, tank, since, route) and since != time
  require facts.is_a_turn(history, time) and chains.stays_suspect(history, room, tank, since, time)

  spec (before, after) = (facts.turns_until(history, time), facts.turns_by(history, time))

  require facts.water_of(before, id) != facts.water_in(before, tank)
  require facts.water_of(after, id) == facts.water_in(after, tank)

  claim rule_2_full_days.serves_from(status, time.day)

  spec via = contacts.Via.meeting(facts.water_in(after, tank))
  spec meeting = Contact { time, from: :tank(tank), to: :group(id), via }
  spec longer = Route { ..route, chain: route.chain + [meeting] }
  prove chains.is_chain(history, room, longer.first_day, longer.chain)
  rule_2_full_days.every_exposure_is_served(room, board, status, time.day)
}

// The tanks of one water are all clean, or all have the same clean day.
pub proof fn shared_water_has_one_count(room: Room, board: Board, one: TankId, other: TankId) {
  require board.is_of(room)
  require facts.water_in(board.record.history, one) == facts.water_in(board.record.history, other)
  claim board.clean_day(one) == board.clean_day(other)

  count_is_no_older(room, board, one, other)
  count_is_no_older(room, board, other, one)
}

proof fn count_is_no_older(room: Room, board: Board, tank: TankId, mate: TankId) {
  require board.is_of(room)
  require facts.water_in(board.record.history, tank) == facts.water_in(board.record.history, mate)
  claim if board.clean_day(tank) is some(clean) {
    board.clean_day(mate) is some(other) and other >= clean
  }

  spec record = board.record
  if tank == mate { return }
  given = record.exposures.first_where(it => {
    record.is_kept_suspect(tank, record.today, it)
      and board.clean_day(tank) == it.time.day + room.suspect_days
  }) else return

  // To share water now is to share it at today's last turn.
  spec dusk = Time { day: record.today, turn: facts.turns_on(record.history, record.today).size }
  evidence.turns_place_tanks(record.history, tank, record.today + 1)
  evidence.turns_place_tanks(record.history, mate, record.today + 1)
  evidence.days_in_turn(record.history, record.today)
  evidence.exposures_are_in_scenes(record, given)
  evidence.disinfections_are_as_logged(record, given, Time.end_of(record.today))
  tank_keeps_up(record, given, tank, mate, dusk)
  if record.exposures.first_where(it => has_kept_up(record, given, it, mate, dusk)) is some(own) {
    evidence.disinfections_are_as_logged(record, own, dusk)
    evidence.disinfections_are_as_logged(record, own, Time.end_of(record.today))
    prove record.is_kept_suspect(mate, record.today, own)
  }
}

// The mate has an exposure of its own that's no earlier than the given one, and holds at this time.
spec fn has_kept_up(
  record: Record,
  given: Exposure,
  own: Exposure,
  mate: TankId,
  time: Time,
) -> Bool {
  own.host == :tank(mate)
    and given.time.is_no_later_than(own.time)
    and own.time.is_no_later_than(time)
    and not record.context.has_cleaned(own, time)
}

// Whichever tank shares a suspect tank's water has been suspect since that one was. The two were
// either together when it turned suspect, or were joined later, and no disinfection cleans just
// one.
pub proof fn tank_keeps_up(
  record: Record,
  given: Exposure,
  tank: TankId,
  mate: TankId,
  time: Time,
) {
  require facts.is_in_order(record.history) and record.exposures.has(given)
  require given.host == :tank(tank) and mate != tank
  require facts.is_a_turn(record.history, time) and time.day <= record.today
  require given.time.is_no_later_than(time)
    and time.day < given.time.day + record.context.suspect_days
  require not facts.is_cleaned_between(record.history, tank, given.time, time)
  require are_one_water(record.history, tank, mate, time)
  decreases (time.day, time.turn)
  claim any own in record.exposures { has_kept_up(record, given, own, mate, time) }

  if given.time == time {
    whole_water_is_reached(record, given, tank, mate)
    return
  }

  evidence.exposures_are_in_scenes(record, given)
  evidence.days_in_turn(record.history, time.day - 1)
  spec previous = if time.turn > 0 {
    Time { day: time.day, turn: time.turn - 1 }
  } else {
    Time { day: time.day - 1, turn: facts.turns_on(record.history, time.day - 1).size }
  }

  prove facts.turns_by(record.history, previous) == facts.turns_until(record.history, time)
  if are_one_water(record.history, tank, mate, previous) {
    tank_keeps_up(record, given, tank, mate, previous)
    if record.exposures.first_where(it => has_kept_up(record, given, it, mate, previous))
        is some(own) {
      // A disinfection that cleaned the mate just now would have cleaned this tank too.
      prove not facts.is_cleaned_at(record.history, tank, time)
      evidence.disinfections_are_as_logged(record, own, previous)
      evidence.disinfections_are_as_logged(record, own, time)
    }
  } else {
    spec water = facts.water_in(facts.turns_by(record.history, time), tank)
    spec join = Contact { time, from: :tank(tank), to: :tank(mate), via: :meeting(water) }
    evidence.contacts_are_as_logged(record, join)
    evidence.disinfections_are_as_logged(record, given, time)
    prove record.contacts.has(join) and record.context.lets_through(join, given)
    prove tracing.has_reached(record.exposures, join)
  }
}

spec fn are_one_water(history: [Entry], tank: TankId, mate: TankId, time: Time) -> Bool {
  entries = facts.turns_by(history, time)
  facts.water_in(entries, tank) == facts.water_in(entries, mate)
}

// What reaches one tank reaches its mate by the same way, or else by their being joined just then.
proof fn whole_water_is_reached(record: Record, given: Exposure, tank: TankId, mate: TankId) {
  require record.exposures.has(given) and given.cause is :caught(_, _)
  require given.host == :tank(tank) and mate != tank
  require are_one_water(record.history, tank, mate, given.time)
  claim any own in record.exposures { own.host == :tank(mate) and own.time == given.time }

  :caught(contact, source) = given.cause else return
  evidence.contacts_are_as_logged(record, contact)
  spec alike = Contact { ..contact, to: :tank(mate) }
  if facts.is_contact(record.history, alike) {
    evidence.contacts_are_as_logged(record, alike)
    prove record.context.lets_through(alike, record.exposures[source])
    prove tracing.has_reached(record.exposures, alike)
  } else {
    spec join = Contact { ..alike, from: :tank(tank) }
    prove facts.is_contact(record.history, join)
    evidence.contacts_are_as_logged(record, join)
    prove record.context.lets_through(join, given)
    prove tracing.has_reached(record.exposures, join)
  }
}
