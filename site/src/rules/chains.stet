// How an illness may travel, in the logbook's own terms, and that the board follows just that. None
// of this is worded by the tracer's `carries`, so a slip there breaks a proof here. Nothing here is
// run.
import ./board { Board, Status }
import ./contacts { Contact }
import ./evidence
import ./facts
import ./logbook { Day, Entry, GroupId, TankId }
import ./room { Room }
import ./scenes { Time }
import ./tracing { Exposure }

// A tank that turned suspect at some time stays so until its days are up, or it's cleaned.
pub spec fn stays_suspect(
  history: [Entry],
  room: Room,
  tank: TankId,
  since: Time,
  until: Time,
) -> Bool {
  (since.day, since.turn) <= (until.day, until.turn)
    and until.day < since.day + room.suspect_days
    and not facts.is_cleaned_between(history, tank, since, until)
}

// A group that was sick or exposed at some time passes that on from then, even within the day. It
// does so by a net, new company or new water until its own days are up, and to old company and the
// water that it stays on only on that day. A tank passes it on while it's suspect, but only exposes
// a group that meets it if it was suspect already.
pub spec fn passes_on(history: [Entry], room: Room, since: Time, contact: Contact) -> Bool {
  if contact.from is :tank(tank) {
    return stays_suspect(history, room, tank, since, contact.time)
      and if contact.via is :meeting(_) and contact.to is :group(_) { since != contact.time }
  }

  (since.day, since.turn) <= (contact.time.day, contact.time.turn)
    and if contact.via is :same_water(_) | :stay(_) {
      contact.time.day == since.day
    } else {
      any giver in room.groups {
        contact.from == :group(giver.id) and contact.time.day < since.day + giver.details.days
      }
    }
}

// Contacts that lead on from a group that was sick on the first day, each from the host that the
// one before it reached.
pub spec fn is_chain(history: [Entry], room: Room, first_day: Day, chain: [Contact]) -> Bool {
  contact = chain.last() else return false
  earlier = chain[..chain.size - 1]
  facts.is_contact(history, contact)
    and if earlier.last() is some(previous) {
      contact.from == previous.to
        and passes_on(history, room, previous.time, contact)
        and is_chain(history, room, first_day, earlier)
    } else {
      contact.from is :group(sick)
        and facts.is_sick_on(history, sick, first_day)
        and passes_on(history, room, Time { day: first_day, turn: 0 }, contact)
    }
}

pub spec data Route { first_day: Day, chain: List<Contact> }

// No chain is missed, however long it is, and however many of its links are on one day.
pub proof fn every_chain_is_followed(room: Room, board: Board, first_day: Day, chain: [Contact]) {
  require board.is_of(room) and is_chain(board.record.history, room, first_day, chain)
  require chain[chain.size - 1].time.day <= board.today()
  decreases chain.size

  spec contact = chain[chain.size - 1]
  claim any it in board.record.exposures {
    it.host == contact.to and it.time == contact.time and it.cause is :sick | :caught(_, _)
  }

  spec since = if chain.size > 1 {
    chain[chain.size - 2].time
  } else {
    Time { day: first_day, turn: 0 }
  }

  if chain.size > 1 {
    every_chain_is_followed(room, board, first_day, chain[..chain.size - 1])
  } else if contact.from is :group(sick) {
    evidence.sick_days_are_as_logged(board.record, sick, since)
  }

  if board.record.exposures.first_where(
    it => it.host == contact.from and it.time == since and it.is_illness()
  ) is some(given) {
    link_is_followed(room, board, given, contact)
  }
}

proof fn link_is_followed(room: Room, board: Board, given: Exposure, contact: Contact) {
  require board.is_of(room) and board.record.exposures.has(given) and given.is_illness()
  require facts.is_contact(board.record.history, contact) and contact.time.day <= board.today()
  require contact.from == given.host and passes_on(board.record.history, room, given.time, contact)
  claim tracing.has_reached(board.record.exposures, contact)

  prove facts.is_eventful(board.record.history, given.time.day) by {
    if given.cause is :caught(earlier, _) {
      evidence.contacts_are_as_logged(board.record, earlier)
    } else if given.host is :group(sick) {
      evidence.sick_days_are_as_logged(board.record, sick, given.time)
    }
  }

  prove facts.is_eventful(board.record.history, contact.time.day)

  evidence.contacts_are_as_logged(board.record, contact)
  evidence.cleanings_are_as_logged(board.record, given, contact.time)
  prove tracing.carries(contact, given, board.record.limits.days(given.host))
}

// Nothing is caught in any other way. So an exposure never goes back in time, or along a contact
// that isn't in the logbook, a carrier stops passing it on once its days are up, and so does water
// once it's clean.
pub proof fn only_chains_are_followed(room: Room, board: Board, at: Size) {
  require board.is_of(room) and at < board.record.exposures.size
  require board.record.exposures[at].cause is :caught(_, _)
  decreases at

  spec caught = board.record.exposures[at]
  spec chain = chain_behind(board.record.exposures, at)
  claim is_chain(board.record.history, room, first_day_behind(board.record.exposures, at), chain)
  claim chain.last() is some(contact) and contact.to == caught.host and contact.time == caught.time

  :caught(contact, source) = caught.cause else return
  spec given = board.record.exposures[source]
  evidence.contacts_are_as_logged(board.record, contact)
  evidence.cleanings_are_as_logged(board.record, given, contact.time)
  if contact.from is :group(_) { giver_is_known(room, board, contact) }
  prove passes_on(board.record.history, room, given.time, contact)
  if given.cause is :sick and given.host is :group(sick) {
    evidence.sick_days_are_as_logged(board.record, sick, given.time)
  } else {
    only_chains_are_followed(room, board, source)
  }
}

// The chain that the record gives for an exposure, and the sick day that it leads back to.
pub spec fn chain_behind(exposures: [Exposure], at: Int) -> [Contact] {
  decreases max(at, 0)

  if exposures.get(at)?.cause is some(:caught(contact, source)) and source < at {
    chain_behind(exposures, source) + [contact]
  } else {
    []
  }
}

pub spec fn first_day_behind(exposures: [Exposure], at: Int) -> Day {
  require 0 <= at < exposures.size
  decreases at

  if exposures[at].cause is :caught(_, source) and source < at {
    first_day_behind(exposures, source)
  } else {
    exposures[at].time.day
  }
}

// A group that has a contact is one of the room's groups, and so has its own number of days.
pub proof fn giver_is_known(room: Room, board: Board, contact: Contact) {
  require board.is_of(room) and facts.is_contact(board.record.history, contact)
  require contact.from is :group(_)
  claim room.groups.any(group => contact.from == :group(group.id))

  spec moves = facts.moves_by(board.record.history, contact.time)
  if moves.first_where(it => it.event is :moved(who, _) and contact.from == :group(who))
      is some(entry) {
    prove board.record.history.has(entry)
    evidence.history_is_as_written(board.record.history, room.lines, board.today(), entry)
  }
}
