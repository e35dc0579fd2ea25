// Rule 1: exposure only travels forward in time, along recorded contacts. The first two claims are
// the ones to trust. They're in the logbook's own terms, and hold for groups and for tanks alike.
import ../board { Board }
import ../chains
import ../contacts { Contact }
import ../evidence
import ../facts
import ../logbook { Day }
import ../record { Record }
import ../room { Room }
import ../scenes { Time }
import ../tracing { Exposure }

// Whatever is caught came down a chain. So an exposure never goes back in time, or along a contact
// that isn't in the logbook, a carrier stops passing it on once its days are up, and so does water
// once it's clean.
pub proof fn only_chains_are_followed(room: Room, board: Board, at: Size) {
  require board.is_of(room) and at < board.record.exposures.size
  require board.record.exposures[at].cause is :caught(_, _)
  decreases at

  spec caught = board.record.exposures[at]
  spec chain = chain_behind(board.record.exposures, at)
  claim chains.is_chain(
    board.record.history,
    room,
    first_day_behind(board.record.exposures, at),
    chain,
  )
  claim chain.last() is some(contact) and contact.to == caught.host and contact.time == caught.time

  :caught(contact, source) = caught.cause else return
  spec given = board.record.exposures[source]
  evidence.contacts_are_as_logged(board.record, contact)
  evidence.disinfections_are_as_logged(board.record, given, contact.time)
  if contact.from is :group(_) { giver_is_known(room, board, contact) }
  prove chains.passes_on(board.record.history, room, given.time, contact)
  if given.cause is :sick and given.host is :group(sick) {
    evidence.sick_days_are_as_logged(board.record, sick, given.time)
  } else {
    only_chains_are_followed(room, board, source)
  }
}

// No chain is missed, however long it is, and however many of its links are on one day.
pub proof fn every_chain_is_followed(room: Room, board: Board, first_day: Day, chain: [Contact]) {
  require board.is_of(room) and chains.is_chain(board.record.history, room, first_day, chain)
  require chain[chain.size - 1].time.day <= board.today()
  decreases chain.size

  spec contact = chain[chain.size - 1]
  claim any it in board.record.exposures {
    it.host == contact.to and it.time == contact.time and it.cause is :sick | :caught(_, _)
  }

  spec since = if chain.size > 1 {
    chain[chain.size - 2].time
  } else {
    Time { day: first_day, turn: 0 }
  }

  if chain.size > 1 {
    every_chain_is_followed(room, board, first_day, chain[..chain.size - 1])
  } else if contact.from is :group(sick) {
    evidence.sick_days_are_as_logged(board.record, sick, since)
  }

  if board.record.exposures.first_where(
    it => it.host == contact.from and it.time == since and it.is_illness()
  ) is some(given) {
    link_is_followed(room, board, given, contact)
  }
}

// The next two are narrower. They're worded by the record, and so don't lean on chains.stet.

// Whatever was caught came from a group or a tank that had been exposed to illness no later, by a
// contact that the room's scenes show. This is spelled out, so as not to lean on the tracer's own
// tests.
pub proof fn exposure_only_goes_forward(record: Record, at: Size) {
  require at < record.exposures.size

  spec caught = record.exposures[at]
  claim if caught.cause is :caught(contact, source) {
    giver = record.exposures[source]
    source < at
      and giver.cause is :sick | :caught(_, _)
      and (giver.time.day, giver.time.turn) <= (caught.time.day, caught.time.turn)
      and (contact.from, contact.to, contact.time) == (giver.host, caught.host, caught.time)
      and any scene in record.scenes { contacts.is_shown_in(scene, contact) }
  }
}

// Nobody is exposed to an illness before some group has fallen sick, however long the chain is.
pub proof fn illness_starts_with_the_sick(record: Record, at: Size) {
  require at < record.exposures.size and record.exposures[at].is_illness()
  decreases at
  claim any spell in record.spells { spell.from <= record.exposures[at].time.day }

  if record.exposures[at].cause is :caught(_, source) {
    illness_starts_with_the_sick(record, source)
  }
}

// The rest is only for the proofs.

proof fn link_is_followed(room: Room, board: Board, given: Exposure, contact: Contact) {
  require board.is_of(room) and board.record.exposures.has(given) and given.is_illness()
  require facts.is_contact(board.record.history, contact) and contact.time.day <= board.today()
  require contact.from == given.host
    and chains.passes_on(board.record.history, room, given.time, contact)
  claim tracing.has_reached(board.record.exposures, contact)

  prove facts.is_eventful(board.record.history, given.time.day) by {
    if given.cause is :caught(earlier, _) {
      evidence.contacts_are_as_logged(board.record, earlier)
    } else if given.host is :group(sick) {
      evidence.sick_days_are_as_logged(board.record, sick, given.time)
    }
  }

  prove facts.is_eventful(board.record.history, contact.time.day)

  evidence.contacts_are_as_logged(board.record, contact)
  evidence.disinfections_are_as_logged(board.record, given, contact.time)
  prove tracing.carries(contact, given, board.record.context.days(given.host))
}

// The chain that the record gives for an exposure, and the sick day that it leads back to.
pub spec fn chain_behind(exposures: [Exposure], at: Int) -> [Contact] {
  decreases max(at, 0)

  if exposures.get(at)?.cause is some(:caught(contact, source)) and source < at {
    chain_behind(exposures, source) + [contact]
  } else {
    []
  }
}

pub spec fn first_day_behind(exposures: [Exposure], at: Int) -> Day {
  require 0 <= at < exposures.size
  decreases at

  if exposures[at].cause is :caught(_, source) and source < at {
    first_day_behind(exposures, source)
  } else {
    exposures[at].time.day
  }
}

// A group that has a contact is one of the room's groups, and so has its own number of days.
pub proof fn giver_is_known(room: Room, board: Board, contact: Contact) {
  require board.is_of(room) and facts.is_contact(board.record.history, contact)
  require contact.from is :group(_)
  claim room.groups.any(group => contact.from == :group(group.id))

  spec entries = facts.turns_by(board.record.history, contact.time)
  if entries.first_where(it => it.event is :moved(who, _) and contact.from == :group(who))
      is some(entry) {
    prove board.record.history.has(entry)
    evidence.history_is_as_written(board.record.history, room.lines, board.today(), entry)
  }
}
