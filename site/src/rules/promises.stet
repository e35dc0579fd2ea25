// What the people who rely on the board are promised, said from their side. Nothing here is run.
import ./board { Board, Status }
import ./contacts { Contact }
import ./chains
import ./illness { Spell }
import ./logbook { Day, Line }
import ./record { Record }
import ./room { Room }
import ./scenes { Time }
import ./tracing { Exposure }
import ./origins

// Whatever was caught came from a group that had been exposed to illness no later, by a contact
// that the room's scenes show. This is spelled out, so as not to lean on the tracer's own tests.
pub proof fn exposure_only_goes_forward(record: Record, at: Size) {
  require at < record.exposures.size

  spec caught = record.exposures[at]
  claim if caught.cause is :caught(contact, source) {
    giver = record.exposures[source]
    source < at
      and giver.cause is :sick | :caught(_, _)
      and (giver.time.day, giver.time.turn) <= (caught.time.day, caught.time.turn)
      and (contact.from, contact.to, contact.time) == (giver.group, caught.group, caught.time)
      and any scene in record.scenes { contacts.is_shown_in(scene, contact) }
  }
}

// Nobody is exposed to an illness before some group has fallen sick, however long the chain is.
pub proof fn illness_starts_with_the_sick(record: Record, at: Size) {
  require at < record.exposures.size and record.exposures[at].is_illness()
  decreases at
  claim any spell in record.spells { spell.from <= record.exposures[at].time.day }

  if record.exposures[at].cause is :caught(_, source) {
    illness_starts_with_the_sick(record, source)
  }
}

// A group that's sick today is never shown as cleared, and can't be cleared.
pub proof fn the_sick_stay_in(board: Board, status: Status, spell: Spell) {
  require board.statuses.has(status) and board.record.spells.has(spell)
  require spell.group == status.group.id and spell.covers(board.today())
  claim status.standing is not :cleared(_)
  claim not status.can_be_cleared(board.today())

  spec sick = Exposure {
    group: spell.group,
    time: Time { day: board.today(), turn: 0 },
    cause: :sick,
  }

  prove origins.is_sick_day(sick, spell, board.today())
  prove board.record.exposures.has(sick)
}

// If a cleared group ever had water or a net from a group that was sick that day, it served its
// full days afterward.
pub proof fn contact_with_the_sick_is_served(
  board: Board,
  status: Status,
  spell: Spell,
  contact: Contact,
) {
  require board.statuses.has(status) and board.record.spells.has(spell)
  require board.record.contacts.has(contact) and contact.time.day <= board.today()
  require contact.from == spell.group and contact.to == status.group.id
  require spell.covers(contact.time.day)
  claim if status.standing is :cleared(on) { on - contact.time.day >= status.group.details.days }

  spec sick = Exposure {
    group: spell.group,
    time: Time { day: contact.time.day, turn: 0 },
    cause: :sick,
  }

  prove origins.is_sick_day(sick, spell, board.today())
  prove board.record.exposures.has(sick)
  prove tracing.has_reached(board.record.exposures, contact)
}

// The same goes for a net or new company from a group that was only exposed, and hadn't yet served
// its days. So it holds all the way down a chain.
pub proof fn contact_with_a_carrier_is_served(
  board: Board,
  status: Status,
  earlier: Exposure,
  contact: Contact,
) {
  require board.statuses.has(status) and board.record.exposures.has(earlier)
  require board.record.contacts.has(contact) and contact.via is not :same_water(_)
  require earlier.cause is :sick | :caught(_, _)
  require contact.from == earlier.group and contact.to == status.group.id
  require 0
    < contact.time.day - earlier.time.day
    < tracing.carrier_days(board.record.groups, earlier.group)
  claim if status.standing is :cleared(on) { on - contact.time.day >= status.group.details.days }
}

// Striking out a line gives the same board as if it had never been entered, whatever was written
// before it or since.
pub proof fn a_struck_line_leaves_no_trace(
  corrected: Room,
  never_entered: Room,
  position: Size,
  today: Day,
) {
  require position < corrected.lines.size and corrected.lines[position].is_struck
  require never_entered.lines == corrected.lines[..position] + corrected.lines[position + 1..]
  require never_entered.groups == corrected.groups
  claim if Board(corrected, today) returns shown {
    if Board(never_entered, today) returns expected { identical(shown, expected) }
  }

  prove corrected.entries() == never_entered.entries()
}
