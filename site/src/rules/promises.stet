// What the people who rely on the board are promised, said from their side. Nothing here is run.
import ./board { Board, Status }
import ./contacts { Contact }
import ./illness { Spell }
import ./logbook { Day, Line }
import ./room { Room }
import ./scenes { Time }
import ./tracing { Exposure }
import ./origins

// A group that's sick today is never shown as cleared, and can't be cleared.
pub proof fn the_sick_stay_in(board: Board, status: Status, spell: Spell) {
  require board.statuses.has(status) and board.record.spells.has(spell)
  require spell.group == status.group.id and spell.covers(board.today())
  claim status.standing is not :cleared(_)
  claim not status.can_be_cleared(board.today())

  spec sick = Exposure {
    group: spell.group,
    time: Time { day: board.today(), turn: 0 },
    cause: :sick,
  }

  prove origins.is_sick_day(sick, spell, board.today())
  prove board.record.exposures.has(sick)
}

// If a cleared group ever had water or a net from a group that was sick that day, it served its
// full days afterward.
pub proof fn contact_with_the_sick_is_served(
  board: Board,
  status: Status,
  spell: Spell,
  contact: Contact,
) {
  require board.statuses.has(status) and board.record.spells.has(spell)
  require board.record.contacts.has(contact) and contact.time.day <= board.today()
  require contact.from == spell.group and contact.to == status.group.id
  require spell.covers(contact.time.day)
  claim if status.standing is :cleared(on) { on - contact.time.day >= status.group.details.days }

  spec sick = Exposure {
    group: spell.group,
    time: Time { day: contact.time.day, turn: 0 },
    cause: :sick,
  }

  prove origins.is_sick_day(sick, spell, board.today())
  prove board.record.exposures.has(sick)
  prove tracing.has_reached(board.record.exposures, contact)
}

// Striking out a line gives the same board as if it had never been entered, whatever was written
// before it or since.
pub proof fn a_struck_line_leaves_no_trace(
  corrected: Room,
  never_entered: Room,
  position: Size,
  today: Day,
) {
  require position < corrected.lines.size and corrected.lines[position].is_struck
  require never_entered.lines == corrected.lines[..position] + corrected.lines[position + 1..]
  require never_entered.groups == corrected.groups
  claim if Board(corrected, today) returns shown {
    if Board(never_entered, today) returns expected { identical(shown, expected) }
  }

  prove corrected.entries() == never_entered.entries()
}
