// How an illness may travel, in the logbook's own terms. None of this is worded by the tracer's
// `carries`, so a slip there breaks a proof of rule 1. Nothing here is run.
import ./contacts { Contact }
import ./facts
import ./logbook { Day, Entry, TankId }
import ./room { Room }
import ./scenes { Time }

// A tank that turned suspect at some time stays so until its days are up, or it's cleaned.
pub spec fn stays_suspect(
  history: [Entry],
  room: Room,
  tank: TankId,
  since: Time,
  until: Time,
) -> Bool {
  (since.day, since.turn) <= (until.day, until.turn)
    and until.day < since.day + room.suspect_days
    and not facts.is_cleaned_between(history, tank, since, until)
}

// A group that was sick or exposed at some time passes that on from then, even within the day. It
// does so by a net, new company or new water until its own days are up, and to old company and the
// water that it stays on only on that day. A tank passes it on while it's suspect, but only exposes
// a group that meets it if it was suspect already.
pub spec fn passes_on(history: [Entry], room: Room, since: Time, contact: Contact) -> Bool {
  if contact.from is :tank(tank) {
    return stays_suspect(history, room, tank, since, contact.time)
      and if contact.via is :meeting(_) and contact.to is :group(_) { since != contact.time }
  }

  (since.day, since.turn) <= (contact.time.day, contact.time.turn)
    and if contact.via is :same_water(_) | :stay(_) {
      contact.time.day == since.day
    } else {
      any giver in room.groups {
        contact.from == :group(giver.id) and contact.time.day < since.day + giver.details.days
      }
    }
}

// Contacts that lead on from a group that was sick on the first day, each from the host that the
// one before it reached.
pub spec fn is_chain(history: [Entry], room: Room, first_day: Day, chain: [Contact]) -> Bool {
  contact = chain.last() else return false
  earlier = chain[..chain.size - 1]
  facts.is_contact(history, contact)
    and if earlier.last() is some(previous) {
      contact.from == previous.to
        and passes_on(history, room, previous.time, contact)
        and is_chain(history, room, first_day, earlier)
    } else {
      contact.from is :group(sick)
        and facts.is_sick_on(history, sick, first_day)
        and passes_on(history, room, Time { day: first_day, turn: 0 }, contact)
    }
}

pub spec data Route { first_day: Day, chain: List<Contact> }
