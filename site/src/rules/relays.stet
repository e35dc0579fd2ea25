// How a restart is handed on between healthy tankmates, in the logbook's own terms, and that the
// board follows just that. As in chains.stet, none of it is worded by the code, or is run.
import ./contacts { Contact }
import ./evidence
import ./facts
import ./logbook { Day, Entry, GroupId }
import ./record { Record }
import ./rejoining
import ./scenes { Time }
import ./tracing { Exposure }

// Contacts on one day, in order. The first gives a group new company, and in each of the others,
// the group that was last reached shares water with one of its old tankmates.
pub spec fn is_relay(history: [Entry], relay: [Contact]) -> Bool {
  contact = relay.last() else return false
  earlier = relay[..relay.size - 1]
  facts.is_contact(history, contact)
    and if earlier.last() is some(previous) {
      contact.via is :same_water(_)
        and contact.from == previous.to
        and contact.time.day == previous.time.day
        and contact.time.turn >= previous.time.turn
        and is_relay(history, earlier)
    } else {
      contact.via is :new_water(_)
    }
}

pub proof fn every_relay_is_followed(record: Record, relay: [Contact]) {
  require is_relay(record.history, relay) and relay[relay.size - 1].time.day <= record.today
  decreases relay.size

  spec contact = relay[relay.size - 1]
  claim rejoining.is_listed(record.exposures, contact.to, contact.time)

  if relay.size > 1 {
    every_relay_is_followed(record, relay[..relay.size - 1])
    spec previous = relay[relay.size - 2]
    if record.exposures.first_where(
      it => it.host == previous.to and it.time == previous.time and it.is_from_company()
    ) is some(given) {
      evidence.exposures_are_in_scenes(record, given)
      evidence.contacts_are_as_logged(record, contact)
    }
  } else {
    evidence.mixings_are_as_logged(record, contact)
  }
}

pub proof fn only_relays_are_followed(record: Record, at: Size) {
  require at < record.exposures.size and record.exposures[at].is_from_company()
  decreases at

  spec restart = record.exposures[at]
  spec relay = relay_behind(record.exposures, at)
  claim is_relay(record.history, relay)
  claim relay.last() is some(contact)
    and contact.to == restart.host
    and contact.time == restart.time

  if restart.cause is :mixed(contact) { evidence.contacts_are_as_logged(record, contact) }
  if restart.cause is :rejoined(contact, source) {
    evidence.contacts_are_as_logged(record, contact)
    only_relays_are_followed(record, source)
  }
}

// The relay that the record gives for a restart.
pub spec fn relay_behind(exposures: [Exposure], at: Int) -> [Contact] {
  decreases max(at, 0)

  match exposures.get(at)?.cause {
    some(:rejoined(contact, source)) if source < at => relay_behind(exposures, source) + [contact]
    some(:mixed(contact)) => [contact]
    else => []
  }
}

// Whoever is on a group's water as a day begins has been restarted since each of that group's
// earlier exposures. They either came together later, or were together as its day ended.
pub proof fn tankmate_keeps_up(
  record: Record,
  given: Exposure,
  id: GroupId,
  mate: GroupId,
  day: Int,
) {
  require facts.is_in_order(record.history) and record.exposures.has(given)
  require given.host == :group(id) and mate != id and given.time.day < day <= record.today + 1
  require facts.share_water(facts.turns_before(record.history, day), id, mate)
  decreases day
  claim any it in record.exposures { it.host == :group(mate) and it.time.day >= given.time.day }

  spec eve = Day(day - 1)
  if given.time.day < eve and facts.share_water(facts.turns_before(record.history, eve), id, mate) {
    tankmate_keeps_up(record, given, id, mate, eve)
  } else {
    evidence.days_in_turn(record.history, eve)
    spec dusk = Time { day: eve, turn: facts.turns_on(record.history, eve).size }
    evidence.exposures_are_in_scenes(record, given)
    sharing_restarts(record, given, id, mate, dusk)
  }
}

proof fn sharing_restarts(record: Record, given: Exposure, id: GroupId, mate: GroupId, time: Time) {
  require record.exposures.has(given) and given.host == :group(id) and mate != id
  require time.day <= record.today and facts.is_a_turn(record.history, time)
  require facts.share_water(facts.turns_by(record.history, time), id, mate)
  require (given.time.day == time.day and given.time.turn <= time.turn)
    or not facts.share_water(facts.turns_before(record.history, time.day), id, mate)
  claim any it in record.exposures { it.host == :group(mate) and it.time == time }

  water = facts.water_of(facts.turns_by(record.history, time), mate) else return
  spec as_new = Contact { time, from: given.host, to: :group(mate), via: :new_water(water) }
  spec as_old = Contact { ..as_new, via: :same_water(water) }
  if facts.is_contact(record.history, as_new) {
    evidence.mixings_are_as_logged(record, as_new)
  } else {
    prove facts.is_contact(record.history, as_old)
    evidence.exposures_are_in_scenes(record, given)
    evidence.contacts_are_as_logged(record, as_old)

    // A group that entered the room that day has no old company.
    evidence.entrances_are_as_logged(record, id, given.time)
    prove given.cause is not :entered

    // So its restart is either handed on, or passed on as an illness.
    prove rejoining.hands_on(as_old, given)
      or tracing.carries(as_old, given, record.context.days(given.host))
  }
}
