// The exposures that can be read straight from the logbook, with no tracing.
import ./contacts { Contact }
import ./illness { Spell }
import ./logbook { Day }
import ./scenes { Scene, Time }
import ./tracing { Exposure }

pub spec fn is_origin(
  it: Exposure,
  spells: [Spell],
  scenes: [Scene],
  contacts: [Contact],
  today: Day,
) -> Bool {
  match it.cause {
    :sick => any spell in spells { is_sick_day(it, spell, today) }
    :entered => any scene in scenes { is_entrance(it, scene) }
    :mixed(contact) => contacts.has(contact) and is_mixing(it, contact)
    :caught(_, _) | :rejoined(_, _) => false
  }
}

// A group is exposed afresh as each of its sick days opens.
pub spec fn is_sick_day(it: Exposure, spell: Spell, today: Day) -> Bool {
  it.cause is :sick
    and it.host == :group(spell.group)
    and it.time.turn == 0
    and spell.covers(it.time.day)
    and it.time.day <= today
}

pub spec fn is_entrance(it: Exposure, scene: Scene) -> Bool {
  it.cause is :entered
    and it.time == scene.time
    and it.host is :group(id)
    and scene.layout.tanks.has(id)
    and not scene.opening.tanks.has(id)
}

// Quarantine is time spent apart, so new company restarts a clock even if nobody is sick.
pub spec fn is_mixing(it: Exposure, contact: Contact) -> Bool {
  contact.via is :new_water(_)
    and it == Exposure { host: contact.to, time: contact.time, cause: :mixed(contact) }
}

pub fn find(spells: [Spell], scenes: [Scene], contacts: [Contact], today: Day) -> List<Exposure> {
  claim every it: Exposure {
    result.has(it) == is_origin(it, spells, scenes, contacts, today)
  }

  spells.flat_map(spell => sick_days(spell, today))
    + scenes.flat_map(scene => entrances(scene))
    + mixings(contacts)
}

fn sick_days(spell: Spell, today: Day) -> List<Exposure> {
  claim every it: Exposure { result.has(it) == is_sick_day(it, spell, today) }

  var found = List<Exposure>()
  for day in spell.from..=min(spell.until else today, today) {
    found.push(Exposure { host: :group(spell.group), time: Time { day, turn: 0 }, cause: :sick })
  }

  found
}

fn entrances(scene: Scene) -> List<Exposure> {
  claim every it: Exposure { result.has(it) == is_entrance(it, scene) }

  var found = List<Exposure>()
  for group, _ in scene.layout.tanks {
    invariant every it: Exposure {
      found.has(it) == (is_entrance(it, scene) and it.host is :group(id) and not _rest.has(id))
    }

    if not scene.opening.tanks.has(group) {
      found.push(Exposure { host: :group(group), time: scene.time, cause: :entered })
    }
  }

  found
}

fn mixings(contacts: [Contact]) -> List<Exposure> {
  claim every it: Exposure {
    result.has(it)
      == (it.cause is :mixed(contact) and contacts.has(contact) and is_mixing(it, contact))
  }

  contacts
    .filter(contact => contact.via is :new_water(_))
    .map(contact => Exposure { host: contact.to, time: contact.time, cause: :mixed(contact) })
}
