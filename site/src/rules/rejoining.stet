// A group that has had new company restarts the tankmates that it rejoins that day, and so do they.
// No other restart has to be handed on here. An illness travels by itself, and a group that has
// just entered the room is new company to everyone.
import ./contacts { Contact }
import ./scenes { Host, Time }
import ./tracing { Exposure }

// Whether this contact hands its giver's restart on.
pub fn hands_on(contact: Contact, exposure: Exposure) -> Bool {
  contact.from == exposure.host
    and exposure.is_from_company()
    and contact.via is :same_water(_)
    and contact.time.day == exposure.time.day
    and contact.time.turn >= exposure.time.turn
}

pub spec fn is_listed(exposures: [Exposure], host: Host, time: Time) -> Bool {
  exposures.any(it => it.host == host and it.time == time and it.is_from_company())
}

// If this restart was handed on, it came along one of these contacts, from one earlier in the list.
pub spec fn is_explained(exposures: [Exposure], at: Int, contacts: [Contact]) -> Bool {
  exposure = exposures[at]
  :rejoined(contact, source) = exposure.cause else return true
  contacts.has(contact)
    and contact.to == exposure.host
    and contact.time == exposure.time
    and source < at
    and hands_on(contact, exposures[source])
}

pub spec fn is_followed(exposures: [Exposure], from: Exposure, contacts: [Contact]) -> Bool {
  every contact in contacts {
    if hands_on(contact, from) { is_listed(exposures, contact.to, contact.time) }
  }
}

// Adds the restarts that are handed on to those that can be read straight from the logbook.
pub fn spread(origins: [Exposure], contacts: [Contact]) -> List<Exposure> {
  proved require every origin in origins { origin.cause is not :rejoined(_, _) }
  claim origins.is_prefix_of(result)
  claim every at in origins.size..result.size { result[at].cause is :rejoined(_, _) }
  claim every at in 0..result.size { is_explained(result, at, contacts) }
  claim every exposure in result { is_followed(result, exposure, contacts) }

  given = contacts.filter(it => it.via is :same_water(_)).group_by(it => (it.from, it.time.day))
  var reached = Set.of(origins.filter(it => it.is_from_company()).map(it => (it.host, it.time)))
  var found: List<Exposure> = copy origins, next: Size = 0
  while next < found.size {
    invariant next <= found.size and every at in 0..next { is_followed(found, found[at], contacts) }
    invariant is_index_of(reached, found)

    if given.get((found[next].host, found[next].time.day)) is some(own) {
      follow(edit found, edit reached, next, own)
    }

    next += 1
  }

  found
}

spec fn is_index_of(reached: Set<(Host, Time)>, exposures: [Exposure]) -> Bool {
  every host: Host {
    every time: Time {
      reached.has((host, time)) == is_listed(exposures, host, time)
    }
  }
}

fn follow(
  edit found: List<Exposure>,
  edit reached: Set<(Host, Time)>,
  source: Size,
  contacts: [Contact],
) {
  proved require source < found.size and is_index_of(reached, found)
  claim (old found).is_prefix_of(found) and is_index_of(reached, found)
  claim every at in old found.size..found.size {
    found[at].cause is :rejoined(_, _) and is_explained(found, at, contacts)
  }

  claim is_followed(found, found[source], contacts)

  exposure = copy found[source]
  if not exposure.is_from_company() { return }
  for contact in contacts {
    if hands_on(contact, exposure) and not reached.has((contact.to, contact.time)) {
      reached.add((contact.to, contact.time))
      found.push(Exposure {
        host: contact.to,
        time: contact.time,
        cause: :rejoined(contact, source),
      })
    }
  }
}
