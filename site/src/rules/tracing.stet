// Follows an illness from group to group, forward in time.
import ./contacts { Contact }
import ./room { Days, Group }
import ./scenes { Host, Time }

pub type Cause =
  | entered         // They went into a quarantine tank from outside.
  | mixed(Contact)  // They began to share water with another group.
  | sick
  // `source` is where the giver's exposure is in the list.
  | caught(contact: Contact, source: Size)
  // They shared water again with a tankmate whose clock had restarted that day.
  | rejoined(contact: Contact, source: Size)

// Whatever its cause, an exposure restarts the group's clock. Only an illness travels onward.
pub data Exposure { host: Host, time: Time, cause: Cause }

pub fn Exposure.is_illness(self) -> Bool { @cause is :sick | :caught(_, _) }

pub fn Exposure.is_from_company(self) -> Bool { @cause is :mixed(_) | :rejoined(_, _) }

// An exposed group counts as a carrier for as long as its quarantine lasts.
pub fn carrier_days(groups: [Group], host: Host) -> Days {
  claim if groups.any(group => host == :group(group.id)) {
    any group in groups { host == :group(group.id) and group.details.days == result }
  }

  groups.first_where(group => host == :group(group.id))?.details.days else room.max_days
}

// Whether this contact passes on what its giver was exposed to. Water that two groups simply go on
// sharing passes it only that day. Otherwise two healthy tankmates would restart each other's
// clocks forever.
pub fn carries(contact: Contact, exposure: Exposure, days: Days) -> Bool {
  days_later = contact.time.day - exposure.time.day
  contact.from == exposure.host
    and exposure.is_illness()
    and exposure.time.is_no_later_than(contact.time)
    and days_later < if contact.via is :same_water(_) { 1 } else { days }
}

// The group that's on the receiving end of this contact is listed as exposed to illness by then.
pub spec fn has_reached(exposures: [Exposure], contact: Contact) -> Bool {
  exposures.any(it => it.host == contact.to and it.time == contact.time and it.is_illness())
}

// If this exposure was caught, it came along one of these contacts, from a group whose own exposure
// is earlier in the list and no later in time.
pub spec fn is_explained(
  exposures: [Exposure],
  at: Int,
  contacts: [Contact],
  groups: [Group],
) -> Bool {
  exposure = exposures[at]
  :caught(contact, source) = exposure.cause else return true
  contacts.has(contact)
    and contact.to == exposure.host
    and contact.time == exposure.time
    and source < at
    and carries(contact, exposures[source], carrier_days(groups, exposures[source].host))
}

// Every contact that could carry this exposure onward has been followed.
pub spec fn is_followed(
  exposures: [Exposure],
  from: Exposure,
  contacts: [Contact],
  groups: [Group],
) -> Bool {
  every contact in contacts {
    if carries(contact, from, carrier_days(groups, from.host)) { has_reached(exposures, contact) }
  }
}

// Adds all that's caught to the exposures that need no tracing. The search is breadth first, so
// each is explained by its shortest chain.
pub fn trace(origins: [Exposure], contacts: [Contact], groups: [Group]) -> List<Exposure> {
  proved require every origin in origins { origin.cause is not :caught(_, _) }
  claim origins.is_prefix_of(result)
  claim every at in origins.size..result.size { result[at].cause is :caught(_, _) }
  claim every at in 0..result.size { is_explained(result, at, contacts, groups) }
  claim every exposure in result { is_followed(result, exposure, contacts, groups) }

  // Years of contacts are too many to search again for each exposure.
  given = contacts.group_by(contact => contact.from)
  var reached = Set.of(origins.filter(it => it.is_illness()).map(it => (it.host, it.time)))
  var found: List<Exposure> = copy origins, next: Size = 0
  while next < found.size {
    // All before `next` have been followed, so when it reaches the end, nothing has been missed.
    invariant next <= found.size
      and every at in 0..next { is_followed(found, found[at], contacts, groups) }
    invariant is_index_of(reached, found)

    if given.get(found[next].host) is some(own) {
      follow(edit found, edit reached, next, own, groups)
    }

    next += 1
  }

  found
}

// `reached` has each group and time for which an illness is listed.
spec fn is_index_of(reached: Set<(Host, Time)>, exposures: [Exposure]) -> Bool {
  every host: Host {
    every time: Time {
      reached.has((host, time))
        == exposures.any(it => it.host == host and it.time == time and it.is_illness())
    }
  }
}

fn follow(
  edit found: List<Exposure>,
  edit reached: Set<(Host, Time)>,
  source: Size,
  contacts: [Contact],
  groups: [Group],
) {
  proved require source < found.size and is_index_of(reached, found)
  claim (old found).is_prefix_of(found) and is_index_of(reached, found)
  claim every at in old found.size..found.size {
    found[at].cause is :caught(_, _) and is_explained(found, at, contacts, groups)
  }

  claim is_followed(found, found[source], contacts, groups)

  exposure = copy found[source]
  if not exposure.is_illness() { return }
  days = carrier_days(groups, exposure.host)
  for contact in contacts {
    if carries(contact, exposure, days) and not reached.has((contact.to, contact.time)) {
      reached.add((contact.to, contact.time))
      found.push(Exposure { host: contact.to, time: contact.time, cause: :caught(contact, source) })
    }
  }
}

// The steps by which an exposure came about, from the group that was sick or had new company down
// to this one.
pub fn chain_to(exposures: [Exposure], last: Exposure) -> List<Exposure> {
  var chain: List<Exposure> = [last]
  while chain[0].cause is :caught(_, source) | :rejoined(_, source) {
    chain.insert(0, exposures[source])
  }

  chain
}
