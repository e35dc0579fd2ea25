// Follows an illness from host to host, forward in time.
import ./contacts { Contact }
import ./room { Days, Group }
import ./scenes { CountedDisinfection, Host, Time }

pub type Cause =
  | entered         // They went into a quarantine tank from outside.
  | mixed(Contact)  // They began to share water with another group.
  | sick
  // `source` is where the giver's exposure is in the list.
  | caught(contact: Contact, source: Size)
  // They shared water again with a tankmate whose clock had restarted that day.
  | rejoined(contact: Contact, source: Size)

// Whatever its cause, an exposure restarts a group's clock, or a tank's count. An illness travels
// onward by the contacts that are followed here. A restart from new company is handed on too, but
// only to tankmates on its own day, which rejoining.stet follows.
pub data Exposure { host: Host, time: Time, cause: Cause }

pub fn Exposure.is_illness(self) -> Bool { @cause is :sick | :caught(_, _) }

pub fn Exposure.is_from_company(self) -> Bool { @cause is :mixed(_) | :rejoined(_, _) }

// What the tracer needs to know of the room, to tell when an exposure has ended.
pub data Context {
  groups: List<Group>,  // Each has its own number of days.
  suspect_days: Days,
  disinfections: List<CountedDisinfection>,
}

// An exposed group counts as a carrier for as long as its quarantine lasts, and water for as long
// as it's suspect.
pub fn Context.days(self, host: Host) -> Days {
  claim if host is :tank(_) { result == @suspect_days }
  claim if @groups.any(group => host == :group(group.id)) {
    any group in @groups { host == :group(group.id) and group.details.days == result }
  }

  :group(id) = host else return @suspect_days
  @groups.first_where(group => group.id == id)?.details.days else room.max_days
}

// Whether this exposure is of a tank that had been cleaned again by that time.
pub fn Context.has_cleaned(self, exposure: Exposure, by: Time) -> Bool {
  :tank(tank) = exposure.host else return false
  @disinfections.any(
    it => it.tank == tank
      and not it.time.is_no_later_than(exposure.time)
      and it.time.is_no_later_than(by)
  )
}

// The contact carries this exposure, before its days are up or its tank is disinfected.
pub fn Context.lets_through(self, contact: Contact, exposure: Exposure) -> Bool {
  carries(contact, exposure, @days(exposure.host)) and not @has_cleaned(exposure, contact.time)
}

// Whether this contact passes on what its giver was exposed to. Water that's simply gone on being
// shared passes it only that day. Otherwise two healthy tankmates would restart each other's clocks
// forever. And water has to be suspect already to expose a group that meets it, or a carrier would
// be exposed by the clean tank that it goes into.
pub fn carries(contact: Contact, exposure: Exposure, days: Days) -> Bool {
  days_later = contact.time.day - exposure.time.day
  0 <= days_later < (if contact.via is :same_water(_) | :stay(_) { 1 } else { days })
    and contact.from == exposure.host
    and exposure.is_illness()
    and exposure.time.is_no_later_than(contact.time)
    and not (contact.via is :meeting(_)
      and contact.to is :group(_)
      and exposure.time == contact.time)
}

// The host that's on the receiving end of this contact is listed as exposed to illness by then.
pub spec fn has_reached(exposures: [Exposure], contact: Contact) -> Bool {
  exposures.any(it => it.host == contact.to and it.time == contact.time and it.is_illness())
}

// If this exposure was caught, it came along one of these contacts, from a host whose own exposure
// is earlier in the list and no later in time.
pub spec fn is_explained(
  exposures: [Exposure],
  at: Int,
  contacts: [Contact],
  context: Context,
) -> Bool {
  exposure = exposures[at]
  :caught(contact, source) = exposure.cause else return true
  contacts.has(contact)
    and contact.to == exposure.host
    and contact.time == exposure.time
    and source < at
    and context.lets_through(contact, exposures[source])
}

// Every contact that could carry this exposure onward has been followed.
pub spec fn is_followed(
  exposures: [Exposure],
  from: Exposure,
  contacts: [Contact],
  context: Context,
) -> Bool {
  every contact in contacts {
    if context.lets_through(contact, from) { has_reached(exposures, contact) }
  }
}

// Adds all that's caught to the exposures that need no tracing. The search is breadth first, and
// only turns to a tank when every group so far has been followed. So each is explained by a short
// chain, which only leads through water if it has to.
pub fn trace(origins: [Exposure], contacts: [Contact], context: Context) -> List<Exposure> {
  proved require every origin in origins { origin.cause is not :caught(_, _) }
  claim origins.is_prefix_of(result)
  claim every at in origins.size..result.size { result[at].cause is :caught(_, _) }
  claim every at in 0..result.size { is_explained(result, at, contacts, context) }
  claim every exposure in result { is_followed(result, exposure, contacts, context) }

  // Years of contacts are too many to search again for each exposure.
  given = contacts.group_by(contact => contact.from)
  var reached = Set.of(origins.filter(it => it.is_illness()).map(it => (it.host, it.time)))
  var found: List<Exposure> = copy origins, next_group: Size = 0, next_tank: Size = 0
  while next_tank < found.size {
    // Each of the two has followed all of its kind before it, so when they both reach the end,
    // nothing has been missed.
    invariant next_tank <= next_group <= found.size and every at in 0..next_group {
      if at < next_tank or found[at].host is :group(_) {
        is_followed(found, found[at], contacts, context)
      }
    }

    invariant is_index_of(reached, found)

    is_for_groups = next_group < found.size
    next = if is_for_groups { next_group } else { next_tank }
    if (found[next].host is :group(_)) == is_for_groups
        and given.get(found[next].host) is some(own) {
      follow(edit found, edit reached, next, own, context)
    }

    if is_for_groups { next_group += 1 } else { next_tank += 1 }
  }

  found
}

// `reached` has each host and time for which an illness is listed.
spec fn is_index_of(reached: Set<(Host, Time)>, exposures: [Exposure]) -> Bool {
  every host: Host {
    every time: Time {
      reached.has((host, time))
        == exposures.any(it => it.host == host and it.time == time and it.is_illness())
    }
  }
}

fn follow(
  edit found: List<Exposure>,
  edit reached: Set<(Host, Time)>,
  source: Size,
  contacts: [Contact],
  context: Context,
) {
  proved require source < found.size and is_index_of(reached, found)
  claim (old found).is_prefix_of(found) and is_index_of(reached, found)
  claim every at in old found.size..found.size {
    found[at].cause is :caught(_, _) and is_explained(found, at, contacts, context)
  }

  claim is_followed(found, found[source], contacts, context)

  exposure = copy found[source]
  if not exposure.is_illness() { return }
  days = context.days(exposure.host)
  for contact in contacts {
    if carries(contact, exposure, days)
        and not reached.has((contact.to, contact.time))
        and not context.has_cleaned(exposure, contact.time) {
      reached.add((contact.to, contact.time))
      found.push(Exposure { host: contact.to, time: contact.time, cause: :caught(contact, source) })
    }
  }
}

// The steps by which an exposure came about, from the group that was sick or had new company down
// to this one.
pub fn chain_to(exposures: [Exposure], last: Exposure) -> List<Exposure> {
  var chain: List<Exposure> = [last]
  while chain[0].cause is :caught(_, source) | :rejoined(_, source) {
    chain.insert(0, exposures[source])
  }

  chain
}
