// The ways in which a group, or a tank's water, could have passed something to another.
import ./logbook { TankId, Water }
import ./scenes { Host, Net, Scene, Time }

pub type Via =
  | new_water(Water)  // Two groups were apart when the day began, or one has left the room since.
  | same_water(Water)
  | stay(Water)     // From a group to each tank of the water that it's on.
  | meeting(Water)  // A tank and another host were apart until the line that began this turn.
  | net(Net)

// A contact has a direction. Shared water gives one each way, and a stay or a net gives just one.
pub data Contact { time: Time, from: Host, to: Host, via: Via }

// The scene shows this contact. A net touches all the water that's joined to each of its two tanks,
// and carries nothing while that's the same water. The tanks of a water have one count, so the tank
// that lent the net stands for them all.
pub spec fn is_shown_in(scene: Scene, contact: Contact) -> Bool {
  Contact { time, from, to, via } = contact
  (source, target) = (scene.layout.water_at(from), scene.layout.water_at(to))
  time == scene.time and from != to and match via {
    :new_water(water) => source == water
      and target == water
      and (from, to) is (:group(one), :group(other))
      and not scene.opening.share_water(one, other)
    :same_water(water) => source == water
      and target == water
      and (from, to) is (:group(one), :group(other))
      and scene.opening.share_water(one, other)
    :stay(water) => source == water and target == water and from is :group(_) and to is :tank(_)
    :meeting(water) => source == water
      and target == water
      and (from is :tank(_) or to is :tank(_))
      and scene.before.water_at(from) != scene.before.water_at(to)
    :net(net) => scene.nets.has(net)
      and source == scene.layout.water_in(net.from)
      and target == scene.layout.water_in(net.to)
      and source != target
      and (from is :group(_) or from == :tank(net.from))
  }
}

// A host with its water in each of a scene's layouts. They're looked up once, and not for each
// pair.
data Place { host: Host, water: Water?, before: Water?, opening: Water? }

fn place_of(scene: Scene, host: Host) -> Place {
  Place {
    host,
    water: scene.layout.water_at(host),
    before: scene.before.water_at(host),
    opening: if host is :group(id) { scene.opening.water_of(id) } else { none },
  }
}

pub fn contacts_in(scene: Scene) -> List<Contact> {
  claim every contact: Contact { result.has(contact) == is_shown_in(scene, contact) }

  places = hosts_in(scene).map(host => place_of(scene, host))
  var found = List<Contact>()
  for at, giver in places {
    invariant every contact: Contact {
      found.has(contact)
        == (is_shown_in(scene, contact) and places[..at].any(it => it.host == contact.from))
    }

    add_contacts_from(edit found, scene, giver, places)
  }

  found
}

// An empty tank on its own water touches nothing, unless a net was used in it.
fn hosts_in(scene: Scene) -> List<Host> {
  claim every contact: Contact {
    if is_shown_in(scene, contact) { result.has(contact.from) and result.has(contact.to) }
  }

  netted = scene.nets.map(net => net.from) + scene.nets.map(net => net.to)
  tanks = Set.of(scene.layout.loops.keys() + scene.layout.tanks.values() + netted)
  scene.layout.tanks.keys().map(id => Host.group(id)) + tanks.map(id => Host.tank(id))
}

fn add_contacts_from(edit found: List<Contact>, scene: Scene, giver: Place, takers: [Place]) {
  proved require giver == place_of(scene, giver.host)
  proved require every taker in takers { taker == place_of(scene, taker.host) }
  claim every contact: Contact {
    found.has(contact)
      == ((old found).has(contact)
        or (is_shown_in(scene, contact)
          and contact.from == giver.host
          and takers.any(it => it.host == contact.to)))
  }

  has_lent = scene.nets.any(net => scene.layout.water_in(net.from) == giver.water)
  for at, taker in takers {
    invariant every contact: Contact {
      found.has(contact)
        == ((old found).has(contact)
          or (is_shown_in(scene, contact)
            and contact.from == giver.host
            and takers[..at].any(it => it.host == contact.to)))
    }

    if has_lent or giver.water == taker.water { add_contacts(edit found, scene, giver, taker) }
  }
}

fn add_contacts(edit found: List<Contact>, scene: Scene, giver: Place, taker: Place) {
  proved require giver == place_of(scene, giver.host) and taker == place_of(scene, taker.host)
  claim every contact: Contact {
    found.has(contact)
      == ((old found).has(contact)
        or (is_shown_in(scene, contact)
          and contact.from == giver.host
          and contact.to == taker.host))
  }

  (time, from, to) = (scene.time, giver.host, taker.host)
  if from == to { return }
  (some(source), some(target)) = (giver.water, taker.water) else return
  if source != target {
    for at, net in scene.nets {
      invariant every contact: Contact {
        found.has(contact)
          == ((old found).has(contact)
            or (is_shown_in(scene, contact)
              and (contact.from, contact.to) == (from, to)
              and contact.via is :net(used)
              and scene.nets[..at].has(used)))
      }

      if (from is :group(_) or from == :tank(net.from))
          and scene.layout.water_in(net.from) == source
          and scene.layout.water_in(net.to) == target {
        found.push(Contact { time, from, to, via: :net(net) })
      }
    }
  } else if from is :group(_) and to is :group(_) {
    were_together = giver.opening is not none and giver.opening == taker.opening
    via: Via = if were_together { :same_water(source) } else { :new_water(source) }
    found.push(Contact { time, from, to, via })
  } else {
    if giver.before != taker.before {
      found.push(Contact { time, from, to, via: :meeting(source) })
    }

    if from is :group(_) { found.push(Contact { time, from, to, via: :stay(source) }) }
  }
}
