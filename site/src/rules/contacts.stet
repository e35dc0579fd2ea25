// The ways in which one group could have passed something to another.
import ./logbook { GroupId }
import ./scenes { Host, Net, Scene, Time, Water }

pub type Via =
  | new_water(Water)  // They were apart when the day began, or one has left the room since.
  | same_water(Water)
  | net(Net)

// A contact has a direction. Shared water gives one each way, and a net gives just one.
pub data Contact { time: Time, from: Host, to: Host, via: Via }

// The scene shows this contact. A net touches all the water that's joined to each of its two tanks,
// and carries nothing while that's the same water.
pub spec fn is_shown_in(scene: Scene, contact: Contact) -> Bool {
  from = scene.layout.water_at(contact.from)
  to = scene.layout.water_at(contact.to)
  (:group(one), :group(other)) = (contact.from, contact.to) else return false
  were_together = scene.opening.share_water(one, other)
  contact.time == scene.time and contact.from != contact.to and match contact.via {
    :new_water(water) => from == water and to == water and not were_together
    :same_water(water) => from == water and to == water and were_together
    :net(net) => scene.nets.has(net)
      and from == scene.layout.water_in(net.from)
      and to == scene.layout.water_in(net.to)
      and from != to
  }
}

pub fn contacts_in(scene: Scene) -> List<Contact> {
  claim every contact: Contact { result.has(contact) == is_shown_in(scene, contact) }

  var found = List<Contact>()
  for from, _ in scene.layout.tanks {
    invariant every contact: Contact {
      found.has(contact)
        == (is_shown_in(scene, contact) and contact.from is :group(id) and not _rest.has(id))
    }

    found.append(contacts_from(scene, from))
  }

  found
}

fn contacts_from(scene: Scene, from: GroupId) -> List<Contact> {
  claim every contact: Contact {
    result.has(contact) == (is_shown_in(scene, contact) and contact.from == :group(from))
  }

  var found = List<Contact>()
  for to, _ in scene.layout.tanks {
    invariant every contact: Contact {
      found.has(contact)
        == (is_shown_in(scene, contact)
          and contact.from == :group(from)
          and contact.to is :group(id)
          and not _rest.has(id))
    }

    found.append(contacts_between(scene, from, to))
  }

  found
}

fn contacts_between(scene: Scene, from: GroupId, to: GroupId) -> List<Contact> {
  claim every contact: Contact {
    result.has(contact)
      == (is_shown_in(scene, contact) and contact.from == :group(from) and contact.to == :group(to))
  }

  var found = List<Contact>()
  if from == to { return found }
  source = scene.layout.water_of(from) else return found
  target = scene.layout.water_of(to) else return found
  if source == target {
    were_together = scene.opening.share_water(from, to)
    via: Via = if were_together { :same_water(source) } else { :new_water(source) }
    return [Contact { time: scene.time, from: :group(from), to: :group(to), via }]
  }

  for net in scene.nets {
    if scene.layout.water_in(net.from) == source and scene.layout.water_in(net.to) == target {
      found.push(Contact { time: scene.time, from: :group(from), to: :group(to), via: :net(net) })
    }
  }

  found
}
