// How to tell the story of an exposure, whether it's a group's or a tank's.
import ./contacts { Contact }
import ./logbook { Water }
import ./record { Record }
import ./tracing { Exposure }

// The chain that led to an exposure. When two waters are joined, the tanks of each expose those of
// the other, which is shown as one step.
pub fn steps_to(record: Record, last: Exposure) -> List<Exposure> {
  tracing.chain_to(record.exposures, last).filter(step => {
    :caught(contact, source) = step.cause else return true
    not (contact.via is :meeting(_)
      and contact.from is :tank(_)
      and record.exposures[source].time == step.time)
  })
}

// The record lists one way in which a group caught an illness at each time. If that's only an echo,
// and suspect water exposed the group too by one of these contacts, then the water is what's told.
pub fn retold(record: Record, exposure: Exposure, contacts: [Contact]) -> Exposure {
  :caught(listed, _) = exposure.cause else return exposure
  if listed.via is :net(_) or not is_echo(record, exposure) { return exposure }
  for contact in contacts {
    if contact.from is :tank(_)
        and contact.to == exposure.host
        and contact.time == exposure.time
        and record.exposures.find_where(
          it => it.host == contact.from and record.context.lets_through(contact, it)
        ) is some(source) {
      return Exposure { ..exposure, cause: :caught(contact, source) }
    }
  }

  exposure
}

// Shared water hands an exposure straight back to the group that brought it. That's no news, unless
// it came back by way of suspect water.
pub fn is_echo(record: Record, exposure: Exposure) -> Bool {
  chain = tracing.chain_to(record.exposures, exposure)
  since_water = chain[chain.find_last_where(step => step.host is :tank(_)) else 0..]
  since_water.count(step => step.host == exposure.host) > 1
}

// The water that a contact came from. Two waters that have just been joined are still told apart.
pub fn source_water(record: Record, contact: Contact) -> Water? {
  scene = try record.scene_at(contact.time)
  if contact.via is :meeting(_) {
    scene.before.water_at(contact.from)
  } else {
    scene.layout.water_at(contact.from)
  }
}

// The water that was exposed, or that the group was on.
pub fn water_of(record: Record, exposure: Exposure) -> Water? {
  (try record.scene_at(exposure.time)).layout.water_at(exposure.host)
}
