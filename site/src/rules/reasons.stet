// Why a group stands where it does, for the page to put into words.
import ./board { Status }
import ./contacts { Contact }
import ./logbook { Day, GroupId, Line, TankId, Water }
import ./record { Record }
import ./room { Days }
import ./tracing { Exposure }

// What most needs to be known about a group, with the most urgent first.
pub table Condition | label: Str {
  sick              | "Sick"
  recalled          | "Recalled"
  held              | "On hold"
  exposed           | "Exposed"
  ready             | "Ready"
}

pub fn condition(status: Status, today: Day) -> Condition? {
  claim if result == some(Condition.ready) { status.can_be_cleared(today) }
  claim (result == some(Condition.sick)) == status.is_sick

  if status.is_sick { return :sick }
  if status.standing is :recalled(_) { return :recalled }
  if status.standing is not :observed(_) { return none }
  if status.is_held { return :held }
  if status.has_served(today) { return :ready }
  if status.last_illness is some(day) and today - day < status.group.details.days {
    :exposed
  } else {
    none
  }
}

// How many of its days a group has completed.
pub fn days_served(status: Status, today: Day) -> Int {
  // The bar is full just when the days are complete.
  claim (result == status.group.details.days) == status.has_served(today)

  if status.standing is :recalled(_) { return 0 }
  min(today - (status.start else today), status.group.details.days)
}

// The one thing that a group's card gives as its reason.
pub type Reason =
  | sick(since: Day)
  | arrived(on: Day)
  | cleared(on: Day)
  | gone(on: Day)
  | left_too_soon(ShortStay)
  | clock(from: Exposure)

pub fn reason(record: Record, status: Status) -> Reason? {
  id = status.group.id
  if record.spells.first_where(it => it.group == id and it.until is none) is some(spell) {
    return :sick(spell.from)
  }

  if warning(record, status) is some(:recalled_for_days(stay)) { return :left_too_soon(stay) }
  match status.standing {
    :waiting => :arrived(status.group.details.arrived)
    :cleared(on) => :cleared(on)
    :gone(on) => :gone(on)
    :observed(_) | :recalled(_) => :clock(try latest_cause(record, id))
  }
}

// A group left on this day, when it had served only some of its days.
pub data ShortStay { left: Day, served: Int, days: Days }

// Why a group shouldn't have gone to the research tanks when it did.
pub type Warning =
  | recalled_for_days(ShortStay)
  | recalled_for_exposure(cleared_on: Day)
  | gone_short_of_days
  | gone_with_exposure

// A group is only short of days if its clock runs from the day that it went into a tank.
pub fn warning(record: Record, status: Status) -> Warning? {
  if status.standing is not :recalled(_) and not status.has_left_a_risk { return none }
  match (status.standing, entry_day(record, status.group.id)) {
    (:recalled(left), some(entered)) => :recalled_for_days(ShortStay {
      left,
      served: left - entered,
      days: status.group.details.days,
    })
    (:recalled(on), none) => :recalled_for_exposure(on)
    (_, some(_)) => :gone_short_of_days
    (_, none) => :gone_with_exposure
  }
}

// The day that a group went into a tank, if its clock runs from that and not from an exposure.
fn entry_day(record: Record, group: GroupId) -> Day? {
  latest = try latest_cause(record, group)
  if latest.cause is :entered { latest.time.day } else { none }
}

// The exposure that a group's clock runs from. Of several on that day, it's the most telling.
pub fn latest_cause(record: Record, group: GroupId) -> Exposure? {
  day = try record.latest_exposure(group)
  record.exposures
    .filter(it => it.host == :group(group) and it.time.day == day)
    .map(it => retold(record, it, record.contacts))
    .min_by(it => rank(record, it))
}

// The record lists one way in which a group caught an illness at each time. If that's only an echo,
// and suspect water exposed the group too by one of these contacts, then the water is what's told.
pub fn retold(record: Record, exposure: Exposure, contacts: [Contact]) -> Exposure {
  :caught(listed, _) = exposure.cause else return exposure
  if listed.via is :net(_) or not is_echo(record, exposure) { return exposure }
  for contact in contacts {
    if contact.from is :tank(_)
        and contact.to == exposure.host
        and contact.time == exposure.time
        and record.exposures.find_where(
          it => it.host == contact.from and record.context.lets_through(contact, it)
        ) is some(source) {
      return Exposure { ..exposure, cause: :caught(contact, source) }
    }
  }

  exposure
}

// The exposure that a suspect tank's count runs from. Of several on that day, it's the first found.
pub fn suspicion(record: Record, tank: TankId) -> Exposure? {
  start = (try record.clean_day(tank, record.today)) - record.context.suspect_days
  record.exposures.first_where(
    it => it.time.day == start and record.is_kept_suspect(tank, record.today, it)
  )
}

fn rank(record: Record, exposure: Exposure) -> Int {
  match exposure.cause {
    :sick => 0
    :caught(_, _) => if is_echo(record, exposure) { 4 } else { 1 }
    :entered => 2
    :mixed(_) => 3
    :rejoined(_, _) => 5
  }
}

// Shared water hands an exposure straight back to the group that brought it. That's no news, unless
// it came back by way of suspect water.
pub fn is_echo(record: Record, exposure: Exposure) -> Bool {
  chain = tracing.chain_to(record.exposures, exposure)
  since_water = chain[chain.find_last_where(step => step.host is :tank(_)) else 0..]
  since_water.count(step => step.host == exposure.host) > 1
}

// The water that a contact came from. Two waters that have just been joined are still told apart.
pub fn source_water(record: Record, contact: Contact) -> Water? {
  scene = try record.scene_at(contact.time)
  if contact.via is :meeting(_) {
    scene.before.water_at(contact.from)
  } else {
    scene.layout.water_at(contact.from)
  }
}

// The water that was exposed, or that the group was on.
pub fn water_of(record: Record, exposure: Exposure) -> Water? {
  (try record.scene_at(exposure.time)).layout.water_at(exposure.host)
}

// The chain that led to an exposure. When two waters are joined, the tanks of each expose those of
// the other, which is shown as one step.
pub fn steps_to(record: Record, last: Exposure) -> List<Exposure> {
  tracing.chain_to(record.exposures, last).filter(step => {
    :caught(contact, source) = step.cause else return true
    not (contact.via is :meeting(_)
      and contact.from is :tank(_)
      and record.exposures[source].time == step.time)
  })
}

// Whether this line is a disinfection that isn't struck out but cleans nothing, because the logbook
// now shows animals on that water, or that tank on a loop.
pub fn is_void(record: Record, lines: [Line], position: Size) -> Bool {
  Line { entry, is_struck } = lines[position]
  :disinfected(water) = entry.event else return false
  if is_struck { return false }

  // The same water may be disinfected more than once in a day.
  earlier = lines[..position].count(
    it => not it.is_struck and it.entry.day == entry.day and it.entry.event == entry.event
  )
  own = record.scenes.filter(it => it.time.day == entry.day and it.disinfected == water)
  scene = own.get(earlier) else return false
  scene.layout.has_animals(water) or (water is :in_tank(tank) and scene.layout.loops.has(tank))
}
