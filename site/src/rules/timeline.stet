// Lays out a stretch of days for drawing, with a lane for each group, one for each tank whose water
// passed an illness on, and arrows between the lanes.
import ./board { Board, Status }
import ./contacts { Contact }
import ./logbook { Day, Entry, TankId, Water }
import ./record { Record }
import ./scenes { Host, Scene }
import ./telling
import ./tracing { Exposure }

// What one day was for one group or tank.
pub table Mark | label: Str {
  started      | "Clock started"
  counted      | "Counts"
  uncounted    | "No longer counts"
  exposed      | "Exposed"
  sick         | "Sick"
  remaining    | "Still to serve"
  ready        | "Ready"
  cleared      | "Cleared"
  suspect      | "Suspect water"
  disinfected  | "Disinfected"
}

// `place` is a group's tank, or a tank's water. It's given on the day that it changed, and on the
// first day that's drawn.
pub data Cell { day: Int, mark: Mark?, place: Water? }
pub data Lane { host: Host, cells: List<Cell> }

pub type Passage = water | net | harmless_net

// `from` and `to` are positions among the lanes.
pub data Arrow { day: Int, from: Size, to: Size, passage: Passage }

// The lanes of the groups and tanks that have something to show from `first` to `last`.
pub fn lanes(board: Board, entries: [Entry], first: Int, last: Int) -> List<Lane> {
  history = logbook.history(entries, board.today())
  groups = board.statuses
    .sorted_by(status => status.group.details.arrived)
    .map(status => lane_of(status, board.record, history, first, last))
    .filter(lane => lane.cells.any(cell => cell.mark is not none))
  hosts = Set.of(water_links(board.record, first, last).flat_map(link => [link.from, link.to]))
  groups + hosts.filter_map(host => {
    if host is :tank(tank) { water_lane(board.record, tank, first, last) } else { none }
  })
}

// The contacts on these days by which an illness went into water, on through it, and out to a
// group. Water that has exposed no group has none.
fn water_links(record: Record, first: Int, last: Int) -> List<Contact> {
  from_water = record.contacts
    .filter(it => it.from is :tank(_) and it.to is :group(_))
    .group_by(it => (it.to, it.time))
  var links = Set<Contact>()
  for exposure in record.exposures {
    candidates = from_water.get((exposure.host, exposure.time)) else continue
    var cause = telling.retold(record, exposure, candidates).cause
    while cause is :caught(contact, source)
        and (contact.from is :tank(_) or contact.to is :tank(_)) {
      if first <= contact.time.day <= last { links.add(contact) }
      if contact.from is :group(_) { break }
      cause = record.exposures[source].cause
    }
  }

  links.map(link => link).sorted_by(link => (link.time.day, link.time.turn))
}

fn water_lane(record: Record, tank: TankId, first: Int, last: Int) -> Lane {
  var cells = List<Cell>(), water_before: Water? = none
  for day in first..=last {
    mark = water_mark(record, tank, day)
    water = if mark is not none
        and record.scenes.last_where(it => it.time.day <= day) is some(scene) {
      some(scene.layout.water_in(tank))
    } else {
      none
    }

    cells.push(Cell { day, mark, place: if water == water_before { none } else { water } })
    water_before = water
  }

  Lane { host: :tank(tank), cells }
}

fn water_mark(record: Record, tank: TankId, day: Int) -> Mark? {
  clean_day = record.clean_day(tank, try Day.of(min(day, record.today)))
  if clean_day is none
      and record.context.disinfections.any(it => it.tank == tank and it.time.day == day) {
    return :disinfected
  }

  if record.exposures_of(:tank(tank)).any(it => it.time.day == day) { return :exposed }
  if day < try clean_day { :suspect } else { none }
}

fn lane_of(status: Status, record: Record, history: [Entry], first: Int, last: Int) -> Lane {
  own_history = history.filter(entry => entry.event.group() == status.group.id)
  exposures = record.exposures_of(:group(status.group.id))
  var cells = List<Cell>(), tank_before: Water? = none
  for day in first..=min(last, record.today) {
    standing = board.as_written(own_history.filter(entry => entry.day <= day), status.group.id)
    tank = if standing is :observed(id) { some(Water.in_tank(id)) } else { none }
    mark = past_mark(status, standing, exposures.filter(it => it.time.day == day), day)
    cells.push(Cell { day, mark, place: if tank == tank_before { none } else { tank } })
    tank_before = tank
  }

  for day in max(first, record.today + 1)..=last {
    cells.push(Cell { day, mark: future_mark(status, day), place: none })
  }

  Lane { host: :group(status.group.id), cells }
}

fn past_mark(status: Status, standing: board.Standing, exposures: [Exposure], day: Int) -> Mark? {
  if exposures.any(it => it.cause is :sick) { return :sick }
  if exposures.any(it => it.is_illness()) { return :exposed }
  if not exposures.is_empty() { return :started }
  is_serving = match standing {
    :observed(_) => true
    :cleared(on) if on == day => return :cleared
    :cleared(on) => status.standing == :recalled(on)
    else => false
  }

  if not is_serving { return none }
  if status.standing is :recalled(_) or day < (try status.start) { :uncounted } else { :counted }
}

// Nothing can be foreseen for a group whose clock restarts every day.
fn future_mark(status: Status, day: Int) -> Mark? {
  if not status.is_in_quarantine() or status.is_sick or status.is_held { return none }
  ready = try status.ready_day()
  if day < ready { :remaining } else if day == ready { :ready } else { none }
}

// An arrow for each net between two groups, for each time that water began to expose one, and for
// each step of the way through suspect water.
pub fn arrows(record: Record, drawn: [Lane], first: Int, last: Int) -> List<Arrow> {
  var found = List<Arrow>()
  for _, (contact, passage) in passages(record, first, last) {
    from = lane_with(drawn, contact.from) else continue
    to = lane_with(drawn, contact.to) else continue
    arrow = Arrow { day: contact.time.day, from, to, passage }
    if not found.any(it => (it.day, it.from, it.to) == (arrow.day, from, to)) { found.push(arrow) }
  }

  found
}

fn lane_with(drawn: [Lane], host: Host) -> Size? { drawn.find_where(lane => lane.host == host) }

// Those that carried something come first, since only the first between two groups on a day is
// drawn.
fn passages(record: Record, first: Int, last: Int) -> List<(Contact, Passage)> {
  netted = record.contacts.filter(
    it => first <= it.time.day <= last and it.via is :net(_) and it.to is :group(_)
  )
  from_suspect_water = netted.filter(it => it.from is :tank(_) and has_carried(record, it))
  nets = netted.filter(it => it.from is :group(_)).filter_map(contact => {
    if has_carried(record, contact) { return (contact, Passage.net) }

    // A net from healthy animals isn't harmless if their water was suspect. Its arrow starts there.
    was_suspect = from_suspect_water.any(
      it => (it.time.day, it.to, it.via) == (contact.time.day, contact.to, contact.via)
    )
    if was_suspect { none } else { (contact, Passage.harmless_net) }
  })

  links = water_links(record, first, last)
    .map(link => (link, if link.via is :net(_) { Passage.net } else { :water }))
  waters = record.exposures
    .filter(it => first <= it.time.day <= last)
    .filter_map(it => (try water_that_began(record, it), Passage.water))
  idle_nets = record.scenes
    .filter(scene => first <= scene.time.day <= last and not scene.nets.is_empty())
    .flat_map(scene => contacts.contacts_in(scene).filter(it => has_idle_net(scene, it)))
    .map(contact => (contact, Passage.harmless_net))
  (nets + waters + links + idle_nets).sorted_by(it => it.1 == :harmless_net)
}

// A net that stays within the water that two groups share is no contact, but it's still drawn.
fn has_idle_net(scene: Scene, contact: Contact) -> Bool {
  (:new_water(water) | :same_water(water)) = contact.via else return false
  scene.nets.any(net => scene.layout.water_in(net.from) == water == scene.layout.water_in(net.to))
}

fn has_carried(record: Record, contact: Contact) -> Bool {
  days = record.context.days(contact.from)
  record.exposures_of(contact.from).any(exposure => {
    tracing.carries(contact, exposure, days)
      and not record.context.has_cleaned(exposure, contact.time)
  })
}

// Water exposes a sick group's neighbors again each day, but only the first of those days gets an
// arrow.
fn water_that_began(record: Record, exposure: Exposure) -> Contact? {
  :caught(contact, _) = exposure.cause else return none
  if contact.via is :net(_) | :stay(_) | :meeting(_) or telling.is_echo(record, exposure) {
    return none
  }

  is_repeat = record.exposures_of(exposure.host).any(it => {
    it.time.day == exposure.time.day - 1
      and it.cause is :caught(earlier, _)
      and earlier.via is not :net(_)
      and (earlier.from, earlier.to) == (contact.from, contact.to)
  })

  if is_repeat { none } else { contact }
}
