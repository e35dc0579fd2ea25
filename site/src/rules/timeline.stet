// Lays out a stretch of days for drawing, with a lane for each group and arrows between the lanes.
import ./board { Board, Status }
import ./contacts { Contact }
import ./logbook { Entry, TankId }
import ./reasons
import ./record { Record }
import ./scenes { Host, Scene }
import ./tracing { Exposure }

// What one day was for one group.
pub table Mark | label: Str {
  started      | "Clock started"
  counted      | "Counts"
  lost         | "No longer counts"
  exposed      | "Exposed"
  sick         | "Sick"
  remaining    | "Still to serve"
  ready        | "Ready"
  cleared      | "Cleared"
}

// `tank` is given on the day that the group moved, and on the first day that's drawn.
pub data Cell { day: Int, mark: Mark?, tank: TankId? }
pub data Lane { status: Status, cells: List<Cell> }

pub type Passage = water | net | harmless_net

// `from` and `to` are positions among the lanes.
pub data Arrow { day: Int, from: Size, to: Size, passage: Passage }

// The lanes of the groups that have something to show from `first` to `last`.
pub fn lanes(board: Board, entries: [Entry], first: Int, last: Int) -> List<Lane> {
  history = logbook.history(entries, board.today())
  board.statuses
    .map(status => lane_of(status, board.record, history, first, last))
    .filter(lane => lane.cells.any(cell => cell.mark is not none))
    .sorted_by(lane => lane.status.group.details.arrived)
}

fn lane_of(status: Status, record: Record, history: [Entry], first: Int, last: Int) -> Lane {
  own_history = history.filter(entry => entry.event.group() == status.group.id)
  exposures = record.exposures.filter(it => it.host == :group(status.group.id))
  var cells = List<Cell>(), tank_before: TankId? = none
  for day in first..=min(last, record.today) {
    standing = board.as_written(own_history.filter(entry => entry.day <= day), status.group.id)
    tank = if standing is :observed(id) { some(id) } else { none }
    mark = past_mark(status, standing, exposures.filter(it => it.time.day == day), day)
    cells.push(Cell { day, mark, tank: if tank == tank_before { none } else { tank } })
    tank_before = tank
  }

  for day in max(first, record.today + 1)..=last {
    cells.push(Cell { day, mark: future_mark(status, day), tank: none })
  }

  Lane { status, cells }
}

fn past_mark(status: Status, standing: board.Standing, exposures: [Exposure], day: Int) -> Mark? {
  if exposures.any(it => it.cause is :sick) { return :sick }
  if exposures.any(it => it.is_illness()) { return :exposed }
  if not exposures.is_empty() { return :started }
  is_serving = match standing {
    :observed(_) => true
    :cleared(on) if on == day => return :cleared
    :cleared(on) => status.standing == :recalled(on)
    else => false
  }

  if not is_serving { return none }
  if status.standing is :recalled(_) or day < (try status.start) { :lost } else { :counted }
}

// Nothing can be foreseen for a group whose clock is being held at 0.
fn future_mark(status: Status, day: Int) -> Mark? {
  if not status.is_in_quarantine() or status.is_sick or status.is_held { return none }
  ready = try status.ready_day()
  if day < ready { :remaining } else if day == ready { :ready } else { none }
}

// An arrow for each net between two groups, and for each time that water began to expose one.
pub fn arrows(record: Record, drawn: [Lane], first: Int, last: Int) -> List<Arrow> {
  var found = List<Arrow>()
  for _, (contact, passage) in passages(record, first, last) {
    from = lane_with(drawn, contact.from) else continue
    to = lane_with(drawn, contact.to) else continue
    arrow = Arrow { day: contact.time.day, from, to, passage }
    if not found.any(it => (it.day, it.from, it.to) == (arrow.day, from, to)) { found.push(arrow) }
  }

  found
}

fn lane_with(drawn: [Lane], host: Host) -> Size? {
  drawn.find_where(lane => host == :group(lane.status.group.id))
}

// Those that carried something come first, since only the first between two groups on a day is
// drawn.
fn passages(record: Record, first: Int, last: Int) -> List<(Contact, Passage)> {
  nets = record.contacts
    .filter(contact => first <= contact.time.day <= last and contact.via is :net(_))
    .filter(contact => contact.from is :group(_) and contact.to is :group(_))
    .map(
      contact => (contact, if has_carried(record, contact) { Passage.net } else { :harmless_net })
    )
  waters = record.exposures
    .filter(it => first <= it.time.day <= last)
    .filter_map(it => (try water_that_began(record, it), Passage.water))
  idle_nets = record.scenes
    .filter(scene => first <= scene.time.day <= last and not scene.nets.is_empty())
    .flat_map(scene => contacts.contacts_in(scene).filter(it => has_idle_net(scene, it)))
    .map(contact => (contact, Passage.harmless_net))
  (nets + waters + idle_nets).sorted_by(it => it.1 == :harmless_net)
}

// A net that stays within the water that two groups share is no contact, but it's still drawn.
fn has_idle_net(scene: Scene, contact: Contact) -> Bool {
  (:new_water(water) | :same_water(water)) = contact.via else return false
  scene.nets.any(net => scene.layout.water_in(net.from) == water == scene.layout.water_in(net.to))
}

fn has_carried(record: Record, contact: Contact) -> Bool {
  days = record.limits.days(contact.from)
  record.exposures.any(exposure => {
    tracing.carries(contact, exposure, days)
      and not record.limits.has_cleaned(exposure, contact.time)
  })
}

// Water exposes a sick group's neighbors again each day, but only the first of those days gets an
// arrow.
fn water_that_began(record: Record, exposure: Exposure) -> Contact? {
  :caught(contact, _) = exposure.cause else return none
  if contact.via is :net(_) | :stay(_) | :meeting(_) or reasons.is_echo(record, exposure) {
    return none
  }

  is_repeat = record.exposures.any(it => {
    it.time.day == exposure.time.day - 1
      and it.cause is :caught(earlier, _)
      and earlier.via is not :net(_)
      and (earlier.from, earlier.to) == (contact.from, contact.to)
  })

  if is_repeat { none } else { contact }
}
