// Where each group stands. No stage or clock is ever saved: they're all worked out here.
import ./facts
import ./illness
import ./logbook { Day, Entry, GroupId, TankId }
import ./record { Record }
import ./room { Days, Group, Room }
import ./scenes { Layout }

pub table Stage | label: Str {
  arrival       | "Arrival"
  observation   | "Observation"
  cleared       | "Cleared"
}

// Where a group is.
pub type Standing =
  | waiting  // They have no tank yet.
  | observed(tank: TankId)
  | cleared(on: Day)
  | recalled(cleared_on: Day)  // They were cleared, but it now turns out that they weren't ready.
  | gone(on: Day)

pub data Status {
  group: Group,
  standing: Standing,
  start: Day?,         // The day that the clock runs from.
  last_illness: Day?,  // The latest day on which they were sick, or were exposed to an illness.
  is_sick: Bool,
  is_held: Bool,  // They're on hold: they share water with a sick group, which restarts them daily.
  // They're lost, and would otherwise stand recalled, so the research tanks are at risk.
  has_left_a_risk: Bool,
}

// The first day on which they can be cleared, if nothing else happens to them. A recalled group has
// none, since its clock will start again when it comes back.
pub fn Status.ready_day(self) -> Int? {
  if @standing is :recalled(_) { none } else { (try @start) + @group.details.days }
}

pub fn Status.has_served(self, by: Day) -> Bool { @ready_day() is some(ready) and ready <= by }

pub fn Status.is_in_quarantine(self) -> Bool { @standing is :observed(_) | :recalled(_) }

pub fn Status.can_be_cleared(self, today: Day) -> Bool {
  @standing is :observed(_) and @has_served(today)
}

// A group that's gone has no column.
pub fn Status.stage(self) -> Stage? {
  claim (result == some(Stage.cleared)) == (@standing is :cleared(_))

  match @standing {
    :waiting => :arrival
    :observed(_) | :recalled(_) => :observation
    :cleared(_) => :cleared
    :gone(_) => none
  }
}

pub type Board {
  pub readonly record: Record,
  pub readonly layout: Layout,
  pub readonly statuses: List<Status>,
}
  claim every status in @statuses { status.start == @record.latest_exposure(status.group.id) }
  // No group is cleared until it has completed its full number of days since its latest exposure.
  claim every status in @statuses { is_safe(status, @record) }
  // That would say nothing of a group with no clock, so none is cleared without one.
  claim every status in @statuses {
    if status.standing is :cleared(_) { status.start is not none }
  }
  // And no group is recalled if it had completed them.
  claim every status in @statuses {
    if status.standing is :recalled(on) and status.start is some(start) {
      on - start < status.group.details.days
    }
  }
  // Each group is shown where the logbook puts it, and as sick or as held just when it says so.
  claim @layout.follows(@record.history)
  claim every status in @statuses { is_as_logged(status, @record.history) }
  claim every status in @statuses { warns_rightly(status, @record.history) }

spec fn is_safe(status: Status, record: Record) -> Bool {
  :cleared(on) = status.standing else return true
  on <= record.today and every it in record.exposures {
    if it.host == :group(status.group.id) { on - it.time.day >= status.group.details.days }
  }
}

// A group that left its tank for the research tanks is recalled or warned of just if it left too
// soon, whatever has become of it since. Only one that was cleared and is lost has the warning.
spec fn warns_rightly(status: Status, history: [Entry]) -> Bool {
  id = status.group.id
  (if facts.last_exit(history, id) is some(exit) and exit.event == :cleared(id) {
    (status.standing is :recalled(_) or status.has_left_a_risk)
      == not (status.start is some(start) and exit.day - start >= status.group.details.days)
  })
    and if status.has_left_a_risk {
      status.standing is :gone(_) and any entry in history { entry.event == :cleared(id) }
    }
}

spec fn is_as_logged(status: Status, history: [Entry]) -> Bool {
  id = status.group.id
  is_placed(status.standing, id, history)
    and status.is_sick == facts.is_still_sick(history, id)
    and status.is_held == any other: GroupId {
      other != id and facts.is_still_sick(history, other) and facts.share_water(history, other, id)
    }
}

spec fn is_placed(standing: Standing, id: GroupId, history: [Entry]) -> Bool {
  facts.tank_after(history, id) == (if standing is :observed(tank) { some(tank) } else { none })
    and match standing {
      :waiting => every entry in history { not (entry.event is :moved(who, _) and who == id) }
      :observed(_) => true
      :cleared(on) | :recalled(on) => facts.is_written(history, on, :cleared(id))
        and facts.last_exit(history, id) is some(exit)
        and exit.day == on
        and exit.event == :cleared(id)
      :gone(on) => facts.is_written(history, on, :gone(id))
    }
}

// The board was worked out from this room's groups, and from the unstruck lines in its logbook.
pub spec fn Board.is_of(self, room: Room) -> Bool {
  facts.is_history_of(@record.history, room.lines, @record.today)
    and @record.context.groups == room.groups
    and @record.context.suspect_days == room.suspect_days
    and @statuses.map(status => status.group) == room.groups
}

// The board as it stands at the end of a day.
pub fn Board.new(room: Room, today: Day) -> Board {
  claim result.is_of(room) and result.record.today == today

  from_entries(room.groups, room.suspect_days, room.entries(), today)
}

fn from_entries(groups: [Group], suspect_days: Days, entries: [Entry], today: Day) -> Board {
  claim result.record.today == today
  claim result.statuses.map(status => status.group) == groups

  history = logbook.history(entries, today)
  record = Record(groups, suspect_days, history, today)
  layout = scenes.layout_after(history)
  Board { record, layout, statuses: groups.map(group => status_of(group, history, record, layout)) }
}

fn status_of(group: Group, history: [Entry], record: Record, layout: Layout) -> Status {
  proved require every entry in history { entry.day <= record.today }
  proved require record.history == history and layout.follows(history)
  claim is_as_logged(result, history) and warns_rightly(result, history)
  claim result.group == group and result.start == record.latest_exposure(group.id)
  claim is_safe(result, record)
  claim if result.standing is :cleared(_) { result.start is not none }

  // A clearance is only withdrawn if the days weren't complete.
  claim if result.standing is :recalled(on) and result.start is some(start) {
    on - start < group.details.days
  }

  var status = Status {
    group,
    standing: as_written(history, group.id),
    start: record.latest_exposure(group.id),
    last_illness: record.latest_illness(group.id),
    is_sick: illness.is_still_sick(record.spells, group.id),
    is_held: record.spells.any(spell => {
      spell.until is none and spell.group != group.id and layout.share_water(spell.group, group.id)
    }),
    has_left_a_risk: false,
  }

  if status.standing is :cleared(on) and not status.has_served(on) {
    status.standing = :recalled(on)
  }

  if status.standing is :gone(_)
      and as_written(history, group.id, counts_losses: false) is :cleared(on) {
    status.has_left_a_risk = not status.has_served(on)
  }

  status
}

// Where the logbook last put a group, before anyone asks whether it was ready to be cleared.
pub fn as_written(history: [Entry], group: GroupId, counts_losses: Bool = true) -> Standing {
  claim result is not :recalled(_) and if counts_losses { is_placed(result, group, history) }
  claim if result is :cleared(on) { facts.is_written(history, on, :cleared(group)) }
  claim if facts.last_exit(history, group) is some(exit) and exit.event == :cleared(group) {
    result == :cleared(exit.day) or (counts_losses and result is :gone(_))
  }

  var standing = Standing.waiting
  for at, entry in history {
    invariant if facts.tank_after(history[..at], group) is not none { standing is :observed(_) }

    if entry.event.group() != group { continue }
    match entry.event {
      :moved(_, tank) => standing = :observed(tank)
      :cleared(_) => if standing is :observed(_) { standing = :cleared(entry.day) }
      :gone(_) if counts_losses => standing = :gone(entry.day)
      else => {}
    }
  }

  standing
}

pub fn Board.today(self) -> Day { @record.today }

// This is none for a tank that's clean today.
pub fn Board.clean_day(self, tank: TankId) -> Int? { @record.clean_day(tank, @record.today) }

pub fn Board.status(self, id: GroupId) -> Status? { @statuses.first_where(it => it.group.id == id) }

pub fn Board.column(self, stage: Stage) -> List<Status> {
  @statuses.filter(it => it.stage() == stage)
}

pub fn Board.in_tank(self, tank: TankId) -> List<Status> {
  @statuses.filter(it => it.standing == :observed(tank))
}
