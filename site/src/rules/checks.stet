// Which entries make sense. The board copes with any logbook, so these are here to catch slips.
import ./board { Board, Standing }
import ./logbook { Day, Entry, Event, GroupId }
import ./room { Room }
import ./scenes
import ./illness

pub type Refusal =
  | in_the_future
  | not_in_the_room  // Another tab has removed the group or the tank.
  | before_arrival(arrived: Day)
  | after_leaving(left: Day)
  | before_last_move(moved: Day)
  | changes_nothing
  | same_tank
  | already_sick
  | not_sick
  | not_ready

// Every entry that the page writes goes through here.
pub fn write(edit room: Room, entry: Entry, today: Day) fails Refusal {
  claim if fails {
    identical(room, old room)
  } else {
    room.lines == old room.lines + [logbook.Line { entry }]
  }

  if refusal(room, entry, today) is some(reason) { fail reason }
  room.write(entry)
}

pub fn refusal(room: Room, entry: Entry, today: Day) -> Refusal? {
  claim if result is none { room.knows(entry.event) and entry.day <= today }

  if not room.knows(entry.event) { return :not_in_the_room }
  if entry.day > today { return :in_the_future }
  if entry.event.group() is some(id) and date_refusal(room, id, entry.day, today) is some(reason) {
    return reason
  }

  event_refusal(room, entry, today)
}

// Why nothing can be written about this group for this day.
pub fn date_refusal(room: Room, id: GroupId, day: Day, today: Day) -> Refusal? {
  arrived = room.group(id)?.details.arrived else return :not_in_the_room
  if day > today { return :in_the_future }
  if day < arrived { return :before_arrival(arrived) }
  left = try room.entries().first_where(entry => entry.event == :gone(id) and entry.day < day)
  :after_leaving(left.day)
}

fn event_refusal(room: Room, entry: Entry, today: Day) -> Refusal? {
  history = logbook.history(room.entries(), entry.day)
  layout = scenes.layout_after(history)
  spells = illness.spells_in(history)
  match entry.event {
    :moved(group, tank) if layout.tanks.get(group) == tank => :changes_nothing
    :plumbed(tank, to) if layout.loops.get(tank) == to => :changes_nothing
    :net(from, to) if from == to => :same_tank
    :fell_sick(group) if illness.is_still_sick(spells, group) => :already_sick
    :recovered(group) if not illness.is_still_sick(spells, group) => :not_sick
    :cleared(group) if not is_ready(Board(room, today), group, entry.day) => :not_ready
    :gone(group) => :before_last_move(try move_after(room, group, entry.day))
    else => none
  }
}

fn is_ready(board: Board, group: GroupId, day: Day) -> Bool {
  board.status(group) is some(status) and status.can_be_cleared(day)
}

fn move_after(room: Room, group: GroupId, day: Day) -> Day? {
  room.entries()
    .filter(entry => entry.day > day and entry.event.group() == group)
    .filter(entry => entry.event is :moved(_, _) | :cleared(_))
    .map(entry => entry.day)
    .max()
}
