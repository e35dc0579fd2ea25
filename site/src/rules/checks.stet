// Which entries make sense. The board copes with any logbook, so these are here to catch slips.
import ./board { Board, Standing }
import ./facts
import ./logbook { Day, Entry, Event, GroupId, Line }
import ./room { Room }
import ./scenes
import ./illness

pub type Refusal =
  | in_the_future
  | not_in_the_room  // Another tab has removed the group or the tank.
  | before_arrival(arrived: Day)
  | after_leaving(left: Day)
  | before_last_move(moved: Day)
  | changes_nothing
  | same_tank
  | already_sick
  | not_sick
  | not_ready

// A loss is the end of a group. No line that stands has it here on a later day, or puts it back in
// a tank later that day. Room can't claim this, or a saved room that broke it couldn't be read.
spec fn stops_at_each_loss(lines: [Line]) -> Bool {
  every lost_at, loss in lines {
    every at, line in lines {
      if not loss.is_struck
          and not line.is_struck
          and loss.entry.event is :gone(id)
          and line.entry.event.group() == id {
        line.entry.day <= loss.entry.day
          and if line.entry.event is :moved(_, _) {
            line.entry.day < loss.entry.day or at < lost_at
          }
      }
    }
  }
}

// Every entry that the page writes goes through here.
pub fn write(edit room: Room, entry: Entry, today: Day) fails Refusal {
  claim if refusal(old room, entry, today) returns reason { succeeds == (reason is none) }
  claim if fails {
    identical(room, old room)
  } else {
    room.lines == old room.lines + [Line { entry }] and room.groups == old room.groups
  }

  claim if stops_at_each_loss(old room.lines) { stops_at_each_loss(room.lines) }

  if refusal(room, entry, today) is some(reason) { fail reason }
  room.write(entry)
}

// Strikes out a line, or restores it. `seen` is the line as the person saw it.
pub fn correct(edit room: Room, position: Size, seen: Line) {
  claim if stops_at_each_loss(old room.lines) { stops_at_each_loss(room.lines) }

  if room.lines.get(position) == seen { room.set_struck(position, not seen.is_struck) }
}

pub fn refusal(room: Room, entry: Entry, today: Day) -> Refusal? {
  claim if result is none { room.knows(entry.event) and entry.day <= today }

  // An entry is refused for these reasons, and for no others.
  claim if logbook.history(room.entries(), entry.day) returns history {
    if entry.event is not :cleared(_) {
      (result is none) == (is_timely(room, entry, today) and is_news(room, history, entry))
    }
  }

  claim if entry.event is :cleared(id) {
    if Board(room, today) returns board {
      (result is none) == (is_timely(room, entry, today) and is_due(board, id, entry.day))
    }
  }

  if not room.knows(entry.event) { return :not_in_the_room }
  if entry.day > today { return :in_the_future }
  if entry.event.group() is some(id) and date_refusal(room, id, entry.day, today) is some(reason) {
    return reason
  }

  event_refusal(room, entry, today)
}

// The entry's day has come, and all that it names was there then.
pub spec fn is_timely(room: Room, entry: Entry, today: Day) -> Bool {
  entry.day <= today
    and room.knows(entry.event)
    and if entry.event.group() is some(id) { is_here(room, id, entry.day) }
}

// The group had arrived by this day, and hadn't been lost on an earlier one.
pub spec fn is_here(room: Room, id: GroupId, day: Day) -> Bool {
  (any group in room.groups { group.id == id and group.details.arrived <= day })
    and every line in room.lines {
      if not line.is_struck and line.entry.event == :gone(id) { day <= line.entry.day }
    }
}

// The entry adds something to what had happened by the end of its day.
pub spec fn is_news(room: Room, history: [Entry], entry: Entry) -> Bool {
  match entry.event {
    :moved(group, tank) => facts.tank_after(history, group) != tank
    :plumbed(tank, to) => facts.loop_after(history, tank) != to
    :net(from, to) => from != to
    :fell_sick(group) => not facts.is_still_sick(history, group)
    :recovered(group) => facts.is_still_sick(history, group)
    :cleared(_) => true
    :gone(group) => every line in room.lines {
      if not line.is_struck
          and line.entry.event is :moved(who, _) | :cleared(who)
          and who == group {
        line.entry.day <= entry.day
      }
    }
  }
}

// The group is in quarantine, and by this day it has had its full number since its clock began.
pub spec fn is_due(board: Board, id: GroupId, day: Day) -> Bool {
  any status in board.statuses {
    status.group.id == id
      and status.standing is :observed(_) | :recalled(_)
      and status.start is some(start)
      and day - start >= status.group.details.days
  }
}

// Why nothing can be written about this group for this day.
pub fn date_refusal(room: Room, id: GroupId, day: Day, today: Day) -> Refusal? {
  claim (result is none) == (day <= today and is_here(room, id, day))

  arrived = room.group(id)?.details.arrived else return :not_in_the_room
  if day > today { return :in_the_future }
  if day < arrived { return :before_arrival(arrived) }
  left = try room.entries().first_where(entry => entry.event == :gone(id) and entry.day < day)
  :after_leaving(left.day)
}

fn event_refusal(room: Room, entry: Entry, today: Day) -> Refusal? {
  history = logbook.history(room.entries(), entry.day)
  layout = scenes.layout_after(history)
  spells = illness.spells_in(history)
  match entry.event {
    :moved(group, tank) if layout.tanks.get(group) == tank => :changes_nothing
    :plumbed(tank, to) if layout.loops.get(tank) == to => :changes_nothing
    :net(from, to) if from == to => :same_tank
    :fell_sick(group) if illness.is_still_sick(spells, group) => :already_sick
    :recovered(group) if not illness.is_still_sick(spells, group) => :not_sick
    :cleared(group) if not is_ready(Board(room, today), group, entry.day) => :not_ready
    :gone(group) => :before_last_move(try move_after(room, group, entry.day))
    else => none
  }
}

fn is_ready(board: Board, group: GroupId, day: Day) -> Bool {
  board.status(group) is some(status) and status.can_be_cleared(day)
}

fn move_after(room: Room, group: GroupId, day: Day) -> Day? {
  room.entries()
    .filter(entry => entry.day > day and entry.event.group() == group)
    .filter(entry => entry.event is :moved(_, _) | :cleared(_))
    .map(entry => entry.day)
    .max()
}
