// Which entries make sense. The board copes with any logbook, so these are here to catch slips.
import ./clearances
import ./facts
import ./logbook { Day, Entry, Event, GroupId, Line, Loop }
import ./room { Room }
import ./scenes
import ./illness

pub type Refusal =
  | in_the_future
  | not_in_the_room  // Another tab has removed the group or the tank.
  | changed_elsewhere
  | before_arrival(arrived: Day)
  | after_leaving(left: Day)
  | before_last_line(last: Day)
  | changes_nothing
  | same_tank
  | already_sick
  | not_sick
  | not_ready
  | not_in_a_tank
  | moved_since(last: Day)
  | on_a_loop(Loop)
  | has_animals

// A loss is the end of a group. No unstruck line has it here on a later day, or puts it back in a
// tank later that day. Room can't claim this, or a saved room that broke it couldn't be read.
spec fn stops_at_each_loss(lines: [Line]) -> Bool {
  every lost_at, loss in lines {
    every at, line in lines {
      if not loss.is_struck
          and not line.is_struck
          and loss.entry.event is :gone(id)
          and line.entry.event.group() == id {
        line.entry.day <= loss.entry.day
          and if line.entry.event is :moved(_, _) {
            line.entry.day < loss.entry.day or at < lost_at
          }
      }
    }
  }
}

// Every entry that the page writes goes through here.
pub fn write(edit room: Room, entry: Entry, today: Day) fails Refusal {
  claim if refusal(old room, entry, today) returns reason { succeeds == (reason is none) }
  claim if fails {
    identical(room, old room)
  } else {
    room.lines == old room.lines + [Line { entry }]
      and room.groups == old room.groups
      and room.suspect_days == old room.suspect_days
  }

  claim if stops_at_each_loss(old room.lines) { stops_at_each_loss(room.lines) }

  if refusal(room, entry, today) is some(reason) { fail reason }
  room.write(entry)
}

// Strikes out a line, or restores it. `seen` is the line as the person saw it.
pub fn correct(edit room: Room, position: Size, seen: Line, today: Day) fails Refusal {
  claim if stops_at_each_loss(old room.lines) { stops_at_each_loss(room.lines) }

  // A mistake can always be struck out.
  claim if (old room.lines).get(position) == seen and not seen.is_struck { succeeds }
  claim if fails {
    identical(room, old room)
  } else {
    room.groups == old room.groups
      and room.suspect_days == old room.suspect_days
      and room.lines
        == (old room.lines)[..position]
          + [Line { ..seen, is_struck: not seen.is_struck }]
          + (old room.lines)[position + 1..]
  }

  if correction_refusal(room, position, seen, today) is some(reason) { fail reason }
  room.set_struck(position, not seen.is_struck)
}

// A line that's restored only has to fall within its group's stay. It may say nothing new by now,
// a clearance that has become too early gives a recall, and a disinfection may not count.
pub fn correction_refusal(room: Room, position: Size, seen: Line, today: Day) -> Refusal? {
  if room.lines.get(position) != seen { return :changed_elsewhere }
  if not seen.is_struck { return none }
  stay_refusal(room, position, seen.entry, today)
}

pub fn refusal(room: Room, entry: Entry, today: Day) -> Refusal? {
  claim if result is none { room.knows(entry.event) and entry.day <= today }

  // An entry is refused for these reasons, and for no others.
  claim if entry.event is :cleared(id) {
    (result is none)
      == (is_timely(room, entry, today) and clearances.refusal(room, id, entry.day, today) is none)
  } else if logbook.history(room.entries(), entry.day) returns history {
    (result is none) == (is_timely(room, entry, today) and is_news(room, history, entry))
  }

  if not room.knows(entry.event) { return :not_in_the_room }
  if entry.day > today { return :in_the_future }
  if stay_refusal(room, room.lines.size, entry, today) is some(reason) { return reason }
  if entry.event is :cleared(id) { return clearances.refusal(room, id, entry.day, today) }
  news_refusal(room, entry)
}

// The entry's day has come, and all that it names was there then.
pub spec fn is_timely(room: Room, entry: Entry, today: Day) -> Bool {
  entry.day <= today
    and room.knows(entry.event)
    and if entry.event.group() is some(id) { is_here(room, id, entry.day) }
}

// The group had arrived by this day, and hadn't been lost on an earlier one.
pub spec fn is_here(room: Room, id: GroupId, day: Day) -> Bool {
  (any group in room.groups { group.id == id and group.details.arrived <= day })
    and every line in room.lines {
      if not line.is_struck and line.entry.event == :gone(id) { day <= line.entry.day }
    }
}

// The entry adds something to what had happened by the end of its day. A disinfection does so even
// for clean water, since bad news comes late, but it has to be of a whole water with no animals.
pub spec fn is_news(room: Room, history: [Entry], entry: Entry) -> Bool {
  match entry.event {
    :moved(group, tank) => facts.tank_after(history, group) != tank
      and not has_unstruck_line(room, entry.day, :gone(group))
    :plumbed(tank, to) => facts.loop_after(history, tank) != to
    :net(from, to) => from != to
    :fell_sick(group) => not facts.is_still_sick(history, group)
    :recovered(group) => facts.is_still_sick(history, group)
    :disinfected(water) => facts.has_no_animals(history, water)
      and if water is :in_tank(tank) { facts.loop_after(history, tank) is none }
    :cleared(_) => true  // clearances.stet has all of a clearance's rule.
    :gone(group) => every line in room.lines {
      if not line.is_struck and line.entry.event.group() == group { line.entry.day <= entry.day }
    }
  }
}

spec fn has_unstruck_line(room: Room, day: Day, event: Event) -> Bool {
  any line in room.lines {
    not line.is_struck and line.entry.day == day and line.entry.event == event
  }
}

// Why the entry can't go at this position in the logbook, between its group's arrival and loss.
fn stay_refusal(room: Room, position: Size, entry: Entry, today: Day) -> Refusal? {
  id = try entry.event.group()
  if date_refusal(room, id, entry.day, today) is some(reason) { return reason }
  match entry.event {
    :moved(_, _) if has_loss(room.lines[..position], id, entry.day) => :after_leaving(entry.day)
    :gone(_) if last_day_of(room, id) is some(last) and last > entry.day => :before_last_line(last)
    :gone(_) if has_move_to_a_tank(room.lines[position..], id, entry.day) =>
      :before_last_line(entry.day)
    else => none
  }
}

// Why a group can't be put in any tank on this day.
pub fn move_refusal(room: Room, id: GroupId, day: Day, today: Day) -> Refusal? {
  claim (result is none)
    == (day <= today and is_here(room, id, day) and not has_unstruck_line(room, day, :gone(id)))

  if date_refusal(room, id, day, today) is some(reason) { return reason }
  if has_loss(room.lines, id, day) { :after_leaving(day) } else { none }
}

// Why nothing can be written about this group for this day.
fn date_refusal(room: Room, id: GroupId, day: Day, today: Day) -> Refusal? {
  claim (result is none) == (day <= today and is_here(room, id, day))

  arrived = room.group(id)?.details.arrived else return :not_in_the_room
  if day > today { return :in_the_future }
  if day < arrived { return :before_arrival(arrived) }
  left = try room.entries().first_where(entry => entry.event == :gone(id) and entry.day < day)
  :after_leaving(left.day)
}

// Why the entry adds nothing to what had happened by the end of its day.
fn news_refusal(room: Room, entry: Entry) -> Refusal? {
  history = logbook.history(room.entries(), entry.day)
  layout = scenes.layout_after(history)
  spells = illness.spells_in(history)
  match entry.event {
    :moved(group, tank) if layout.tanks.get(group) == tank => :changes_nothing
    :plumbed(tank, to) if layout.loops.get(tank) == to => :changes_nothing
    :net(from, to) if from == to => :same_tank
    :fell_sick(group) if illness.is_still_sick(spells, group) => :already_sick
    :recovered(group) if not illness.is_still_sick(spells, group) => :not_sick
    :disinfected(:in_tank(tank)) if layout.loops.get(tank) is some(shared) => :on_a_loop(shared)
    :disinfected(water) if layout.has_animals(water) => :has_animals
    else => none
  }
}

fn has_loss(lines: [Line], group: GroupId, day: Day) -> Bool {
  lines.any(
    line => not line.is_struck and line.entry.day == day and line.entry.event == :gone(group)
  )
}

fn has_move_to_a_tank(lines: [Line], group: GroupId, day: Day) -> Bool {
  lines.any(line => {
    not line.is_struck
      and line.entry.day == day
      and line.entry.event is :moved(who, _)
      and who == group
  })
}

fn last_day_of(room: Room, group: GroupId) -> Day? {
  claim every line in room.lines {
    if not line.is_struck and line.entry.event.group() == group {
      result is some(last) and line.entry.day <= last
    }
  }

  claim if result is some(last) {
    any line in room.lines {
      not line.is_struck and line.entry.event.group() == group and line.entry.day == last
    }
  }

  room.entries().filter(entry => entry.event.group() == group).map(entry => entry.day).max()
}
