// What the logbook says, read straight from its lines. The replay is proved against this, so it
// calls none of the replay's code. Nothing here is run.
import ./contacts { Contact }
import ./logbook { Day, Entry, Event, GroupId, Line, Loop, TankId, Water }
import ./scenes { Host, Net, Time }

// A history has the lines up to a day that aren't struck out. The days are in order, and the lines
// of each are in the order that they were written.
pub spec fn is_history_of(history: [Entry], lines: [Line], through: Day) -> Bool {
  unstruck = lines.filter(line => not line.is_struck).map(line => line.entry)
  is_in_order(history)
    and keeps_ties(history, unstruck.filter(entry => entry.day <= through), (a, b) => a.day < b.day)
}

pub spec fn is_in_order(history: [Entry]) -> Bool {
  every j in 0..history.size {
    every i in 0..j { history[i].day <= history[j].day }
  }
}

// The group fell sick on this day or before it, and nothing ended that illness on an earlier day.
pub spec fn is_sick_on(history: [Entry], group: GroupId, day: Day) -> Bool {
  any onset in 0..history.size {
    history[onset].event == :fell_sick(group)
      and history[onset].day <= day
      and lasts_until(history, onset, group, day)
  }
}

pub spec fn lasts_until(history: [Entry], onset: Int, group: GroupId, day: Day) -> Bool {
  every at in 0..history.size {
    if ends_illness(history, onset, at, group) { history[at].day >= day }
  }
}

// The group fell sick, and nothing has ended that illness.
pub spec fn is_still_sick(history: [Entry], group: GroupId) -> Bool {
  any onset in 0..history.size {
    history[onset].event == :fell_sick(group) and has_no_end(history, onset, group)
  }
}

pub spec fn has_no_end(history: [Entry], onset: Int, group: GroupId) -> Bool {
  every at in 0..history.size { not ends_illness(history, onset, at, group) }
}

// An illness is ended by a recovery that comes after it, or by a loss on its day or later.
pub spec fn ends_illness(history: [Entry], onset: Int, at: Int, group: GroupId) -> Bool {
  (history[at].event == :recovered(group) and at > onset)
    or (history[at].event == :gone(group) and history[at].day >= history[onset].day)
}

pub spec fn is_written(history: [Entry], day: Day, event: Event) -> Bool {
  any entry in history { entry.day == day and entry.event == event }
}

pub spec fn is_netted(history: [Entry], day: Day, net: Net) -> Bool {
  is_written(history, day, :net(net.from, net.to))
}

// A turn is begun by any line that takes a group or a tank to other water, or a group out of the
// room, and by a disinfection. Below, a turn is given as the line that began it.
pub spec fn begins_a_turn(entry: Entry) -> Bool {
  entry.event is :moved(_, _) | :cleared(_) | :gone(_) | :plumbed(_, _) | :disinfected(_)
}

pub spec fn turns_before(history: [Entry], day: Int) -> [Entry] {
  history.filter(entry => entry.day < day).filter(entry => begins_a_turn(entry))
}

pub spec fn turns_on(history: [Entry], day: Int) -> [Entry] {
  history.filter(entry => entry.day == day).filter(entry => begins_a_turn(entry))
}

// Every day has a turn 0, and one more for each line that begins one.
pub spec fn is_a_turn(history: [Entry], time: Time) -> Bool {
  time.turn <= turns_on(history, time.day).size
}

// A group is in the tank that it was last moved to, unless it has left the room since.
pub spec fn tank_after(entries: [Entry], group: GroupId) -> TankId? {
  claim if result is some(tank) {
    any entry in entries { entry.event == :moved(group, tank) }
  }

  last = entries.last() else return none
  match last.event {
    :moved(who, tank) if who == group => tank
    :cleared(who) | :gone(who) if who == group => none
    else => tank_after(entries[..entries.size - 1], group)
  }
}

// The line that last took a group out of a tank, unless it's back in one.
pub spec fn last_exit(history: [Entry], group: GroupId) -> Entry? {
  last = history.last() else return none
  earlier = history[..history.size - 1]
  if tank_after(history, group) is not none { return none }
  if tank_after(earlier, group) is not none { last } else { last_exit(earlier, group) }
}

// A tank is on the loop that it was last plumbed to.
pub spec fn loop_after(entries: [Entry], tank: TankId) -> Loop? {
  last = entries.last() else return none
  match last.event {
    :plumbed(which, to) if which == tank => to
    else => loop_after(entries[..entries.size - 1], tank)
  }
}

pub spec fn has_left(entries: [Entry], group: GroupId) -> Bool {
  any entry in entries {
    entry.event == :cleared(group) or entry.event == :gone(group)
  }
}

// A line was written about this day, or some group was sick on it.
pub spec fn is_eventful(history: [Entry], day: Day) -> Bool {
  (any entry in history { entry.day == day })
    or any group: GroupId { is_sick_on(history, group, day) }
}

pub spec fn water_in(entries: [Entry], tank: TankId) -> Water {
  if loop_after(entries, tank) is some(shared) { :on_loop(shared) } else { :in_tank(tank) }
}

pub spec fn water_of(entries: [Entry], group: GroupId) -> Water? {
  water_in(entries, try tank_after(entries, group))
}

pub spec fn water_at(entries: [Entry], host: Host) -> Water? {
  match host {
    :group(id) => water_of(entries, id)
    :tank(id) => water_in(entries, id)
  }
}

pub spec fn share_water(entries: [Entry], one: GroupId, other: GroupId) -> Bool {
  water_of(entries, one) is not none and water_of(entries, one) == water_of(entries, other)
}

// The turns of the days before this time, and those of its own day up to this one.
pub spec fn turns_by(history: [Entry], time: Time) -> [Entry] {
  turns_before(history, time.day) + turns_on(history, time.day)[..time.turn]
}

// The same, without the line that began this turn.
pub spec fn turns_until(history: [Entry], time: Time) -> [Entry] {
  turns_before(history, time.day) + turns_on(history, time.day)[..max(time.turn - 1, 0)]
}

// The water that's logged as disinfected by the line which began this turn.
pub spec fn disinfected_at(history: [Entry], time: Time) -> Water? {
  if turns_on(history, time.day).get(time.turn - 1)?.event is some(:disinfected(water)) {
    water
  } else {
    none
  }
}

pub spec fn has_no_animals(entries: [Entry], water: Water) -> Bool {
  every group: GroupId { water_of(entries, group) != water }
}

// All of the tank's water was disinfected at this time, while no animals were on it.
pub spec fn is_cleaned_at(history: [Entry], tank: TankId, time: Time) -> Bool {
  disinfected_at(history, time) is some(water)
    and is_a_turn(history, time)
    and water_in(turns_by(history, time), tank) == water
    and has_no_animals(turns_by(history, time), water)
}

// A net counts for its whole day, so what it brings at a disinfection's own turn comes after it.
pub spec fn is_cleaned_between(history: [Entry], tank: TankId, since: Time, until: Time) -> Bool {
  any time: Time {
    (since.day, since.turn) < (time.day, time.turn)
      and (time.day, time.turn) <= (until.day, until.turn)
      and is_cleaned_at(history, tank, time)
  }
}

// The group was in a tank when the day began, and hasn't left the room since.
pub spec fn has_stayed(history: [Entry], time: Time, group: GroupId) -> Bool {
  tank_after(turns_before(history, time.day), group) is not none
    and not has_left(turns_on(history, time.day)[..time.turn], group)
}

pub spec fn has_entered(history: [Entry], time: Time, group: GroupId) -> Bool {
  is_a_turn(history, time)
    and tank_after(turns_by(history, time), group) is not none
    and not has_stayed(history, time, group)
}

spec fn are_old_company(history: [Entry], time: Time, one: GroupId, other: GroupId) -> Bool {
  share_water(turns_before(history, time.day), one, other)
    and has_stayed(history, time, one)
    and has_stayed(history, time, other)
}

// By the logbook, the two hosts had this water in common at that time, or this net went from the
// first one's water to the second's, which was other water, on that day.
pub spec fn is_contact(history: [Entry], contact: Contact) -> Bool {
  Contact { time, from, to, via } = contact
  if from == to or not is_a_turn(history, time) { return false }
  entries = turns_by(history, time)
  (source, target) = (water_at(entries, from), water_at(entries, to))
  match via {
    :new_water(water) => source == water
      and target == water
      and (from, to) is (:group(one), :group(other))
      and not are_old_company(history, time, one, other)
    :same_water(water) => source == water
      and target == water
      and (from, to) is (:group(one), :group(other))
      and are_old_company(history, time, one, other)
    :stay(water) => source == water and target == water and from is :group(_) and to is :tank(_)
    :meeting(water) => source == water
      and target == water
      and (from is :tank(_) or to is :tank(_))
      and water_at(turns_until(history, time), from) != water_at(turns_until(history, time), to)
    :net(net) => is_netted(history, time.day, net)
      and source == water_in(entries, net.from)
      and target == water_in(entries, net.to)
      and source != target
      and (from is :group(_) or from == :tank(net.from))
  }
}
