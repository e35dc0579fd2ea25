// Replays the logbook, to find who was in which water at each time.
import ./illness { Spell }
import ./logbook { Day, Entry, Event, GroupId, Loop, TankId }

// A day opens at turn 0, and each move or change of plumbing on that day begins another turn. So a
// group that's carried from one tank to another can't take anything back to the tank that it left.
pub data Time { day: Day, turn: Size }

pub fn Time.is_no_later_than(self, other: Time) -> Bool {
  @day < other.day or (@day == other.day and @turn <= other.turn)
}

pub type Water = in_tank(TankId) | on_loop(Loop)

// The groups that are in the room's tanks, and the tanks that are on loops.
pub data Layout { tanks: Map<GroupId, TankId> = Map(), loops: Map<TankId, Loop> = Map() }

pub fn Layout.water_in(self, tank: TankId) -> Water {
  if @loops.get(tank) is some(shared) { :on_loop(shared) } else { :in_tank(tank) }
}

pub fn Layout.water_of(self, group: GroupId) -> Water? { @water_in(try @tanks.get(group)) }

pub fn Layout.share_water(self, one: GroupId, other: GroupId) -> Bool {
  @water_of(one) is not none and @water_of(one) == @water_of(other)
}

// Returns false for an event that doesn't rearrange the room.
fn Layout.apply(edit self, event: Event) -> ignorable Bool {
  match event {
    :moved(group, tank) => @tanks[group] = tank
    :cleared(group) | :gone(group) => @tanks.retain((other, _) => other != group)
    :plumbed(tank, some(shared)) => @loops[tank] = shared
    :plumbed(tank, none) => @loops.retain((other, _) => other != tank)
    :net(_, _) | :fell_sick(_) | :recovered(_) => return false
  }

  true
}

pub fn layout_after(history: [Entry]) -> Layout {
  var layout = Layout {}
  for entry in history { layout.apply(entry.event) }
  layout
}

// The room as a day ended.
pub fn layout_on(entries: [Entry], day: Day) -> Layout {
  layout_after(logbook.history(entries, day))
}

pub data Net { from: TankId, to: TankId }

// The room during one turn. `opening` is the room as that day began, without the groups that have
// left it since, so that one which comes straight back is a newcomer. Nobody writes down the hour
// when they borrow a net, so a day's nets are in every one of its scenes.
pub data Scene { time: Time, layout: Layout, opening: Layout, nets: List<Net> }

// The scenes up to the end of today, in order. A day with no entries on which nobody was sick has
// none, since no clock can restart on it.
pub fn replay(history: [Entry], spells: [Spell], today: Day) -> List<Scene> {
  var scenes = List<Scene>(), layout = Layout {}
  first = history.first() else return scenes
  for day in first.day..=today {
    start = history.partition_point(entry => entry.day < day)
    end = history.partition_point(entry => entry.day <= day)
    if start < end or spells.any(spell => spell.covers(day)) {
      scenes.append(play_day(edit layout, day, history[start..end]))
    }
  }

  scenes
}

fn play_day(edit layout: Layout, day: Day, entries: [Entry]) -> List<Scene> {
  var opening = copy layout
  nets = entries.filter_map(entry => net_in(entry.event))
  var scenes: List<Scene> = [Scene { time: Time { day, turn: 0 }, layout, opening, nets }]
  for entry in entries {
    if entry.event is :cleared(_) | :gone(_) { opening.apply(entry.event) }
    if layout.apply(entry.event) {
      scenes.push(Scene { time: Time { day, turn: scenes.size }, layout, opening, nets })
    }
  }

  scenes
}

fn net_in(event: Event) -> Net? {
  if event is :net(from, to) { Net { from, to } } else { none }
}
