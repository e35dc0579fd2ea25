// Replays the logbook, to find who was in which water at each time.
import ./facts
import ./illness { Spell }
import ./logbook { Day, Entry, Event, GroupId, Loop, TankId, Water }

// A day opens at turn 0, and each move, change of plumbing or disinfection on that day begins
// another turn. So a group that's carried from one tank to another can't take anything back to the
// tank that it left.
pub data Time { day: Day, turn: Size }

pub fn Time.is_no_later_than(self, other: Time) -> Bool {
  @day < other.day or (@day == other.day and @turn <= other.turn)
}

pub fn Time.end_of(day: Day) -> Time { Time { day, turn: 1 << 56 } }

// What an illness can be in: a group's animals, or the water in one tank.
pub type Host = group(GroupId) | tank(TankId)

pub fn Host.group_id(self) -> GroupId? {
  if self is :group(id) { id } else { none }
}

// The groups that are in the room's tanks, and the tanks that are on loops.
pub data Layout { tanks: Map<GroupId, TankId> = Map(), loops: Map<TankId, Loop> = Map() }

pub fn Layout.water_in(self, tank: TankId) -> Water {
  if @loops.get(tank) is some(shared) { :on_loop(shared) } else { :in_tank(tank) }
}

pub fn Layout.water_of(self, group: GroupId) -> Water? { @water_in(try @tanks.get(group)) }

pub fn Layout.water_at(self, host: Host) -> Water? {
  match host {
    :group(id) => @water_of(id)
    :tank(id) => @water_in(id)
  }
}

pub fn Layout.share_water(self, one: GroupId, other: GroupId) -> Bool {
  @water_of(one) is not none and @water_of(one) == @water_of(other)
}

// A tank that's on a loop has no water of its own, so this is empty for it.
pub fn Layout.tanks_on(self, water: Water) -> List<TankId> {
  claim every tank: TankId { result.has(tank) == (@water_in(tank) == water) }

  match water {
    :in_tank(tank) => if @loops.has(tank) { [] } else { [tank] }
    :on_loop(shared) => @loops.keys().filter(tank => @loops.get(tank) == shared)
  }
}

pub fn Layout.has_animals(self, water: Water) -> Bool {
  claim result == any group: GroupId { @water_of(group) == water }

  @tanks.keys().any(group => @water_of(group) == water)
}

// Every group and every tank is where these lines last put it.
pub spec fn Layout.follows(self, entries: [Entry]) -> Bool {
  (every group: GroupId { @tanks.get(group) == facts.tank_after(entries, group) })
    and every tank: TankId { @loops.get(tank) == facts.loop_after(entries, tank) }
}

// Returns false for an event that doesn't begin a turn.
fn Layout.apply(edit self, event: Event) -> ignorable Bool {
  match event {
    :moved(group, tank) => @tanks[group] = tank
    :cleared(group) | :gone(group) => @tanks.retain((other, _) => other != group)
    :plumbed(tank, some(shared)) => @loops[tank] = shared
    :plumbed(tank, none) => @loops.retain((other, _) => other != tank)
    :disinfected(_) => {}
    :net(_, _) | :fell_sick(_) | :recovered(_) => return false
  }

  true
}

pub fn layout_after(history: [Entry]) -> Layout {
  claim result.follows(history)

  var layout = Layout {}
  for at, entry in history {
    invariant layout.follows(history[..at])

    layout.apply(entry.event)
  }

  layout
}

// The room as a day ended.
pub fn layout_on(entries: [Entry], day: Day) -> Layout {
  layout_after(logbook.history(entries, day))
}

pub data Net { from: TankId, to: TankId }

// The room during one turn. `before` is the room until the line that began it. `opening` is the
// room as that day began, without the groups that have left it since, so that one which comes
// straight back is a newcomer. Nobody writes down the hour when they borrow a net, so a day's nets
// are in every one of its scenes.
pub data Scene {
  time: Time,
  layout: Layout,
  before: Layout,
  opening: Layout,
  nets: List<Net>,
  disinfected: Water?,  // What the line that began this turn says, whether or not it counts.
}

// The scene has the room and the nets just as the logbook has them at its time.
pub spec fn Scene.is_true_to(self, history: [Entry]) -> Bool {
  if not facts.is_a_turn(history, @time) { return false }
  earlier = facts.turns_before(history, @time.day)
  so_far = facts.turns_on(history, @time.day)[..@time.turn]
  @layout.follows(earlier + so_far)
    and @before.follows(facts.turns_until(history, @time))
    and @disinfected == facts.disinfected_at(history, @time)
    and is_opening(@opening, earlier, so_far)
    and every net: Net { @nets.has(net) == facts.is_netted(history, @time.day, net) }
}

// A disinfection that counted, once for each tank that it made clean.
pub data CountedDisinfection { tank: TankId, time: Time }

pub spec fn Scene.cleans(self, tank: TankId) -> Bool {
  @disinfected == @layout.water_in(tank) and not @layout.has_animals(@layout.water_in(tank))
}

pub fn Scene.counted_disinfections(self) -> List<CountedDisinfection> {
  claim every it: CountedDisinfection { result.has(it) == (it.time == @time and @cleans(it.tank)) }

  water = @disinfected else return []
  if @layout.has_animals(water) { return [] }
  @layout.tanks_on(water).map(tank => CountedDisinfection { tank, time: @time })
}

spec fn is_opening(opening: Layout, earlier: [Entry], so_far: [Entry]) -> Bool {
  (every tank: TankId { opening.loops.get(tank) == facts.loop_after(earlier, tank) })
    and every group: GroupId {
      opening.tanks.get(group)
        == if facts.has_left(so_far, group) { none } else { facts.tank_after(earlier, group) }
    }
}

// The scenes up to the end of today, in order. A day with no entries on which nobody was sick has
// none, since no clock or count can restart on it.
pub fn replay(history: [Entry], spells: [Spell], today: Day) -> List<Scene> {
  proved require facts.is_in_order(history) and illness.are_spells_of(spells, history)
  claim every scene in result {
    scene.is_true_to(history) and scene.time.day <= today and is_played(history, scene.time)
  }

  claim every time: Time {
    if time.day <= today and is_played(history, time) {
      any scene in result { scene.time == time }
    }
  }

  var scenes = List<Scene>(), layout = Layout {}
  first = history.first() else return scenes
  for day in first.day..today + 1 {
    invariant layout.follows(facts.turns_before(history, day))

    invariant every time: Time {
      if time.day < day and is_played(history, time) {
        any scene in scenes { scene.time == time }
      }
    }

    start = history.partition_point(entry => entry.day < day)
    end = history.partition_point(entry => entry.day <= day)
    proof one_day_of(history, day, start, end)
    if start < end or spells.any(spell => spell.covers(day)) {
      prove if start < end { history[start].day == day }
      prove every spell in spells {
        if spell.covers(day) { facts.is_sick_on(history, spell.group, day) }
      }

      played = play_day(edit layout, day, history[start..end], proof_only(history))
      prove every time: Time {
        if time.day == day and facts.is_a_turn(history, time) { played[time.turn].time == time }
      }

      scenes.append(played)
    } else {
      prove not facts.is_eventful(history, day)
    }
  }

  scenes
}

// The times that have a scene.
pub spec fn is_played(history: [Entry], time: Time) -> Bool {
  facts.is_a_turn(history, time) and facts.is_eventful(history, time.day)
}

// The lines of one day lie together in a history.
proof fn one_day_of(history: [Entry], day: Day, start: Int, end: Int) {
  require 0 <= start <= end <= history.size
  require every at in 0..history.size {
    (at < start) == (history[at].day < day) and (at < end) == (history[at].day <= day)
  }

  claim history.filter(entry => entry.day == day) == history[start..end]
  claim facts.turns_before(history, day + 1)
    == facts.turns_before(history, day) + facts.turns_on(history, day)
}

// `entries` are the lines of this day. The whole history is only here for the claims.
fn play_day(
  edit layout: Layout,
  day: Day,
  entries: [Entry],
  history: ProofOnly<List<Entry>>,
) -> List<Scene> {
  proved require entries == history.filter(entry => entry.day == day)
  proved require layout.follows(facts.turns_before(history, day))
  claim layout.follows(facts.turns_before(history, day) + facts.turns_on(history, day))
  claim result.size == facts.turns_on(history, day).size + 1
  claim every turn, scene in result {
    scene.time.day == day and scene.time.turn == turn and scene.is_true_to(history)
  }

  var opening = copy layout
  nets = entries.filter_map(entry => net_in(entry.event))
  prove every net: Net { nets.has(net) == facts.is_netted(history, day, net) }
  var scenes: List<Scene> = [
    Scene { time: Time { day, turn: 0 }, layout, before: layout, opening, nets, disinfected: none },
  ]
  spec earlier = facts.turns_before(history, day)
  for at, entry in entries {
    invariant scenes.size == entries[..at].filter(it => facts.begins_a_turn(it)).size + 1
    invariant layout.follows(earlier + entries[..at].filter(it => facts.begins_a_turn(it)))
    invariant is_opening(opening, earlier, entries[..at].filter(it => facts.begins_a_turn(it)))
    invariant every turn, scene in scenes {
      scene.time.day == day and scene.time.turn == turn and scene.is_true_to(history)
    }

    if entry.event is :cleared(_) | :gone(_) { opening.apply(entry.event) }
    before = copy layout
    if layout.apply(entry.event) {
      prove facts.turns_on(history, day)[..scenes.size]
          == entries[..at + 1].filter(it => facts.begins_a_turn(it)) by {
        filter_join(entries[..at + 1], entries[at + 1..], it => facts.begins_a_turn(it))
      }

      time = Time { day, turn: scenes.size }
      disinfected = if entry.event is :disinfected(water) { some(water) } else { none }
      scenes.push(Scene { time, layout, before, opening, nets, disinfected })
    }
  }

  scenes
}

fn net_in(event: Event) -> Net? {
  if event is :net(from, to) { Net { from, to } } else { none }
}
