// Compares the board with a slow model, which lives through every day in order and keeps a clock
// for each group. It shares no code with the rules, and has no contacts or exposures.
import ./board { Board, Standing }
import ./helpers { day, room_with }
import ./logbook { Event, GroupId, Loop, TankId }

const days = 4
const last_day = 12

// With so few of each, random steps often meet.
type Index = Int where 0 <= it < 4
type When = Int where 0 <= it <= last_day

type Step =
  | move(group: Index, tank: Index)
  | clear(group: Index)
  | lose(group: Index)
  | plumb(tank: Index, to: Bool?)
  | lend(from: Index, to: Index)
  | sicken(group: Index)
  | recover(group: Index)

fn event_for(step: Step) -> Event {
  match step {
    :move(group, tank) => :moved(GroupId(group + 1), TankId(tank + 5))
    :clear(group) => :cleared(GroupId(group + 1))
    :lose(group) => :gone(GroupId(group + 1))
    :plumb(tank, to) =>
      :plumbed(TankId(tank + 5), to.map(is_a => if is_a { Loop.a } else { Loop.b }))
    :lend(from, to) => :net(TankId(from + 5), TankId(to + 5))
    :sicken(group) => :fell_sick(GroupId(group + 1))
    :recover(group) => :recovered(GroupId(group + 1))
  }
}

data Animals {
  tank: Index? = none,
  clock: Int? = none,
  infected: Int? = none,
  is_sick: Bool = false,
  cleared: Int? = none,
  gone: Int? = none,
}

// A tank's water is its own index, or else 10 or 11 for a loop.
data World { groups: List<Animals>, waters: List<Int> }

fn World.water(self, group: Int) -> Int? { @waters[try @groups[group].tank] }

fn World.together(self, a: Int, b: Int) -> Bool { @water(a) is some(water) and @water(b) == water }

fn World.take_step(edit self, step: Step, today: Int) {
  match step {
    :move(group, tank) => @groups[group] = Animals {
      ..@groups[group],
      tank,
      cleared: none,
      gone: none,
    }
    :clear(group) => if @groups[group].tank is not none or @groups[group].cleared is not none {
      @groups[group] = Animals { ..@groups[group], tank: none, cleared: today }
    }
    :lose(group) => @groups[group] = Animals {
      ..@groups[group],
      tank: none,
      cleared: none,
      gone: today,
    }
    :plumb(tank, to) => @waters[tank] = if to is some(is_a) {
      if is_a { 10 } else { 11 }
    } else {
      tank
    }
    :lend(_, _) => {}
    :sicken(group) => @groups[group].is_sick = true
    :recover(group) => @groups[group].is_sick = false
  }
}

fn World.spread(edit self, morning: World, steps: [Step], today: Int) {
  for _ in 0..4 {
    for a in 0..4 {
      if @groups[a].tank is not none and morning.groups[a].tank is none { @groups[a].clock = today }
      for b in 0..4 {
        if a == b { continue }
        is_new = @together(a, b) and not morning.together(a, b)
        is_netted = steps.any(
          step => step is :lend(from, to)
            and @water(a) == @waters[from]
            and @water(b) == @waters[to]
        )
        is_carrier = @groups[a].infected is some(when) and today - when < days
        if is_new { @groups[b].clock = today }
        if (is_carrier and (is_new or is_netted))
            or (@together(a, b) and @groups[a].infected == today) {
          @groups[b] = Animals { ..@groups[b], clock: today, infected: today }
        }
      }
    }
  }
}

fn World.live_through(edit self, steps: [Step], today: Int) {
  morning = copy self
  for index, edit group in @groups {
    if group.is_sick or steps.any(step => step is :sicken(who) and who == index) {
      (group.clock, group.infected) = (today, today)
    }
  }

  @spread(morning, steps, today)
  for step in steps {
    @take_step(step, today)
    @spread(morning, steps, today)
  }

  for step in steps {
    if step is :lose(group) { @groups[group].is_sick = false }
  }
}

fn standing_of(group: Animals) -> Standing {
  if group.tank is some(tank) { return :observed(TankId(tank + 5)) }
  if group.gone is some(on) { return :gone(day(on)) }
  on = group.cleared else return :waiting
  if group.clock is some(start) and on - start >= days {
    :cleared(day(on))
  } else {
    :recalled(day(on))
  }
}

test "the board agrees with the model on every day" (drawn: List<(When, Step)>, is_stocked: Bool) {
  stock = if is_stocked { List.filled_by(4, i => (When(0), Step.move(i, i))) } else { [] }
  log = stock + drawn
  room = room_with(log.map(((when, step)) => (Int(when), event_for(step))), days: days)
  var world = World { groups: List.filled(4, Animals {}), waters: [0, 1, 2, 3] }
  for today in 0..=last_day + days {
    world.live_through(log.filter(it => it.0 == today).map(it => it.1), today)
    for index, status in Board(room, day(today)).statuses {
      expected = world.groups[index]
      expect status.start == expected.clock.map(start => day(start))
      expect status.standing == standing_of(expected)
      expect status.last_illness == expected.infected.map(when => day(when))
      expect status.is_sick == expected.is_sick
      expect status.is_held == [0, 1, 2, 3].any(
        other => other != index and world.groups[other].is_sick and world.together(other, index)
      )
    }
  }
}
