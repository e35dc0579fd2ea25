// Compares the board with a slow model, which lives through every day in order and keeps a clock
// for each group. It shares no code with the rules, and has no contacts or exposures.
import random
import ./board { Board, Standing, Status }
import ./helpers { day, room_with }
import ./logbook { Entry, Event, GroupId, Loop, TankId }
import ./room { Details, Room }

pub const last_day = 12
const longest_quarantine = 7

// With so few of each, random steps often meet.
pub type Index = Int where 0 <= it < 4
pub type When = Int where 0 <= it <= last_day
type Length = Int where 1 <= it <= longest_quarantine

pub type Step =
  | move(group: Index, tank: Index)
  | clear(group: Index)
  | lose(group: Index)
  | plumb(tank: Index, to: Bool?)
  | lend(from: Index, to: Index)
  | sicken(group: Index)
  | recover(group: Index)

// A room's past. Each group has its own `days`, and in a stocked room each goes into a tank of its
// own on day 0. A mistake is written in among the steps and struck out, so the model never sees it.
pub data Story {
  days: [Length; 4],
  is_stocked: Bool,
  steps: List<(When, Step)>,
  mistakes: List<(u8, When, Step)>,
}

fn Story.log(self) -> List<(When, Step)> {
  stock = if @is_stocked { List.filled_by(4, i => (When(0), Step.move(i, i))) } else { [] }
  stock + @steps
}

// The same story, with one more step written at the end of its logbook.
pub fn Story.followed_by(self, when: When, step: Step) -> Story {
  Story { ..self, steps: @steps + [(when, step)] }
}

pub fn Story.room(self) -> Room {
  var made = room_with([])
  for index, group in copy made.groups {
    made.set_details(group, Details { ..group.details, days: @days[index] }) catch _ {
      panic("nothing else edits this room")
    }
  }

  var lines = @log().map(((when, step)) => (when, step, false))
  for _, (place, when, step) in @mistakes {
    lines.insert(Int(place) % (lines.size + 1), (when, step, true))
  }

  for _, (when, step, _) in lines { made.write(Entry { day: day(when), event: event_for(step) }) }
  for position, (_, _, is_mistake) in lines { made.set_struck(position, is_mistake) }
  made
}

pub fn event_for(step: Step) -> Event {
  match step {
    :move(group, tank) => :moved(GroupId(group + 1), TankId(tank + 5))
    :clear(group) => :cleared(GroupId(group + 1))
    :lose(group) => :gone(GroupId(group + 1))
    :plumb(tank, to) =>
      :plumbed(TankId(tank + 5), to.map(is_a => if is_a { Loop.a } else { Loop.b }))
    :lend(from, to) => :net(TankId(from + 5), TankId(to + 5))
    :sicken(group) => :fell_sick(GroupId(group + 1))
    :recover(group) => :recovered(GroupId(group + 1))
  }
}

data Animals {
  days: Int,
  tank: Index? = none,
  clock: Int? = none,
  infected: Int? = none,
  is_sick: Bool = false,
  has_had_a_tank: Bool = false,
  cleared: Int? = none,
  gone: Int? = none,
}

// A tank's water is its own index, or else 10 or 11 for a loop.
data World { groups: List<Animals>, waters: List<Int> }

fn World.water(self, group: Int) -> Int? { @waters[try @groups[group].tank] }

fn World.together(self, a: Int, b: Int) -> Bool { @water(a) is some(water) and @water(b) == water }

fn World.take_step(edit self, step: Step, today: Int) {
  match step {
    :move(group, tank) => @groups[group] = Animals {
      ..@groups[group],
      tank,
      has_had_a_tank: true,
      cleared: none,
      gone: none,
    }
    :clear(group) => if @groups[group].has_had_a_tank and @groups[group].cleared is none {
      @groups[group] = Animals { ..@groups[group], tank: none, cleared: today }
    }
    :lose(group) => @groups[group] = Animals { ..@groups[group], tank: none, gone: today }
    :plumb(tank, to) => @waters[tank] = if to is some(is_a) {
      if is_a { 10 } else { 11 }
    } else {
      tank
    }
    :lend(_, _) => {}
    :sicken(group) => @groups[group].is_sick = true
    :recover(group) => @groups[group].is_sick = false
  }
}

fn World.spread(edit self, morning: World, steps: [Step], today: Int) {
  for _ in 0..4 {
    for a in 0..4 {
      if @groups[a].tank is not none and morning.groups[a].tank is none { @groups[a].clock = today }
      for b in 0..4 {
        if a == b { continue }
        is_new = @together(a, b) and not morning.together(a, b)
        is_netted = steps.any(
          step => step is :lend(from, to)
            and @water(a) == @waters[from]
            and @water(b) == @waters[to]
            and @waters[from] != @waters[to]
        )
        is_carrier = @groups[a].infected is some(when) and today - when < @groups[a].days
        if is_new or (@together(a, b) and @groups[a].clock == today) { @groups[b].clock = today }
        if (is_carrier and (is_new or is_netted))
            or (@together(a, b) and @groups[a].infected == today) {
          @groups[b] = Animals { ..@groups[b], clock: today, infected: today }
        }
      }
    }
  }
}

fn World.live_through(edit self, steps: [Step], today: Int) {
  var morning = copy self
  for index, edit group in @groups {
    if group.is_sick or steps.any(step => step is :sicken(who) and who == index) {
      (group.clock, group.infected) = (today, today)
    }
  }

  @spread(morning, steps, today)
  for step in steps {
    @take_step(step, today)

    // Whoever is outside the room will be a newcomer, even later today.
    for index, group in @groups {
      if group.tank is none { morning.groups[index].tank = none }
    }

    @spread(morning, steps, today)
  }

  for step in steps {
    if step is :lose(group) { @groups[group].is_sick = false }
  }
}

fn standing_of(group: Animals) -> Standing {
  if group.tank is some(tank) { return :observed(TankId(tank + 5)) }
  if group.gone is some(on) { return :gone(day(on)) }
  on = group.cleared else return :waiting
  if group.clock is some(start) and on - start >= group.days {
    :cleared(day(on))
  } else {
    :recalled(day(on))
  }
}

// What the board should say about a group.
pub data Outlook {
  standing: Standing,
  start: Int?,
  ready: Int?,
  last_illness: Int?,
  is_sick: Bool,
  is_held: Bool,
  has_left_a_risk: Bool,
}

pub fn outlook_of(status: Status) -> Outlook {
  Outlook {
    standing: status.standing,
    start: status.start.map(it => Int(it)),
    ready: status.ready_day(),
    last_illness: status.last_illness.map(it => Int(it)),
    is_sick: status.is_sick,
    is_held: status.is_held,
    has_left_a_risk: status.has_left_a_risk,
  }
}

// The model's answer for each group, at the end of a day.
pub fn Story.outlooks(self, today: Int) -> List<Outlook> {
  var world = World { groups: @days.map(days => Animals { days }), waters: [0, 1, 2, 3] }
  for when in 0..=today {
    world.live_through(@log().filter(it => it.0 == when).map(it => it.1), when)
  }

  List.filled_by(4, index => {
    group = world.groups[index]
    standing = standing_of(group)
    Outlook {
      standing,
      start: group.clock.map(start => Int(day(start))),
      ready: if standing is :recalled(_) {
        none
      } else {
        group.clock.map(start => Int(day(start + group.days)))
      },
      last_illness: group.infected.map(when => Int(day(when))),
      is_sick: group.is_sick,
      is_held: [0, 1, 2, 3].any(
        other => other != index and world.groups[other].is_sick and world.together(other, index)
      ),
      has_left_a_risk: standing is :gone(_)
        and standing_of(Animals { ..group, gone: none }) is :recalled(_),
    }
  })
}

// Drawn lists are short, and illness needs many steps to get down a chain. This story has a few
// dozen, most of them moves and nets, and its illnesses are brief, so that they leave carriers.
pub fn long_story(seed: u64) -> Story {
  var dice = random.new(seed), steps = List<(When, Step)>()
  span = 1 + dice.below(last_day)
  for _ in 0..10 + dice.below(25) {
    (when, one, other) = (dice.below(span + 1), dice.below(4), dice.below(4))
    step: Step = match dice.below(16) {
      0..=4 => :move(one, other)
      5..=9 => :lend(one, other)
      10 | 11 => :plumb(one, [none, none, some(true), some(false)][other])
      12 | 13 => :clear(one)
      14 => if other == 0 { :lose(one) } else { :recover(one) }
      else => :sicken(one)
    }

    steps.push((when, step))
    if step is :sicken(_) and other > 0 {
      steps.push((min(when + other - 1, last_day), :recover(one)))
    }
  }

  var story = Story { days: [1; 4], is_stocked: true, steps: [], mistakes: [] }
  for edit days in story.days { days = 1 + dice.below(longest_quarantine) }
  for _, (when, step) in steps {
    if dice.below(8) == 0 {
      story.mistakes.push((u8(dice.below(256)), when, step))
    } else {
      story.steps.push((when, step))
    }
  }

  story
}

fn expect_agreement(story: Story) {
  room = story.room()
  for today in 0..=last_day + longest_quarantine {
    expect Board(room, day(today)).statuses.map(it => outlook_of(it)) == story.outlooks(today)
  }
}

test "the board agrees with the model on every day" (story: Story) { expect_agreement(story) }

test "the board agrees with the model on every day of a long story" (seed: u64) {
  expect_agreement(long_story(seed))
}

test "groups that share water have one clock, however they come and go within a day" (seed: u64) {
  long = long_story(seed)
  busy = Story { ..long, steps: long.steps.map(((when, step)) => (When(when % 2 * 8), step)) }
  healthy = Story { ..busy, steps: busy.steps.filter(it => it.1 is :move(_, _) | :plumb(_, _)) }
  for story in [long, busy, healthy] {
    shown = Board(story.room(), day(8))
    for one in shown.statuses {
      for other in shown.statuses {
        if shown.layout.share_water(one.group.id, other.group.id) {
          expect one.start == other.start
        }
      }
    }

    expect shown.statuses.map(it => outlook_of(it)) == story.outlooks(8)
  }
}
