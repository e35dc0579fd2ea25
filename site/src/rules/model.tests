// Compares the board with a slow model, which lives through every day in order and keeps a clock
// for each group and a count for each water. It shares no code with the rules, and has no contacts
// or exposures.
import random
import ./board { Board, Standing, Status }
import ./helpers { day, room_with }
import ./logbook { Entry, Event, GroupId, Line, Loop, TankId }
import ./room { Details, Room }
import ./water_reasons

pub const last_day = 12
const longest_quarantine = 7

// With so few of each, random steps often meet.
pub type Index = Int where 0 <= it < 4
pub type When = Int where 0 <= it <= last_day
type Length = Int where 1 <= it <= longest_quarantine

pub type Step =
  | move(group: Index, tank: Index)
  | clear(group: Index)
  | lose(group: Index)
  | plumb(tank: Index, to: Bool?)
  | lend(from: Index, to: Index)
  | sicken(group: Index)
  | recover(group: Index)
  // It's of the loop if one is given, and else of the tank.
  | disinfect(tank: Index, supply: Bool?)

// A room's past. Each group has its own `days`, and in a stocked room each goes into a tank of its
// own on day 0. A mistake is written in among the steps and struck out, so the model never sees it.
pub data Story {
  days: [Length; 4],
  suspect_days: Length,
  is_stocked: Bool,
  steps: List<(When, Step)>,
  mistakes: List<(u8, When, Step)>,
}

fn Story.log(self) -> List<(When, Step)> {
  stock = if @is_stocked { List.filled_by(4, i => (When(0), Step.move(i, i))) } else { [] }
  stock + @steps
}

// The same story, with one more step written at the end of its logbook.
pub fn Story.followed_by(self, when: When, step: Step) -> Story {
  Story { ..self, steps: @steps + [(when, step)] }
}

pub fn Story.room(self) -> Room {
  var made = room_with([])
  for index, group in copy made.groups {
    made.set_details(group, Details { ..group.details, days: @days[index] }) catch _ {
      panic("nothing else edits this room")
    }
  }

  made.set_suspect_days(made.suspect_days, @suspect_days) catch _ {
    panic("nothing else edits this room")
  }

  var lines = @log().map(((when, step)) => (when, step, false))
  for _, (place, when, step) in @mistakes {
    lines.insert(Int(place) % (lines.size + 1), (when, step, true))
  }

  for _, (when, step, _) in lines { made.write(Entry { day: day(when), event: event_for(step) }) }
  for position, (_, _, is_mistake) in lines { made.set_struck(position, is_mistake) }
  made
}

pub fn event_for(step: Step) -> Event {
  match step {
    :move(group, tank) => :moved(GroupId(group + 1), TankId(tank + 5))
    :clear(group) => :cleared(GroupId(group + 1))
    :lose(group) => :gone(GroupId(group + 1))
    :plumb(tank, to) =>
      :plumbed(TankId(tank + 5), to.map(is_a => if is_a { Loop.a } else { Loop.b }))
    :lend(from, to) => :net(TankId(from + 5), TankId(to + 5))
    :sicken(group) => :fell_sick(GroupId(group + 1))
    :recover(group) => :recovered(GroupId(group + 1))
    :disinfect(tank, none) => :disinfected(:in_tank(TankId(tank + 5)))
    :disinfect(_, some(is_a)) => :disinfected(:on_loop(if is_a { Loop.a } else { Loop.b }))
  }
}

data Animals {
  days: Int,
  tank: Index? = none,
  clock: Int? = none,
  infected: Int? = none,
  is_sick: Bool = false,
  has_had_a_tank: Bool = false,
  cleared: Int? = none,
  gone: Int? = none,
}

// A tank's water is its own index, or else 10 or 11 for a loop. `counts` has each water's day 0,
// and `voids` says of each disinfection so far whether it didn't count.
data World {
  groups: List<Animals>,
  waters: List<Int>,
  counts: List<Int?>,
  suspect_days: Int,
  voids: List<Bool> = [],
}

fn World.water(self, group: Int) -> Int? { @waters[try @groups[group].tank] }

fn World.together(self, a: Int, b: Int) -> Bool { @water(a) is some(water) and @water(b) == water }

fn World.is_carrier(self, group: Int, today: Int) -> Bool {
  @groups[group].infected is some(when) and today - when < @groups[group].days
}

fn World.groups_on(self, water: Int) -> List<Int> { [0, 1, 2, 3].filter(it => @water(it) == water) }

fn World.is_suspect(self, water: Int, today: Int) -> Bool {
  @counts[water] is some(start) and today - start < @suspect_days
}

fn World.expose(edit self, groups: [Int], today: Int) {
  for it in groups {
    @groups[it] = Animals { ..@groups[it], clock: today, infected: today }
  }
}

fn World.move(edit self, group: Int, tank: Index, today: Int) {
  water = @waters[tank]
  if @water(group) != water {
    if @is_suspect(water, today) { @expose([group], today) }
    if @is_carrier(group, today) { @counts[water] = today }
  }

  @groups[group] = Animals {
    ..@groups[group],
    tank,
    has_had_a_tank: true,
    cleared: none,
    gone: none,
  }
}

fn World.plumb(edit self, tank: Index, to: Int, today: Int) {
  from = @waters[tank]
  if from == to { return }
  if @waters.has(to) {
    (in_tank, on_loop) = ([0, 1, 2, 3].filter(it => @groups[it].tank == tank), @groups_on(to))
    (is_tank_suspect, is_loop_suspect) = (@is_suspect(from, today), @is_suspect(to, today))
    if is_tank_suspect { @expose(on_loop, today) }
    if is_loop_suspect { @expose(in_tank, today) }
    has_carrier = (in_tank + on_loop).any(it => @is_carrier(it, today))
    if is_tank_suspect or is_loop_suspect or has_carrier { @counts[to] = today }
  } else {
    @counts[to] = @counts[from]
  }

  @waters[tank] = to
}

fn World.lend(edit self, from: Int, to: Int, today: Int) {
  if from == to { return }
  if @is_suspect(from, today) or @groups_on(from).any(it => @is_carrier(it, today)) {
    @counts[to] = today
    @expose(@groups_on(to), today)
  }
}

fn World.take_step(edit self, step: Step, today: Int) {
  match step {
    :move(group, tank) => @move(group, tank, today)
    :clear(group) => if @groups[group].has_had_a_tank and @groups[group].cleared is none {
      @groups[group] = Animals { ..@groups[group], tank: none, cleared: today }
    }
    :lose(group) => @groups[group] = Animals { ..@groups[group], tank: none, gone: today }
    :plumb(tank, to) => @plumb(tank, water_for(tank, to), today)
    :disinfect(tank, supply) => {
      water = water_for(tank, supply)
      is_void = not @groups_on(water).is_empty() or (supply is none and @waters[tank] != water)
      @voids.push(is_void)
      if not is_void { @counts[water] = none }
    }
    :lend(_, _) => {}
    :sicken(group) => @groups[group].is_sick = true
    :recover(group) => @groups[group].is_sick = false
  }
}

fn water_for(tank: Index, loop_is_a: Bool?) -> Int {
  is_a = loop_is_a else return tank
  if is_a { 10 } else { 11 }
}

fn World.spread(edit self, morning: World, steps: [Step], today: Int) {
  loop {
    before = copy self
    for step in steps {
      if step is :lend(from, to) { @lend(@waters[from], @waters[to], today) }
    }

    for a in 0..4 {
      if @groups[a].infected == today and @water(a) is some(water) { @counts[water] = today }
      if @groups[a].tank is not none and morning.groups[a].tank is none { @groups[a].clock = today }
      for b in 0..4 {
        if a == b { continue }
        is_new = @together(a, b) and not morning.together(a, b)
        if is_new or (@together(a, b) and @groups[a].clock == today) { @groups[b].clock = today }
        if (is_new and @is_carrier(a, today))
            or (@together(a, b) and @groups[a].infected == today) {
          @expose([b], today)
        }
      }
    }

    if self == before { return }
  }
}

fn World.live_through(edit self, steps: [Step], today: Int) {
  var morning = copy self
  for index, edit group in @groups {
    if group.is_sick or steps.any(step => step is :sicken(who) and who == index) {
      (group.clock, group.infected) = (today, today)
    }
  }

  @spread(morning, steps, today)
  for step in steps {
    @take_step(step, today)

    // Whoever is outside the room will be a newcomer, even later today.
    for index, group in @groups {
      if group.tank is none { morning.groups[index].tank = none }
    }

    @spread(morning, steps, today)
  }

  for step in steps {
    if step is :lose(group) { @groups[group].is_sick = false }
  }
}

fn standing_of(group: Animals) -> Standing {
  if group.tank is some(tank) { return :observed(TankId(tank + 5)) }
  if group.gone is some(on) { return :gone(day(on)) }
  on = group.cleared else return :waiting
  if group.clock is some(start) and on - start >= group.days {
    :cleared(day(on))
  } else {
    :recalled(day(on))
  }
}

// What the board should say about a group.
pub data Outlook {
  standing: Standing,
  start: Int?,
  ready: Int?,
  last_illness: Int?,
  is_sick: Bool,
  is_held: Bool,
  has_left_a_risk: Bool,
}

pub fn outlook_of(status: Status) -> Outlook {
  Outlook {
    standing: status.standing,
    start: status.start.map(it => Int(it)),
    ready: status.ready_day(),
    last_illness: status.last_illness.map(it => Int(it)),
    is_sick: status.is_sick,
    is_held: status.is_held,
    has_left_a_risk: status.has_left_a_risk,
  }
}

fn Story.world(self, today: Int) -> World {
  var world = World {
    groups: @days.map(days => Animals { days }),
    waters: [0, 1, 2, 3],
    counts: List.filled(12, none),
    suspect_days: @suspect_days,
  }

  for when in 0..=today {
    world.live_through(@log().filter(it => it.0 == when).map(it => it.1), when)
  }

  world
}

// The model's clean day for each tank that's suspect at the end of a day.
pub fn Story.clean_days(self, today: Int) -> List<Int?> {
  world = @world(today)
  world.waters.map(water => {
    if world.is_suspect(water, today) { day(try world.counts[water]) + @suspect_days } else { none }
  })
}

// Whether a move at the end of this day would bring the group onto suspect water.
pub fn Story.is_suspect_to(self, group: Index, tank: Index, today: Int) -> Bool {
  world = @world(today)
  world.water(group) != world.waters[tank] and world.is_suspect(world.waters[tank], today)
}

// The model's answer for each group, at the end of a day.
pub fn Story.outlooks(self, today: Int) -> List<Outlook> {
  world = @world(today)
  List.filled_by(4, index => {
    group = world.groups[index]
    standing = standing_of(group)
    Outlook {
      standing,
      start: group.clock.map(start => Int(day(start))),
      ready: if standing is :recalled(_) {
        none
      } else {
        group.clock.map(start => Int(day(start + group.days)))
      },
      last_illness: group.infected.map(when => Int(day(when))),
      is_sick: group.is_sick,
      is_held: [0, 1, 2, 3].any(
        other => other != index and world.groups[other].is_sick and world.together(other, index)
      ),
      has_left_a_risk: standing is :gone(_)
        and standing_of(Animals { ..group, gone: none }) is :recalled(_),
    }
  })
}

// Drawn lists are short, and illness needs many steps to get down a chain. This story has a few
// dozen, most of them moves and nets, and its illnesses are brief, so that they leave carriers.
pub fn long_story(seed: u64) -> Story {
  var dice = random.new(seed), steps = List<(When, Step)>()
  span = 1 + dice.below(last_day)
  for _ in 0..10 + dice.below(25) {
    (when, one, other) = (dice.below(span + 1), dice.below(4), dice.below(4))
    step: Step = match dice.below(19) {
      0..=4 => :move(one, other)
      5..=9 => :lend(one, other)
      10 | 11 => :plumb(one, [none, none, some(true), some(false)][other])
      12 | 13 => :clear(one)
      14 => if other == 0 { :lose(one) } else { :recover(one) }
      15..=17 => :disinfect(one, [none, none, some(true), some(false)][other])
      else => :sicken(one)
    }

    steps.push((when, step))
    if step is :sicken(_) and other > 0 {
      steps.push((min(when + other - 1, last_day), :recover(one)))
    }
  }

  var story = Story {
    days: [1; 4],
    suspect_days: 1 + dice.below(longest_quarantine),
    is_stocked: true,
    steps: [],
    mistakes: [],
  }

  for edit days in story.days { days = 1 + dice.below(longest_quarantine) }
  for _, (when, step) in steps {
    if dice.below(8) == 0 {
      story.mistakes.push((u8(dice.below(256)), when, step))
    } else {
      story.steps.push((when, step))
    }
  }

  story
}

fn voids_in(room: Room, shown: Board) -> List<Bool> {
  List
    .filled_by(room.lines.size, at => at)
    .filter(at => {
      Line { entry, is_struck } = room.lines[at]
      not is_struck and entry.day <= shown.today() and entry.event is :disinfected(_)
    })
    .sorted_by(at => room.lines[at].entry.day)
    .map(at => water_reasons.is_void_disinfection(shown.record, room.lines, at))
}

fn expect_agreement(story: Story) {
  room = story.room()
  for today in 0..=last_day + longest_quarantine {
    shown = Board(room, day(today))
    expect shown.statuses.map(it => outlook_of(it)) == story.outlooks(today)
    expect room.tanks.map(tank => shown.clean_day(tank.id)) == story.clean_days(today)
    expect voids_in(room, shown) == story.world(today).voids
  }
}

test "the board agrees with the model on every day" (story: Story) { expect_agreement(story) }

test "the board agrees with the model on every day of a long story" (seed: u64) {
  expect_agreement(long_story(seed))
}

test "groups that share water have one clock, however they come and go within a day" (seed: u64) {
  long = long_story(seed)
  busy = Story { ..long, steps: long.steps.map(((when, step)) => (When(when % 2 * 8), step)) }
  healthy = Story { ..busy, steps: busy.steps.filter(it => it.1 is :move(_, _) | :plumb(_, _)) }
  for story in [long, busy, healthy] {
    shown = Board(story.room(), day(8))
    for one in shown.statuses {
      for other in shown.statuses {
        if shown.layout.share_water(one.group.id, other.group.id) {
          expect one.start == other.start
        }
      }
    }

    expect shown.statuses.map(it => outlook_of(it)) == story.outlooks(8)
    expect story.room().tanks.map(tank => shown.clean_day(tank.id)) == story.clean_days(8)
  }
}

// With at most two groups in the tanks, water is often empty, so that disinfections count and
// suspect water has to carry an illness by itself. Each step is on one of a few days.
fn sparse_story(seed: u64) -> Story {
  long = long_story(seed)
  steps = long.steps
    .filter(it => not (it.1 is :move(group, _) and group > 1))
    .map(((when, step)) => (When(when / 3 * 3), step))
  opening: List<(When, Step)> = [(0, :move(2, 0)), (0, :sicken(2)), (0, :lose(2))]
  Story { ..long, is_stocked: false, steps: opening + steps }
}

test "the board agrees with the model in a room that's mostly empty" (seed: u64) {
  expect_agreement(sparse_story(seed))
}

// This compares each day's board with the next, which no claim does, and doesn't use the model.
test "from one day to the next, a tank only turns clean on its day or by a disinfection" (
  seed: u64,
) {
  for story in [long_story(seed), sparse_story(seed)] {
    room = story.room()
    for today in 1..=last_day + longest_quarantine {
      (eve, shown) = (Board(room, day(today - 1)), Board(room, day(today)))
      for tank in room.tanks {
        promised = eve.clean_day(tank.id) else continue
        was_disinfected = shown.record.scenes.any(scene => {
          water = scene.layout.water_in(tank.id)
          scene.time.day == day(today)
            and scene.disinfected == water
            and room.groups.all(group => scene.layout.water_of(group.id) != water)
        })

        expect was_disinfected or (shown.clean_day(tank.id) else day(today)) >= promised
      }
    }
  }
}
