// What a change would do. A preview works out the whole board that the change would give, by the
// same code as the real one, so it can't promise one thing and then do another.
import ./board { Board, Status }
import ./facts
import ./logbook { Day, Entry, GroupId, Line, TankId, Water }
import ./room { Days, Details, Group, Room, Tank }
import ./scenes

// How a group's status would change. `delay` is how many days later it could be cleared.
pub data Effect { before: Status, after: Status, delay: Int }

pub fn Effect.group(self) -> GroupId { @after.group.id }

// Of a group's details, only its days bear on its clock, and only while it has them to serve.
pub fn Effect.is_a_change(self) -> Bool {
  Status { ..@before, group: @after.group } != @after
    or (@after.is_in_quarantine() and @before.group.details.days != @after.group.details.days)
}

pub fn Effect.brings_illness(self) -> Bool {
  (@after.last_illness else 0) > (@before.last_illness else 0)
    or (@after.is_held and not @before.is_held)
}

// A lost group can't be brought back, but the risk that it leaves ranks as a recall.
pub fn Effect.brings_recall(self) -> Bool {
  (@after.standing is :recalled(_) and @before.standing is not :recalled(_)) or @leaves_a_risk()
}

fn Effect.leaves_a_risk(self) -> Bool { @after.has_left_a_risk and not @before.has_left_a_risk }

// Whether the group that a change would recall is there to be brought back.
pub type Recall = living | gone

pub fn Effect.recall(self) -> Recall? {
  if @leaves_a_risk() { return :gone }
  if @brings_recall() { :living } else { none }
}

// A tank whose clean day would change, with the water that it would be on. A tank that's clean has
// no such day.
pub data TankEffect { tank: TankId, water: Water, before: Int?, after: Int? }

// The effect on every group, and on just those tanks that change.
pub data Preview { effects: List<Effect>, tanks: List<TankEffect> }

pub spec fn Preview.is_of(self, room: Room, before: Board, after: Board) -> Bool {
  foretell(@effects, before, after) and list_changes(@tanks, room, before, after)
}

// Each of the room's tanks is listed just if it turns suspect or clean, or its clean day moves.
pub spec fn list_changes(tanks: [TankEffect], room: Room, before: Board, after: Board) -> Bool {
  every it: TankEffect {
    tanks.has(it)
      == (room.tanks.any(tank => tank.id == it.tank)
        and it.water == after.layout.water_in(it.tank)
        and it.before == before.clean_day(it.tank)
        and it.after == after.clean_day(it.tank)
        and it.before != it.after)
  }
}

// The effects have each group as it is on the one board and on the other, and how many more days
// it has to wait from today.
pub spec fn foretell(effects: [Effect], before: Board, after: Board) -> Bool {
  effects.size == before.statuses.size == after.statuses.size and every at, effect in effects {
    effect.before == before.statuses[at]
      and effect.after == after.statuses[at]
      and effect.delay == extra_wait(effect.before, effect.after, after.record.today)
  }
}

pub spec fn extra_wait(before: Status, after: Status, today: Day) -> Int {
  (some(was), some(now)) = (days_left(before, today), days_left(after, today)) else return 0
  if after.standing is :gone(_) { 0 } else { now - was }
}

spec fn days_left(status: Status, today: Day) -> Int? {
  days = status.group.details.days
  if status.standing is :recalled(_) { days } else { max((try status.start) + days - today, 0) }
}

// Days that are already past aren't a delay, so a group that's ready counts as ready today.
fn delay_between(before: Status, after: Status, today: Day) -> Int {
  was = soonest_day(before, today) else return 0
  now = soonest_day(after, today) else return 0
  if after.standing is :gone(_) { 0 } else { max(now, today) - max(was, today) }
}

// A recalled group counts as if it came back today.
fn soonest_day(status: Status, today: Day) -> Int? {
  if status.standing is :recalled(_) {
    today + status.group.details.days
  } else {
    status.ready_day()
  }
}

fn compare(room: Room, before: Board, after: Board) -> Preview {
  claim result.is_of(room, before, after)

  tanks = room.tanks.map(tank => TankEffect {
    tank: tank.id,
    water: after.layout.water_in(tank.id),
    before: before.clean_day(tank.id),
    after: after.clean_day(tank.id),
  })

  Preview {
    effects: compare_groups(before, after),
    tanks: tanks.filter(it => it.before != it.after),
  }
}

// The two boards have the same groups, in the same order.
fn compare_groups(before: Board, after: Board) -> List<Effect> {
  require before.statuses.size == after.statuses.size
  claim foretell(result, before, after)

  List.filled_by(before.statuses.size, at => {
    (was, now) = (before.statuses[at], after.statuses[at])
    Effect { before: was, after: now, delay: delay_between(was, now, after.today()) }
  })
}

// `board` is this room's, and is passed in to save working it out again.
pub fn of_writing(room: Room, board: Board, entry: Entry) -> Preview {
  claim every saved: Room {
    if saved.groups == room.groups
        and saved.suspect_days == room.suspect_days
        and saved.lines == room.lines + [Line { entry }] {
      if Board(saved, board.today()) returns after { result.is_of(room, board, after) }
    }
  }

  var changed = copy room

  // allow(slow-guard): Checking the entry's ids costs far less than the board that follows.
  changed.write(entry)
  compare(room, board, Board(changed, board.today()))
}

pub fn of_striking(room: Room, board: Board, position: Size, is_struck: Bool) -> Preview {
  claim every saved: Room {
    if saved.groups == room.groups
        and saved.suspect_days == room.suspect_days
        and saved.lines
          == room.lines[..position]
            + [Line { ..room.lines[position], is_struck }]
            + room.lines[position + 1..] {
      if Board(saved, board.today()) returns after { result.is_of(room, board, after) }
    }
  }

  var changed = copy room
  changed.set_struck(position, is_struck)
  compare(room, board, Board(changed, board.today()))
}

// This is none if the edit would be refused, because the group is no longer as it was seen.
pub fn of_editing(room: Room, board: Board, seen: Group, details: Details) -> Preview? {
  claim (result is not none) == room.groups.has(seen)
  claim every saved: Room {
    if result is some(shown)
        and saved.lines == room.lines
        and saved.suspect_days == room.suspect_days
        and saved.groups
          == room.groups.map(it => if it == seen { Group { id: seen.id, details } } else { it }) {
      if Board(saved, board.today()) returns after { shown.is_of(room, board, after) }
    }
  }

  var changed = copy room
  changed.set_details(seen, details) catch _ { return none }
  compare(room, board, Board(changed, board.today()))
}

// This is none if the change would be refused, because the number is no longer as it was seen.
pub fn of_suspect_days(room: Room, board: Board, seen: Days, days: Days) -> Preview? {
  claim (result is not none) == (room.suspect_days == seen)
  claim every saved: Room {
    if result is some(shown)
        and saved.lines == room.lines
        and saved.groups == room.groups
        and saved.suspect_days == days {
      if Board(saved, board.today()) returns after { shown.is_of(room, board, after) }
    }
  }

  var changed = copy room
  changed.set_suspect_days(seen, days) catch _ { return none }
  compare(room, board, Board(changed, board.today()))
}

// A tank that a group could go into, with its effect on that group and on the others and the
// tanks that it changes.
pub data Choice {
  tank: Tank,
  own: Effect,
  others: List<Effect>,
  tanks: List<TankEffect>,
  is_suspect: Bool,  // The move would bring the group onto water that's already suspect.
}

// Suspect water exposes even a group whose clock it can't set back, because that group is sick or
// has been exposed since.
pub fn Choice.exposes_mover(self) -> Bool { @is_suspect or @own.brings_illness() }

// A move that's dated back can give days back to the groups that it leaves. Those don't make up for
// the days that it costs the ones it joins.
pub fn Choice.delay_to_others(self) -> Int {
  claim every effect in @others { effect.delay <= result }
  claim (result == 0) == every effect in @others { effect.delay <= 0 }

  @others.sum(effect => max(effect.delay, 0))
}

pub fn Choice.illness_count(self) -> Int {
  claim (result == 0)
    == (not @is_suspect and every effect in @others + [@own] { not effect.brings_illness() })

  count = (@others + [@own]).count(effect => effect.brings_illness())
  if count == 0 and @is_suspect { 1 } else { count }
}

pub fn Choice.recall_count(self) -> Int {
  claim (result == 0) == every effect in @others + [@own] { not effect.brings_recall() }

  (@others + [@own]).count(effect => effect.brings_recall())
}

// Once this move is saved, the board has just the changes that the choice showed.
pub spec fn is_true(choice: Choice, room: Room, board: Board, group: GroupId, day: Day) -> Bool {
  line = Line { entry: Entry { day, event: :moved(group, choice.tank.id) } }
  every saved: Room {
    if saved.groups == room.groups
        and saved.suspect_days == room.suspect_days
        and saved.lines == room.lines + [line] {
      if Board(saved, board.today()) returns after {
        list_changes(choice.tanks, room, board, after) and any effects: List<Effect> {
          foretell(effects, board, after)
            and effects.has(choice.own)
            and choice.own.after.group.id == group
            and choice.others
              == effects.filter(it => it.after.group.id != group and it.before != it.after)
        }
      }
    }
  }
}

// No other group loses a day, nobody is exposed, and the research tanks are at no new risk.
spec fn is_harmless(choice: Choice) -> Bool {
  not choice.is_suspect
    and (every effect in choice.others { effect.delay <= 0 })
    and every effect in choice.others + [choice.own] {
      not effect.brings_illness()
        and (if effect.after.standing is :recalled(_) { effect.before.standing is :recalled(_) })
        and if effect.after.has_left_a_risk { effect.before.has_left_a_risk }
    }
}

// A tank that does any harm is never offered ahead of one that does none.
spec fn has_harmless_first(choices: [Choice]) -> Bool {
  every later in 0..choices.size {
    every earlier in 0..later {
      if is_harmless(choices[later]) { is_harmless(choices[earlier]) }
    }
  }
}

// Every tank but the one that the group was in on that day, with the gentlest first.
pub fn tank_choices(room: Room, board: Board, group: GroupId, day: Day) -> List<Choice> {
  require room.group(group) is not none
  claim every choice in result { is_true(choice, room, board, group, day) }
  claim every choice in result { result[0].illness_count() <= choice.illness_count() }
  claim has_harmless_first(result)
  claim if logbook.history(room.entries(), day) returns history {
    every tank: Tank {
      result.any(choice => choice.tank == tank)
        == (room.tanks.has(tank) and facts.tank_after(history, group) != tank.id)
    }
  }

  layout = scenes.layout_on(room.entries(), day)
  choices = room.tanks
    .filter(tank => layout.tanks.get(group) != tank.id)
    .map(tank => choice_of(room, board, layout, group, tank, day))
  prove every choice in choices {
    room.tanks.has(choice.tank) and layout.tanks.get(group) != choice.tank.id
  }

  ranked = gentlest_first(choices, layout, board.today())

  // No other tank is left out.
  prove every tank in room.tanks {
    if layout.tanks.get(group) != tank.id { ranked.any(choice => choice.tank == tank) }
  }

  ranked
}

fn gentlest_first(choices: [Choice], layout: scenes.Layout, today: Day) -> List<Choice> {
  claim every choice: Choice { result.has(choice) == choices.has(choice) }
  claim every choice in result { result[0].illness_count() <= choice.illness_count() }
  claim has_harmless_first(result)

  choices.map(choice => (rank(choice, layout, today), choice)).sorted_by(it => it.0).map(it => it.1)
}

// Spreading an illness is worst, then a recall, and then any delay. A tie goes to the emptier tank.
fn rank(choice: Choice, layout: scenes.Layout, today: Day) -> (Int, Int, Int, Int, Int) {
  claim is_harmless(choice) == (result.0 == 0 and result.1 == 0 and result.2 == 0)
  claim result.0 >= 0 and result.1 >= 0 and result.2 >= 0

  (
    choice.illness_count(),
    choice.recall_count(),
    choice.delay_to_others(),
    soonest_day(choice.own.after, today) else 0,
    layout.tanks.count((_, tank) => tank == choice.tank.id),
  )
}

// `layout` is the room as that day ended, which is just before this move would come.
fn choice_of(
  room: Room,
  board: Board,
  layout: scenes.Layout,
  group: GroupId,
  tank: Tank,
  day: Day,
) -> Choice {
  claim result.tank == tank and is_true(result, room, board, group, day)

  Preview { effects, tanks } = of_writing(room, board, Entry { day, event: :moved(group, tank.id) })
  Choice {
    tank,
    own: effects.first_where(effect => effect.group() == group) else panic("no such group"),
    others: effects.filter(effect => effect.group() != group and effect.before != effect.after),
    tanks,
    is_suspect: layout.water_of(group) != layout.water_in(tank.id)
      and board.record.clean_day(tank.id, day) is not none,
  }
}
