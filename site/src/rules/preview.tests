import ./helpers { ann, bob, cat, day, dot, room_with, t1, t2, t3, t4 }
import ./checks
import ./logbook { Event, TankId }
import ./model { Index, Outlook, Story, When, long_story, outlook_of }

// T1 and T2 are on one loop, with Ann since day 2. Bob has been in T3 since day 5.
const stocked: List<(Int, Event)> = [
  (0, :plumbed(t1, :a)),
  (0, :plumbed(t2, :a)),
  (2, :moved(ann, t1)),
  (5, :moved(bob, t3)),
]

fn choices_for(group: GroupId, events: [(Int, Event)], today: Int, on: Int) -> List<Choice> {
  room = room_with(events)
  tank_choices(room, Board(room, day(today)), group, day(on))
}

fn delays(choices: [Choice]) -> List<(TankId, Int)> {
  choices.map(choice => (choice.tank.id, choice.delay_to_others()))
}

test "a newcomer costs each resident the days that it had served, even from an empty tank on its loop" {
  expect delays(choices_for(cat, stocked, 8, 8)) == [(t4, 0), (t3, 3), (t2, 6), (t1, 6)]
}

test "a move that's written late is counted from its own day" {
  expect delays(choices_for(cat, stocked, 8, 4)) == [(t4, 0), (t3, 0), (t2, 2), (t1, 2)]
}

test "a group that's overdue is delayed by its full days, and no more" {
  expect delays(choices_for(cat, stocked, 40, 40))
    .all(it => it.1 == if it.0 == t4 { 0 } else { 10 })
}

test "a move along a loop costs nothing, and a move off it to new company costs both" {
  choices = choices_for(ann, stocked, 8, 8)
  expect delays(choices) == [(t2, 0), (t4, 0), (t3, 3)]
  expect choices.map(choice => choice.own.delay) == [0, 0, 6]
}

test "sick water comes last, though it delays nobody who's there" {
  choices = choices_for(dot, stocked + [(7, :fell_sick(bob))], 8, 8)
  expect delays(choices) == [(t4, 0), (t2, 6), (t1, 6), (t3, 0)]
  expect choices.map(choice => choice.illness_count()) == [0, 0, 0, 1]
}

test "suspect water is a risk even to a group that was exposed today, unless it's on it already" {
  events = stocked + [(6, :fell_sick(bob)), (7, :gone(bob)), (8, :net(t3, t1))]
  expect choices_for(ann, events, 8, 8).map(it => (it.tank.id, it.illness_count()))
    == [(t2, 0), (t4, 0), (t3, 1)]
}

test "striking out a net gives back the days that it cost" {
  room = room_with(stocked + [(6, :fell_sick(ann)), (7, :net(t2, t3))])
  expect of_striking(room, Board(room, day(8)), 5, true).effects.map(it => it.delay)
    == [0, -2, 0, 0]
}

test "days that are saved in the tank that they leave don't hide the delay in the one they go to" {
  events: List<(Int, Event)> = [
    (0, :moved(ann, t1)),
    (0, :moved(bob, t1)),
    (0, :moved(cat, t2)),
    (1, :fell_sick(ann)),
    (8, :moved(ann, t3)),
  ]
  choices = choices_for(ann, events, 9, 4)
  expect choices[2].others.map(it => (it.group(), it.delay)) == [(bob, -4), (cat, 8)]
  expect delays(choices) == [(t3, 0), (t4, 0), (t2, 8)]
}

// How many more days a group has to wait. Only one that has a clock, and is still here, can tell.
fn added_wait(before: Outlook, after: Outlook, days: Int, today: Day) -> Int {
  (some(was), some(now)) = (wait_of(before, days, today), wait_of(after, days, today)) else return 0
  if after.standing is :gone(_) { 0 } else { now - was }
}

fn wait_of(outlook: Outlook, days: Int, today: Day) -> Int? {
  if outlook.standing is :recalled(_) { days } else { max((try outlook.ready) - today, 0) }
}

// Saves the move into each tank in turn, and compares what was shown for it with the board that
// follows, and with the model.
fn expect_true_previews(story: Story, mover: Index, moved_on: When, days_since: When) {
  (room, today) = (story.room(), moved_on + days_since)
  id = room.groups[mover].id
  choices = tank_choices(room, Board(room, day(today)), id, day(moved_on))
  before = story.outlooks(today)
  for index, tank in room.tanks {
    offered = choices.filter(it => it.tank == tank)
    var saved = copy room
    checks.write(
      edit saved,
      Entry { day: day(moved_on), event: :moved(id, tank.id) },
      day(today),
    ) catch reason {
      // The form offers no tank at all for a day after the group was lost.
      expect reason is :after_leaving(_) or (reason is :changes_nothing and offered.is_empty())
      continue
    }

    expect offered.size == 1
    choice = offered[0]
    after = story.followed_by(moved_on, :move(mover, index)).outlooks(today)
    statuses = Board(saved, day(today)).statuses
    expect statuses.map(it => outlook_of(it)) == after

    others = [0, 1, 2, 3].filter(it => it != mover and before[it] != after[it])
    waits = List.filled_by(4, it => added_wait(before[it], after[it], story.days[it], day(today)))
    expect (choice.own.after, choice.own.delay) == (statuses[mover], waits[mover])
    expect choice.others.map(it => (outlook_of(it.before), it.after, it.delay))
      == others.map(it => (before[it], statuses[it], waits[it]))
    expect choice.delay_to_others() == others.map(it => waits[it]).filter(it => it > 0).sum()
    sickened = [0, 1, 2, 3].count(
      it => (after[it].last_illness else 0) > (before[it].last_illness else 0)
        or (after[it].is_held and not before[it].is_held)
    )
    is_suspect = story.is_suspect_to(mover, index, moved_on)
    expect choice.illness_count() == max(sickened, if is_suspect { 1 } else { 0 })
    (was, now) =
      (story.clean_days(today), story.followed_by(moved_on, :move(mover, index)).clean_days(today))
    expect choice.tanks.map(it => (it.tank, it.before, it.after))
      == [0, 1, 2, 3]
        .filter(it => was[it] != now[it])
        .map(it => (room.tanks[it].id, was[it], now[it]))
    expect choice.recall_count() == [0, 1, 2, 3].count(
      it => (after[it].standing is :recalled(_) and before[it].standing is not :recalled(_))
        or (after[it].has_left_a_risk and not before[it].has_left_a_risk)
    )
  }

  costs = choices.map(it => (it.illness_count(), it.recall_count(), it.delay_to_others()))
  expect costs == costs.sorted()
}

test "each tank's delay is the one that the board has once that move is saved" (
  story: Story,
  mover: Index,
  moved_on: When,
  days_since: When,
) {
  expect_true_previews(story, mover, moved_on, 0)
  expect_true_previews(story, mover, moved_on, days_since)
}

test "each tank's delay is the one that the board has once that move is saved, after a long story" (
  seed: u64,
  mover: Index,
  moved_on: When,
  days_since: When,
) {
  expect_true_previews(long_story(seed), mover, moved_on, 0)
  expect_true_previews(long_story(seed), mover, moved_on, days_since)
}
