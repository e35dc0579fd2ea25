import ./helpers { ann, bob, cat, day, dot, room_with, t1, t2, t3, t4 }
import ./logbook { Event, TankId }

// T1 and T2 are on one loop, with Ann since day 2. Bob has been in T3 since day 5.
const stocked: List<(Int, Event)> = [
  (0, :plumbed(t1, :a)),
  (0, :plumbed(t2, :a)),
  (2, :moved(ann, t1)),
  (5, :moved(bob, t3)),
]

fn choices_for(group: GroupId, events: [(Int, Event)], today: Int, on: Int) -> List<Choice> {
  room = room_with(events)
  tank_choices(room, Board(room, day(today)), group, day(on))
}

fn delays(choices: [Choice]) -> List<(TankId, Int)> {
  choices.map(choice => (choice.tank.id, choice.delay_to_others()))
}

test "a newcomer costs each resident the days that it had served, even from an empty tank on its loop" {
  expect delays(choices_for(cat, stocked, 8, 8)) == [(t4, 0), (t3, 3), (t2, 6), (t1, 6)]
}

test "a move that's written late is counted from its own day" {
  expect delays(choices_for(cat, stocked, 8, 4)) == [(t4, 0), (t3, 0), (t2, 2), (t1, 2)]
}

test "a group that's overdue is delayed by its full days, and no more" {
  expect delays(choices_for(cat, stocked, 40, 40))
    .all(it => it.1 == if it.0 == t4 { 0 } else { 10 })
}

test "a move along a loop costs nothing, and a move off it to new company costs both" {
  choices = choices_for(ann, stocked, 8, 8)
  expect delays(choices) == [(t2, 0), (t4, 0), (t3, 3)]
  expect choices.map(choice => choice.own.delay) == [0, 0, 6]
}

test "sick water comes last, though it delays nobody who's there" {
  choices = choices_for(dot, stocked + [(7, :fell_sick(bob))], 8, 8)
  expect delays(choices) == [(t4, 0), (t2, 6), (t1, 6), (t3, 0)]
  expect choices.map(choice => choice.illness_count()) == [0, 0, 0, 1]
}

test "striking out a net gives back the days that it cost" {
  room = room_with(stocked + [(6, :fell_sick(ann)), (7, :net(t2, t3))])
  expect of_striking(room, Board(room, day(8)), 5, true).map(it => it.delay) == [0, -2, 0, 0]
}
