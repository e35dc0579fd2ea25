import ./helpers { ann, bob, day, room_with, t1, t2 }
import ./logbook { Event }

const apart: List<(Int, Event)> = [(0, :moved(ann, t1)), (0, :moved(bob, t2))]

fn bob_on(number: Int, room: Room) -> Status {
  Board(room, day(number)).status(bob) else panic("Bob is missing")
}

test "a group waits with no clock until it has a tank" {
  status = bob_on(20, room_with([]))
  expect status.stage() == some(Stage.arrival) and status.ready_day() is none
  expect not status.can_be_cleared(day(20))
}

test "a group can be cleared on the day that its days are complete, and no sooner" {
  expect not bob_on(9, room_with(apart)).can_be_cleared(day(9))
  expect bob_on(10, room_with(apart)).can_be_cleared(day(10))
}

test "a contact that comes to light recalls a cleared group, and striking it out clears them again" {
  var room = room_with(apart + [(10, :cleared(bob)), (1, :fell_sick(ann)), (1, :net(t1, t2))])
  expect bob_on(12, room).standing == :recalled(day(10))
  room.set_struck(4, true)
  expect bob_on(12, room).standing == :cleared(day(10))
}

test "waiting doesn't mend a clearance that came too soon, and nor does a new one until they've come back" {
  early = apart + [(9, :cleared(bob))]
  expect bob_on(30, room_with(early)).standing == :recalled(day(9))
  expect bob_on(30, room_with(early + [(30, :cleared(bob))])).standing == :recalled(day(9))
  expect bob_on(30, room_with(early + [(20, :moved(bob, t2)), (30, :cleared(bob))])).standing
    == :cleared(day(30))
}

test "a group that falls sick after it was cleared is recalled" {
  room = room_with(apart + [(10, :cleared(bob)), (15, :fell_sick(bob))])
  expect bob_on(14, room).standing == :cleared(day(10))
  expect bob_on(15, room).standing == :recalled(day(10))
}

test "a group that comes back into the room starts again" {
  room = room_with(apart + [(10, :cleared(bob)), (15, :moved(bob, t2))])
  expect bob_on(16, room).ready_day() == day(25)
}

test "even on the day that it left, a group that comes back starts again, and so does its company" {
  room = room_with([
    (0, :moved(ann, t1)),
    (0, :moved(bob, t1)),
    (10, :cleared(bob)),
    (10, :moved(bob, t1)),
  ])
  expect Board(room, day(10)).statuses[..2].map(it => it.ready_day()) == [day(20), day(20)]
}

test "a clearance doesn't count for a group that was never in a tank" {
  expect bob_on(12, room_with([(10, :cleared(bob))])).standing == :waiting
}
