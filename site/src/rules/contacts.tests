import ./helpers { ann, bob, cat, day, room_with, t1, t2, t3 }
import ./logbook { Event, GroupId }

// The contacts on day 5, each as its turn, its two groups and its route.
fn on_day_five(events: [(Int, Event)]) -> List<(Size, GroupId, GroupId, Via)> {
  history = logbook.history(room_with(events).entries(), day(5))
  scenes.replay(history, [], day(5))
    .filter(scene => scene.time.day == day(5))
    .flat_map(scene => contacts_in(scene))
    .filter_map(it => (it.time.turn, try it.from.group_id(), try it.to.group_id(), it.via))
}

test "tanks share water from the turn when they're joined by a loop" {
  shared = Via.new_water(:on_loop(:a))
  expect on_day_five([
    (0, :moved(ann, t1)),
    (0, :moved(bob, t2)),
    (0, :plumbed(t1, :a)),
    (5, :plumbed(t2, :a)),
  ]) == [(1, ann, bob, shared), (1, bob, ann, shared)]
}

test "a group that moves meets its old tankmates first, and its new ones afterward" {
  (before, after) = (Via.same_water(:in_tank(t1)), Via.new_water(:in_tank(t2)))
  expect on_day_five([
    (0, :moved(ann, t1)),
    (0, :moved(bob, t1)),
    (0, :moved(cat, t2)),
    (5, :moved(ann, t2)),
  ]) == [(0, ann, bob, before), (0, bob, ann, before), (1, ann, cat, after), (1, cat, ann, after)]
}

test "tankmates who are moved one after the other aren't new to each other" {
  found = on_day_five([
    (0, :moved(ann, t1)),
    (0, :moved(bob, t1)),
    (5, :moved(ann, t2)),
    (5, :moved(bob, t2)),
  ])
  expect found.size == 4 and found.all(contact => contact.3 is :same_water(_))
}

test "a net goes one way, and reaches the other tanks of a loop" {
  expect on_day_five([
    (0, :plumbed(t2, :b)),
    (0, :plumbed(t3, :b)),
    (0, :moved(ann, t1)),
    (0, :moved(bob, t3)),
    (5, :net(t1, t2)),
  ]) == [(0, ann, bob, :net(Net { from: t1, to: t2 }))]
}

test "a group that has left the room has no contacts" {
  expect on_day_five([
    (0, :moved(ann, t1)),
    (0, :moved(bob, t2)),
    (4, :cleared(bob)),
    (5, :net(t1, t2)),
  ]) == []
}
