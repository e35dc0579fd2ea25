import ./helpers { ann, bob, cat, day, dot, room_with, t1, t2, t3, t4 }
import ./logbook { Event }

// The days that the clocks of Ann, Bob, Cat and Dot run from, on day 30. They each went into a tank
// of their own on day 0.
fn clocks_after(events: List<(Int, Event)>) -> List<Int> {
  start = [(ann, t1), (bob, t2), (cat, t3), (dot, t4)].map(
    ((group, tank)) => (0, Event.moved(group, tank))
  )
  room = room_with(start + events)
  record = Record(room.groups, room.suspect_days, logbook.history(room.entries(), day(30)), day(30))
  room.groups.filter_map(group => record.latest_exposure(group.id)).map(latest => latest - day(0))
}

test "a net between healthy groups restarts nothing, until one turns out to have been sick" {
  nets: List<(Int, Event)> = [(3, :net(t2, t4)), (4, :net(t1, t2)), (7, :net(t2, t3))]
  expect clocks_after(nets) == [0, 0, 0, 0]
  expect clocks_after(nets + [(2, :fell_sick(ann)), (5, :recovered(ann))]) == [5, 4, 7, 0]
}

test "new company restarts both clocks, once" {
  expect clocks_after([(6, :moved(ann, t2))]) == [6, 6, 0, 0]
}

test "a sick group holds everyone on its water at day 0, until it's moved away" {
  shared: List<(Int, Event)> = [(0, :plumbed(t1, :a)), (0, :plumbed(t2, :a)), (8, :fell_sick(ann))]
  expect clocks_after(shared) == [30, 30, 0, 0]
  expect clocks_after(shared + [(9, :plumbed(t1, none))]) == [30, 9, 0, 0]
}

test "a group that's moved in with the sick takes nothing back to its old tankmates" {
  expect clocks_after([(0, :moved(bob, t3)), (4, :fell_sick(ann)), (6, :moved(bob, t1))])
    == [30, 30, 0, 0]
}

// Ann, Bob and Cat share T1, until Ann visits Dot on day 6.
const visit: List<(Int, Event)> = [(0, :moved(bob, t1)), (0, :moved(cat, t1)), (6, :moved(ann, t4))]

test "a restart is handed on to each tankmate that's rejoined that day, and only forward in time" {
  expect clocks_after(visit) == [6, 0, 0, 6]
  expect clocks_after(visit + [(6, :moved(ann, t1))]) == [6, 6, 6, 6]
  expect clocks_after(visit + [(6, :moved(bob, t2)), (6, :moved(ann, t2)), (6, :moved(bob, t1))])
    == [6, 6, 6, 6]
  expect clocks_after(visit + [(6, :moved(bob, t2)), (6, :moved(bob, t1)), (6, :moved(ann, t2))])
    == [6, 0, 0, 6]
}

test "a tank that spends part of a day on another loop restarts the loop that it goes back to" {
  expect clocks_after([
    (0, :plumbed(t1, :a)),
    (0, :plumbed(t2, :a)),
    (0, :plumbed(t3, :b)),
    (6, :plumbed(t1, :b)),
    (6, :plumbed(t1, :a)),
  ]) == [6, 6, 6, 0]
}

test "a net carries nothing while its two tanks share water" {
  shared: List<(Int, Event)> = [
    (0, :plumbed(t1, :a)),
    (0, :plumbed(t2, :a)),
    (2, :fell_sick(ann)),
    (2, :recovered(ann)),
    (6, :net(t1, t2)),
  ]
  expect clocks_after(shared) == [2, 2, 0, 0]
  expect clocks_after(shared + [(6, :plumbed(t2, none))]) == [2, 6, 0, 0]
}
