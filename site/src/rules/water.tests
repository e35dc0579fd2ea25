// Suspect water, with answers that were worked out by hand.
import ./board { Board }
import ./helpers { ann, bob, cat, day, room_with, t1, t2, t3, t4 }
import ./logbook { Event }

// Ann is sick in T1 on day 2, and is lost that day. Bob has been in T2 since day 0.
const death: List<(Int, Event)> = [
  (0, :moved(ann, t1)),
  (0, :moved(bob, t2)),
  (2, :fell_sick(ann)),
  (2, :gone(ann)),
]

// The four tanks' clean days, and the last days on which Bob and Cat were exposed to illness. Water
// stays suspect for six days, and a group is a carrier for ten.
fn on_day(today: Int, events: [(Int, Event)]) -> (List<Int?>, List<Int?>) {
  var room = room_with(death + events)
  room.set_suspect_days(room.suspect_days, 6) catch _ { panic("nothing else edits this room") }
  shown = Board(room, day(today))
  (
    room.tanks.map(tank => shown.clean_day(tank.id).map(it => it - day(0))),
    shown.statuses[1..3].map(status => status.last_illness.map(it => it - day(0))),
  )
}

test "empty water is suspect until its days are up, and exposes a group that comes onto it" {
  expect on_day(7, []) == ([8, none, none, none], [none, none])
  expect on_day(8, []) == ([none, none, none, none], [none, none])
  expect on_day(8, [(7, :moved(cat, t1))]) == ([13, none, none, none], [none, 7])
  expect on_day(8, [(8, :moved(cat, t1))]) == ([none, none, none, none], [none, none])
}

test "nets take it through empty tanks, within one day too, and only forward" {
  expect on_day(5, [(4, :net(t3, t2)), (4, :net(t1, t3))]) == ([8, 10, 10, none], [4, none])
  expect on_day(5, [(3, :net(t3, t2)), (4, :net(t1, t3))]) == ([8, none, 10, none], [none, none])
}

test "a carrier keeps its clock in clean water, and is exposed by water that it left that day" {
  away: List<(Int, Event)> = [(3, :net(t1, t2)), (5, :moved(bob, t3))]
  expect on_day(5, away) == ([8, 9, 11, none], [3, none])
  expect on_day(5, away + [(5, :moved(bob, t2))]) == ([8, 11, 11, none], [5, none])
}

test "water turns clean under a carrier that stays, whose net still carries" {
  expect on_day(10, [(3, :net(t1, t2))]) == ([none, none, none, none], [3, none])
  expect on_day(10, [(3, :net(t1, t2)), (10, :net(t2, t4))]) == ([none, none, none, 16], [3, none])
}

test "a join starts one count for both, and exposes the side that meets suspect water" {
  expect on_day(5, [(4, :plumbed(t1, :a)), (5, :plumbed(t2, :a))])
    == ([11, 11, none, none], [5, none])
  expect on_day(5, [(3, :net(t1, t2)), (4, :plumbed(t3, :a)), (5, :plumbed(t2, :a))])
    == ([8, 11, 11, none], [3, none])
}

test "a tank takes its count off a loop or onto an empty one, and leaves nothing in the pipes" {
  expect on_day(5, [(0, :plumbed(t1, :a)), (0, :plumbed(t3, :a)), (4, :plumbed(t3, none))])
    == ([8, none, 8, none], [none, none])
  expect on_day(5, [(3, :plumbed(t1, :a)), (4, :plumbed(t1, none)), (4, :plumbed(t2, :a))])
    == ([8, none, none, none], [none, none])
}

test "a move within one loop exposes nobody, and restarts no count" {
  expect on_day(5, [
    (0, :plumbed(t2, :a)),
    (0, :plumbed(t3, :a)),
    (3, :net(t1, t2)),
    (5, :moved(bob, t3)),
  ]) == ([8, 9, 9, none], [3, none])
}

test "a disinfection cleans the water from its place among the day's moves" {
  (disinfection, arrival) = (Event.disinfected(:in_tank(t1)), Event.moved(cat, t1))
  expect on_day(5, [(4, disinfection), (4, arrival)]) == ([none, none, none, none], [none, none])
  expect on_day(5, [(4, arrival), (4, disinfection)]) == ([10, none, none, none], [none, 4])
  expect on_day(5, [(1, disinfection)]) == ([8, none, none, none], [none, none])
}

test "a net carries illness in or out on the day of a disinfection, whichever was logged first" {
  expect on_day(5, [(4, :net(t1, t3)), (4, :disinfected(:in_tank(t3)))])
    == ([8, none, 10, none], [none, none])
  expect on_day(5, [(4, :disinfected(:in_tank(t1))), (4, :net(t1, t2))])
    == ([none, 10, none, none], [4, none])
}

test "a loop is only cleaned whole, and not the tanks that have left it" {
  shared: List<(Int, Event)> = [(0, :plumbed(t1, :a)), (0, :plumbed(t3, :a)), (0, :plumbed(t4, :a))]
  expect on_day(5, shared + [(4, :disinfected(:in_tank(t1)))]).0 == [8, none, 8, 8]
  expect on_day(5, shared + [(3, :plumbed(t4, none)), (4, :disinfected(:on_loop(:a)))]).0
    == [none, none, none, 8]
}
