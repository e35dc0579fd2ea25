import ./helpers { ann, bob, cat, day, room_with, t1, t2, t3 }
import ./model { long_story }

test "a struck line stays in the logbook, but doesn't count until it's restored" {
  var room = room_with([(0, :moved(ann, t1)), (1, :net(t1, t2))])
  room.set_struck(0, true)
  expect room.lines.size == 2
  expect room.entries().map(entry => entry.event) == [:net(t1, t2)]
  room.set_struck(0, false)
  expect room.entries().map(entry => entry.event) == [:moved(ann, t1), :net(t1, t2)]
}

test "history goes by day, then by the order of writing, and stops at the day that's asked for" {
  room =
    room_with([(2, :moved(ann, t3)), (3, :gone(ann)), (2, :moved(ann, t2)), (1, :moved(ann, t1))])
  expect logbook.history(room.entries(), day(2)).map(entry => entry.event)
    == [:moved(ann, t1), :moved(ann, t3), :moved(ann, t2)]
}

test "a room is read back as it was saved" {
  var room = room_with([(0, :plumbed(t1, :a)), (1, :plumbed(t1, none)), (1, :net(t1, t2))])
  room.set_struck(2, true)
  expect json.try_decode<Room>(json.encode(room)) == room
}

test "a room is read back as it was saved, whatever its logbook holds" (seed: u64) {
  room = long_story(seed).room()
  expect json.try_decode<Room>(json.encode(room)) == room
}

test "a saved room in which two tanks share an id isn't read" {
  saved = json.encode(room_with([]))
  expect json.try_decode<Room>(saved.replace(`"id":6`, `"id":5`)) is none
}

test "a saved room whose logbook names a missing tank isn't read" {
  saved = json.encode(room_with([(0, :net(t1, t2))]))
  expect json.try_decode<Room>(saved.replace(`"id":6`, `"id":0`)) is none
}

test "only a group or a tank that the logbook never names can be removed" {
  var room = room_with([(0, :moved(ann, t1)), (0, :disinfected(:in_tank(t3)))])
  room.set_struck(0, true)
  for id in [ann, bob] { room.remove_group(id) }
  for id in [t1, t2, t3] { room.remove_tank(id) }
  expect room.groups.map(group => group.details.name) == ["Ann", "Cat", "Dot"]
  expect room.tanks.map(tank => tank.name) == ["T1", "T3", "T4"]
}

test "cards can be put in another order" {
  var room = room_with([])
  room.reorder(ann, none)
  room.reorder(cat, bob)
  expect room.groups.map(group => group.details.name) == ["Cat", "Bob", "Dot", "Ann"]
}

test "a room that was saved without its suspect days opens with 21, and any others are kept" {
  expect json.try_decode<Room>(`{"groups":[],"tanks":[],"lines":[],"next_id":1}`)?.suspect_days
    == 21
  var room = room_with([])
  room.set_suspect_days(21, 365)
  expect json.try_decode<Room>(json.encode(room))?.suspect_days == 365
  expect json.try_decode<Room>(json.encode(room).replace("365", "366")) is none
  expect room.set_suspect_days(21, 2) fails Overtaken {}
}
