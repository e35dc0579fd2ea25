// A small room for the tests of the rules, in which days are counted from 0.
import ./logbook { Day, Entry, Event, GroupId, TankId }
import ./room { Details, Room }

pub const ann = GroupId(1)
pub const bob = GroupId(2)
pub const cat = GroupId(3)
pub const dot = GroupId(4)

pub const t1 = TankId(5)
pub const t2 = TankId(6)
pub const t3 = TankId(7)
pub const t4 = TankId(8)

pub fn day(number: Int) -> Day { Day(20_000 + number) }

// Four groups, whose quarantines all last for `days`, and four tanks.
pub fn room_with(events: [(Int, Event)], days: room.Days = 10) -> Room {
  var made = Room()
  for name in ["Ann", "Bob", "Cat", "Dot"] {
    made.add_group(Details { name, kind: :fish, count: 3, arrived: day(0), days })
  }

  for name in ["T1", "T2", "T3", "T4"] { made.add_tank(name) }
  for _, (number, event) in events { made.write(Entry { day: day(number), event }) }
  made
}
