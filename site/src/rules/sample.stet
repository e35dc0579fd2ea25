// The room that a first visit opens on, a few days into an outbreak.
import ./logbook { Day, Entry, Event, GroupId, Loop, TankId }
import ./room { Count, Details, Kind, Room }

// How far back the sample's logbook goes.
const days_covered = 27

pub fn sample_room(today: Day) -> Room {
  var room = Room()
  [q1, q2, q3, q4, q5, q6, q7, q8, hospital] = [
    "Q1", "Q2", "Q3", "Q4", "Q5", "Q6", "Q7", "Q8", "Hospital",
  ].map(name => add_tank(edit room, name)) else panic("there are nine tanks")

  _ = add_arrival(edit room, "Day octopus", :octopus, 1, today)
  _ = add_arrival(edit room, "Turban snails", :snail, 30, today - 1)
  stars = add_arrival(edit room, "Bat stars", :star, 8, today - 21)
  jellies = add_arrival(edit room, "Moon jellies", :jelly, 15, today - 16)
  crabs = add_arrival(edit room, "Hermit crabs", :crab, 20, today - 13)
  seahorses = add_arrival(edit room, "Lined seahorses", :seahorse, 6, today - 18)
  clownfish = add_arrival(edit room, "Clownfish", :fish, 12, today - 13)
  coral = add_arrival(edit room, "Staghorn frags", :coral, 24, today - 26)

  story: List<(Int, Event, Str)> = [
    (days_covered, :plumbed(q1, Loop.a), ""),
    (days_covered, :plumbed(q2, Loop.a), ""),
    (days_covered, :plumbed(q3, Loop.a), ""),
    (days_covered, :plumbed(q4, Loop.b), ""),
    (days_covered, :plumbed(q5, Loop.b), ""),
    (26, :moved(coral, q8), ""),
    (21, :moved(stars, q7), ""),
    (18, :moved(seahorses, q4), ""),
    (16, :moved(jellies, q6), ""),
    (13, :moved(clownfish, q1), ""),
    (13, :moved(crabs, q2), ""),
    (9, :net(q4, q6), "Theirs was torn"),
    (7, :fell_sick(clownfish), "White spots on three fish"),
    (5, :moved(clownfish, hospital), ""),
    (4, :cleared(coral), ""),
    (2, :net(q2, q4), "The small green net"),
  ]
  for _, (days_ago, event, note) in story {
    room.write(Entry { day: today - days_ago, event, note })
  }

  room
}

pub fn empty_room() -> Room {
  var room = Room()
  for number in 1..=4 { add_tank(edit room, "Q{number}") }
  room
}

fn add_tank(edit room: Room, name: Str) -> ignorable TankId {
  room.add_tank(name) catch _ { panic("a new room has ids to spare") }
}

fn add_arrival(edit room: Room, name: Str, kind: Kind, count: Count, arrived: Day) -> GroupId {
  details = Details { name, kind, count, arrived, days: 21 }
  room.add_group(details) catch _ { panic("a new room has ids to spare") }
}
