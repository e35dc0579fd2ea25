// All that's saved about a quarantine room: its animals, its tanks and its logbook.
import json { Json }
import ./logbook { Day, Entry, GroupId, Line, TankId }

pub const max_days = 365

pub type Days = Int where 1 <= it <= max_days, "Enter from 1 to 365 days."
pub type Count = Int where it >= 1, "Enter a whole number, 1 or more."

pub table Kind | label: Str {
  fish         | "Fish"
  seahorse     | "Seahorse"
  jelly        | "Jellyfish"
  octopus      | "Octopus"
  crab         | "Crab"
  star         | "Sea star"
  snail        | "Snail"
  coral        | "Coral"
}

// Animals that arrive together and are kept together. `days` is how long their quarantine is.
pub data Details { name: Text, kind: Kind, count: Count, arrived: Day, days: Days }
pub data Group { key id: GroupId, details: Details }
pub data Tank { key id: TankId, name: Text }

pub type Room {
  pub readonly groups: List<Group> = [],
  pub readonly tanks: List<Tank> = [],
  pub readonly lines: List<Line> = [],
  next_id: Int = 1,
}
  // No id is ever used twice.
  claim every group in @groups { Int(group.id) < @next_id }
  claim every tank in @tanks { Int(tank.id) < @next_id }
  // allow(slow-guard): A room sees a few hundred groups in its life.
  claim every j in 0..@groups.size {
    every i in 0..j { @groups[i].id != @groups[j].id }
  }
  // allow(slow-guard): A room has a few dozen tanks at most.
  claim every j in 0..@tanks.size {
    every i in 0..j { @tanks[i].id != @tanks[j].id }
  }

pub Room is Json

pub fn Room.new() -> Room { Room {} }

pub fn Room.group(self, id: GroupId) -> Group? { @groups.first_where(group => group.id == id) }

pub fn Room.tank(self, id: TankId) -> Tank? { @tanks.first_where(tank => tank.id == id) }

pub fn Room.entries(self) -> List<Entry> { logbook.standing(@lines) }

pub fn Room.add_group(edit self, take details: Details) -> ignorable GroupId {
  id = GroupId(@next_id)
  @next_id += 1
  @groups.push(Group { id, details })
  id
}

pub fn Room.add_tank(edit self, name: Str) -> ignorable TankId {
  id = TankId(@next_id)
  @next_id += 1
  @tanks.push(Tank { id, name })
  id
}

pub fn Room.write(edit self, take entry: Entry) {
  claim identical(self, Room { ..old self, lines: old @lines + [Line { entry }] })

  @lines.push(Line { entry })
}

// Strikes out a line, or restores one.
pub fn Room.set_struck(edit self, position: Size, is_struck: Bool) {
  require position < @lines.size
  spec line = Line { ..(old @lines)[position], is_struck }
  claim @lines == (old @lines)[..position] + [line] + (old @lines)[position + 1..]
  claim identical(self, Room { ..old self, lines: @lines })

  @lines[position].is_struck = is_struck
}
