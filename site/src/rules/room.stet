// All that's saved about a quarantine room: its animals, its tanks and its logbook.
import json { Json }
import ./logbook { Day, Entry, Event, GroupId, Line, TankId }

pub const max_days = 365
pub const usual_suspect_days = 21

pub type Days = Int where 1 <= it <= max_days, "Enter from 1 to 365 days."
pub type Count = Int where it >= 1, "Enter a whole number, 1 or more."

pub table Kind | label: Str {
  fish         | "Fish"
  seahorse     | "Seahorse"
  jelly        | "Jellyfish"
  octopus      | "Octopus"
  crab         | "Crab"
  star         | "Sea star"
  snail        | "Snail"
  coral        | "Coral"
}

// Animals that arrive together and are kept together. `days` is how long their quarantine is.
pub data Details { name: Text, kind: Kind, count: Count, arrived: Day, days: Days }
pub data Group { key id: GroupId, details: Details }
pub data Tank { key id: TankId, name: Text }

// The lists have no defaults, so that a file of some other JSON isn't read as an empty room.
pub type Room {
  pub readonly groups: List<Group>,
  pub readonly tanks: List<Tank>,
  pub readonly lines: List<Line>,
  next_id: Int,
  pub readonly suspect_days: Days = usual_suspect_days,  // How long water stays suspect.
}
  // No id is ever used twice.
  claim every group in @groups { Int(group.id) < @next_id }
  claim every tank in @tanks { Int(tank.id) < @next_id }
  // allow(slow-guard): A room sees a few hundred groups in its life.
  claim every j in 0..@groups.size {
    every i in 0..j { @groups[i].id != @groups[j].id }
  }
  // allow(slow-guard): A room has a few dozen tanks at most.
  claim every j in 0..@tanks.size {
    every i in 0..j { @tanks[i].id != @tanks[j].id }
  }
  // The logbook only names groups and tanks that are here.
  // allow(slow-guard): It's a few thousand lines at most, against those few hundred groups.
  claim every line in @lines { is_known(line.entry.event, @groups, @tanks) }
  // A line can be struck out, but no change to a room erases one, moves it or rewrites it.
  claim every method { keeps_entries(old @lines, @lines) }

pub Room is Json

fn is_known(event: Event, groups: [Group], tanks: [Tank]) -> Bool {
  (event.group() is none or groups.any(group => group.id == event.group()))
    and event.tanks().all(id => tanks.any(tank => tank.id == id))
}

spec fn keeps_entries(before: [Line], after: [Line]) -> Bool {
  before.size <= after.size and every at, line in before { after[at].entry == line.entry }
}

pub fn Room.new() -> Room { Room { groups: [], tanks: [], lines: [], next_id: 1 } }

pub fn Room.group(self, id: GroupId) -> Group? { @groups.first_where(group => group.id == id) }

pub fn Room.tank(self, id: TankId) -> Tank? { @tanks.first_where(tank => tank.id == id) }

pub fn Room.entries(self) -> List<Entry> { logbook.unstruck(@lines) }

pub fn Room.knows(self, event: Event) -> Bool { is_known(event, @groups, @tanks) }

// A group or a tank that the logbook names can't be removed, even if that line is struck out.
pub fn Room.mentions_group(self, id: GroupId) -> Bool {
  @lines.any(line => line.entry.event.group() == id)
}

pub fn Room.mentions_tank(self, id: TankId) -> Bool {
  @lines.any(line => line.entry.event.tanks().has(id))
}

// A room that was edited by hand may have no id left to give.
pub data OutOfIds {}

pub fn Room.add_group(edit self, take details: Details) -> ignorable GroupId fails OutOfIds {
  claim never panics
  claim fails == (old @next_id == Int.max_value()) and if fails { identical(self, old self) }

  id = GroupId(@next_id)
  @next_id = @next_id.checked_add(1) else fail OutOfIds {}
  @groups.push(Group { id, details })
  id
}

// What's being edited is no longer as it was when someone began to edit it.
pub data Overtaken {}

// `seen` is the group as the person saw it, so that they can't undo a change that they haven't
// seen.
pub fn Room.set_details(edit self, seen: Group, take details: Details) fails Overtaken {
  claim succeeds == (old @groups).has(seen)
  claim identical(self, Room { ..old self, groups: @groups }) and @groups.size == old @groups.size
  claim every at, group in old @groups {
    @groups[at] == if group == seen { Group { id: seen.id, details } } else { group }
  }

  at = @groups.find(seen) else fail Overtaken {}
  @groups[at].details = details
}

pub fn Room.remove_group(edit self, id: GroupId) {
  at = @groups.find_where(group => group.id == id) else return
  if not @mentions_group(id) { @groups.remove(at) }
}

// Puts a group's card just ahead of another, or else last.
pub fn Room.reorder(edit self, id: GroupId, before: GroupId?) {
  claim is_permutation(@groups, old @groups)
  claim identical(self, Room { ..old self, groups: @groups })

  from = @groups.find_where(group => group.id == id) else return
  moved = @groups.remove(from)
  @groups.insert(@groups.find_where(group => group.id == before) else @groups.size, moved)
}

pub fn Room.add_tank(edit self, name: Str) -> ignorable TankId fails OutOfIds {
  claim never panics
  claim fails == (old @next_id == Int.max_value()) and if fails { identical(self, old self) }

  id = TankId(@next_id)
  @next_id = @next_id.checked_add(1) else fail OutOfIds {}
  @tanks.push(Tank { id, name })
  id
}

pub fn Room.rename_tank(edit self, seen: Tank, name: Str) fails Overtaken {
  claim succeeds == (old @tanks).has(seen)
  claim identical(self, Room { ..old self, tanks: @tanks }) and @tanks.size == old @tanks.size
  claim every at, tank in old @tanks {
    @tanks[at].id == tank.id
      and if tank == seen { @tanks[at].name == name } else { @tanks[at] == tank }
  }

  at = @tanks.find(seen) else fail Overtaken {}
  @tanks[at].name = name
}

pub fn Room.remove_tank(edit self, id: TankId) {
  at = @tanks.find_where(tank => tank.id == id) else return
  if not @mentions_tank(id) { @tanks.remove(at) }
}

pub fn Room.set_suspect_days(edit self, seen: Days, days: Days) fails Overtaken {
  claim succeeds == (old @suspect_days == seen)
  claim identical(self, Room {
    ..old self,
    suspect_days: if fails { old @suspect_days } else { days },
  })

  if @suspect_days != seen { fail Overtaken {} }
  @suspect_days = days
}

pub fn Room.write(edit self, take entry: Entry) {
  require @knows(entry.event)
  claim identical(self, Room { ..old self, lines: old @lines + [Line { entry }] })

  @lines.push(Line { entry })
}

// Strikes out a line, or restores one.
pub fn Room.set_struck(edit self, position: Size, is_struck: Bool) {
  require position < @lines.size
  spec line = Line { ..(old @lines)[position], is_struck }
  claim @lines == (old @lines)[..position] + [line] + (old @lines)[position + 1..]
  claim identical(self, Room { ..old self, lines: @lines })

  @lines[position].is_struck = is_struck
}
