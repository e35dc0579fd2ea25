// What a technician writes down. Everything that the board shows is worked out afresh from these
// lines, so a line that's struck out leaves nothing behind.
import json { Json }

// A day, counted from January 1, 1970. Keeping to the years 2000 to 2199 turns away a year that's
// half typed, which would otherwise have the page trace centuries of contacts.
pub type Day = Int where 10_957 <= it <= 84_005, "must be in the years 2000 to 2199"

pub type GroupId = distinct Int
pub type TankId = distinct Int

// All the tanks on a loop share their water.
pub table Loop | label: Str {
  a            | "Loop A"
  b            | "Loop B"
  c            | "Loop C"
  d            | "Loop D"
  e            | "Loop E"
  f            | "Loop F"
}

// A loop with all its tanks, or a tank on its own.
pub type Water = in_tank(TankId) | on_loop(Loop)

pub type Event =
  | moved(group: GroupId, tank: TankId)
  | cleared(group: GroupId)           // They left for the research tanks.
  | gone(group: GroupId)              // They were lost: they died, or were sent away.
  | plumbed(tank: TankId, to: Loop?)  // A tank that's on no loop has its own water.
  | net(from: TankId, to: TankId)
  | fell_sick(group: GroupId)
  | recovered(group: GroupId)
  | disinfected(water: Water)

pub data Entry { day: Day, event: Event, note: Text = "" }

// As in a paper logbook, a mistake is struck out and never erased.
pub data Line { entry: Entry, is_struck: Bool = false }

pub Line is Json

pub fn Event.group(self) -> GroupId? {
  match self {
    :moved(group, _) | :cleared(group) | :gone(group) => group
    :fell_sick(group) | :recovered(group) => group
    :plumbed(_, _) | :net(_, _) | :disinfected(_) => none
  }
}

pub fn Event.tanks(self) -> List<TankId> {
  match self {
    :moved(_, tank) | :plumbed(tank, _) | :disinfected(:in_tank(tank)) => [tank]
    :net(from, to) => [from, to]
    else => []
  }
}

// The entries that haven't been struck out, in the order that they were written.
pub fn unstruck(lines: [Line]) -> List<Entry> {
  lines.filter(line => not line.is_struck).map(line => line.entry)
}

// What had happened by the end of a day, earliest first. An entry may be written long after the
// day that it's about. Those of one day stay in the order that they were written.
pub fn history(entries: [Entry], through: Day) -> List<Entry> {
  claim is_permutation(result, entries.filter(entry => entry.day <= through))
  claim every i in 1..result.size { result[i - 1].day <= result[i].day }
  claim keeps_ties(result, entries.filter(entry => entry.day <= through), (a, b) => a.day < b.day)

  var past = entries.filter(entry => entry.day <= through)
  past.sort_by(entry => entry.day)
  past
}
