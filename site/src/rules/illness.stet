// Who was sick, and on which days.
import ./logbook { Day, Entry, GroupId }

// A stretch of illness. It includes both its first day and its last, and has no last day yet if the
// group is still sick.
pub data Spell { group: GroupId, from: Day, until: Day? }

pub fn Spell.covers(self, day: Day) -> Bool { @from <= day <= (@until else day) }

pub fn spells_in(history: [Entry]) -> List<Spell> {
  var spells = List<Spell>()
  for position, entry in history {
    if entry.event is :fell_sick(group) {
      spells.push(Spell { group, from: entry.day, until: end_of_spell(history, position, group) })
    }
  }

  spells
}

// An illness is often named only after the animals have died, so a loss ends a spell that began on
// the same day, whichever was written first.
fn end_of_spell(history: [Entry], onset: Size, group: GroupId) -> Day? {
  for position, entry in history {
    if position > onset and entry.event == :recovered(group) { return entry.day }
    if entry.day >= history[onset].day and entry.event == :gone(group) { return entry.day }
  }

  none
}

pub fn is_still_sick(spells: [Spell], group: GroupId) -> Bool {
  spells.any(spell => spell.group == group and spell.until is none)
}
