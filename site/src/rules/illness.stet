// Who was sick, and on which days.
import ./facts
import ./logbook { Day, Entry, GroupId, Line }

// A stretch of illness. It includes both its first day and its last, and has no last day yet if the
// group is still sick.
pub data Spell { group: GroupId, from: Day, until: Day? }

pub fn Spell.covers(self, day: Day) -> Bool { @from <= day <= (@until else day) }

// The spells cover just the days on which the logbook has each group sick.
pub spec fn are_spells_of(spells: [Spell], history: [Entry]) -> Bool {
  every group: GroupId {
    is_still_sick(spells, group) == facts.is_still_sick(history, group) and every day: Day {
      (any spell in spells { spell.group == group and spell.covers(day) })
        == facts.is_sick_on(history, group, day)
    }
  }
}

pub fn spells_in(history: [Entry]) -> List<Spell> {
  proved require facts.is_in_order(history)
  claim are_spells_of(result, history)

  var spells = List<Spell>()
  for position, entry in history {
    invariant every spell in spells {
      any onset in 0..position { is_begun_at(history, onset, spell) }
    }

    invariant every onset in 0..position {
      if history[onset].event is :fell_sick(_) {
        any spell in spells { is_begun_at(history, onset, spell) }
      }
    }

    if entry.event is :fell_sick(group) {
      spells.push(Spell { group, from: entry.day, until: end_of_spell(history, position, group) })
    }
  }

  spells
}

spec fn is_begun_at(history: [Entry], onset: Int, spell: Spell) -> Bool {
  history[onset].event == :fell_sick(spell.group)
    and history[onset].day == spell.from
    and is_end_of(history, onset, spell.group, spell.until)
}

spec fn is_end_of(history: [Entry], onset: Int, group: GroupId, until: Day?) -> Bool {
  last = until else return facts.has_no_end(history, onset, group)
  facts.lasts_until(history, onset, group, last) and any at in 0..history.size {
    facts.ends_illness(history, onset, at, group) and history[at].day == last
  }
}

// An illness is often named only after the animals have died, so a loss ends a spell that began on
// the same day, whichever was written first.
fn end_of_spell(history: [Entry], onset: Size, group: GroupId) -> Day? {
  proved require facts.is_in_order(history) and onset < history.size
  claim is_end_of(history, onset, group, result)

  for position, entry in history {
    if position > onset and entry.event == :recovered(group) { return entry.day }
    if entry.day >= history[onset].day and entry.event == :gone(group) { return entry.day }
  }

  none
}

pub fn is_still_sick(spells: [Spell], group: GroupId) -> Bool {
  spells.any(spell => spell.group == group and spell.until is none)
}

// The day of the recovery that would end an illness which is reported now, since this day. One on
// that very day wouldn't, because the new line comes after it.
pub fn next_recovery(lines: [Line], group: GroupId, since: Day) -> Day? {
  claim every line in lines {
    if not line.is_struck and line.entry.event == :recovered(group) and line.entry.day > since {
      result is some(first) and first <= line.entry.day
    }
  }

  claim if result is some(first) {
    first > since and any line in lines {
      not line.is_struck and line.entry.event == :recovered(group) and line.entry.day == first
    }
  }

  logbook.unstruck(lines)
    .filter(entry => entry.event == :recovered(group) and entry.day > since)
    .map(entry => entry.day)
    .min()
}
