import ./helpers { ann, bob, day, room_with }

fn spells_after(events: [(Int, logbook.Event)]) -> List<Spell> {
  spells_in(logbook.history(room_with(events).entries(), day(30)))
}

test "a spell lasts until that group's next recovery, whenever it was written" {
  expect spells_after([(6, :recovered(ann)), (3, :recovered(bob)), (2, :fell_sick(ann))])
    == [Spell { group: ann, from: day(2), until: day(6) }]
}

test "a relapse on the day of a recovery is a new spell" {
  spells = spells_after([(2, :fell_sick(ann)), (6, :recovered(ann)), (6, :fell_sick(ann))])
  expect spells.map(spell => spell.until) == [day(6), none]
  expect is_still_sick(spells, ann) and not is_still_sick(spells, bob)
}

test "an illness that's named after the animals have died ends on that day" {
  expect spells_after([(6, :gone(ann)), (6, :fell_sick(ann))])
    == [Spell { group: ann, from: day(6), until: day(6) }]
}
