// The contacts and the exposures that need no tracing, set against the logbook itself. Nothing
// here is run.
import ./contacts { Contact }
import ./facts
import ./logbook { Day, Entry, GroupId, Line, TankId }
import ./record { Record }
import ./scenes { CountedDisinfection, Scene, Time }
import ./tracing { Exposure }

// The contacts are just those that the logbook gives, on every day when anything happened.
pub proof fn contacts_are_as_logged(record: Record, contact: Contact) {
  claim record.contacts.has(contact)
    == (facts.is_contact(record.history, contact)
      and contact.time.day <= record.today
      and facts.is_eventful(record.history, contact.time.day))

  prove every scene in record.scenes {
    contacts.is_shown_in(scene, contact)
      == (scene.time == contact.time and facts.is_contact(record.history, contact))
  } by {
    scene_shows(scene, record.history, contact)
  }
}

proof fn scene_shows(scene: Scene, history: [Entry], contact: Contact) {
  require scene.is_true_to(history)
  claim contacts.is_shown_in(scene, contact)
    == (scene.time == contact.time and facts.is_contact(history, contact))
}

// A tank's exposure is taken to be over just if the logbook has a disinfection that counts since.
pub proof fn disinfections_are_as_logged(record: Record, given: Exposure, by: Time) {
  require by.day <= record.today
  claim record.context.has_cleaned(given, by)
    == (given.host is :tank(tank)
      and facts.is_cleaned_between(record.history, tank, given.time, by))

  prove every it: CountedDisinfection {
    record.context.disinfections.has(it)
      == (facts.is_cleaned_at(record.history, it.tank, it.time) and it.time.day <= record.today)
  } by {
    disinfection_is_as_logged(record, it)
  }
}

proof fn disinfection_is_as_logged(record: Record, it: CountedDisinfection) {
  claim record.context.disinfections.has(it)
    == (facts.is_cleaned_at(record.history, it.tank, it.time) and it.time.day <= record.today)

  prove every scene in record.scenes {
    scene.cleans(it.tank) == facts.is_cleaned_at(record.history, it.tank, scene.time)
  }
}

// A group is listed as sick on just the days that the logbook has it sick.
pub proof fn sick_days_are_as_logged(record: Record, group: GroupId, time: Time) {
  claim record.exposures.has(Exposure { host: :group(group), time, cause: :sick })
    == (facts.is_sick_on(record.history, group, time.day)
      and time.day <= record.today
      and time.turn == 0)
}

// A clock starts whenever the logbook has its group come in from outside the room.
pub proof fn entrances_are_as_logged(record: Record, group: GroupId, time: Time) {
  claim record.exposures.has(Exposure { host: :group(group), time, cause: :entered })
    == (facts.has_entered(record.history, time, group) and time.day <= record.today)
}

// A clock restarts whenever the logbook gives its group new company.
pub proof fn mixings_are_as_logged(record: Record, contact: Contact) {
  claim record.exposures.has(Exposure {
    host: contact.to,
    time: contact.time,
    cause: :mixed(contact),
  })
    == (facts.is_contact(record.history, contact)
      and contact.via is :new_water(_)
      and contact.time.day <= record.today)

  contacts_are_as_logged(record, contact)
}

// Every exposure is at a time that has a scene.
pub proof fn exposures_are_in_scenes(record: Record, it: Exposure) {
  require record.exposures.has(it)
  claim it.time.day <= record.today and scenes.is_played(record.history, it.time)

  match it.cause {
    :sick => if it.host is :group(id) { sick_days_are_as_logged(record, id, it.time) }
    :entered => {}
    :mixed(contact) | :caught(contact, _) | :rejoined(contact, _) =>
      contacts_are_as_logged(record, contact)
  }
}

// A line is in the history just if it isn't struck out and its day has come.
pub proof fn history_is_as_written(history: [Entry], lines: [Line], through: Day, entry: Entry) {
  require facts.is_history_of(history, lines, through)
  claim history.has(entry) == (entry.day <= through and lines.has(Line { entry, is_struck: false }))
}

// A group that's in a tank when a day begins came into the room at some time before that.
pub proof fn has_an_entrance(history: [Entry], group: GroupId, day: Int) {
  require facts.is_in_order(history)
  require facts.tank_after(facts.turns_before(history, day), group) is not none
  decreases max(day, 0)
  claim any time: Time { time.day < day and facts.has_entered(history, time, group) }

  spec eve = day - 1
  days_in_turn(history, eve)
  if facts.tank_after(facts.turns_before(history, eve), group) is not none {
    has_an_entrance(history, group, eve)
  } else if facts.turns_on(history, eve).last() is some(entry) {
    spec time = Time { day: entry.day, turn: facts.turns_on(history, eve).size }
    prove facts.has_entered(history, time, group)
  }
}

pub proof fn days_in_turn(history: [Entry], day: Int) {
  require facts.is_in_order(history)
  claim facts.turns_before(history, day + 1)
    == facts.turns_before(history, day) + facts.turns_on(history, day)

  if history.size > 0 { days_in_turn(history[..history.size - 1], day) }
}

// Only the lines that begin turns say where a group is.
pub proof fn turns_place_groups(history: [Entry], group: GroupId, day: Int) {
  require every entry in history { entry.day < day }
  claim facts.tank_after(facts.turns_before(history, day), group)
    == facts.tank_after(history, group)

  if history.size > 0 { turns_place_groups(history[..history.size - 1], group, day) }
}

// And only they say which water it's on.
pub proof fn turns_give_water(history: [Entry], group: GroupId, day: Int) {
  require every entry in history { entry.day < day }
  claim facts.water_of(facts.turns_before(history, day), group) == facts.water_of(history, group)

  turns_place_groups(history, group, day)
  if facts.tank_after(history, group) is some(tank) { turns_place_tanks(history, tank, day) }
}

pub proof fn turns_place_tanks(history: [Entry], tank: TankId, day: Int) {
  require every entry in history { entry.day < day }
  claim facts.loop_after(facts.turns_before(history, day), tank) == facts.loop_after(history, tank)

  if history.size > 0 { turns_place_tanks(history[..history.size - 1], tank, day) }
}

// A group that has left a tank was once moved into one.
pub proof fn an_exit_follows_a_move(history: [Entry], id: GroupId) {
  require facts.last_exit(history, id) is not none
  claim any it in history { it.event is :moved(who, _) and who == id }

  spec earlier = history[..history.size - 1]
  if facts.tank_after(earlier, id) is none { an_exit_follows_a_move(earlier, id) }
}
