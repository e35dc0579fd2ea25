// Every contact and exposure in the room up to the end of a day.
import ./contacts { Contact }
import ./facts
import ./illness { Spell }
import ./logbook { Day, Entry, GroupId, TankId }
import ./origins
import ./rejoining
import ./room { Days, Group }
import ./scenes { CountedDisinfection, Host, Scene, Time }
import ./tracing { Exposure, Context }

pub type Record {
  pub readonly today: Day,
  pub readonly history: ProofOnly<List<Entry>>,  // What all the rest was worked out from.
  pub readonly context: Context,
  pub readonly spells: List<Spell>,
  pub readonly scenes: List<Scene>,
  pub readonly contacts: List<Contact>,
  pub readonly exposures: List<Exposure>,
  by_host: Map<Host, List<Exposure>>,  // So that each clock needn't search them all.
}
  claim every it: Exposure {
    every host: Host {
      (@by_host.get(host) is some(own) and own.has(it)) == (@exposures.has(it) and it.host == host)
    }
  }
  // A proof's lists can be any length, but this one was real, so its turns can be counted.
  claim @history.size <= 1 << 56
  // Who was sick, and on which days, is just what the logbook says.
  claim illness.are_spells_of(@spells, @history)
  // So is who was in which water at each turn, and which nets each day had. Every turn has a scene,
  // apart from the days on which nothing happened.
  claim every scene in @scenes {
    scene.is_true_to(@history)
      and scene.time.day <= @today
      and scenes.is_played(@history, scene.time)
  }
  claim every time: Time {
    if time.day <= @today and scenes.is_played(@history, time) {
      any scene in @scenes { scene.time == time }
    }
  }
  // The contacts are just those that the scenes show.
  claim every contact: Contact {
    @contacts.has(contact) == any scene in @scenes { contacts.is_shown_in(scene, contact) }
  }
  // So are the disinfections that count.
  claim every it: CountedDisinfection {
    @context.disinfections.has(it)
      == any scene in @scenes { it.time == scene.time and scene.cleans(it.tank) }
  }
  // The exposures that weren't passed on are just the sick days, entrances and mixings.
  claim every it: Exposure {
    (@exposures.has(it) and it.cause is not :caught(_, _) | :rejoined(_, _))
      == origins.is_origin(it, @spells, @scenes, @contacts, @today)
  }
  // Exposure only travels forward in time, along recorded contacts.
  claim every at in 0..@exposures.size { tracing.is_explained(@exposures, at, @contacts, @context) }
  // And it travels along every contact that could carry it.
  claim every it in @exposures { tracing.is_followed(@exposures, it, @contacts, @context) }
  // The same goes for a restart that's handed on between tankmates.
  claim every at in 0..@exposures.size { rejoining.is_explained(@exposures, at, @contacts) }
  claim every it in @exposures { rejoining.is_followed(@exposures, it, @contacts) }

pub fn Record.new(groups: [Group], suspect_days: Days, history: [Entry], today: Day) -> Record {
  proved require facts.is_in_order(history)
  claim result.today == today and result.history == history
  claim result.context.groups == groups and result.context.suspect_days == suspect_days

  spells = illness.spells_in(history)
  played = scenes.replay(history, spells, today)
  found = played.flat_map(scene => contacts.contacts_in(scene))
  restarts = rejoining.spread(origins.find(spells, played, found, today), found)
  context = Context {
    groups,
    suspect_days,
    disinfections: played.flat_map(scene => scene.counted_disinfections()),
  }

  exposures = tracing.trace(restarts, found, context)
  Record {
    today,
    history: proof_only(history),
    context,
    spells,
    scenes: played,
    contacts: found,
    by_host: exposures.group_by(it => it.host),
    exposures,
  }
}

pub fn Record.exposures_of(self, host: Host) -> [Exposure] {
  claim every it: Exposure { result.has(it) == (@exposures.has(it) and it.host == host) }

  if @by_host.get(host) is some(own) { own } else { [] }
}

// The day that a group's clock runs from. It has none until it enters a tank or falls sick.
pub fn Record.latest_exposure(self, group: GroupId) -> Day? {
  claim every it in @exposures {
    if it.host == :group(group) { result is some(day) and it.time.day <= day }
  }

  claim if result is some(day) {
    any it in @exposures { it.host == :group(group) and it.time.day == day }
  }

  @exposures_of(:group(group)).map(it => it.time.day).max()
}

pub fn Record.latest_illness(self, group: GroupId) -> Day? {
  @exposures_of(:group(group)).filter(it => it.is_illness()).map(it => it.time.day).max()
}

// Whether this exposure has the tank suspect as that day ends.
pub fn Record.is_kept_suspect(self, tank: TankId, day: Day, it: Exposure) -> Bool {
  it.time.day <= day < it.time.day + @context.suspect_days
    and it.host == :tank(tank)
    and not @context.has_cleaned(it, Time.end_of(day))
}

// The day on which a tank will be clean, going by all that had happened when this day ended. It's
// none for a tank that was clean by then.
pub fn Record.clean_day(self, tank: TankId, day: Day) -> Int? {
  claim every it in @exposures {
    if @is_kept_suspect(tank, day, it) {
      result is some(clean) and it.time.day + @context.suspect_days <= clean
    }
  }

  claim if result is some(clean) {
    any it in @exposures {
      @is_kept_suspect(tank, day, it) and it.time.day + @context.suspect_days == clean
    }
  }

  start = try @exposures_of(:tank(tank))
    .filter(it => @is_kept_suspect(tank, day, it))
    .map(it => it.time.day)
    .max()
  start + @context.suspect_days
}

// Every contact and exposure is at a time that has a scene.
pub fn Record.scene_at(self, time: Time) -> Scene? { @scenes.first_where(it => it.time == time) }
