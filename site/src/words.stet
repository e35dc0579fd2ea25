// The sentences that the page says about the room.
import ./calendar
import ./rules/board { Status }
import ./rules/contacts { Via }
import ./rules/logbook { GroupId, TankId }
import ./rules/reasons
import ./rules/scenes { Water }
import ./rules/tracing { Exposure }
import ./store

// A closing dialog may still name something that Undo or another tab has just removed.
pub fn group(id: GroupId) -> Text { store.room.group(id)?.details.name else "a removed group" }

pub fn tank(id: TankId) -> Text { store.room.tank(id)?.name else "a removed tank" }

pub fn days(count: Int) -> Text { count.with_noun("day", "days") }

pub fn water(it: Water) -> Text {
  match it {
    :in_tank(id) => tank(id)
    :on_loop(shared) => shared.label
  }
}

pub fn route(via: Via) -> Text {
  match via {
    :new_water(it) | :same_water(it) => "the water in {water(it)}"
    :net(net) => "a net from {tank(net.from)} to {tank(net.to)}"
  }
}

pub fn place(status: Status) -> Text {
  match status.standing {
    :waiting => "No tank yet"
    :observed(id) => match store.board.layout.loops.get(id) {
      some(shared) => "{tank(id)} on {shared.label}"
      none => tank(id)
    }
    :cleared(_) | :recalled(_) => "Research tanks"
    :gone(_) => "Lost or sent away"
  }
}

// One line on why a group stands where it does.
pub fn reason(status: Status) -> Text {
  id = status.group.id
  if store.board.record.spells.first_where(it => it.group == id and it.until is none)
      is some(spell) {
    return "Sick since {calendar.short(spell.from)}"
  }

  match status.standing {
    :waiting => "Arrived {calendar.short(status.group.details.arrived)}"
    :cleared(on) => "Cleared {calendar.short(on)}"
    :gone(on) => "Left {calendar.short(on)}"
    :observed(_) | :recalled(_) =>
      reasons.latest_cause(store.board.record, id).map(it => restart(it)) else ""
  }
}

fn restart(exposure: Exposure) -> Text {
  day = calendar.short(exposure.time.day)
  match exposure.cause {
    :entered => "In quarantine since {day}"
    :mixed(contact) => "Restarted {day} by new company: {group(contact.from)}"
    :sick => "Restarted {day}, their last sick day"
    :caught(contact, _) => "Exposed {day} to {group(contact.from)}, by {route(contact.via)}"
  }
}

// When a group can be cleared.
pub fn outlook(status: Status) -> Text {
  if status.is_sick { return "Waits for recovery" }
  if status.is_held { return "Waits for clean water" }
  ready = status.ready_day() else return "Clock not started"
  if ready <= calendar.today { "Ready to clear" } else { "Ready {calendar.short(ready)}" }
}
