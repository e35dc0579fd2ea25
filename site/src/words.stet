// The sentences that the page says about the room.
import ./calendar
import ./rules/board { Status }
import ./rules/checks { Refusal }
import ./rules/contacts { Contact, Via }
import ./rules/logbook { Day, Entry, Event, GroupId, Loop, TankId, Water }
import ./rules/preview { Choice, Effect, Recall, TankEffect }
import ./rules/reasons { ShortStay, Warning }
import ./rules/scenes { Host, Layout }
import ./rules/telling
import ./rules/tracing { Cause, Exposure }
import ./store

pub const at_risk = "Research tanks at risk"

// A closing dialog may still name something that Undo or another tab has just removed.
pub fn group(id: GroupId) -> Text { store.room.group(id)?.details.name else "a removed group" }

pub fn tank(id: TankId) -> Text { store.room.tank(id)?.name else "a removed tank" }

pub fn host(it: Host) -> Text {
  match it {
    :group(id) => group(id)
    :tank(id) => "Water in {water(store.board.layout.water_in(id))}"
  }
}

pub fn days(count: Int) -> Text { count.with_noun("day", "days") }

pub fn water(it: Water) -> Text {
  match it {
    :in_tank(id) => tank(id)
    :on_loop(shared) => shared.label
  }
}

pub fn loop_with_tanks(shared: Loop) -> Text {
  names =
    store.room.tanks.filter(it => store.board.layout.loops.get(it.id) == shared).map(it => it.name)
  if names.is_empty() { shared.label } else { "{shared.label} (now {names.join(", ")})" }
}

pub fn tank_with_groups(id: TankId) -> Text {
  names = store.board.in_tank(id).map(status => status.group.details.name).join(", ")
  if names.is_empty() { tank(id) } else { "{tank(id)} (now {names})" }
}

pub fn route(via: Via) -> Text {
  match via {
    :new_water(it) | :same_water(it) | :stay(it) | :meeting(it) => "the water in {water(it)}"
    :net(net) => "a net from {tank(net.from)} to {tank(net.to)}"
  }
}

pub fn place(status: Status) -> Text {
  match status.standing {
    :waiting => "No tank yet"
    :observed(id) => match store.board.layout.loops.get(id) {
      some(shared) => "{tank(id)} on {shared.label}"
      none => tank(id)
    }
    :cleared(_) | :recalled(_) => "Research tanks"
    :gone(_) => "Lost or sent away"
  }
}

pub fn clean_on(day: Int) -> Text { "Clean {calendar.short(day)}" }

// A tank's water, and who's in the tank.
pub fn contents(layout: Layout, id: TankId) -> Text {
  supply = layout.loops.get(id)?.label else "Own water"
  names = store.room.groups.filter(it => layout.tanks.get(it.id) == id).map(it => it.details.name)
  "{supply} · {if names.is_empty() { "empty" } else { names.join(", ") }}"
}

// One line on why a group stands where it does.
pub fn reason(status: Status) -> Text {
  it = reasons.reason(store.board.record, status) else return ""
  match it {
    :sick(since) => "Sick since {calendar.short(since)}"
    :arrived(on) => "Arrived {calendar.short(on)}"
    :cleared(on) => "Cleared {calendar.short(on)}"
    :gone(on) => "Left {calendar.short(on)}"
    :left_too_soon(stay) => short_stay(stay)
    :clock(from) => restart(from)
  }
}

pub fn warning(it: Warning) -> Text {
  match it {
    :recalled_for_days(stay) => "{short_stay(stay)}. Bring them back, and check the research tanks."
    :recalled_for_exposure(on) => "They were cleared on {calendar.short(on)}, but have an exposure that they hadn't served by then. Bring them back, and check the research tanks."
    :gone_short_of_days => "They went there before they were lost, and hadn't completed their days by then. Check the research tanks."
    :gone_with_exposure => "They went there before they were lost, and have an exposure that they hadn't served by then. Check the research tanks."
  }
}

fn short_stay(stay: ShortStay) -> Text {
  "Left {calendar.short(stay.left)}, after {stay.served} of {days(stay.days)}"
}

fn restart(exposure: Exposure) -> Text {
  day = calendar.short(exposure.time.day)
  match exposure.cause {
    :entered => "In quarantine since {day}"
    :mixed(contact) => "Restarted {day} by new company: {host(contact.from)}"
    :rejoined(contact, _) =>
      "Restarted {day} by sharing water again with {host(contact.from)}, on their day 0"
    :sick => "Restarted {day}, their last sick day"
    :caught(contact, _) if is_plain_water(contact) => "Exposed {day} to {giver(contact)}"
    :caught(contact, _) => "Exposed {day} to {giver(contact)}, by {route(contact.via)}"
  }
}

fn giver(contact: Contact) -> Text {
  if contact.from is :group(id) { return group(id) }
  source = telling.source_water(store.board.record, contact) else return "suspect water"
  "suspect water in {water(source)}"
}

// The suspect water is the very one that was shared, so there's no route to add.
fn is_plain_water(contact: Contact) -> Bool {
  contact.from is :tank(_)
    and contact.via is :meeting(shared)
    and telling.source_water(store.board.record, contact) == shared
}

// Who or what was exposed at one step of a chain.
pub fn exposed(step: Exposure) -> Text {
  if step.host is :tank(_) and telling.water_of(store.board.record, step) is some(it) {
    "Water in {water(it)}"
  } else {
    host(step.host)
  }
}

pub fn cause(it: Cause) -> Text {
  match it {
    :entered => "Went into a quarantine tank"
    :mixed(contact) => "Began to share {route(contact.via)} with {host(contact.from)}"
    :rejoined(contact, _) => "Shared {route(contact.via)} again with {host(contact.from)}, whose clock had restarted that day"
    :sick => "Sick that day"
    :caught(contact, _) => catching(contact)
  }
}

fn catching(contact: Contact) -> Text {
  match (contact.to, contact.via) {
    (:group(_), :meeting(_)) => "Exposed by {giver(contact)}"
    (:group(_), via) => "Exposed by {route(via)}"
    (:tank(_), :net(_)) => "Made suspect by {route(contact.via)}"
    (:tank(_), :meeting(_)) if contact.from is :tank(_) => "Joined to {giver(contact)}"
    (:tank(_), :meeting(_)) => "Made suspect when {giver(contact)} came to share it"
    (:tank(_), _) => "Made suspect by {giver(contact)}, who were on it"
  }
}

// When a group can be cleared.
pub fn outlook(status: Status) -> Text {
  if status.standing is :cleared(_) { return "Cleared" }
  if status.standing is :gone(_) { return "Gone" }
  if status.standing is :recalled(_) { return "Waits for a tank" }
  if status.is_sick { return "Waits for recovery" }
  if status.is_held { return "Waits for clean water" }
  if status.standing is :waiting { return "Waits for a tank" }
  ready = status.ready_day() else panic("a group in quarantine has a clock")
  if ready <= calendar.today { "Ready to clear" } else { "Ready {calendar.short(ready)}" }
}

pub fn change_of_outlook(effect: Effect) -> Text {
  (before, after) = (outlook(effect.before), outlook(effect.after))
  if before == after { after } else { "{before} → {after}" }
}

// A line for each water that a change makes suspect or clean, or whose clean day it moves. The
// tanks of a loop that fare alike are named together.
pub fn water_changes(changes: [TankEffect]) -> List<Text> {
  changes.group_by(it => (it.water, it.before, it.after)).map(((supply, before, after), alike) => {
    names = alike.map(it => tank(it.tank)).join(", ")
    name = if supply is :on_loop(shared) { "{shared.label} ({names})" } else { names }
    match (before, after) {
      (_, none) => "{name}: Suspect → Clean"
      (none, some(now)) => "{name}: Clean → Suspect, clean {calendar.short(now)}"
      (some(was), some(now)) =>
        "{name}: Suspect, clean {calendar.short(was)} → {calendar.short(now)}"
    }
  })
}

// What a change costs one group, in a word or two.
pub fn cost(effect: Effect) -> Text {
  if effect.recall() is some(:gone) { return at_risk }
  if effect.recall() is some(:living) { return "Recalled" }
  match (effect.before.standing, effect.after.standing) {
    (:recalled(_), :cleared(_)) => "Cleared again"
    (_, :gone(_)) if effect.before.has_left_a_risk and not effect.after.has_left_a_risk =>
      "Warning lifted"
    (_, :gone(_)) => "Off the board"
    else => delay(effect.delay, effect.after.is_sick or effect.after.is_held)
  }
}

// What a move does to the group that's moved.
pub fn own_effect(choice: Choice) -> Text {
  effect = choice.own
  next = if effect.before.is_in_quarantine() {
    change_of_outlook(effect)
  } else {
    outlook(effect.after)
  }

  next + harm(choice.exposes_mover(), effect.recall())
}

table harm(is_exposed: Bool, recall: Recall?) -> Text {
  false | none          => ""
  true  | none          => ", and exposed"
  false | some(:living) => ", and recalled"
  true  | some(:living) => ", exposed and recalled"
  false | some(:gone)   => " ({at_risk})"
  true  | some(:gone)   => ", and exposed ({at_risk})"
}

pub fn why_not_cleared(status: Status) -> Text {
  name = status.group.details.name
  if status.is_sick { return "{name} can't be cleared while they're sick." }
  if status.is_held {
    return "{name} can't be cleared while they share water with a sick group."
  }

  if status.standing is :waiting {
    return "{name} can't be cleared before being observed in a tank."
  }

  if status.standing is :recalled(_) {
    return "{name} can't be cleared until they've come back to a tank and served their days."
  }

  ready = status.ready_day() else panic("a group in quarantine has a clock")
  "{name} can't be cleared until {calendar.short(ready)}, in {days(ready - calendar.today)}."
}

// While an illness goes on, a delay can only be told so far.
pub fn delay(count: Int, is_open_ended: Bool) -> Text {
  if count < 0 { return "{days(-count)} sooner" }
  if count == 0 {
    return if is_open_ended { "Held" } else { "No delay" }
  }

  if is_open_ended { "+{days(count)} or more" } else { "+{days(count)}" }
}

pub fn event(it: Event) -> Text {
  match it {
    :moved(id, into) => "{group(id)} went into {tank(into)}"
    :cleared(id) => "{group(id)} cleared for the research tanks"
    :gone(id) => "{group(id)} lost or sent away"
    :plumbed(id, some(shared)) => "{tank(id)} joined {shared.label}"
    :plumbed(id, none) => "{tank(id)} went onto its own water"
    :net(from, to) => "A net went from {tank(from)} to {tank(to)}"
    :fell_sick(id) => "{group(id)} fell sick"
    :recovered(id) => "{group(id)} recovered"
    :disinfected(cleaned) => "{water(cleaned)} was disinfected"
  }
}

pub fn dated(entry: Entry) -> Text { "{event(entry.event)}, {calendar.short(entry.day)}" }

pub fn refusal(it: Refusal) -> Text {
  match it {
    :in_the_future => "That day hasn't come yet."
    :not_in_the_room => "That group or tank is no longer in the room."
    :changed_elsewhere => "Another tab has changed this line."
    :before_arrival(day) => "They didn't arrive until {calendar.short(day)}."
    :after_leaving(day) => "They left the room for good on {calendar.short(day)}."
    :before_last_line(day) => "The logbook has them here after that, on {calendar.short(day)}."
    :changes_nothing => "That's how it already was on that day."
    :same_tank => "Choose two different tanks."
    :already_sick => "They're already logged as sick on that day."
    :not_sick => "They aren't logged as sick on that day."
    :not_ready => "They haven't completed their days."
    :not_in_a_tank => "They weren't in a tank at the end of that day."
    :moved_since(day) => "The logbook has them moving after that, on {calendar.short(day)}. If that's a mistake, strike it out first."
    :on_a_loop(shared) => "That tank shared {shared.label}'s water then. Disinfect the whole loop, or take the tank off it first."
    :has_animals => "There were animals on that water then. Log their move or their loss first."
  }
}
