// Why a group stands where it does, for the page to put into words.
import ./board { Status }
import ./logbook { Day, GroupId }
import ./record { Record }
import ./room { Days }
import ./telling
import ./tracing { Exposure }

// What most needs to be known about a group, with the most urgent first.
pub table Condition | label: Str {
  sick              | "Sick"
  recalled          | "Recalled"
  held              | "On hold"
  exposed           | "Exposed"
  ready             | "Ready"
}

pub fn condition(status: Status, today: Day) -> Condition? {
  claim if result == some(Condition.ready) { status.can_be_cleared(today) }
  claim (result == some(Condition.sick)) == status.is_sick

  if status.is_sick { return :sick }
  if status.standing is :recalled(_) { return :recalled }
  if status.standing is not :observed(_) { return none }
  if status.is_held { return :held }
  if status.has_served(today) { return :ready }
  if status.last_illness is some(day) and today - day < status.group.details.days {
    :exposed
  } else {
    none
  }
}

// How many of its days a group has completed.
pub fn days_served(status: Status, today: Day) -> Int {
  // The bar is full just when the days are complete.
  claim (result == status.group.details.days) == status.has_served(today)

  if status.standing is :recalled(_) { return 0 }
  min(today - (status.start else today), status.group.details.days)
}

// The one thing that a group's card gives as its reason.
pub type Reason =
  | sick(since: Day)
  | arrived(on: Day)
  | cleared(on: Day)
  | gone(on: Day)
  | left_too_soon(ShortStay)
  | clock(from: Exposure)

pub fn reason(record: Record, status: Status) -> Reason? {
  id = status.group.id
  if record.spells.first_where(it => it.group == id and it.until is none) is some(spell) {
    return :sick(spell.from)
  }

  if warning(record, status) is some(:recalled_for_days(stay)) { return :left_too_soon(stay) }
  match status.standing {
    :waiting => :arrived(status.group.details.arrived)
    :cleared(on) => :cleared(on)
    :gone(on) => :gone(on)
    :observed(_) | :recalled(_) => :clock(try latest_cause(record, id))
  }
}

// A group left on this day, when it had served only some of its days.
pub data ShortStay { left: Day, served: Int, days: Days }

// Why a group shouldn't have gone to the research tanks when it did.
pub type Warning =
  | recalled_for_days(ShortStay)
  | recalled_for_exposure(cleared_on: Day)
  | gone_short_of_days
  | gone_with_exposure

// A group is only short of days if its clock runs from the day that it went into a tank.
pub fn warning(record: Record, status: Status) -> Warning? {
  if status.standing is not :recalled(_) and not status.has_left_a_risk { return none }
  match (status.standing, entry_day(record, status.group.id)) {
    (:recalled(left), some(entered)) => :recalled_for_days(ShortStay {
      left,
      served: left - entered,
      days: status.group.details.days,
    })
    (:recalled(on), none) => :recalled_for_exposure(on)
    (_, some(_)) => :gone_short_of_days
    (_, none) => :gone_with_exposure
  }
}

// The day that a group went into a tank, if its clock runs from that and not from an exposure.
fn entry_day(record: Record, group: GroupId) -> Day? {
  latest = try latest_cause(record, group)
  if latest.cause is :entered { latest.time.day } else { none }
}

// The exposure that a group's clock runs from. Of several on that day, it's the most telling.
pub fn latest_cause(record: Record, group: GroupId) -> Exposure? {
  day = try record.latest_exposure(group)
  record.exposures
    .filter(it => it.host == :group(group) and it.time.day == day)
    .map(it => telling.retold(record, it, record.contacts))
    .min_by(it => rank(record, it))
}

fn rank(record: Record, exposure: Exposure) -> Int {
  match exposure.cause {
    :sick => 0
    :caught(_, _) => if telling.is_echo(record, exposure) { 4 } else { 1 }
    :entered => 2
    :mixed(_) => 3
    :rejoined(_, _) => 5
  }
}
