// What the logbook says, read straight from its lines. The replay is proved against this, so it
// calls none of the replay's code. Nothing here is run.
import ./logbook { Day, Entry, GroupId, Line }

// A history has the lines up to a day that aren't struck out. The days are in order, and the lines
// of each are in the order that they were written.
pub spec fn is_history_of(history: [Entry], lines: [Line], through: Day) -> Bool {
  standing = lines.filter(line => not line.is_struck).map(line => line.entry)
  is_in_order(history)
    and keeps_ties(history, standing.filter(entry => entry.day <= through), (a, b) => a.day < b.day)
}

pub spec fn is_in_order(history: [Entry]) -> Bool {
  every j in 0..history.size {
    every i in 0..j { history[i].day <= history[j].day }
  }
}

// The group fell sick on this day or before it, and nothing ended that illness on an earlier day.
pub spec fn is_sick_on(history: [Entry], group: GroupId, day: Day) -> Bool {
  any onset in 0..history.size {
    history[onset].event == :fell_sick(group)
      and history[onset].day <= day
      and lasts_until(history, onset, group, day)
  }
}

pub spec fn lasts_until(history: [Entry], onset: Int, group: GroupId, day: Day) -> Bool {
  every at in 0..history.size {
    if ends_illness(history, onset, at, group) { history[at].day >= day }
  }
}

// The group fell sick, and nothing has ended that illness.
pub spec fn is_still_sick(history: [Entry], group: GroupId) -> Bool {
  any onset in 0..history.size {
    history[onset].event == :fell_sick(group) and has_no_end(history, onset, group)
  }
}

pub spec fn has_no_end(history: [Entry], onset: Int, group: GroupId) -> Bool {
  every at in 0..history.size { not ends_illness(history, onset, at, group) }
}

// An illness is ended by a recovery that comes after it, or by a loss on its day or later.
pub spec fn ends_illness(history: [Entry], onset: Int, at: Int, group: GroupId) -> Bool {
  (history[at].event == :recovered(group) and at > onset)
    or (history[at].event == :gone(group) and history[at].day >= history[onset].day)
}
