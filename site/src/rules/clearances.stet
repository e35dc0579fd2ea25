// When a clearance can be logged, given that its day has come and its group was here then.
import ./board { Board }
import ./checks { Refusal }
import ./facts
import ./logbook { Day, GroupId }
import ./room { Room }
import ./scenes

// Either way, the group has to be in a tank as the day ends.
pub fn refusal(room: Room, id: GroupId, day: Day, today: Day) -> Refusal? {
  proved require day <= today

  // Today's clearance lets a group go, so it needs the days complete.
  claim if day == today {
    if Board(room, today) returns board { (result is none) == is_due(board, id, today) }
  }

  // An earlier one only says that the group went, so it just has to fit the later lines. If it was
  // too soon, then the board recalls the group.
  claim if day < today {
    if logbook.history(room.entries(), day) returns history {
      (result is none)
        == (facts.tank_after(history, id) is not none and stays_put_after(room, id, day))
    }
  }

  if not scenes.layout_on(room.entries(), day).tanks.has(id) { return :not_in_a_tank }
  if day == today { refusal_for_today(room, id, today) } else { refusal_for_earlier(room, id, day) }
}

fn refusal_for_today(room: Room, id: GroupId, today: Day) -> Refusal? {
  status = Board(room, today).status(id) else return :not_ready
  if status.can_be_cleared(today) { none } else { :not_ready }
}

fn refusal_for_earlier(room: Room, id: GroupId, day: Day) -> Refusal? {
  last = try last_change_of_place(room, id)
  if last > day { :moved_since(last) } else { none }
}

// The group is in a tank, and by this day it has had its full number since its clock began.
spec fn is_due(board: Board, id: GroupId, day: Day) -> Bool {
  any status in board.statuses {
    status.group.id == id
      and status.standing is :observed(_)
      and status.start is some(start)
      and day - start >= status.group.details.days
  }
}

// No line that isn't struck out changes the group's place on a later day, whether to a tank or out
// of the room. Those are the lines about a group that begin a turn.
pub spec fn stays_put_after(room: Room, id: GroupId, day: Day) -> Bool {
  every line in room.lines {
    if not line.is_struck and line.entry.event.group() == id and facts.begins_a_turn(line.entry) {
      line.entry.day <= day
    }
  }
}

// The day of the group's latest move, clearance or loss.
fn last_change_of_place(room: Room, group: GroupId) -> Day? {
  claim every day: Day {
    stays_put_after(room, group, day) == ((result else day) <= day)
  }

  room.entries()
    .filter(entry => entry.event is :moved(who, _) | :cleared(who) | :gone(who) and who == group)
    .map(entry => entry.day)
    .max()
}
