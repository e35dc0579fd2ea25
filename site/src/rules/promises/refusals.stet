// Which lines are turned away, and which never are. checks.stet and clearances.stet say just when
// each is refused.
import ../board { Board, Status }
import ../checks
import ../clearances
import ../facts
import ../logbook { Day, Entry }
import ../room { Group, Room }
import ./clocks
import ./rule_2_full_days

// A clearance for today is refused until the days are complete since each exposure that the logbook
// gives. `board` is the room today.
pub proof fn an_early_clearance_is_refused(
  room: Room,
  board: Board,
  group: Group,
  exposed_on: Day,
  entry: Entry,
) {
  require Board(room, entry.day) returns _ and identical(board, Board(room, entry.day))
  require room.groups.has(group) and entry.event == :cleared(group.id)
  require rule_2_full_days.is_restarted(board.record.history, room, group.id, exposed_on)
  require exposed_on <= entry.day < exposed_on + group.details.days
  claim checks.refusal(room, entry, entry.day) is not none

  prove every status in board.statuses {
    if status.group.id == group.id {
      status.group == group and rule_2_full_days.serves_from(status, exposed_on)
    }
  } by {
    rule_2_full_days.every_exposure_is_served(room, board, status, exposed_on)
  }
}

// A group that was in a tank as a day ended can be cleared for that day if its days were complete
// since every such exposure. That's still so on any later day, as long as it hasn't moved since.
pub proof fn a_due_clearance_is_written(room: Room, board: Board, status: Status, today: Day) {
  require Board(room, board.today()) returns _ and identical(board, Board(room, board.today()))
  require board.statuses.has(status) and checks.is_here(room, status.group.id, board.today())
  require status.standing is :observed(_) and status.start is not none
  require every day: Day {
    if day <= board.today()
        and rule_2_full_days.is_restarted(board.record.history, room, status.group.id, day) {
      day + status.group.details.days <= board.today()
    }
  }

  require today == board.today()
    or (today > board.today() and clearances.stays_put_after(room, status.group.id, board.today()))

  claim checks.refusal(room, Entry { day: board.today(), event: :cleared(status.group.id) }, today)
    is none

  clocks.every_clock_has_a_reason(room, board, status)
}

// Bad news is never turned away, however late it comes. A net between two of the room's tanks can
// always be written, and so can an illness, unless the logbook has that group sick already. So can
// the news that a group left its tank on an earlier day, however few of its days it had served.
pub proof fn bad_news_is_written(room: Room, entry: Entry, today: Day) {
  require entry.day <= today

  spec tanks = room.tanks.map(tank => tank.id)
  claim if entry.event is :net(from, to) and from != to and tanks.has(from) and tanks.has(to) {
    checks.refusal(room, entry, today) is none
  }

  claim if entry.event is :fell_sick(id) and checks.is_here(room, id, entry.day) {
    if logbook.history(room.entries(), entry.day) returns history {
      checks.refusal(room, entry, today) is none or facts.is_sick_on(history, id, entry.day)
    }
  }

  claim if entry.event is :cleared(id)
      and entry.day < today
      and checks.is_here(room, id, entry.day)
      and clearances.stays_put_after(room, id, entry.day) {
    if logbook.history(room.entries(), entry.day) returns history {
      checks.refusal(room, entry, today) is none or facts.tank_after(history, id) is none
    }
  }
}
