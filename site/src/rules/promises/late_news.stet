// What's promised of a line that's logged after the day that it's about.
import ../board { Board, Standing, Status }
import ../checks
import ../evidence
import ../facts
import ../lateness
import ../logbook { Day, Entry, GroupId, Line }
import ../room { Room }

// A clearance that's logged late gives the same board as if it had been logged last thing on its
// own day, and so does any other line. `since` has the lines that were written in between.
pub proof fn a_late_line_gives_the_same_board(
  late: Room,
  on_time: Room,
  before: [Line],
  since: [Line],
  line: Line,
  today: Day,
) {
  require late.lines == before + since + [line] and on_time.lines == before + [line] + since
  require every it in since { it.is_struck or it.entry.day != line.entry.day }
  require late.groups == on_time.groups and late.suspect_days == on_time.suspect_days
  claim if Board(late, today) returns shown {
    if Board(on_time, today) returns expected { identical(shown, expected) }
  }

  if Board(late, today) returns shown {
    if Board(on_time, today) returns expected {
      lateness.history_is_the_same(
        shown.record.history, expected.record.history, before, since, line, today,
      )
    }
  }
}

// Whether late news of a net or a clearance is accepted doesn't depend on which is typed first.
pub proof fn late_news_is_taken_in_either_order(
  room: Room,
  with_net: Room,
  with_clearance: Room,
  net: Entry,
  clearance: Entry,
  today: Day,
) {
  require net.event is :net(_, _) and clearance.event is :cleared(_) and clearance.day < today
  require has_one_more_line(with_net, room, net)
  require has_one_more_line(with_clearance, room, clearance)
  require logbook.history(room.entries(), clearance.day) returns _
  require logbook.history(with_net.entries(), clearance.day) returns _
  claim (checks.refusal(with_net, clearance, today) is none)
    == (checks.refusal(room, clearance, today) is none)
  claim (checks.refusal(with_clearance, net, today) is none)
    == (checks.refusal(room, net, today) is none)

  :cleared(id) = clearance.event else return
  spec history = logbook.history(room.entries(), clearance.day)
  spec extended = logbook.history(with_net.entries(), clearance.day)
  lateness.goes_last_in_its_day(history, extended, room.lines, net, clearance.day)
  a_net_moves_nobody(history, net, id)
}

// Once an earlier clearance is accepted, it's what took its group out of the room. So the group is
// recalled from that day just if its days weren't complete, and is otherwise in Cleared.
pub proof fn leaving_too_soon_is_a_recall(
  room: Room,
  saved: Room,
  board: Board,
  status: Status,
  entry: Entry,
) {
  spec (id, today) = (status.group.id, board.today())

  require entry.event == :cleared(id) and entry.day < today
  require checks.refusal(room, entry, today) is none and has_one_more_line(saved, room, entry)
  require board.is_of(saved) and board.statuses.has(status)
  require every line in room.lines { line.is_struck or line.entry.event != :gone(id) }
  require logbook.history(room.entries(), entry.day) returns _
  require logbook.history(room.entries(), today) returns _

  claim status.standing
    == if status.start is some(start) and entry.day - start >= status.group.details.days {
      Standing.cleared(entry.day)
    } else {
      Standing.recalled(entry.day)
    }

  spec then = logbook.history(room.entries(), entry.day)
  spec now = logbook.history(room.entries(), today)
  lateness.goes_last_in_its_day(now, board.record.history, room.lines, entry, today)
  lateness.begins_with_the_earlier(then, now, room.lines, entry.day, today)
  spec since = now.filter(it => it.day > entry.day)
  prove every it in now { room.lines.has(Line { entry: it }) } by {
    evidence.history_is_as_written(now, room.lines, today, it)
  }

  stays_the_last_exit(then, entry, since, id)
  prove board.record.history == then + [entry] + since
  prove facts.last_exit(board.record.history, id) == entry
  prove every it in board.record.history { it.event != :gone(id) }
  is_judged_by_its_exit(board, status, entry)
}

pub spec fn has_one_more_line(saved: Room, room: Room, entry: Entry) -> Bool {
  saved.lines == room.lines + [Line { entry }]
    and saved.groups == room.groups
    and saved.tanks == room.tanks
}

// The rest is only for the proofs.

// A net leaves every group where it was.
proof fn a_net_moves_nobody(history: [Entry], net: Entry, group: GroupId) {
  require facts.is_in_order(history) and net.event is :net(_, _)
  claim facts.tank_after(lateness.with_entry(history, net), group)
    == facts.tank_after(history, group)

  if history.size > 0 { a_net_moves_nobody(history[..history.size - 1], net, group) }
}

// A clearance that takes a group out of its tank is its last exit, until it moves again.
proof fn stays_the_last_exit(before: [Entry], entry: Entry, since: [Entry], group: GroupId) {
  require entry.event == :cleared(group) and facts.tank_after(before, group) is not none
  require every it in since { not (facts.begins_a_turn(it) and it.event.group() == group) }
  claim facts.tank_after(before + [entry] + since, group) is none
  claim facts.last_exit(before + [entry] + since, group) == entry

  if since.size > 0 {
    stays_the_last_exit(before, entry, since[..since.size - 1], group)
  }
}

proof fn is_judged_by_its_exit(board: Board, status: Status, exit: Entry) {
  spec (history, id) = (board.record.history, status.group.id)

  require board.statuses.has(status) and every it in history { it.event != :gone(id) }
  require facts.last_exit(history, id) == exit and exit.event == :cleared(id)

  claim status.standing
    == if status.start is some(start) and exit.day - start >= status.group.details.days {
      Standing.cleared(exit.day)
    } else {
      Standing.recalled(exit.day)
    }

  evidence.an_exit_follows_a_move(history, id)
}
