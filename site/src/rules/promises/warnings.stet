// What a form is sure to warn of. The warnings about the research tanks are claims of `Board`.
import ../board { Board, Status }
import ../evidence
import ../facts
import ../illness
import ../lateness
import ../logbook { Entry, GroupId, Line }
import ../room { Room }
import ./late_news

// An illness never ends unannounced as it's reported. If the form has no recovery to warn of, then
// a group that hasn't been lost is sick once that line is written.
pub proof fn an_illness_shows_or_is_warned_of(
  room: Room,
  saved: Room,
  board: Board,
  status: Status,
  entry: Entry,
) {
  spec (id, today) = (status.group.id, board.today())

  require entry.event == :fell_sick(id) and entry.day <= today
  require late_news.has_one_more_line(saved, room, entry)
    and board.is_of(saved)
    and board.statuses.has(status)
  require every line in room.lines { line.is_struck or line.entry.event != :gone(id) }
  require logbook.history(room.entries(), today) returns _

  claim status.is_sick or illness.next_recovery(room.lines, id, entry.day) is not none

  if illness.next_recovery(room.lines, id, entry.day) is not none { return }
  spec now = logbook.history(room.entries(), today)
  lateness.goes_last_in_its_day(now, board.record.history, room.lines, entry, today)
  prove every it in now { room.lines.has(Line { entry: it }) } by {
    evidence.history_is_as_written(now, room.lines, today, it)
  }

  stays_sick(now.filter(it => it.day <= entry.day), entry, now.filter(it => it.day > entry.day), id)
}

// A recovery that comes before an illness doesn't end it.
proof fn stays_sick(before: [Entry], entry: Entry, since: [Entry], id: GroupId) {
  require entry.event == :fell_sick(id) and every it in before { it.event != :gone(id) }
  require every it in since { it.event != :gone(id) and it.event != :recovered(id) }
  claim facts.is_still_sick(before + [entry] + since, id)
}
