// Why a line has the same place in the history, however late it's written. Nothing here is run.
import ./facts
import ./logbook { Day, Entry, Line }

// A line can be written before or after those of other days, and the history is the same.
pub proof fn history_is_the_same(
  late: [Entry],
  on_time: [Entry],
  before: [Line],
  since: [Line],
  line: Line,
  today: Day,
) {
  require facts.is_history_of(late, before + since + [line], today)
  require facts.is_history_of(on_time, before + [line] + since, today)
  require every it in since { it.is_struck or it.entry.day != line.entry.day }
  claim late == on_time

  spec (earlier, later) = (counted(before, today), counted(since, today))
  counted_in_parts(before, since, [line], today)
  counted_in_parts(before, [line], since, today)
  if counted([line], today).is_empty() {
    stable_sorts_agree(late, on_time, earlier + later, (a, b) => a.day < b.day)
  } else {
    sorts_the_same(late, on_time, earlier, later, line.entry)
  }
}

spec fn counted(lines: [Line], today: Day) -> [Entry] {
  lines.filter(line => not line.is_struck).map(line => line.entry).filter(it => it.day <= today)
}

proof fn counted_in_parts(first: [Line], second: [Line], third: [Line], today: Day) {
  claim counted(first + second + third, today)
    == counted(first, today) + counted(second, today) + counted(third, today)

  counted_in_two(first + second, third, today)
}

proof fn counted_in_two(first: [Line], second: [Line], today: Day) {
  claim counted(first + second, today) == counted(first, today) + counted(second, today)
}

// Moving the entry up the logbook changes some positions, but not their order within any day.
proof fn sorts_the_same(
  late: [Entry],
  on_time: [Entry],
  before: [Entry],
  since: [Entry],
  entry: Entry,
) {
  require is_sorted_from(late, before + since + [entry])
  require is_sorted_from(on_time, before + [entry] + since)
  require every it in since { it.day != entry.day }
  claim late == on_time

  spec (from, to) = (before.size + since.size, before.size)
  spec (written, timely) = (before + since + [entry], before + [entry] + since)
  spec order = order_of(written)
  spec moved = order.map(it => moved_up(it, from, to))

  // The new positions pick out the same entries, and each of them once.
  prove every at in 0..written.size { timely[moved_up(at, from, to)] == written[at] }
  prove every at in 0..timely.size { moved.count_of(at) == 1 } by {
    counts_move_up(order, from, to, if at == to { from } else if at > to { at - 1 } else { at })
  }

  follows_order(late, written, order)
  follows_order(on_time, timely, moved)
}

spec fn is_sorted_from(history: [Entry], entries: [Entry]) -> Bool {
  facts.is_in_order(history) and keeps_ties(history, entries, (a, b) => a.day < b.day)
}

// `order` has each entry's position once, by day and then by position.
spec fn is_order_of(order: [Int], entries: [Entry]) -> Bool {
  order.size == entries.size
    and (every at in order { 0 <= at < entries.size })
    and (every at in 0..entries.size { order.count_of(at) == 1 })
    and every j in 0..order.size {
      every i in 0..j {
        (entries[order[i]].day, order[i]) < (entries[order[j]].day, order[j])
      }
    }
}

spec fn order_of(entries: [Entry]) -> [Int] {
  claim is_order_of(result, entries)

  last = entries.last() else return []
  earlier = order_of(entries[..entries.size - 1])
  place = earlier.find_where(at => entries[at].day > last.day) else earlier.size
  earlier[..place] + [entries.size - 1] + earlier[place..]
}

proof fn follows_order(history: [Entry], entries: [Entry], order: [Int]) {
  require is_sorted_from(history, entries) and is_order_of(order, entries)
  claim history.size == order.size and every i, at in order { history[i] == entries[at] }

  spec gathered = order.map(at => entries[at])
  keeps_ties_by_indexes(gathered, entries, order, (a, b) => a.day < b.day)
  stable_sorts_agree(history, gathered, entries, (a, b) => a.day < b.day)
}

// Where the entry at this position is, once the one at `from` has been moved up to `to`.
spec fn moved_up(at: Int, from: Int, to: Int) -> Int {
  if at == from { to } else if to <= at < from { at + 1 } else { at }
}

proof fn counts_move_up(order: [Int], from: Int, to: Int, at: Int) {
  require to <= from
  claim order.map(it => moved_up(it, from, to)).count_of(moved_up(at, from, to))
    == order.count_of(at)
}
