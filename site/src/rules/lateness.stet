// Where a line goes in the history, which is the same however late it's written. Nothing here is
// run.
import ./facts
import ./logbook { Day, Entry, GroupId, Line }

// A line can be written before or after those of other days, and the history is the same.
pub proof fn history_is_the_same(
  late: [Entry],
  on_time: [Entry],
  before: [Line],
  since: [Line],
  line: Line,
  today: Day,
) {
  require facts.is_history_of(late, before + since + [line], today)
  require facts.is_history_of(on_time, before + [line] + since, today)
  require every it in since { it.is_struck or it.entry.day != line.entry.day }
  claim late == on_time

  spec (earlier, later) = (counted(before, today), counted(since, today))
  counted_in_parts(before, since, [line], today)
  counted_in_parts(before, [line], since, today)
  if counted([line], today).is_empty() {
    stable_sorts_agree(late, on_time, earlier + later, (a, b) => a.day < b.day)
  } else {
    sorts_the_same(late, on_time, earlier, later, line.entry)
  }
}

spec fn counted(lines: [Line], today: Day) -> [Entry] {
  lines.filter(line => not line.is_struck).map(line => line.entry).filter(it => it.day <= today)
}

proof fn counted_in_parts(first: [Line], second: [Line], third: [Line], today: Day) {
  claim counted(first + second + third, today)
    == counted(first, today) + counted(second, today) + counted(third, today)

  counted_in_two(first + second, third, today)
}

proof fn counted_in_two(first: [Line], second: [Line], today: Day) {
  claim counted(first + second, today) == counted(first, today) + counted(second, today)
}

// Moving the entry up the logbook changes some positions, but not their order within any day.
proof fn sorts_the_same(
  late: [Entry],
  on_time: [Entry],
  before: [Entry],
  since: [Entry],
  entry: Entry,
) {
  require is_sorted_from(late, before + since + [entry])
  require is_sorted_from(on_time, before + [entry] + since)
  require every it in since { it.day != entry.day }
  claim late == on_time

  spec (from, to) = (before.size + since.size, before.size)
  spec (written, timely) = (before + since + [entry], before + [entry] + since)
  spec order = order_of(written)
  spec moved = order.map(it => moved_up(it, from, to))

  // The new positions pick out the same entries, and each of them once.
  prove every at in 0..written.size { timely[moved_up(at, from, to)] == written[at] }
  prove every at in 0..timely.size { moved.count_of(at) == 1 } by {
    counts_move_up(order, from, to, if at == to { from } else if at > to { at - 1 } else { at })
  }

  follows_order(late, written, order)
  follows_order(on_time, timely, moved)
}

spec fn is_sorted_from(history: [Entry], entries: [Entry]) -> Bool {
  facts.is_in_order(history) and keeps_ties(history, entries, (a, b) => a.day < b.day)
}

// `order` has each entry's position once, by day and then by position.
spec fn is_order_of(order: [Int], entries: [Entry]) -> Bool {
  order.size == entries.size
    and (every at in order { 0 <= at < entries.size })
    and (every at in 0..entries.size { order.count_of(at) == 1 })
    and every j in 0..order.size {
      every i in 0..j {
        (entries[order[i]].day, order[i]) < (entries[order[j]].day, order[j])
      }
    }
}

spec fn order_of(entries: [Entry]) -> [Int] {
  claim is_order_of(result, entries)

  last = entries.last() else return []
  earlier = order_of(entries[..entries.size - 1])
  place = earlier.find_where(at => entries[at].day > last.day) else earlier.size
  earlier[..place] + [entries.size - 1] + earlier[place..]
}

proof fn follows_order(history: [Entry], entries: [Entry], order: [Int]) {
  require is_sorted_from(history, entries) and is_order_of(order, entries)
  claim history.size == order.size and every i, at in order { history[i] == entries[at] }

  spec gathered = order.map(at => entries[at])
  keeps_ties_by_indexes(gathered, entries, order, (a, b) => a.day < b.day)
  stable_sorts_agree(history, gathered, entries, (a, b) => a.day < b.day)
}

// Where the entry at this position is, once the one at `from` has been moved up to `to`.
spec fn moved_up(at: Int, from: Int, to: Int) -> Int {
  if at == from { to } else if to <= at < from { at + 1 } else { at }
}

proof fn counts_move_up(order: [Int], from: Int, to: Int, at: Int) {
  require to <= from
  claim order.map(it => moved_up(it, from, to)).count_of(moved_up(at, from, to))
    == order.count_of(at)
}

// A line that's written last goes after those of its own day, and ahead of all the later ones.
pub proof fn goes_last_in_its_day(
  history: [Entry],
  extended: [Entry],
  lines: [Line],
  entry: Entry,
  through: Day,
) {
  require facts.is_history_of(history, lines, through)
  require facts.is_history_of(extended, lines + [Line { entry }], through)
  claim extended == if entry.day <= through { with_entry(history, entry) } else { history }

  counted_in_two(lines, [Line { entry }], through)
  is_by_day(history, counted(lines, through))
  is_by_day(extended, counted(lines + [Line { entry }], through))
}

// An earlier day's history is the start of a later one's.
pub proof fn begins_with_the_earlier(
  earlier: [Entry],
  later: [Entry],
  lines: [Line],
  day: Day,
  today: Day,
) {
  require facts.is_history_of(earlier, lines, day) and facts.is_history_of(later, lines, today)
  require day <= today
  claim earlier == later.filter(it => it.day <= day)

  is_by_day(earlier, counted(lines, day))
  is_by_day(later, counted(lines, today))
  cuts_the_same(counted(lines, today), day)
  cuts_twice(lines.filter(line => not line.is_struck).map(line => line.entry), day, today)
}

pub spec fn with_entry(history: [Entry], entry: Entry) -> [Entry] {
  history.filter(it => it.day <= entry.day) + [entry] + history.filter(it => it.day > entry.day)
}

// The history, built up a line at a time.
spec fn by_day(entries: [Entry]) -> [Entry] {
  last = entries.last() else return []
  with_entry(by_day(entries[..entries.size - 1]), last)
}

proof fn is_by_day(history: [Entry], entries: [Entry]) {
  require is_sorted_from(history, entries)
  claim history == by_day(entries)

  follows_order(history, entries, order_of(entries))
  order_is_by_day(entries)
}

proof fn order_is_by_day(entries: [Entry]) {
  claim order_of(entries).map(at => entries[at]) == by_day(entries)

  last = entries.last() else return
  spec earlier = entries[..entries.size - 1]
  order_is_by_day(earlier)
  spec order = order_of(earlier)
  spec place = order.find_where(at => entries[at].day > last.day) else order.size
  splits_at(by_day(earlier), last.day, place)
}

proof fn splits_at(history: [Entry], day: Day, place: Int) {
  require 0 <= place <= history.size
  require every at, it in history { (it.day <= day) == (at < place) }
  claim history.filter(it => it.day <= day) == history[..place]
  claim history.filter(it => it.day > day) == history[place..]

  if history.size > 0 {
    splits_at(history[..history.size - 1], day, min(place, history.size - 1))
  }
}

// The later days can be cut off before the lines are sorted, or after.
proof fn cuts_the_same(entries: [Entry], day: Day) {
  claim by_day(entries).filter(it => it.day <= day) == by_day(entries.filter(it => it.day <= day))

  last = entries.last() else return
  spec earlier = entries[..entries.size - 1]
  cuts_the_same(earlier, day)
  cuts_around(by_day(earlier), last, day)
}

proof fn cuts_around(history: [Entry], entry: Entry, day: Day) {
  spec kept = history.filter(it => it.day <= day)
  claim with_entry(history, entry).filter(it => it.day <= day)
    == if entry.day <= day { with_entry(kept, entry) } else { kept }

  if entry.day <= day {
    cuts_twice(history, entry.day, day)
  } else {
    cuts_twice(history, day, entry.day)
  }
}

proof fn cuts_twice(entries: [Entry], first: Day, second: Day) {
  require first <= second

  spec (shorter, longer) =
    (entries.filter(it => it.day <= first), entries.filter(it => it.day <= second))
  claim longer.filter(it => it.day <= first) == shorter
  claim shorter.filter(it => it.day <= second) == shorter
  claim longer.filter(it => it.day > first)
    == entries.filter(it => it.day > first).filter(it => it.day <= second)

  if entries.size > 0 { cuts_twice(entries[..entries.size - 1], first, second) }
}
