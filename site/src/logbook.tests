// What the Logbook lists, and in which order.
import random
import test_tabs { BrowserTab, css, open_tab, wait }
import ./rules/helpers { ann, room_with, t1, t2 }
import ./rules/logbook { Entry, Event }
import ./rules/room { Room }
import ./steps { logbook_lines, march_1, open_room, put_in_tank }

with test_tabs

test "the logbook lists what happened, with the newest first" {
  tab = open_tab("/")
  tab.click("Logbook")
  expect tab.count(css("tbody tr")) == 16
  expect logbook_lines(tab)[..4] == [
    "A net went from Q2 to Q4",
    "Staghorn frags cleared for the research tanks",
    "Clownfish went into Hospital",
    "Clownfish fell sick",
  ]
  expect tab.texts(css("tbody tr:first-child td"))
    == ["Feb 27, 2027", "Net", "A net went from Q2 to Q4", "The small green net", "Strike out"]
}

test "sorted oldest first, a day's lines come in the order that they were logged" {
  tab = open_tab("/")
  for tank in ["Q8", "Q6"] { put_in_tank(tab, "Day octopus", tank) }
  tab.click("Logbook")
  expect logbook_lines(tab)[0] == "Day octopus went into Q6"
  tab.click("Day")
  expect logbook_lines(tab)[..3] == ["Q1 joined Loop A", "Q2 joined Loop A", "Q3 joined Loop A"]
  expect logbook_lines(tab)[16..] == ["Day octopus went into Q8", "Day octopus went into Q6"]
}

// Two pages of lines about a few days, written in no order. Each line's note is its position.
fn room_with_late_lines(seed: u64) -> Room {
  var room = room_with([]), dice = random.new(seed)
  events: List<Event> = [:moved(ann, t1), :moved(ann, t2), :net(t1, t2), :plumbed(t1, :a)]
  for position in 0..40 {
    day = march_1 - dice.below(4)
    room.write(Entry { day, event: events[dice.below(4)], note: "{position}" })
    room.set_struck(position, dice.below(5) == 0)
  }

  room
}

fn notes_on_both_pages(tab: BrowserTab) -> List<Text> {
  notes = css("tbody td:nth-child(4)")
  first = tab.texts(notes)
  tab.click("Next page")
  first + tab.texts(notes)
}

test "oldest first is the order in which lines count, and newest first is its exact reverse" {
  set_time_limit(120s)
  (seed, is_phone) = each((1, false), (2, false), (3, true))
  room = room_with_late_lines(u64(seed))
  as_counted = logbook.history(room.lines.map(it => it.entry), march_1).map(entry => entry.note)
  tab = open_room(room)
  if is_phone { tab.resize(360, 740) }
  tab.click("Logbook")
  expect notes_on_both_pages(tab) == as_counted.reversed()
  for _, (sort, expected) in [("day", as_counted), ("-day", as_counted.reversed())] {
    if is_phone { tab.type("Sort by", sort) } else { tab.click("Day") }
    expect notes_on_both_pages(tab) == expected
  }
}

test "a search for a full date finds just that day's lines" {
  tab = open_tab("/")
  tab.click("Logbook")
  tab.type(css(".logbook input[type=search]"), "2027-02-16")
  wait(1s)
  expect logbook_lines(tab) == ["Hermit crabs went into Q2", "Clownfish went into Q1"]
}
