// A group that leaves its tankmates, and comes back to them that day.
import test_tabs { BrowserTab, css }
import ./rules/logbook { Entry }
import ./rules/room { Details }
import ./rules/sample
import ./steps { drag_to_tank, march_1, on_card, open_room, open_sheet }

with test_tabs

// Stars and Urchins have shared Q1 since February 8, and Snails went into Q2 today.
fn open_tankmates() -> BrowserTab {
  var room = sample.empty_room()
  for _, (name, days_ago, at) in [("Stars", 21, 0), ("Urchins", 21, 0), ("Snails", 0, 1)] {
    arrived = march_1 - days_ago
    id = room.add_group(Details { name, kind: :star, count: 5, arrived, days: 21 })
    room.write(Entry { day: arrived, event: :moved(id, room.tanks[at].id) })
  }

  open_room(room)
}

fn move_stars(tab: BrowserTab, tank: Str) {
  drag_to_tank(tab, "Stars", tank)
  tab.click("Put them in {tank}")
}

test "a tankmate that visits a newcomer restarts the group that it rejoins" {
  tab = open_tankmates()
  move_stars(tab, "Q2")
  expect on_card(tab, "Urchins", "outlook") == "Ready to clear"
  tab.press_in("Move Stars", "space")
  expect tab.texts(css("[data-name=Q1] .cost")) == ["+21 days"]
  tab.press("escape")
  move_stars(tab, "Q1")
  expect ["outlook", "badge", "reason"].map(part => on_card(tab, "Urchins", part))
    == ["Ready Mar 22", "", "Restarted Mar 1 by sharing water again with Stars, on their day 0"]
  open_sheet(tab, "Urchins")
  expect tab.texts(css(".chain strong")) == ["Stars, Mar 1", "Urchins, Mar 1"]
  expect tab.texts(css(".chain small")) == [
    "Began to share the water in Q2 with Snails",
    "Shared the water in Q1 again with Stars, whose clock had restarted that day",
  ]
}

test "a visit to empty water restarts nobody" {
  tab = open_tankmates()
  for tank in ["Q3", "Q1"] { move_stars(tab, tank) }
  for name in ["Stars", "Urchins"] { expect on_card(tab, name, "outlook") == "Ready to clear" }
}
