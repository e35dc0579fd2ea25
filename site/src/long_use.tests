// The page after three busy years.
import test_tabs { css }
import ./rules/logbook { Entry, Loop }
import ./rules/room { Details, Room }
import ./steps {
  chain, column, fill_in_days, fill_in_illness, fill_in_suspect_days, log_clearance, logbook_lines,
  march_1, on_card, open_room, pick_for_tank, press_on_sheet, previewed_water, report_illness,
}

with test_tabs

// A group arrives every five days and leaves after fifty, and every tenth falls sick. A net is
// borrowed as each one arrives. The first `plumbed` of the twelve tanks are on loops.
fn busy_room(sick_days: Int = 7, plumbed: Int = 8, tanks_a_loop: Int = 2) -> Room {
  var room = Room()
  first = march_1 - 1095
  tanks = List.filled_by(12, at => room.add_tank("T{at + 1}"))
  for at in 0..plumbed {
    room.write(Entry { day: first, event: :plumbed(tanks[at], Loop.all[at / tanks_a_loop]) })
  }

  for number in 0..220 {
    arrived = first + number * 5
    id = room.add_group(Details {
      name: "Group {number}",
      kind: :fish,
      count: 9,
      arrived,
      days: 21,
    })

    tank = tanks[number % 12]
    var events: List<(Int, logbook.Event)> = [
      (0, :moved(id, tank)),
      (1, :net(tank, tanks[(number + 11) % 12])),
      (50, :cleared(id)),
    ]
    if number % 10 == 0 { events += [(0, :fell_sick(id)), (sick_days, :recovered(id))] }
    for _, (days_on, event) in events {
      if arrived + days_on <= march_1 { room.write(Entry { day: arrived + days_on, event }) }
    }
  }

  room
}

test "groups that were cleared long ago are counted, but are only listed when they're asked for" {
  tab = open_room(busy_room())
  expect tab.texts(css(".stage .count")) == ["0", "10", "210"]
  expect column(tab, "cleared") == List.filled_by(7, at => "Group {203 + at}")
  tab.click("Show 203 cleared earlier")
  expect tab.count(css("[data-stage=cleared] .group")) == 210
}

test "an illness that's found years later still recalls its group" {
  tab = open_room(busy_room())
  report_illness(tab, "Group 3 (arrived Mar 16, 2024)", "2027-03-01")
  expect tab.texts(css("main .alert")) == ["Recall from the research tanks: Group 3"]
  expect column(tab, "observation")[0] == "Group 3"
}

test "the tanks can still be compared" {
  tab = open_room(busy_room())
  tab.press_in("Move Group 219", "space")
  expect tab.count(css(".forecast")) == 11
}

test "and so they can after years of long illnesses on two large loops" {
  tab = open_room(busy_room(sick_days: 21, plumbed: 12, tanks_a_loop: 6))
  tab.press_in("Move Group 219", "space")
  expect tab.count(css(".forecast")) == 11
}

test "an edit can still be previewed" {
  tab = open_room(busy_room(sick_days: 21, plumbed: 12, tanks_a_loop: 6))
  fill_in_days(tab, "Group 219", 365)
  expect tab.texts(css(".effects .cost")) == ["+344 days"]
}

test "a clearance's date can still be mended" {
  tab = open_room(busy_room())
  press_on_sheet(tab, "Group 209", "Strike out: Group 209 cleared for the research tanks, Mar 1")
  tab.click("Strike it out")
  tab.click("Log an earlier clearance")
  tab.click("Log the clearance")
  expect on_card(tab, "Group 209", "reason") == "Cleared Feb 28"
}

test "leaving too soon and an old recovery are still warned of, and the Logbook still sorts" {
  set_time_limit(120s)
  tab = open_room(busy_room())
  log_clearance(tab, "Group 218")
  expect tab.texts(css("main .alert")) == ["Recall from the research tanks: Group 218"]
  fill_in_illness(tab, "Group 10 (arrived Apr 20, 2024)", "2024-04-22")
  expect tab.has_text(css(".alert.warning"), "Their recovery of Apr 27, 2024 ends this illness.")
  tab.click("Cancel")
  tab.click("Logbook")
  tab.click("Day")
  expect logbook_lines(tab)[..2] == ["T1 joined Loop A", "T2 joined Loop A"]
}

// Water stays suspect for a year, and each tank is logged as disinfected as its group leaves. That
// only counts for the four that are on their own water.
fn room_with_disinfections() -> Room {
  var room = busy_room()
  room.set_suspect_days(room.suspect_days, 365) catch _ { panic("nothing else edits this room") }
  for number in 0..210 {
    event = logbook.Event.disinfected(:in_tank(room.tanks[number % 12].id))
    room.write(Entry { day: march_1 - 1095 + number * 5 + 50, event })
  }

  room
}

test "every screen still works when water stays suspect for a year" {
  set_time_limit(120s)
  tab = open_room(room_with_disinfections())
  tab.press_in("Move Group 219", "space")
  expect tab.count(css(".forecast")) == 11
  tab.press("escape")
  pick_for_tank(tab, "T1", "Why it's suspect")
  expect chain(tab)[0].ends_with("Sick that day")
  tab.click("Close")
  tab.click("Timeline")
  expect tab.count(css(".lane.water")) > 0
  tab.click("Logbook")
  expect tab.count(css("td .cost", text: "Doesn't count")) > 0
  fill_in_suspect_days(tab, 1)
  expect not previewed_water(tab).is_empty()
}
