// Moving a card by mouse, touch or keys.
import json
import random
import test_tabs { BrowserTab, css, open_tab, wait }
import ./rules/sample
import ./steps {
  column, drag_to_stage, drag_to_tank, march_1, newest_toast, on_card, open_sample_on, portrait_of,
  set_stored, stars, stored,
}
import ./store { Saved }

with test_tabs

const cleared = "[data-stage=cleared]"

test "while a card is lifted each tank shows its cost, and dropping it there picks that tank" {
  tab = open_tab("/")
  tab.resize(1360, 900)
  tab.press_in("Move Moon jellies", "space")
  expect tab.texts(css(".forecast .cost:first-child"))
    == ["+5 days", "+5 days", "+5 days", "+2 days", "+2 days", "+21 days", "No delay", "No delay"]
  expect tab.count(css("[data-name=Q6] .forecast")) == 0
  tab.press("escape")
  expect tab.count(css(".forecast")) == 0

  drag_to_tank(tab, "Moon jellies", "Q8")
  tab.click("Put them in Q8")
  expect on_card(tab, "Moon jellies", "place") == "×15 · Q8"
  expect on_card(tab, "Moon jellies", "outlook") == "Ready Mar 6"
}

test "a drag to Observation asks for a tank, and changes nothing if that's canceled" {
  tab = open_tab("/")
  drag_to_stage(tab, "Day octopus", "observation")
  expect tab.is_visible("Choose a tank for Day octopus")
  tab.click("Cancel")
  expect column(tab, "arrival") == ["Day octopus", "Turban snails"]
}

test "only a group that has completed its days can be dragged to Cleared" {
  tab = open_tab("/")
  for _, (group, answer) in [
    ("Moon jellies", "Moon jellies can't be cleared until Mar 6, in 5 days."),
    ("Clownfish", "Clownfish can't be cleared while they're sick."),
    ("Day octopus", "Day octopus can't be cleared before being observed in a tank."),
    ("Bat stars", "Bat stars cleared for the research tanks."),
  ] {
    drag_to_stage(tab, group, "cleared")
    expect newest_toast(tab).contains(answer)
    wait(10s)
  }

  expect column(tab, "cleared").sorted() == ["Bat stars", "Staghorn frags"]
}

test "a group can't be dragged back to Arrival" {
  tab = open_tab("/")
  drag_to_stage(tab, "Moon jellies", "arrival")
  expect newest_toast(tab).contains("strike it out") and column(tab, "arrival").size == 2
}

test "the keys put cards in order, and Escape calls a move off" {
  tab = open_tab("/")
  for last in ["escape", "space"] {
    expect column(tab, "arrival") == ["Day octopus", "Turban snails"]
    tab.press_in("Move Day octopus", "space")
    tab.press("down")
    tab.press(last)
  }

  tab.reload()
  expect column(tab, "arrival") == ["Turban snails", "Day octopus"]
}

test "the keys can carry a card past the stages and into a tank" {
  tab = open_tab("/")
  tab.press_in("Move Day octopus", "space")
  for _ in 0..3 { tab.press("right") }
  tab.press("space")
  expect tab.is_visible("Put them in Q1") and tab.is_focused("Q1")
}

// Where a card is let go decides what's written. The Bat stars are in Q7, and are ready to clear.

// The window is tall enough that a drag never scrolls it.
fn open_at(width: Int) -> BrowserTab {
  tab = open_sample_on(1)
  tab.resize(width, 2000)
  tab
}

// `x` and `y` are pixels from the target's top left corner.
fn drag_stars_to(tab: BrowserTab, target: Str, x: F64, y: F64) {
  tab.point_at(portrait_of(stars), 10.0, 10.0)
  tab.pointer_down()
  tab.point_at(target, x, y)
  tab.pointer_up()
}

test "a ready card that just misses a tank stays where it was" {
  glass = css("[data-name=Hospital] .glass")
  (width, target, x) = each(
    (1280, glass, -4.0),
    (1280, glass, 110.0),
    (1280, "Add tank", 20.0),
    (1280, "New arrival", 20.0),
    (1920, "Add tank", 20.0),
  )
  tab = open_at(width)
  drag_stars_to(tab, target, x, 20.0)
  expect on_card(tab, stars, "place") == "×8 · Q7" and tab.count(css("dialog")) == 0
  expect newest_toast(tab).contains("Nothing was moved.")
  tab.click("Logbook")
  expect tab.count(css("tbody tr")) == 16
}

test "one that's let go on the tank opens its form" {
  tab = open_at(1280)
  drag_stars_to(tab, css("[data-name=Hospital] .glass"), 50.0, 40.0)
  expect tab.is_enabled("Put them in Hospital")
}

test "one that's let go on the Cleared column's heading, or low in its empty part, is cleared" {
  y = each(22.0, 500.0)
  tab = open_at(1280)
  drag_stars_to(tab, css(cleared), 50.0, y)
  expect on_card(tab, stars, "reason") == "Cleared Mar 1"
}

// Three pixels to either side of each edge of the Cleared column, and a few drawn from anywhere.
fn places_to_try(tab: BrowserTab, seed: u64) -> List<(F64, F64)> {
  (page, box) = (tab.bounding_box(css(".app")), tab.bounding_box(css(cleared)))
  var dice = random.new(seed), places = List<(F64, F64)>()
  for step in [-3.0, 3.0] {
    (x, y) = (box.x + box.width * dice.float(), box.y + box.height * dice.float())
    places += [(box.x + step, y), (box.x + box.width + step, y)]
    places += [(x, box.y + step), (x, box.y + box.height + step)]
  }

  places + List.filled_by(4, _ => (page.x + page.width * dice.float(), page.height * dice.float()))
}

test "wherever a card is let go, a line is written just if that's over the Cleared column" {
  set_time_limit(120s)
  (width, is_finger) = each((360, true), (820, false), (1024, true), (1280, false), (1920, false))
  tab = open_at(width)

  // This is the column that the person aimed at, before the drag could move anything.
  box = tab.bounding_box(css(cleared))
  for _, (x, y) in places_to_try(tab, u64(width)) {
    if is_finger {
      tab.finger_down(portrait_of(stars), 10.0, 10.0)
      wait(1s)
      tab.finger_move(css("html"), x, y)
    } else {
      tab.point_at(portrait_of(stars), 10.0, 10.0)
      tab.pointer_down()
      tab.point_at(css("html"), x, y)
    }

    is_over = box.x <= x <= box.x + box.width and box.y <= y <= box.y + box.height
    if is_finger { tab.finger_up() } else { tab.pointer_up() }
    saved = json.decode<Saved>(stored(tab) else "")
    expect (x, y, saved.room.lines.size) == (x, y, if is_over { 17 } else { 16 })
    expect on_card(tab, stars, "place") == if is_over { "×8 · Research tanks" } else { "×8 · Q7" }
    set_stored(tab, json.encode(Saved { room: sample.sample_room(march_1) }))
    tab.reload()
  }
}

test "the keys still clear a card, wherever the last drag ended" {
  is_called_off = each(false, true)
  tab = open_at(1280)
  tab.point_at(portrait_of(stars), 10.0, 10.0)
  tab.pointer_down()
  tab.point_at("Add tank", 20.0, 20.0)
  if is_called_off { tab.press("escape") }
  tab.pointer_up()
  expect on_card(tab, stars, "place") == "×8 · Q7"
  tab.press_in("Move {stars}", "space")
  tab.press("right")
  tab.point_at("New arrival", 20.0, 20.0)
  tab.press("space")
  expect on_card(tab, stars, "reason") == "Cleared Mar 1"
}

test "so does a tap on its handle and then on Cleared, and a tap beside a tank does nothing" {
  (target, place) = each(
    (css("{cleared} .cards"), "Research tanks"),
    (css("{cleared} .reason"), "Research tanks"),
    (css(".rack .shelf:last-of-type h2"), "Q7"),
  )
  tab = open_at(1280)
  tab.tap("Move {stars}")
  tab.tap(target)
  expect on_card(tab, stars, "place") == "×8 · {place}"
}

test "a second finger that rests on Cleared doesn't count" {
  tab = open_at(1280)
  tab.finger_down(portrait_of(stars), 10.0, 10.0)
  wait(1s)
  tab.finger_move("Add tank", 20.0, 20.0)
  tab.finger_down(css(cleared), 50.0, 400.0, finger: 2)
  tab.finger_move(css(cleared), 52.0, 402.0, finger: 2)
  tab.finger_up()
  expect on_card(tab, stars, "place") == "×8 · Q7"
}
