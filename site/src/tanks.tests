import test_tabs { BrowserTab, css, open_tab }
import ./rules/room { Details, Room }
import ./steps { add_tank, fill_in_plumbing, march_1, on_card, open_room, pick_for_tank, previewed, q6 }

with test_tabs

fn tanks_on(tab: BrowserTab, supply: Str) -> List<Text> {
  tab.texts(css("[data-supply={supply}] .tank-name"))
}

fn tanks_that_look(tab: BrowserTab, condition: Str) -> List<Text> {
  tab.texts(css(".tank[data-condition={condition}] .tank-name"))
}

test "the rack shows each loop, who's in each tank, and which water is suspect" {
  tab = open_tab("/")
  expect tanks_on(tab, "a") == ["Q1", "Q2", "Q3"] and tanks_on(tab, "b") == ["Q4", "Q5"]
  expect tanks_that_look(tab, "sick") == ["Hospital"]
  expect tanks_that_look(tab, "exposed") == ["Q1", "Q2", "Q3", "Q4", "Q5"]
  expect tab.count(css("[data-name=Q6] .animal[data-kind=jelly]")) == 3
  expect tab.count(css("[data-name=Q8] .animal")) == 0
}

test "a tank that turns out to have been on the sick loop has its clock restarted" {
  tab = open_tab("/")
  fill_in_plumbing(tab, "Q6", "Loop A (now Q1, Q2, Q3)", date: "2027-02-10")
  expect previewed(tab) == ["Moon jellies: Ready Mar 6 → Ready Mar 17: +11 days"]
  tab.click("Log the change")
  expect tanks_on(tab, "a") == ["Q1", "Q2", "Q3", "Q6"]
  expect on_card(tab, "Moon jellies", "reason")
    == "Exposed Feb 24 to Clownfish, by the water in Loop A"

  // Taking it off again before anyone was sick leaves only the day that the newcomers came.
  tab.click("Shared water")
  tab.type("Tank", q6)
  tab.type("Water", "Its own water")
  tab.type("Since", "2027-02-21")
  tab.click("Log the change")
  expect on_card(tab, "Moon jellies", "outlook") == "Ready Mar 9"
}

test "a tank can be added, renamed and removed, but can't take another's name" {
  tab = open_tab("/")
  add_tank(tab, " q1 ")
  expect tab.is_visible("There's already a tank called Q1.")
  tab.type("Name", "Q9")
  tab.click("Add it")
  pick_for_tank(tab, "Q9", "Rename")
  tab.type("Name", "Tub")
  tab.click("Save")
  pick_for_tank(tab, "Tub", "Remove")
  expect tab.count(css(".tank")) == 9
  tab.click("Tank Q1")
  expect tab.is_visible("Rename") and not tab.is_visible("Remove")
}

// Opens a room with these tanks, and carries a card over each in turn.
fn expect_whole_names(names: [Str], width: Int) {
  var made = Room()
  for name in names { made.add_tank(name) }
  made.add_group(Details { name: "Gobies", kind: :fish, count: 3, arrived: march_1, days: 21 })

  tab = open_room(made)
  tab.resize(width, 800)
  expect tab.texts(css(".tank-name")) == names.map(name => Text(name))
  expect not tab.overflows_horizontally(css("html"))
  for name in names { expect_whole_name(tab, name) }
  tab.press_in("Move Gobies", "space")
  for _ in 0..2 { tab.press("right") }
  for name in names {
    tab.press("right")
    expect tab.count(css("[data-name='{name}'] .landing:has(li)")) == 1
    expect_whole_name(tab, name)
  }
}

// The name isn't cut short, keeps within its own tank, and has nothing drawn over it.
fn expect_whole_name(tab: BrowserTab, name: Str) {
  label = css("[data-name='{name}'] .tank-name > span")
  expect not tab.overflows_horizontally(label)
  (box, tank) = (tab.bounding_box(label), tab.bounding_box(css("[data-name='{name}']")))
  expect tank.x <= box.x and box.x + box.width <= tank.x + tank.width and tank.y <= box.y
  expect not tab.bounding_boxes(css(".glass, .diver, .forecast .cost")).any(it => it.overlaps(box))
}

test "tanks whose names begin alike can be told apart, even while a card is lifted" {
  expect_whole_names(
    [
      "Quarantine tank 1",
      "Quarantine tank 2",
      "Quarantine rack north, shelf 1",
      "Quarantine rack north, shelf 2",
    ],
    each(1280, 375),
  )
}

test "no name is cut or covered, whatever its length, and however many rows the rack has" {
  set_time_limit(120s)
  names = List.filled_by(14, at => "{["W", "Tank ", "水槽"][at % 3].repeat(1 + at * 2)}{at}")
  expect_whole_names(names.map(name => name[..]), each(1280, 700, 375))
}

test "on a phone, the name of the tank that the keys carry a card to is on the screen" {
  tab = open_tab("/")
  tab.resize(375, 700)
  tab.press_in("Move Day octopus", "space")
  for _ in 0..2 { tab.press("right") }
  for name in tab.texts(css(".tank-name")) {
    tab.press("right")
    box = tab.bounding_box("Tank {name}")
    expect box.y >= 0.0 and box.x >= 20.0 and box.x + box.width <= 355.0
  }
}
