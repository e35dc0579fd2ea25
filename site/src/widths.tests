// How the screens, the cards and the rack fit windows of different widths.
import test_tabs { BrowserTab, css, open_tab }
import ./rules/logbook { Entry }
import ./rules/room { Details, Room }
import ./steps { lose, march_1, on_tank, open_room, open_sample_with, press_on_sheet }

with test_tabs

test "every screen fits a phone" {
  tab = open_tab("/")
  tab.resize(360, 740)
  for screen in ["Timeline", "Logbook", "Board"] {
    tab.click(screen)
    expect not tab.overflows_horizontally(css("html"))
  }
}

fn expect_cards_to_fit(tab: BrowserTab) {
  for name in tab.texts(css(".stage h3")) {
    card = ".cards > li:has([aria-label='{name}'])"
    edges = tab.bounding_box(css(card))
    for part in tab.bounding_boxes(css("{card} :is(h3, button)")) {
      expect edges.x <= part.x and part.x + part.width <= edges.x + edges.width
      expect edges.y <= part.y and part.y + part.height <= edges.y + edges.height
    }
  }

  expect not tab.overflows_horizontally(css(".stage .group, html"))
}

test "each of the sample's cards keeps its name and its buttons inside its edges" {
  tab = open_tab("/")
  for width in [360, 820, 900, 960, 1024, 1280] {
    tab.resize(width, 800)
    expect_cards_to_fit(tab)
  }
}

test "a word of a name isn't broken" {
  tab = open_tab("/")
  press_on_sheet(tab, "Staghorn frags", "Edit")
  tab.type("Name", "Staghorn")
  tab.click("Save")
  tab.click("Close")
  name = css("[data-stage=cleared] h3")
  one_line = tab.bounding_box(name).height
  tab.resize(900, 800)
  expect tab.bounding_box(name).height == one_line
}

// A group that's waiting, one that's ready, one that's recalled and one that's cleared. Each name
// is one word, as long as the sample's longest, so it's only on two lines if it's broken.
fn room_with_every_card() -> Room {
  var room = Room()
  for number, (entered, left) in [(none, none), (some(30), none), (9, some(4)), (30, 4)] {
    name = "Seahorses{number}"
    id = room.add_group(Details { name, kind: :fish, count: 9, arrived: march_1 - 30, days: 21 })
    tank = room.add_tank("Q{number}")
    if entered is some(ago) {
      room.write(Entry { day: march_1 - ago, event: :moved(id, tank) })
    }

    if left is some(ago) {
      room.write(Entry { day: march_1 - ago, event: :cleared(id) })
    }
  }

  room
}

test "at any width, every kind of card fits, and no word of a name is broken" {
  set_time_limit(120s)
  tab = open_room(room_with_every_card())
  expect tab.texts(css(".stage .next button")) == ["Choose a tank", "Clear", "Choose a tank"]
  one_line = tab.bounding_boxes(css(".stage h3")).map(it => it.height)

  // A column is narrowest at the first pixel of a layout, and those begin at multiples of 32.
  for width in 320..=1344 by 32 {
    tab.resize(width, 800)
    expect (width, tab.bounding_boxes(css(".stage h3")).map(it => it.height)) == (width, one_line)
    expect_cards_to_fit(tab)
  }
}

// Opens a room with these tanks, and carries a card over each in turn.
fn expect_whole_names(names: [Str], width: Int) {
  var made = Room()
  for name in names { made.add_tank(name) }
  made.add_group(Details { name: "Gobies", kind: :fish, count: 3, arrived: march_1, days: 21 })

  tab = open_room(made)
  tab.resize(width, 800)
  expect tab.texts(css(".tank-name")) == names.map(name => Text(name))
  expect not tab.overflows_horizontally(css("html"))
  for name in names { expect_whole_name(tab, name) }
  tab.press_in("Move Gobies", "space")
  for _ in 0..2 { tab.press("right") }
  for name in names {
    tab.press("right")
    expect tab.count(css("[data-name='{name}'] .landing:has(li)")) == 1
    expect_whole_name(tab, name)
  }
}

// The name isn't cut short, keeps within its own tank, and has nothing drawn over it.
fn expect_whole_name(tab: BrowserTab, name: Str) {
  label = css("[data-name='{name}'] .tank-name > span")
  expect not tab.overflows_horizontally(label)
  (box, tank) = (tab.bounding_box(label), tab.bounding_box(css("[data-name='{name}']")))
  expect tank.x <= box.x and box.x + box.width <= tank.x + tank.width and tank.y <= box.y
  expect not tab.bounding_boxes(css(".glass, .diver, .forecast .cost")).any(it => it.overlaps(box))
}

test "tanks whose names begin alike can be told apart, even while a card is lifted" {
  expect_whole_names(
    [
      "Quarantine tank 1",
      "Quarantine tank 2",
      "Quarantine rack north, shelf 1",
      "Quarantine rack north, shelf 2",
    ],
    each(1280, 375),
  )
}

test "no name is cut or covered, whatever its length, and however many rows the rack has" {
  set_time_limit(120s)
  names = List.filled_by(14, at => "{["W", "Tank ", "水槽"][at % 3].repeat(1 + at * 2)}{at}")
  expect_whole_names(names.map(name => name[..]), each(1280, 700, 375))
}

test "on a phone, the name of the tank that the keys carry a card to is on the screen" {
  tab = open_tab("/")
  tab.resize(375, 700)
  tab.press_in("Move Day octopus", "space")
  for _ in 0..2 { tab.press("right") }
  for name in tab.texts(css(".tank-name")) {
    tab.press("right")
    box = tab.bounding_box("Tank {name}")
    expect box.y >= 0.0 and box.x >= 20.0 and box.x + box.width <= 355.0
  }
}

test "a suspect tank's flag and its clean day can be read whole on a phone, with a year too" {
  (days, clean_day) = each((21, "Clean Mar 22"), (365, "Clean Feb 29, 2028"))
  tab = open_sample_with(days)
  tab.resize(375, 700)
  lose(tab, "Clownfish")
  expect on_tank(tab, "Hospital") == ["Suspect", clean_day]
  tab.press_in("Move Day octopus", "space")
  glass = tab.bounding_box(css("[data-name=Hospital] .glass"))
  for part in ["flag", "clean-day"] {
    label = css("[data-name=Hospital] .{part}")
    box = tab.bounding_box(label)
    expect not tab.overflows_horizontally(label)
    expect glass.x <= box.x and box.x + box.width <= glass.x + glass.width
    expect not tab.bounding_boxes(css("[data-name=Hospital] .cost")).any(it => it.overlaps(box))
  }
}
