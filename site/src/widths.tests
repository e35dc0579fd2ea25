// How the cards fit windows of different widths.
import test_tabs { BrowserTab, css, open_tab }
import ./rules/logbook { Entry }
import ./rules/room { Details, Room }
import ./steps { march_1, open_room, press_on_sheet }

with test_tabs

fn expect_cards_to_fit(tab: BrowserTab) {
  for name in tab.texts(css(".stage h3")) {
    card = ".cards > li:has([aria-label='{name}'])"
    edges = tab.bounding_box(css(card))
    for part in tab.bounding_boxes(css("{card} :is(h3, button)")) {
      expect edges.x <= part.x and part.x + part.width <= edges.x + edges.width
      expect edges.y <= part.y and part.y + part.height <= edges.y + edges.height
    }
  }

  expect not tab.overflows_horizontally(css(".stage .group, html"))
}

test "each of the sample's cards keeps its name and its buttons inside its edges" {
  tab = open_tab("/")
  for width in [360, 820, 900, 960, 1024, 1280] {
    tab.resize(width, 800)
    expect_cards_to_fit(tab)
  }
}

test "a word of a name isn't broken" {
  tab = open_tab("/")
  press_on_sheet(tab, "Staghorn frags", "Edit")
  tab.type("Name", "Staghorn")
  tab.click("Save")
  tab.click("Close")
  name = css("[data-stage=cleared] h3")
  one_line = tab.bounding_box(name).height
  tab.resize(900, 800)
  expect tab.bounding_box(name).height == one_line
}

// A group that's waiting, one that's ready, one that's recalled and one that's cleared. Each name
// is one word, as long as the sample's longest, so it's only on two lines if it's broken.
fn room_with_every_card() -> Room {
  var room = Room()
  for number, (entered, left) in [(none, none), (some(30), none), (9, some(4)), (30, 4)] {
    name = "Seahorses{number}"
    id = room.add_group(Details { name, kind: :fish, count: 9, arrived: march_1 - 30, days: 21 })
    tank = room.add_tank("Q{number}")
    if entered is some(ago) {
      room.write(Entry { day: march_1 - ago, event: :moved(id, tank) })
    }

    if left is some(ago) {
      room.write(Entry { day: march_1 - ago, event: :cleared(id) })
    }
  }

  room
}

test "at any width, every kind of card fits, and no word of a name is broken" {
  set_time_limit(120s)
  tab = open_room(room_with_every_card())
  expect tab.texts(css(".stage .next button")) == ["Choose a tank", "Clear", "Choose a tank"]
  one_line = tab.bounding_boxes(css(".stage h3")).map(it => it.height)

  // A column is narrowest at the first pixel of a layout, and those begin at multiples of 32.
  for width in 320..=1344 by 32 {
    tab.resize(width, 800)
    expect (width, tab.bounding_boxes(css(".stage h3")).map(it => it.height)) == (width, one_line)
    expect_cards_to_fit(tab)
  }
}
