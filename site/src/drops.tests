// Where a card is let go decides what's written. The Bat stars are in Q7, and are ready to clear.
import test_tabs { BrowserTab, css, open_tab }
import ./steps { on_card }

with test_tabs

const stars = "Bat stars"
const portrait = ".stage [aria-label='Bat stars'] .portrait"
const cleared = "[data-stage=cleared]"

fn open_at(width: Int) -> BrowserTab {
  tab = open_tab("/")
  tab.resize(width, 900)
  tab
}

// `x` and `y` are pixels from the target's top left corner.
fn drag_stars_to(tab: BrowserTab, target: Str, x: F64, y: F64) {
  tab.point_at(css(portrait), 10.0, 10.0)
  tab.pointer_down()
  tab.point_at(target, x, y)
  tab.pointer_up()
}

test "a ready card that just misses a tank stays where it was" {
  hospital = css("[data-name=Hospital] .glass")
  (width, target, x) = each(
    (1280, hospital, -4.0),
    (1280, hospital, 110.0),
    (1280, "Add tank", 20.0),
    (1280, "New arrival", 20.0),
    (1920, "Add tank", 20.0),
  )
  tab = open_at(width)
  drag_stars_to(tab, target, x, 20.0)
  expect on_card(tab, stars, "place") == "×8 · Q7" and tab.count(css("dialog")) == 0
  tab.click("Logbook")
  expect tab.count(css("tbody tr")) == 16
}

test "one that's let go on the tank opens its form" {
  tab = open_at(1280)
  drag_stars_to(tab, css("[data-name=Hospital] .glass"), 50.0, 40.0)
  expect tab.is_enabled("Put them in Hospital")
}

test "one that's let go on the Cleared column's heading, or low in its empty part, is cleared" {
  y = each(22.0, 500.0)
  tab = open_at(1280)
  drag_stars_to(tab, css(cleared), 50.0, y)
  expect on_card(tab, stars, "reason") == "Cleared Mar 1"
}
