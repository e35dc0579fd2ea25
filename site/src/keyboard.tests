// The keyboard stays in a form's field until the person moves it. In these tests, today is
// March 16.
import test_tabs { BrowserTab, css }
import ./steps { on_card, open_sample_on }

with test_tabs

const octopus = "Day octopus"

// Drags the octopus into Q8, and clicks the day in the form's date.
fn begin_move() -> BrowserTab {
  tab = open_sample_on(16)
  tab.drag(css(".stage [aria-label='{octopus}'] .portrait"), css("[data-name=Q8]"))
  expect tab.is_focused("Q8")
  tab.point_at("Moved on", 42.0, 18.0)
  tab.pointer_down()
  tab.pointer_up()
  tab
}

fn press_in_date(tab: BrowserTab, keys: [Str]) {
  for key in keys {
    tab.press(key)
    expect tab.is_focused("Moved on")
  }
}

test "a move is saved for the day that was typed over the old one" {
  tab = begin_move()
  press_in_date(tab, ["backspace", "1", "5"])
  expect tab.value("Moved on") == "2027-03-15"
  tab.click("Put them in Q8")
  expect on_card(tab, octopus, "outlook") == "Ready Apr 5"
}

test "the arrow keys change a move's day, and not its tank" {
  tab = begin_move()
  press_in_date(tab, ["up", "down", "down"])
  expect tab.value("Moved on") == "2027-03-15" and tab.is_enabled("Put them in Q8")
}
