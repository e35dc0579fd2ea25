// Saving a copy of the room, and replacing the room.
import test_tabs { css, open_tab }
import ./steps { column, fill_in_copy, fill_in_net, pick_from_more, save_copy }

with test_tabs

test "an empty room has tanks and nothing else, on every screen" {
  tab = open_tab("/")
  tab.click("start your own")
  expect tab.texts(css(".stage .count")) == ["0", "0", "0"] and tab.count(css(".tank")) == 4
  expect tab.is_visible("Press New arrival when animals come in.")
  expect not tab.is_visible("start your own")
  tab.click("Timeline")
  expect tab.is_visible("No group was in a tank during these weeks.")
  tab.click("Logbook")
  expect tab.is_visible("Nothing has been logged yet.")
}

test "a room that has been worked on is only replaced after a question, and that can be undone" {
  tab = open_tab("/")
  tab.click("Clear Bat stars")
  pick_from_more(tab, "Start an empty room")
  tab.click("Cancel")
  expect column(tab, "cleared").size == 2
  pick_from_more(tab, "Start an empty room")
  tab.click("Replace it")
  expect column(tab, "cleared") == []
  tab.click("Undo")
  expect column(tab, "cleared").size == 2
}

test "a saved copy gives the same board in another browser" {
  (one, other) = (open_tab("/"), open_tab("/", browser: "other"))
  one.click("Clear Bat stars")
  fill_in_copy(other, save_copy(one))
  expect one.downloads().map(file => file.name) == ["quarantine-2027-03-01.json"]
  expect other.is_visible("It has 8 groups, 9 tanks and 17 lines in its logbook.")
  other.click("Replace this room")
  expect other.texts(css(".stage")) == one.texts(css(".stage"))
}

test "a file that isn't a room is turned away" {
  tab = open_tab("/")
  for text in ["", "\{}", "[1]"] {
    fill_in_copy(tab, text)
    expect tab.is_visible("That file isn't a saved copy of a room.")
    expect tab.is_disabled("Replace this room")
    tab.click("Cancel")
  }
}

test "a change that storage had no room for is reported, and can still be saved in a copy" {
  tab = open_tab("/")
  tab.click("Clear Bat stars")
  tab.set_storage_full(true)
  fill_in_net(tab, "Q1", "Q7", "2027-02-23")
  tab.type("Note (optional)", "Not stored")
  tab.click("Log the net")
  expect tab.is_visible("Your changes couldn't be saved on this device.")
  tab.hide()
  tab.show()
  expect save_copy(tab).contains("Not stored")
}
