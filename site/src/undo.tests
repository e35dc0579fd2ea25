// Undo and Redo in one tab.
import test_tabs { open_tab }
import ./steps { column }

with test_tabs

test "a change can be undone and made again, by button or by key" {
  tab = open_tab("/")
  expect tab.is_disabled("Undo") and tab.is_disabled("Redo")
  tab.click("Clear Bat stars")
  tab.click("Undo")
  expect column(tab, "cleared") == ["Staghorn frags"] and tab.is_disabled("Undo")
  tab.press("control+shift+z")
  expect column(tab, "cleared") == ["Bat stars", "Staghorn frags"]
  tab.press("control+z")
  tab.reload()
  expect column(tab, "cleared") == ["Staghorn frags"]
}
