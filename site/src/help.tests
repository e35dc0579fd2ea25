// The help.
import test_tabs { open_tab }

with test_tabs

test "the rules can be read from the page" {
  tab = open_tab("/")
  tab.click("See how it works")
  expect tab.is_visible("Illness travels forward.")
  expect tab.is_visible("Illness outlasts its animals.")
  tab.click("Close")
  expect not tab.is_visible("Illness travels forward.")
}
