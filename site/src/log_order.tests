// The order of the Logbook's lines.
import test_tabs { BrowserTab, css, open_tab }
import ./steps { put_in_tank }

with test_tabs

fn listed(tab: BrowserTab) -> List<Text> { tab.texts(css("tbody td:nth-child(3)")) }

test "sorted oldest first, a day's lines come in the order that they were logged" {
  tab = open_tab("/")
  for tank in ["Q8", "Q6"] { put_in_tank(tab, "Day octopus", tank) }
  tab.click("Logbook")
  expect listed(tab)[0] == "Day octopus went into Q6"
  tab.click("Day")
  expect listed(tab)[..3] == ["Q1 joined Loop A", "Q2 joined Loop A", "Q3 joined Loop A"]
  expect listed(tab)[16..] == ["Day octopus went into Q8", "Day octopus went into Q6"]
}
