import test_tabs { BrowserTab, css, open_tab }
import ./steps { column, fill_in_illness, fill_in_net, on_card, previewed, strike_out }

with test_tabs

const green_net = "A net went from Q2 to Q4, Feb 27"

test "the logbook lists what happened, with the newest first" {
  tab = open_tab("/")
  tab.click("Logbook")
  expect tab.count(css("tbody tr")) == 16
  expect tab.texts(css("tbody td:nth-child(3)"))[..4] == [
    "A net went from Q2 to Q4",
    "Staghorn frags cleared for the research tanks",
    "Clownfish went into Hospital",
    "Clownfish fell sick",
  ]
  expect tab.texts(css("tbody tr:first-child td"))
    == ["Feb 27, 2027", "Net", "A net went from Q2 to Q4", "The small green net", "Strike out"]
}

test "striking out a net gives back the days that it cost, and restoring it takes them again" {
  tab = open_tab("/")
  tab.click("Logbook")
  tab.click("Strike out: {green_net}")
  expect previewed(tab) == ["Lined seahorses: Ready Mar 20 → Ready Mar 4: 16 days sooner"]
  tab.click("Strike it out")
  expect tab.texts(css("del")) == ["A net went from Q2 to Q4"]
  tab.click("Restore: {green_net}")
  expect previewed(tab) == ["Lined seahorses: Ready Mar 4 → Ready Mar 20: +16 days"]
  tab.click("Restore it")
  tab.click("Board")
  expect on_card(tab, "Lined seahorses", "outlook") == "Ready Mar 20"
}

fn carry_on(tab: BrowserTab) {
  fill_in_illness(tab, "Lined seahorses (arrived Feb 11)", "2027-02-20")
  tab.click("Report and trace")
  tab.click("Clear Bat stars")
}

test "a board whose mistake was struck out reads the same as one that never had it" {
  (mistaken, careful) = (open_tab("/"), open_tab("/", browser: "other"))
  fill_in_net(mistaken, "Q1", "Q8", "2027-02-23")
  mistaken.click("Log the net")
  for tab in [mistaken, careful] { carry_on(tab) }
  expect mistaken.texts(css(".stage")) != careful.texts(css(".stage"))
  strike_out(mistaken, "A net went from Q1 to Q8, Feb 23")
  expect mistaken.texts(css(".stage")) == careful.texts(css(".stage"))
  expect column(mistaken, "cleared") == ["Bat stars", "Staghorn frags"]
}

test "striking out a group's only move sends it back to Arrival" {
  tab = open_tab("/")
  strike_out(tab, "Moon jellies went into Q6, Feb 13")
  expect column(tab, "arrival") == ["Day octopus", "Turban snails", "Moon jellies"]
}

test "a correction that leaves a group recalled warns of that, wherever the group was before" {
  tab = open_tab("/")
  fill_in_net(tab, "Q1", "Q8", "2027-02-23")
  tab.click("Log the net")
  strike_out(tab, "Staghorn frags cleared for the research tanks, Feb 25")
  tab.click("Logbook")
  tab.click("Restore: Staghorn frags cleared for the research tanks, Feb 25")
  expect previewed(tab) == ["Staghorn frags: Ready Mar 16 → Waits for a tank: Recalled"]
  expect tab.attribute(css(".effects .cost"), "data-weight") == "recall"
}

test "two tabs that strike out the same line don't undo each other" {
  (one, other) = (open_tab("/"), open_tab("/"))
  one.click("Logbook")
  one.click("Strike out: {green_net}")
  strike_out(other, green_net)
  expect one.is_visible("Another tab has changed this line.") and one.is_disabled("Strike it out")
}
