// Striking a line out, and restoring it.
import test_tabs { BrowserTab, css, open_tab }
import ./steps {
  column, fill_in_correction, frags_net, green_net, on_card, previewed, recall_frags,
  report_illness, strike_out,
}

with test_tabs

test "striking out a net gives back the days that it cost, and restoring it takes them again" {
  tab = open_tab("/")
  fill_in_correction(tab, "Strike out", green_net)
  expect previewed(tab) == ["Lined seahorses: Ready Mar 20 → Ready Mar 4: 16 days sooner"]
  tab.click("Strike it out")
  expect tab.texts(css("del")) == ["A net went from Q2 to Q4"]
  tab.click("Restore: {green_net}")
  expect previewed(tab) == ["Lined seahorses: Ready Mar 4 → Ready Mar 20: +16 days"]
  tab.click("Restore it")
  tab.click("Board")
  expect on_card(tab, "Lined seahorses", "outlook") == "Ready Mar 20"
}

fn carry_on(tab: BrowserTab) {
  report_illness(tab, "Lined seahorses (arrived Feb 11)", "2027-02-20")
  tab.click("Clear Bat stars")
}

test "a board whose mistake was struck out reads the same as one that never had it" {
  (mistaken, careful) = (open_tab("/"), open_tab("/", browser: "other"))
  recall_frags(mistaken)
  for tab in [mistaken, careful] { carry_on(tab) }
  expect mistaken.texts(css(".stage")) != careful.texts(css(".stage"))
  strike_out(mistaken, frags_net)
  expect mistaken.texts(css(".stage")) == careful.texts(css(".stage"))
  expect column(mistaken, "cleared") == ["Bat stars", "Staghorn frags"]
}

test "striking out a group's only move sends it back to Arrival" {
  tab = open_tab("/")
  strike_out(tab, "Moon jellies went into Q6, Feb 13")
  expect column(tab, "arrival") == ["Day octopus", "Turban snails", "Moon jellies"]
}

test "a correction that leaves a group recalled warns of that, wherever the group was before" {
  tab = open_tab("/")
  recall_frags(tab)
  strike_out(tab, "Staghorn frags cleared for the research tanks, Feb 25")
  fill_in_correction(tab, "Restore", "Staghorn frags cleared for the research tanks, Feb 25")
  expect previewed(tab) == ["Staghorn frags: Ready Mar 16 → Waits for a tank: Recalled"]
  expect tab.attribute(css(".effects .cost"), "data-weight") == "recall"
}
