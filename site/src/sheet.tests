// A group's sheet: the chain that set its clock, and what can be logged from it.
import test_tabs { css, open_tab }
import ./steps { green_net, log_net, lose, open_lane, open_sheet, recall_frags, strike_out }

with test_tabs

test "a group's sheet shows the chain that set its clock, and a net in it can be struck out" {
  tab = open_tab("/")
  open_sheet(tab, "Lined seahorses")
  expect tab.texts(css(".chain strong"))
    == ["Clownfish, Feb 22", "Hermit crabs, Feb 22", "Lined seahorses, Feb 27"]
  expect tab.texts(css(".chain small"))
    == ["Sick that day", "Exposed by the water in Loop A", "Exposed by a net from Q2 to Q4"]
  tab.click("Strike out: {green_net}")
  tab.click("Strike it out")
  expect tab.texts(css(".chain strong")) == ["Lined seahorses, Feb 11"]
}

test "a net that was struck out and then logged again can be struck out from the chain" {
  tab = open_tab("/")
  strike_out(tab, green_net)
  log_net(tab, "Q2 (now Hermit crabs)", "Q4 (now Lined seahorses)", "2027-02-27")
  open_sheet(tab, "Lined seahorses")
  expect tab.texts(css(".chain button")) == ["Strike out"]
}

test "late news of a move or an illness can be logged for a group, wherever it is now" {
  set_time_limit(120s)
  tab = open_tab("/")
  tab.click("Clear Bat stars")
  recall_frags(tab)
  lose(tab, "Moon jellies")

  // They're waiting, observed, cleared, recalled and lost.
  for name in ["Turban snails", "Hermit crabs", "Bat stars", "Staghorn frags", "Moon jellies"] {
    if name == "Moon jellies" { open_lane(tab, name) } else { open_sheet(tab, name) }
    tab.click("Move to a tank")
    tab.type("Moved on", "2027-02-28")
    tab.click("Q3")
    expect tab.is_enabled("Put them in Q3")
    tab.click("Cancel")
    tab.click("They fell sick")
    tab.type("Sick since", "2027-02-28")
    expect tab.is_enabled("Report and trace")
    tab.click("Cancel")
    tab.click("Close")
  }
}
