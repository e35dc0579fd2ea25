import test_tabs { css, open_tab }
import ./steps {
  column, fill_in_loss, fill_in_recovery, green_net, log_net, lose, on_card, open_lane, open_sheet,
  press_on_sheet, previewed, recall_frags, report_illness, strike_out,
}

with test_tabs

test "a group's sheet shows the chain that set its clock, and a net in it can be struck out" {
  tab = open_tab("/")
  open_sheet(tab, "Lined seahorses")
  expect tab.texts(css(".chain strong"))
    == ["Clownfish, Feb 22", "Hermit crabs, Feb 22", "Lined seahorses, Feb 27"]
  expect tab.texts(css(".chain small"))
    == ["Sick that day", "Exposed by the water in Loop A", "Exposed by a net from Q2 to Q4"]
  tab.click("Strike out: {green_net}")
  tab.click("Strike it out")
  expect tab.texts(css(".chain strong")) == ["Lined seahorses, Feb 11"]
}

test "a net that was struck out and then logged again can be struck out from the chain" {
  tab = open_tab("/")
  strike_out(tab, green_net)
  log_net(tab, "Q2 (now Hermit crabs)", "Q4 (now Lined seahorses)", "2027-02-27")
  open_sheet(tab, "Lined seahorses")
  expect tab.texts(css(".chain button")) == ["Strike out"]
}

test "a recovery starts the clock from the last sick day" {
  tab = open_tab("/")
  fill_in_recovery(tab, "Clownfish", date: "2027-02-21")
  expect tab.is_visible("They aren't logged as sick on that day.")
  tab.type("Last sick day", "2027-02-23")
  expect previewed(tab) == [
    "Hermit crabs: Ready Mar 17 → Ready Mar 16: 1 day sooner",
    "Clownfish: Waits for recovery → Ready Mar 16: 6 days sooner",
  ]
  tab.type("Note (optional)", "Copper worked")
  tab.click("Log the recovery")
  expect tab.texts(css(".history li span")) == [
    "Clownfish went into Q1, Feb 16",
    "Clownfish fell sick, Feb 22",
    "Clownfish recovered, Feb 23",
    "Clownfish went into Hospital, Feb 24",
  ]
  expect tab.is_visible("Copper worked")
  tab.click("Close")
  expect on_card(tab, "Clownfish", "reason") == "Restarted Feb 23, their last sick day"
}

test "an earlier illness that comes to light can be given its own recovery" {
  tab = open_tab("/")
  fill_in_recovery(tab, "Clownfish")
  tab.click("Log the recovery")
  tab.click("They fell sick")
  tab.type("Sick since", "2027-02-17")
  tab.click("Report and trace")
  tab.click("Log a recovery")
  tab.type("Last sick day", "2027-02-18")
  tab.click("Log the recovery")
  tab.click("Close")
  tab.click("Timeline")
  expect tab.count(css("[data-name=Clownfish] [data-mark=sick]")) == 2 + 8
}

test "a group that's lost leaves the board, and those that it exposed still serve their days" {
  tab = open_tab("/")
  fill_in_loss(tab, "Clownfish")
  expect previewed(tab) == ["Clownfish: Waits for recovery → Gone: Off the board"]
  tab.click("Take them off the board")
  tab.click("Close")
  expect not column(tab, "observation").has("Clownfish")
  expect on_card(tab, "Hermit crabs", "outlook") == "Ready Mar 17"
}

test "a move that comes to light after a group was lost can be logged, and is traced" {
  tab = open_tab("/")
  fill_in_loss(tab, "Clownfish")
  tab.click("Take them off the board")
  tab.click("Move to a tank")
  expect tab.texts(css("dialog .alert")) == ["They left the room for good on Mar 1."]
  tab.type("Moved on", "2027-02-27")
  tab.click("Q7")
  tab.click("Put them in Q7")
  tab.click("Close")
  expect on_card(tab, "Bat stars", "outlook") == "Ready Mar 22"
  expect not column(tab, "observation").has("Clownfish")
}

test "late news of a move or an illness can be logged for a group, wherever it is now" {
  set_time_limit(120s)
  tab = open_tab("/")
  tab.click("Clear Bat stars")
  recall_frags(tab)
  lose(tab, "Moon jellies")

  // They're waiting, observed, cleared, recalled and lost.
  for name in ["Turban snails", "Hermit crabs", "Bat stars", "Staghorn frags", "Moon jellies"] {
    if name == "Moon jellies" { open_lane(tab, name) } else { open_sheet(tab, name) }
    tab.click("Move to a tank")
    tab.type("Moved on", "2027-02-28")
    tab.click("Q3")
    expect tab.is_enabled("Put them in Q3")
    tab.click("Cancel")
    tab.click("They fell sick")
    tab.type("Sick since", "2027-02-28")
    expect tab.is_enabled("Report and trace")
    tab.click("Cancel")
    tab.click("Close")
  }
}

test "a loss can't be dated before an illness, which would then never end" {
  tab = open_tab("/")
  report_illness(tab, "Moon jellies (arrived Feb 13)", "2027-02-27")
  fill_in_loss(tab, "Moon jellies", date: "2027-02-25")
  expect tab.is_disabled("Take them off the board")
  expect tab.texts(css("dialog .alert")) == ["The logbook has them here after that, on Feb 27."]
}

test "a loss can't be restored once the group has moved since, even on the same day" {
  for _, (date, day) in [("2027-02-20", "Feb 20"), ("2027-03-01", "Mar 1")] {
    tab = open_tab("/", browser: date)
    fill_in_loss(tab, "Bat stars", date: date)
    tab.click("Take them off the board")
    tab.click("Strike out: Bat stars lost or sent away, {day}")
    tab.click("Strike it out")
    tab.click("Move to a tank")
    tab.click("Q8")
    tab.click("Put them in Q8")
    tab.click("Restore: Bat stars lost or sent away, {day}")
    expect tab.is_disabled("Restore it")
    expect tab.texts(css("dialog .alert")) == ["The logbook has them here after that, on Mar 1."]
  }
}

test "lengthening a cleared group's quarantine recalls it" {
  tab = open_tab("/")
  press_on_sheet(tab, "Staghorn frags", "Edit")
  expect tab.value("How many") == "24"
  tab.type("Arrived on", "2027-02-04")
  tab.click("Save")
  expect tab.is_visible("The logbook has them in the room before that day.")
  tab.type("Arrived on", "2027-02-03")
  tab.type("Days of quarantine", "23")
  tab.click("Save")
  tab.click("Close")
  expect on_card(tab, "Staghorn frags", "badge") == "Recalled"
  expect on_card(tab, "Staghorn frags", "outlook") == "Waits for a tank"
  expect on_card(tab, "Staghorn frags", "next") == "Choose a tank"
}

test "a group that was never logged can be removed" {
  tab = open_tab("/")
  press_on_sheet(tab, "Day octopus", "Remove")
  expect column(tab, "arrival") == ["Turban snails"] and tab.count(css("dialog")) == 0
}
