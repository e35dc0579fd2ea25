// Logging a borrowed net.
import test_tabs { css, open_tab }
import ./rules/sample
import ./steps { fill_in_net, hospital, march_1, on_card, pick_for_tank, previewed, q6 }

with test_tabs

test "a net from a sick tank restarts the borrower's clock, just as the preview said" {
  tab = open_tab("/")
  fill_in_net(tab, hospital, q6, "2027-02-26")
  expect previewed(tab) == ["Moon jellies: Ready Mar 6 → Ready Mar 19: +13 days"]
  expect on_card(tab, "Moon jellies", "outlook") == "Ready Mar 6"
  tab.click("Log the net")
  expect on_card(tab, "Moon jellies", "outlook") == "Ready Mar 19"
  tab.reload()
  expect on_card(tab, "Moon jellies", "tally") == "3 of 21 days"
}

test "a net that went the other way, or before the sick group was there, changes nothing" {
  tab = open_tab("/")
  fill_in_net(tab, q6, hospital, "2027-02-26")
  expect tab.is_visible("No clock would change.")
  tab.click("Cancel")
  fill_in_net(tab, hospital, q6, "2027-02-23")
  expect tab.is_visible("No clock would change.")
}

test "a form says what's wrong with it, and can't be sent until that's mended" {
  tab = open_tab("/")
  tab.click("Borrowed net")
  expect tab.is_disabled("Log the net")
  tab.click("Cancel")
  for _, (to, date, problem) in [
    ("Q1", "2027-02-26", "Choose two different tanks."),
    ("Q3", "2027-03-02", "That day hasn't come yet."),
    ("Q3", "0027-02-26", "Enter a full date, in the year 2000 or later."),
    ("Q3", "", "Enter a full date, in the year 2000 or later."),
  ] {
    fill_in_net(tab, "Q1", to, date)
    expect tab.texts(css("dialog .alert")) == [problem] and tab.is_disabled("Log the net")
    tab.press("escape")
  }

  tab.click("Borrowed net")
  expect tab.value("Used first in") == "" and tab.value("Borrowed on") == "2027-03-01"
}

test "a tank's menu opens the form with that tank as the lender, and no borrower" {
  tab = open_tab("/")
  pick_for_tank(tab, "Q6", "Log a net that it lent")
  expect tab.texts(css("dialog h2")) == ["Log a borrowed net"]
  lender = sample.sample_room(march_1).tanks.first_where(tank => tank.name == "Q6")?.id
  expect tab.value("Used first in") == lender.map(id => "{Int(id)}")
  expect tab.value("Then used in") == ""
}
