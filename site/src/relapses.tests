// Illnesses that are reported for a day before a recovery.
import test_tabs { BrowserTab, css, open_tab }
import ./steps { fill_in_illness, on_card, open_sheet, strike_out }

with test_tabs

const jellies = "Moon jellies"

fn report_jellies(tab: BrowserTab, date: Str) {
  fill_in_illness(tab, "{jellies} (arrived Feb 13)", date)
}

// The jellies were sick from Feb 20 to Feb 21.
fn open_after_recovery() -> BrowserTab {
  tab = open_tab("/")
  report_jellies(tab, "2027-02-20")
  tab.click("Report and trace")
  open_sheet(tab, jellies)
  tab.click("Log a recovery")
  tab.type("Last sick day", "2027-02-21")
  tab.click("Log the recovery")
  tab.click("Close")
  tab
}

fn warnings(tab: BrowserTab) -> List<Text> { tab.texts(css(".form-dialog .alert.warning")) }

fn warning_of(day: Str) -> Text {
  "Their recovery of {day} ends this illness. If it's a new one, report it from {day} on."
}

test "the form warns that an old recovery ends an illness, and still accepts it" {
  tab = open_after_recovery()
  report_jellies(tab, "2027-02-18")
  expect warnings(tab) == [warning_of("Feb 21")]
  tab.click("Report and trace")
  expect on_card(tab, jellies, "outlook") == "Ready Mar 14"
}

test "an illness from the day of the recovery is a new one, and has no warning" {
  tab = open_after_recovery()
  report_jellies(tab, "2027-02-21")
  expect warnings(tab) == []
  tab.click("Report and trace")
  expect on_card(tab, jellies, "badge") == "Sick"
}

test "nor is there one for a recovery that's struck out" {
  tab = open_after_recovery()
  strike_out(tab, "{jellies} recovered, Feb 21")
  report_jellies(tab, "2027-02-18")
  expect warnings(tab) == [] and tab.is_enabled("Report and trace")
}
