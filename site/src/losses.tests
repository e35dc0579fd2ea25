// Groups that are lost or sent away.
import test_tabs { css, open_tab }
import ./steps { column, fill_in_loss, on_card, previewed, report_illness }

with test_tabs

test "a group that's lost leaves the board, and those that it exposed still serve their days" {
  tab = open_tab("/")
  fill_in_loss(tab, "Clownfish")
  expect previewed(tab) == ["Clownfish: Waits for recovery → Gone: Off the board"]
  tab.click("Take them off the board")
  tab.click("Close")
  expect not column(tab, "observation").has("Clownfish")
  expect on_card(tab, "Hermit crabs", "outlook") == "Ready Mar 17"
}

test "a move that comes to light after a group was lost can be logged, and is traced" {
  tab = open_tab("/")
  fill_in_loss(tab, "Clownfish")
  tab.click("Take them off the board")
  tab.click("Move to a tank")
  expect tab.texts(css("dialog .alert")) == ["They left the room for good on Mar 1."]
  tab.type("Moved on", "2027-02-27")
  tab.click("Q7")
  tab.click("Put them in Q7")
  tab.click("Close")
  expect on_card(tab, "Bat stars", "outlook") == "Ready Mar 22"
  expect not column(tab, "observation").has("Clownfish")
}

test "a loss can't be dated before an illness, which would then never end" {
  tab = open_tab("/")
  report_illness(tab, "Moon jellies (arrived Feb 13)", "2027-02-27")
  fill_in_loss(tab, "Moon jellies", date: "2027-02-25")
  expect tab.is_disabled("Take them off the board")
  expect tab.texts(css("dialog .alert")) == ["The logbook has them here after that, on Feb 27."]
}

test "a loss can't be restored once the group has moved since, even on the same day" {
  for _, (date, day) in [("2027-02-20", "Feb 20"), ("2027-03-01", "Mar 1")] {
    tab = open_tab("/", browser: date)
    fill_in_loss(tab, "Bat stars", date: date)
    tab.click("Take them off the board")
    tab.click("Strike out: Bat stars lost or sent away, {day}")
    tab.click("Strike it out")
    tab.click("Move to a tank")
    tab.click("Q8")
    tab.click("Put them in Q8")
    tab.click("Restore: Bat stars lost or sent away, {day}")
    expect tab.is_disabled("Restore it")
    expect tab.texts(css("dialog .alert")) == ["The logbook has them here after that, on Mar 1."]
  }
}
