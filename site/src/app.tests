// The board as it first opens, and as it stands up to time and to random use.
import test_tabs { css, open_tab, wait }
import ./steps { column, log_net, on_card }

with test_tabs

test "a first visit shows the sample room, with each group's clock" {
  tab = open_tab("/")
  expect column(tab, "arrival") == ["Day octopus", "Turban snails"]
  expect column(tab, "observation")
    == ["Bat stars", "Moon jellies", "Hermit crabs", "Lined seahorses", "Clownfish"]
  expect column(tab, "cleared") == ["Staghorn frags"]
  expect tab.texts(css(".stage .count")) == ["2", "5", "1"]
  expect tab.texts(css(".stage .tally")).map(it => it.replace(" of 21 days", ""))
    == ["21", "16", "5", "2", "0"]
  expect tab.texts(css(".stage .outlook"))
    == ["Ready to clear", "Ready Mar 6", "Ready Mar 17", "Ready Mar 20", "Waits for recovery"]
  expect tab.count(css("[aria-label='Hermit crabs'] .bar span")) == 21
  expect tab.count(css("[aria-label='Hermit crabs'] .bar .served")) == 5
  expect tab.texts(css(".stage .badge")) == ["Ready", "Exposed", "Exposed", "Sick"]
}

test "each card says where the group is, and why its clock stands there" {
  tab = open_tab("/")
  expect on_card(tab, "Hermit crabs", "place") == "×20 · Q2 on Loop A"
  expect on_card(tab, "Hermit crabs", "reason")
    == "Exposed Feb 24 to Clownfish, by the water in Loop A"
  expect on_card(tab, "Lined seahorses", "reason")
    == "Exposed Feb 27 to Hermit crabs, by a net from Q2 to Q4"

  // The jellies borrowed the seahorses' net too, but before the seahorses were exposed.
  expect on_card(tab, "Moon jellies", "reason") == "In quarantine since Feb 13"
}

test "a board that's left open counts the days" {
  set_time_limit(120s)
  tab = open_tab("/")
  log_net(tab, "Q1", "Q3", "2027-03-01")
  wait(24h * 4)
  expect on_card(tab, "Moon jellies", "tally") == "20 of 21 days"
  expect on_card(tab, "Bat stars", "tally") == "21 of 21 days"
  expect not tab.is_visible("Clear Moon jellies")
  wait(24h)
  tab.click("Clear Moon jellies")
  expect on_card(tab, "Moon jellies", "reason") == "Cleared Mar 6"
  expect on_card(tab, "Clownfish", "tally") == "0 of 21 days"
}

test "no run of clicks and keys makes the page panic" {
  set_time_limit(120s)
  open_tab("/").run_random_steps(120)
}
