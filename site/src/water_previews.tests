// What a preview says about suspect water.
import test_tabs { css, open_tab }
import ./steps {
  add_tank, fill_in_correction, fill_in_days, fill_in_illness, fill_in_move, fill_in_net,
  fill_in_plumbing, hospital, log_net, lose, on_card, on_tank, previewed, previewed_water,
  put_in_tank,
}

with test_tabs

test "an empty tank that's suspect shows an illness risk, and ranks after the clean ones" {
  tab = open_tab("/")
  lose(tab, "Clownfish")
  tab.press_in("Move Day octopus", "space")
  expect tab.texts(css("[data-name=Hospital] .cost")) == ["No delay", "Illness risk"]
  tab.press("escape")
  tab.click("Choose a tank for Day octopus")
  expect tab.texts(css(".choice strong"))[..4] == ["Q8", "Q6", "Q7", "Hospital"]
  tab.click("Hospital")
  expect tab.texts(css(".picked .own")) == ["Day octopus: Ready Mar 22, and exposed"]
}

test "a move that only turns water suspect says so, but is no risk and adds no days" {
  tab = open_tab("/")
  fill_in_move(tab, "Hermit crabs", "Q8")
  expect tab.texts(css(".picked .cost")) == ["No delay"]
  expect tab.texts(css(".picked .water-change")) == ["Q8: Clean → Suspect, clean Mar 22"]
  tab.click("Q3")
  expect tab.texts(css(".picked .cost")) == ["No delay"]
  expect tab.count(css(".picked .water-change")) == 0
}

test "a net into an empty tank lists its water, and so does striking it out" {
  tab = open_tab("/")
  fill_in_net(tab, hospital, "Q8", "2027-02-26")
  expect tab.is_visible("No clock would change.")
  expect previewed_water(tab) == ["Q8: Clean → Suspect, clean Mar 19"]
  tab.click("Log the net")
  log_net(tab, "Q8", "Q7 (now Bat stars)", "2027-02-28")
  fill_in_correction(tab, "Strike out", "A net went from Hospital to Q8, Feb 26")
  expect previewed(tab) == ["Bat stars: Ready Mar 21 → Ready to clear: 20 days sooner"]
  expect previewed_water(tab) == ["Q7: Suspect → Clean", "Q8: Suspect → Clean"]
}

test "a join lists the loop whose clean day moves, and the tank that turns suspect" {
  tab = open_tab("/")
  fill_in_plumbing(tab, "Q8", "Loop A (now Q1, Q2, Q3)")
  expect tab.is_visible("No clock would change.")
  expect previewed_water(tab) == [
    "Loop A (Q1, Q2, Q3): Suspect, clean Mar 17 → Mar 22",
    "Loop A (Q8): Clean → Suspect, clean Mar 22",
  ]
  tab.click("Cancel")
  fill_in_plumbing(tab, "Q1", "Its own water")
  expect tab.is_visible("No clock would change.") and previewed_water(tab) == []
}

test "an illness and an edit list the water that they change" {
  tab = open_tab("/")
  fill_in_illness(tab, "Moon jellies (arrived Feb 13)", "2027-03-01")
  expect previewed_water(tab) == ["Q6: Clean → Suspect, clean Mar 22"]
  tab.click("Cancel")
  put_in_tank(tab, "Hermit crabs", "Q8")
  fill_in_days(tab, "Hermit crabs", 5)
  expect previewed_water(tab) == ["Q8: Suspect → Clean"]
}

test "a chain of nets through empty tanks recalls a group that was cleared" {
  tab = open_tab("/")
  add_tank(tab, "Q9")
  log_net(tab, "Q1", "Q9", "2027-02-22")
  fill_in_net(tab, "Q9", "Q8", "2027-02-24")
  expect previewed(tab) == ["Staghorn frags: Cleared → Waits for a tank: Recalled"]
  tab.click("Log the net")
  expect on_card(tab, "Staghorn frags", "badge") == "Recalled"
  expect on_tank(tab, "Q9") == ["Suspect", "Clean Mar 15"]
  expect on_tank(tab, "Q8") == ["Suspect", "Clean Mar 17"]
}
