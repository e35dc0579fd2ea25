// Choosing a tank for a group, and what each choice is said to cost.
import test_tabs { css, open_tab }
import ./steps { add_group, fill_in_move, frags, lose, on_card, pick_for_tank, press_on_sheet }

with test_tabs

test "each tank shows how much it would delay the animals that are there" {
  tab = open_tab("/")
  tab.click("Choose a tank for Day octopus")
  expect tab.texts(css(".choice strong"))
    == ["Q8", "Q6", "Q7", "Hospital", "Q5", "Q4", "Q1", "Q3", "Q2"]
  expect tab.texts(css(".choice .cost:first-child")) == [
    "No delay", "+16 days", "+21 days", "No delay", "+2 days", "+2 days", "+5 days", "+5 days",
    "+5 days",
  ]
  expect tab.count(css(".choice .cost", text: "Illness risk")) == 6
  expect tab.texts(css(".choice .other"))[0]
    == "Moon jellies: Ready Mar 6 → Ready Mar 22 (+16 days)"
  tab.click("Q6")
  tab.click("Put them in Q6")
  expect on_card(tab, "Moon jellies", "outlook") == "Ready Mar 22"
  expect on_card(tab, "Moon jellies", "reason") == "Restarted Mar 1 by new company: Day octopus"
  expect on_card(tab, "Day octopus", "tally") == "0 of 21 days"
}

test "a move can be dated back, but not to before they arrived" {
  tab = open_tab("/")
  tab.click("Choose a tank for Turban snails")
  tab.click("Q8")
  tab.type("Moved on", "2027-02-27")
  expect tab.is_visible("They didn't arrive until Feb 28.") and tab.is_disabled("Choose a tank")
  tab.type("Moved on", "2027-02-28")
  tab.click("Put them in Q8")
  expect on_card(tab, "Turban snails", "outlook") == "Ready Mar 21"
}

test "the tanks are described as they were on the day of the move" {
  tab = open_tab("/")
  press_on_sheet(tab, "Moon jellies", "Move to a tank")
  expect tab.is_visible("Own water · empty") and not tab.is_visible("Own water · Staghorn frags")
  tab.type("Moved on", "2027-02-24")
  expect tab.is_visible("Own water · Staghorn frags")
  expect tab.is_visible("Staghorn frags: Cleared → Waits for a tank (Recalled)")
}

test "a move that's dated back shows the whole delay, though it gives days back to others" {
  tab = open_tab("/")
  fill_in_move(tab, "Clownfish", "Q6", date: "2027-02-22")
  expect tab.texts(css(".picked .cost")) == ["+11 days", "Illness risk"]
  expect tab.texts(css(".picked .other")) == [
    "Moon jellies: Ready Mar 6 → Ready Mar 17 (+11 days)",
    "Hermit crabs: Ready Mar 17 → Ready Mar 15 (2 days sooner)",
  ]
  tab.click("Put them in Q6")
  expect on_card(tab, "Moon jellies", "outlook") == "Ready Mar 17"
  expect on_card(tab, "Hermit crabs", "outlook") == "Ready Mar 15"
}

test "a tank that would recall a cleared group says so, and counts their full days" {
  tab = open_tab("/")
  fill_in_move(tab, "Bat stars", "Q8", date: "2027-02-08")
  expect tab.texts(css(".picked .other"))
    == ["Staghorn frags: Cleared → Waits for a tank (Recalled)"]
  expect tab.texts(css(".picked .cost")) == ["+21 days", "Recall"]
  expect tab.texts(css(".choice strong"))[..2] == ["Q6", "Q8"]
}

test "a move that would recall the group that's moved says so" {
  tab = open_tab("/")
  fill_in_move(tab, "Staghorn frags", "Q7", date: "2027-02-04")
  expect tab.texts(css(".picked .own")) == ["Staghorn frags: Waits for a tank, and recalled"]
  expect tab.texts(css(".picked .cost")) == ["No delay", "Recall"]
}

test "so does one that would expose it too, whether it's living or lost" {
  tab = open_tab("/")
  fill_in_move(tab, frags, "Q1", date: "2027-02-23")
  expect tab.texts(css(".picked .own")) == ["{frags}: Waits for a tank, exposed and recalled"]
  lose(open_tab("/"), frags)
  expect tab.texts(css(".picked .own")) == ["{frags}: Gone, and exposed (Research tanks at risk)"]
}

test "moving a sick group shows that the delay would go on for as long as it's sick" {
  tab = open_tab("/")
  press_on_sheet(tab, "Clownfish", "Move to a tank")
  expect tab.texts(css(".choice strong"))[..2] == ["Q8", "Q5"]
  expect tab.texts(css(".choice .cost"))[..3] == ["No delay", "+2 days or more", "Illness risk"]
}

test "in a room with no tanks, the form says to add one" {
  tab = open_tab("/")
  tab.click("start your own")
  for tank in ["Q1", "Q2", "Q3", "Q4"] { pick_for_tank(tab, tank, "Remove") }
  add_group(tab, "Gobies")
  tab.click("Choose a tank for Gobies")
  expect tab.is_visible("There's no tank for them to move to. Add one to the room first.")
}
