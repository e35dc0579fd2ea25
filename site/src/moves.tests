import test_tabs { css, open_tab, wait }
import ./steps { column, drag_to_stage, drag_to_tank, fill_in_move, last_toast, log_net, on_card, press_on_sheet, set_days }

with test_tabs

test "each tank shows how much it would delay the animals that are there" {
  tab = open_tab("/")
  tab.click("Choose a tank for Day octopus")
  expect tab.texts(css(".choice strong"))
    == ["Q8", "Q6", "Q7", "Hospital", "Q5", "Q4", "Q1", "Q3", "Q2"]
  expect tab.texts(css(".choice .cost:first-child")) == [
    "No delay", "+16 days", "+21 days", "No delay", "+2 days", "+2 days", "+5 days", "+5 days",
    "+5 days",
  ]
  expect tab.count(css(".choice .cost", text: "Illness risk")) == 6
  expect tab.texts(css(".choice .other"))[0]
    == "Moon jellies: Ready Mar 6 → Ready Mar 22 (+16 days)"
  tab.click("Q6")
  tab.click("Put them in Q6")
  expect on_card(tab, "Moon jellies", "outlook") == "Ready Mar 22"
  expect on_card(tab, "Moon jellies", "reason") == "Restarted Mar 1 by new company: Day octopus"
  expect on_card(tab, "Day octopus", "tally") == "0 of 21 days"
}

test "a move can be dated back, but not to before they arrived" {
  tab = open_tab("/")
  tab.click("Choose a tank for Turban snails")
  tab.click("Q8")
  tab.type("Moved on", "2027-02-27")
  expect tab.is_visible("They didn't arrive until Feb 28.") and tab.is_disabled("Choose a tank")
  tab.type("Moved on", "2027-02-28")
  tab.click("Put them in Q8")
  expect on_card(tab, "Turban snails", "outlook") == "Ready Mar 21"
}

test "the tanks are described as they were on the day of the move" {
  tab = open_tab("/")
  press_on_sheet(tab, "Moon jellies", "Move to a tank")
  expect tab.is_visible("Own water · empty") and not tab.is_visible("Own water · Staghorn frags")
  tab.type("Moved on", "2027-02-24")
  expect tab.is_visible("Own water · Staghorn frags")
  expect tab.is_visible("Staghorn frags: Cleared → Waits for a tank (Recalled)")
}

test "a move that's dated back shows the whole delay, though it gives days back to others" {
  tab = open_tab("/")
  fill_in_move(tab, "Clownfish", "Q6", date: "2027-02-22")
  expect tab.texts(css(".picked .cost")) == ["+11 days", "Illness risk"]
  expect tab.texts(css(".picked .other")) == [
    "Moon jellies: Ready Mar 6 → Ready Mar 17 (+11 days)",
    "Hermit crabs: Ready Mar 17 → Ready Mar 15 (2 days sooner)",
  ]
  tab.click("Put them in Q6")
  expect on_card(tab, "Moon jellies", "outlook") == "Ready Mar 17"
  expect on_card(tab, "Hermit crabs", "outlook") == "Ready Mar 15"
}

test "a tank that would recall a cleared group says so, and counts their full days" {
  tab = open_tab("/")
  fill_in_move(tab, "Bat stars", "Q8", date: "2027-02-08")
  expect tab.texts(css(".picked .other"))
    == ["Staghorn frags: Cleared → Waits for a tank (Recalled)"]
  expect tab.texts(css(".picked .cost")) == ["+21 days", "Recall"]
  expect tab.texts(css(".choice strong"))[..2] == ["Q6", "Q8"]
}

test "a move that would recall the group that's moved says so" {
  tab = open_tab("/")
  fill_in_move(tab, "Staghorn frags", "Q7", date: "2027-02-04")
  expect tab.texts(css(".picked .own")) == ["Staghorn frags: Waits for a tank, and recalled"]
  expect tab.texts(css(".picked .cost")) == ["No delay", "Recall"]
}

test "a double click on Clear doesn't clear the next card too" {
  tab = open_tab("/")
  set_days(tab, "Moon jellies", 14)
  tab.resize(1360, 900)
  tab.point_at("Clear Bat stars", 20.0, 10.0)
  for _ in 0..2 {
    tab.pointer_down()
    tab.pointer_up()
    wait(150ms)
  }

  expect column(tab, "cleared") == ["Bat stars", "Staghorn frags"]
}

test "a group that's put in with the sick is held" {
  tab = open_tab("/")
  tab.click("Choose a tank for Day octopus")
  tab.click("Hospital")
  tab.click("Put them in Hospital")
  expect on_card(tab, "Day octopus", "badge") == "On hold"
  expect on_card(tab, "Day octopus", "outlook") == "Waits for clean water"
}

test "moving a sick group shows that the delay would go on for as long as it's sick" {
  tab = open_tab("/")
  press_on_sheet(tab, "Clownfish", "Move to a tank")
  expect tab.texts(css(".choice strong"))[..2] == ["Q8", "Q5"]
  expect tab.texts(css(".choice .cost"))[..3] == ["No delay", "+2 days or more", "Illness risk"]
}

test "a drag to Observation asks for a tank, and changes nothing if that's canceled" {
  tab = open_tab("/")
  drag_to_stage(tab, "Day octopus", "observation")
  expect tab.is_visible("Choose a tank for Day octopus")
  tab.click("Cancel")
  expect column(tab, "arrival") == ["Day octopus", "Turban snails"]
}

test "only a group that has completed its days can be dragged to Cleared" {
  tab = open_tab("/")
  for _, (group, answer) in [
    ("Moon jellies", "Moon jellies can't be cleared until Mar 6, in 5 days."),
    ("Clownfish", "Clownfish can't be cleared while they're sick."),
    ("Day octopus", "Day octopus can't be cleared before being observed in a tank."),
    ("Bat stars", "Bat stars cleared for the research tanks."),
  ] {
    drag_to_stage(tab, group, "cleared")
    expect last_toast(tab).contains(answer)
    wait(10s)
  }

  expect column(tab, "cleared").sorted() == ["Bat stars", "Staghorn frags"]
}

test "a group can't be dragged back to Arrival" {
  tab = open_tab("/")
  drag_to_stage(tab, "Moon jellies", "arrival")
  expect last_toast(tab).contains("strike it out") and column(tab, "arrival").size == 2
}

test "the keys put cards in order, and Escape calls a move off" {
  tab = open_tab("/")
  for last in ["escape", "space"] {
    expect column(tab, "arrival") == ["Day octopus", "Turban snails"]
    tab.press_in("Move Day octopus", "space")
    tab.press("down")
    tab.press(last)
  }

  tab.reload()
  expect column(tab, "arrival") == ["Turban snails", "Day octopus"]
}

test "the keys can carry a card past the stages and into a tank" {
  tab = open_tab("/")
  tab.press_in("Move Day octopus", "space")
  for _ in 0..3 { tab.press("right") }
  tab.press("space")
  expect tab.is_visible("Put them in Q1") and tab.is_focused("Q1")
}

test "a board that's left open counts the days" {
  set_time_limit(120s)
  tab = open_tab("/")
  log_net(tab, "Q1", "Q3", "2027-03-01")
  wait(24h * 4)
  expect on_card(tab, "Moon jellies", "tally") == "20 of 21 days"
  expect on_card(tab, "Bat stars", "tally") == "21 of 21 days"
  expect not tab.is_visible("Clear Moon jellies")
  wait(24h)
  tab.click("Clear Moon jellies")
  expect on_card(tab, "Moon jellies", "reason") == "Cleared Mar 6"
  expect on_card(tab, "Clownfish", "tally") == "0 of 21 days"
}

test "while a card is held each tank shows its cost, and dropping it there picks that tank" {
  tab = open_tab("/")
  tab.resize(1360, 900)
  tab.press_in("Move Moon jellies", "space")
  expect tab.texts(css(".forecast .cost:first-child"))
    == ["+5 days", "+5 days", "+5 days", "+2 days", "+2 days", "+21 days", "No delay", "No delay"]
  expect tab.count(css("[data-name=Q6] .forecast")) == 0
  tab.press("escape")
  expect tab.count(css(".forecast")) == 0

  drag_to_tank(tab, "Moon jellies", "Q8")
  tab.click("Put them in Q8")
  expect on_card(tab, "Moon jellies", "place") == "×15 · Q8"
  expect on_card(tab, "Moon jellies", "outlook") == "Ready Mar 6"
}
