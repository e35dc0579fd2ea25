// When water turns suspect, whom it exposes, and how the page explains that.
import test_tabs { css, open_tab }
import ./steps {
  chain, log_net, log_nets_through_q8, lose, on_card, on_tank, open_sheet, pick_for_tank, plumb,
  put_in_tank, q6, reopen, water_outlook,
}

with test_tabs

test "the tank where the sick died is suspect, and exposes the next group to go into it" {
  tab = open_tab("/")
  expect on_tank(tab, "Hospital") == ["Sick"]
  expect water_outlook(tab, "Hospital").starts_with("Suspect. Clean Mar 22 at the earliest")
  lose(tab, "Clownfish")
  expect on_tank(tab, "Hospital") == ["Suspect", "Clean Mar 22"] and on_tank(tab, "Q8") == []
  put_in_tank(tab, "Day octopus", "Hospital")
  expect ["badge", "outlook", "reason"].map(part => on_card(tab, "Day octopus", part))
    == ["Exposed", "Ready Mar 22", "Exposed Mar 1 to suspect water in Hospital"]
  expect on_tank(tab, "Hospital") == ["Exposed"]
  open_sheet(tab, "Day octopus")
  expect chain(tab) == [
    "Clownfish, Feb 22: Sick that day",
    "Water in Hospital, Feb 24: Made suspect when Clownfish came to share it",
    "Day octopus, Mar 1: Exposed by suspect water in Hospital",
  ]
}

test "a net from suspect water exposes a group until the day that the water is clean" {
  set_time_limit(120s)
  tab = open_tab("/")
  lose(tab, "Clownfish")
  later = reopen(tab, 21)
  expect on_tank(later, "Hospital") == []
  log_net(later, "Hospital", q6, "2027-03-22")
  expect on_card(later, "Moon jellies", "outlook") == "Ready to clear"
    and on_tank(later, "Q6") == []
  log_net(later, "Hospital", q6, "2027-03-21")
  expect on_card(later, "Moon jellies", "outlook") == "Ready Apr 11"
  expect on_card(later, "Moon jellies", "reason")
    == "Exposed Mar 21 to suspect water in Hospital, by a net from Hospital to Q6"
}

test "a suspect tank shows the chain that made it so, and a net in it can be struck out" {
  tab = open_tab("/")
  tab.click("Tank Q8")
  expect not tab.is_visible("Why it's suspect")
  tab.press("escape")
  log_nets_through_q8(tab)
  expect on_card(tab, "Bat stars", "badge") == "Exposed"
  expect on_card(tab, "Bat stars", "outlook") == "Ready Mar 21"
  expect on_tank(tab, "Q8") == ["Suspect", "Clean Mar 19"]
  pick_for_tank(tab, "Q7", "Why it's suspect")
  expect chain(tab) == [
    "Clownfish, Feb 22: Sick that day",
    "Water in Q8, Feb 26: Made suspect by a net from Hospital to Q8",
    "Water in Q7, Feb 28: Made suspect by a net from Q8 to Q7",
  ]
  tab.click("Strike out: A net went from Hospital to Q8, Feb 26")
  tab.click("Strike it out")
  expect on_card(tab, "Bat stars", "outlook") == "Ready to clear"
  expect on_tank(tab, "Q7") == [] and on_tank(tab, "Q8") == []
}

test "a tank that joins the loop where the sick died that day is exposed" {
  tab = open_tab("/")
  plumb(tab, "Hospital", "Loop C")
  lose(tab, "Clownfish")
  plumb(tab, "Q6", "Loop C (now Hospital)")
  expect ["badge", "outlook", "reason"].map(part => on_card(tab, "Moon jellies", part))
    == ["Exposed", "Ready Mar 22", "Exposed Mar 1 to suspect water in Loop C"]
}

test "a join is one step of a chain, which names the water that was suspect first" {
  tab = open_tab("/")
  lose(tab, "Clownfish")
  plumb(tab, "Q8", "Loop C")
  plumb(tab, "Hospital", "Loop C (now Q8)")
  for tank in ["Q8", "Hospital"] {
    pick_for_tank(tab, tank, "Why it's suspect")
    expect chain(tab).last()
      == if tank == "Q8" {
        "Water in Loop C, Mar 1: Joined to suspect water in Hospital"
      } else {
        "Water in Hospital, Mar 1: Made suspect by Clownfish, who were on it"
      }

    tab.click("Close")
  }
}

test "a tank that leaves a loop keeps its count, and changes no clock" {
  tab = open_tab("/")
  before = tab.texts(css(".stage"))
  plumb(tab, "Q1", "Its own water")
  expect tab.texts(css(".stage")) == before and on_tank(tab, "Q1") == ["Suspect", "Clean Mar 17"]
  pick_for_tank(tab, "Q1", "Why it's suspect")
  expect chain(tab).last() == "Water in Loop A, Feb 24: Made suspect by Clownfish, who were on it"
  expect tab.is_visible("Q1 kept that count when its plumbing changed.")
}

test "a net or a move within a loop restarts nothing" {
  set_time_limit(120s)
  tab = open_tab("/")
  log_net(tab, "Q2 (now Hermit crabs)", "Q3", "2027-03-01")
  put_in_tank(tab, "Hermit crabs", "Q3")
  expect on_card(tab, "Hermit crabs", "outlook") == "Ready Mar 17"
  later = reopen(tab, 16)
  expect ["Q1", "Q2", "Q3"].all(tank => on_tank(later, tank) == [])
  later.click("Clear Hermit crabs")
  expect on_card(later, "Hermit crabs", "reason") == "Cleared Mar 17"
}

test "a carrier keeps its clock in clean water, but not if it goes back to the water that it left" {
  tab = open_tab("/")
  put_in_tank(tab, "Hermit crabs", "Q8")
  expect on_card(tab, "Hermit crabs", "outlook") == "Ready Mar 17"
  expect water_outlook(tab, "Q8").starts_with("Suspect. Clean Mar 22,")
  expect ["Q1", "Q2", "Q3"].all(tank => on_tank(tab, tank) == ["Suspect", "Clean Mar 17"])
  put_in_tank(tab, "Hermit crabs", "Q2")
  expect on_card(tab, "Hermit crabs", "outlook") == "Ready Mar 22"
  expect on_card(tab, "Hermit crabs", "reason") == "Exposed Mar 1 to suspect water in Loop A"
}

test "a carrier that joins others on suspect water is told of that water" {
  tab = open_tab("/")
  put_in_tank(tab, "Hermit crabs", "Q5")
  expect on_card(tab, "Hermit crabs", "reason") == "Exposed Mar 1 to suspect water in Loop B"
  tab.click("Timeline")
  label = "Mar 1, Water in Loop B to Hermit crabs: Carried by water"
  expect tab.count(css(".arrow[aria-label='{label}']")) == 1
}
