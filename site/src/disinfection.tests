// Logging a disinfection, and when it counts.
import test_tabs { BrowserTab, css, open_tab }
import ./steps {
  add_tank, disinfect, fill_in_correction, fill_in_disinfection, hospital, log_net,
  log_nets_through_q8, lose, on_card, on_tank, pick_for_tank, plumb, previewed, previewed_water,
  put_in_tank, strike_out,
}

with test_tabs

// The lines that the Logbook marks as cleaning nothing.
fn void_lines(tab: BrowserTab) -> List<Text> {
  tab.click("Logbook")
  lines = tab.texts(css("td:has(.cost)"))
  tab.click("Board")
  lines
}

test "a tank that's disinfected after a loss is no risk to the next group" {
  tab = open_tab("/")
  lose(tab, "Clownfish")
  pick_for_tank(tab, "Hospital", "Why it's suspect")
  tab.click("Log a disinfection")
  tab.type("Note (optional)", "Bleach overnight")
  expect previewed_water(tab) == ["Hospital: Suspect → Clean"]
  tab.click("Log the disinfection")
  expect on_tank(tab, "Hospital") == []
  tab.click("Undo")
  expect on_tank(tab, "Hospital") == ["Suspect", "Clean Mar 22"]
  tab.click("Redo")
  tab.reload()
  tab.click("Choose a tank for Day octopus")
  tab.click("Hospital")
  expect tab.texts(css(".picked .cost")) == ["No delay"]
  tab.click("Put them in Hospital")
  expect on_card(tab, "Day octopus", "badge") == ""
  tab.click("Logbook")
  expect tab.is_visible("Hospital was disinfected") and tab.is_visible("Bleach overnight")
}

test "a disinfection only breaks a chain of nets if it comes between their days" {
  (date, outlook, q8, q7) = each(
    ("2027-02-26", "Ready Mar 21", "Suspect Clean Mar 19", "Exposed"),
    ("2027-02-27", "Ready to clear", "", ""),
    ("2027-02-28", "Ready Mar 21", "", "Exposed"),
  )
  tab = open_tab("/")
  log_nets_through_q8(tab)
  disinfect(tab, "Q8", date: date)
  expect on_card(tab, "Bat stars", "outlook") == outlook
  expect on_tank(tab, "Q8").join(" ") == q8 and on_tank(tab, "Q7").join(" ") == q7
  expect void_lines(tab) == []
}

test "a disinfection is refused for animals, for one tank of a loop and for a future day" {
  tab = open_tab("/")
  animals = "There were animals on that water then. Log their move or their loss first."
  for _, (water, date, problem) in [
    (hospital, "2027-03-01", animals),
    ("Loop A (now Q1, Q2, Q3)", "2027-03-01", animals),
    (
      "Q1",
      "2027-03-01",
      "That tank shared Loop A's water then. Disinfect the whole loop, or take the tank off it first.",
    ),
    ("Q8", "2027-02-24", animals),
    ("Q8", "2027-03-02", "That day hasn't come yet."),
  ] {
    fill_in_disinfection(tab, "Q8", date: date)
    tab.type("Water", water)
    expect tab.texts(css("dialog .alert")) == [problem] and tab.is_disabled("Log the disinfection")
    tab.click("Cancel")
  }

  // Q8 is clean, but bad news comes late.
  fill_in_disinfection(tab, "Q8")
  expect previewed_water(tab) == [] and tab.is_enabled("Log the disinfection")
}

test "a disinfection doesn't count while a correction shows animals on its water" {
  tab = open_tab("/")
  put_in_tank(tab, "Hermit crabs", "Q8")
  fill_in_disinfection(tab, "Q3")
  expect previewed_water(tab) == ["Loop A (Q1, Q2, Q3): Suspect → Clean"]
  tab.click("Log the disinfection")
  put_in_tank(tab, "Day octopus", "Q1")
  expect on_card(tab, "Day octopus", "badge") == "" and void_lines(tab) == []
  before = tab.texts(css(".stage, .tank"))

  strike_out(tab, "Hermit crabs went into Q8, Mar 1")
  expect void_lines(tab) == ["Loop A was disinfected Doesn't count"]
  for name in ["Hermit crabs", "Day octopus"] {
    expect ["badge", "outlook"].map(part => on_card(tab, name, part)) == ["Exposed", "Ready Mar 22"]
  }

  fill_in_correction(tab, "Restore", "Hermit crabs went into Q8, Mar 1")
  tab.click("Restore it")
  expect void_lines(tab) == [] and tab.texts(css(".stage, .tank")) == before
}

test "nor does it once its tank turns out to have been on a loop" {
  tab = open_tab("/")
  disinfect(tab, "Q8")
  plumb(tab, "Q8", "Loop C", date: "2027-02-28")
  expect void_lines(tab) == ["Q8 was disinfected Doesn't count"]
  strike_out(tab, "Q8 was disinfected, Mar 1")
  expect void_lines(tab) == []
}

test "a disinfection that's dated back lifts a recall, until it's struck out" {
  tab = open_tab("/")
  add_tank(tab, "Q9")
  log_net(tab, "Q1", "Q9", "2027-02-22")
  log_net(tab, "Q9", "Q8", "2027-02-24")
  fill_in_disinfection(tab, "Q9", date: "2027-02-23")
  expect previewed(tab) == ["Staghorn frags: Waits for a tank → Cleared: Cleared again"]
  tab.click("Log the disinfection")
  expect on_card(tab, "Staghorn frags", "reason") == "Cleared Feb 25"
  expect on_tank(tab, "Q8") == [] and on_tank(tab, "Q9") == []
  strike_out(tab, "Q9 was disinfected, Feb 23")
  expect on_card(tab, "Staghorn frags", "badge") == "Recalled"
}
