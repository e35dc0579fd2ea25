// Adding a group, and removing one that was never logged.
import test_tabs { css, open_tab }
import ./steps { add_group, column, on_card, press_on_sheet }

with test_tabs

test "a new group waits in Arrival, and then serves its own number of days" {
  tab = open_tab("/")
  tab.click("New arrival")
  tab.type("Name", "  Cone snails ")
  tab.type("How many", "4")
  tab.type("Days of quarantine", "30")
  tab.click("Snail")
  tab.click("Add group")
  expect column(tab, "arrival") == ["Day octopus", "Turban snails", "Cone snails"]
  expect on_card(tab, "Cone snails", "place") == "×4 · No tank yet"
  expect tab.attribute(css("[aria-label='Cone snails'] .creature"), "data-kind") == "snail"
  tab.click("Choose a tank for Cone snails")
  tab.click("Q8")
  tab.click("Put them in Q8")
  expect on_card(tab, "Cone snails", "outlook") == "Ready Mar 31"
}

test "a new group's mistakes are explained, and nothing is added" {
  tab = open_tab("/")
  for _, (field, typed, problem) in [
    ("Name", " ", "Give the group a name."),
    ("How many", "0", "There has to be at least one animal."),
    ("Days of quarantine", "", "A quarantine lasts from 1 to 365 days."),
    ("Days of quarantine", "366", "A quarantine lasts from 1 to 365 days."),
    ("Arrived on", "", "Enter a full date, in the year 2000 or later."),
  ] {
    tab.click("New arrival")
    tab.type("Name", "Gobies")
    tab.type(field, typed)
    tab.click("Add group")
    expect tab.texts(css("dialog .alert")) == [problem]
    tab.click("Cancel")
  }

  expect column(tab, "arrival").size == 2
}

test "the two halves of a shipment can't have one name" {
  tab = open_tab("/")
  add_group(tab, "Day octopus")
  expect column(tab, "arrival") == ["Day octopus", "Turban snails"]
  expect tab.texts(css("dialog .alert"))
    == ["A group called Day octopus arrived that day too. Give this one another name."]
}

test "however a group is added or edited, no two read alike when an illness is reported" {
  (is_new, date) = (each(true, false), each("2027-02-28", "2027-03-01"))
  tab = open_tab("/")
  if is_new { tab.click("New arrival") } else { press_on_sheet(tab, "Turban snails", "Edit") }

  tab.type("Name", " day OCTOPUS ")
  tab.type("Arrived on", date)
  tab.click(if is_new { "Add group" } else { "Save" })
  tab.reload()

  // The name is only refused for the day on which the octopus came.
  expect column(tab, "arrival").has("day OCTOPUS") == (date == "2027-02-28")
  tab.click("Report illness")
  labels = tab.texts(css("dialog option")).map(label => label.lower_ascii())
  expect labels.size > 8 and Set.of(labels).size == labels.size
}

test "a group that was never logged can be removed" {
  tab = open_tab("/")
  press_on_sheet(tab, "Day octopus", "Remove")
  expect column(tab, "arrival") == ["Turban snails"] and tab.count(css("dialog")) == 0
}
