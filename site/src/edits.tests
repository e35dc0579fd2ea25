// Editing a group.
import test_tabs { BrowserTab, css, open_tab }
import ./steps {
  fill_in_days, fill_in_loss, on_card, open_sample_with, press_on_sheet, previewed, stored,
}

with test_tabs

test "the Edit form shows whose clock a change of days would move, and Cancel changes nothing" {
  tab = open_sample_with(3)
  (before, saved) = (tab.texts(css(".stage")), stored(tab))
  fill_in_days(tab, "Hermit crabs", 3)
  crabs = "Hermit crabs: Ready Mar 17 → Ready to clear: 16 days sooner"
  expect previewed(tab) == [crabs, "Lined seahorses: Ready Mar 20 → Ready Mar 4: 16 days sooner"]
  tab.type("Days of quarantine", "4")
  expect previewed(tab) == [crabs]
  tab.type("Days of quarantine", "")
  expect tab.count(css(".effects")) == 0
  tab.type("Days of quarantine", "3")
  tab.click("Cancel")
  tab.click("Close")
  expect tab.texts(css(".stage")) == before and stored(tab) == saved
}

test "cutting a carrier's days doesn't free a group whose net came from its suspect water" {
  tab = open_tab("/")
  fill_in_days(tab, "Hermit crabs", 3)
  expect previewed(tab) == ["Hermit crabs: Ready Mar 17 → Ready to clear: 16 days sooner"]
  expect stored(tab) is none
  tab.click("Save")
  tab.click("Close")
  expect on_card(tab, "Lined seahorses", "reason")
    == "Exposed Feb 27 to suspect water in Loop A, by a net from Q2 to Q4"
}

test "the Edit form shows a recall, and the end of one" {
  tab = open_tab("/")
  fill_in_days(tab, "Staghorn frags", 30)
  expect previewed(tab) == ["Staghorn frags: Cleared → Waits for a tank: Recalled"]
  tab.click("Save")
  tab.click("Edit")
  tab.type("Days of quarantine", "35")
  expect previewed(tab) == ["Staghorn frags: Waits for a tank: +5 days"]
  tab.type("Days of quarantine", "22")
  expect previewed(tab) == ["Staghorn frags: Waits for a tank → Cleared: Cleared again"]
}

test "the Edit form shows when a lost group would put the research tanks at risk" {
  tab = open_tab("/")
  fill_in_loss(tab, "Staghorn frags")
  tab.click("Take them off the board")
  tab.click("Edit")
  tab.type("Days of quarantine", "30")
  expect previewed(tab) == ["Staghorn frags: Gone: Research tanks at risk"]
}

test "a new name or count moves no clock, and a new arrival has no preview" {
  tab = open_tab("/")
  tab.click("New arrival")
  tab.type("Name", "Gobies")
  expect tab.count(css(".effects")) == 0
  tab.click("Cancel")
  fill_in_days(tab, "Hermit crabs", 21)
  tab.type("Name", "Crabs")
  tab.type("How many", "19")
  expect tab.is_visible("No clock would change.")
}

// All that a card says about a group's clock, exposure and recall, apart from the giver. A net that
// came from a carrier and from its suspect water is the same exposure, whichever the card names.
fn card_of(tab: BrowserTab, group: Str) -> List<Text> {
  reason = on_card(tab, group, "reason")
  (start, giver) = reason.cut_text(" to ")
  route = (giver else "").cut_text(", by ").1 else ""
  ["outlook", "tally", "badge"].map(part => on_card(tab, group, part)) + ["{start} {route}"]
}

test "whichever group is edited, the form lists just the cards that change, as they'll then read" {
  set_time_limit(120s)
  days = each(1, 20, 365)
  tab = open_tab("/")
  names = tab.texts(css(".stage h3"))
  for edited in names {
    before = Map.of(names, name => (name, card_of(tab, name)))
    fill_in_days(tab, edited, days)
    listed = tab.texts(css(".effects li strong"))
    outlooks = tab.texts(css(".effects li small"))
    tab.click("Save")
    tab.click("Close")
    expect listed.sorted() == names.filter(name => before.get(name) != card_of(tab, name)).sorted()
    for at, name in listed {
      expect outlooks[at].split_text(" → ").list().last() == on_card(tab, name, "outlook")
    }
  }

  tab.click("Logbook")
  expect tab.count(css("tbody tr")) == 16
}

test "lengthening a cleared group's quarantine recalls it" {
  tab = open_tab("/")
  press_on_sheet(tab, "Staghorn frags", "Edit")
  expect tab.value("How many") == "24"
  tab.type("Arrived on", "2027-02-04")
  tab.click("Save")
  expect tab.is_visible("The logbook has them in the room before that day.")
  tab.type("Arrived on", "2027-02-03")
  tab.type("Days of quarantine", "23")
  tab.click("Save")
  tab.click("Close")
  expect on_card(tab, "Staghorn frags", "badge") == "Recalled"
  expect on_card(tab, "Staghorn frags", "outlook") == "Waits for a tank"
  expect on_card(tab, "Staghorn frags", "next") == "Choose a tank"
}
