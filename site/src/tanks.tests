// The rack, its loops, and adding, renaming and removing a tank.
import test_tabs { BrowserTab, css, open_tab }
import ./steps { add_tank, fill_in_plumbing, on_card, pick_for_tank, previewed, q6 }

with test_tabs

fn tanks_on(tab: BrowserTab, supply: Str) -> List<Text> {
  tab.texts(css("[data-supply={supply}] .tank-name"))
}

fn tanks_that_look(tab: BrowserTab, condition: Str) -> List<Text> {
  tab.texts(css(".tank[data-condition={condition}] .tank-name"))
}

test "the rack shows each loop, who's in each tank, and which water is suspect" {
  tab = open_tab("/")
  expect tanks_on(tab, "a") == ["Q1", "Q2", "Q3"] and tanks_on(tab, "b") == ["Q4", "Q5"]
  expect tanks_that_look(tab, "sick") == ["Hospital"]
  expect tanks_that_look(tab, "exposed") == ["Q1", "Q2", "Q3", "Q4", "Q5"]
  expect tab.count(css("[data-name=Q6] .animal[data-kind=jelly]")) == 3
  expect tab.count(css("[data-name=Q8] .animal")) == 0
}

test "a tank that turns out to have been on the sick loop has its clock restarted" {
  tab = open_tab("/")
  fill_in_plumbing(tab, "Q6", "Loop A (now Q1, Q2, Q3)", date: "2027-02-10")
  expect previewed(tab) == ["Moon jellies: Ready Mar 6 → Ready Mar 17: +11 days"]
  tab.click("Log the change")
  expect tanks_on(tab, "a") == ["Q1", "Q2", "Q3", "Q6"]
  expect on_card(tab, "Moon jellies", "reason")
    == "Exposed Feb 24 to Clownfish, by the water in Loop A"

  // Taking it off again before anyone was sick leaves only the day that the newcomers came.
  tab.click("Shared water")
  tab.type("Tank", q6)
  tab.type("Water", "Its own water")
  tab.type("Since", "2027-02-21")
  tab.click("Log the change")
  expect on_card(tab, "Moon jellies", "outlook") == "Ready Mar 9"
}

test "a tank can be added, renamed and removed, but can't take another's name" {
  tab = open_tab("/")
  add_tank(tab, " q1 ")
  expect tab.is_visible("There's already a tank called Q1.")
  tab.type("Name", "Q9")
  tab.click("Add it")
  pick_for_tank(tab, "Q9", "Rename")
  tab.type("Name", "Tub")
  tab.click("Save")
  pick_for_tank(tab, "Tub", "Remove")
  expect tab.count(css(".tank")) == 9
  tab.click("Tank Q1")
  expect tab.is_visible("Rename") and not tab.is_visible("Remove")
}

test "a tank needs a name" {
  tab = open_tab("/")
  add_tank(tab, " ")
  expect tab.texts(css("dialog .alert")) == ["Give the tank a name."]
  expect tab.count(css(".tank")) == 9
}
