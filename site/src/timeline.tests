// The Timeline's lanes, arrows and pages.
import test_tabs { BrowserTab, css, open_tab, role }
import ./steps {
  chain, disinfect, log_net, log_nets_through_q8, lose, on_card, open_lane, put_in_tank, set_days,
  stars,
}

with test_tabs

// How many of a group's days have this mark.
fn count_marks(tab: BrowserTab, group: Str, mark: Str) -> Int {
  tab.count(css(".lane[data-name='{group}'] [data-mark={mark}]"))
}

fn middle_of(tab: BrowserTab, selector: Str) -> F64 {
  box = tab.bounding_box(css(selector))
  box.x + box.width / 2.0
}

test "the timeline shows each group's days, and the contacts between them" {
  tab = open_tab("/")
  tab.click("Timeline")
  expect tab.texts(css(".lane strong")) == [
    "Staghorn frags", "Bat stars", "Lined seahorses", "Moon jellies", "Hermit crabs", "Clownfish",
  ]
  expect ["uncounted", "exposed", "counted", "remaining"].map(
    mark => count_marks(tab, "Hermit crabs", mark)
  ) == [5, 3, 5, 15]
  expect tab.attribute(css("[data-name='Hermit crabs'] [data-mark=ready]"), "data-tip")
    == "Mar 17: Ready"
  expect tab.texts(css("[data-name=Clownfish] .tank")) == ["Q1", "Hospital"]
  expect ["water", "net", "harmless_net"].map(it => tab.name_of(css(".arrow[data-passage={it}]")))
    == [
      "Feb 22, Clownfish to Hermit crabs: Carried by water",
      "Feb 27, Hermit crabs to Lined seahorses: Carried by a net",
      "Feb 20, Lined seahorses to Moon jellies: A net that carried nothing",
    ]
}

test "an arrow ends at the day that it exposed, and the line for today is over today" {
  tab = open_tab("/")
  tab.click("Timeline")
  exposed = "[data-name='Lined seahorses'] [data-mark=exposed]"
  expect (middle_of(tab, ".arrow[data-passage=net]") - middle_of(tab, exposed)).abs() < 1.5
  gap = tab.bounding_box(css(".arrow[data-passage=net]")).y - tab.bounding_box(css(exposed)).y
  expect 0.0 < gap < 30.0
  expect (middle_of(tab, ".date.today") - middle_of(tab, "[data-tip='Mar 1: Sick']")).abs() < 1.5
}

test "earlier weeks can be paged back to" {
  tab = open_tab("/")
  tab.click("Timeline")
  expect tab.texts(css(".panel h2")) == ["Feb 2 to Mar 25"] and tab.is_disabled("Earlier")
  log_net(tab, "Q1", "Q3", "2027-01-20")
  tab.click("Earlier")
  expect tab.texts(css(".panel h2")) == ["Jan 5 to Feb 25"]
  expect count_marks(tab, "Clownfish", "sick") == 4 and tab.count(css(".arrow")) == 2
}

test "later weeks can be paged to as far as the last ready day, and Today comes back" {
  tab = open_tab("/")
  tab.click("Timeline")
  expect tab.texts(css(".panel h2")) == ["Feb 2 to Mar 25"] and tab.is_disabled("Later")
  tab.click("Board")
  set_days(tab, stars, 60)
  tab.click("Timeline")
  tab.click("Later")
  expect tab.texts(css(".panel h2")) == ["Mar 2 to Apr 22"] and tab.is_disabled("Later")
  expect tab.attribute(css("[data-name='{stars}'] [data-mark=ready]"), "data-tip") == "Apr 9: Ready"
  tab.click(role(:button, "Today"))
  expect tab.texts(css(".panel h2")) == ["Feb 2 to Mar 25"]
}

test "the arrows lead back through suspect water to the sick group" {
  tab = open_tab("/")
  log_nets_through_q8(tab)
  lose(tab, "Clownfish")
  put_in_tank(tab, "Day octopus", "Hospital")
  tab.click("Timeline")
  expect tab.texts(css(".lane strong"))[7..] == ["Water in Hospital", "Water in Q8"]
  for label in [
    "Feb 24, Clownfish to Water in Hospital: Carried by water",
    "Mar 1, Water in Hospital to Day octopus: Carried by water",
    "Feb 26, Clownfish to Water in Q8: Carried by a net",
    "Feb 28, Water in Q8 to Bat stars: Carried by a net",
  ] {
    expect tab.count(css(".arrow[aria-label='{label}']")) == 1
  }

  expect tab.count(css(".arrow")) == 3 + 4
  expect ["exposed", "suspect"].map(mark => count_marks(tab, "Water in Q8", mark)) == [1, 20]
  tab.click(css(".lane[data-name='Water in Q8'] button"))
  expect chain(tab).size == 2
}

test "water that has been disinfected keeps its lane, and the exposure that it gave" {
  tab = open_tab("/")
  log_nets_through_q8(tab)
  disinfect(tab, "Q8")
  expect on_card(tab, stars, "outlook") == "Ready Mar 21"
  open_lane(tab, "Water in Q8")
  expect tab.texts(css("dialog .outlook")) == ["It's clean."]
  tab.click("Close")
  lane = ".lane[data-name='Water in Q8']"
  expect tab.texts(css("{lane} .name small")) == ["Clean now"]
  expect tab.attribute(css("{lane} [data-mark=disinfected]"), "data-tip") == "Mar 1: Disinfected"
}
