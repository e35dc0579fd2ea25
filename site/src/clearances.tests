// Clearing a group, today or for an earlier day. In most of these tests, today is March 4.
import test_tabs { BrowserTab, css, open_tab, wait }
import ./steps {
  column, disinfect, drag_to_stage, expect_clearance_refused, fill_in_clearance,
  fill_in_disinfection, frags, hospital, jellies, log_clearance, log_net, on_card, on_tank,
  open_sample_on, open_sheet, press_on_sheet, previewed, previewed_water, put_in_tank, reopen,
  report_illness, save_clearance, set_days, stars, strike_out,
}

with test_tabs

const offer = "Log an earlier clearance"
const accept = "Log the clearance"

// It comes from the sick Clownfish.
fn lend_stars_a_net(tab: BrowserTab, date: Str = "2027-03-03") {
  log_net(tab, hospital, "Q7 (now Bat stars)", date)
}

// Whether the rack shows this tank with no animals in it.
fn is_empty(tab: BrowserTab, tank: Str) -> Bool {
  tab.count(css(".tank[data-name='{tank}'] .animal")) == 0
}

test "a clearance for an earlier day gives that date everywhere, and can be undone" {
  tab = open_sample_on(4)
  expect not is_empty(tab, "Q7")
  fill_in_clearance(tab, stars)
  expect tab.value("Cleared on") == "2027-03-03"
  tab.type("Cleared on", "2027-03-02")
  tab.type("Note (optional)", "To bay 3")
  expect previewed(tab) == ["{stars}: Ready to clear → Cleared: No delay"]
  tab.click(accept)
  expect tab.texts(css(".history li span")).last()
    == "{stars} cleared for the research tanks, Mar 2"
  tab.click("Close")
  expect on_card(tab, stars, "reason") == "Cleared Mar 2" and is_empty(tab, "Q7")
  tab.click("Logbook")
  expect tab.texts(css("tbody td"))[..4]
    == ["Mar 2, 2027", "Move", "{stars} cleared for the research tanks", "To bay 3"]
  tab.click("Timeline")
  lane = ".lane[data-name='{stars}']"
  expect tab.attribute(css("{lane} [data-mark=cleared]"), "data-tip") == "Mar 2: Cleared"
  expect tab.count(css("{lane} [data-mark=cleared] ~ [data-mark]")) == 0
  tab.click("Board")

  tab.click("Undo")
  expect ["place", "outlook"].map(it => on_card(tab, stars, it)) == ["×8 · Q7", "Ready to clear"]
  tab.click("Redo")
  tab.reload()
  expect on_card(tab, stars, "reason") == "Cleared Mar 2"
}

test "a net that came after the group left reaches only its tank" {
  tab = open_sample_on(4)
  lend_stars_a_net(tab)
  expect ["badge", "outlook"].map(it => on_card(tab, stars, it)) == ["Exposed", "Ready Mar 24"]
  log_clearance(tab, stars, date: "2027-03-02")
  expect on_card(tab, stars, "reason") == "Cleared Mar 2" and tab.count(css("main .alert")) == 0
  expect on_tank(tab, "Q7") == ["Suspect", "Clean Mar 24"]

  line = "{stars} cleared for the research tanks, Mar 2"
  strike_out(tab, line)
  expect on_card(tab, stars, "outlook") == "Ready Mar 24"
  press_on_sheet(tab, stars, "Restore: {line}")
  tab.click("Restore it")
  tab.click("Close")
  expect on_card(tab, stars, "reason") == "Cleared Mar 2"
}

test "the group that took the tank afterward gets its days back, as the preview shows" {
  tab = open_sample_on(4)
  put_in_tank(tab, jellies, "Q7", date: "2027-03-03")
  expect [stars, jellies].all(it => on_card(tab, it, "outlook") == "Ready Mar 24")
  fill_in_clearance(tab, stars, date: "2027-03-02")
  expect previewed(tab) == [
    "{stars}: Ready Mar 24 → Cleared: 20 days sooner",
    "Moon jellies: Ready Mar 24 → Ready Mar 6: 18 days sooner",
  ]
  save_clearance(tab)
  expect on_card(tab, jellies, "outlook") == "Ready Mar 6"
}

test "the tank can be disinfected once the clearance is logged" {
  tab = open_sample_on(4)
  lend_stars_a_net(tab)
  fill_in_disinfection(tab, "Q7", date: "2027-03-04")
  expect tab.is_disabled("Log the disinfection")
  tab.click("Cancel")
  log_clearance(tab, stars, date: "2027-03-02")
  disinfect(tab, "Q7", date: "2027-03-04")
  expect on_tank(tab, "Q7") == []
}

test "only a group in a tank is offered the form" {
  tab = open_sample_on(4)
  report_illness(tab, "Turban snails (arrived Feb 28)", "2027-03-03")
  for _, (group, is_offered) in [
    ("Day octopus", false),
    ("Turban snails", false),
    (frags, false),
    (jellies, true),
    ("Clownfish", true),
  ] {
    open_sheet(tab, group)
    expect tab.is_visible(offer) == is_offered
    tab.click("Close")
  }
}

test "a clearance's date is mended by striking it out and logging it again" {
  tab = open_sample_on(4)
  before = tab.texts(css(".stage .group"))
  strike_out(tab, "{frags} cleared for the research tanks, Feb 25")
  log_clearance(tab, frags, date: "2027-02-26")
  expect on_card(tab, frags, "reason") == "Cleared Feb 26"
  expect tab.texts(css(".stage .group"))
    == before.map(it => it.replace("Cleared Feb 25", "Cleared Feb 26"))
}

test "a clearance can't come before a move of its group, but can follow one on its day" {
  tab = open_sample_on(4)
  put_in_tank(tab, stars, "Q8", date: "2027-03-03")
  fill_in_clearance(tab, stars)
  expect_clearance_refused(
    tab,
    "2027-03-02",
    "The logbook has them moving after that, on Mar 3. If that's a mistake, strike it out first.",
  )
  expect_clearance_refused(tab, "2027-03-05", "That day hasn't come yet.")
  tab.type("Cleared on", "2027-03-03")
  save_clearance(tab)
  expect on_card(tab, stars, "reason") == "Cleared Mar 3"
  expect is_empty(tab, "Q7") and is_empty(tab, "Q8")
}

test "a move that's struck out doesn't stand in its way" {
  tab = open_sample_on(4)
  put_in_tank(tab, stars, "Q8", date: "2027-03-03")
  strike_out(tab, "{stars} went into Q8, Mar 3")
  log_clearance(tab, stars, date: "2027-03-02")
  expect on_card(tab, stars, "reason") == "Cleared Mar 2"
}

test "the buttons and dragging still clear for today, with no form" {
  way = each("card", "sheet", "drag")
  tab = open_sample_on(4)
  match way {
    "card" => tab.click("Clear {stars}")
    "sheet" => press_on_sheet(tab, stars, "Clear them")
    else => drag_to_stage(tab, stars, "cleared")
  }

  expect tab.count(css(".form-dialog")) == 0 and on_card(tab, stars, "reason") == "Cleared Mar 4"
}

test "a day that's too soon is a recall, one before they came is refused, and today is allowed" {
  tab = open_sample_on(4)
  fill_in_clearance(tab, stars, date: "2027-02-28")
  expect previewed(tab) == ["{stars}: Ready to clear → Waits for a tank: Recalled"]
  expect_clearance_refused(tab, "2027-02-07", "They didn't arrive until Feb 8.")
  expect_clearance_refused(tab, "", "Enter a full date, in the year 2000 or later.")
  tab.type("Cleared on", "2027-03-04")
  save_clearance(tab)
  expect on_card(tab, stars, "reason") == "Cleared Mar 4"
}

test "so is a day when the group was still waiting for a tank" {
  tab = open_sample_on(4)
  put_in_tank(tab, "Day octopus", "Q8", date: "2027-03-03")
  fill_in_clearance(tab, "Day octopus")
  expect_clearance_refused(tab, "2027-03-02", "They weren't in a tank at the end of that day.")
  expect_clearance_refused(tab, "2027-03-04", "They haven't completed their days.")
}

test "a group that fell sick after it left is recalled, and its tank is clean" {
  tab = open_sample_on(4)
  report_illness(tab, "{stars} (arrived Feb 8)", "2027-03-03")
  fill_in_clearance(tab, stars, date: "2027-03-02")
  expect previewed(tab) == ["{stars}: Waits for recovery → Waits for a tank: Recalled"]
  expect previewed_water(tab) == ["Q7: Suspect → Clean"]
  tab.click(accept)
  expect not tab.is_visible(offer)
  tab.click("Close")
  expect tab.texts(css("main .alert")) == ["Recall from the research tanks: {stars}"]
  expect on_tank(tab, "Q7") == []
}

test "a group that left too soon is recalled, whichever news is typed first" {
  tab = open_sample_on(4)
  lend_stars_a_net(tab, date: "2027-03-01")
  fill_in_clearance(tab, stars, date: "2027-03-02")
  expect previewed(tab) == ["{stars}: Ready Mar 22 → Waits for a tank: Recalled"]
  save_clearance(tab)
  expect tab.texts(css("main .alert")) == ["Recall from the research tanks: {stars}"]
  expect is_empty(tab, "Q7") and on_tank(tab, "Q7") == ["Suspect", "Clean Mar 22"]
  shown = tab.texts(css(".stage .group, .tank"))

  for _ in 0..2 { tab.click("Undo") }
  log_clearance(tab, stars, date: "2027-03-02")
  expect on_card(tab, stars, "reason") == "Cleared Mar 2"
  log_net(tab, hospital, "Q7", "2027-03-01")
  expect tab.texts(css(".stage .group, .tank")) == shown
}

test "their days in the research tanks don't count, and striking out the net clears them" {
  earlier = open_sample_on(4)
  lend_stars_a_net(earlier, date: "2027-03-01")
  log_clearance(earlier, stars, date: "2027-03-02")
  strike_out(earlier, "A net went from Hospital to Q7, Mar 1")
  expect on_card(earlier, stars, "reason") == "Cleared Mar 2"
  earlier.click("Undo")

  tab = reopen(earlier, 18)
  expect tab.is_visible("Monday, March 22, 2027")
  expect on_card(tab, stars, "outlook") == "Waits for a tank"
}

test "a group that's short of its days can't be cleared today, but can be logged as having left" {
  earlier = open_sample_on(4)
  drag_to_stage(earlier, jellies, "cleared")
  expect on_card(earlier, jellies, "place") == "×15 · Q6"
  fill_in_clearance(earlier, jellies)
  expect_clearance_refused(earlier, "2027-03-04", "They haven't completed their days.")
  expect_clearance_refused(earlier, "2027-03-05", "That day hasn't come yet.")
  expect_clearance_refused(earlier, "2027-02-12", "They didn't arrive until Feb 13.")
  earlier.type("Cleared on", "2027-03-02")
  expect previewed(earlier) == ["{jellies}: Ready Mar 6 → Waits for a tank: Recalled"]
  save_clearance(earlier)
  expect ["badge", "reason"].map(it => on_card(earlier, jellies, it))
    == ["Recalled", "Left Mar 2, after 17 of 21 days"]

  tab = reopen(earlier, 6)
  expect tab.is_visible("Wednesday, March 10, 2027")
  expect on_card(tab, jellies, "badge") == "Recalled"
  strike_out(tab, "{jellies} cleared for the research tanks, Mar 2")
  expect on_card(tab, jellies, "place") == "×15 · Q6"
}

test "a double click on Clear doesn't clear the next card too" {
  tab = open_tab("/")
  set_days(tab, "Moon jellies", 14)
  tab.resize(1360, 900)
  tab.point_at("Clear Bat stars", 20.0, 10.0)
  for _ in 0..2 {
    tab.pointer_down()
    tab.pointer_up()
    wait(150ms)
  }

  expect column(tab, "cleared") == ["Bat stars", "Staghorn frags"]
}

test "a cleared group's card is put away after 30 days, but is still counted and can be shown" {
  earlier = open_sample_on(27)
  expect column(earlier, "cleared") == [frags] and not earlier.is_visible("Show 1 cleared earlier")

  tab = reopen(earlier, 1)
  expect column(tab, "cleared") == [] and tab.texts(css("[data-stage=cleared] .count")) == ["1"]
  tab.click("Show 1 cleared earlier")
  expect column(tab, "cleared") == [frags] and tab.is_visible("Hide 1 cleared earlier")
}
