// Steps and questions that the page tests share. In those, today is Monday, March 1, 2027, and the
// page opens on the sample room.
import json
import test_tabs { BrowserTab, css, open_blank_tab, wait }
import ./rules/room { Days, Room }
import ./rules/sample
import ./store { Saved }

pub const march_1 = 20_878

// Opens the page in a browser that has this room saved.
pub fn open_room(room: Room, days_later: Int = 0) -> BrowserTab {
  tab = open_blank_tab()
  wait(24h * days_later)
  tab.store(:local, "quarantine", json.encode(Saved { room }))
  tab.visit("/")
  tab
}

// The sample room of March 1, opened on this day of March.
pub fn open_sample_on(day: Int) -> BrowserTab {
  tab = open_room(sample.sample_room(march_1), days_later: day - 1)
  expect tab.has_text(css(".masthead"), "March {day}, 2027")
  tab
}

// The sample room, with another number of days for which water stays suspect.
pub fn open_sample_with(suspect_days: Days) -> BrowserTab {
  var room = sample.sample_room(march_1)
  room.set_suspect_days(room.suspect_days, suspect_days) catch _ {
    panic("nothing else edits this room")
  }

  open_room(room)
}

pub fn column(tab: BrowserTab, stage: Str) -> List<Text> {
  tab.texts(css("[data-stage={stage}] h3"))
}

// A part of a group's card, such as its "reason" or its "outlook".
pub fn on_card(tab: BrowserTab, group: Str, part: Str) -> Text {
  tab.texts(css(".stage [aria-label='{group}'] .{part}")).join(" ")
}

// Each row of an open form's preview, as "name: outlook: cost".
pub fn previewed(tab: BrowserTab) -> List<Text> {
  names = tab.texts(css(".effects li strong"))
  outlooks = tab.texts(css(".effects li small"))
  costs = tab.texts(css(".effects li .cost"))
  List.filled_by(names.size, at => "{names[at]}: {outlooks[at]}: {costs[at]}")
}

pub fn fill_in_net(tab: BrowserTab, from: Str, to: Str, date: Str) {
  tab.click("Borrowed net")
  tab.type("Used first in", from)
  tab.type("Then used in", to)
  tab.type("Borrowed on", date)
}

pub fn fill_in_illness(tab: BrowserTab, group: Str, date: Str) {
  tab.click("Report illness")
  tab.type("Group", group)
  tab.type("Sick since", date)
}

pub fn drag_to_stage(tab: BrowserTab, group: Str, stage: Str) {
  tab.drag(css(".stage [aria-label='{group}'] .portrait"), css("[data-stage={stage}] .cards"))
}

pub fn last_toast(tab: BrowserTab) -> Text { tab.texts(css(".toast")).last() else "" }

// Strikes out the line that reads like this, and goes back to the board.
pub fn strike_out(tab: BrowserTab, line: Str) {
  tab.click("Logbook")
  tab.click("Strike out: {line}")
  tab.click("Strike it out")
  tab.click("Board")
}

pub fn open_sheet(tab: BrowserTab, group: Str) { tab.click(css(".stage h3 button", text: group)) }

// What the rack says on a tank's glass.
pub fn on_tank(tab: BrowserTab, tank: Str) -> List<Text> {
  tab.texts(css(".tank[data-name='{tank}'] :is(.flag, .clean-day)"))
}

// What a tank's own dialog says about when it will be clean.
pub fn water_outlook(tab: BrowserTab, tank: Str) -> Text {
  tab.click("Tank {tank}")
  tab.click("Why it's suspect")
  outlook = tab.texts(css("dialog .outlook")).join("")
  tab.click("Close")
  outlook
}

pub fn lose(tab: BrowserTab, group: Str) {
  open_sheet(tab, group)
  tab.click("Lost or sent away")
  tab.click("Take them off the board")
  tab.click("Close")
}

pub fn put_in_tank(tab: BrowserTab, group: Str, tank: Str) {
  open_sheet(tab, group)
  tab.click("Move to a tank")
  tab.click(tank)
  tab.click("Put them in {tank}")
  tab.click("Close")
}

pub fn log_net(tab: BrowserTab, from: Str, to: Str, date: Str) {
  fill_in_net(tab, from, to, date)
  tab.click("Log the net")
}

pub fn fill_in_plumbing(tab: BrowserTab, tank: Str, water: Str) {
  tab.click("Tank {tank}")
  tab.click("Change its water loop")
  tab.type("Water", water)
}

pub fn plumb(tab: BrowserTab, tank: Str, water: Str) {
  fill_in_plumbing(tab, tank, water)
  tab.click("Log the change")
}

// Each step of the chain that's showing, as "who and when: how".
pub fn chain(tab: BrowserTab) -> List<Text> {
  (names, causes) = (tab.texts(css(".chain strong")), tab.texts(css(".chain small")))
  List.filled_by(names.size, at => "{names[at]}: {causes[at]}")
}

// Each water that an open form's preview lists.
pub fn previewed_water(tab: BrowserTab) -> List<Text> { tab.texts(css(".effects .water-change")) }

// This starts from a tank's menu, which suggests that tank's water.
pub fn fill_in_disinfection(tab: BrowserTab, tank: Str, date: Str = "2027-03-01") {
  tab.click("Tank {tank}")
  tab.click("Disinfect its water")
  tab.type("Disinfected on", date)
}

pub fn disinfect(tab: BrowserTab, tank: Str, date: Str = "2027-03-01") {
  fill_in_disinfection(tab, tank, date: date)
  tab.click("Log the disinfection")
}

// Q8 is empty when it gets Hospital's net, and then lends one to the Bat stars.
pub fn log_nets_through_q8(tab: BrowserTab) {
  log_net(tab, "Hospital (now Clownfish)", "Q8", "2027-02-26")
  log_net(tab, "Q8", "Q7 (now Bat stars)", "2027-02-28")
}
