// Steps and questions that the page tests share. In those, today is Monday, March 1, 2027, and the
// page opens on the sample room.
//
// A step that begins with `fill_in` leaves its form open, for a test to read or to save. The others
// that use a form save it, and close any sheet that they opened. Where a date is optional, leaving
// it out keeps the one that the form starts with.
import json
import test_tabs { BrowserTab, css, open_blank_tab, open_tab, wait }
import ./rules/room { Days, Room }
import ./rules/sample
import ./store { Saved }

pub const march_1 = 20_878

pub const stars = "Bat stars"
pub const jellies = "Moon jellies"
pub const frags = "Staghorn frags"

// Two of the sample's tanks, as a form lists them.
pub const hospital = "Hospital (now Clownfish)"
pub const q6 = "Q6 (now Moon jellies)"

// Two lines, as the Logbook's buttons name them. The sample has the first, and `recall_frags` logs
// the second.
pub const green_net = "A net went from Q2 to Q4, Feb 27"
pub const frags_net = "A net went from Q1 to Q8, Feb 23"

// Opening the page

// Opens the page in a browser that has this text where its room should be.
pub fn open_stored(text: Str, days_later: Int = 0) -> BrowserTab {
  tab = open_blank_tab()
  wait(24h * days_later)
  set_stored(tab, text)
  tab.visit("/")
  tab
}

pub fn open_room(room: Room, days_later: Int = 0) -> BrowserTab {
  open_stored(json.encode(Saved { room }), days_later: days_later)
}

// The sample room of March 1, opened on this day of March.
pub fn open_sample_on(day: Int) -> BrowserTab {
  tab = open_room(sample.sample_room(march_1), days_later: day - 1)
  expect tab.has_text(css(".masthead"), "March {day}, 2027")
  tab
}

// The sample room, with another number of days for which water stays suspect.
pub fn open_sample_with(suspect_days: Days) -> BrowserTab {
  var room = sample.sample_room(march_1)
  room.set_suspect_days(room.suspect_days, suspect_days) catch _ {
    panic("nothing else edits this room")
  }

  open_room(room)
}

// Closes this tab, and opens another in its browser once the days have passed.
pub fn reopen(tab: BrowserTab, days_later: Int) -> BrowserTab {
  tab.close()
  wait(24h * days_later)
  open_tab("/")
}

// What the browser keeps

pub fn stored(tab: BrowserTab) -> Text? { tab.stored(:local, store.key) }

// The page takes this for another tab's save, unless it's frozen and doesn't hear of it.
pub fn set_stored(tab: BrowserTab, text: Str?, is_heard: Bool = true) {
  tab.store(:local, store.key, text, is_heard: is_heard)
}

pub fn save_copy(tab: BrowserTab) -> Text {
  pick_from_more(tab, "Save a copy")
  tab.downloads().last()?.text() else panic("nothing was downloaded")
}

pub fn fill_in_copy(tab: BrowserTab, contents: Str) {
  pick_from_more(tab, "Open a saved copy")
  tab.add_file("room.json", "application/json", contents.bytes)
  tab.type("File", "room.json")
}

// Getting around

pub fn pick_from_more(tab: BrowserTab, item: Str) {
  tab.click("More")
  tab.click(item)
}

pub fn pick_for_tank(tab: BrowserTab, tank: Str, item: Str) {
  tab.click("Tank {tank}")
  tab.click(item)
}

pub fn open_sheet(tab: BrowserTab, group: Str) { tab.click(css(".stage h3 button", text: group)) }

pub fn press_on_sheet(tab: BrowserTab, group: Str, button: Str) {
  open_sheet(tab, group)
  tab.click(button)
}

// Goes to the Timeline, and presses a name there. That's the only way to a lost group's sheet.
pub fn open_lane(tab: BrowserTab, name: Str) {
  tab.click("Timeline")
  tab.click(css(".lane[data-name='{name}'] button"))
}

// The part of a group's card that it's dragged by.
pub fn portrait_of(group: Str) -> Text { css(".stage [aria-label='{group}'] .portrait") }

pub fn drag_to_stage(tab: BrowserTab, group: Str, stage: Str) {
  tab.drag(portrait_of(group), css("[data-stage={stage}] .cards"))
}

pub fn drag_to_tank(tab: BrowserTab, group: Str, tank: Str) {
  tab.drag(portrait_of(group), css("[data-name={tank}]"))
}

// Logging what happened to a group

pub fn fill_in_move(tab: BrowserTab, group: Str, tank: Str, date: Str? = none) {
  press_on_sheet(tab, group, "Move to a tank")
  if date is some(typed) { tab.type("Moved on", typed) }
  tab.click(tank)
}

pub fn put_in_tank(tab: BrowserTab, group: Str, tank: Str, date: Str? = none) {
  fill_in_move(tab, group, tank, date: date)
  tab.click("Put them in {tank}")
  tab.click("Close")
}

pub fn fill_in_illness(tab: BrowserTab, group: Str, date: Str) {
  tab.click("Report illness")
  tab.type("Group", group)
  tab.type("Sick since", date)
}

pub fn report_illness(tab: BrowserTab, group: Str, date: Str) {
  fill_in_illness(tab, group, date)
  tab.click("Report and trace")
}

pub fn fill_in_recovery(tab: BrowserTab, group: Str, date: Str? = none) {
  press_on_sheet(tab, group, "Log a recovery")
  if date is some(typed) { tab.type("Last sick day", typed) }
}

pub fn fill_in_clearance(tab: BrowserTab, group: Str, date: Str? = none) {
  press_on_sheet(tab, group, "Log an earlier clearance")
  if date is some(typed) { tab.type("Cleared on", typed) }
}

pub fn save_clearance(tab: BrowserTab) {
  tab.click("Log the clearance")
  tab.click("Close")
}

pub fn log_clearance(tab: BrowserTab, group: Str, date: Str? = none) {
  fill_in_clearance(tab, group, date: date)
  save_clearance(tab)
}

// The open form says why it refuses this date, previews nothing, and can't be saved even by a key.
pub fn expect_clearance_refused(tab: BrowserTab, date: Str, problem: Str) {
  before = stored(tab)
  tab.type("Cleared on", date)
  expect tab.texts(css(".form-dialog .alert")) == [problem] and tab.is_disabled("Log the clearance")
  expect tab.count(css(".effects")) == 0
  tab.press_in("Note (optional)", "enter")
  expect stored(tab) == before
}

pub fn fill_in_loss(tab: BrowserTab, group: Str, date: Str? = none) {
  press_on_sheet(tab, group, "Lost or sent away")
  if date is some(typed) { tab.type("Left on", typed) }
}

pub fn lose(tab: BrowserTab, group: Str) {
  fill_in_loss(tab, group)
  tab.click("Take them off the board")
  tab.click("Close")
}

// Logging what happened to the tanks

pub fn fill_in_net(tab: BrowserTab, from: Str, to: Str, date: Str? = none) {
  tab.click("Borrowed net")
  tab.type("Used first in", from)
  tab.type("Then used in", to)
  if date is some(typed) { tab.type("Borrowed on", typed) }
}

pub fn log_net(tab: BrowserTab, from: Str, to: Str, date: Str) {
  fill_in_net(tab, from, to, date)
  tab.click("Log the net")
}

// Q8 is empty when it gets Hospital's net, and then lends one to the Bat stars.
pub fn log_nets_through_q8(tab: BrowserTab) {
  log_net(tab, hospital, "Q8", "2027-02-26")
  log_net(tab, "Q8", "Q7 (now Bat stars)", "2027-02-28")
}

// The Staghorn frags had a net from the sick Clownfish two days before they were cleared.
pub fn recall_frags(tab: BrowserTab) { log_net(tab, "Q1", "Q8", "2027-02-23") }

pub fn fill_in_plumbing(tab: BrowserTab, tank: Str, water: Str, date: Str? = none) {
  pick_for_tank(tab, tank, "Change its water loop")
  tab.type("Water", water)
  if date is some(typed) { tab.type("Since", typed) }
}

pub fn plumb(tab: BrowserTab, tank: Str, water: Str, date: Str? = none) {
  fill_in_plumbing(tab, tank, water, date: date)
  tab.click("Log the change")
}

// This starts from a tank's menu, which suggests that tank's water.
pub fn fill_in_disinfection(tab: BrowserTab, tank: Str, date: Str = "2027-03-01") {
  pick_for_tank(tab, tank, "Disinfect its water")
  tab.type("Disinfected on", date)
}

pub fn disinfect(tab: BrowserTab, tank: Str, date: Str = "2027-03-01") {
  fill_in_disinfection(tab, tank, date: date)
  tab.click("Log the disinfection")
}

// Correcting and editing. `line` is what the line reads, with its day.

pub fn fill_in_correction(tab: BrowserTab, verb: Str, line: Str) {
  tab.click("Logbook")
  tab.click("{verb}: {line}")
}

// This goes back to the board afterward.
pub fn strike_out(tab: BrowserTab, line: Str) {
  fill_in_correction(tab, "Strike out", line)
  tab.click("Strike it out")
  tab.click("Board")
}

pub fn fill_in_days(tab: BrowserTab, group: Str, days: Int) {
  press_on_sheet(tab, group, "Edit")
  tab.type("Days of quarantine", "{days}")
}

pub fn set_days(tab: BrowserTab, group: Str, days: Int) {
  fill_in_days(tab, group, days)
  tab.click("Save")
  tab.click("Close")
}

pub fn fill_in_suspect_days(tab: BrowserTab, days: Int) {
  pick_from_more(tab, "How long water stays suspect")
  tab.type("Days that water stays suspect", "{days}")
}

pub fn set_suspect_days(tab: BrowserTab, days: Int) {
  fill_in_suspect_days(tab, days)
  tab.click("Save")
}

pub fn add_group(tab: BrowserTab, name: Str) {
  tab.click("New arrival")
  tab.type("Name", name)
  tab.click("Add group")
}

pub fn add_tank(tab: BrowserTab, name: Str) {
  tab.click("Add tank")
  tab.type("Name", name)
  tab.click("Add it")
}

// Reading the page

pub fn column(tab: BrowserTab, stage: Str) -> List<Text> {
  tab.texts(css("[data-stage={stage}] h3"))
}

// A part of a group's card, such as its "reason" or its "outlook".
pub fn on_card(tab: BrowserTab, group: Str, part: Str) -> Text {
  tab.texts(css(".stage [aria-label='{group}'] .{part}")).join(" ")
}

// What the rack says on a tank's glass.
pub fn on_tank(tab: BrowserTab, tank: Str) -> List<Text> {
  tab.texts(css(".tank[data-name='{tank}'] :is(.flag, .clean-day)"))
}

// What a tank's own dialog says about when it will be clean.
pub fn water_outlook(tab: BrowserTab, tank: Str) -> Text {
  pick_for_tank(tab, tank, "Why it's suspect")
  outlook = tab.texts(css("dialog .outlook")).join("")
  tab.click("Close")
  outlook
}

// Each row of an open form's preview, as "name: outlook: cost".
pub fn previewed(tab: BrowserTab) -> List<Text> {
  names = tab.texts(css(".effects li strong"))
  outlooks = tab.texts(css(".effects li small"))
  costs = tab.texts(css(".effects li .cost"))
  List.filled_by(names.size, at => "{names[at]}: {outlooks[at]}: {costs[at]}")
}

// Each water that an open form's preview lists.
pub fn previewed_water(tab: BrowserTab) -> List<Text> { tab.texts(css(".effects .water-change")) }

// Each step of the chain that's showing, as "who and when: how".
pub fn chain(tab: BrowserTab) -> List<Text> {
  (names, causes) = (tab.texts(css(".chain strong")), tab.texts(css(".chain small")))
  List.filled_by(names.size, at => "{names[at]}: {causes[at]}")
}

// What happened, for each line that the Logbook is showing.
pub fn logbook_lines(tab: BrowserTab) -> List<Text> { tab.texts(css("tbody td:nth-child(3)")) }

pub fn newest_toast(tab: BrowserTab) -> Text { tab.texts(css(".toast")).first() else "" }
