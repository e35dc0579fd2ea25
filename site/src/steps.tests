// Steps and questions that the page tests share. In those, today is Monday, March 1, 2027, and the
// page opens on the sample room.
import json
import test_tabs { BrowserTab, css, open_blank_tab }
import ./rules/room { Days, Room }
import ./rules/sample
import ./store { Saved }

pub const march_1 = 20_878

// Opens the page in a browser that has this room saved.
pub fn open_room(room: Room) -> BrowserTab {
  tab = open_blank_tab()
  tab.store(:local, "quarantine", json.encode(Saved { room }))
  tab.visit("/")
  tab
}

// The sample room, with another number of days for which water stays suspect.
pub fn open_sample_with(suspect_days: Days) -> BrowserTab {
  var room = sample.sample_room(march_1)
  room.set_suspect_days(room.suspect_days, suspect_days) catch _ {
    panic("nothing else edits this room")
  }

  open_room(room)
}

pub fn column(tab: BrowserTab, stage: Str) -> List<Text> {
  tab.texts(css("[data-stage={stage}] h3"))
}

// A part of a group's card, such as its "reason" or its "outlook".
pub fn on_card(tab: BrowserTab, group: Str, part: Str) -> Text {
  tab.texts(css(".stage [aria-label='{group}'] .{part}")).join(" ")
}

// Each row of an open form's preview, as "name: outlook: cost".
pub fn previewed(tab: BrowserTab) -> List<Text> {
  names = tab.texts(css(".effects li strong"))
  outlooks = tab.texts(css(".effects li small"))
  costs = tab.texts(css(".effects li .cost"))
  List.filled_by(names.size, at => "{names[at]}: {outlooks[at]}: {costs[at]}")
}

pub fn fill_in_net(tab: BrowserTab, from: Str, to: Str, date: Str) {
  tab.click("Borrowed net")
  tab.type("Used first in", from)
  tab.type("Then used in", to)
  tab.type("Borrowed on", date)
}

pub fn fill_in_illness(tab: BrowserTab, group: Str, date: Str) {
  tab.click("Report illness")
  tab.type("Group", group)
  tab.type("Sick since", date)
}

pub fn drag_to_stage(tab: BrowserTab, group: Str, stage: Str) {
  tab.drag(css(".stage [aria-label='{group}'] .portrait"), css("[data-stage={stage}] .cards"))
}

pub fn last_toast(tab: BrowserTab) -> Text { tab.texts(css(".toast")).last() else "" }

// Strikes out the line that reads like this, and goes back to the board.
pub fn strike_out(tab: BrowserTab, line: Str) {
  tab.click("Logbook")
  tab.click("Strike out: {line}")
  tab.click("Strike it out")
  tab.click("Board")
}

pub fn open_sheet(tab: BrowserTab, group: Str) { tab.click(css(".stage h3 button", text: group)) }
