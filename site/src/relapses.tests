// Illnesses that are reported for a day before a recovery.
import random
import test_tabs { BrowserTab, css, open_tab }
import ./rules/helpers { ann, bob, room_with }
import ./rules/logbook { Entry, Event }
import ./rules/room { Room }
import ./steps { fill_in_illness, fill_in_recovery, jellies, march_1, on_card, open_room, report_illness, strike_out }

with test_tabs

const jellies_option = "Moon jellies (arrived Feb 13)"

// The jellies were sick from Feb 20 to Feb 21.
fn open_after_recovery() -> BrowserTab {
  tab = open_tab("/")
  report_illness(tab, jellies_option, "2027-02-20")
  fill_in_recovery(tab, jellies, date: "2027-02-21")
  tab.click("Log the recovery")
  tab.click("Close")
  tab
}

fn warnings(tab: BrowserTab) -> List<Text> { tab.texts(css(".form-dialog .alert.warning")) }

fn warning_of(day: Str) -> Text {
  "Their recovery of {day} ends this illness. If it's a new one, report it from {day} on."
}

test "the form warns that an old recovery ends an illness, and still accepts it" {
  tab = open_after_recovery()
  fill_in_illness(tab, jellies_option, "2027-02-18")
  expect warnings(tab) == [warning_of("Feb 21")]
  tab.click("Report and trace")
  expect on_card(tab, jellies, "outlook") == "Ready Mar 14"
}

test "an illness from the day of the recovery is a new one, and has no warning" {
  tab = open_after_recovery()
  fill_in_illness(tab, jellies_option, "2027-02-21")
  expect warnings(tab) == []
  tab.click("Report and trace")
  expect on_card(tab, jellies, "badge") == "Sick"
}

test "nor is there one for a recovery that's struck out" {
  tab = open_after_recovery()
  strike_out(tab, "{jellies} recovered, Feb 21")
  fill_in_illness(tab, jellies_option, "2027-02-18")
  expect warnings(tab) == [] and tab.is_enabled("Report and trace")
}

// Ann and Bob have a few illnesses and recoveries from Feb 20 to Feb 27, in no order, and some of
// those are struck out.
fn room_with_illnesses(seed: u64) -> Room {
  var room = room_with([]), dice = random.new(seed)
  for position in 0..9 {
    id = [ann, ann, bob][dice.below(3)]
    event: Event = if dice.below(4) == 0 { :fell_sick(id) } else { :recovered(id) }
    room.write(Entry { day: march_1 - 9 + dice.below(8), event })
    room.set_struck(position, dice.below(3) == 0)
  }

  room
}

test "a group that's reported ill is Sick, unless the form said which recovery would end that" {
  set_time_limit(120s)
  room = room_with_illnesses(u64(each(0..6)))
  tab = open_room(room)
  for date in 19..=28 {
    later = room.lines
      .filter(line => not line.is_struck and line.entry.event == :recovered(ann))
      .map(line => 29 - (march_1 - line.entry.day))
      .filter(it => it > date)
    fill_in_illness(tab, "Ann (arrived Oct 4, 2024)", "2027-02-{date}")
    shown = warnings(tab)
    expect shown == if later.min() is some(first) { [warning_of("Feb {first}")] } else { [] }
    if tab.is_disabled("Report and trace") {
      tab.click("Cancel")
      continue
    }

    was_sick = on_card(tab, "Ann", "badge") == "Sick"
    tab.click("Report and trace")
    expect (on_card(tab, "Ann", "badge") == "Sick") == (was_sick or shown.is_empty())
    tab.click("Undo")
  }
}
