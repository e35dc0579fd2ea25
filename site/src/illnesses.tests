// Illnesses and recoveries.
import random
import test_tabs { BrowserTab, css, open_tab }
import ./rules/helpers { ann, bob, room_with }
import ./rules/logbook { Entry, Event }
import ./rules/room { Room }
import ./steps {
  drag_to_stage, fill_in_illness, fill_in_move, fill_in_recovery, jellies, march_1, newest_toast,
  on_card, open_room, previewed, put_in_tank, report_illness, strike_out,
}

with test_tabs

const jellies_option = "Moon jellies (arrived Feb 13)"

test "an illness that's dated back is followed along nets that were harmless until then" {
  tab = open_tab("/")
  fill_in_illness(tab, "Lined seahorses (arrived Feb 11)", "2027-02-20")
  expect previewed(tab) == [
    "Moon jellies: Ready Mar 6 → Ready Mar 13: +7 days",
    "Lined seahorses: Ready Mar 20 → Waits for recovery: +2 days or more",
  ]
  tab.type("Sick since", "2027-02-21")
  expect previewed(tab).size == 1
  tab.click("Report and trace")
  expect on_card(tab, "Lined seahorses", "badge") == "Sick"
  expect on_card(tab, "Moon jellies", "outlook") == "Ready Mar 6"
}

test "a group that's put in with the sick is held" {
  tab = open_tab("/")
  tab.click("Choose a tank for Day octopus")
  tab.click("Hospital")
  tab.click("Put them in Hospital")
  expect on_card(tab, "Day octopus", "badge") == "On hold"
  expect on_card(tab, "Day octopus", "outlook") == "Waits for clean water"
}

test "so is one that the sick are put in with, and it can't be cleared" {
  tab = open_tab("/")
  put_in_tank(tab, "Day octopus", "Q8")
  fill_in_move(tab, "Clownfish", "Q8")
  expect tab.texts(css(".picked .cost")) == ["Held", "Illness risk"]
  tab.click("Put them in Q8")
  tab.click("Close")
  drag_to_stage(tab, "Day octopus", "cleared")
  expect on_card(tab, "Day octopus", "badge") == "On hold"
  expect newest_toast(tab)
    .contains("Day octopus can't be cleared while they share water with a sick group.")
}

test "a recovery starts the clock from the last sick day" {
  tab = open_tab("/")
  fill_in_recovery(tab, "Clownfish", date: "2027-02-21")
  expect tab.is_visible("They aren't logged as sick on that day.")
  tab.type("Last sick day", "2027-02-23")
  expect previewed(tab) == [
    "Hermit crabs: Ready Mar 17 → Ready Mar 16: 1 day sooner",
    "Clownfish: Waits for recovery → Ready Mar 16: 6 days sooner",
  ]
  tab.type("Note (optional)", "Copper worked")
  tab.click("Log the recovery")
  expect tab.texts(css(".history li span")) == [
    "Clownfish went into Q1, Feb 16",
    "Clownfish fell sick, Feb 22",
    "Clownfish recovered, Feb 23",
    "Clownfish went into Hospital, Feb 24",
  ]
  expect tab.is_visible("Copper worked")
  tab.click("Close")
  expect on_card(tab, "Clownfish", "reason") == "Restarted Feb 23, their last sick day"
}

test "an earlier illness that comes to light can be given its own recovery" {
  tab = open_tab("/")
  fill_in_recovery(tab, "Clownfish")
  tab.click("Log the recovery")
  tab.click("They fell sick")
  tab.type("Sick since", "2027-02-17")
  tab.click("Report and trace")
  tab.click("Log a recovery")
  tab.type("Last sick day", "2027-02-18")
  tab.click("Log the recovery")
  tab.click("Close")
  tab.click("Timeline")
  expect tab.count(css("[data-name=Clownfish] [data-mark=sick]")) == 2 + 8
}

// The jellies were sick from Feb 20 to Feb 21.
fn open_after_recovery() -> BrowserTab {
  tab = open_tab("/")
  report_illness(tab, jellies_option, "2027-02-20")
  fill_in_recovery(tab, jellies, date: "2027-02-21")
  tab.click("Log the recovery")
  tab.click("Close")
  tab
}

fn warnings(tab: BrowserTab) -> List<Text> { tab.texts(css(".form-dialog .alert.warning")) }

fn warning_of(day: Str) -> Text {
  "Their recovery of {day} ends this illness. If it's a new one, report it from {day} on."
}

test "the form warns that an old recovery ends an illness, and still accepts it" {
  tab = open_after_recovery()
  fill_in_illness(tab, jellies_option, "2027-02-18")
  expect warnings(tab) == [warning_of("Feb 21")]
  tab.click("Report and trace")
  expect on_card(tab, jellies, "outlook") == "Ready Mar 14"
}

test "an illness from the day of the recovery is a new one, and has no warning" {
  tab = open_after_recovery()
  fill_in_illness(tab, jellies_option, "2027-02-21")
  expect warnings(tab) == []
  tab.click("Report and trace")
  expect on_card(tab, jellies, "badge") == "Sick"
}

test "nor is there one for a recovery that's struck out" {
  tab = open_after_recovery()
  strike_out(tab, "{jellies} recovered, Feb 21")
  fill_in_illness(tab, jellies_option, "2027-02-18")
  expect warnings(tab) == [] and tab.is_enabled("Report and trace")
}

// Ann and Bob have a few illnesses and recoveries from Feb 20 to Feb 27, in no order, and some of
// those are struck out.
fn room_with_illnesses(seed: u64) -> Room {
  var room = room_with([]), dice = random.new(seed)
  for position in 0..9 {
    id = [ann, ann, bob][dice.below(3)]
    event: Event = if dice.below(4) == 0 { :fell_sick(id) } else { :recovered(id) }
    room.write(Entry { day: march_1 - 9 + dice.below(8), event })
    room.set_struck(position, dice.below(3) == 0)
  }

  room
}

test "a group that's reported ill is Sick, unless the form said which recovery would end that" {
  set_time_limit(120s)
  room = room_with_illnesses(u64(each(0..6)))
  tab = open_room(room)
  for date in 19..=28 {
    later = room.lines
      .filter(line => not line.is_struck and line.entry.event == :recovered(ann))
      .map(line => 29 - (march_1 - line.entry.day))
      .filter(it => it > date)
    fill_in_illness(tab, "Ann (arrived Oct 4, 2024)", "2027-02-{date}")
    shown = warnings(tab)
    expect shown == if later.min() is some(first) { [warning_of("Feb {first}")] } else { [] }
    if tab.is_disabled("Report and trace") {
      tab.click("Cancel")
      continue
    }

    was_sick = on_card(tab, "Ann", "badge") == "Sick"
    tab.click("Report and trace")
    expect (on_card(tab, "Ann", "badge") == "Sick") == (was_sick or shown.is_empty())
    tab.click("Undo")
  }
}
