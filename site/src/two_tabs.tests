// Two tabs on one room, which may each have a form open, or be frozen and miss the other's save.
// What another tab does to the keyboard, or to an unreadable room, is filed under those subjects.
import test_tabs { BrowserTab, css, open_tab }
import ./steps {
  expect_clearance_refused, fill_in_clearance, fill_in_copy, fill_in_correction, fill_in_days,
  fill_in_disinfection, fill_in_loss, fill_in_move, fill_in_net, fill_in_suspect_days, green_net,
  log_net, on_card, open_sample_on, pick_for_tank, pick_from_more, press_on_sheet, previewed,
  put_in_tank, q6, save_copy, set_stored, set_suspect_days, stars, stored, strike_out,
}

with test_tabs

test "a form that's open follows what another tab logs, and neither entry is lost" {
  (one, other) = (open_tab("/"), open_tab("/"))
  fill_in_net(one, q6, "Q7 (now Bat stars)", "2027-02-28")
  expect one.is_visible("No clock would change.")
  log_net(other, "Q1", q6, "2027-02-23")
  expect previewed(one) == ["Bat stars: Ready to clear → Ready Mar 21: +20 days"]
  one.click("Log the net")
  expect on_card(other, "Moon jellies", "outlook") == "Ready Mar 16"
  expect on_card(other, "Bat stars", "outlook") == "Ready Mar 21"
}

test "an open Edit form follows what another tab logs" {
  (one, other) = (open_tab("/"), open_tab("/"))
  fill_in_days(one, "Hermit crabs", 3)
  strike_out(other, green_net)
  expect previewed(one) == ["Hermit crabs: Ready Mar 17 → Ready to clear: 16 days sooner"]
  one.click("Save")
  expect on_card(other, "Hermit crabs", "outlook") == "Ready to clear"
}

test "two tabs that strike out the same line don't undo each other" {
  (one, other) = (open_tab("/"), open_tab("/"))
  fill_in_correction(one, "Strike out", green_net)
  strike_out(other, green_net)
  expect one.is_visible("Another tab has changed this line.") and one.is_disabled("Strike it out")
}

test "an open form refuses a clearance once another tab has cleared the group" {
  one = open_sample_on(4)
  other = open_tab("/")
  fill_in_clearance(one, stars, date: "2027-03-02")
  other.click("Clear {stars}")
  expect_clearance_refused(
    one,
    "2027-03-02",
    "The logbook has them moving after that, on Mar 4. If that's a mistake, strike it out first.",
  )
}

test "an open form refuses a disinfection once another tab has put animals there" {
  (one, other) = (open_tab("/"), open_tab("/"))
  fill_in_disinfection(one, "Q8")
  put_in_tank(other, "Day octopus", "Q8")
  expect one.is_disabled("Log the disinfection")
}

test "a group that another tab has logged as lost today can't be put back in a tank" {
  (one, other) = (open_tab("/"), open_tab("/"))
  fill_in_move(one, "Clownfish", "Q8")
  fill_in_loss(other, "Clownfish")
  other.click("Take them off the board")
  expect one.texts(css("dialog .alert")) == ["They left the room for good on Mar 1."]
  expect one.is_disabled("Choose a tank")
}

test "an open form doesn't put back the days that another tab has changed" {
  (one, other) = (open_tab("/"), open_tab("/"))
  for tab in [one, other] { press_on_sheet(tab, "Bat stars", "Edit") }

  other.type("Days of quarantine", "40")
  other.click("Save")
  one.type("How many", "7")
  one.click("Save")
  expect on_card(other, "Bat stars", "tally") == "21 of 40 days"
  expect one.texts(css("dialog .alert"))
    == ["Another tab has changed or removed this group. Cancel to see how it stands now."]
}

test "renaming a tank that another tab has removed doesn't seem to work" {
  (one, other) = (open_tab("/"), open_tab("/"))
  one.click("start your own")
  pick_for_tank(one, "Q1", "Rename")
  pick_for_tank(other, "Q1", "Remove")
  one.type("Name", "Tub")
  one.click("Save")
  expect one.texts(css("dialog .alert"))
    == ["Another tab has changed or removed this tank. Cancel to see how it stands now."]
}

test "a number that another tab has changed isn't overwritten, even if its save was missed" {
  is_heard = each(true, false)
  (one, other) = (open_tab("/"), open_tab("/", browser: "other"))
  set_suspect_days(other, 5)
  fill_in_suspect_days(one, 30)
  set_stored(one, stored(other), is_heard: is_heard)
  if not is_heard { one.click("Save") }
  expect one.texts(css("dialog .alert"))
    == ["Another tab has changed this number. Cancel to see how it stands now."]
  expect stored(one) == stored(other)
}

test "Undo can't erase what another tab has logged" {
  (one, other) = (open_tab("/"), open_tab("/"))
  one.click("Clear Bat stars")
  log_net(other, "Q1", "Q7", "2027-02-23")
  expect on_card(one, "Bat stars", "badge") == "Recalled"
  expect one.is_disabled("Undo")
}

// Another tab logs a net that exposes the moon jellies, while this one is frozen and hears nothing.
fn miss_a_net(sleeper: BrowserTab) {
  other = open_tab("/", browser: "other")
  set_stored(other, stored(sleeper))
  fill_in_net(other, "Q1", q6, "2027-02-23")
  other.type("Note (optional)", "Logged elsewhere")
  other.click("Log the net")
  set_stored(sleeper, stored(other), is_heard: false)
}

test "Undo can't erase what was logged while this tab was frozen" {
  tab = open_tab("/")
  tab.click("Clear Bat stars")
  miss_a_net(tab)
  tab.click("Undo")
  tab.reload()
  expect on_card(tab, "Moon jellies", "outlook") == "Ready Mar 16"
}

test "a copy that's saved from a frozen tab has what was logged meanwhile" {
  tab = open_tab("/")
  miss_a_net(tab)
  expect save_copy(tab).contains("Logged elsewhere")
}

test "a frozen tab shows what was logged meanwhile when it's looked at again" {
  tab = open_tab("/")
  tab.hide()
  miss_a_net(tab)
  tab.show()
  expect on_card(tab, "Moon jellies", "outlook") == "Ready Mar 16"
}

test "a frozen tab that still shows the sample asks before it replaces the room" {
  tab = open_tab("/")
  miss_a_net(tab)
  tab.click("start your own")
  expect tab.is_visible("Replace this room?")
}

// Every way in which the page saves the whole room, and for comparison one ordinary change.
type Command = undo | redo | empty_room | sample_room | open_file | clear

test "no command in a frozen tab loses another's line, unless Undo brings it back" {
  command = each(Command.undo, :redo, :empty_room, :sample_room, :open_file, :clear)
  tab = open_tab("/")
  old_copy = save_copy(tab)
  for _ in 0..2 { log_net(tab, "Q1", "Q3", "2027-03-01") }

  tab.click("Undo")
  miss_a_net(tab)
  match command {
    :undo => tab.click("Undo")
    :redo => tab.click("Redo")
    :clear => tab.click("Clear Bat stars")
    :empty_room | :sample_room => {
      pick_from_more(
        tab,
        if command is :empty_room { "Start an empty room" } else { "Load the sample room" },
      )
      tab.click("Replace it")
      tab.click("Undo")
    }
    :open_file => {
      fill_in_copy(tab, old_copy)
      tab.click("Replace this room")
      tab.click("Undo")
    }
  }

  expect stored(tab) is some(saved) and saved.contains("Logged elsewhere")
}
