import test_tabs { BrowserTab, css, open_tab }
import ./steps { column, fill_in_net, on_card, open_sheet }

with test_tabs

test "a change can be undone and made again, by button or by key" {
  tab = open_tab("/")
  expect tab.is_disabled("Undo") and tab.is_disabled("Redo")
  tab.click("Clear Bat stars")
  tab.click("Undo")
  expect column(tab, "cleared") == ["Staghorn frags"] and tab.is_disabled("Undo")
  tab.press("control+shift+z")
  expect column(tab, "cleared") == ["Bat stars", "Staghorn frags"]
  tab.press("control+z")
  tab.reload()
  expect column(tab, "cleared") == ["Staghorn frags"]
}

test "Undo can't erase what another tab has logged" {
  (one, other) = (open_tab("/"), open_tab("/"))
  one.click("Clear Bat stars")
  fill_in_net(other, "Q1", "Q7", "2027-02-23")
  other.click("Log the net")
  expect on_card(one, "Bat stars", "badge") == "Recalled"
  expect one.is_disabled("Undo")
}

// Another tab logs a net that exposes the moon jellies, while this one is frozen and hears nothing.
fn miss_a_net(sleeper: BrowserTab) {
  other = open_tab("/", browser: "other")
  other.store(:local, "quarantine", sleeper.stored(:local, "quarantine"))
  fill_in_net(other, "Q1", "Q6 (now Moon jellies)", "2027-02-23")
  other.type("Note (optional)", "Logged elsewhere")
  other.click("Log the net")
  sleeper.store(:local, "quarantine", other.stored(:local, "quarantine"), is_heard: false)
}

test "Undo can't erase what was logged while this tab was frozen" {
  tab = open_tab("/")
  tab.click("Clear Bat stars")
  miss_a_net(tab)
  tab.click("Undo")
  tab.reload()
  expect on_card(tab, "Moon jellies", "outlook") == "Ready Mar 16"
}

test "a copy that's saved from a frozen tab has what was logged meanwhile" {
  tab = open_tab("/")
  miss_a_net(tab)
  tab.click("More")
  tab.click("Save a copy")
  expect tab.downloads()[0].text().contains("Logged elsewhere")
}

test "a frozen tab shows what was logged meanwhile when it's looked at again" {
  tab = open_tab("/")
  tab.hide()
  miss_a_net(tab)
  tab.show()
  expect on_card(tab, "Moon jellies", "outlook") == "Ready Mar 16"
}

test "a frozen tab that still shows the sample asks before it replaces the room" {
  tab = open_tab("/")
  miss_a_net(tab)
  tab.click("start your own")
  expect tab.is_visible("Replace this room?")
}

// Every way in which the page saves the whole room, and for comparison one ordinary change.
type Command = undo | redo | empty_room | sample_room | open_file | clear

test "no command in a frozen tab loses another's line, unless Undo brings it back" {
  command = each(Command.undo, :redo, :empty_room, :sample_room, :open_file, :clear)
  tab = open_tab("/")
  tab.click("More")
  tab.click("Save a copy")
  tab.add_file("room.json", "application/json", tab.downloads()[0].body)
  for _ in 0..2 {
    fill_in_net(tab, "Q1", "Q3", "2027-03-01")
    tab.click("Log the net")
  }

  tab.click("Undo")
  miss_a_net(tab)
  match command {
    :undo => tab.click("Undo")
    :redo => tab.click("Redo")
    :clear => tab.click("Clear Bat stars")
    :empty_room | :sample_room => {
      tab.click("More")
      tab.click(if command is :empty_room { "Start an empty room" } else { "Load the sample room" })
      tab.click("Replace it")
      tab.click("Undo")
    }
    :open_file => {
      tab.click("More")
      tab.click("Open a saved copy")
      tab.type("File", "room.json")
      tab.click("Replace this room")
      tab.click("Undo")
    }
  }

  expect tab.stored(:local, "quarantine") is some(saved) and saved.contains("Logged elsewhere")
}

test "a form that's open follows what another tab logs, and neither entry is lost" {
  (one, other) = (open_tab("/"), open_tab("/"))
  fill_in_net(one, "Q6 (now Moon jellies)", "Q7 (now Bat stars)", "2027-02-28")
  expect one.is_visible("No clock would change.")
  fill_in_net(other, "Q1", "Q6 (now Moon jellies)", "2027-02-23")
  other.click("Log the net")
  expect steps.previewed(one) == ["Bat stars: Ready to clear → Ready Mar 21: +20 days"]
  one.click("Log the net")
  expect on_card(other, "Moon jellies", "outlook") == "Ready Mar 16"
  expect on_card(other, "Bat stars", "outlook") == "Ready Mar 21"
}

test "an open form doesn't put back the days that another tab has changed" {
  (one, other) = (open_tab("/"), open_tab("/"))
  for tab in [one, other] {
    open_sheet(tab, "Bat stars")
    tab.click("Edit")
  }

  other.type("Days of quarantine", "40")
  other.click("Save")
  one.type("How many", "7")
  one.click("Save")
  expect on_card(other, "Bat stars", "tally") == "21 of 40 days"
  expect one.texts(css("dialog .alert"))
    == ["Another tab has changed or removed this group. Cancel to see how it stands now."]
}

test "renaming a tank that another tab has removed doesn't seem to work" {
  (one, other) = (open_tab("/"), open_tab("/"))
  one.click("start your own")
  one.click("Tank Q1")
  one.click("Rename")
  other.click("Tank Q1")
  other.click("Remove")
  one.type("Name", "Tub")
  one.click("Save")
  expect one.texts(css("dialog .alert"))
    == ["Another tab has changed or removed this tank. Cancel to see how it stands now."]
}

test "a letter opens its form, and is just a letter once it's there" {
  tab = open_tab("/")
  tab.press("a")
  tab.press("n")
  expect tab.value("Name") == "n"
}
