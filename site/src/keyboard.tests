// The shortcuts, and that the keyboard stays in a form's field until the person moves it.
import random
import test_tabs { BrowserTab, css, open_tab }
import ./steps { drag_to_tank, fill_in_move, hospital, log_net, lose, on_card, open_sample_on }

with test_tabs

const octopus = "Day octopus"

test "a letter opens its form, and is just a letter once it's there" {
  tab = open_tab("/")
  tab.press("a")
  tab.press("n")
  expect tab.value("Name") == "n"
}

test "I, N and W open the forms for an illness, a net and shared water" {
  tab = open_tab("/")
  for _, (key, title) in [
    ("i", "Report an illness"),
    ("n", "Log a borrowed net"),
    ("w", "Log shared water"),
  ] {
    tab.press(key)
    expect tab.texts(css("dialog h2")) == [title]
    tab.click("Cancel")
  }
}

// On March 16, drags the octopus into Q8, and clicks the day in the form's date.
fn begin_move() -> BrowserTab {
  tab = open_sample_on(16)
  drag_to_tank(tab, octopus, "Q8")
  expect tab.is_focused("Q8")
  tab.point_at("Moved on", 42.0, 18.0)
  tab.pointer_down()
  tab.pointer_up()
  tab
}

fn press_in_date(tab: BrowserTab, keys: [Str]) {
  for key in keys {
    tab.press(key)
    expect tab.is_focused("Moved on")
  }
}

test "a move is saved for the day that was typed over the old one" {
  tab = begin_move()
  press_in_date(tab, ["backspace", "1", "5"])
  expect tab.value("Moved on") == "2027-03-15"
  tab.click("Put them in Q8")
  expect on_card(tab, octopus, "outlook") == "Ready Apr 5"
}

test "the arrow keys change a move's day, and not its tank" {
  tab = begin_move()
  press_in_date(tab, ["up", "down", "down"])
  expect tab.value("Moved on") == "2027-03-15" and tab.is_enabled("Put them in Q8")
}

// What's pressed to reach each form that has something to type in.
const forms: List<List<Str>> = [
  ["New arrival"],
  ["Report illness"],
  ["Borrowed net"],
  ["Shared water"],
  ["Add tank"],
  ["More", "How long water stays suspect"],
  ["Tank Q8", "Disinfect its water"],
  ["Choose a tank for {octopus}", "Q8"],
  ["Clownfish", "Edit"],
  ["Clownfish", "Log a recovery"],
  ["Clownfish", "Lost or sent away"],
  ["Bat stars", "Log an earlier clearance"],
]

// The first keys take a date from allowed to refused and to incomplete, and back each time.
const first_keys: List<Str> = ["up", "down", "backspace", "3"]
const other_keys: List<Str> = ["backspace", "up", "down", "left", "right", "0", "1", "2", "7"]

test "whatever is typed in any field of any form, the keyboard stays there" {
  set_time_limit(120s)
  form = each(0..forms.size)
  var dice = random.new(u64(form))
  tab = open_sample_on(16)
  for button in forms[form] { tab.click(button) }
  control = ":is(input:not([type=radio]), select)"
  count = tab.count(css(".form-dialog {control}"))
  expect count > 0
  for number in 1..=count {
    field = css(".form-dialog label:nth-of-type({number}) > {control}")
    tab.focus(field)
    for key in first_keys + List.filled_by(6, _ => other_keys[dice.below(other_keys.size)]) {
      tab.press(key)
      expect tab.is_focused(field)
    }
  }
}

test "nor does the keyboard move when another tab changes which tanks are offered" {
  (one, other) = (open_tab("/"), open_tab("/"))
  fill_in_move(one, "Moon jellies", "Q8")
  log_net(other, hospital, "Q8", "2027-03-01")
  expect one.texts(css(".choice strong"))[0] != "Q8" and one.is_focused("Q8")
  one.focus("Moved on")
  lose(other, "Moon jellies")
  expect one.count(css(".choice")) == 0
  other.click("Undo")
  expect one.is_enabled("Put them in Q8") and one.is_focused("Moved on")
}
