// Changing how long water stays suspect.
import test_tabs { css, open_tab }
import ./steps {
  fill_in_copy, log_nets_through_q8, on_card, pick_from_more, previewed, previewed_water, save_copy,
  set_suspect_days,
}

with test_tabs

const field = "Days that water stays suspect"

test "the form shows whose clock and which water a number would change" {
  tab = open_tab("/")
  log_nets_through_q8(tab)
  pick_from_more(tab, "How long water stays suspect")
  expect tab.value(field) == "21"
  tab.type(field, "3")
  expect tab.is_visible("No clock would change.")
  expect previewed_water(tab) == [
    "Loop A (Q1, Q2, Q3): Suspect → Clean",
    "Loop B (Q4, Q5): Suspect, clean Mar 20 → Mar 2",
    "Q7: Suspect, clean Mar 21 → Mar 3",
    "Q8: Suspect → Clean",
    "Hospital: Suspect, clean Mar 22 → Mar 4",
  ]
  tab.type(field, "2")
  expect previewed(tab) == ["Bat stars: Ready Mar 21 → Ready to clear: 20 days sooner"]
  tab.click("Save")
  expect on_card(tab, "Bat stars", "outlook") == "Ready to clear"
  expect on_card(tab, "Lined seahorses", "outlook") == "Ready Mar 20"
  tab.click("Undo")
  expect on_card(tab, "Bat stars", "outlook") == "Ready Mar 21"
}

test "only a number from 1 to 365 can be saved" {
  tab = open_tab("/")
  pick_from_more(tab, "How long water stays suspect")
  for typed in ["0", "366", "", "-1", "2.5"] {
    tab.type(field, typed)
    expect tab.texts(css("dialog .alert")) == ["Water stays suspect for 1 to 365 days."]
    expect tab.is_disabled("Save")
  }

  for typed in ["1", "365"] {
    tab.type(field, typed)
    expect tab.is_enabled("Save")
  }
}

test "the number is kept through a reload and in a saved copy, and writes no line" {
  (one, other) = (open_tab("/"), open_tab("/", browser: "other"))
  set_suspect_days(one, 2)
  one.reload()
  fill_in_copy(other, save_copy(one))
  expect other.is_visible("It has 8 groups, 9 tanks and 16 lines in its logbook.")
  other.click("Replace this room")
  for tab in [one, other] {
    pick_from_more(tab, "How long water stays suspect")
    expect tab.value(field) == "2"
  }
}
