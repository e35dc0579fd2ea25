// Rooms that can be read, but that the page wouldn't save today. They come from an earlier version,
// or were edited by hand.
import json
import test_tabs { css, open_tab }
import ./rules/logbook { Entry }
import ./rules/sample
import ./steps {
  frags, frags_net, march_1, on_card, on_tank, open_room, open_stored, set_stored, strike_out,
}
import ./store

with test_tabs

test "a room that was saved before water was tracked opens with 21 days, and is judged by them" {
  // It's under the key that every version has used.
  expect store.key == "quarantine"
  tab = open_stored("""
    \{"room":\{"groups":[\{"id":1,"details":\{"name":"Gobies","kind":"fish","count":3,"arrived":20870,"days":21}}],
    "tanks":[\{"id":2,"name":"Q1"}],"next_id":3,"lines":[
    \{"entry":\{"day":20870,"event":\{"moved":[1,2]}}},
    \{"entry":\{"day":20872,"event":\{"fell_sick":1}}},
    \{"entry":\{"day":20873,"event":\{"gone":1}}}]}}
    """)
  expect tab.count(css(".alert")) == 0 and on_tank(tab, "Q1") == ["Suspect", "Clean Mar 17"]
}

test "a second clearance in a saved room changes nothing" {
  var room = sample.sample_room(march_1)
  room.write(Entry { day: march_1 - 6, event: :net(room.tanks[0].id, room.tanks[7].id) })
  room.write(Entry { day: march_1 + 15, event: :cleared(room.groups[7].id) })
  tab = open_room(room, days_later: 15)
  expect tab.is_visible("Tuesday, March 16, 2027") and on_card(tab, frags, "badge") == "Recalled"
  strike_out(tab, frags_net)
  expect on_card(tab, frags, "reason") == "Cleared Feb 25"
}

test "a room that runs out of ids refuses another tank or group in words, and still opens" {
  ids_left = each(0, 1)
  (form, accept, added) =
    each(("Add tank", "Add it", ".tank-name"), ("New arrival", "Add group", ".stage h3"))
  saved = json.encode(sample.empty_room())
    .replace(`"next_id":5`, "\"next_id\":{Int.max_value() - ids_left}")
  tab = open_tab("/")
  set_stored(tab, "\{\"room\":{saved}}")
  for number in 0..=ids_left {
    tab.reload()
    tab.click(form)
    tab.type("Name", "New {number}")
    tab.click(accept)
  }

  expect tab.texts(css("dialog .alert"))
    == ["This room has run out of numbers for new groups and tanks, so no more can be added."]
  tab.reload()
  expect tab.count(css(".alert")) == 0
  expect tab.texts(css(added)).count(name => name.starts_with("New")) == ids_left
}
