// Groups that turn out to have gone to the research tanks too soon, whether they're living or lost.
import test_tabs { css, open_tab }
import ./rules/helpers { ann, bob, room_with, t1, t2 }
import ./rules/logbook { Entry, Event }
import ./steps {
  column, drag_to_stage, fill_in_correction, fill_in_days, fill_in_loss, fill_in_move, fill_in_net,
  frags, frags_net, march_1, newest_toast, on_card, open_lane, open_room, open_sheet, previewed,
  recall_frags, reopen, report_illness, set_days,
}

with test_tabs

test "a contact that comes to light recalls a group that was cleared" {
  tab = open_tab("/")
  fill_in_net(tab, "Q1", "Q8", "2027-02-23")
  expect previewed(tab) == ["Staghorn frags: Cleared → Waits for a tank: Recalled"]
  tab.click("Log the net")
  expect column(tab, "cleared") == []
  expect on_card(tab, "Staghorn frags", "badge") == "Recalled"
}

test "a recalled group waits for a tank however long it's left, and then serves its full days" {
  earlier = open_tab("/")
  recall_frags(earlier)
  expect on_card(earlier, frags, "badge") == "Recalled"
  expect on_card(earlier, frags, "outlook") == "Waits for a tank"

  tab = reopen(earlier, 15)
  expect ["badge", "tally", "outlook"].map(part => on_card(tab, frags, part))
    == ["Recalled", "0 of 21 days", "Waits for a tank"]
  expect tab.is_visible("Clear Bat stars") and not tab.is_visible("Clear {frags}")
  drag_to_stage(tab, frags, "cleared")
  expect newest_toast(tab).contains("{frags} can't be cleared until they've come back to a tank")
  expect column(tab, "cleared") == []
  expect tab.texts(css("main .alert")) == ["Recall from the research tanks: {frags}"]
  tab.click("Choose a tank for {frags}")
  tab.click("Q8")
  expect tab.texts(css(".picked .own")) == ["{frags}: Waits for a tank → Ready Apr 6"]
  tab.click("Put them in Q8")
  expect on_card(tab, frags, "outlook") == "Ready Apr 6" and tab.count(css("main .alert")) == 0
}

test "a recalled group has no ready day and no day that counts, on its sheet or the timeline" {
  tab = open_tab("/")
  recall_frags(tab)
  open_sheet(tab, frags)
  expect tab.texts(css(".sheet .outlook")) == ["Waits for a tank"]
  expect tab.texts(css(".sheet h3")) == ["Why they're recalled", "In the logbook"]
  tab.click("Close")
  tab.click("Timeline")
  lane = ".lane[data-name='{frags}']"
  expect tab.texts(css("{lane} .name small")) == ["Waits for a tank"]
  expect ["uncounted", "counted", "remaining", "ready"].map(
    it => tab.count(css("{lane} [data-mark={it}]"))
  ) == [24, 0, 0, 0]
}

test "a group that falls sick in the research tanks waits for a tank too" {
  tab = open_tab("/")
  report_illness(tab, "{frags} (arrived Feb 3)", "2027-02-28")
  expect ["badge", "outlook"].map(part => on_card(tab, frags, part)) == ["Sick", "Waits for a tank"]
}

test "a lost group that went into the research tanks exposed is warned of, with no card or banner" {
  tab = open_tab("/")
  fill_in_loss(tab, frags)
  tab.click("Take them off the board")
  expect tab.count(css(".sheet .alert")) == 0
  tab.click("Close")
  fill_in_net(tab, "Q1", "Q8", "2027-02-23")
  expect previewed(tab) == ["{frags}: Gone: Research tanks at risk"]
  expect tab.attribute(css(".effects .cost"), "data-weight") == "recall"
  tab.click("Log the net")
  expect not tab.texts(css(".stage h3")).has(frags) and tab.count(css("main .alert")) == 0
  open_lane(tab, frags)
  expect tab.texts(css(".sheet .alert strong")) == ["Research tanks at risk"]
  tab.click("Close")
  fill_in_correction(tab, "Strike out", frags_net)
  expect previewed(tab) == ["{frags}: Gone: Warning lifted"]
  tab.click("Strike it out")
  open_lane(tab, frags)
  expect tab.count(css(".sheet .alert")) == 0
}

test "losing a recalled group says that the research tanks are still at risk" {
  tab = open_tab("/")
  recall_frags(tab)
  fill_in_loss(tab, frags)
  expect previewed(tab) == ["{frags}: Waits for a tank → Gone: Research tanks at risk"]
}

test "a tank that puts the research tanks at risk ranks as a recall, and adds no days" {
  tab = open_tab("/")
  fill_in_loss(tab, frags)
  tab.click("Take them off the board")
  tab.click("Move to a tank")
  tab.type("Moved on", "2027-02-04")
  tab.click("Q7")
  expect tab.texts(css(".picked .own")) == ["{frags}: Gone (Research tanks at risk)"]
  tab.click("Cancel")
  tab.click("Close")
  fill_in_move(tab, "Bat stars", "Q8", date: "2027-02-08")
  expect tab.texts(css(".picked .other")) == ["{frags}: Gone (Research tanks at risk)"]
  expect tab.texts(css(".picked .cost")) == ["No delay", "Recall"]
  expect tab.texts(css(".choice strong"))[..2] == ["Q6", "Q8"]
}

test "a group that's recalled only for its days is told how many it had served" {
  tab = open_tab("/")
  fill_in_days(tab, frags, 30)
  tab.click("Save")
  expect ["badge", "reason"].map(part => on_card(tab, frags, part))
    == ["Recalled", "Left Feb 25, after 22 of 30 days"]
  expect tab.texts(css(".sheet .alert"))
    == ["Left Feb 25, after 22 of 30 days. Bring them back, and check the research tanks."]
  expect not tab.has_text(css(".sheet"), "xpos")
  tab.click("Close")
  set_days(tab, frags, 22)
  expect on_card(tab, frags, "reason") == "Cleared Feb 25"
}

// Each thing that can have set a clock, as the lines that Ann has before she's cleared on Feb 25,
// with her card's reason and whether she was exposed. Days are counted back from March 1.
const pasts: List<(List<(Int, Event)>, Str, Bool)> = [
  ([(9, :moved(ann, t1))], "Left Feb 25, after 5 of 10 days", false),
  ([(4, :moved(ann, t1))], "Left Feb 25, after 0 of 10 days", false),
  ([(9, :moved(ann, t1)), (6, :moved(ann, t2))], "Left Feb 25, after 5 of 10 days", false),
  ([(9, :moved(bob, t1)), (9, :moved(ann, t1))], "Left Feb 25, after 5 of 10 days", false),
  (
    [(30, :moved(ann, t1)), (20, :cleared(ann)), (13, :moved(ann, t1))],
    "Left Feb 25, after 9 of 10 days",
    false,
  ),
  ([(30, :moved(ann, t1)), (6, :moved(bob, t1))], "Restarted Feb 23 by new company: Bob", true),
  ([(30, :moved(ann, t1)), (6, :fell_sick(ann))], "Sick since Feb 23", true),
  (
    [(9, :moved(ann, t1)), (9, :fell_sick(ann)), (9, :recovered(ann))],
    "Restarted Feb 20, their last sick day",
    true,
  ),
  (
    [(9, :moved(ann, t1)), (9, :moved(bob, t2)), (9, :fell_sick(bob)), (9, :net(t2, t1))],
    "Exposed Feb 20 to Bob, by a net from T2 to T1",
    true,
  ),
]

test "whatever set its clock, a group that left too soon is only told of an exposure that it had" {
  (past, reason, was_exposed) = pasts[each(0..pasts.size)]
  var room = room_with([])
  for _, (days_ago, event) in past + [(4, :cleared(ann))] {
    room.write(Entry { day: march_1 - days_ago, event })
  }

  tab = open_room(room)
  open_sheet(tab, "Ann")
  expect on_card(tab, "Ann", "reason") == reason
  expect tab.has_text(css(".sheet .alert"), "exposure") == was_exposed
  expect tab.has_text(css(".sheet .alert"), reason) == not was_exposed
  tab.click("Lost or sent away")
  tab.click("Take them off the board")
  expect tab.texts(css(".sheet .alert strong")) == ["Research tanks at risk"]
  expect tab.has_text(css(".sheet .alert"), "exposure") == was_exposed
}

test "the sheet's warning is worded for an exposure or for too few days, living or lost" {
  (was_exposed, living, lost) = each(
    (
      true,
      "They were cleared on Feb 25, but have an exposure that they hadn't served by then",
      "have an exposure that they hadn't served by then",
    ),
    (false, "Left Feb 25, after 22 of 30 days", "hadn't completed their days by then"),
  )
  tab = open_tab("/")
  if was_exposed { recall_frags(tab) } else { set_days(tab, frags, 30) }
  fill_in_loss(tab, frags)
  expect tab.texts(css(".sheet .alert"))
    == ["{living}. Bring them back, and check the research tanks."]
  tab.click("Take them off the board")
  expect tab.texts(css(".sheet .alert")) == [
    "Research tanks at risk. They went there before they were lost, and {lost}. Check the research tanks.",
  ]
}
