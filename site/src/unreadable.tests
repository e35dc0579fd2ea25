// What becomes of a saved room that can't be read, in one tab or in several.
import random
import test_tabs { BrowserTab, css, open_tab }
import ./steps { column, green_net, open_stored, set_stored, strike_out }
import ./store

with test_tabs

const broken = `{"room":{"groups":[{"id":1`
const save_text = "Save the unread text"

fn is_warned(tab: BrowserTab) -> Bool {
  tab.texts(css("main .alert")).any(it => it.contains("can't be read"))
}

fn saved_by(tab: BrowserTab, button: Str) -> Text? {
  tab.click(button)
  tab.downloads().last()?.text()
}

fn dismiss(tab: BrowserTab) {
  tab.click("Dismiss the warning")
  tab.click("Dismiss it")
}

test "the sample is never passed off as a saved room that couldn't be read" {
  tab = open_tab("/")
  expect tab.count(css(".alert")) == 0
  set_stored(tab, "damaged")
  tab.reload()
  expect tab.has_text(css(".alert"), "can't be read")
}

test "an unreadable room is warned of, and can be saved, until that's dismissed and confirmed" {
  tab = open_stored(broken)
  tab.click("Clear Bat stars")
  tab.reload()
  expect is_warned(tab) and saved_by(tab, save_text) == broken
  tab.click("Dismiss the warning")
  tab.click("Cancel")
  tab.reload()
  dismiss(tab)
  expect not is_warned(tab)
  tab.reload()
  expect not is_warned(tab) and column(tab, "cleared") == ["Bat stars", "Staghorn frags"]
}

type Step = clear | undo | redo | replace | reload | fill_storage | free_storage

test "whatever the text, and whatever is done meanwhile, only dismissing loses it" {
  seed = each(0..10)
  text = ["", " \n", "null", broken, "\u{feff}\"é🦀\r\n\t"][seed % 5]
  var dice = random.new(u64(seed)), taken: List<Step> = copy Step.all
  dice.shuffle(edit taken)
  tab = open_stored(text)
  for step in taken {
    match step {
      :clear => if tab.is_visible("Clear Bat stars") { tab.click("Clear Bat stars") }
      :undo => tab.press("control+z")
      :redo => tab.press("control+shift+z")
      :replace => for label in ["More", "Start an empty room", "Replace it"] { tab.click(label) }
      :reload => tab.reload()
      :fill_storage | :free_storage => tab.set_storage_full(step is :fill_storage)
    }

    expect is_warned(tab)
  }

  expect saved_by(tab, save_text) == text
  board = tab.texts(css(".stage"))
  dismiss(tab)
  expect not is_warned(tab) and tab.texts(css(".stage")) == board
  tab.reload()
  expect not is_warned(tab)
}

test "a text that's too large for storage to hold twice isn't lost" {
  set_time_limit(120s)
  large = "{broken} é\r\n".repeat(100_000)
  tab = open_stored(large)

  // Asking about the layout moves this test to Chromium, whose storage has a real limit.
  tab.resize(360, 740)
  expect not tab.overflows_horizontally(css("html"))
  tab.click("Clear Bat stars")
  tab.reload()
  is_exact = saved_by(tab, save_text) == large
  expect is_exact
  dismiss(tab)
  tab.reload()
  expect not is_warned(tab)
}

test "a second unreadable room doesn't take the place of the first" {
  tab = open_stored(broken)
  tab.click("Clear Bat stars")
  set_stored(tab, "damaged again", is_heard: each(true, false))
  strike_out(tab, green_net)
  tab.reload()
  expect saved_by(tab, "Save unread text 1") == broken
  expect saved_by(tab, "Save unread text 2") == "damaged again"
  dismiss(tab)
  expect tab.stored_keys(:local) == [store.key]
}

test "dismissing erases only the text that was on offer when the question was asked" {
  tab = open_stored(broken)
  tab.click("Clear Bat stars")
  tab.click("Dismiss the warning")
  set_stored(tab, "damaged again")
  tab.click("Dismiss it")
  expect saved_by(tab, save_text) == "damaged again"
}

test "every tab has the warning until one dismisses it" {
  one = open_stored(broken)
  other = open_tab("/")
  other.click("Clear Bat stars")
  expect is_warned(one) and is_warned(other)
  dismiss(one)
  expect not is_warned(other) and column(other, "cleared").size == 2
}
