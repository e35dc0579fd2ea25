import test_tabs { BrowserTab, css, open_blank_tab, open_tab }
import ./steps { column }

with test_tabs

const broken = `{"room":{"groups":[{"id":1`
const save_text = "Save the unread text"

fn open_with(text: Str) -> BrowserTab {
  tab = open_blank_tab()
  tab.store(:local, "quarantine", text)
  tab.visit("/")
  tab
}

fn is_warned(tab: BrowserTab) -> Bool {
  tab.texts(css("main .alert")).any(it => it.contains("can't be read"))
}

fn saved_by(tab: BrowserTab, button: Str) -> Text? {
  tab.click(button)
  tab.downloads().last()?.text()
}

fn dismiss(tab: BrowserTab) {
  tab.click("Dismiss the warning")
  tab.click("Dismiss it")
}

test "an unreadable room is warned of, and can be saved, until that's dismissed and confirmed" {
  tab = open_with(broken)
  tab.click("Clear Bat stars")
  tab.reload()
  expect is_warned(tab) and saved_by(tab, save_text) == broken
  tab.click("Dismiss the warning")
  tab.click("Cancel")
  tab.reload()
  dismiss(tab)
  expect not is_warned(tab)
  tab.reload()
  expect not is_warned(tab) and column(tab, "cleared") == ["Bat stars", "Staghorn frags"]
}
