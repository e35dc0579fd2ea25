// How the cards fit windows of different widths.
import test_tabs { BrowserTab, css, open_tab }
import ./steps

with test_tabs

fn expect_cards_to_fit(tab: BrowserTab) {
  for name in tab.texts(css(".stage h3")) {
    card = ".cards > li:has([aria-label='{name}'])"
    edges = tab.bounding_box(css(card))
    for part in tab.bounding_boxes(css("{card} :is(h3, button)")) {
      expect edges.x <= part.x and part.x + part.width <= edges.x + edges.width
      expect edges.y <= part.y and part.y + part.height <= edges.y + edges.height
    }
  }

  expect not tab.overflows_horizontally(css(".stage .group, html"))
}

test "each of the sample's cards keeps its name and its buttons inside its edges" {
  tab = open_tab("/")
  for width in [360, 820, 900, 960, 1024, 1280] {
    tab.resize(width, 800)
    expect_cards_to_fit(tab)
  }
}

test "a word of a name isn't broken" {
  tab = open_tab("/")
  steps.open_sheet(tab, "Staghorn frags")
  tab.click("Edit")
  tab.type("Name", "Staghorn")
  tab.click("Save")
  tab.click("Close")
  name = css("[data-stage=cleared] h3")
  one_line = tab.bounding_box(name).height
  tab.resize(900, 800)
  expect tab.bounding_box(name).height == one_line
}
