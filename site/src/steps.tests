// Steps and questions that the page tests share. In those, today is Monday, March 1, 2027, and the
// page opens on the sample room.
import test_tabs { BrowserTab, css }

pub fn column(tab: BrowserTab, stage: Str) -> List<Text> {
  tab.texts(css("[data-stage={stage}] h3"))
}

// A part of a group's card, such as its "reason" or its "outlook".
pub fn on_card(tab: BrowserTab, group: Str, part: Str) -> Text {
  tab.texts(css(".stage [aria-label='{group}'] .{part}")).join(" ")
}
