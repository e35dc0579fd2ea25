// README.md's example, step by step.
import test_tabs { css, open_blank_tab, wait }
import ./steps { column, fill_in_net, frags, hospital, jellies, on_card, q6, stars }

with test_tabs

// Besides today, they're a New Year's Day, a leap day, and one that's years on.
test "the first try goes as written, on whatever day the page is opened" {
  tab = open_blank_tab()
  wait(24h * each(0, 306, 365, 4000))
  tab.visit("/")

  tab.click("Choose a tank for Day octopus")
  expect tab.texts(css(".choice strong"))[..2] == ["Q8", "Q6"]
  expect tab.texts(css(".choice .cost"))[..2] == ["No delay", "+16 days"]
  tab.click("Q8")
  tab.click("Put them in Q8")
  expect on_card(tab, "Day octopus", "tally") == "0 of 21 days"

  expect on_card(tab, jellies, "tally") == "16 of 21 days"
  fill_in_net(tab, hospital, q6)
  expect tab.texts(css(".effects .cost")) == ["+16 days"]
  tab.click("Log the net")
  expect ["badge", "tally"].map(part => on_card(tab, jellies, part)) == ["Exposed", "0 of 21 days"]

  tab.click("Logbook")
  tab.click(css("[aria-label^='Strike out: A net went from Hospital to Q6']"))
  tab.click("Strike it out")
  tab.click("Board")
  expect on_card(tab, jellies, "tally") == "16 of 21 days"

  expect on_card(tab, stars, "tally") == "21 of 21 days"
  tab.click("Clear {stars}")
  expect column(tab, "cleared") == [stars, frags]
}
