import test_tabs { css }
import ./playing { open_game }

with test_tabs

test "the handbook opens and closes" {
  tab = open_game()
  tab.click("How it works")
  expect tab.is_visible("Clutches and cams")
  expect ["Moving a flywheel", "Grades", "Charters", "The judges"].all(
    topic => tab.is_visible(css(".help h3", text: topic))
  )
  tab.click("Back to work")
  expect not tab.is_visible("Clutches and cams")
}

test "the handbook gives the hour's limit, for the takings and the judges alike" {
  tab = open_game()
  tab.click("How it works")
  expect tab.texts(css(".help section", showing: "While you're away")) == [
    "While you're away With the page closed or hidden, he works on for up to an hour, and then stops until you're back. The takings and the judges' watch both end with that hour.",
  ]
}
