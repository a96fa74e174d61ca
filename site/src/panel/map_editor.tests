import test_tabs { css }
import ../driving { open_page, problems_of, stack_of }

with test_tabs

test "the map's name and its launch change what the page and the phone show" {
  tab = open_page()
  tab.click("Edit")
  tab.type("Map name", "Щодня")
  tab.click("The customer begins signed in")
  tab.type("While signed in, it opens at", "Profile")
  expect stack_of(tab) == ["Profile"] and tab.texts(css(".map-name")) == ["Щодня"]
}

test "an app that opens at a private screen is caught at its first tap" {
  tab = open_page()
  tab.click("Edit")
  tab.type("The app opens at", "Card details")
  expect problems_of(tab).has("Opening the app shows “Card details” while signed out")
}
