import test_tabs { css }
import ../driving { alarms, open_page, problems_of, stack_of }

with test_tabs

test "clearing the history at sign-out mends that problem, and Undo brings it back" {
  tab = open_page()
  tab.click("Arrow Yes, leave")
  expect tab.is_checked("Replace") and tab.value("Session") == "sign_out"
  tab.click("Clear history")
  expect problems_of(tab) == [
    "Back reopens “Confirm transfer” after completion",
    "A notification shows “Income” while signed out",
  ]
  tab.click("Undo")
  expect problems_of(tab).size == 3
  tab.click("Redo")
  expect problems_of(tab).size == 2 and tab.texts(css("[role=tab] .badge")) == ["2"]
}

test "a new name shows everywhere, and is one step to undo" {
  tab = open_page()
  tab.click("Screen Home")
  tab.type("Name", "Головна")
  expect stack_of(tab).last() == "Головна" and tab.is_visible("Screen Головна")
  tab.click("Undo")
  expect tab.value("Name") == "Home" and tab.is_disabled("Undo")
}

test "a new notification exposes its screen, until it needs a sign-in" {
  tab = open_page()
  exposed = "A notification shows “Card details” while signed out"
  tab.click("Screen Card details")
  tab.click("Opened by a notification")
  expect problems_of(tab).has(exposed)
  tab.click("Edit")
  tab.click("Needs sign-in")
  expect not problems_of(tab).has(exposed)
}

test "a confirmation that nothing completes is a blind spot" {
  tab = open_page()
  tab.click("Arrow Enter code")
  tab.type("Effect on “Confirm transfer”", "No change")
  expect alarms(tab) == [] and problems_of(tab).size == 2
  expect tab.texts(css(".gaps li"))
    == ["No arrow completes “Confirm transfer”, so it is never put to the test."]
}

test "deleting a screen in the middle of a replay cuts it short" {
  tab = open_page()
  tab.click("Previous tap")
  tab.click("Screen Amount")
  tab.click("Delete")
  expect tab.count(css(".arrow .words")) == 10
  expect tab.is_visible("Tap 2 of 2") and tab.is_visible(css(".cut-short"))
  tab.click("Undo")
  expect tab.is_visible("Tap 6 of 7")
}

test "an arrow can be added and redirected without a pointer" {
  tab = open_page()
  tab.click("Screen Passcode")
  tab.type("New arrow to", "Card details")
  tab.click("Add arrow")
  expect tab.is_focused("What the customer taps")
  tab.type("What the customer taps", "Peek")
  tab.type("To", "Payments")
  expect problems_of(tab).has("“Peek” shows “Payments” while signed out")
}

test "an app that opens at a private screen is caught at its first tap" {
  tab = open_page()
  tab.click("Edit")
  tab.type("The app opens at", "Card details")
  expect problems_of(tab).has("Opening the app shows “Card details” while signed out")
}
