import test_tabs { css }
import ../driving { alarms, open_page, stack_of, tap_through }

with test_tabs

test "paying by hand and going back reopens the confirmation" {
  tab = open_page()
  tab.click("Start over")
  expect tab.is_disabled("Back")
  tap_through(tab, ["Open the app", "Sign in", "Send money", "Continue", "Pay"])
  expect stack_of(tab) == ["SMS code dialog", "Confirm transfer", "Amount", "Home"]
  expect tab.texts(css(".handset h3")) == ["Confirm transfer", "SMS code"]
  expect not tab.is_visible(css(".at-risk"))
  tap_through(tab, ["Enter code"])
  expect stack_of(tab) == ["Money sent", "Confirm transfer completed", "Amount", "Home"]
  expect alarms(tab) == [] and tab.is_visible("Careful: Back can still reach a red entry.")
  tab.click("Back")
  expect stack_of(tab) == ["Confirm transfer completed", "Amount", "Home"]
  expect alarms(tab) == ["Completed confirmation reopened"]
}

test "the session shows beside the stack, and a notification can be tapped at any time" {
  tab = open_page()
  tab.click("Start over")
  tap_through(tab, ["Open the app", "Sign in", "My profile", "Sign out"])
  expect tab.texts(css(".history .badge")) == ["Signed in"]
  tap_through(tab, ["Yes, leave"])
  expect tab.texts(css(".history .badge")) == ["Signed out"]
  tab.click("Phone notifications")
  tap_through(tab, ["salary received"])
  expect stack_of(tab) == ["Income private", "Passcode", "Profile private", "Home private"]
  expect alarms(tab) == ["Private screen while signed out"]
  expect tab.count(css(".shade .tap")) == 0
}
