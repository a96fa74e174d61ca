import test_tabs { css }
import ../driving {
  alarms, any_screen_switch, offers, open_page, open_page_with, stack_of, tap_through,
}
import ../rules/fixtures { idle_map, quick_map }

with test_tabs

test "paying by hand and going back reopens the confirmation" {
  tab = open_page()
  tab.click("Start over")
  expect tab.is_disabled("Back")
  tap_through(tab, ["Open the app", "Sign in", "Send money", "Continue", "Pay"])
  expect stack_of(tab) == ["SMS code dialog", "Confirm transfer", "Amount", "Home"]
  expect tab.texts(css(".handset h3")) == ["Confirm transfer", "SMS code"]
  expect not tab.is_visible(css(".at-risk"))
  tap_through(tab, ["Enter code"])
  expect stack_of(tab) == ["Money sent", "Confirm transfer completed", "Amount", "Home"]
  expect alarms(tab) == [] and tab.is_visible("Careful: Back can still reach a red entry.")
  tab.click("Back")
  expect stack_of(tab) == ["Confirm transfer completed", "Amount", "Home"]
  expect alarms(tab) == ["Completed confirmation reopened"]
}

test "the session shows beside the stack, and a notification can be tapped at any time" {
  tab = open_page()
  tab.click("Start over")
  tap_through(tab, ["Open the app", "Sign in", "My profile", "Sign out"])
  expect tab.texts(css(".history .badge")) == ["Signed in"]
  tap_through(tab, ["Yes, leave"])
  expect tab.texts(css(".history .badge")) == ["Signed out"]
  tab.click("Phone notifications")
  tap_through(tab, ["salary received"])
  expect stack_of(tab) == ["Income private", "Passcode", "Profile private", "Home private"]
  expect alarms(tab) == ["Private screen while signed out"]
  expect tab.count(css(".shade .tap")) == 0
}

test "an arrow from any screen is offered after the screen's own, and only while signed in" {
  tab = open_page_with(idle_map())
  tab.click("Start over")
  steps: List<(Text, List<Text>)> = [
    ("Open the app", ["Sign in"]),
    ("Sign in", ["My cards", "Timeout"]),
    ("My cards", ["Timeout"]),
    ("Timeout", ["Sign in"]),
    ("Back", ["My cards"]),
  ]
  for (label, offered) in steps {
    tap_through(tab, [label])
    expect offers(tab) == offered
  }
}

test "a timeout can be tapped on a dialog, and replaces only that" {
  tab = open_page()
  tab.click("Screen Home")
  tab.type("New arrow to", "Passcode")
  tab.click("Add arrow")
  tab.type("What the customer taps", "Timeout")
  tab.click("Replace")
  tab.type("Session", "Signs out")
  expect not tab.is_checked(any_screen_switch)
  tab.click(any_screen_switch)
  tab.click("Start over")
  tap_through(tab, ["Open the app", "Sign in", "Send money", "Continue", "Pay ₴2,400"])
  expect offers(tab) == ["Enter code", "Timeout"]
  tap_through(tab, ["Timeout"])
  expect stack_of(tab) == ["Passcode", "Confirm transfer private", "Amount private", "Home private"]
  expect alarms(tab) == []
  tab.click("Back")
  expect alarms(tab) == ["Private screen while signed out"]
}

test "an arrow from any screen can be tapped on its own target" {
  tab = open_page_with(quick_map())
  tab.click("Start over")
  tap_through(tab, ["Open the app", "Top up", "Top up"])
  expect stack_of(tab) == ["Confirm", "Confirm", "Home"] and offers(tab) == ["Pay", "Top up"]
}
