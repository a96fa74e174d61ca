import test_tabs { css }
import ../driving { open_page, open_page_with, problems_of, stack_of, store_map, tap_through }
import ../rules/fixtures { pay_map, wait_map }

with test_tabs

test "a new notification exposes its screen, until it needs a sign-in" {
  tab = open_page()
  exposed = "A notification shows “Card details” while signed out"
  tab.click("Screen Card details")
  tab.click("Opened by a notification")
  expect problems_of(tab).has(exposed)
  tab.click("Edit")
  tab.click("Needs sign-in")
  expect not problems_of(tab).has(exposed)
}

test "a notification keeps its four kinds" {
  tab = open_page()
  tab.click("Screen Income")
  expect tab.texts(css(".nested option")) == ["Stack", "Replace", "Dialog", "Clear history"]
}

test "a notification's fields change what the phone does" {
  tab = open_page()
  tab.click("Start over")
  tap_through(tab, ["Open the app", "Sign in"])
  tab.click("Screen Confirm transfer")
  tab.click("Opened by a notification")
  tab.type("Notification text", "Finish paying")
  tab.type("Opens as", "Replace")
  tab.click("Phone notifications")
  tap_through(tab, ["Finish paying", "Pay", "Enter code"])
  expect stack_of(tab) == ["Money sent", "Confirm transfer completed"]
  expect tab.texts("Phone notifications") == ["2"]
  tab.click("Withdrawn once completed")
  expect tab.texts("Phone notifications") == ["1"]
}

test "switching off One-time says how many arrows lost an effect, and one Undo mends them" {
  tab = open_page_with(pay_map())
  tab.click("Screen Sent")
  for _ in 0..2 { tab.click("One-time confirmation") }
  expect not tab.has_text(css("body"), "lost an effect")

  tab.click("Screen Confirm")
  tab.click("One-time confirmation")
  expect tab.is_visible("2 arrows lost an effect. Undo brings them back.")
  expect tab.texts(css(".arrow-label small")) == []
  tab.click("Undo")
  expect tab.is_checked("One-time confirmation")
  expect tab.texts(css(".arrow-label small")) == ["starts anew", "completes"]

  tab.click("Arrow Send")
  tab.type("Effect on “Confirm”", "No change")
  tab.click("Screen Confirm")
  tab.click("One-time confirmation")
  expect tab.is_visible("1 arrow lost an effect. Undo brings it back.")
}

test "no loss is announced if another tab's map stops the switch" {
  tab = open_page_with(pay_map())
  tab.click("Screen Confirm")
  store_map(tab, wait_map(), is_heard: false)
  tab.click("One-time confirmation")
  expect tab.has_text(css(".toasts"), "that wasn't done")
  expect not tab.has_text(css(".toasts"), "lost an effect")
}
