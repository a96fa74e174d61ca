import test_tabs { css, wait }
import ../driving { alarms, is_inside, open_page, open_page_with, stack_of, tap_through }
import ../rules/fixtures { bill_map, bill_with_reminder }
import ../rules/flow { Arrow }
import ../rules/naming { screen_id }

with test_tabs

test "the page opens at the end of the first problem" {
  tab = open_page()
  expect tab.texts(css("#steps .action")) == [
    "Open the app", "Tap “Sign in”", "Tap “Send money”", "Tap “Continue”", "Tap “Pay ₴2,400”",
    "Tap “Enter code”", "Press Back",
  ]
  expect tab.texts(css("#steps small")) == [
    "Passcode", "Home", "Amount", "Confirm transfer", "SMS code", "Money sent", "Confirm transfer",
  ]
  expect tab.texts(css("#steps .at-fault .step-number")) == ["7"]
  expect alarms(tab) == ["Completed confirmation reopened"]
}

test "a problem plays a tap a second, and can be paused and stepped through" {
  tab = open_page()
  tab.click(css(".finding", showing: "Back shows “Profile”"))
  expect stack_of(tab) == []
  expect tab.texts(css(".finding[aria-current=true] .length")) == ["Replay 6 taps"]
  wait(3.2s)
  tab.click("Pause")
  wait(5s)
  expect stack_of(tab) == ["Profile", "Home"]
  expect tab.texts(css(".tap.next")) == ["Sign out"]
  tab.click("Previous tap")
  expect stack_of(tab) == ["Home"]
  tab.click("Next tap")
  tab.click("Play")
  wait(3.2s)
  expect tab.is_visible("Tap 6 of 6") and tab.is_visible("Play")
  expect alarms(tab) == ["Private screen while signed out"]
}

test "a tap of one's own stops the replay, and records over the rest of it" {
  tab = open_page()
  tab.click("Play")
  tap_through(tab, ["Open the app", "Sign in"])
  expect tab.is_visible("Tap 2 of 7")
  tab.click("Play")
  tap_through(tab, ["My card"])
  wait(5s)
  expect tab.is_visible("Tap 3 of 3") and stack_of(tab) == ["Card details", "Home"]
  expect tab.count(css(".finding[aria-current=true]")) == 0
}

test "the replay and the copied steps say which screen an Unwind didn't find" {
  tab = open_page_with(bill_with_reminder())
  expect tab.texts(css("#steps li:has(.missing)"))
    == ["3 Tap “Pay” Sent “Home” wasn't in the history"]
  tab.click("Copy the steps")
  expect tab.copied() == """
    Bill: Back reopens “Confirm” after completion

    1. Tap the notification “Bill due”
    2. Tap “Next”
    3. Tap “Pay” (“Home” wasn't in the history)
    4. Press Back
    """
}

test "a Return that finds no entry says so and opens a new one, but one that does reopens it" {
  var flow = bill_map()
  (sent, confirm) = (screen_id(flow, "Sent"), screen_id(flow, "Confirm"))
  flow.add_arrow(Arrow {
    from: sent,
    to: confirm,
    label: "Repeat",
    move: :return_to,
    renews: [confirm],
  })

  tab = open_page_with(flow)
  expect tab.is_visible(css(".all-clear"))
  tap_through(tab, ["Open the app", "Send", "Next", "Pay", "Repeat"])
  expect stack_of(tab) == ["Confirm", "Home"] and tab.has_text(css(".outcome"), "Nothing wrong")
  expect tab.texts(css("#steps li:has(.missing)"))
    == ["5 Tap “Repeat” Confirm “Confirm” wasn't in the history"]

  tab.click("Arrow Pay")
  tab.click("Stack")
  expect stack_of(tab) == ["Confirm completed", "Amount", "Home"]
  expect alarms(tab) == ["Completed confirmation reopened"] and tab.count(css(".missing")) == 0
}

test "a long list of taps scrolls to the current one, and to the top when it's played again" {
  tab = open_page()
  tab.click("Start over")
  for _ in 0..10 { tap_through(tab, ["Open the app", "Back"]) }
  wait(1s)
  (first, last) = (css("#steps li:first-child"), css("#steps li:last-child"))
  expect tab.bounding_box(last).overlaps(tab.bounding_box(css("#steps")))
  expect not tab.bounding_box(first).overlaps(tab.bounding_box(css("#steps")))
  tab.click("Play")
  wait(500ms)
  expect tab.is_visible("Tap 0 of 20")
  expect is_inside(tab.bounding_box(first), tab.bounding_box(css("#steps")))
}

test "the list of taps shows a name of any length whole" {
  tab = open_page_with(bill_with_reminder())
  tab.click("Screen Confirm")
  for name in ["Комуналка: підтвердження", "Комуналка: підтвердження ".repeat(4), "Щ".repeat(60)] {
    tab.type("Name", name)
    expect tab.texts(css("#steps .at-fault small")) == [name.trim()]
    expect not tab.overflows_horizontally(css("#steps, #steps button, #steps small"))
    expect not tab.bounding_box(css("#steps .at-fault small"))
      .overlaps(tab.bounding_box(css("#steps .at-fault .action")))
  }
}
