import json
import test_tabs { css }
import ../driving {
  alarms, any_screen_switch, open_page, open_page_with, problems_of, stack_of, store_map,
  stored_text, tap_through,
}
import ../rules/fixtures { bill_map, fee_map, idle_map, pay_map, wait_map }
import ../rules/flow { Arrow }
import ../rules/naming { screen_id }

with test_tabs

test "clearing the history at sign-out mends that problem, and Undo brings it back" {
  tab = open_page()
  tab.click("Arrow Yes, leave")
  expect tab.is_checked("Replace") and tab.value("Session") == "sign_out"
  tab.click("Clear history")
  expect problems_of(tab) == [
    "Back reopens “Confirm transfer” after completion",
    "A notification shows “Income” while signed out",
  ]
  tab.click("Undo")
  expect problems_of(tab).size == 3
  tab.click("Redo")
  expect problems_of(tab).size == 2 and tab.texts(css("[role=tab] .badge")) == ["2"]
}

test "a new name shows everywhere, and is one step to undo" {
  tab = open_page()
  tab.click("Screen Home")
  tab.type("Name", "Головна")
  expect stack_of(tab).last() == "Головна" and tab.is_visible("Screen Головна")
  tab.click("Undo")
  expect tab.value("Name") == "Home" and tab.is_disabled("Undo")
}

test "a new notification exposes its screen, until it needs a sign-in" {
  tab = open_page()
  exposed = "A notification shows “Card details” while signed out"
  tab.click("Screen Card details")
  tab.click("Opened by a notification")
  expect problems_of(tab).has(exposed)
  tab.click("Edit")
  tab.click("Needs sign-in")
  expect not problems_of(tab).has(exposed)
}

test "a confirmation that nothing completes is a blind spot" {
  tab = open_page()
  tab.click("Arrow Enter code")
  tab.type("Effect on “Confirm transfer”", "No change")
  expect alarms(tab) == [] and problems_of(tab).size == 2
  expect tab.texts(css(".gaps li"))
    == ["No arrow completes “Confirm transfer”, so it is never put to the test."]
}

test "deleting a screen in the middle of a replay cuts it short" {
  tab = open_page()
  tab.click("Previous tap")
  tab.click("Screen Amount")
  tab.click("Delete")
  expect tab.count(css(".arrow .words")) == 10
  expect tab.is_visible("Tap 2 of 2") and tab.is_visible(css(".cut-short"))
  tab.click("Undo")
  expect tab.is_visible("Tap 6 of 7")
}

test "an arrow can be added and redirected without a pointer" {
  tab = open_page()
  tab.click("Screen Passcode")
  tab.type("New arrow to", "Card details")
  tab.click("Add arrow")
  expect tab.is_focused("What the customer taps")
  tab.type("What the customer taps", "Peek")
  tab.type("To", "Payments")
  expect problems_of(tab).has("“Peek” shows “Payments” while signed out")
}

test "an app that opens at a private screen is caught at its first tap" {
  tab = open_page()
  tab.click("Edit")
  tab.type("The app opens at", "Card details")
  expect problems_of(tab).has("Opening the app shows “Card details” while signed out")
}

test "each of an arrow's fields changes what the phone does" {
  tab = open_page()
  tab.click("Arrow My card")
  tab.type("From", "Amount")
  tab.type("Session", "Signs out")
  tab.click("Dialog")
  tab.click(css("#steps button", showing: "Send money"))
  tap_through(tab, ["My card"])
  expect stack_of(tab) == ["Card details dialog private", "Amount private", "Home private"]
  tab.click("Delete")
  expect stack_of(tab) == ["Amount", "Home"]
}

test "the launch and a notification's fields change what the phone does" {
  tab = open_page()
  tab.click("Edit")
  tab.type("Map name", "Щодня")
  tab.click("The customer begins signed in")
  tab.type("While signed in, it opens at", "Profile")
  expect stack_of(tab) == ["Profile"] and tab.texts(css(".map-name")) == ["Щодня"]
  tab.click("Screen Confirm transfer")
  tab.click("Opened by a notification")
  tab.type("Notification text", "Finish paying")
  tab.type("Opens as", "Replace")
  tab.click("Phone notifications")
  tap_through(tab, ["Finish paying", "Pay", "Enter code"])
  expect stack_of(tab) == ["Money sent", "Confirm transfer completed"]
  expect tab.texts("Phone notifications") == ["2"]
  tab.click("Withdrawn once completed")
  expect tab.texts("Phone notifications") == ["1"]
}

test "a map whose stack can't grow forever is checked at every length" {
  tab = open_page()
  tab.click("Screen Income")
  tab.click("Opened by a notification")
  tab.click("Arrow Sign in")
  tab.click("Delete")
  expect tab.texts(css(".verdict p")) == ["Checked every sequence of taps, of any length."]
  expect tab.count(css(".gaps li")) == 10
}

test "a change of session alone is checked again" {
  tab = open_page()
  tab.click("Arrow Yes, leave")
  tab.type("Session", "No change")
  expect problems_of(tab).size == 2
}

test "a second payment is a problem only until an arrow starts it anew" {
  tab = open_page()
  again = "“Continue” reopens “Confirm transfer” after completion"
  tab.click("Make “Enter code” on “SMS code” clear the history")
  for (effect, is_problem) in [("No change", true), ("Starts it anew", false)] {
    tab.click("Arrow Send money")
    tab.type("Effect on “Confirm transfer”", effect)
    expect problems_of(tab).has(again) == is_problem
  }
}

test "switching off One-time says how many arrows lost an effect, and one Undo mends them" {
  tab = open_page_with(pay_map())
  tab.click("Screen Sent")
  for _ in 0..2 { tab.click("One-time confirmation") }
  expect not tab.has_text(css("body"), "lost an effect")

  tab.click("Screen Confirm")
  tab.click("One-time confirmation")
  expect tab.is_visible("2 arrows lost an effect. Undo brings them back.")
  expect tab.texts(css(".arrow-label small")) == []
  tab.click("Undo")
  expect tab.is_checked("One-time confirmation")
  expect tab.texts(css(".arrow-label small")) == ["starts anew", "completes"]

  tab.click("Arrow Send")
  tab.type("Effect on “Confirm”", "No change")
  tab.click("Screen Confirm")
  tab.click("One-time confirmation")
  expect tab.is_visible("1 arrow lost an effect. Undo brings it back.")
}

test "no loss is announced if another tab's map stops the switch" {
  tab = open_page_with(pay_map())
  tab.click("Screen Confirm")
  store_map(tab, wait_map(), is_heard: false)
  tab.click("One-time confirmation")
  expect tab.has_text(css(".toasts"), "that wasn't done")
  expect not tab.has_text(css(".toasts"), "lost an effect")
}

test "a dialog that closes by a Return is sound, unless closing it completes the payment" {
  tab = open_page_with(fee_map())
  expect tab.is_visible(css(".all-clear"))
  tap_through(tab, ["Open the app", "Send", "About", "Close"])
  expect stack_of(tab) == ["Confirm", "Home"]
  tab.click("Arrow Close")
  expect tab.is_checked("Return")
  tab.click("Replace")
  expect stack_of(tab) == ["Confirm", "Confirm", "Home"]
  tab.click("Return")
  tab.type("Effect on “Confirm”", "Completes it")
  expect problems_of(tab) == ["“Close” reopens “Confirm” after completion"]
  tab.click(css(".finding"))
  expect tab.texts(css("#steps .action"))
    == ["Open the app", "Tap “Send”", "Tap “About”", "Tap “Close”"]
}

test "a notification keeps its four kinds" {
  tab = open_page()
  tab.click("Screen Income")
  expect tab.texts(css(".nested option")) == ["Stack", "Replace", "Dialog", "Clear history"]
}

test "an Unwind's screen is on its label, and changing it checks the map again" {
  tab = open_page_with(bill_map())
  tab.click("Arrow Pay")
  expect tab.is_checked("Unwind") and tab.texts(css(".unwinding")) == ["unwinds to Home"]
  tab.click("Stack")
  expect not tab.is_visible("Unwinds to") and tab.count(css(".unwinding")) == 0
  tab.click("Unwind")
  expect tab.texts(css(".unwinding")) == ["unwinds to Confirm"]
  expect problems_of(tab) == ["Back reopens “Confirm” after completion"]
  tab.click("Edit")
  tab.type("Unwinds to", "Amount")
  expect tab.texts(css(".unwinding")) == ["unwinds to Amount"]
  expect problems_of(tab) == [] and tab.is_visible(css(".all-clear"))
}

test "deleting the screen that an arrow unwinds to makes it a Stack, and one Undo mends it" {
  tab = open_page_with(bill_map())
  tab.click("Screen Home")
  tab.click("Delete")
  expect tab.is_visible("1 arrow changed from Unwind to Stack. Undo brings it back.")
  expect tab.texts(css(".arrow-label")) == ["Next starts anew", "Pay completes"]
  expect tab.count(css(".arrow.move-stack")) == 2
  tab.click("Undo")
  expect stored_text(tab) == json.encode(bill_map())
}

test "an Unwind that's deleted with its screen isn't counted as changed" {
  var flow = bill_map()
  home = screen_id(flow, "Home")
  (amount, sent) = (screen_id(flow, "Amount"), screen_id(flow, "Sent"))
  for (from, to) in [(home, sent), (sent, home), (sent, amount)] {
    flow.add_arrow(Arrow { from, to, label: "", move: :unwind, unwinds_to: home })
  }

  tab = open_page_with(flow)
  tab.click("Screen Home")
  tab.click("Delete")
  expect tab.is_visible("2 arrows changed from Unwind to Stack. Undo brings them back.")
}

test "no change is announced if no arrow unwound to the screen, or another tab's map stops it" {
  tab = open_page_with(bill_map())
  tab.click("Screen Amount")
  tab.click("Delete")
  tab.click("Screen Home")
  store_map(tab, bill_map(), is_heard: false)
  tab.click("Delete")
  expect tab.has_text(css(".toasts"), "that wasn't done")
  expect not tab.has_text(css(".toasts"), "from Unwind to Stack")
}

test "switching a timeout to any screen checks the map again, and one Undo takes it back" {
  tab = open_page_with(idle_map(from_any_screen: none))
  expect tab.is_visible(css(".all-clear"))
  tab.click("Arrow Timeout")
  expect not tab.is_checked(any_screen_switch)
  tab.click(any_screen_switch)
  expect tab.texts(css(".arrow-label:has(.anywhere)")) == ["4 Timeout from any screen signs out"]
  expect problems_of(tab) == ["Back shows “Home” while signed out"]
  expect tab.texts(css("#steps .action"))
    == ["Open the app", "Tap “Sign in”", "Tap “My cards”", "Tap “Timeout”", "Press Back"]
  tab.click(css(".problem summary"))
  expect tab.texts(css(".problem details strong")) == ["“My cards” shows “Cards” while signed out"]
  expect tab.texts(css(".finding .length")) == ["Replay 5 taps", "Replay 6 taps"]
  tab.click("Undo")
  expect tab.is_visible(css(".all-clear")) and tab.count(css(".anywhere")) == 0
}

test "a timeout from any screen that stacks exposes each screen, until it's switched off" {
  tab = open_page_with(idle_map())
  tab.click("Arrow Timeout")
  tab.click("Stack")
  expect problems_of(tab)
    == ["Back shows “Home” while signed out", "Back shows “Cards” while signed out"]
  expect tab.texts(css(".finding .length")) == ["Replay 4 taps", "Replay 5 taps"]
  tab.click("Edit")
  tab.click(any_screen_switch)
  expect stored_text(tab) == json.encode(idle_map(none, timing_out: :stack))
  expect problems_of(tab) == ["Back shows “Home” while signed out"]
}
