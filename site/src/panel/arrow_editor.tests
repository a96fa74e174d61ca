import json
import test_tabs { css }
import ../driving {
  alarms, any_screen_switch, open_page, open_page_with, problems_of, stack_of, stored_text,
  tap_through,
}
import ../rules/fixtures { bill_map, fee_map, idle_map }

with test_tabs

test "each of an arrow's fields changes what the phone does" {
  tab = open_page()
  tab.click("Arrow My card")
  tab.type("From", "Amount")
  tab.type("Session", "Signs out")
  tab.click("Dialog")
  tab.click(css("#steps button", showing: "Send money"))
  tap_through(tab, ["My card"])
  expect stack_of(tab) == ["Card details dialog private", "Amount private", "Home private"]
  tab.click("Delete")
  expect stack_of(tab) == ["Amount", "Home"]
}

test "an arrow can be added and redirected without a pointer" {
  tab = open_page()
  tab.click("Screen Passcode")
  tab.type("New arrow to", "Card details")
  tab.click("Add arrow")
  expect tab.is_focused("What the customer taps")
  tab.type("What the customer taps", "Peek")
  tab.type("To", "Payments")
  expect problems_of(tab).has("“Peek” shows “Payments” while signed out")
}

test "a dialog that closes by a Return is sound, unless closing it completes the payment" {
  tab = open_page_with(fee_map())
  expect tab.is_visible(css(".all-clear"))
  tap_through(tab, ["Open the app", "Send", "About", "Close"])
  expect stack_of(tab) == ["Confirm", "Home"]
  tab.click("Arrow Close")
  expect tab.is_checked("Return")
  tab.click("Replace")
  expect stack_of(tab) == ["Confirm", "Confirm", "Home"]
  tab.click("Return")
  tab.type("Effect on “Confirm”", "Completes it")
  expect problems_of(tab) == ["“Close” reopens “Confirm” after completion"]
  tab.click(css(".finding"))
  expect tab.texts(css("#steps .action"))
    == ["Open the app", "Tap “Send”", "Tap “About”", "Tap “Close”"]
}

test "an Unwind's screen is on its label, and changing it checks the map again" {
  tab = open_page_with(bill_map())
  tab.click("Arrow Pay")
  expect tab.is_checked("Unwind") and tab.texts(css(".unwinding")) == ["unwinds to Home"]
  tab.click("Stack")
  expect not tab.is_visible("Unwinds to") and tab.count(css(".unwinding")) == 0
  tab.click("Unwind")
  expect tab.texts(css(".unwinding")) == ["unwinds to Confirm"]
  expect problems_of(tab) == ["Back reopens “Confirm” after completion"]
  tab.click("Edit")
  tab.type("Unwinds to", "Amount")
  expect tab.texts(css(".unwinding")) == ["unwinds to Amount"]
  expect problems_of(tab) == [] and tab.is_visible(css(".all-clear"))
}

test "a change of session alone is checked again" {
  tab = open_page()
  tab.click("Arrow Yes, leave")
  tab.type("Session", "No change")
  expect problems_of(tab).size == 2
}

test "a confirmation that nothing completes is a blind spot" {
  tab = open_page()
  tab.click("Arrow Enter code")
  tab.type("Effect on “Confirm transfer”", "No change")
  expect alarms(tab) == [] and problems_of(tab).size == 2
  expect tab.texts(css(".gaps li"))
    == ["No arrow completes “Confirm transfer”, so it is never put to the test."]
}

test "a new payment reopens the old one's confirmation, unless an arrow starts it anew" {
  tab = open_page()
  again = "“Continue” reopens “Confirm transfer” after completion"
  tab.click("Make “Enter code” on “SMS code” clear the history")
  for (effect, is_problem) in [("No change", true), ("Starts it anew", false)] {
    tab.click("Arrow Send money")
    tab.type("Effect on “Confirm transfer”", effect)
    expect problems_of(tab).has(again) == is_problem
  }
}

test "switching a timeout to any screen checks the map again, and one Undo takes it back" {
  tab = open_page_with(idle_map(from_any_screen: none))
  expect tab.is_visible(css(".all-clear"))
  tab.click("Arrow Timeout")
  expect not tab.is_checked(any_screen_switch)
  tab.click(any_screen_switch)
  expect tab.texts(css(".arrow-label:has(.anywhere)")) == ["4 Timeout from any screen signs out"]
  expect problems_of(tab) == ["Back shows “Home” while signed out"]
  expect tab.texts(css("#steps .action"))
    == ["Open the app", "Tap “Sign in”", "Tap “My cards”", "Tap “Timeout”", "Press Back"]
  tab.click(css(".problem summary"))
  expect tab.texts(css(".problem details strong")) == ["“My cards” shows “Cards” while signed out"]
  expect tab.texts(css(".finding .length")) == ["Replay 5 taps", "Replay 6 taps"]
  tab.click("Undo")
  expect tab.is_visible(css(".all-clear")) and tab.count(css(".anywhere")) == 0
}

test "a timeout from any screen that stacks exposes each screen, until it's switched off" {
  tab = open_page_with(idle_map())
  tab.click("Arrow Timeout")
  tab.click("Stack")
  expect problems_of(tab)
    == ["Back shows “Home” while signed out", "Back shows “Cards” while signed out"]
  expect tab.texts(css(".finding .length")) == ["Replay 4 taps", "Replay 5 taps"]
  tab.click("Edit")
  tab.click(any_screen_switch)
  expect stored_text(tab) == json.encode(idle_map(none, timing_out: :stack))
  expect problems_of(tab) == ["Back shows “Home” while signed out"]
}
