import test_tabs { css, wait }
import ../driving { open_page, open_page_with, problems_of, stack_of }
import ../rules/fixtures { bill_map, bill_with_reminder, chat_map, pay_map, shortcut_map, wait_map }
import ../rules/flow { Flow, Launch, Notification, Screen }

with test_tabs

test "the sample's three problems are listed, with the sign-out's knock-ons folded under it" {
  tab = open_page()
  expect tab.texts(css(".verdict h2")) == ["3 problems"]
  expect tab.texts(css(".problem > .finding strong")) == [
    "Back reopens “Confirm transfer” after completion",
    "A notification shows “Income” while signed out",
    "Back shows “Profile” while signed out",
  ]
  expect tab.texts(css(".problem > .finding .length"))
    == ["Replay 7 taps", "Replay 1 tap", "Replay 6 taps"]
  expect tab.texts(css(".problem summary")) == ["It leads to 6 more"]
}

test "each knock-on shows once its problem is unfolded, and can be replayed" {
  tab = open_page()
  tab.type("Depth", "8")
  tab.click(css(".problem summary"))
  expect tab.texts(css(".problem details .finding strong")) == [
    "Back shows “Home” while signed out",
    "“Send money” shows “Amount” while signed out",
    "“All payments” shows “Payments” while signed out",
    "“My card” shows “Card details” while signed out",
  ]
  tab.click(css(".finding", showing: "“Payments”"))
  wait(9s)
  expect stack_of(tab) == ["Payments private", "Home private"]
}

test "a shallow check finds less, and says what it never reached" {
  tab = open_page()
  tab.type("Depth", "5")
  expect tab.texts(css(".verdict h2")) == ["1 problem"]
  expect tab.texts(css(".gaps li")) == [
    "“Money sent” was never reached.",
    "Back was never tried after “Enter code” on “SMS code”.",
    "Back was never tried after “Yes, leave” on “Sign out?”.",
  ]
  tab.type("Depth", "1")
  expect tab.texts(css(".verdict p")) == ["Checked every sequence of up to 1 tap."]
}

test "an app that can't be opened at all has no problem, but only blind spots" {
  var flow = Flow("No way in")
  notification = Notification { text: "Salary", needs_sign_in: true }
  flow.add_screen(Screen { name: "Income", is_private: true, notification })
  flow.set_launch(Launch {})
  tab = open_page_with(flow)
  expect tab.texts("Phone notifications") == ["0"]
  expect tab.is_disabled(css(".handset .tap", showing: "Open the app")) and tab.is_disabled("Back")
  expect problems_of(tab) == [] and not tab.is_visible(css(".all-clear"))
  expect tab.texts(css(".gaps li")) == [
    "The app has no screen to open at.",
    "No arrow signs out, so going back after a sign-out is never tried.",
    "“Income” was never reached.",
  ]
}

test "a map whose stack can't grow forever is checked at every length" {
  tab = open_page()
  tab.click("Screen Income")
  tab.click("Opened by a notification")
  tab.click("Arrow Sign in")
  tab.click("Delete")
  expect tab.texts(css(".verdict p")) == ["Checked every sequence of taps, of any length."]
  expect tab.count(css(".gaps li")) == 10
}

test "the shield waits until Back has been tried after a payment" {
  is_sound = each(false, true)
  tab = open_page_with(pay_map(paying: if is_sound { :replace } else { :stack }))
  tab.type("Depth", "3")
  expect problems_of(tab) == [] and not tab.is_visible(css(".all-clear"))
  expect tab.texts(css(".gaps li")) == ["Back was never tried after “Pay” on “Confirm”."]

  tab.type("Depth", "4")
  expect tab.is_visible(css(".all-clear")) == is_sound and not tab.is_visible(css(".gaps"))
  if is_sound { return }
  expect problems_of(tab) == ["Back reopens “Confirm” after completion"]
  expect tab.texts(css("#steps .action"))
    == ["Open the app", "Tap “Send”", "Tap “Pay”", "Press Back"]
}

test "the shield waits until Back has been tried after a sign-out" {
  tab = open_page_with(wait_map())
  tab.type("Depth", "2")
  expect problems_of(tab) == [] and not tab.is_visible(css(".all-clear"))
  expect tab.texts(css(".gaps li")) == ["Back was never tried after “Wait” on “Home”."]

  tab.type("Depth", "3")
  expect problems_of(tab) == ["Back shows “Home” while signed out"]
  expect tab.texts(css("#steps .action")) == ["Open the app", "Tap “Wait”", "Press Back"]
}

test "a reopened payment is counted, though its taps pass a private screen" {
  tab = open_page_with(shortcut_map())
  expect tab.texts(css(".verdict h2")) == ["2 problems"]
  expect problems_of(tab)
    == ["Back reopens “Confirm” after completion", "A notification shows “Amount” while signed out"]
  expect tab.texts(css(".problem > .finding .length")) == ["Replay 4 taps", "Replay 1 tap"]
  expect tab.texts(css("#steps .action"))
    == ["Tap the notification “Send again”", "Tap “Next”", "Tap “Pay”", "Press Back"]
}

test "a private screen is found under a Return, whichever way to it was drawn first" {
  tab = open_page_with(chat_map(is_balance_first: each(false, true)))
  tab.type("Depth", "7")
  expect problems_of(tab) == [] and not tab.is_visible(css(".all-clear"))
  expect tab.texts(css(".gaps li")) == ["Back was never tried after “End” on “Chat”."]

  tab.type("Depth", "8")
  expect problems_of(tab) == ["Back shows “Balance” while signed out"]
  tab.click(css(".finding"))
  expect tab.texts(css("#steps .action")) == [
    "Open the app", "Tap “Balance”", "Tap “Help”", "Tap “Topics”", "Tap “Article”", "Tap “Chat”",
    "Tap “End”", "Press Back",
  ]
}

test "a payment that unwinds gets the shield, once Back has been tried after it" {
  tab = open_page_with(bill_map())
  tab.type("Depth", "4")
  expect problems_of(tab) == [] and not tab.is_visible(css(".all-clear"))
  expect tab.texts(css(".gaps li")) == ["Back was never tried after “Pay” on “Confirm”."]
  for depth in ["5", "12"] {
    tab.type("Depth", depth)
    expect tab.is_visible(css(".all-clear"))
  }
}

test "a notification that skips Home leaves an Unwind nothing to remove" {
  tab = open_page_with(bill_with_reminder())
  expect problems_of(tab) == ["Back reopens “Confirm” after completion"]
  expect tab.texts(css("#steps .action"))
    == ["Tap the notification “Bill due”", "Tap “Next”", "Tap “Pay”", "Press Back"]
}
