import test_tabs { css, wait }
import ../driving {
  alarms, any_screen_switch, open_page, open_page_with, problems_of, stack_of, start_from,
  tap_through,
}
import ../rules/fixtures { bill_with_reminder, code_map, idle_map, pay_map, quick_map, repeat_map }
import ../rules/flow { Flow, Notification, Screen }

with test_tabs

test "the three suggested repairs clear the sample" {
  tab = open_page()
  tab.click("Make “Enter code” on “SMS code” clear the history")
  wait(8s)
  expect tab.is_visible("Tap 7 of 7") and alarms(tab) == []
  expect tab.texts(css("#steps small")).last() == "App closed"
  tab.click(css(".finding", showing: "“Income”"))
  tab.click("Make the notification need a sign-in")
  expect problems_of(tab) == ["Back shows “Profile” while signed out"]
  tab.click(css(".finding", showing: "“Profile”"))
  tab.click("Make “Yes, leave” on “Sign out?” clear the history")
  expect tab.texts(css(".all-clear h2")) == ["No problems found"]

  // A check that's too shallow to reach every screen doesn't earn the green shield.
  tab.type("Depth", "3")
  expect tab.is_visible("No problems found") and not tab.is_visible(css(".all-clear"))
}

test "each of the purchase's two problems has one repair, and together they earn the shield" {
  tab = open_page()
  start_from(tab, "Approving a purchase")
  expect tab.texts(css(".repair")) == ["Withdraw the notification once completed"]
  tab.click(css(".repair"))
  expect problems_of(tab) == ["Back shows “Home” while signed out"]
  expect tab.texts(css(".problem > .finding .length")) == ["Replay 3 taps"]
  tab.click(css(".problem > .finding"))
  expect tab.texts(css(".repair")) == ["Make “Wait 5 minutes” on “Home” clear the history"]
  tab.click(css(".repair"))
  expect tab.is_visible(css(".all-clear"))
}

test "the steps that are copied are those of the chosen problem" {
  tab = open_page()
  tab.click(css(".finding", showing: "“Income”"))
  tab.click("Copy the steps")
  expect tab.copied() == """
    Everyday banking: A notification shows “Income” while signed out

    1. Tap the notification “+₴18,500 salary received”
    """
}

test "a blank name reads as untitled in the copied steps, and in the download" {
  var flow = Flow("  ")
  flow.add_screen(Screen { name: "Start" })
  notification = Notification { text: "" }
  flow.add_screen(Screen { name: "  ", x: 280, is_private: true, notification })
  tab = open_page_with(flow)
  tab.click("Copy the steps")
  expect tab.copied() == """
    Untitled map: A notification shows “Untitled screen” while signed out

    1. Tap the notification “Untitled screen”
    """
  tab.click("Download")
  expect tab.downloads().map(file => file.name) == ["Untitled map.json"]
}

test "a repair names its arrow, and the screen that the arrow leaves" {
  tab = open_page_with(pay_map())
  tab.type("Depth", "4")
  expect tab.texts(css(".repair"))
    == ["Make “Pay” on “Confirm” unwind to “Home”", "Make “Pay” on “Confirm” clear the history"]
  tab.click(css(".repair", showing: "clear the history"))
  tab.type("Depth", "12")
  tab.click("Arrow Send")
  tab.type("Effect on “Confirm”", "No change")
  expect problems_of(tab) == ["“Send” reopens “Confirm” after completion"]
  tab.click(css(".finding"))
  expect tab.texts(css(".repair")) == ["If it's a new one, have “Send” on “Home” start it anew"]
}

test "the first repair unwinds the sample's transfer, so that Back from the receipt goes Home" {
  tab = open_page()
  expect tab.texts(css(".repair")) == [
    "Make “Enter code” on “SMS code” unwind to “Home”",
    "Make “Enter code” on “SMS code” clear the history",
  ]
  tab.click(css(".repair:first-child"))
  wait(6.2s)
  expect tab.is_visible("Tap 6 of 7") and stack_of(tab) == ["Money sent", "Home"]
  wait(1s)
  expect tab.is_visible("Tap 7 of 7") and stack_of(tab) == ["Home"]
  expect tab.texts(css(".problem > .finding .length")) == ["Replay 1 tap", "Replay 6 taps"]
  tab.click("Undo")
  expect problems_of(tab).size == 3
}

test "an Unwind that a notification slips past can be sent to where the payment began" {
  tab = open_page_with(bill_with_reminder())
  expect tab.texts(css(".repair")).first() == "Make “Pay” on “Confirm” unwind to “Amount”"
  tab.click(css(".repair:first-child"))
  expect tab.texts(css(".unwinding")) == ["unwinds to Amount"]
  wait(4.2s)
  expect stack_of(tab) == ["Amount"] and alarms(tab) == []
}

test "a repair and a blind spot name a timeout on any screen, and the repair leaves it so" {
  tab = open_page_with(idle_map())
  expect tab.texts(css(".repair")) == ["Make “Timeout” on any screen clear the history"]
  tab.click(css(".repair"))
  expect tab.is_visible(css(".all-clear"))
  tab.type("Depth", "3")
  expect tab.texts(css(".gaps li")) == ["Back was never tried after “Timeout” on any screen."]
  tab.click("Arrow Timeout")
  expect tab.is_checked(any_screen_switch) and tab.is_checked("Clear history")
}

test "a payment that's begun from any screen unwinds to where it was tapped, not where it's drawn" {
  tab = open_page_with(quick_map())
  expect problems_of(tab) == ["Back reopens “Confirm” after completion"]
  expect tab.texts(css("#steps .action"))
    == ["Open the app", "Tap “Top up”", "Tap “Pay”", "Press Back"]
  expect tab.texts(css(".repair")).first() == "Make “Pay” on “Confirm” unwind to “Home”"
}

test "either repair of paying twice earns the shield, and a new payment raises no alarm" {
  repairs: List<Text> = [
    "Make “Enter code” on “Code” unwind to “Home”",
    "Make “Enter code” on “Code” clear the history",
  ]
  chosen = each(0, 1)
  tab = open_page_with(code_map())
  expect tab.texts(css(".repair")) == repairs
  tab.click(repairs[chosen])
  expect tab.is_visible(css(".all-clear"))
  if chosen == 1 { return }

  tab.click("Start over")
  tap_through(tab, ["Open the app", "Send", "Pay", "Enter code"])
  tap_through(tab, ["Back", "Send", "Pay", "Enter code"])
  expect tab.is_visible("Tap 8 of 8") and tab.count(css(".stage .at-fault")) == 0
}

test "an arrow that reopens a payment whatever the history has one repair, which earns the shield" {
  tab = open_page_with(repeat_map())
  expect tab.texts(css(".repair"))
    == ["If it's a new one, have “Repeat last” on “Home” start it anew"]
  tab.click(css(".repair"))
  expect tab.is_visible(css(".all-clear"))
}
