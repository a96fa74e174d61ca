import test_tabs { css, wait }
import ../driving { alarms, open_page, open_page_with, problems_of }
import ../rules/fixtures { pay_map }

with test_tabs

test "the three suggested repairs clear the sample" {
  tab = open_page()
  tab.click("Make “Enter code” on “SMS code” clear the history")
  wait(8s)
  expect tab.is_visible("Tap 7 of 7") and alarms(tab) == []
  expect tab.texts(css("#steps small")).last() == "App closed"
  tab.click(css(".finding", showing: "“Income”"))
  tab.click("Make the notification need a sign-in")
  expect problems_of(tab) == ["Back shows “Profile” while signed out"]
  tab.click(css(".finding", showing: "“Profile”"))
  tab.click("Make “Yes, leave” on “Sign out?” clear the history")
  expect tab.texts(css(".all-clear h2")) == ["No problems found"]

  // A check that's too shallow to reach every screen doesn't earn the green shield.
  tab.type("Depth", "3")
  expect tab.is_visible("No problems found") and not tab.is_visible(css(".all-clear"))
}

test "the steps that are copied are those of the chosen problem" {
  tab = open_page()
  tab.click(css(".finding", showing: "“Income”"))
  tab.click("Copy the steps")
  expect tab.copied() == """
    Everyday banking: A notification shows “Income” while signed out

    1. Tap the notification “+₴18,500 salary received”
    """
}

test "a repair names its arrow, and the screen that the arrow leaves" {
  tab = open_page_with(pay_map())
  tab.type("Depth", "4")
  expect tab.texts(css(".repair")) == ["Make “Pay” on “Confirm” clear the history"]
  tab.click(css(".repair"))
  tab.type("Depth", "12")
  tab.click("Arrow Send")
  tab.type("Effect on “Confirm”", "No change")
  expect problems_of(tab) == ["“Send” reopens “Confirm” after completion"]
  tab.click(css(".finding"))
  expect tab.texts(css(".repair")) == ["If it's a new one, have “Send” on “Home” start it anew"]
}
