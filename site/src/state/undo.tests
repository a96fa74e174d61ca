// Undo and Redo, which workspace.stet keeps.
import test_tabs { css }
import ../driving { open_page, problems_of, stack_of, stored_text }

with test_tabs

test "clearing the history at sign-out mends that problem, and Undo brings it back" {
  tab = open_page()
  tab.click("Arrow Yes, leave")
  expect tab.is_checked("Replace") and tab.value("Session") == "sign_out"
  tab.click("Clear history")
  expect problems_of(tab) == [
    "Back reopens “Confirm transfer” after completion",
    "A notification shows “Income” while signed out",
  ]
  tab.click("Undo")
  expect problems_of(tab).size == 3
  tab.click("Redo")
  expect problems_of(tab).size == 2 and tab.texts(css("[role=tab] .badge")) == ["2"]
}

test "a new name shows everywhere, and is one step to undo" {
  tab = open_page()
  tab.click("Screen Home")
  tab.type("Name", "Головна")
  expect stack_of(tab).last() == "Головна" and tab.is_visible("Screen Головна")
  tab.click("Undo")
  expect tab.value("Name") == "Home" and tab.is_disabled("Undo")
}

test "Undo takes back a second renaming, and not the first with it" {
  tab = open_page()
  tab.click("Screen Home")
  tab.type("Name", "Main")
  tab.click("Done editing")
  tab.click("Screen Main")
  tab.type("Name", "Oops")
  tab.click("Undo")
  expect tab.value("Name") == "Main"
}

test "each visit to a field or a card is one step to undo" {
  set_time_limit(120s)
  tab = open_page()
  for (opener, target, pressed) in [
    ("Edit", "Map name", "a"),
    ("Arrow Salary", "What the customer taps", "a"),
    ("Screen Income", "Notification text", "a"),
    ("Screen Home", "Name", "a"),
    ("Screen Amount", "Screen Amount", "right"),
  ] {
    tab.click(opener)
    var after_visit = List<Text?>()
    for _ in 0..2 {
      tab.press_in(target, pressed)
      tab.press(pressed)
      tab.focus("Help")
      after_visit.push(stored_text(tab))
    }

    tab.click("Undo")
    expect after_visit[0] != after_visit[1] and stored_text(tab) == after_visit[0]
  }
}
