import test_tabs { css }
import ../driving { open_page }

with test_tabs

test "the sample's three problems are listed, with the sign-out's knock-ons folded under it" {
  tab = open_page()
  expect tab.texts(css(".verdict h2")) == ["3 problems"]
  expect tab.texts(css(".problem > .finding strong")) == [
    "Back reopens “Confirm transfer” after completion",
    "A notification shows “Income” while signed out",
    "Back shows “Profile” while signed out",
  ]
  expect tab.texts(css(".problem > .finding .length"))
    == ["Replay 7 taps", "Replay 1 tap", "Replay 6 taps"]
  expect tab.texts(css(".problem summary")) == ["It leads to 6 more"]
}

test "a shallow check finds less, and says what it never reached" {
  tab = open_page()
  tab.type("Depth", "5")
  expect tab.texts(css(".verdict h2")) == ["1 problem"]
  expect tab.texts(css(".gaps li")) == ["“Money sent” was never reached."]
  tab.type("Depth", "1")
  expect tab.texts(css(".verdict p")) == ["Checked every sequence of up to 1 tap."]
}
