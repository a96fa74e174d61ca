import test_tabs { css, wait }
import ../driving { open_page, stack_of }

with test_tabs

test "the sample's three problems are listed, with the sign-out's knock-ons folded under it" {
  tab = open_page()
  expect tab.texts(css(".verdict h2")) == ["3 problems"]
  expect tab.texts(css(".problem > .finding strong")) == [
    "Back reopens “Confirm transfer” after completion",
    "A notification shows “Income” while signed out",
    "Back shows “Profile” while signed out",
  ]
  expect tab.texts(css(".problem > .finding .length"))
    == ["Replay 7 taps", "Replay 1 tap", "Replay 6 taps"]
  expect tab.texts(css(".problem summary")) == ["It leads to 6 more"]
}

test "each knock-on shows once its problem is unfolded, and can be replayed" {
  tab = open_page()
  tab.type("Depth", "8")
  tab.click(css(".problem summary"))
  expect tab.texts(css(".problem details .finding strong")) == [
    "Back shows “Home” while signed out",
    "“Send money” shows “Amount” while signed out",
    "“All payments” shows “Payments” while signed out",
    "“My card” shows “Card details” while signed out",
  ]
  tab.click(css(".finding", showing: "“Payments”"))
  wait(9s)
  expect stack_of(tab) == ["Payments private", "Home private"]
}

test "a shallow check finds less, and says what it never reached" {
  tab = open_page()
  tab.type("Depth", "5")
  expect tab.texts(css(".verdict h2")) == ["1 problem"]
  expect tab.texts(css(".gaps li")) == ["“Money sent” was never reached."]
  tab.type("Depth", "1")
  expect tab.texts(css(".verdict p")) == ["Checked every sequence of up to 1 tap."]
}
