import test_tabs { css, open_tab }

with test_tabs

test "the map draws each screen, mark and arrow" {
  tab = open_tab("/")
  expect tab.count(css(".screen-card")) == 11
  expect tab.texts(css(".screen-card:not(:has(.private)) .name"))
    == ["Passcode", "SMS code", "Sign out?"]
  expect tab.texts(css(".screen-card:has(.once) .name")) == ["Confirm transfer"]
  expect tab.texts(css(".screen-card:has(.notified) .name")) == ["Income"]
  expect tab.texts(css(".arrow-label.move-dialog .words")) == ["Pay ₴2,400", "Sign out"]
  expect tab.texts(css(".arrow-label small"))
    == ["signs in", "starts anew", "completes", "signs out"]

  // "Sign in" runs from the bottom of Passcode to the top of Home.
  expect tab.attribute(css(".lines g:first-of-type .line"), "d") == "M280 69 Q280 105 280 141"
}
