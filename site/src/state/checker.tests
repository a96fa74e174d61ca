import json
import test_tabs { css, wait }
import ../driving { open_page, problems_of }
import ../rules/fixtures { large_bank }

with test_tabs

test "a large map is checked in stages, to the depth that was chosen" {
  set_time_limit(120s)
  tab = open_page()
  tab.store(:local, "flow", json.encode(large_bank()))
  expect tab.has_text(css(".verdict"), "Still exploring")
  wait(20s)
  expect problems_of(tab) == ["Back reopens “Confirm 8” after completion"]
  expect tab.has_text(css(".verdict"), "Checked every sequence of up to 12 taps")

  // A new name needs no new search.
  tab.click("Screen Confirm 8")
  tab.type("Name", "Top-up")
  expect problems_of(tab) == ["Back reopens “Top-up” after completion"]
  expect not tab.has_text(css(".verdict"), "Still exploring")
}

test "a depth that's out of reach is never passed off as checked" {
  set_time_limit(120s)
  tab = open_page()
  tab.type("Depth", "24")
  tab.store(:local, "flow", json.encode(large_bank()))
  wait(60s)
  expect problems_of(tab) == ["Back reopens “Confirm 8” after completion"]
  expect tab.has_text(css(".verdict"), "Checked only up to")
}
