import json
import test_tabs { BrowserTab, css, open_tab }
import ../driving { open_page }
import ../rules/fixtures { bank }

with test_tabs

// A tab misses another's save while it's frozen, or in the back/forward cache.
fn save_unheard(tab: BrowserTab) {
  tab.store(:unsent, "flow", json.encode(bank()), is_heard: false)
}

// A test can't kill its browser, so this gives another one all that's sure to outlast that.
test "the latest edit outlasts a browser that's killed" {
  tab = open_page()
  tab.click("Add screen")
  restarted = open_tab("/", browser: "restarted")
  restarted.store(:unsent, "flow", tab.stored(:unsent, "flow"))
  restarted.reload()
  expect restarted.count(css(".screen-card")) == 12
}

test "a map that an earlier version of the page kept is carried on" {
  tab = open_page()
  tab.store(:local, "flow", json.encode(bank()))
  tab.reload()
  expect tab.count(css(".screen-card")) == 4
  tab.click("Add screen")
  tab.reload()
  expect tab.texts(css(".map-name")) == ["Bank"] and tab.count(css(".screen-card")) == 5
}

test "a tab that missed another's save doesn't erase it" {
  tab = open_page()
  save_unheard(tab)
  tab.click("Add screen")
  tab.reload()
  expect tab.texts(css(".map-name")) == ["Bank"]
}
