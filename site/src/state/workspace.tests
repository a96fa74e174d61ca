import test_tabs { css, open_tab }
import ../driving { open_page }

with test_tabs

// A test can't kill its browser, so this gives another one all that's sure to outlast that.
test "the latest edit outlasts a browser that's killed" {
  tab = open_page()
  tab.click("Add screen")
  restarted = open_tab("/", browser: "restarted")
  restarted.store(:unsent, "flow", tab.stored(:unsent, "flow"))
  restarted.reload()
  expect restarted.count(css(".screen-card")) == 12
}
