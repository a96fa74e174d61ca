import test_tabs { css }
import ./driving { open_page }

with test_tabs

test "the help explains Back, and lists the keys" {
  tab = open_page()
  tab.click("Help")
  expect tab.has_text(css(".help"), "Back always removes exactly the top entry")
  expect tab.has_text(css(".help .shortcuts"), "Redo")
  tab.click("Close")
  expect not tab.is_visible(css(".help"))
}
