import test_tabs { BoundingBox, BrowserTab, css }
import ../driving { open_page_with }
import ../rules/fixtures { pay_map }

with test_tabs

test "a long Ukrainian name keeps clear of the ⊕" {
  tab = open_page_with(pay_map())
  tab.click("Screen Confirm")
  tab.type("Name", "Комуналка: підтвердження")
  expect not part(tab, ".name").overlaps(part(tab, ".handle"))
}

// A part of the card that's picked.
fn part(tab: BrowserTab, selector: Str) -> BoundingBox {
  tab.bounding_box(css(".screen-card:has([aria-pressed=true]) {selector}"))
}
