import test_tabs { BoundingBox, BrowserTab, css }
import ../driving { is_inside, open_page_with }
import ../rules/fixtures { pay_map }
import ../rules/flow { Launch }
import ../rules/naming { screen_id }

with test_tabs

test "a long Ukrainian name keeps clear of the ⊕" {
  tab = open_page_with(pay_map())
  tab.click("Screen Confirm")
  tab.type("Name", "Комуналка: підтвердження")
  expect not part(tab, ".name").overlaps(part(tab, ".handle"))
}

test "a name of any length shows whole on its card, with nothing over it" {
  set_time_limit(120s)
  var flow = pay_map()

  // So Confirm has a badge at each corner.
  flow.set_launch(Launch { screen: screen_id(flow, "Confirm") })
  tab = open_page_with(flow)
  tab.click("Screen Confirm")
  for words in ["Код ", "Комуналка: підтвердження ", "ЩЖШЮЩЖШЮЩ"] {
    for times in [1, 2, 3, 6] {
      tab.type("Name", words.repeat(times))
      (letters, name) = (part(tab, ".name span"), part(tab, ".name"))

      // A font's own box can be a pixel taller than its line.
      expect is_inside(letters, name, slack: 1.0)
        and is_inside(name, part(tab, ".face"), slack: 1.0)
      for other in [".handle", ".step-number", ".marks", ".alarm", ".sketch"] {
        expect not letters.overlaps(part(tab, other))
      }
    }
  }
}

// A part of the card that's picked.
fn part(tab: BrowserTab, selector: Str) -> BoundingBox {
  tab.bounding_box(css(".screen-card:has([aria-pressed=true]) {selector}"))
}
