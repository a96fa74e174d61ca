import json
import test_tabs { BrowserTab, css }
import ../driving { open_page }
import ../rules/flow { Flow, Screen }

fn is_in_view(tab: BrowserTab, target: Str) -> Bool {
  (box, map) = (tab.bounding_box(target), tab.bounding_box(css("#map")))
  map.x <= box.x <= map.x + map.width - box.width
    and map.y <= box.y <= map.y + map.height - box.height
}

test "Show all shows both ends of a long journey on a small laptop" with test_tabs {
  var flow = Flow("Opening an account")
  for i in 0..16 { flow.add_screen(Screen { name: "Step {i}", x: i * 280 }) }
  tab = open_page()
  tab.resize(1100, 800)
  tab.store(:unsent, "flow", json.encode(flow))
  tab.click("Show all")
  expect is_in_view(tab, "Screen Step 0") and is_in_view(tab, "Screen Step 15")
  tab.click("Zoom out")
  expect is_in_view(tab, "Screen Step 0") and is_in_view(tab, "Screen Step 15")
}
