import test_tabs { BrowserTab, css }
import ../driving { is_inside, open_page, store_map }
import ../rules/flow { Coordinate, Flow, Screen }

fn is_in_view(tab: BrowserTab, target: Str) -> Bool {
  is_inside(tab.bounding_box(target), tab.bounding_box(css("#map")))
}

test "Show all shows both ends of a long journey on a small laptop" with test_tabs {
  var flow = Flow("Opening an account")
  for i in 0..16 { flow.add_screen(Screen { name: "Step {i}", x: i * 280 }) }
  tab = open_page()
  tab.resize(1100, 800)
  store_map(tab, flow)
  tab.click("Show all")
  expect is_in_view(tab, "Screen Step 0") and is_in_view(tab, "Screen Step 15")
  tab.click("Zoom out")
  expect is_in_view(tab, "Screen Step 0") and is_in_view(tab, "Screen Step 15")
}

type Side = Int where 1 <= it <= 8_000

test "every card is fitted in the frame" (
  spots: List<(Coordinate, Coordinate)>,
  size: (Side, Side),
) {
  cards = spots.map(((x, y)) => Point { x: F64(x), y: F64(y) })
  place = fitted(cards, Point { x: F64(size.0), y: F64(size.1) })
  (left, top) = place.point_under(0.0, 0.0)
  (right, bottom) = place.point_under(F64(size.0), F64(size.1))
  for card in cards {
    expect left <= card.x - card_width / 2.0 and card.x + card_width / 2.0 <= right
    expect top <= card.y - card_height / 2.0 and card.y + card_height / 2.0 <= bottom
  }
}

test "the keys can look round a map that's zoomed in" with test_tabs {
  tab = open_page()
  tab.press_in("Zoom in", "enter")
  zoomed = tab.bounding_box("Screen Home")
  expect not is_in_view(tab, "Arrow Yes, leave")
  tab.press_in("Arrow Sign out", "tab")
  expect tab.is_focused("Arrow Yes, leave") and is_in_view(tab, "Arrow Yes, leave")

  before = tab.bounding_box("Screen Home")
  tab.press_in(css("#map"), "right")
  expect tab.bounding_box("Screen Home").x < before.x
  tab.press("0")
  expect tab.bounding_box("Screen Home").width.round() == (zoomed.width / 2.0).round()
}

test "whatever the keys reach, move or add is in view, at the zoom that was chosen" with test_tabs {
  set_time_limit(120s)
  tab = open_page()
  tab.press_in("Zoom in", "enter")
  width = tab.bounding_box("Screen Home").width.round()
  tab.focus("Show all")
  var reached = 0
  for _ in 0..25 {
    tab.press("tab")
    if not tab.is_visible(css("#map :focus")) { continue }
    expect is_in_view(tab, css(":focus"))
    reached += 1
  }

  expect reached == tab.count(css("#map button"))
  tab.focus("Screen Sign out?")
  for direction in ["left", "up", "right", "down"] {
    for _ in 0..4 { tab.press(direction) }
    expect is_in_view(tab, css(":focus"))
  }

  tab.press_in("Add screen", "enter")
  expect is_in_view(tab, "Screen Untitled screen")
  expect tab.bounding_box("Screen Home").width.round() == width
}

test "a map that nobody has moved stays fitted as it grows" with test_tabs {
  tab = open_page()
  for _ in 0..4 { tab.click("Add screen") }
  map = tab.bounding_box(css("#map"))
  expect tab.bounding_boxes(css(".screen-card")).all(card => card.overlaps(map))
}
