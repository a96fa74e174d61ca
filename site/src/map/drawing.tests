import test_tabs { BrowserTab, css }
import ../driving { open_page, problems_of }

with test_tabs

fn handle_of(name: Str) -> Text { css("[aria-label='Screen {name}'] + .handle") }

// Presses on a target, and moves the pointer without letting go.
fn pull(tab: BrowserTab, target: Str, across: F64, down: F64) {
  (box, frame) = (tab.bounding_box(target), tab.bounding_box(css("#map")))
  tab.hover(target)
  tab.pointer_down()
  (x, y) = (box.x + box.width / 2.0 - frame.x, box.y + box.height / 2.0 - frame.y)
  tab.point_at(css("#map"), x + across, y + down)
}

test "a card goes where it's dragged, to the nearest grid line" {
  tab = open_page()
  before = tab.bounding_box("Screen Card details")
  pull(tab, "Screen Card details", 30.0, 150.0)
  tab.pointer_up()
  after = tab.bounding_box("Screen Card details")
  expect (after.x - before.x - 30.0).abs() < 6.0 and (after.y - before.y - 150.0).abs() < 6.0
  expect tab.is_visible("3 problems")
  tab.press("ctrl+z")
  expect tab.bounding_box("Screen Card details") == before
}

test "a drag that's canceled changes nothing" {
  tab = open_page()
  before = tab.bounding_box("Screen Home")
  pull(tab, handle_of("Card details"), 0.0, 150.0)
  expect tab.count(css(".loose .line")) == 1
  tab.press("escape")
  tab.pointer_up()
  tab.finger_down("Screen Home", 40.0, 40.0)
  tab.finger_move(css("#map"), 100.0, 700.0)
  tab.cancel_touch()
  expect tab.count(css(".loose .line")) == 0 and tab.bounding_box("Screen Home") == before
  expect tab.is_disabled("Undo")
}

test "an arrow is drawn from a handle to a card, and is checked at once" {
  tab = open_page()
  tab.drag(handle_of("Passcode"), "Screen Payments")
  expect tab.is_focused("What the customer taps")
  expect problems_of(tab).has("“Untitled tap” shows “Payments” while signed out")
}

test "an arrow that's dropped on bare map makes a screen, in one step" {
  tab = open_page()
  pull(tab, handle_of("Card details"), -50.0, 140.0)
  tab.pointer_up()
  expect tab.is_focused("Name")
  expect tab.is_visible("Screen Untitled screen") and tab.is_visible("Arrow Next")
  tab.click("Undo")
  expect tab.count(css(".screen-card")) == 11 and tab.is_disabled("Undo")
}

test "the keys pick, move and delete a card, but leave a field its own Delete" {
  tab = open_page()
  before = tab.bounding_box("Screen Amount")
  tab.press_in("Screen Amount", "right")
  expect tab.bounding_box("Screen Amount").x > before.x
  tab.press("enter")
  tab.press_in("Name", "delete")
  expect tab.count(css(".screen-card")) == 11
  tab.press_in(css(".face[aria-pressed=true]"), "delete")
  expect tab.count(css(".screen-card")) == 10
}

test "the map pans and zooms, and Show all puts it back" {
  tab = open_page()
  before = tab.bounding_box("Screen Home")
  tab.point_at(css("#map"), 60.0, 700.0)
  tab.pointer_down()
  tab.point_at(css("#map"), 160.0, 700.0)
  tab.pointer_up()
  expect (tab.bounding_box("Screen Home").x - before.x).round() == 100.0
  tab.click("Zoom in")
  expect (tab.bounding_box("Screen Home").width - 2.0 * before.width).abs() < 1.0
  tab.click("Show all")
  expect tab.bounding_box("Screen Home") == before
}
