// Deleting what is picked.
import json
import test_tabs { css }
import ../driving { open_page, open_page_with, store_map, stored_text }
import ../rules/fixtures { bill_map }
import ../rules/flow { Arrow }
import ../rules/naming { screen_id }

with test_tabs

test "deleting a screen in the middle of a replay cuts it short" {
  tab = open_page()
  tab.click("Previous tap")
  tab.click("Screen Amount")
  tab.click("Delete")
  expect tab.count(css(".arrow .words")) == 10
  expect tab.is_visible("Tap 2 of 2") and tab.is_visible(css(".cut-short"))
  tab.click("Undo")
  expect tab.is_visible("Tap 6 of 7")
}

test "deleting the screen that an arrow unwinds to makes it a Stack, and one Undo mends it" {
  tab = open_page_with(bill_map())
  tab.click("Screen Home")
  tab.click("Delete")
  expect tab.is_visible("1 arrow changed from Unwind to Stack. Undo brings it back.")
  expect tab.texts(css(".arrow-label")) == ["Next starts anew", "Pay completes"]
  expect tab.count(css(".arrow.move-stack")) == 2
  tab.click("Undo")
  expect stored_text(tab) == json.encode(bill_map())
}

test "an Unwind that's deleted with its screen isn't counted as changed" {
  var flow = bill_map()
  home = screen_id(flow, "Home")
  (amount, sent) = (screen_id(flow, "Amount"), screen_id(flow, "Sent"))
  for (from, to) in [(home, sent), (sent, home), (sent, amount)] {
    flow.add_arrow(Arrow { from, to, label: "", move: :unwind, unwinds_to: home })
  }

  tab = open_page_with(flow)
  tab.click("Screen Home")
  tab.click("Delete")
  expect tab.is_visible("2 arrows changed from Unwind to Stack. Undo brings them back.")
}

test "no change is announced if no arrow unwound to the screen, or another tab's map stops it" {
  tab = open_page_with(bill_map())
  tab.click("Screen Amount")
  tab.click("Delete")
  tab.click("Screen Home")
  store_map(tab, bill_map(), is_heard: false)
  tab.click("Delete")
  expect tab.has_text(css(".toasts"), "that wasn't done")
  expect not tab.has_text(css(".toasts"), "from Unwind to Stack")
}
