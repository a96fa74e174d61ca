import test_tabs { css, wait }
import ../driving { open_page, problems_of, store_map }
import ../rules/flow { Arrow }
import ../rules/naming { arrow_id, screen_id }
import ./large_maps { five_payments, large_bank, large_bank_with_returns }

with test_tabs

test "a large map is checked in stages, to the depth that was chosen" {
  set_time_limit(120s)
  tab = open_page()
  store_map(tab, large_bank())
  expect tab.has_text(css(".verdict"), "Still exploring")
  wait(20s)
  expect problems_of(tab) == ["Back reopens “Confirm 8” after completion"]
  expect tab.has_text(css(".verdict"), "Checked every sequence of up to 12 taps")

  // A new name needs no new search.
  tab.click("Screen Confirm 8")
  tab.type("Name", "Top-up")
  expect problems_of(tab) == ["Back reopens “Top-up” after completion"]
  expect not tab.has_text(css(".verdict"), "Still exploring")
}

test "a depth that's out of reach is never passed off as checked" {
  set_time_limit(120s)
  tab = open_page()
  tab.type("Depth", "24")
  store_map(tab, large_bank())
  wait(60s)
  expect problems_of(tab) == ["Back reopens “Confirm 8” after completion"]
  expect tab.has_text(css(".verdict"), "Checked only up to")
}

test "an edit in the middle of a search leaves none of the old map's problems" {
  set_time_limit(120s)
  tab = open_page()
  var flow = large_bank()
  store_map(tab, flow)
  expect tab.has_text(css(".verdict"), "Still exploring")

  // The payment is mended, and the sign-out is broken.
  flow.change_arrow(arrow_id(flow, "Pay 8"), it => it.move = :clear)
  flow.change_arrow(arrow_id(flow, "Out"), it => it.move = :stack)
  store_map(tab, flow)
  expect problems_of(tab) == ["Back shows “Home” while signed out"]
  wait(20s)
  expect problems_of(tab) == ["Back shows “Home” while signed out"]
  expect not tab.has_text(css(".verdict"), "Still exploring")
}

test "a check that stops short with no problem doesn't seem to be still running" {
  set_time_limit(120s)
  var flow = large_bank()
  flow.change_arrow(arrow_id(flow, "Pay 8"), it => it.move = :clear)
  tab = open_page()
  tab.type("Depth", "24")
  store_map(tab, flow)
  expect tab.texts(css(".verdict h2")) == ["No problems so far"]
  wait(60s)
  expect tab.texts(css(".verdict h2")) == ["Check stopped short"]
  expect tab.has_text(css(".verdict"), "Checked only up to")
    and not tab.is_visible(css(".all-clear"))
}

test "five payments that unwind to Home are checked to the full depth" {
  set_time_limit(120s)
  tab = open_page()
  store_map(tab, five_payments())
  wait(20s)
  expect tab.texts(css(".verdict p")) == ["Checked every sequence of up to 12 taps."]
  expect problems_of(tab) == List.filled_by(3, i => "Back reopens “Confirm {i}” after completion")
  for i in 0..3 {
    tab.click(css(".finding", showing: "“Confirm {i}”"))
    expect tab.texts(css("#steps .action")) == [
      "Tap the notification “Bill {i}”",
      "Tap “Choose”",
      "Tap “Next”",
      "Tap “Pay”",
      "Press Back",
    ]
  }
}

test "unwinding to screens that notifications pile up doesn't cost a large map its depth" {
  set_time_limit(120s)
  tab = open_page()
  store_map(tab, large_bank_with_returns())
  wait(20s)
  expect tab.texts(css(".verdict p")) == ["Checked every sequence of up to 12 taps."]

  // A payment that's begun again from its notification unwinds only to the newer menu.
  expect problems_of(tab) == [8, 0, 1, 2, 3].map(i => "Back reopens “Confirm {i}” after completion")
  expect tab.texts(css(".finding .length")) == [7, 11, 11, 11, 11].map(n => "Replay {n} taps")
}

test "a timeout that replaces any screen doesn't cost a large map its depth" {
  set_time_limit(120s)
  var flow = large_bank()
  flow.add_arrow(Arrow {
    from: screen_id(flow, "Home"),
    from_any_screen: :while_signed_in,
    to: screen_id(flow, "Login"),
    label: "Timeout",
    move: :replace,
    session: :sign_out,
  })

  tab = open_page()
  store_map(tab, flow)
  wait(20s)
  expect tab.texts(css(".verdict p")) == ["Checked every sequence of up to 12 taps."]
  expect problems_of(tab).has("Back shows “Home” while signed out")
}
