import test_tabs { css }
import ../driving { open_page, open_page_with, tap_through }
import ../rules/fixtures { bill_map, idle_map, quick_map }
import ../rules/flow { Arrow }
import ../rules/naming { arrow_id, screen_id }

with test_tabs

test "the map draws each screen, mark and arrow" {
  tab = open_page()
  expect tab.count(css(".screen-card")) == 11
  expect tab.texts(css(".screen-card:not(:has(.private)) .name"))
    == ["Passcode", "SMS code", "Sign out?"]
  expect tab.texts(css(".screen-card:has(.once) .name")) == ["Confirm transfer"]
  expect tab.texts(css(".screen-card:has(.notified) .name")) == ["Income"]
  expect tab.texts(css(".arrow.move-dialog .words")) == ["Pay ₴2,400", "Sign out"]
  expect tab.texts(css(".arrow-label small"))
    == ["signs in", "starts anew", "completes", "signs out"]

  // "Sign in" runs from the bottom of Passcode to the top of Home.
  expect tab.attribute(css(".arrow:first-of-type .line"), "d") == "M280 69 Q280 105 280 141"
}

test "the map numbers the replay's taps, and draws its Back" {
  tab = open_page()
  expect tab.texts(css(".screen-card:has(.alarm) .name"))
    == ["Confirm transfer", "Income", "Profile"]
  expect tab.texts(css(".screen-card:has(.step-number)")) == ["Passcode Start 1"]
  expect tab.texts(css(".walked .words"))
    == ["Sign in", "Send money", "Continue", "Pay ₴2,400", "Enter code"]
  expect tab.texts(css(".arrow .step-number")) == ["2", "3", "4", "5", "6", "7"]
  expect tab.texts(css(".showing.at-fault .name")) == ["Confirm transfer"]

  // It runs from the left of Money sent, at (560, 420), to the right of Confirm transfer.
  expect tab.attribute(css(".back.at-fault .line"), "d") == "M499 466 Q420 525 341 584"
  tab.click("Previous tap")
  expect tab.count(css(".back .line")) == 0 and tab.texts(css(".showing .name")) == ["Money sent"]
}

test "an Unwind's label shows a long name whole, clear of its own head and the next label" {
  var flow = bill_map()
  (sent, confirm) = (screen_id(flow, "Sent"), screen_id(flow, "Confirm"))
  flow.change_screen(screen_id(flow, "Home"), it => it.name = "Комуналка: підтвердження")
  flow.add_arrow(Arrow { from: sent, to: confirm, label: "Repeat", move: :return_to })
  if each(false, true) { flow.change_screen(sent, it => (it.x, it.y) = (280, 420)) }
  tab = open_page_with(flow)
  expect tab.texts(css(".unwinding")) == ["unwinds to Комуналка: підтвердження"]
  expect not tab.overflows_horizontally(css(".unwinding"))
  for other in [".move-unwind .head", ".move-return_to .arrow-label"] {
    expect not tab.bounding_box("Arrow Pay").overlaps(tab.bounding_box(css(other)))
  }
}

test "a tap from any screen is numbered on its arrow, and on the screen where it was made" {
  tab = open_page_with(idle_map())
  expect tab.texts(css(".screen-card:has(.step-number)")) == ["PIN Start 1", "Cards 4"]
  expect tab.texts(css(".arrow:has(.anywhere) .step-number")) == ["4"]
  for _ in 0..2 { tab.click("Previous tap") }
  expect tab.texts(css(".screen-card:has(.step-number)")) == ["PIN Start 1"]
}

test "a screen shows the way in, and the latest tap there of each arrow from any screen" {
  var flow = quick_map()
  flow.change_arrow(arrow_id(flow, "My cards"), it => it.from_any_screen = :while_signed_in)
  tab = open_page_with(flow)
  tab.click("Start over")
  tap_through(tab, ["Open the app", "Top up", "Top up", "My cards", "Top up", "Top up"])
  expect tab.texts(css(".screen-card:has(.step-number) .name")) == ["Home", "Cards", "Confirm"]
  expect tab.texts(css(".step-numbers:has(.step-number)")) == ["1 2", "5", "4 6"]
  numbers = ".screen-card:has(.first-screen) .step-number"
  expect not tab.bounding_box(css("{numbers}:first-child"))
    .overlaps(tab.bounding_box(css("{numbers}:last-child")))
}
