import ./checking { searched }
import ./fixtures { bank, notifying }
import ./flow { Notification }
import ./naming { screen_id, taps_named }

test "a fault is found at exactly the depth that it needs" {
  flow = bank()
  (home, confirm) = (screen_id(flow, "Home"), screen_id(flow, "Confirm"))
  expect searched(flow, 3).faults().is_empty()
  expect searched(flow, 4).faults().keys() == [:exposed(home)]
  found = searched(flow, 5).faults()
  expect found.get(:exposed(home))
    == taps_named(flow, ["Open the app", "Sign in", "Sign out", "Back"])
  expect found.get(:reused(confirm))
    == taps_named(flow, ["Open the app", "Sign in", "Send", "Pay", "Back"])
}

test "a notification can be the shortest way in" {
  flow = notifying(bank(), "Home", Notification { text: "Hi" })
  home = screen_id(flow, "Home")
  expect searched(flow, 6).faults().get(:exposed(home)) == [:notification(home)]
}

test "a mended bank runs out of states, with no fault among them" {
  search = searched(bank(paying: :clear, signing_out: :clear), 12)
  expect search.is_exhausted() and search.faults().is_empty()
}

test "a bank whose receipts pile up never runs out of states" {
  search = searched(bank(paying: :replace, signing_out: :clear), 12)
  expect not search.is_exhausted() and search.faults().is_empty()
}

test "an empty map has only the closed app" {
  search = searched(Flow("Empty"), 3)
  expect search.visits.size == 1 and search.is_exhausted()
}
