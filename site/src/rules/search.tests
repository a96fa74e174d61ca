import ./checking { searched }
import ./fixtures { bank, notifying }
import ./flow { Notification }
import ./naming { screen_id, taps_named }
import ./routes { routes_to_faults }

test "a fault is found at exactly the depth that it needs" {
  flow = bank()
  (home, confirm) = (screen_id(flow, "Home"), screen_id(flow, "Confirm"))
  expect routes_to_faults(searched(flow, 3)).is_empty()
  expect routes_to_faults(searched(flow, 4)).keys() == [:exposed(home)]
  found = routes_to_faults(searched(flow, 5))
  expect found.get(:exposed(home))
    == taps_named(flow, ["Open the app", "Sign in", "Sign out", "Back"])
  expect found.get(:reused(confirm))
    == taps_named(flow, ["Open the app", "Sign in", "Send", "Pay", "Back"])
}

test "a notification can be the shortest way in" {
  flow = notifying(bank(), "Home", Notification { text: "Hi" })
  home = screen_id(flow, "Home")
  expect routes_to_faults(searched(flow, 6)).get(:exposed(home)) == [:notification(home)]
}

test "a mended bank runs out of states, with no fault among them" {
  search = searched(bank(paying: :clear, signing_out: :clear), 12)
  expect search.is_exhausted() and routes_to_faults(search).is_empty()
}

test "a bank whose receipts pile up never runs out of states" {
  search = searched(bank(paying: :replace, signing_out: :clear), 12)
  expect not search.is_exhausted() and routes_to_faults(search).is_empty()
}

test "an empty map has only the closed app" {
  search = searched(Flow("Empty"), 3)
  expect search.visits.size == 1 and search.is_exhausted()
}
