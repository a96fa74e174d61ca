import ./fixtures { bank, confirm, home, notifying, pay, send, sign_in, sign_out }
import ./flow { Notification }

fn searched(flow: Flow, depth: Int) -> Search {
  var search = Search(flow, depth)
  while search.depth < depth and not search.is_exhausted() { search.deepen() }
  search
}

test "a fault is found at exactly the depth that it needs" {
  expect searched(bank(), 3).faults().is_empty()
  expect searched(bank(), 4).faults().keys() == [:exposed(home)]
  found = searched(bank(), 5).faults()
  expect found.get(:exposed(home)) == [:open_app, sign_in, sign_out, :back]
  expect found.get(:reopened(confirm)) == [:open_app, sign_in, send, pay, :back]
}

test "a notification can be the shortest way in" {
  flow = notifying(bank(), home, Notification { text: "Hi" })
  expect searched(flow, 6).faults().get(:exposed(home)) == [:notification(home)]
}

test "a mended bank runs out of states, with no fault among them" {
  search = searched(bank(paying: :clear, signing_out: :clear), 12)
  expect search.is_exhausted() and search.faults().is_empty()
}

test "a bank whose receipts pile up never runs out of states" {
  search = searched(bank(paying: :replace, signing_out: :clear), 12)
  expect not search.is_exhausted() and search.faults().is_empty()
}

test "an empty map has only the closed app" {
  search = searched(Flow("Empty"), 3)
  expect search.visits.size == 1 and search.is_exhausted()
}
