import ./fixtures { bank, bill_map, chat_map, fee_map }
import ./flow { Flow }
import ./reach { reach_of }

fn kept(flow: Flow, screens: [Id], sight: Size) -> List<Id> {
  whole = Phone { stack: screens.map(screen => Entry { screen }), is_signed_in: true }
  trimmed(reach_of(flow, 12), whole, sight).stack.map(entry => entry.screen)
}

test "on a map with no Return or Unwind, just the top entries are kept" {
  expect kept(bank(), [2, 3, 4, 3, 4], 2) == [3, 4]
  expect kept(bank(), [2, 3], 5) == [2, 3]
}

test "an entry is kept once there are enough taps to come to the arrow that seeks it" {
  (home, amount, confirm) = (1, 2, 3)
  stack = [home, confirm, confirm, confirm, amount]
  expect kept(bill_map(), stack, 2) == [confirm, amount]
  expect kept(bill_map(), stack, 3) == [home, confirm, confirm, amount]
}

test "so are the entries that Back could then uncover" {
  (balance, help, topics, article, chat) = (3, 4, 5, 6, 7)
  stack = [balance, help, topics, article, chat]
  expect kept(chat_map(true), stack, 2) == [help, article, chat]
  expect kept(chat_map(true), stack, 3) == stack
}

test "a dialog's Return keeps no entry older than the one that opened it" {
  (home, confirm, fee) = (1, 2, 3)
  expect kept(fee_map(), [confirm, home, home, home, home, confirm, fee], 4)
    == [home, home, confirm, fee]
}

test "an arrow from any screen seeks its entry at once, wherever it's drawn" {
  (home, amount, confirm, pay) = (1, 2, 3, 7)
  var flow = bill_map()
  flow.change_arrow(pay, it => it.from_any_screen = :while_signed_in)
  expect kept(flow, [home, confirm, confirm, confirm, amount], 2) == [home, confirm, amount]
}

test "an arrow from any screen is a short way to one that seeks an entry" {
  (home, confirm, sent, next) = (1, 3, 4, 6)
  stack = [home, sent, sent, sent, sent]
  var flow = bill_map()
  expect kept(flow, stack, 3) == [sent, sent, sent]
  flow.change_arrow(next, it => it.from_any_screen = :while_signed_in)
  expect flow.arrows[next].to == confirm and kept(flow, stack, 3) == [home, sent, sent, sent]
}
