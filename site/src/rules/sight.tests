import ./fixtures { bank, bill_map, chat_map, fee_map }
import ./flow { Flow }
import ./naming { arrow_id, screen_id }
import ./reach { reach_of }

// What's left of a history, which is named from the bottom up, once it's trimmed to this sight.
fn kept(flow: Flow, history: [Str], sight: Size) -> List<Text> {
  stack = history.map(name => Entry { screen: screen_id(flow, name) })
  left = trimmed(reach_of(flow, 12), Phone { stack, is_signed_in: true }, sight)
  left.stack.map(entry => flow.screens[entry.screen].name)
}

test "on a map with no Return or Unwind, just the top entries are kept" {
  expect kept(bank(), ["Home", "Confirm", "Receipt", "Confirm", "Receipt"], 2)
    == ["Confirm", "Receipt"]
  expect kept(bank(), ["Home", "Confirm"], 5) == ["Home", "Confirm"]
}

test "an entry is kept once there are enough taps to come to the arrow that seeks it" {
  history = ["Home", "Confirm", "Confirm", "Confirm", "Amount"]
  expect kept(bill_map(), history, 2) == ["Confirm", "Amount"]
  expect kept(bill_map(), history, 3) == ["Home", "Confirm", "Confirm", "Amount"]
}

test "so are the entries that Back could then uncover" {
  history = ["Balance", "Help", "Topics", "Article", "Chat"]
  expect kept(chat_map(true), history, 2) == ["Help", "Article", "Chat"]
  expect kept(chat_map(true), history, 3) == ["Balance", "Help", "Topics", "Article", "Chat"]
}

test "a dialog's Return keeps no entry older than the one that opened it" {
  expect kept(fee_map(), ["Confirm", "Home", "Home", "Home", "Home", "Confirm", "Fee"], 4)
    == ["Home", "Home", "Confirm", "Fee"]
}

test "an arrow from any screen seeks its entry at once, wherever it's drawn" {
  var flow = bill_map()
  flow.change_arrow(arrow_id(flow, "Pay"), it => it.from_any_screen = :while_signed_in)
  expect kept(flow, ["Home", "Confirm", "Confirm", "Confirm", "Amount"], 2)
    == ["Home", "Confirm", "Amount"]
}

test "an arrow from any screen is a short way to one that seeks an entry" {
  history = ["Home", "Sent", "Sent", "Sent", "Sent"]
  var flow = bill_map()
  next = arrow_id(flow, "Next")
  expect kept(flow, history, 3) == ["Sent", "Sent", "Sent"]
  flow.change_arrow(next, it => it.from_any_screen = :while_signed_in)
  expect flow.arrows[next].to == screen_id(flow, "Confirm")
  expect kept(flow, history, 3) == ["Home", "Sent", "Sent", "Sent"]
}
