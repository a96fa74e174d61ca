import ./fixtures {
  bank, code_map, confirm, home, idle_map, login, notifying, pay, pay_arrow, quick_map, receipt,
  send, send_again, sign_in, sign_out,
}
import ./flow { Arrow, Launch, Notification, Screen }

fn screens_after(flow: Flow, taps: [Tap]) -> List<Id>? {
  replay(flow, taps).map(phone => phone.stack.map(entry => entry.screen))
}

fn faults_after(flow: Flow, taps: [Tap]) -> List<Fault>? { replay(flow, taps)?.faults(flow) }

test "each kind of arrow leaves its own history" {
  taps: List<Tap> = [:open_app, sign_in, send, pay]
  expect screens_after(bank(paying: :stack), taps) == [home, confirm, receipt]
  expect screens_after(bank(paying: :dialog), taps) == [home, confirm, receipt]
  expect screens_after(bank(paying: :replace), taps) == [home, receipt]
  expect screens_after(bank(paying: :clear), taps) == [receipt]
}

test "Back from the last entry closes the app, and then there is no Back" {
  expect screens_after(bank(), [:open_app, :back]) == []
  expect replay(bank(), [:open_app, :back, :back]) is none
}

test "only the top screen's arrows can be tapped" {
  expect Phone(bank()).taps(bank()) == [:open_app]
  expect replay(bank(), [:open_app, sign_in])?.taps(bank()) == [:back, send, sign_out]
}

test "a private screen is a fault only while signed out" {
  expect faults_after(bank(), [:open_app, sign_in, sign_out]) == []
  expect faults_after(bank(), [:open_app, sign_in, sign_out, :back]) == [:exposed(home)]
  expect faults_after(bank(), [:open_app, sign_in, sign_out, sign_in, :back]) == []
}

test "a new payment is fine, but the old one is still spent beneath it" {
  again: List<Tap> = [:open_app, sign_in, send, pay, send_again]
  expect faults_after(bank(), again) == []
  expect faults_after(bank(), again + [Tap.back, Tap.back]) == [:reopened(confirm)]
}

test "a one-time receipt may be seen once, by the tap that completes it" {
  var flow = bank()
  flow.set_screen(receipt, Screen { name: "Receipt", is_one_time: true })
  flow.set_arrow(pay_arrow, Arrow {
    from: confirm,
    to: receipt,
    label: "Pay",
    completes: [receipt],
  })

  paid: List<Tap> = [:open_app, sign_in, send, pay]
  expect faults_after(flow, paid) == []
  expect faults_after(flow, paid + [send_again, Tap.back]) == [:reopened(receipt)]
  interrupted = notifying(flow, home, Notification { text: "Hi" })
  expect faults_after(interrupted, paid + [Tap.notification(home), Tap.back])
    == [:reopened(receipt)]
}

test "a notification opens its screen from anywhere, unless it asks for a sign-in" {
  open = notifying(bank(), home, Notification { text: "Hi" })
  expect faults_after(open, [:notification(home)]) == [:exposed(home)]
  guarded = notifying(bank(), home, Notification { text: "Hi", needs_sign_in: true })
  expect screens_after(guarded, [:notification(home)]) == [login]
  expect screens_after(guarded, [:open_app, sign_in, :notification(home)]) == [home, home]
}

test "a notification reopens a completed confirmation, unless it is withdrawn" {
  taps: List<Tap> = [:notification(confirm), pay, :notification(confirm)]
  kept = Notification { text: "Approve" }
  expect faults_after(notifying(bank(), confirm, kept), taps) == [:reopened(confirm)]
  withdrawn = Notification { ..kept, is_withdrawn_when_done: true }
  expect replay(notifying(bank(), confirm, withdrawn), taps) is none
}

test "the session outlasts closing the app, and picks the screen that it opens at" {
  var flow = bank()
  flow.set_launch(Launch { screen: login, signed_in_screen: home })
  expect screens_after(flow, [:open_app]) == [login]
  expect screens_after(flow, [:open_app, sign_in, :back, :open_app]) == [home]
}

const list = 2
const item = 3

// The stack after one more arrow from the top of Home, List, Item, List, Item.
fn after_browsing(last: Arrow, opens_list_as: Move = :stack) -> List<Entry> {
  var flow = Flow("Shop"), taps: List<Tap> = [:open_app]
  for name in ["Home", "List", "Item", "Cart"] { flow.add_screen(Screen { name }) }
  browse = flow.add_arrow(Arrow { from: 1, to: list, label: "Browse" })
  open = flow.add_arrow(Arrow { from: list, to: item, label: "Open" })
  similar = flow.add_arrow(Arrow { from: item, to: list, label: "Similar", move: opens_list_as })
  for id in [browse, open, similar, open, flow.add_arrow(last)] {
    taps.push(:arrow(id else panic("each arrow fits the map")))
  }

  replay(flow, taps)?.stack else panic("each tap can be made")
}

test "a Return goes back to the nearest entry of its target, or else replaces" {
  cases: List<(Id, List<Id>)> = [
    (list, [1, list, item, list]),
    (item, [1, list, item, list, item]),
    (1, [1]),
    (4, [1, list, item, list, 4]),
  ]
  for (to, expected) in cases {
    stack = after_browsing(Arrow { from: item, to, label: "", move: :return_to })
    expect stack.map(entry => entry.screen) == expected
  }
}

test "an Unwind stacks its target on the nearest entry of its screen, or else on top" {
  cases: List<(Id, List<Id>)> = [
    (list, [1, list, item, list, 1]),
    (item, [1, list, item, list, item, 1]),
    (1, [1, 1]),
    (4, [1, list, item, list, item, 1]),
  ]
  for (unwinds_to, expected) in cases {
    stack = after_browsing(Arrow { from: item, to: 1, label: "", move: :unwind, unwinds_to })
    expect stack.map(entry => entry.screen) == expected
  }
}

test "a dialog that a Return uncovers is still a dialog" {
  close = Arrow { from: item, to: list, label: "", move: :return_to }
  expect after_browsing(close, opens_list_as: :dialog).last()
    == Entry { screen: list, is_dialog: true }
}

test "a Return reopens a completed confirmation, even as it completes it or starts it anew" {
  var flow = bank()
  flow.change_arrow(8, it => it.move = :return_to)
  expect faults_after(flow, [:open_app, sign_in, send, pay, send_again]) == [:reopened(confirm)]
  flow.change_arrow(pay_arrow, it => (it.to, it.move) = (confirm, Move.return_to))
  expect faults_after(flow, [:open_app, sign_in, send, pay]) == [:reopened(confirm)]
}

test "an arrow from any screen comes after the screen's own, while open and signed in" {
  (enter, timeout, my_cards) = (Tap.arrow(4), Tap.arrow(5), Tap.arrow(6))
  cases: List<(List<Tap>, List<Tap>)> = [
    ([:open_app], [:back, enter]),
    ([:open_app, enter], [:back, my_cards, timeout]),
    ([:open_app, enter, my_cards], [:back, timeout]),
    ([:open_app, enter, :back], [:open_app]),
    ([:open_app, enter, my_cards, timeout, :back], [:back, my_cards]),
  ]
  for (taps, offered) in cases { expect replay(idle_map(), taps)?.taps(idle_map()) == offered }
}

test "each kind of arrow from any screen acts on whatever is on top, even its own target" {
  (start, cards, check, top_up) = (1, 2, 3, 6)
  cases: List<(Move, List<Id>)> = [
    (:stack, [start, cards, check, check]),
    (:dialog, [start, cards, check, check]),
    (:replace, [start, check]),
    (:clear, [check]),
    (:return_to, [start, check]),
    (:unwind, [start, cards, check]),
  ]
  for (move, expected) in cases {
    var flow = quick_map()
    flow.change_arrow(top_up, it => it.set_move(move))
    expect screens_after(flow, [:open_app, :arrow(5), :arrow(top_up), :arrow(top_up)]) == expected
  }
}

test "a second payment is one fault, even if a file lists its confirmation twice" {
  (check, enter_code) = (2, 7)
  var flow = code_map()
  flow.change_arrow(enter_code, it => it.completes = [check, check])
  taps: List<Tap> = [:open_app, :arrow(5), :arrow(6), :arrow(enter_code), :back, :arrow(enter_code)]
  expect faults_after(flow, taps) == [:reopened(check)]
}
