import ./fixtures {
  bank, bill_with_reminder, code_map, confirm, home, notifying, pay, pay_arrow, quick_map, send,
  send_again, sign_in,
}
import ./flow { Arrow, Launch, Notification }

test "Back into a finished payment is mended where it was paid" {
  finding = Finding { fault: :reopened(confirm), taps: [:open_app, sign_in, send, pay, :back] }
  expect suggest(bank(), finding) == [:unwind(pay_arrow, home), :clear_history(pay_arrow)]
}

test "clearing the history isn't offered for a stale notification, which it wouldn't stop" {
  flow = notifying(bank(), confirm, Notification { text: "Approve" })
  finding = Finding {
    fault: :reopened(confirm),
    taps: [:notification(confirm), pay, :notification(confirm)],
  }

  expect suggest(flow, finding) == [:withdraw(confirm)]
}

test "going forward again can be prevented, or declared a new payment" {
  var flow = bank(paying: :replace)
  flow.change_arrow(6, it => it.renews.clear())
  finding = Finding {
    fault: :reopened(confirm),
    taps: [:open_app, sign_in, send, pay, :back, send],
  }

  expect suggest(flow, finding) == [:clear_history(pay_arrow), :renew(6, confirm)]
}

test "nothing is suggested when no such edit helps" {
  var flow = bank()
  flow.set_launch(Launch { screen: home })
  expect suggest(flow, Finding { fault: :exposed(home), taps: [:open_app] }) == []
}

test "an Unwind can be made to clear the history" {
  var flow = bill_with_reminder()
  apply(edit flow, :clear_history(pay_arrow))
  expect flow.arrows[pay_arrow].move == :clear
}

test "a payment began where it was last started anew before it was completed" {
  var flow = bill_with_reminder()
  flow.change_arrow(5, it => it.renews = [confirm])
  flow.change_arrow(pay_arrow, it => it.set_move(:stack))
  finding = Finding {
    fault: :reopened(confirm),
    taps: [:open_app, :arrow(5), :arrow(6), pay, :back],
  }

  expect suggest(flow, finding).first() == Repair.unwind(pay_arrow, 2)
}

test "an arrow that starts it anew after it was completed isn't where it began" {
  var flow = bank()
  flow.change_arrow(8, it => it.move = :return_to)
  finding = Finding { fault: :reopened(confirm), taps: [:open_app, sign_in, send, pay, send_again] }
  expect suggest(flow, finding) == [:unwind(pay_arrow, home), :clear_history(pay_arrow)]
}

test "unwinding isn't offered if the screen where the payment began has left the history" {
  var flow = bank()
  flow.change_arrow(6, it => it.move = :replace)
  finding = Finding { fault: :reopened(confirm), taps: [:open_app, sign_in, send, pay, :back] }
  expect suggest(flow, finding) == [:clear_history(pay_arrow)]
}

test "nor if no arrow started it anew" {
  var flow = bank()
  flow.change_arrow(6, it => it.renews.clear())
  finding = Finding { fault: :reopened(confirm), taps: [:open_app, sign_in, send, pay, :back] }
  expect suggest(flow, finding) == [:clear_history(pay_arrow)]
}

test "a payment that's begun from any screen began on the one that was on top" {
  (start, cards, my_cards, top_up) = (1, 2, Tap.arrow(5), Tap.arrow(6))
  cases: List<(List<Tap>, Id)> = [([:open_app], start), ([:open_app, my_cards], cards)]
  for (way, began) in cases {
    finding = Finding { fault: :reopened(confirm), taps: way + [top_up, pay, Tap.back] }
    expect suggest(quick_map(), finding) == [:unwind(pay_arrow, began), :clear_history(pay_arrow)]
  }
}

test "a second payment is mended at the payment before, and not where it's made again" {
  (start, check, code, sent, enter_code) = (1, 2, 3, 4, 7)
  var flow = code_map()
  flow.add_arrow(Arrow { from: code, to: sent, label: "Use a call", completes: [check] })
  taps: List<Tap> = [:open_app, :arrow(5), :arrow(6), :arrow(enter_code), :back, :arrow(8)]
  expect suggest(flow, Finding { fault: :reopened(check), taps })
    == [:unwind(enter_code, start), :clear_history(enter_code)]
}
