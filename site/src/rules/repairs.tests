import ./fixtures {
  bank, bill_with_reminder, confirm, home, notifying, pay, pay_arrow, send, sign_in,
}
import ./flow { Launch, Notification }

test "Back into a finished payment is mended where it was paid" {
  finding = Finding { fault: :reopened(confirm), taps: [:open_app, sign_in, send, pay, :back] }
  expect suggest(bank(), finding) == [:clear_history(pay_arrow)]
}

test "clearing the history isn't offered for a stale notification, which it wouldn't stop" {
  flow = notifying(bank(), confirm, Notification { text: "Approve" })
  finding = Finding {
    fault: :reopened(confirm),
    taps: [:notification(confirm), pay, :notification(confirm)],
  }

  expect suggest(flow, finding) == [:withdraw(confirm)]
}

test "going forward again can be prevented, or declared a new payment" {
  var flow = bank(paying: :replace)
  flow.change_arrow(6, it => it.renews.clear())
  finding = Finding {
    fault: :reopened(confirm),
    taps: [:open_app, sign_in, send, pay, :back, send],
  }

  expect suggest(flow, finding) == [:clear_history(pay_arrow), :renew(6, confirm)]
}

test "nothing is suggested when no such edit helps" {
  var flow = bank()
  flow.set_launch(Launch { screen: home })
  expect suggest(flow, Finding { fault: :exposed(home), taps: [:open_app] }) == []
}

test "an Unwind can be made to clear the history" {
  var flow = bill_with_reminder()
  apply(edit flow, :clear_history(pay_arrow))
  expect flow.arrows[pay_arrow].move == :clear
}
