// The maps that the tests share. The constants are those of `bank`.
import ./flow { Arrow, Condition, Flow, Id, Launch, Move, Notification, Screen }
import ./naming { screen_id }
import ./phone { Tap }

pub const login = 1
pub const home = 2
pub const confirm = 3
pub const receipt = 4

pub const pay_arrow = 7
pub const sign_out_arrow = 9

pub const sign_in = Tap.arrow(5)
pub const send = Tap.arrow(6)
pub const pay = Tap.arrow(pay_arrow)
pub const send_again = Tap.arrow(8)
pub const sign_out = Tap.arrow(sign_out_arrow)

pub fn bank(paying: Move = :stack, signing_out: Move = :stack) -> Flow {
  var flow = Flow("Bank")
  flow.add_screen(Screen { name: "Login" })
  flow.add_screen(Screen { name: "Home", is_private: true })
  flow.add_screen(Screen { name: "Confirm", is_one_time: true })
  flow.add_screen(Screen { name: "Receipt" })
  for arrow in [
    Arrow { from: login, to: home, label: "Sign in", move: :replace, session: :sign_in },
    Arrow { from: home, to: confirm, label: "Send", renews: [confirm] },
    Arrow { from: confirm, to: receipt, label: "Pay", move: paying, completes: [confirm] },
    Arrow { from: receipt, to: confirm, label: "Send again", renews: [confirm] },
    Arrow { from: home, to: login, label: "Sign out", move: signing_out, session: :sign_out },
  ] {
    flow.add_arrow(arrow)
  }

  flow
}

pub fn notifying(take flow: Flow, screen: Str, notification: Notification) -> Flow {
  flow.change_screen(screen_id(flow, screen), it => it.notification = copy notification)
  flow
}

// Home, Confirm and Sent, with the payment at the third tap.
pub fn pay_map(paying: Move = :stack) -> Flow {
  var flow = Flow("Pay")
  start = flow.add_screen(Screen { name: "Home" })
  check = flow.add_screen(Screen { name: "Confirm", x: 280, is_one_time: true })
  sent = flow.add_screen(Screen { name: "Sent", x: 560 })
  flow.add_arrow(Arrow { from: start, to: check, label: "Send", renews: [check] })
  flow.add_arrow(Arrow { from: check, to: sent, label: "Pay", move: paying, completes: [check] })
  flow.set_launch(Launch { screen: start, is_signed_in: true })
  flow
}

// A private Home, with the sign-out at the second tap.
pub fn wait_map() -> Flow {
  var flow = Flow("Wait")
  start = flow.add_screen(Screen { name: "Home", is_private: true })
  expired = flow.add_screen(Screen { name: "Expired", x: 280 })
  flow.add_arrow(Arrow {
    from: start,
    to: expired,
    label: "Wait",
    move: :dialog,
    session: :sign_out,
  })

  flow.set_launch(Launch { screen: start, is_signed_in: true })
  flow
}

// The quickest way to its payment is a notification, which also exposes Amount.
pub fn shortcut_map() -> Flow {
  var flow = Flow("Shortcut")
  notification = Notification { text: "Send again" }
  pin = flow.add_screen(Screen { name: "PIN" })
  start = flow.add_screen(Screen { name: "Home", y: 210 })
  amount = flow.add_screen(Screen { name: "Amount", y: 420, is_private: true, notification })
  check = flow.add_screen(Screen { name: "Confirm", x: 280, y: 420, is_one_time: true })
  sent = flow.add_screen(Screen { name: "Sent", x: 280, y: 210 })
  for arrow in [
    Arrow { from: pin, to: start, label: "Sign in", move: :replace, session: :sign_in },
    Arrow { from: start, to: pin, label: "Sign out", move: :clear, session: :sign_out },
    Arrow { from: start, to: amount, label: "Send" },
    Arrow { from: amount, to: check, label: "Next", renews: [check] },
    Arrow { from: check, to: sent, label: "Pay", completes: [check] },
  ] {
    flow.add_arrow(arrow)
  }

  flow
}

// "Close" returns from the dialog Fee to the confirmation beneath it.
pub fn fee_map() -> Flow {
  var flow = Flow("Fee")
  start = flow.add_screen(Screen { name: "Home" })
  check = flow.add_screen(Screen { name: "Confirm", x: 280, is_one_time: true })
  fee = flow.add_screen(Screen { name: "Fee", x: 280, y: 250 })
  sent = flow.add_screen(Screen { name: "Sent", x: 560 })
  for arrow in [
    Arrow { from: start, to: check, label: "Send", renews: [check] },
    Arrow { from: check, to: fee, label: "About", move: :dialog },
    Arrow { from: fee, to: check, label: "Close", move: :return_to },
    Arrow { from: check, to: sent, label: "Pay", move: :replace, completes: [check] },
  ] {
    flow.add_arrow(arrow)
  }

  flow.set_launch(Launch { screen: start, is_signed_in: true })
  flow
}

// "Pay" unwinds to Home. The screens are 1 to 4, and the arrows are 5 to 7.
pub fn bill_map() -> Flow {
  var flow = Flow("Bill")
  start = flow.add_screen(Screen { name: "Home" })
  amount = flow.add_screen(Screen { name: "Amount", y: 210 })
  check = flow.add_screen(Screen { name: "Confirm", x: 280, y: 210, is_one_time: true })
  sent = flow.add_screen(Screen { name: "Sent", x: 560, y: 210 })
  flow.add_arrow(Arrow { from: start, to: amount, label: "Send" })
  flow.add_arrow(Arrow { from: amount, to: check, label: "Next", renews: [check] })
  flow.add_arrow(Arrow {
    from: check,
    to: sent,
    label: "Pay",
    move: :unwind,
    unwinds_to: start,
    completes: [check],
  })

  flow.set_launch(Launch { screen: start, is_signed_in: true })
  flow
}

// Its notification skips Home.
pub fn bill_with_reminder() -> Flow {
  notifying(bill_map(), "Amount", Notification { text: "Bill due" })
}

// There are two ways to Help, and "End" returns to it from three screens further on. So which way
// the customer came lies deeper in the stack than the taps that are left could reach by Back alone.
pub fn chat_map(is_balance_first: Bool) -> Flow {
  var flow = Flow("Chat")
  start = flow.add_screen(Screen { name: "Start" })
  offers = flow.add_screen(Screen { name: "Offers", x: 280 })
  balance = flow.add_screen(Screen { name: "Balance", y: 210, is_private: true })
  help = flow.add_screen(Screen { name: "Help", x: 280, y: 210 })
  topics = flow.add_screen(Screen { name: "Topics", x: 560, y: 210 })
  article = flow.add_screen(Screen { name: "Article", x: 560, y: 420 })
  chat = flow.add_screen(Screen { name: "Chat", x: 280, y: 420 })
  for to in if is_balance_first { [balance, offers] } else { [offers, balance] } {
    flow.add_arrow(Arrow { from: start, to, label: flow.screens[to].name, move: :replace })
    flow.add_arrow(Arrow { from: to, to: help, label: "Help" })
  }

  for (from, to) in [(help, topics), (topics, article), (article, chat)] {
    flow.add_arrow(Arrow { from, to, label: flow.screens[to].name })
  }

  flow.add_arrow(Arrow { from: chat, to: help, label: "End", move: :return_to, session: :sign_out })
  flow.set_launch(Launch { screen: start, is_signed_in: true })
  flow
}

// A map of a real app's size: nine features of four screens each, and four notifications that
// stack anywhere. Only the last feature's payment leaves its confirmation in the history.
pub fn large_bank() -> Flow {
  var flow = Flow("Large bank")
  flow.add_screen(Screen { name: "Login", x: -560, y: 840 })
  flow.add_screen(Screen { name: "Home", x: -280, y: 840, is_private: true })
  flow.add_arrow(Arrow { from: login, to: home, label: "In", move: :replace, session: :sign_in })
  flow.add_arrow(Arrow { from: home, to: login, label: "Out", move: :clear, session: :sign_out })
  for row in 0..9 {
    y = row * 210
    notification: Notification? = if row < 4 {
      Notification { text: "", needs_sign_in: true }
    } else {
      none
    }

    menu = flow.add_screen(Screen { name: "Menu {row}", x: 280, y, is_private: true, notification })
    form = flow.add_screen(Screen { name: "Form {row}", x: 560, y })
    check = flow.add_screen(Screen { name: "Confirm {row}", x: 840, y, is_one_time: true })
    done = flow.add_screen(Screen { name: "Done {row}", x: 1120, y })
    move: Move = if row == 8 { :stack } else { :clear }
    flow.add_arrow(Arrow { from: home, to: menu, label: "Feature {row}" })
    flow.add_arrow(Arrow { from: menu, to: form, label: "New", renews: [check] })
    flow.add_arrow(Arrow { from: form, to: check, label: "Next" })
    flow.add_arrow(Arrow { from: check, to: done, label: "Pay", move, completes: [check] })
    flow.add_arrow(Arrow { from: done, to: home, label: "Close", move: :clear })
  }

  flow
}

// The large bank as designers can now draw it. Each payment but the last unwinds to its menu, each
// receipt returns to Home, and each confirmation has a dialog that closes by a Return.
pub fn large_bank_with_returns() -> Flow {
  var flow = large_bank()
  for id, arrow in large_bank().arrows {
    if arrow.label == "Close" { flow.change_arrow(id, it => it.move = :return_to) }
    if arrow.label != "Pay" { continue }
    (menu, check) = (arrow.from - 2, arrow.from)
    if arrow.move == :clear {
      flow.set_arrow(id, Arrow { ..arrow, move: :unwind, unwinds_to: menu })
    }

    fee = flow.add_screen(Screen { name: "Fee", x: 1400, y: flow.screens[check].y })
    flow.add_arrow(Arrow { from: check, to: fee, label: "About", move: :dialog })
    flow.add_arrow(Arrow { from: fee, to: check, label: "OK", move: :return_to })
  }

  flow
}

// Each payment unwinds to Home, but three can be begun from a notification, which skips it.
pub fn five_payments() -> Flow {
  var flow = Flow("Five payments")
  start = flow.add_screen(Screen { name: "Home", x: -280, y: 420 })
  for row in 0..5 {
    y = row * 210
    notification: Notification? = if row < 3 { Notification { text: "Bill {row}" } } else { none }
    payee = flow.add_screen(Screen { name: "Payee {row}", y, notification })
    amount = flow.add_screen(Screen { name: "Amount {row}", x: 280, y })
    check = flow.add_screen(Screen { name: "Confirm {row}", x: 560, y, is_one_time: true })
    done = flow.add_screen(Screen { name: "Receipt {row}", x: 840, y })
    for arrow in [
      Arrow { from: start, to: payee, label: "Payment {row}" },
      Arrow { from: payee, to: amount, label: "Choose", renews: [check] },
      Arrow { from: amount, to: check, label: "Next" },
      Arrow {
        from: check,
        to: done,
        label: "Pay",
        move: :unwind,
        unwinds_to: start,
        completes: [check],
      },
      Arrow { from: done, to: start, label: "Done", move: :return_to },
    ] {
      flow.add_arrow(arrow)
    }
  }

  flow.set_launch(Launch { screen: start, is_signed_in: true })
  flow
}

// "Timeout" is drawn from Home. The screens are 1 to 3, and the arrows are 4 to 6.
pub fn idle_map(
  from_any_screen: Condition? = :while_signed_in,
  timing_out: Move = :replace,
) -> Flow {
  var flow = Flow("Idle")
  pin = flow.add_screen(Screen { name: "PIN" })
  start = flow.add_screen(Screen { name: "Home", x: 280, is_private: true })
  cards = flow.add_screen(Screen { name: "Cards", x: 560, is_private: true })
  flow.add_arrow(Arrow {
    from: pin,
    to: start,
    label: "Sign in",
    move: :replace,
    session: :sign_in,
  })

  // It's drawn first, so that it comes after "My cards" only by being from any screen.
  flow.add_arrow(Arrow {
    from: start,
    from_any_screen,
    to: pin,
    label: "Timeout",
    move: timing_out,
    session: :sign_out,
  })

  flow.add_arrow(Arrow { from: start, to: cards, label: "My cards" })
  flow.set_launch(Launch { screen: pin, signed_in_screen: start })
  flow
}

// "Top up" is drawn from Cards. The screens are 1 to 4, and the arrows are 5 to 7.
pub fn quick_map() -> Flow {
  var flow = Flow("Quick")
  start = flow.add_screen(Screen { name: "Home" })
  cards = flow.add_screen(Screen { name: "Cards", x: 280 })
  check = flow.add_screen(Screen { name: "Confirm", x: 280, y: 250, is_one_time: true })
  sent = flow.add_screen(Screen { name: "Sent", y: 250 })
  flow.add_arrow(Arrow { from: start, to: cards, label: "My cards" })
  flow.add_arrow(Arrow {
    from: cards,
    from_any_screen: :while_signed_in,
    to: check,
    label: "Top up",
    renews: [check],
  })

  flow.add_arrow(Arrow { from: check, to: sent, label: "Pay", completes: [check] })
  flow.set_launch(Launch { screen: start, is_signed_in: true })
  flow
}

// Back from the receipt shows Code, which pays. The screens are 1 to 4, and the arrows are 5 to 7.
pub fn code_map() -> Flow {
  var flow = Flow("Code")
  start = flow.add_screen(Screen { name: "Home" })
  check = flow.add_screen(Screen { name: "Confirm", x: 280, is_one_time: true })
  code = flow.add_screen(Screen { name: "Code", x: 280, y: 250 })
  sent = flow.add_screen(Screen { name: "Sent", y: 250 })
  flow.add_arrow(Arrow { from: start, to: check, label: "Send", renews: [check] })
  flow.add_arrow(Arrow { from: check, to: code, label: "Pay", move: :replace })
  flow.add_arrow(Arrow { from: code, to: sent, label: "Enter code", completes: [check] })
  flow.set_launch(Launch { screen: start, is_signed_in: true })
  flow
}

// Its one-time screen is the receipt. The screens are 1 to 4, and the arrows are 5 to 7.
pub fn receipt_map() -> Flow {
  var flow = Flow("Receipt")
  start = flow.add_screen(Screen { name: "Home" })
  amount = flow.add_screen(Screen { name: "Amount", x: 280 })
  paid = flow.add_screen(Screen { name: "Receipt", x: 280, y: 250, is_one_time: true })
  sent = flow.add_screen(Screen { name: "Sent", y: 250 })
  for arrow in [
    Arrow { from: start, to: amount, label: "Send", renews: [paid] },
    Arrow { from: amount, to: paid, label: "Pay", move: :replace, completes: [paid] },
    Arrow { from: paid, to: sent, label: "Pay again", move: :replace, completes: [paid] },
  ] {
    flow.add_arrow(arrow)
  }

  flow.set_launch(Launch { screen: start, is_signed_in: true })
  flow
}

// Adds "Step 1" to "Step 7" in a row after this screen, and returns the last.
fn add_seven_steps(edit flow: Flow, after: Id) -> Id {
  var from = after
  for number in 1..=7 {
    to = flow.add_screen(Screen { name: "Step {number}", x: -280, y: number * 210 })
    flow.add_arrow(Arrow { from, to, label: "On to {number}" })
    from = to
  }

  from
}

// The screen where its payment begins leaves the history, and Back finds Confirm at the 12th tap.
pub fn far_map() -> Flow {
  var flow = code_map()
  last_step = add_seven_steps(edit flow, after: 1)
  flow.change_arrow(5, it => (it.from, it.move) = (last_step, Move.replace))
  flow.change_arrow(6, it => it.move = :dialog)
  flow.change_arrow(7, it => it.move = :replace)
  flow
}

// "Repeat last" opens Confirm without starting it anew. "Pay" is 5, and "Repeat last" is 6.
pub fn repeat_map(is_long: Bool = false) -> Flow {
  var flow = pay_map(paying: :clear)
  flow.add_arrow(Arrow { from: 1, to: 2, label: "Repeat last" })
  if is_long {
    last_step = add_seven_steps(edit flow, after: 1)
    flow.change_arrow(6, it => it.from = last_step)
  }

  flow
}

pub const long_labels: List<Text> = [
  "Переказ на картку іншого банку",
  "Поповнення мобільного телефону",
]

// Menu has `count` arrows with labels of two lines, of which the last leads to Last. The app opens
// at Menu, or else at Start, whose "Open" shows Menu as a dialog.
pub fn crowded_map(count: Int, is_dialog: Bool = false) -> Flow {
  var flow = Flow("Crowded")
  menu = flow.add_screen(Screen { name: "Menu", look: :balance })
  other = flow.add_screen(Screen { name: "Other", x: 280 })
  last = flow.add_screen(Screen { name: "Last", y: 250 })
  for i in 0..count {
    to = if i == count - 1 { last } else { other }
    flow.add_arrow(Arrow { from: menu, to, label: long_labels[i % 2] })
  }

  if is_dialog {
    start = flow.add_screen(Screen { name: "Start", x: -280 })
    flow.add_arrow(Arrow { from: start, to: menu, label: "Open", move: :dialog })
    flow.set_launch(Launch { screen: start })
  }

  flow
}
