// The small maps that the tests share. A test finds their parts by name, through naming.tests.
import ./flow { Arrow, Condition, Flow, Id, Launch, Move, Notification, Screen }
import ./naming { arrow_id, screen_id }

// It begins signed out. As it's drawn, Back finds both a private screen and a finished payment.
pub fn bank(paying: Move = :stack, signing_out: Move = :stack) -> Flow {
  var flow = Flow("Bank")
  login = flow.add_screen(Screen { name: "Login" })
  home = flow.add_screen(Screen { name: "Home", is_private: true })
  confirm = flow.add_screen(Screen { name: "Confirm", is_one_time: true })
  receipt = flow.add_screen(Screen { name: "Receipt" })
  for arrow in [
    Arrow { from: login, to: home, label: "Sign in", move: :replace, session: :sign_in },
    Arrow { from: home, to: confirm, label: "Send", renews: [confirm] },
    Arrow { from: confirm, to: receipt, label: "Pay", move: paying, completes: [confirm] },
    Arrow { from: receipt, to: confirm, label: "Send again", renews: [confirm] },
    Arrow { from: home, to: login, label: "Sign out", move: signing_out, session: :sign_out },
  ] {
    flow.add_arrow(arrow)
  }

  flow
}

pub fn notifying(take flow: Flow, screen: Str, notification: Notification) -> Flow {
  flow.change_screen(screen_id(flow, screen), it => it.notification = copy notification)
  flow
}

// Home, Confirm and Sent, with the payment at the third tap.
pub fn pay_map(paying: Move = :stack) -> Flow {
  var flow = Flow("Pay")
  home = flow.add_screen(Screen { name: "Home" })
  confirm = flow.add_screen(Screen { name: "Confirm", x: 280, is_one_time: true })
  sent = flow.add_screen(Screen { name: "Sent", x: 560 })
  flow.add_arrow(Arrow { from: home, to: confirm, label: "Send", renews: [confirm] })
  flow.add_arrow(Arrow {
    from: confirm,
    to: sent,
    label: "Pay",
    move: paying,
    completes: [confirm],
  })

  flow.set_launch(Launch { screen: home, is_signed_in: true })
  flow
}

// A private Home, with the sign-out at the second tap.
pub fn wait_map() -> Flow {
  var flow = Flow("Wait")
  home = flow.add_screen(Screen { name: "Home", is_private: true })
  expired = flow.add_screen(Screen { name: "Expired", x: 280 })
  flow.add_arrow(Arrow {
    from: home,
    to: expired,
    label: "Wait",
    move: :dialog,
    session: :sign_out,
  })

  flow.set_launch(Launch { screen: home, is_signed_in: true })
  flow
}

// The quickest way to its payment is a notification, which also exposes Amount.
pub fn shortcut_map() -> Flow {
  var flow = Flow("Shortcut")
  notification = Notification { text: "Send again" }
  pin = flow.add_screen(Screen { name: "PIN" })
  home = flow.add_screen(Screen { name: "Home", y: 210 })
  amount = flow.add_screen(Screen { name: "Amount", y: 420, is_private: true, notification })
  confirm = flow.add_screen(Screen { name: "Confirm", x: 280, y: 420, is_one_time: true })
  sent = flow.add_screen(Screen { name: "Sent", x: 280, y: 210 })
  for arrow in [
    Arrow { from: pin, to: home, label: "Sign in", move: :replace, session: :sign_in },
    Arrow { from: home, to: pin, label: "Sign out", move: :clear, session: :sign_out },
    Arrow { from: home, to: amount, label: "Send" },
    Arrow { from: amount, to: confirm, label: "Next", renews: [confirm] },
    Arrow { from: confirm, to: sent, label: "Pay", completes: [confirm] },
  ] {
    flow.add_arrow(arrow)
  }

  flow
}

// "Close" returns from the dialog Fee to the confirmation beneath it.
pub fn fee_map() -> Flow {
  var flow = Flow("Fee")
  home = flow.add_screen(Screen { name: "Home" })
  confirm = flow.add_screen(Screen { name: "Confirm", x: 280, is_one_time: true })
  fee = flow.add_screen(Screen { name: "Fee", x: 280, y: 250 })
  sent = flow.add_screen(Screen { name: "Sent", x: 560 })
  for arrow in [
    Arrow { from: home, to: confirm, label: "Send", renews: [confirm] },
    Arrow { from: confirm, to: fee, label: "About", move: :dialog },
    Arrow { from: fee, to: confirm, label: "Close", move: :return_to },
    Arrow { from: confirm, to: sent, label: "Pay", move: :replace, completes: [confirm] },
  ] {
    flow.add_arrow(arrow)
  }

  flow.set_launch(Launch { screen: home, is_signed_in: true })
  flow
}

// "Pay" unwinds to Home.
pub fn bill_map() -> Flow {
  var flow = Flow("Bill")
  home = flow.add_screen(Screen { name: "Home" })
  amount = flow.add_screen(Screen { name: "Amount", y: 210 })
  confirm = flow.add_screen(Screen { name: "Confirm", x: 280, y: 210, is_one_time: true })
  sent = flow.add_screen(Screen { name: "Sent", x: 560, y: 210 })
  flow.add_arrow(Arrow { from: home, to: amount, label: "Send" })
  flow.add_arrow(Arrow { from: amount, to: confirm, label: "Next", renews: [confirm] })
  flow.add_arrow(Arrow {
    from: confirm,
    to: sent,
    label: "Pay",
    move: :unwind,
    unwinds_to: home,
    completes: [confirm],
  })

  flow.set_launch(Launch { screen: home, is_signed_in: true })
  flow
}

// Its notification skips Home.
pub fn bill_with_reminder() -> Flow {
  notifying(bill_map(), "Amount", Notification { text: "Bill due" })
}

// There are two ways to Help, and "End" returns to it from three screens further on. So which way
// the customer came lies deeper in the stack than the taps that are left could reach by Back alone.
pub fn chat_map(is_balance_first: Bool) -> Flow {
  var flow = Flow("Chat")
  start = flow.add_screen(Screen { name: "Start" })
  offers = flow.add_screen(Screen { name: "Offers", x: 280 })
  balance = flow.add_screen(Screen { name: "Balance", y: 210, is_private: true })
  help = flow.add_screen(Screen { name: "Help", x: 280, y: 210 })
  topics = flow.add_screen(Screen { name: "Topics", x: 560, y: 210 })
  article = flow.add_screen(Screen { name: "Article", x: 560, y: 420 })
  chat = flow.add_screen(Screen { name: "Chat", x: 280, y: 420 })
  for to in if is_balance_first { [balance, offers] } else { [offers, balance] } {
    flow.add_arrow(Arrow { from: start, to, label: flow.screens[to].name, move: :replace })
    flow.add_arrow(Arrow { from: to, to: help, label: "Help" })
  }

  for (from, to) in [(help, topics), (topics, article), (article, chat)] {
    flow.add_arrow(Arrow { from, to, label: flow.screens[to].name })
  }

  flow.add_arrow(Arrow { from: chat, to: help, label: "End", move: :return_to, session: :sign_out })
  flow.set_launch(Launch { screen: start, is_signed_in: true })
  flow
}

// "Timeout" is drawn from Home.
pub fn idle_map(
  from_any_screen: Condition? = :while_signed_in,
  timing_out: Move = :replace,
) -> Flow {
  var flow = Flow("Idle")
  pin = flow.add_screen(Screen { name: "PIN" })
  home = flow.add_screen(Screen { name: "Home", x: 280, is_private: true })
  cards = flow.add_screen(Screen { name: "Cards", x: 560, is_private: true })
  flow.add_arrow(Arrow { from: pin, to: home, label: "Sign in", move: :replace, session: :sign_in })

  // It's drawn first, so that it comes after "My cards" only by being from any screen.
  flow.add_arrow(Arrow {
    from: home,
    from_any_screen,
    to: pin,
    label: "Timeout",
    move: timing_out,
    session: :sign_out,
  })

  flow.add_arrow(Arrow { from: home, to: cards, label: "My cards" })
  flow.set_launch(Launch { screen: pin, signed_in_screen: home })
  flow
}

// "Top up" is drawn from Cards.
pub fn quick_map() -> Flow {
  var flow = Flow("Quick")
  home = flow.add_screen(Screen { name: "Home" })
  cards = flow.add_screen(Screen { name: "Cards", x: 280 })
  confirm = flow.add_screen(Screen { name: "Confirm", x: 280, y: 250, is_one_time: true })
  sent = flow.add_screen(Screen { name: "Sent", y: 250 })
  flow.add_arrow(Arrow { from: home, to: cards, label: "My cards" })
  flow.add_arrow(Arrow {
    from: cards,
    from_any_screen: :while_signed_in,
    to: confirm,
    label: "Top up",
    renews: [confirm],
  })

  flow.add_arrow(Arrow { from: confirm, to: sent, label: "Pay", completes: [confirm] })
  flow.set_launch(Launch { screen: home, is_signed_in: true })
  flow
}

// Back from the receipt shows Code, which pays.
pub fn code_map() -> Flow {
  var flow = Flow("Code")
  home = flow.add_screen(Screen { name: "Home" })
  confirm = flow.add_screen(Screen { name: "Confirm", x: 280, is_one_time: true })
  code = flow.add_screen(Screen { name: "Code", x: 280, y: 250 })
  sent = flow.add_screen(Screen { name: "Sent", y: 250 })
  flow.add_arrow(Arrow { from: home, to: confirm, label: "Send", renews: [confirm] })
  flow.add_arrow(Arrow { from: confirm, to: code, label: "Pay", move: :replace })
  flow.add_arrow(Arrow { from: code, to: sent, label: "Enter code", completes: [confirm] })
  flow.set_launch(Launch { screen: home, is_signed_in: true })
  flow
}

// Its one-time screen is the receipt.
pub fn receipt_map() -> Flow {
  var flow = Flow("Receipt")
  home = flow.add_screen(Screen { name: "Home" })
  amount = flow.add_screen(Screen { name: "Amount", x: 280 })
  paid = flow.add_screen(Screen { name: "Receipt", x: 280, y: 250, is_one_time: true })
  sent = flow.add_screen(Screen { name: "Sent", y: 250 })
  for arrow in [
    Arrow { from: home, to: amount, label: "Send", renews: [paid] },
    Arrow { from: amount, to: paid, label: "Pay", move: :replace, completes: [paid] },
    Arrow { from: paid, to: sent, label: "Pay again", move: :replace, completes: [paid] },
  ] {
    flow.add_arrow(arrow)
  }

  flow.set_launch(Launch { screen: home, is_signed_in: true })
  flow
}

// Adds "Step 1" to "Step 7" in a row after this screen, and returns the last.
fn add_seven_steps(edit flow: Flow, after: Id) -> Id {
  var from = after
  for number in 1..=7 {
    to = flow.add_screen(Screen { name: "Step {number}", x: -280, y: number * 210 })
    flow.add_arrow(Arrow { from, to, label: "On to {number}" })
    from = to
  }

  from
}

// The screen where its payment begins leaves the history, and Back finds Confirm at the 12th tap.
pub fn far_map() -> Flow {
  var flow = code_map()
  last_step = add_seven_steps(edit flow, after: screen_id(flow, "Home"))
  flow.change_arrow(arrow_id(flow, "Send"), it => (it.from, it.move) = (last_step, Move.replace))
  flow.change_arrow(arrow_id(flow, "Pay"), it => it.move = :dialog)
  flow.change_arrow(arrow_id(flow, "Enter code"), it => it.move = :replace)
  flow
}

// "Repeat last" opens Confirm without starting it anew.
pub fn repeat_map(is_long: Bool = false) -> Flow {
  var flow = pay_map(paying: :clear)
  home = screen_id(flow, "Home")
  from = if is_long { add_seven_steps(edit flow, after: home) } else { home }
  flow.add_arrow(Arrow { from, to: screen_id(flow, "Confirm"), label: "Repeat last" })
  flow
}
