// Maps that are large enough for the check to pause, or to stop short.
import ../rules/flow { Arrow, Flow, Launch, Move, Notification, Screen }
import ../rules/naming { arrow_id, screen_id }

// A map of a real app's size: nine features of four screens each, and four notifications that
// stack anywhere. Only the last feature's payment leaves its confirmation in the history.
pub fn large_bank() -> Flow {
  var flow = Flow("Large bank")
  login = flow.add_screen(Screen { name: "Login", x: -560, y: 840 })
  home = flow.add_screen(Screen { name: "Home", x: -280, y: 840, is_private: true })
  flow.add_arrow(Arrow { from: login, to: home, label: "In", move: :replace, session: :sign_in })
  flow.add_arrow(Arrow { from: home, to: login, label: "Out", move: :clear, session: :sign_out })
  for row in 0..9 {
    y = row * 210
    notification: Notification? = if row < 4 {
      Notification { text: "", needs_sign_in: true }
    } else {
      none
    }

    menu = flow.add_screen(Screen { name: "Menu {row}", x: 280, y, is_private: true, notification })
    form = flow.add_screen(Screen { name: "Form {row}", x: 560, y })
    confirm = flow.add_screen(Screen { name: "Confirm {row}", x: 840, y, is_one_time: true })
    done = flow.add_screen(Screen { name: "Done {row}", x: 1120, y })
    move: Move = if row == 8 { :stack } else { :clear }
    flow.add_arrow(Arrow { from: home, to: menu, label: "Feature {row}" })
    flow.add_arrow(Arrow { from: menu, to: form, label: "New", renews: [confirm] })
    flow.add_arrow(Arrow { from: form, to: confirm, label: "Next" })
    flow.add_arrow(Arrow {
      from: confirm,
      to: done,
      label: "Pay {row}",
      move,
      completes: [confirm],
    })

    flow.add_arrow(Arrow { from: done, to: home, label: "Close {row}", move: :clear })
  }

  flow
}

// The large bank as designers can now draw it. Each payment but the last unwinds to its menu, each
// receipt returns to Home, and each confirmation has a dialog that closes by a Return.
pub fn large_bank_with_returns() -> Flow {
  var flow = large_bank()
  for row in 0..9 {
    (menu, confirm) = (screen_id(flow, "Menu {row}"), screen_id(flow, "Confirm {row}"))
    flow.change_arrow(arrow_id(flow, "Close {row}"), it => it.move = :return_to)
    if row != 8 {
      flow.change_arrow(
        arrow_id(flow, "Pay {row}"),
        it => (it.move, it.unwinds_to) = (Move.unwind, some(menu)),
      )
    }

    fee = flow.add_screen(Screen { name: "Fee", x: 1400, y: flow.screens[confirm].y })
    flow.add_arrow(Arrow { from: confirm, to: fee, label: "About", move: :dialog })
    flow.add_arrow(Arrow { from: fee, to: confirm, label: "OK", move: :return_to })
  }

  flow
}

// Each payment unwinds to Home, but three can be begun from a notification, which skips it.
pub fn five_payments() -> Flow {
  var flow = Flow("Five payments")
  home = flow.add_screen(Screen { name: "Home", x: -280, y: 420 })
  for row in 0..5 {
    y = row * 210
    notification: Notification? = if row < 3 { Notification { text: "Bill {row}" } } else { none }
    payee = flow.add_screen(Screen { name: "Payee {row}", y, notification })
    amount = flow.add_screen(Screen { name: "Amount {row}", x: 280, y })
    confirm = flow.add_screen(Screen { name: "Confirm {row}", x: 560, y, is_one_time: true })
    done = flow.add_screen(Screen { name: "Receipt {row}", x: 840, y })
    for arrow in [
      Arrow { from: home, to: payee, label: "Payment {row}" },
      Arrow { from: payee, to: amount, label: "Choose", renews: [confirm] },
      Arrow { from: amount, to: confirm, label: "Next" },
      Arrow {
        from: confirm,
        to: done,
        label: "Pay",
        move: :unwind,
        unwinds_to: home,
        completes: [confirm],
      },
      Arrow { from: done, to: home, label: "Done", move: :return_to },
    ] {
      flow.add_arrow(arrow)
    }
  }

  flow.set_launch(Launch { screen: home, is_signed_in: true })
  flow
}
