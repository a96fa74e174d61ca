// A small bank that the rules' tests share.
import ./flow { Arrow, Flow, Id, Move, Notification, Screen }
import ./phone { Tap }

pub const login = 1
pub const home = 2
pub const confirm = 3
pub const receipt = 4

pub const pay_arrow = 7
pub const sign_out_arrow = 9

pub const sign_in = Tap.arrow(5)
pub const send = Tap.arrow(6)
pub const pay = Tap.arrow(pay_arrow)
pub const send_again = Tap.arrow(8)
pub const sign_out = Tap.arrow(sign_out_arrow)

pub fn bank(paying: Move = :stack, signing_out: Move = :stack) -> Flow {
  var flow = Flow("Bank")
  flow.add_screen(Screen { name: "Login" })
  flow.add_screen(Screen { name: "Home", is_private: true })
  flow.add_screen(Screen { name: "Confirm", is_one_time: true })
  flow.add_screen(Screen { name: "Receipt" })
  for arrow in [
    Arrow { from: login, to: home, label: "Sign in", move: :replace, session: :sign_in },
    Arrow { from: home, to: confirm, label: "Send", renews: [confirm] },
    Arrow { from: confirm, to: receipt, label: "Pay", move: paying, completes: [confirm] },
    Arrow { from: receipt, to: confirm, label: "Send again", renews: [confirm] },
    Arrow { from: home, to: login, label: "Sign out", move: signing_out, session: :sign_out },
  ] {
    flow.add_arrow(arrow)
  }

  flow
}

pub fn notifying(take flow: Flow, id: Id, notification: Notification) -> Flow {
  screen = flow.screens.get(id) else panic("the test names a screen of the bank")
  flow.set_screen(id, Screen { ..screen, notification })
  flow
}
