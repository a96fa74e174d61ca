// Maps to start from. Their bugs are deliberate, and of the kinds that real apps have shipped.
import ./flow { Arrow, Flow, Launch, Notification, Screen }

pub table Sample | title: Str {
  everyday       | "Everyday banking"
  purchase       | "Approving a purchase"
  blank          | "Blank map"
}

pub fn Sample.flow(self) -> Flow {
  match self {
    :everyday => everyday_banking()
    :purchase => purchase_approval()
    :blank => Flow("New map")
  }
}

fn private(take screen: Screen) -> Screen { Screen { ..screen, is_private: true } }

fn everyday_banking() -> Flow {
  var flow = Flow("Everyday banking")
  salary = Notification { text: "+₴18,500 salary received" }
  passcode = flow.add_screen(Screen { name: "Passcode", x: 280, y: 0, look: :passcode })
  home = flow.add_screen(private(Screen { name: "Home", x: 280, y: 210, look: :balance }))
  amount = flow.add_screen(private(Screen { name: "Amount", x: 280, y: 420, look: :form }))
  confirm = flow.add_screen(private(Screen {
    name: "Confirm transfer",
    x: 280,
    y: 630,
    look: :summary,
    is_one_time: true,
  }))

  code = flow.add_screen(Screen { name: "SMS code", x: 560, y: 630, look: :passcode })
  sent = flow.add_screen(private(Screen { name: "Money sent", x: 560, y: 420, look: :success }))
  history = flow.add_screen(private(Screen { name: "Payments", x: 560, y: 210, look: :list }))
  income = flow.add_screen(private(Screen {
    name: "Income",
    x: 560,
    y: 0,
    look: :balance,
    notification: salary,
  }))

  card = flow.add_screen(private(Screen { name: "Card details", x: 0, y: 420, look: :card }))
  profile = flow.add_screen(private(Screen { name: "Profile", x: 0, y: 210, look: :settings }))
  leave = flow.add_screen(Screen { name: "Sign out?", x: 0, y: 0 })

  arrows = [
    Arrow { from: passcode, to: home, label: "Sign in", move: :replace, session: :sign_in },
    Arrow { from: home, to: amount, label: "Send money", renews: [confirm] },
    Arrow { from: amount, to: confirm, label: "Continue" },
    Arrow { from: confirm, to: code, label: "Pay ₴2,400", move: :dialog },
    Arrow { from: code, to: sent, label: "Enter code", move: :replace, completes: [confirm] },
    Arrow { from: sent, to: home, label: "Done", move: :clear },
    Arrow { from: home, to: history, label: "All payments" },
    Arrow { from: history, to: income, label: "Salary" },
    Arrow { from: home, to: card, label: "My card" },
    Arrow { from: home, to: profile, label: "My profile" },
    Arrow { from: profile, to: leave, label: "Sign out", move: :dialog },
    Arrow { from: leave, to: passcode, label: "Yes, leave", move: :replace, session: :sign_out },
  ]
  for arrow in arrows { flow.add_arrow(arrow) }
  flow.set_launch(Launch { screen: passcode, signed_in_screen: home })
  flow
}

fn purchase_approval() -> Flow {
  var flow = Flow("Approving a purchase")
  request = Notification { text: "Approve ₴2,400 online?", needs_sign_in: true }
  home = flow.add_screen(private(Screen { name: "Home", x: 280, y: 230, look: :balance }))
  passcode = flow.add_screen(Screen { name: "Passcode", x: 280, y: 460, look: :passcode })
  approval = Screen { name: "Online purchase", x: 280, y: 0, look: :summary, is_one_time: true }
  approve = flow.add_screen(Screen { ..approval, notification: request })
  paid = flow.add_screen(Screen { name: "Approved", x: 560, y: 0, look: :success })
  frozen = flow.add_screen(private(Screen { name: "Card frozen", x: 0, y: 0, look: :card }))
  expired = flow.add_screen(Screen { name: "Session expired", x: 560, y: 460 })

  arrows = [
    Arrow { from: approve, to: paid, label: "Approve", move: :clear, completes: [approve] },
    Arrow { from: approve, to: frozen, label: "Not me", move: :clear, completes: [approve] },
    Arrow { from: paid, to: home, label: "Done", move: :replace },
    Arrow { from: frozen, to: home, label: "Got it", move: :replace },
    Arrow { from: home, to: expired, label: "Wait 5 minutes", move: :dialog, session: :sign_out },
    Arrow { from: expired, to: passcode, label: "Unlock", move: :clear },
    Arrow { from: passcode, to: home, label: "Sign in", move: :replace, session: :sign_in },
  ]
  for arrow in arrows { flow.add_arrow(arrow) }
  flow.set_launch(Launch { screen: passcode, signed_in_screen: home, is_signed_in: true })
  flow
}
