import ./fixtures { bank, code_map, idle_map, notifying, quick_map }
import ./flow { Arrow, Launch, Notification, Screen }
import ./naming { arrow_id, screen_id, taps_named }

fn phone_after(flow: Flow, labels: [Str]) -> Phone? { replay(flow, taps_named(flow, labels)) }

// The names in the history, from the bottom up.
fn screens_after(flow: Flow, labels: [Str]) -> List<Text>? {
  phone_after(flow, labels)?.stack.map(entry => flow.screens[entry.screen].name)
}

fn alarms_after(flow: Flow, labels: [Str]) -> List<Alarm>? {
  phone_after(flow, labels)?.alarms(flow)
}

const paid: List<Str> = ["Open the app", "Sign in", "Send", "Pay"]

test "each kind of arrow leaves its own history" {
  expect screens_after(bank(paying: :stack), paid) == ["Home", "Confirm", "Receipt"]
  expect screens_after(bank(paying: :dialog), paid) == ["Home", "Confirm", "Receipt"]
  expect screens_after(bank(paying: :replace), paid) == ["Home", "Receipt"]
  expect screens_after(bank(paying: :clear), paid) == ["Receipt"]
}

test "Back from the last entry closes the app, and then there is no Back" {
  expect screens_after(bank(), ["Open the app", "Back"]) == []
  expect phone_after(bank(), ["Open the app", "Back", "Back"]) is none
}

test "only the top screen's arrows can be tapped" {
  flow = bank()
  expect Phone(flow).taps(flow) == [:open_app]
  expect phone_after(flow, ["Open the app", "Sign in"])?.taps(flow)
    == taps_named(flow, ["Back", "Send", "Sign out"])
}

test "a private screen raises the alarm only while signed out" {
  flow = bank()
  expect alarms_after(flow, ["Open the app", "Sign in", "Sign out"]) == []
  expect alarms_after(flow, ["Open the app", "Sign in", "Sign out", "Back"])
    == [:exposed(screen_id(flow, "Home"))]
  expect alarms_after(flow, ["Open the app", "Sign in", "Sign out", "Sign in", "Back"]) == []
}

test "a new payment is fine, but the old one is still spent beneath it" {
  flow = bank()
  expect alarms_after(flow, paid + ["Send again"]) == []
  expect alarms_after(flow, paid + ["Send again", "Back", "Back"])
    == [:reopened(screen_id(flow, "Confirm"))]
}

test "a one-time receipt may be seen once, by the tap that completes it" {
  var flow = bank()
  receipt = screen_id(flow, "Receipt")
  flow.change_screen(receipt, it => it.is_one_time = true)
  flow.change_arrow(arrow_id(flow, "Pay"), it => it.completes = [receipt])
  expect alarms_after(flow, paid) == []
  expect alarms_after(flow, paid + ["Send again", "Back"]) == [:reopened(receipt)]
  interrupted = notifying(flow, "Home", Notification { text: "Hi" })
  expect alarms_after(interrupted, paid + ["Hi", "Back"]) == [:reopened(receipt)]
}

test "a notification opens its screen from anywhere, unless it asks for a sign-in" {
  open = notifying(bank(), "Home", Notification { text: "Hi" })
  expect alarms_after(open, ["Hi"]) == [:exposed(screen_id(open, "Home"))]
  guarded = notifying(bank(), "Home", Notification { text: "Hi", needs_sign_in: true })
  expect screens_after(guarded, ["Hi"]) == ["Login"]
  expect screens_after(guarded, ["Open the app", "Sign in", "Hi"]) == ["Home", "Home"]
}

test "a notification reopens a completed confirmation, unless it is withdrawn" {
  var flow = notifying(bank(), "Confirm", Notification { text: "Approve" })
  confirm = screen_id(flow, "Confirm")
  expect alarms_after(flow, ["Approve", "Pay", "Approve"]) == [:reopened(confirm)]
  flow.change_notification(confirm, it => it.is_withdrawn_when_done = true)
  expect phone_after(flow, ["Approve", "Pay", "Approve"]) is none
}

test "the session outlasts closing the app, and picks the screen that it opens at" {
  var flow = bank()
  flow.set_launch(Launch { ..flow.launch, signed_in_screen: screen_id(flow, "Home") })
  expect screens_after(flow, ["Open the app"]) == ["Login"]
  expect screens_after(flow, ["Open the app", "Sign in", "Back", "Open the app"]) == ["Home"]
}

// These leave Home, List, Item, List and Item in the shop's history, and then tap "Leave".
const browsing: List<Str> = ["Open the app", "Browse", "Open", "Similar", "Open", "Leave"]

// "Leave" returns from Item to the screen `to`, or goes there by an Unwind if that names a screen.
fn shop(to: Str, unwinds_to: Str? = none) -> Flow {
  var flow = Flow("Shop")
  home = flow.add_screen(Screen { name: "Home" })
  list = flow.add_screen(Screen { name: "List" })
  item = flow.add_screen(Screen { name: "Item" })
  flow.add_screen(Screen { name: "Cart" })
  flow.add_arrow(Arrow { from: home, to: list, label: "Browse" })
  flow.add_arrow(Arrow { from: list, to: item, label: "Open" })
  flow.add_arrow(Arrow { from: item, to: list, label: "Similar" })
  flow.add_arrow(Arrow {
    from: item,
    to: screen_id(flow, to),
    label: "Leave",
    move: if unwinds_to is none { :return_to } else { :unwind },
    unwinds_to: unwinds_to.map(name => screen_id(flow, name)),
  })

  flow
}

test "a Return goes back to the nearest entry of its target, or else replaces" {
  cases: List<(Text, List<Text>)> = [
    ("List", ["Home", "List", "Item", "List"]),
    ("Item", ["Home", "List", "Item", "List", "Item"]),
    ("Home", ["Home"]),
    ("Cart", ["Home", "List", "Item", "List", "Cart"]),
  ]
  for (to, expected) in cases { expect screens_after(shop(to), browsing) == expected }
}

test "an Unwind stacks its target on the nearest entry of its screen, or else on top" {
  cases: List<(Text, List<Text>)> = [
    ("List", ["Home", "List", "Item", "List", "Home"]),
    ("Item", ["Home", "List", "Item", "List", "Item", "Home"]),
    ("Home", ["Home", "Home"]),
    ("Cart", ["Home", "List", "Item", "List", "Item", "Home"]),
  ]
  for (unwinds_to, expected) in cases {
    expect screens_after(shop(to: "Home", unwinds_to: unwinds_to), browsing) == expected
  }
}

test "a dialog that a Return uncovers is still a dialog" {
  var flow = shop(to: "List")
  flow.change_arrow(arrow_id(flow, "Similar"), it => it.move = :dialog)
  expect phone_after(flow, browsing)?.stack.last()
    == Entry { screen: screen_id(flow, "List"), is_dialog: true }
}

test "a Return reopens a completed confirmation, even as it completes it or starts it anew" {
  var flow = bank()
  confirm = screen_id(flow, "Confirm")
  flow.change_arrow(arrow_id(flow, "Send again"), it => it.move = :return_to)
  expect alarms_after(flow, paid + ["Send again"]) == [:reopened(confirm)]
  flow.change_arrow(arrow_id(flow, "Pay"), it => (it.to, it.move) = (confirm, Move.return_to))
  expect alarms_after(flow, paid) == [:reopened(confirm)]
}

test "an arrow from any screen comes after the screen's own, while open and signed in" {
  flow = idle_map()
  cases: List<(List<Str>, List<Str>)> = [
    (["Open the app"], ["Back", "Sign in"]),
    (["Open the app", "Sign in"], ["Back", "My cards", "Timeout"]),
    (["Open the app", "Sign in", "My cards"], ["Back", "Timeout"]),
    (["Open the app", "Sign in", "Back"], ["Open the app"]),
    (["Open the app", "Sign in", "My cards", "Timeout", "Back"], ["Back", "My cards"]),
  ]
  for (made, offered) in cases {
    expect phone_after(flow, made)?.taps(flow) == taps_named(flow, offered)
  }
}

test "each kind of arrow from any screen acts on whatever is on top, even its own target" {
  cases: List<(Move, List<Text>)> = [
    (:stack, ["Home", "Cards", "Confirm", "Confirm"]),
    (:dialog, ["Home", "Cards", "Confirm", "Confirm"]),
    (:replace, ["Home", "Confirm"]),
    (:clear, ["Confirm"]),
    (:return_to, ["Home", "Confirm"]),
    (:unwind, ["Home", "Cards", "Confirm"]),
  ]
  for (move, expected) in cases {
    var flow = quick_map()
    flow.change_arrow(arrow_id(flow, "Top up"), it => it.set_move(move))
    expect screens_after(flow, ["Open the app", "My cards", "Top up", "Top up"]) == expected
  }
}

test "paying twice raises one alarm, even if a file lists its confirmation twice" {
  var flow = code_map()
  confirm = screen_id(flow, "Confirm")
  flow.change_arrow(arrow_id(flow, "Enter code"), it => it.completes = [confirm, confirm])
  expect alarms_after(flow, ["Open the app", "Send", "Pay", "Enter code", "Back", "Enter code"])
    == [:paid_twice(confirm)]
}
