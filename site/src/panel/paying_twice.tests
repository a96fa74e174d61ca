// How the page lists, replays and repairs a confirmation that's paid twice.
import test_tabs { css }
import ../driving { alarms, open_page_with, problems_of }
import ../rules/fixtures { code_map, receipt_map }
import ../rules/flow { Arrow, Flow, Id, Launch, Screen }
import ../rules/naming { arrow_id }

with test_tabs

test "paying twice by way of Back is a problem, and the phone raises the alarm on that tap" {
  tab = open_page_with(code_map())
  expect problems_of(tab) == ["“Enter code” completes “Confirm” a second time"]
  expect tab.texts(css(".finding .kind")) == ["Confirmation completed again"]
  expect alarms(tab) == ["Confirmation completed again"]
  expect tab.texts(css("#steps .at-fault .step-number")) == ["6"]
  tab.click("Copy the steps")
  expect tab.copied() == """
    Code: “Enter code” completes “Confirm” a second time

    1. Open the app
    2. Tap “Send”
    3. Tap “Pay”
    4. Tap “Enter code”
    5. Press Back
    6. Tap “Enter code”
    """

  // The alarm belongs to that tap, and not to the screens on either side of it.
  tab.click("Back")
  expect tab.is_visible("Tap 7 of 7") and alarms(tab) == []
  tab.click(css("#steps li:nth-child(5) button"))
  expect tab.is_visible("Tap 5 of 7") and alarms(tab) == []
}

test "paying twice from a receipt is a problem, which no repair mends" {
  var flow = receipt_map()
  tab = open_page_with(flow)
  expect problems_of(tab) == ["“Pay again” completes “Receipt” a second time"]
  expect tab.texts(css("#steps .action"))
    == ["Open the app", "Tap “Send”", "Tap “Pay”", "Tap “Pay again”"]
  expect tab.is_visible("Copy the steps") and tab.count(css(".repair")) == 0

  flow.change_arrow(arrow_id(flow, "Pay again"), it => it.completes.clear())
  expect open_page_with(flow).is_visible(css(".all-clear"))
}

test "a tap that pays twice and shows its confirmation reads as reopening it" {
  var flow = receipt_map()
  flow.change_arrow(arrow_id(flow, "Pay again"), it => it.to = it.from)
  tab = open_page_with(flow)
  expect problems_of(tab) == ["“Pay again” reopens “Receipt” after completion"]
  expect alarms(tab) == ["Completed confirmation reopened"]
}

// One code pays both bills. A file may list them on that arrow in either order.
fn basket_map(is_gas_first: Bool) -> Flow {
  var flow = Flow("Basket")
  home = flow.add_screen(Screen { name: "Home" })
  rent = flow.add_screen(Screen { name: "Rent", x: 280, is_one_time: true })
  gas = flow.add_screen(Screen { name: "Gas", x: 560, is_one_time: true })
  code = flow.add_screen(Screen { name: "Code", x: 560, y: 250 })
  sent = flow.add_screen(Screen { name: "Sent", x: 280, y: 250 })
  bills: List<Id> = if is_gas_first { [gas, rent] } else { [rent, gas] }
  flow.add_arrow(Arrow { from: home, to: rent, label: "Bills", renews: bills })
  flow.add_arrow(Arrow { from: rent, to: gas, label: "Next", move: :replace })
  flow.add_arrow(Arrow { from: gas, to: code, label: "Pay", move: :replace })
  flow.add_arrow(Arrow { from: code, to: sent, label: "Enter code", completes: bills })
  flow.set_launch(Launch { screen: home, is_signed_in: true })
  flow
}

test "a tap that pays two bills twice is two problems, in the map's order, and one repair mends both" {
  tab = open_page_with(basket_map(is_gas_first: each(false, true)))
  expect problems_of(tab)
    == ["“Enter code” completes “Rent” a second time", "“Enter code” completes “Gas” a second time"]
  expect tab.texts(css(".finding .length")) == ["Replay 7 taps", "Replay 7 taps"]
  expect tab.texts(css("#steps .action")) == [
    "Open the app", "Tap “Bills”", "Tap “Next”", "Tap “Pay”", "Tap “Enter code”", "Press Back",
    "Tap “Enter code”",
  ]
  for problem in [".problem:nth-of-type(1)", ".problem:nth-of-type(2)"] {
    expect tab.texts(css("{problem} .repair")) == [
      "Make “Enter code” on “Code” unwind to “Home”",
      "Make “Enter code” on “Code” clear the history",
    ]
  }

  tab.click(css(".problem:nth-of-type(1) .repair:first-child"))
  expect tab.is_visible(css(".all-clear"))
}

fn kiosk_map() -> Flow {
  var flow = Flow("Kiosk")
  home = flow.add_screen(Screen { name: "Home" })
  receipt = flow.add_screen(Screen { name: "Receipt", x: 280, is_one_time: true })
  payments = flow.add_screen(Screen { name: "Payments", x: 280, y: 250, is_private: true })
  card = flow.add_screen(Screen { name: "Card", y: 250, is_private: true })
  for arrow in [
    Arrow { from: home, to: receipt, label: "Pay", move: :replace, completes: [receipt] },
    Arrow { from: receipt, to: payments, label: "Pay again", move: :replace, completes: [receipt] },
    Arrow { from: payments, to: card, label: "My card" },
  ] {
    flow.add_arrow(arrow)
  }

  flow
}

test "a tap that pays twice and shows a private screen is two problems, and raises both alarms" {
  tab = open_page_with(kiosk_map())
  expect problems_of(tab) == [
    "“Pay again” completes “Receipt” a second time",
    "“Pay again” shows “Payments” while signed out",
  ]
  expect tab.texts(css(".problem > .finding .length")) == ["Replay 3 taps", "Replay 3 taps"]
  expect tab.count(css(".advice")) == 2 and tab.count(css(".repair")) == 0
  expect tab.is_visible("Tap 3 of 3")
  expect alarms(tab) == ["Private screen while signed out", "Confirmation completed again"]

  tab.click(css(".problem:nth-of-type(2) summary"))
  expect tab.texts(css(".problem details strong")) == ["“My card” shows “Card” while signed out"]
  expect tab.texts(css(".problem details .length")) == ["Replay 4 taps"]
}

fn quick_pay_map() -> Flow {
  var flow = Flow("Quick pay")
  home = flow.add_screen(Screen { name: "Home" })
  receipt = flow.add_screen(Screen { name: "Receipt", x: 280, is_one_time: true })
  sent = flow.add_screen(Screen { name: "Sent", y: 250 })
  flow.add_arrow(Arrow { from: home, to: receipt, label: "Details", renews: [receipt] })
  flow.add_arrow(Arrow {
    from: home,
    from_any_screen: :while_signed_in,
    to: sent,
    label: "Top up",
    move: :replace,
    completes: [receipt],
  })

  flow.set_launch(Launch { screen: home, is_signed_in: true })
  flow
}

test "an arrow from any screen can pay twice in a row, though its confirmation never shows" {
  tab = open_page_with(quick_pay_map())
  expect problems_of(tab) == ["“Top up” completes “Receipt” a second time"]
  expect tab.texts(css("#steps .action")) == ["Open the app", "Tap “Top up”", "Tap “Top up”"]
  expect tab.is_visible("Copy the steps") and tab.count(css(".repair")) == 0
}
