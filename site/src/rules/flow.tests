// The screens are 1 to 3, and the arrows are 4 to 6.
fn triangle() -> Flow {
  var flow = Flow("Переказ")
  home = flow.add_screen(Screen { name: "Головна" })
  confirm = flow.add_screen(Screen { name: "Confirm", is_one_time: true })
  done = flow.add_screen(Screen { name: "Done" })
  flow.add_arrow(Arrow { from: home, to: confirm, label: "Send" })
  flow.add_arrow(Arrow { from: confirm, to: done, label: "Pay", completes: [confirm] })
  flow.add_arrow(Arrow { from: done, to: home, label: "Again", renews: [confirm] })
  flow
}

test "the app opens at the first screen, until that is removed" {
  var flow = triangle()
  expect flow.launch.screen == 1
  flow.remove_screen(1)
  expect flow.launch.screen is none
}

test "a removed screen takes its arrows, and every mention of it" {
  var flow = triangle()
  flow.remove_screen(2)
  expect flow.screens.keys() == [1, 3]
  expect flow.arrows.values() == [Arrow { from: 3, to: 1, label: "Again" }]
  expect flow.add_screen(Screen { name: "New" }) == 7
}

test "no arrow completes a screen that has stopped being a confirmation" {
  var flow = triangle()
  flow.set_screen(2, Screen { name: "Renamed", is_one_time: true })
  expect flow.arrows.count((_, arrow) => arrow.completes == [2]) == 1
  flow.set_screen(2, Screen { name: "Renamed" })
  expect flow.arrows.all((_, arrow) => arrow.completes.is_empty() and arrow.renews.is_empty())
}

test "an edit that names a missing screen changes nothing" {
  var flow = triangle()
  expect flow.add_arrow(Arrow { from: 1, to: 9, label: "Lost" }) is none
  flow.set_arrow(4, Arrow { from: 9, to: 1, label: "Lost" })
  flow.set_screen(9, Screen { name: "Lost" })
  flow.set_launch(Launch { screen: 9 })
  expect flow == triangle()
}

test "an arrow can only complete or renew a confirmation, and not both" {
  var flow = triangle()
  plain = Arrow { from: 1, to: 3, label: "Odd" }
  for odd in [
    Arrow { ..plain, completes: [2, 9] },
    Arrow { ..plain, renews: [9] },
    Arrow { ..plain, completes: [3] },
    Arrow { ..plain, renews: [3] },
    Arrow { ..plain, completes: [2], renews: [2] },
  ] {
    expect flow.add_arrow(odd) is none
    flow.set_arrow(4, odd)
    expect flow == triangle()
  }
}

test "an Unwind has to name a screen on the map, and no other arrow may" {
  var flow = triangle()
  plain = Arrow { from: 1, to: 3, label: "Odd" }
  for odd in [
    Arrow { ..plain, move: :unwind },
    Arrow { ..plain, move: :unwind, unwinds_to: 9 },
    Arrow { ..plain, move: :return_to, unwinds_to: 1 },
  ] {
    expect flow.add_arrow(odd) is none
    flow.set_arrow(4, odd)
    expect flow == triangle()
  }
}

test "a flow reads back from JSON, unless an arrow leads nowhere" {
  text = json.encode(triangle())
  expect json.try_decode<Flow>(text) == triangle()
  expect json.try_decode<Flow>(text.replace(`"to":3`, `"to":9`)) is none
}

test "once the counter has run out, a new screen or arrow takes the highest free id" {
  last = Size.largest() - 1
  var flow = json.decode<Flow>(json.encode(triangle()).replace(`"next_id":7`, "\"next_id\":{last}"))
  expect flow.add_screen(Screen { name: "Last" }) == last
  expect flow.add_arrow(Arrow { from: 1, to: last, label: "On" }) == last - 1
  expect flow.add_screen(Screen { name: "One more" }) == last - 2
  expect json.try_decode<Flow>(json.encode(flow)) == flow
}

test "words, positions and looks are no part of the skeleton" {
  var flow = triangle()
  flow.change_screen(1, it => it.notification = Notification { text: "Hi" })
  bare = flow.skeleton()
  flow.rename("Other")
  flow.change_screen(1, it => (it.name, it.x, it.y, it.look) = ("Other", 10, 20, Look.card))
  flow.change_notification(1, it => it.text = "Other")
  flow.change_arrow(4, it => it.label = "Other")
  expect flow.skeleton() == bare
}
