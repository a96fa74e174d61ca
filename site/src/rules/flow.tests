import ./naming { arrow_id, screen_id }

// No screen or arrow has this id.
const missing = 99

fn triangle() -> Flow {
  var flow = Flow("Переказ")
  home = flow.add_screen(Screen { name: "Головна" })
  confirm = flow.add_screen(Screen { name: "Confirm", is_one_time: true })
  done = flow.add_screen(Screen { name: "Done" })
  flow.add_arrow(Arrow { from: home, to: confirm, label: "Send" })
  flow.add_arrow(Arrow { from: confirm, to: done, label: "Pay", completes: [confirm] })
  flow.add_arrow(Arrow { from: done, to: home, label: "Again", renews: [confirm] })
  flow
}

// An arrow that fits the triangle, but isn't on it.
fn shortcut(flow: Flow) -> Arrow {
  Arrow { from: screen_id(flow, "Головна"), to: screen_id(flow, "Done"), label: "Shortcut" }
}

test "the app opens at the first screen, until that is removed" {
  var flow = triangle()
  home = screen_id(flow, "Головна")
  expect flow.launch.screen == home
  flow.remove_screen(home)
  expect flow.launch.screen is none
}

test "a removed screen takes its arrows, and every mention of it" {
  var flow = triangle()
  (home, done) = (screen_id(flow, "Головна"), screen_id(flow, "Done"))
  flow.remove_screen(screen_id(flow, "Confirm"))
  expect flow.screens.keys() == [home, done]
  expect flow.arrows.values() == [Arrow { from: done, to: home, label: "Again" }]
  expect flow.add_screen(Screen { name: "New" }) == arrow_id(triangle(), "Again") + 1
}

test "no arrow completes a screen that has stopped being a confirmation" {
  var flow = triangle()
  confirm = screen_id(flow, "Confirm")
  flow.set_screen(confirm, Screen { name: "Renamed", is_one_time: true })
  expect flow.arrows.count((_, arrow) => arrow.completes == [confirm]) == 1
  flow.set_screen(confirm, Screen { name: "Renamed" })
  expect flow.arrows.all((_, arrow) => arrow.completes.is_empty() and arrow.renews.is_empty())
}

test "an edit that names a missing screen changes nothing" {
  var flow = triangle()
  plain = shortcut(flow)
  expect flow.add_arrow(Arrow { ..plain, to: missing }) is none
  flow.set_arrow(arrow_id(flow, "Send"), Arrow { ..plain, from: missing })
  flow.set_screen(missing, Screen { name: "Lost" })
  flow.set_launch(Launch { screen: missing })
  expect flow == triangle()
}

test "an arrow can only complete or renew a confirmation, and not both" {
  var flow = triangle()
  (confirm, done) = (screen_id(flow, "Confirm"), screen_id(flow, "Done"))
  plain = shortcut(flow)
  for odd in [
    Arrow { ..plain, completes: [confirm, missing] },
    Arrow { ..plain, renews: [missing] },
    Arrow { ..plain, completes: [done] },
    Arrow { ..plain, renews: [done] },
    Arrow { ..plain, completes: [confirm], renews: [confirm] },
  ] {
    expect flow.add_arrow(odd) is none
    flow.set_arrow(arrow_id(flow, "Send"), odd)
    expect flow == triangle()
  }
}

test "an Unwind has to name a screen on the map, and no other arrow may" {
  var flow = triangle()
  plain = shortcut(flow)
  for odd in [
    Arrow { ..plain, move: :unwind },
    Arrow { ..plain, move: :unwind, unwinds_to: missing },
    Arrow { ..plain, move: :return_to, unwinds_to: screen_id(flow, "Головна") },
  ] {
    expect flow.add_arrow(odd) is none
    flow.set_arrow(arrow_id(flow, "Send"), odd)
    expect flow == triangle()
  }
}

test "a flow reads back from JSON, unless an arrow leads nowhere" {
  (text, done) = (json.encode(triangle()), screen_id(triangle(), "Done"))
  expect json.try_decode<Flow>(text) == triangle()
  expect json.try_decode<Flow>(text.replace("\"to\":{done}", "\"to\":{missing}")) is none
}

test "once the counter has run out, a new screen or arrow takes the highest free id" {
  last = Size.largest() - 1
  var flow = json.decode<Flow>(json.encode(Flow { ..triangle(), next_id: last }))
  expect flow.add_screen(Screen { name: "Last" }) == last
  expect flow.add_arrow(Arrow { ..shortcut(flow), to: last }) == last - 1
  expect flow.add_screen(Screen { name: "One more" }) == last - 2
  expect json.try_decode<Flow>(json.encode(flow)) == flow
}

test "words, positions and looks are no part of the skeleton" {
  var flow = triangle()
  home = screen_id(flow, "Головна")
  flow.change_screen(home, it => it.notification = Notification { text: "Hi" })
  bare = flow.skeleton()
  flow.rename("Other")
  flow.change_screen(home, it => (it.name, it.x, it.y, it.look) = ("Other", 10, 20, Look.card))
  flow.change_notification(home, it => it.text = "Other")
  flow.change_arrow(arrow_id(flow, "Send"), it => it.label = "Other")
  expect flow.skeleton() == bare
}
