// Finds screens, arrows and taps by the names that the page shows, so that no test depends on an
// id.
import ./flow { Flow, Id }
import ./phone { Tap }

pub fn screen_id(flow: Flow, name: Str) -> Id {
  the_only(flow.screens.filter((_, screen) => screen.name == name).keys(), name)
}

pub fn arrow_id(flow: Flow, label: Str) -> Id {
  the_only(flow.arrows.filter((_, arrow) => arrow.label == label).keys(), label)
}

// Each label is "Open the app", "Back", an arrow's label or a notification's text.
pub fn taps_named(flow: Flow, labels: [Str]) -> List<Tap> {
  labels.map(label => {
    if label == "Open the app" { return Tap.open_app }
    if label == "Back" { return Tap.back }
    notified = flow.screens.filter((_, screen) => screen.notification?.text == label).keys()
    if notified.is_empty() { return Tap.arrow(arrow_id(flow, label)) }
    Tap.notification(the_only(notified, label))
  })
}

fn the_only(matches: [Id], name: Str) -> Id {
  [id] = matches else panic("“{name}” should name just one thing on the map")
  id
}
