// Maps' files, after someone has edited them by hand.
import json
import ./fixtures { bank }
import ./flow { Flow }

// In either piece of text, <Pay> stands for the id of the screen or arrow of that name, and <next>
// for the first id that hasn't been used. Nothing has the id 99.
pub fn file_with(flow: Flow, original: Str, replacement: Str) -> Text {
  text = json.encode(flow)
  expect text.contains(with_ids(flow, original))
  text.replace(with_ids(flow, original), with_ids(flow, replacement))
}

fn with_ids(flow: Flow, piece: Str) -> Text {
  last = (flow.screens.keys() + flow.arrows.keys()).max() else 0
  var text = piece.replace("<next>", "{last + 1}")
  for id, screen in flow.screens { text = text.replace("<{screen.name}>", "{id}") }
  for id, arrow in flow.arrows { text = text.replace("<{arrow.label}>", "{id}") }
  expect not text.has('<')
  text
}

pub fn bank_file_with(original: Str, replacement: Str) -> Text {
  file_with(bank(), original, replacement)
}

// Their arrows affect a missing screen, one that isn't one-time, or a confirmation in both ways.
pub fn files_with_hidden_effects() -> List<Text> {
  [
    bank_file_with(`"completes":[<Confirm>]`, `"completes":[<Confirm>,99]`),
    bank_file_with(`"renews":[<Confirm>]`, `"renews":[99,<Confirm>]`),
    bank_file_with(`"completes":[<Confirm>]`, `"completes":[<Home>,<Confirm>]`),
    bank_file_with(`"renews":[<Confirm>]`, `"renews":[<Confirm>,<Home>]`),
    bank_file_with(
      `"completes":[<Confirm>],"renews":[]`,
      `"completes":[<Confirm>],"renews":[<Confirm>]`,
    ),
  ]
}
