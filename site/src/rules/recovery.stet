// Reads the map that the browser has kept. The page once opened files whose arrows had effects that
// the editor can't show, so a browser may hold the only copy of work that began from such a file.
import json { Json }
import ./flow { Arrow, Flow, Id, Launch, Screen }

// A Flow without its claims.
pub data Unchecked is Json {
  name: Text,
  screens: Map<Id, Screen>,
  arrows: Map<Id, Arrow>,
  launch: Launch,
  next_id: Size,
}

pub fn read_kept(text: Str) -> Flow? {
  // A sound map comes back just as it was saved.
  claim every saved: Flow {
    if json.means(text, saved) { result == saved }
  }

  json.try_decode<Flow>(text) else try without_hidden_effects(text)
}

// Each arrow is left with the effects that the editor showed for it.
fn without_hidden_effects(text: Str) -> Flow? {
  var kept = try json.try_decode<Unchecked>(text)
  confirmations = kept.screens.keys().filter(id => kept.screens[id].is_one_time)
  for _, edit arrow in kept.arrows {
    arrow.completes.retain(id => confirmations.has(id))
    arrow.renews.retain(id => confirmations.has(id) and not arrow.completes.has(id))
  }

  json.try_decode<Flow>(json.encode(kept))
}
